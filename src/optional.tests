// Whole forms with optional questions. The first four are the owner's examples.
import ./editions { Edition }
import ./master { Master }
import ./repeats
import ./testing/printed { form_words, guide_words, words_of }
import ./testing/samples { choice_lines, master_of, outline_of, states }

test "a written answer can be optional" {
  source = """
    title: Library card
    question name: What is your name?
      optional: no
      answer: text
    question phone: What is your phone number?
      optional: yes
      answer: text
    question born: What is your date of birth?
      answer: date
      optional: yes
    question visits: How many times did you visit last year?
      optional: yes
      answer: whole number
    """
  expect outline_of(source) == """
    Library card

    1  What is your name?

    2  What is your phone number? (optional)

    3  What is your date of birth? (optional)

    4  How many times did you visit last year? (optional)

    """
}

test "a list of choices only has the mark if it's optional" {
  source = """
    title: Feedback
    question heard: How did you hear of us?
      optional: yes
      answer: one choice
      choice friend: From a friend
      choice poster: From a poster
    question used: Which of these have you used?
      answer: many choices
      choice books: Books
      choice computers: Computers
    question wanted: Which of these would you like?
      optional: yes
      answer: many choices
      choice talks: Talks
      choice classes: Classes
    """
  expect outline_of(source) == """
    Feedback

    1  How did you hear of us? (optional)
        [ ] From a friend
        [ ] From a poster

    2  Which of these have you used?
        [ ] Books
        [ ] Computers

    3  Which of these would you like? (optional)
        [ ] Talks
        [ ] Classes

    """
}

test "an optional question can have a condition" {
  source = """
    title: Help with rent
    question partner: Do you live with a partner?
      answer: yes or no
    question phone: What is your partner’s phone number?
      when: partner is yes
      optional: yes
      answer: text
    question address: What is your address?
      answer: long text
    question more: Is there more to tell us about your partner?
      when: partner is yes
      optional: yes
      answer: long text
    """
  expect outline_of(source) == """
    Help with rent

    1  Do you live with a partner?
        [ ] Yes -> Go to question 2
        [ ] No -> Go to question 3

    2  What is your partner’s phone number? (optional)

    3  What is your address?

    4  Is there more to tell us about your partner? (optional)
        Look back: answer this question only if you ticked “Yes” at question 1.
        Otherwise, go to the end of the form.

    """
}

test "a repeated question and its parts are each optional or not" {
  source = """
    title: Holiday club
    question children: Which children will come?
      optional: yes
      answer: repeated
      item: Child
      room: 2
      part name: What is the child’s name?
        answer: text
      part nickname: What do they like to be called?
        optional: yes
        answer: text
    question sign: Sign here.
      answer: text
    """
  expect outline_of(source) == """
    Holiday club

    1  Which children will come? (optional)

    1.1  What is the child’s name?

    1.2  What do they like to be called? (optional)

        -> After the last entry, go to question 2

    2  Sign here.

    """
}

test "each document marks just the optional questions" {
  master = master_of("""
    question children: Who will come?
      optional: yes
      answer: repeated
      item: Child
      room: 2
      part name: Name?
        answer: text
      part nickname: Nickname?
        optional: yes
        answer: text
    """)
  entry = master.entries[0]
  :repeated(repeat) = entry.question.answer else panic("it's repeated")
  style = each(Edition.all).style(:a4)
  form = words_of(editions.form_blocks(master, style))
  sheet = words_of(repeats.continuation_sheet(master.title, entry, repeat, style))
  for words in [form, sheet, guide_words(master)] {
    expect words.contains("Who will come? (optional)")
    expect words.count("Nickname? (optional)") == words.count("Nickname?") > 0
    expect not words.contains("Name? (optional)")
  }
}

test "the guide's advice has one more point just if a question or a part is optional" {
  (of_question, of_part) = (each("yes", "no"), each("yes", "no"))
  master = master_of("""
    question cars: Cars?
      optional: {of_question}
      answer: repeated
      item: Car
      part make: Make?
        optional: {of_part}
        answer: text
    """)
  point = if of_question == "yes" or of_part == "yes" {
    "• If a question marked “(optional)” is blank, leave its field empty, "
      + "and do not ask the applicant. "
  } else {
    ""
  }

  expect guide_words(master).contains("may be left empty. {point}Question 1:")
}

// An optional question, a follow-up that has this condition, and a question for everybody.
fn with_follow_up(answer: Str, when: Str) -> Master {
  master_of("""
    question x: X?
    optional: yes
    answer: {answer}
    question why: Why?
    when: {when}
    answer: text
    question sign: Sign here.
    answer: text
    """)
}

test "a blank has a direction after the others, in every document" {
  (answer, when, others) = each(
    ("yes or no", "x is yes", "[ ] Yes -> Go to question 2\n    [ ] No -> Go to question 3"),
    ("yes or no", "x is yes, no", "[ ] Yes\n    [ ] No"),
    ("number", "x is more than 5", "-> If your answer is more than 5, go to question 2"),
    ("whole number", "x is at least 0", "X? (optional)"),
    ("date", "x is before 1960-04-06", "on or after 6 April 1960, go to question 3"),
  )
  master = with_follow_up(answer, when)
  direction = "If you leave this question blank, go to question 3"
  expect master.outline().ends_with("{others}\n    -> {direction}\n\n2  Why?\n\n3  Sign here.\n")
  expect form_words(master, each(Edition.all)).contains("{direction} 2 Why?")
  expect guide_words(master).contains("Next {direction} Question 2:")
}

test "a blank doesn't go where a long list's boxes with no direction do" {
  master = with_follow_up("one choice\n{choice_lines(states[..13])}", "not (x is not alaska)")
  expect master.entries[0].directions_below() == [
    "If your box has no direction, go to question 3",
    "If you leave this question blank, go to question 2",
  ]
  expect guide_words(master).contains("(Go to question 3) Next If you leave this question blank")
}

test "a jump that's only for those who answer says so" {
  (answer, when) =
    each(("yes or no", "not (x is yes, no)"), ("number", "not (x is 0 or x is not 0)"))
  expect with_follow_up(answer, when).entries[0].directions_below() == [
    "If you answer this question, go to question 3",
    "If you leave this question blank, go to question 2",
  ]
}

test "what depends on an optional “Tick all that apply” still gets a look-back" {
  master = with_follow_up("many choices\nchoice a: A", "x includes a")
  expect master.entries[0].directions_below().is_empty() and master.entries[1].has_look_back()
}

const rent = """
  question rent: Rent?
    optional: yes
    answer: number
  question phone: Phone?
    answer: text
    optional: yes
  question why: Why?
    when: not (rent is more than 40)
    answer: text
  """

test "a look-back allows for a blank, though everybody was asked" {
  expect master_of(rent).outline().contains("question 1 is at most 40, or you skipped it.")
  ticks =
    rent.replace("number", "yes or no").replace("not (rent is more than 40)", "rent is yes, no")
  expect master_of(ticks).outline().contains("only if you ticked “Yes” or “No” at question 1.")
}

test "a form says that a blank counts as skipped, where a look-back may turn on that" {
  (source, is_explained) = each(
    (copy rent, true),
    (rent.replace("Rent?\n  optional: yes", "Rent?"), false),
    (rent.replace("when:", "hint:"), false),
  )
  words = form_words(master_of(source), each(Edition.all))
  expect words.contains("An optional question that you left blank counts as skipped.")
    == is_explained
}

test "the guide says that a blank counts as skipped, just before its last point" {
  master = master_of("""
    question savings: How much have you saved?
      optional: yes
      answer: number
    question name: What is your name?
      answer: text
    question bank: Which bank do you use?
      when: not (savings is more than 6000)
      answer: text
    """)
  expect master.outline().ends_with("""
    3  Which bank do you use?
        Look back: answer this question only if your answer to question 1 is at most 6000, or you skipped it.
        Otherwise, go to the end of the form.

    """)
  expect guide_words(master).contains(
    "may be left empty. "
      + "• When you look back, an optional question that was left blank counts as skipped. "
      + "• If a question marked “(optional)” is blank"
  )
}

test "“(optional)” is allowed anywhere but at the end of a prompt" {
  expect outline_of("""
    title: Library card (optional)
    section: You (optional)
    question name: Write your first name, middle name (optional) and surname.
      hint: Add a title (optional)
      answer: text
    question phone: What is your phone number?
      optional: yes
      answer: many choices
      choice home: At home (optional)
    """)
    == """
      Library card (optional)

      == You (optional) ==

      1  Write your first name, middle name (optional) and surname.

      2  What is your phone number? (optional)
          [ ] At home (optional)

      """
}
