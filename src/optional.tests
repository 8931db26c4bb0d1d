// Whole forms with optional questions. The first four are the owner's examples.
import ./editions { Edition }
import ./form_file
import ./master { Master }
import ./pages { Block }
import ./printed { master_of, texts }
import ./repeats
import ./staff_guide

fn outline(source: Str) -> Text { Master(form_file.parse(source)).outline() }

test "a written answer can be optional" {
  source = """
    title: Library card
    question name: What is your name?
      optional: no
      answer: text
    question phone: What is your phone number?
      optional: yes
      answer: text
    question born: What is your date of birth?
      answer: date
      optional: yes
    question visits: How many times did you visit last year?
      optional: yes
      answer: whole number
    """
  expect outline(source) == """
    Library card

    1  What is your name?

    2  What is your phone number? (optional)

    3  What is your date of birth? (optional)

    4  How many times did you visit last year? (optional)

    """
}

test "a list of choices only has the mark if it's optional" {
  source = """
    title: Feedback
    question heard: How did you hear of us?
      optional: yes
      answer: one choice
      choice friend: From a friend
      choice poster: From a poster
    question used: Which of these have you used?
      answer: many choices
      choice books: Books
      choice computers: Computers
    question wanted: Which of these would you like?
      optional: yes
      answer: many choices
      choice talks: Talks
      choice classes: Classes
    """
  expect outline(source) == """
    Feedback

    1  How did you hear of us? (optional)
        [ ] From a friend
        [ ] From a poster

    2  Which of these have you used?
        [ ] Books
        [ ] Computers

    3  Which of these would you like? (optional)
        [ ] Talks
        [ ] Classes

    """
}

test "an optional question can have a condition" {
  source = """
    title: Help with rent
    question partner: Do you live with a partner?
      answer: yes or no
    question phone: What is your partner’s phone number?
      when: partner is yes
      optional: yes
      answer: text
    question address: What is your address?
      answer: long text
    question more: Is there more to tell us about your partner?
      when: partner is yes
      optional: yes
      answer: long text
    """
  expect outline(source) == """
    Help with rent

    1  Do you live with a partner?
        [ ] Yes -> Go to question 2
        [ ] No -> Go to question 3

    2  What is your partner’s phone number? (optional)

    3  What is your address?

    4  Is there more to tell us about your partner? (optional)
        Look back: answer this question only if you ticked “Yes” at question 1.
        Otherwise, go to the end of the form.

    """
}

test "a repeated question and its parts are each optional or not" {
  source = """
    title: Holiday club
    question children: Which children will come?
      optional: yes
      answer: repeated
      item: Child
      room: 2
      part name: What is the child’s name?
        answer: text
      part nickname: What do they like to be called?
        optional: yes
        answer: text
    question sign: Sign here.
      answer: text
    """
  expect outline(source) == """
    Holiday club

    1  Which children will come? (optional)

    1.1  What is the child’s name?

    1.2  What do they like to be called? (optional)

        -> After the last entry, go to question 2

    2  Sign here.

    """
}

fn words_of(blocks: [Block]) -> Text { blocks.flat_map(block => texts(block.marks)).join(" ") }

fn guide_words(master: Master) -> Text {
  words_of(staff_guide.blocks(master, staff_guide.page_style(:a4)))
}

test "each document marks just the optional questions" {
  master = master_of("""
    question children: Who will come?
      optional: yes
      answer: repeated
      item: Child
      room: 2
      part name: Name?
        answer: text
      part nickname: Nickname?
        optional: yes
        answer: text
    """)
  entry = master.entries[0]
  :repeated(repeat) = entry.question.answer else panic("it's repeated")
  style = each(Edition.all).style(:a4)
  form = words_of(editions.form_blocks(master, style))
  sheet = words_of(repeats.continuation_sheet(master.title, entry, repeat, style))
  for words in [form, sheet, guide_words(master)] {
    expect words.contains("Who will come? (optional)")
    expect words.count("Nickname? (optional)") == words.count("Nickname?") > 0
    expect not words.contains("Name? (optional)")
  }
}

test "the guide's advice has one more point just if a question or a part is optional" {
  (of_question, of_part) = (each("yes", "no"), each("yes", "no"))
  master = master_of("""
    question cars: Cars? (optional)
      optional: {of_question}
      answer: repeated
      item: Car
      part make: Make?
        optional: {of_part}
        answer: text
    """)
  point = if of_question == "yes" or of_part == "yes" {
    "• If a question marked “(optional)” is blank, leave its field empty, "
      + "and do not ask the applicant. "
  } else {
    ""
  }

  expect guide_words(master).contains("may be left empty. {point}Question 1:")
}
