// Which "go to" directions a whole form gets, and what they say.
import ./editions { Edition }
import ./master { Master }
import ./outline
import ./staff_guide
import ./testing/printed { form_words, guide_words }
import ./testing/samples {
  box_lines, cars_and_chargers, choice_lines, master_of, months, outline_of, residence, states,
}
import ./wording

test "a long list has its commonest direction once, below the boxes" {
  expect outline.render(master_of(residence(states[..30]))) == """
    Test

    1  Which state do you live in?
        [ ] Alabama
        [ ] Alaska -> Go to question 2
    {box_lines(states[2..30])}
        -> If your box has no direction, go to question 3

    2  Which borough?

    3  Sign here.

    """
}

test "twelve choices keep their directions, and a tie goes to the earliest place" {
  master = master_of("""
    question month: When did you start?
    answer: one choice
    {choice_lines(months)}
    question heating: What did heating cost?
    when: month is january
    answer: number
    question state: Where do you work?
    answer: one choice
    {choice_lines(states[..14])}
    question office: Which office?
    when: state is delaware, florida, georgia, hawaii, idaho, illinois, indiana
    answer: text
    question sign: Sign here.
    answer: text
    """)
  expect outline.render(master) == """
    Test

    1  When did you start?
        [ ] January -> Go to question 2
    {box_lines(months[1..], " -> Go to question 3")}

    2  What did heating cost?

    3  Where do you work?
    {box_lines(states[..7], " -> Go to question 5")}
    {box_lines(states[7..14])}
        -> If your box has no direction, go to question 4

    4  Which office?

    5  Sign here.

    """
}

type Branch = Int where 0 <= it <= 3

// Each of the first states leads to its branch's own question, or for branch 0 past them all.
fn branching(branches: [Branch]) -> Text {
  var source = "question state: Where?\nanswer: one choice\n"
  var leading_to = List.filled(4, List<Text>())
  for at, branch in branches {
    source += "choice c{at}: {states[at]}\n"
    leading_to[branch].push("c{at}")
  }

  for branch in 1..=3 {
    ids = leading_to[branch]
    if not ids.is_empty() {
      source += "question b{branch}: Why?\nwhen: state is {ids.join(", ")}\nanswer: text\n"
    }
  }

  source
}

test "a list prints as few directions as it may, and every box and code still has one" (
  pattern: List<Branch>,
  extra: u8,
) {
  cycle = pattern + [1]
  branches = List.filled_by(10 + extra % 21, at => cycle[at % cycle.size])
  in_order = [1, 2, 3, 0].filter(branch => branches.any(each => each == branch))
  places = branches.map(branch => {
    number = 2 + in_order.count(each => 0 < each < branch)
    if branch == 0 { "the end of the form" } else { "question {number}" }
  })

  most = in_order.map(branch => branches.count(each => each == branch)).max()
  shared = in_order.first_where(branch => branches.count(each => each == branch) == most)
  master = master_of(branching(branches))
  printed = "{outline.render(master)}\n".lines()[3..]
  is_routed = in_order.size > 1
  is_shared = is_routed and branches.size > 12
  for at, place in places {
    has_own = is_routed and not (is_shared and shared == branches[at])
    expect printed[at] == "    [ ] {states[at]}{if has_own { " -> Go to {place}" } else { "" }}"
    if is_routed {
      expect staff_guide.code_line(master.steps[0], at).ends_with("= c{at} (Go to {place})")
    }

    if is_routed and not has_own {
      expect printed[places.size] == "    -> If your box has no direction, go to {place}"
    }
  }

  if not is_shared { expect printed[places.size] == "" }
}

test "a number has a direction for each range, and for a limit on its own" {
  source = """
    title: Help with rent
    question savings: How much do you have in savings, in pounds?
      answer: number
    question accounts: List your accounts.
      when: savings is more than 6000 and savings is at most 16000
      answer: long text
    question why: Why do you need help?
      when: savings is more than 16000.00
      answer: long text
    question profit: What was your profit last year, in pounds?
      answer: number
    question loss: How did you cover the loss?
      when: profit is less than -500.5
      answer: long text
    question dormant: Did you trade at all?
      when: profit is 0
      answer: yes or no
    question sign: Sign here.
      answer: text
    """
  expect outline_of(source) == """
    Help with rent

    1  How much do you have in savings, in pounds?
        -> If your answer is at most 6000, go to question 4
        -> If your answer is more than 6000 but at most 16000, go to question 2
        -> If your answer is more than 16000, go to question 3

    2  List your accounts.
        -> Now go to question 4

    3  Why do you need help?

    4  What was your profit last year, in pounds?
        -> If your answer is less than -500.50, go to question 5
        -> If your answer is at least -500.50 but less than 0, go to question 7
        -> If your answer is 0, go to question 6
        -> If your answer is more than 0, go to question 7

    5  How did you cover the loss?
        -> Now go to question 7

    6  Did you trade at all?
        [ ] Yes
        [ ] No

    7  Sign here.

    """
}

test "whole numbers are only at least or at most something" {
  source = """
    title: Bus pass
    question age: How old are you?
      answer: whole number
    question guardian: Who looks after you?
      when: age is less than 18
      answer: text
    question job: What is your job?
      when: age is more than 17 and age is at most 64
      answer: text
    question people: How many other people live with you?
      answer: whole number
    question names: What are their names?
      when: people is not 0
      answer: long text
    question route: Which route do you use most?
      when: age is at least 65 or age is less than 18
      answer: text
    """
  expect outline_of(source) == """
    Bus pass

    1  How old are you?
        -> If your answer is at most 17, go to question 2
        -> If your answer is at least 18 but at most 64, go to question 3
        -> If your answer is at least 65, go to question 4

    2  Who looks after you?
        -> Now go to question 4

    3  What is your job?

    4  How many other people live with you?
        -> If your answer is 0, go to question 6
        -> If your answer is at least 1, go to question 5

    5  What are their names?

    6  Which route do you use most?
        Look back: answer this question only if your answer to question 1 is at most 17, or at least 65.
        Otherwise, go to the end of the form.

    """
}

test "dates are only before, or on or after, some day" {
  source = """
    title: Library card
    question born: What is your date of birth?
      answer: date
    question school: Which school do you go to?
      when: born is after 2012-02-28
      answer: text
    question pension: What is your pension number?
      when: born is on or before 1959-12-31
      answer: text
    question name: What is your name?
      answer: text
    question card: What was your old card’s number?
      when: born is on or after 1975-07-01 and born is before 1990-05-01
      answer: text
    """
  expect outline_of(source) == """
    Library card

    1  What is your date of birth?
        -> If your answer is before 1 January 1960, go to question 3
        -> If your answer is on or after 1 January 1960 but before 29 February 2012, go to question 4
        -> If your answer is on or after 29 February 2012, go to question 2

    2  Which school do you go to?
        -> Now go to question 4

    3  What is your pension number?

    4  What is your name?

    5  What was your old card’s number?
        Look back: answer this question only if your answer to question 1 is on or after 1 July 1975 but before 1 May 1990.
        Otherwise, go to the end of the form.

    """
}

test "a blank has a direction below the boxes, or below the one for those who answer" {
  source = """
    title: Library card
    question phone: Do you have a phone?
      optional: yes
      answer: yes or no
    question number: What is its number?
      when: phone is yes
      answer: text
    question age: How old are you?
      optional: yes
      answer: whole number
    question adult: Are you over 18?
      when: not (age is at least 0)
      answer: yes or no
    question sign: Sign here.
      answer: text
    """
  expect outline_of(source) == """
    Library card

    1  Do you have a phone? (optional)
        [ ] Yes -> Go to question 2
        [ ] No -> Go to question 3
        -> If you leave this question blank, go to question 3

    2  What is its number?

    3  How old are you? (optional)
        -> If you answer this question, go to question 5
        -> If you leave this question blank, go to question 4

    4  Are you over 18?
        [ ] Yes
        [ ] No

    5  Sign here.

    """
}

// An optional question, a follow-up that has this condition, and a question for everybody.
fn with_follow_up(answer: Str, when: Str) -> Master {
  master_of("""
    question x: X?
    optional: yes
    answer: {answer}
    question why: Why?
    when: {when}
    answer: text
    question sign: Sign here.
    answer: text
    """)
}

test "a blank has a direction after the others, in every document" {
  (answer, when, others) = each(
    ("yes or no", "x is yes", "[ ] Yes -> Go to question 2\n    [ ] No -> Go to question 3"),
    ("yes or no", "x is yes, no", "[ ] Yes\n    [ ] No"),
    ("number", "x is more than 5", "-> If your answer is more than 5, go to question 2"),
    ("whole number", "x is at least 0", "X? (optional)"),
    ("date", "x is before 1960-04-06", "on or after 6 April 1960, go to question 3"),
  )
  master = with_follow_up(answer, when)
  direction = "If you leave this question blank, go to question 3"
  expect outline.render(master)
    .ends_with("{others}\n    -> {direction}\n\n2  Why?\n\n3  Sign here.\n")
  expect form_words(master, each(Edition.all)).contains("{direction} 2 Why?")
  expect guide_words(master).contains("Next {direction} Question 2:")
}

test "a blank doesn't go where a long list's boxes with no direction do" {
  master = with_follow_up("one choice\n{choice_lines(states[..13])}", "not (x is not alaska)")
  expect wording.directions_below(master.steps[0]) == [
    "If your box has no direction, go to question 3",
    "If you leave this question blank, go to question 2",
  ]
  expect guide_words(master).contains("(Go to question 3) Next If you leave this question blank")
}

test "a jump that's only for those who answer says so" {
  (answer, when) =
    each(("yes or no", "not (x is yes, no)"), ("number", "not (x is 0 or x is not 0)"))
  expect wording.directions_below(with_follow_up(answer, when).steps[0]) == [
    "If you answer this question, go to question 3",
    "If you leave this question blank, go to question 2",
  ]
}

test "what depends on an optional “Tick all that apply” still gets a look-back" {
  master = with_follow_up("many choices\nchoice a: A", "x includes a")
  expect wording.directions_below(master.steps[0]).is_empty() and master.steps[1].has_look_back()
}

test "parts are numbered and routed within their item, and can look back outside it" {
  expect outline.render(master_of(cars_and_chargers)).ends_with("""
    2  List your cars.

    2.1  Electric?
        [ ] Yes -> Go to question 2.2 in this entry
        [ ] No -> Go to the end of this entry

    2.2  Is the charger shared?
        Look back: answer this question only if you ticked “Yes” at question 1.
        Otherwise, go to the end of this entry.

        -> After the last entry, go to question 3

    3  Name?

    """)
}

test "each kind of direction to a part says that it's in this entry" {
  printed = outline.render(master_of("""
    question children: Children?
      answer: repeated
      item: Child
      part at_school: At school?
        answer: yes or no
      part school: Which school?
        when: at_school is yes
        answer: text
      part carer: Who looks after the child?
        when: at_school is no
        answer: text
      part name: Name?
        answer: text
      part year: Which year?
        when: at_school is yes
        answer: number
      part age: Age?
        answer: number
    """))
  expect printed.contains("[ ] No -> Go to question 1.3 in this entry\n")
  expect printed.contains("-> Now go to question 1.4 in this entry\n")
  expect printed.contains("Otherwise, go to question 1.6 in this entry.\n")
}

test "a long list in an entry is routed and looked back at within that entry" {
  master = master_of("""
    question children: Tell us about each child.
    answer: repeated
    item: Child
    room: 2
    part born: Where was the child born?
    answer: one choice
    {choice_lines(states[..13])}
    part borough: Which borough?
    when: born is alaska
    answer: text
    part name: What is the child’s name?
    answer: text
    part county: Which county?
    when: born is not alaska
    answer: text
    part age: How old is the child?
    answer: number
    """)
  expect outline.render(master).contains("""
        [ ] Alaska -> Go to question 1.2 in this entry
    {box_lines(states[2..13])}
        -> If your box has no direction, go to question 1.3 in this entry

    """)
  expect outline.render(master)
    .contains("only if you ticked a box other than “Alaska” at question 1.1 in this entry.\n")
}
