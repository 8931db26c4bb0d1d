// How the outline sets out each kind of question.
import ./testing/samples { outline_of }

test "a written answer can be optional" {
  source = """
    title: Library card
    question name: What is your name?
      optional: no
      answer: text
    question phone: What is your phone number?
      optional: yes
      answer: text
    question born: What is your date of birth?
      answer: date
      optional: yes
    question visits: How many times did you visit last year?
      optional: yes
      answer: whole number
    """
  expect outline_of(source) == """
    Library card

    1  What is your name?

    2  What is your phone number? (optional)

    3  What is your date of birth? (optional)

    4  How many times did you visit last year? (optional)

    """
}

test "a list of choices only has the mark if it's optional" {
  source = """
    title: Feedback
    question heard: How did you hear of us?
      optional: yes
      answer: one choice
      choice friend: From a friend
      choice poster: From a poster
    question used: Which of these have you used?
      answer: many choices
      choice books: Books
      choice computers: Computers
    question wanted: Which of these would you like?
      optional: yes
      answer: many choices
      choice talks: Talks
      choice classes: Classes
    """
  expect outline_of(source) == """
    Feedback

    1  How did you hear of us? (optional)
        [ ] From a friend
        [ ] From a poster

    2  Which of these have you used?
        [ ] Books
        [ ] Computers

    3  Which of these would you like? (optional)
        [ ] Talks
        [ ] Classes

    """
}

test "an optional question can have a condition" {
  source = """
    title: Help with rent
    question partner: Do you live with a partner?
      answer: yes or no
    question phone: What is your partner’s phone number?
      when: partner is yes
      optional: yes
      answer: text
    question address: What is your address?
      answer: long text
    question more: Is there more to tell us about your partner?
      when: partner is yes
      optional: yes
      answer: long text
    """
  expect outline_of(source) == """
    Help with rent

    1  Do you live with a partner?
        [ ] Yes -> Go to question 2
        [ ] No -> Go to question 3

    2  What is your partner’s phone number? (optional)

    3  What is your address?

    4  Is there more to tell us about your partner? (optional)
        Look back: answer this question only if you ticked “Yes” at question 1.
        Otherwise, go to the end of the form.

    """
}

test "a repeated question and its parts are each optional or not" {
  source = """
    title: Holiday club
    question children: Which children will come?
      optional: yes
      answer: repeated
      item: Child
      room: 2
      part name: What is the child’s name?
        answer: text
      part nickname: What do they like to be called?
        optional: yes
        answer: text
    question sign: Sign here.
      answer: text
    """
  expect outline_of(source) == """
    Holiday club

    1  Which children will come? (optional)

    1.1  What is the child’s name?

    1.2  What do they like to be called? (optional)

        -> After the last entry, go to question 2

    2  Sign here.

    """
}

const readme: Str = embed "../README.md"
const parking: Str = embed "../examples/parking.form"

test "README.md shows its example, and the outline that's printed for it" {
  expect readme.contains("```\n{parking}```") and readme.contains("```\n{outline_of(parking)}```")
}
