import ./testing/printed { form_words }
import ./testing/samples { asked_when, master_of, optional_rent, weekly_pay }

const permit = """
  intro: Use ink.
  intro: Write clearly.
  section: You
  question drives: Do you drive?
    answer: yes or no
  question needs: What do you need?
    answer: many choices
    choice ramp: A ramp
  section: Your car
  question plate: Its plate?
    when: drives is yes
    answer: text
  closing: Post it.
  closing: Thank you.
  """

test "each edition has all the designer's words and all the instructions, in order" {
  expected = """
    Test Use ink. Write clearly.
    How to fill in this form
    Start at question 1. Go on to the next question unless you are told to go elsewhere.
    If you are asked to look back at a question that you skipped, you ticked nothing there.
    You
    1 Do you drive? Tick one box. Yes No
    2 What do you need? Tick all that apply. A ramp
    Your car
    3 Look back: answer this question only if you ticked “Yes” at question 1.
    Otherwise, go to the end of the form. Its plate?
    End of the form Post it. Thank you.
    """
  expect form_words(master_of(permit), each(Edition.all)) == expected.replace("\n", " ")
}

test "only a form that looks back at a number or a date explains that a skipped one has none" {
  in_part = "question all: ?\nanswer: repeated\nitem: Job\npart why: ?\nanswer: text\nwhen:"
  (last, is_explained) = each(
    (asked_when("why", "pay is 0"), true),
    ("{in_part} works is no or rent is 0", true),
    (asked_when("why", "works is no"), false),
    (asked_when("why", "works is no and not (pay is 0 or works is yes)"), false),
  )
  words = form_words(master_of(weekly_pay + last), each(Edition.all))
  expect words.contains("A skipped question has no answer to compare") == is_explained
}

test "a form says that a blank counts as skipped, where a look-back may turn on that" {
  (source, is_explained) = each(
    (copy optional_rent, true),
    (optional_rent.replace("Rent?\n  optional: yes", "Rent?"), false),
    (optional_rent.replace("when:", "hint:"), false),
  )
  words = form_words(master_of(source), each(Edition.all))
  expect words.contains("An optional question that you left blank counts as skipped.")
    == is_explained
}
