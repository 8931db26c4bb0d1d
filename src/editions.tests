import ./testing/printed { form_words }
import ./testing/samples { master_of }

const permit = """
  intro: Use ink.
  intro: Write clearly.
  section: You
  question drives: Do you drive?
    answer: yes or no
  question needs: What do you need?
    answer: many choices
    choice ramp: A ramp
  section: Your car
  question plate: Its plate?
    when: drives is yes
    answer: text
  closing: Post it.
  closing: Thank you.
  """

test "each edition has all the designer's words and all the instructions, in order" {
  expected = """
    Test Use ink. Write clearly.
    How to fill in this form
    Start at question 1. Go on to the next question unless you are told to go elsewhere.
    If you are asked to look back at a question that you skipped, you ticked nothing there.
    You
    1 Do you drive? Tick one box. Yes No
    2 What do you need? Tick all that apply. A ramp
    Your car
    3 Look back: answer this question only if you ticked “Yes” at question 1.
    Otherwise, go to the end of the form. Its plate?
    End of the form Post it. Thank you.
    """
  expect form_words(master_of(permit), each(Edition.all)) == expected.replace("\n", " ")
}
