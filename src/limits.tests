// Whole forms whose conditions test numbers and dates.
import ./editions { Edition }
import ./printed { master_of, texts }

const pay = """
  question works: Are you in paid work?
    answer: yes or no
  question pay: What is your weekly pay, in pounds?
    when: works is yes
    answer: number
  question rent: What is your weekly rent, in pounds?
    answer: number
  question name: What is your name?
    answer: text

  """

// The last question's look-back, without its first and last words.
fn last_look_back(source: Str) -> Text {
  entries = master_of(source).entries
  clauses = entries[entries.size - 1].look_back_clauses()
  clauses[..clauses.size - 1]
    .map(clause => clause.text)
    .join(" ")
    .trim_prefix("Look back: answer this question only if ")
}

fn asked_when(id: Str, condition: Str) -> Text {
  "question {id}: ?\nwhen: {condition}\nanswer: text\n"
}

test "a look-back only mentions skipping if somebody who gets there could have skipped" {
  low_pay = "your answer to question 2 is less than 250.50"
  expect last_look_back(pay + asked_when("food", "not (pay is at least 250.5)"))
    == "{low_pay}, or you skipped it."
  expect last_look_back(pay + asked_when("cheap", "not (rent is more than 40)"))
    == "your answer to question 3 is at most 40."

  // Those who don't work are sent past both of these.
  expect last_look_back(
    pay
      + asked_when("job", "works is yes")
      + asked_when("food", "works is yes and not (pay is at least 250.5)")
  ) == "{low_pay}."

  // Here they do get there, even though the other statement turns them away.
  expect last_look_back(pay + asked_when("food", "works is yes and not (pay is at least 250.5)"))
    == "all of these are true: you ticked “Yes” at question 1 {low_pay}, or you skipped it"
}

test "a test is left out if it's settled, and otherwise kept whole" {
  settled = pay + asked_when("lease", "rent is at least 5")
  expect last_look_back(settled + asked_when("why", "rent is at least 5 and rent is less than 9"))
    == "your answer to question 3 is less than 9."
  expect last_look_back(settled + asked_when("why", "rent is at least 5 and rent is not 5"))
    == "your answer to question 3 is less than 5, or more than 5."
}

test "only a form that looks back at a number or a date explains that a skipped one has none" {
  in_part = "question all: ?\nanswer: repeated\nitem: Job\npart why: ?\nanswer: text\nwhen:"
  (last, is_explained) = each(
    (asked_when("why", "pay is 0"), true),
    ("{in_part} works is no or rent is 0", true),
    (asked_when("why", "works is no"), false),
    (asked_when("why", "works is no and not (pay is 0 or works is yes)"), false),
  )
  blocks = editions.form_blocks(master_of(pay + last), each(Edition.all).style(:a4))
  words = blocks.flat_map(block => texts(block.marks)).join(" ")
  expect words.contains("A skipped question has no answer to compare") == is_explained
}
