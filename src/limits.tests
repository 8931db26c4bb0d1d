// Whole forms whose conditions test numbers and dates.
import ./documents
import ./editions { Edition }
import ./forms { Mistake }
import ./pdf { PaperSize }
import ./question_layout
import ./staff_guide
import ./testing/printed { form_words, is_tidy, texts }
import ./testing/samples { master_of }

const pay = """
  question works: Are you in paid work?
    answer: yes or no
  question pay: What is your weekly pay, in pounds?
    when: works is yes
    answer: number
  question rent: What is your weekly rent, in pounds?
    answer: number
  question name: What is your name?
    answer: text

  """

// The last question's look-back, without its first and last words.
fn last_look_back(source: Str) -> Text {
  entries = master_of(source).entries
  clauses = entries[entries.size - 1].look_back_clauses()
  clauses[..clauses.size - 1]
    .map(clause => clause.text)
    .join(" ")
    .trim_prefix("Look back: answer this question only if ")
}

fn asked_when(id: Str, condition: Str) -> Text {
  "question {id}: ?\nwhen: {condition}\nanswer: text\n"
}

test "a look-back only mentions skipping if somebody who gets there could have skipped" {
  low_pay = "your answer to question 2 is less than 250.50"
  expect last_look_back(pay + asked_when("food", "not (pay is at least 250.5)"))
    == "{low_pay}, or you skipped it."
  expect last_look_back(pay + asked_when("cheap", "not (rent is more than 40)"))
    == "your answer to question 3 is at most 40."

  // Those who don't work are sent past both of these.
  expect last_look_back(
    pay
      + asked_when("job", "works is yes")
      + asked_when("food", "works is yes and not (pay is at least 250.5)")
  ) == "{low_pay}."

  // Here they do get there, even though the other statement turns them away.
  expect last_look_back(pay + asked_when("food", "works is yes and not (pay is at least 250.5)"))
    == "all of these are true: you ticked “Yes” at question 1 {low_pay}, or you skipped it"
}

test "a test is left out if it's settled, and otherwise kept whole" {
  settled = pay + asked_when("lease", "rent is at least 5")
  expect last_look_back(settled + asked_when("why", "rent is at least 5 and rent is less than 9"))
    == "your answer to question 3 is less than 9."
  expect last_look_back(settled + asked_when("why", "rent is at least 5 and rent is not 5"))
    == "your answer to question 3 is less than 5, or more than 5."
}

test "only a form that looks back at a number or a date explains that a skipped one has none" {
  in_part = "question all: ?\nanswer: repeated\nitem: Job\npart why: ?\nanswer: text\nwhen:"
  (last, is_explained) = each(
    (asked_when("why", "pay is 0"), true),
    ("{in_part} works is no or rent is 0", true),
    (asked_when("why", "works is no"), false),
    (asked_when("why", "works is no and not (pay is 0 or works is yes)"), false),
  )
  words = form_words(master_of(pay + last), each(Edition.all))
  expect words.contains("A skipped question has no answer to compare") == is_explained
}

const bus_pass = """
  question age: How old are you?
    answer: whole number
  question guardian: Who looks after you?
    when: age is less than 18
    answer: text
  """

test "the directions are below the box in each edition, and are in the guide" {
  entry = master_of(bus_pass).entries[0]
  young = "If your answer is at most 17, go to question 2"
  older = "If your answer is at least 18, go to the end of the form"
  style = each(Edition.all).style(:a4)
  drawn = question_layout.block(entry, style)
  expect texts(drawn.marks).join(" ") == "1 How old are you? Write a whole number. {young} {older}"
  expect is_tidy(drawn.marks, style.width(), drawn.height)

  box = drawn.marks.find_where(mark => mark.shape is :frame(_, _)) else panic("there's no box")
  expect texts(drawn.marks[box..].filter(mark => mark.y > drawn.marks[box].y)).join(" ")
    == "{young} {older}"

  notes = staff_guide.notes_block(entry, "age", staff_guide.page_style(:a4))
  expect texts(notes.marks).join(" ").ends_with("Next {young} Next {older}")
}

test "the version changes with a limit, whether a direction or a look-back prints it" {
  source = each(bus_pass, pay + asked_when("why", "rent is less than 18"))
  expect master_of(source.replace("18", "19")).version() != master_of(source).version()
}

test "a question with more directions than a page holds is refused" {
  years = List.filled_by(20, year => asked_when("y{year}", "age is {20 + year}")).join("")
  expect documents.make_all(master_of("{bus_pass}\n{years}"), each(PaperSize.all)) fails Mistake {
    line: 2,
    ..,
  }
}

test "a direction that wraps takes “question” along with its number" {
  between = "born is on or after 1960-10-06 and born is before 2002-01-09"
  entry = master_of("""
    question born: When were you born?
      answer: date
    question pension: Which pension?
      when: born is before 1960-10-06
      answer: text
    question school: Which school?
      when: born is on or after 2002-01-09
      answer: text
    question job: Which job?
      when: {between}
      answer: text
    """).entries[0]
  expect texts(question_layout.block(entry, Edition.standard.style(:a4)).marks)
    .join("/")
    .contains(
      "/If your answer is on or after 6 October 1960 but before 9 January 2002, go to/question 4/"
    )
}
