import ./conditions { TickBox }
import ./forms { Mistake }
import ./testing/samples { outline_of, refusal }

const pets = """
  # A comment.
  title: Pets
  intro: Read this.
  section: Animals
  question kind: Which: a cat or a dog?
    hint: Just one.
    answer: one choice
    choice cat: A cat
    choice dog: A dog
  question born: When was it born?
    when: kind is dog
    answer: date
  closing: Thank you.
  """

test "every line ends up in the form" {
  form = parse(pets)
  expect form.title == "Pets"
    and form.introduction == ["Read this."]
    and form.closing == ["Thank you."]
  expect form.questions[0] == Question {
    id: "kind",
    line: 5,
    section: "Animals",
    prompt: "Which: a cat or a dog?",
    hint: "Just one.",
    answer: :one_choice([
      Choice { id: "cat", label: "A cat" },
      Choice { id: "dog", label: "A dog" },
    ]),
  }

  expect form.questions[1] == Question {
    id: "born",
    line: 10,
    prompt: "When was it born?",
    when: :marked(TickBox { question: 0, choice: 1 }, true),
    answer: :written(:date),
  }
}

test "a file from Windows reads the same" {
  expect parse("\u{feff}" + pets.replace("\n", "\r\n").replace("  ", "\t")) == parse(pets)
}

test "a mistake in the form's outline is explained" {
  expect refusal("") == "1: the form needs a 'title' line"
  expect refusal("title: A") == "1: the form has no questions"
  expect refusal("title: A\ntitle: B") == "2: the form already has a title"
  expect refusal("title A") == "1: expected 'keyword: text'"
  expect refusal("title x: A") == "1: expected 'title: text'"
  expect refusal("title:") == "1: expected some text after the colon"
  expect refusal("name: A").starts_with("1: 'name' isn't one of the keywords: title, ")
  expect refusal("title: Café ☕") == "1: the forms' typeface has no '☕' (U+2615)"
  expect refusal("hint: A") == "1: 'hint' belongs under a question"
  expect refusal("section: A\nsection: B") == "1: a section has to begin with a question"
  expect refusal("question: A") == "1: expected 'question ID: text'"
  expect refusal("question {each("a b", "not")}: A").starts_with("1: an id is made of")
}

test "a mistake in a question is explained" {
  expect refusal(pets.replace("born:", "kind:")) == "10: the id 'kind' is already used on line 5"
  expect refusal(pets.replace("answer: date", "")) == "10: 'born' needs an 'answer' line"
  expect refusal(pets.replace("date", "day")).starts_with("12: an answer is one of: ")
  expect refusal(pets.replace("hint", "answer")) == "7: a question can only have one 'answer'"
  expect refusal(pets.replace("one choice", "text")).starts_with("8: choices need")
  expect refusal(pets.replace("date", "one choice"))
    == "12: this answer needs at least one 'choice' line"
  expect refusal(pets.replace("dog: A dog", each("cat: A dog", "dog: A  cat")))
    == "9: another choice has the same id or the same label"
  expect refusal(pets.replace("kind is", "born is")) == "11: 'born' isn't an earlier question"
  expect refusal(pets.replace("is dog", "is dog and kind is cat"))
    == "11: no applicant can meet this condition"
}

test "a damaged file is read or refused, without a panic" (position: u16, new_byte: u8?) {
  var damaged = copy pets.bytes
  at = Int(position) % damaged.size
  if new_byte is some(byte) { damaged[at] = byte } else { damaged.truncate(at) }
  _ = refusal(damaged.utf8_lossy())
}

test "a mistake in a repeated question is explained" {
  head = "title: Cars\nquestion cars: Cars?\nanswer: repeated\nitem: Car\n"
  cars = head + "room: 2\npart red: Red?\nanswer: yes or no\n"
  expect refusal(cars) == "accepted"
  expect refusal(head) == "2: 'cars' needs at least one 'part'"
  expect refusal(cars.replace("item", "hint"))
    == "3: this answer needs a line such as 'item: Child'"
  expect refusal(cars.replace("2", each("0", "1000", "two")))
    == "5: 'room' is a number from 1 to 999"
  expect refusal(cars.replace("repeated", "text")) == "4: 'item' needs 'answer: repeated'"
  expect refusal(cars.replace("yes or no", "repeated\nitem: A"))
    == "6: a part can't be repeated itself"
  expect refusal(cars + "question why: Why?\nwhen: red is yes")
    == "9: 'red' isn't an earlier question"
  expect refusal("part a: A") == "1: 'part' belongs under a question with 'answer: repeated'"
}

expect refusal(pets.replace("A dog", "A\u{a0}cat"))
  == "9: another choice has the same id or the same label"

table Gap  | text: Str {
  closed   | ""
  space    | " "
  tab      | "\t"
  no_break | "\u{a0}"
}

fn spaced(gaps: [Gap]) -> Text { "A{gaps.map(gap => gap.text).join("")}cat" }

test "labels are accepted just when a reader can tell them apart" (
  first: [Gap; 2],
  second: [Gap; 2],
) {
  source = pets.replace("A cat", spaced(first)).replace("A dog", spaced(second))
  look_different = first.all(gap => gap is :closed) != second.all(gap => gap is :closed)
  expect (refusal(source) == "accepted") == look_different
}

expect refusal(pets.replace("when:", "# Only for dogs.\rwhen:"))
  == "11: replace the line break U+000D with an ordinary one"

// Text that's pasted from a word processor or an old file can end its lines with any of these.
test "no line is ever taken for the rest of the one above" {
  line_break = each("\r", "\u{b}", "\u{c}", "\u{85}", "\u{2028}", "\u{2029}")
  lines = pets.lines()
  at = each(1..lines.size)
  source = lines[..at].join("\n") + line_break + lines[at..].join("\n")
  expect refusal(source).starts_with("{at}: replace the line break")
}

// With nothing on one side of it, such a break hides no line.
expect parse(pets.replace("\n", each("\r\r\n", "\n\u{c}"))) == parse(pets)

fn refusal_of_test(kind: Str, when: Str) -> Text {
  refusal("title: A\nquestion x: X?\nanswer: {kind}\nquestion y: Y?\nwhen: {when}\nanswer: text")
}

test "a condition on a number or a date is refused just if no applicant can meet it" {
  (kind, when, can_be_met) = each(
    ("whole number", "x is more than 17 and x is less than 18", false),
    ("whole number", "x is less than 0", false),
    ("whole number", "x is not 0 and x is less than 1", false),
    ("whole number", "not (x is at least 0)", false),
    ("whole number", "x is more than 999999999", true),
    ("number", "x is less than 0", true),
    ("number", "x is more than 5 and x is less than 5.01", true),
    ("number", "x is at least 5 and x is at most 5.00 and x is not 5", false),
    ("date", "x is after 2027-02-28 and x is before 2027-03-01", false),
    ("date", "x is after 2028-02-28 and x is before 2028-03-01", true),
    ("date", "x is before 1800-01-01", true),
  )
  expect refusal_of_test(kind, when)
    == if can_be_met { "accepted" } else { "5: no applicant can meet this condition" }
}

expect refusal_of_test("date", "x is after 2027-02-29").starts_with("5: '2027-02-29' can't be")

test "no whole number is between 17 and 18" {
  source = """
    title: Bus pass
    question age: How old are you?
      answer: whole number
    question school: Which school do you go to?
      when: age is more than 17 and age is less than 18
      answer: text
    """
  expect refusal(source) == "5: no applicant can meet this condition"
}

test "a day that doesn't exist is refused" {
  source = """
    title: Moving home
    question moved: When did you move in?
      answer: date
    question before: Where did you live before?
      when: moved is after 2027-02-29
      answer: text
    """
  message =
    "'2027-02-29' can't be a limit on 'moved', which needs a real day in the years 1800 to 2999, "
      + "written like 1960-04-06"
  expect refusal(source) == "5: {message}"
}

expect parse(pets.replace("closing:", "optional: no\nclosing:")) == parse(pets)

const phone = "question phone: What is your phone number?\n  answer: text\n"

test "any other value for 'optional' is quoted with its line" {
  value = each("maybe", "Yes", "yes please", "true", "да")
  expect refusal("title: Library card\n{phone}  optional: {value}\n")
    == "4: 'optional' is 'yes' or 'no', and can't be '{value}'"
}

test "an 'optional' line needs a question of its own" {
  expect refusal("title: Library card\n{phone}  optional: yes\n  optional: {each("no", "yes")}\n")
    == "5: a question can only have one 'optional'"
  expect refusal("title: Library card\noptional: yes\n{phone}")
    == "2: 'optional' belongs under a question"
  expect refusal("title: Library card\n{phone}closing: Thank you.\noptional: no")
    == "5: 'optional' belongs under a question"
}

test "a condition that only a blank can meet is accepted just if the question is optional" {
  (kind, when) = each(
    ("yes or no", "not (x is yes, no)"),
    ("number", "not (x is 0 or x is not 0)"),
    ("whole number", "not (x is at least 0)"),
    ("date", "not (x is 2027-01-01 or x is not 2027-01-01)"),
  )
  expect refusal_of_test("{kind}\noptional: yes", when) == "accepted"
  expect refusal_of_test("{kind}\noptional: no", when) == "6: no applicant can meet this condition"
}

test "a prompt can't end with the mark, however it's typed and whatever its 'optional' line says" {
  prompt = each("Phone? (optional)", "Phone?(OPTIONAL)", "(oPtional)", "Phone? (optional) \u{a0}")
  line = each("", "optional: yes", "optional: no")
  expect refusal("title: Library card\nquestion phone: {prompt}\nanswer: text\n{line}")
    == "2: a prompt can't end with '(optional)', so use 'optional: yes' instead"
}

test "“(optional)” is allowed anywhere but at the end of a prompt" {
  expect outline_of("""
    title: Library card (optional)
    section: You (optional)
    question name: Write your first name, middle name (optional) and surname.
      hint: Add a title (optional)
      answer: text
    question phone: What is your phone number?
      optional: yes
      answer: many choices
      choice home: At home (optional)
    """)
    == """
      Library card (optional)

      == You (optional) ==

      1  Write your first name, middle name (optional) and surname.

      2  What is your phone number? (optional)
          [ ] At home (optional)

      """
}
