import ./condition_syntax
import ./forms { Choice, Question }
import ./numbering { Series }

fn worded(condition: Str) -> List<Text> {
  choices = ["a", "b", "c"].map(id => Choice { id, label: id.upper_ascii() })
  questions = [
    Question { id: "one", line: 1, prompt: "?", answer: :one_choice(choices) },
    Question { id: "many", line: 2, prompt: "?", answer: :many_choices(choices) },
    Question { id: "age", line: 3, prompt: "?", answer: :written(:whole_number) },
    Question { id: "pay", line: 4, prompt: "?", answer: :written(:number) },
  ]
  point = points.point_of(Series { questions }, condition_syntax.parse(condition, 3, questions))
  sentence("If", point).map(passage => "-".repeat(passage.depth) + passage.text)
}

test "boxes of one question make one sentence" {
  expect worded("one is a") == ["If you ticked “A” at question 1."]
  expect worded("one is not a") == ["If you ticked “B” or “C” at question 1."]
  expect worded("not (one is a)") == ["If you did not tick “A” at question 1."]
  expect worded("not (many includes a, c)") == ["If you ticked neither “A” nor “C” at question 2."]
}

test "boxes stay apart where one sentence would say something else" {
  expect worded("many includes a and many includes b") == [
    "If all of these are true:",
    "-you ticked “A” at question 2",
    "-you ticked “B” at question 2",
  ]
  expect worded("not (many includes a and many includes b) or many includes c") == [
    "If at least one of these is true:",
    "-you did not tick “A” at question 2",
    "-you did not tick “B” at question 2",
    "-you ticked “C” at question 2",
  ]
}

test "a mix of `and` and `or` is a list in a list" {
  expect worded("(one is a or many includes b) and many includes c") == [
    "If all of these are true:",
    "-at least one of these is true:",
    "--you ticked “A” at question 1",
    "--you ticked “B” at question 2",
    "-you ticked “C” at question 2",
  ]
}

// Whether somebody who ticked that box, or none, would agree with the statement.
fn agrees(text: Str, ticked: Text?) -> Bool {
  is_named = ticked is some(label) and text.contains("“{label}”")
  if text.contains("nothing") { return is_named or ticked is none }
  if text.contains("a box") { return not is_named and ticked is not none }
  is_named != (text.contains("neither") or text.contains("did not"))
}

test "a statement names few boxes, and is true of just the right applicants" (
  wanted: [Bool; 14],
  size: u8,
  is_negated: Bool,
) {
  choices = List.filled_by(1 + size % 14, at => Choice { id: "c{at}", label: "L{at.zero_pad(2)}" })
  questions = [Question { id: "one", line: 1, prompt: "?", answer: :one_choice(choices) }]

  // The condition names them backward, and names one twice.
  var named: List<Text> = ["c0"]
  for at in reverse 0..choices.size {
    if at == 0 or wanted[at] { named.push(choices[at].id) }
  }

  test_text = named.map(id => "one is {id}").join(" or ")
  source = if is_negated { "not ({test_text})" } else { test_text }
  point = points.point_of(Series { questions }, condition_syntax.parse(source, 2, questions))
  text = sentence("If", point)[0].text
  expect agrees(text, none) == is_negated
  for choice in choices {
    expect agrees(text, choice.label) == (named.has(choice.id) != is_negated)
  }

  count = named.size - 1
  printed = text.split_text("“").list()[1..].map(rest => copy rest[..3])
  if count <= 4 or 2 * count <= choices.size {
    expect printed.size == count
  } else {
    expect printed.size == choices.size - count and printed.is_sorted()
  }
}

test "a comparison names its ranges, and its opposite is true of a skipped question" {
  questions = [Question { id: "age", line: 1, prompt: "?", answer: :written(:whole_number) }]
  (range, is_within, words) = each(
    (Range { low: 18 }, true, "If your answer to question 1 is at least 18."),
    (Range { low: 18 }, false, "If your answer to question 1 is at most 17, or you skipped it."),
    (ranges.everything, true, "If you answered question 1."),
    (ranges.everything, false, "If you skipped question 1."),
  )
  point = points.point_of(Series { questions }, :compared(0, [range], is_within))
  expect sentence("If", point).map(passage => passage.text) == [words]
}

test "tests of one question make one statement, with its ranges lowest first" {
  (condition, words) = each(
    ("age is at least 65 or age is less than 18", "at most 17, or at least 65"),
    ("age is at most 64 and age is more than 17", "at least 18 but at most 64"),
    ("age is 3 or age is 1 or age is 2", "at least 1 but at most 3"),
    ("age is at most 5 and age is not 4", "at most 3, or 5"),
    ("age is at least 18 and age is at most 64 or age is 0", "0, or at least 18 but at most 64"),
    ("not (age is 0) and age is at most 9", "at least 1 but at most 9"),
    ("not (age is 0) and not (age is more than 9)", "at least 1 but at most 9, or you skipped it"),
    ("age is 70 or not (age is at least 18)", "at most 17, or 70, or you skipped it"),
  )
  expect worded(condition) == ["If your answer to question 3 is {words}."]
}

test "tests that cover every answer between them only ask whether there is one" {
  expect worded("pay is at most 5 or pay is more than 5") == ["If you answered question 4."]
  expect worded("not (pay is 0 or pay is not 0)") == ["If you skipped question 4."]
}

test "a statement stays where its first test was, and only joins those in its own list" {
  expect worded("age is at least 18 and pay is 0 and (age is 20 or one is a) and age is at most 64")
    == [
      "If all of these are true:",
      "-your answer to question 3 is at least 18 but at most 64",
      "-your answer to question 4 is 0",
      "-at least one of these is true:",
      "--your answer to question 3 is 20",
      "--you ticked “A” at question 1",
    ]
}
