import ./condition_syntax
import ./forms { Choice, Question }
import ./numbering { Series }

fn worded(condition: Str) -> List<Text> {
  choices = ["a", "b", "c"].map(id => Choice { id, label: id.upper_ascii() })
  questions = [
    Question { id: "one", line: 1, prompt: "?", answer: :one_choice(choices) },
    Question { id: "many", line: 2, prompt: "?", answer: :many_choices(choices) },
  ]
  point = points.point_of(Series { questions }, condition_syntax.parse(condition, 3, questions))
  sentence("If", point).map(clause => "-".repeat(clause.depth) + clause.text)
}

test "boxes of one question make one sentence" {
  expect worded("one is a") == ["If you ticked “A” at question 1."]
  expect worded("one is not a") == ["If you ticked “B” or “C” at question 1."]
  expect worded("not (one is a)") == ["If you did not tick “A” at question 1."]
  expect worded("not (many includes a, c)") == ["If you ticked neither “A” nor “C” at question 2."]
}

test "boxes stay apart where one sentence would say something else" {
  expect worded("many includes a and many includes b") == [
    "If all of these are true:",
    "-you ticked “A” at question 2",
    "-you ticked “B” at question 2",
  ]
  expect worded("not (many includes a and many includes b) or many includes c") == [
    "If at least one of these is true:",
    "-you did not tick “A” at question 2",
    "-you did not tick “B” at question 2",
    "-you ticked “C” at question 2",
  ]
}

test "a mix of `and` and `or` is a list in a list" {
  expect worded("(one is a or many includes b) and many includes c") == [
    "If all of these are true:",
    "-at least one of these is true:",
    "--you ticked “A” at question 1",
    "--you ticked “B” at question 2",
    "-you ticked “C” at question 2",
  ]
}
