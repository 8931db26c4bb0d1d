import ./forms { Choice, Mistake }

fn parsed(text: Str) -> Condition {
  choices = ["a", "b", "c"].map(id => Choice { id, label: id })
  earlier = [
    Question { id: "one", line: 1, prompt: "?", answer: :one_choice(choices) },
    Question { id: "many", line: 2, prompt: "?", answer: :many_choices(choices) },
    Question { id: "notes", line: 3, prompt: "?", answer: :written(:text) },
  ]
  parse(text, 7, earlier)
}

fn refusal(text: Str) -> Text {
  _ = parsed(text) catch Mistake(found) { return found.message }
  "accepted"
}

fn box(question: Size, choice: Size, is_ticked: Bool = true) -> Condition {
  :marked(TickBox { question, choice }, is_ticked)
}

test "a comparison names any of several choices" {
  expect parsed("one is b") == box(0, 1)
  expect parsed("many includes c, a") == :either(box(1, 0), box(1, 2))
}

test "`is not` needs another answer, and `not (…)` needs none" {
  expect parsed("one is not b") == :either(box(0, 0), box(0, 2))
  expect parsed("not (one is b)") == box(0, 1, false)
}

test "`and` binds more tightly than `or`" {
  expect parsed("one is a or one is b and many includes c")
    == :either(box(0, 0), :both(box(0, 1), box(1, 2)))
  expect parsed("(one is a or one is b) and many includes c")
    == :both(:either(box(0, 0), box(0, 1)), box(1, 2))
}

test "each mistake is explained" {
  expect refusal("later is a") == "'later' isn't an earlier question"
  expect refusal("notes is a") == "'notes' has no choices, so a condition can't test it"
  expect refusal("many is a") == "expected 'includes' after 'many'"
  expect refusal("one includes a") == "expected 'is' after 'one'"
  expect refusal("one is d") == "expected one of the choices of 'one': a, b, c"
  expect refusal("many includes not a") == "expected one of the choices of 'many': a, b, c"
  expect refusal("one is a and") == "expected the id of an earlier question"
  expect refusal("one is a b") == "expected 'and', 'or' or the end of the line"
  expect refusal("(one is a") == "expected 'and', 'or' or ')'"
  expect refusal("not one is a") == "put brackets around what 'not' applies to"
  expect refusal("(".repeat(1000)) == "the brackets are nested too deeply"
}
