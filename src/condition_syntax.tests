import ./conditions { TickBox }
import ./forms { Choice, Mistake }

fn parsed(text: Str) -> Condition {
  choices = ["a", "b", "c"].map(id => Choice { id, label: id })
  earlier = [
    Question { id: "one", line: 1, prompt: "?", answer: :one_choice(choices) },
    Question { id: "many", line: 2, prompt: "?", answer: :many_choices(choices) },
    Question { id: "notes", line: 3, prompt: "?", answer: :written(:text) },
    Question { id: "pay", line: 4, prompt: "?", answer: :written(:number) },
    Question { id: "age", line: 5, prompt: "?", answer: :written(:whole_number) },
    Question { id: "born", line: 6, prompt: "?", answer: :written(:date) },
  ]
  parse(text, 7, earlier)
}

fn refusal(text: Str) -> Text {
  _ = parsed(text) catch Mistake(found) { return found.message }
  "accepted"
}

fn box(question: Size, choice: Size, is_ticked: Bool = true) -> Condition {
  :marked(TickBox { question, choice }, is_ticked)
}

test "a comparison names any of several choices" {
  expect parsed("one is b") == box(0, 1)
  expect parsed("many includes c, a") == :either(box(1, 0), box(1, 2))
}

test "`is not` needs another answer, and `not (…)` needs none" {
  expect parsed("one is not b")
    == :chosen(BoxGroup { question: 0, count: 3, named: [1], wants_others: true }, true)
  expect parsed("one is not b, a") == box(0, 2)
  expect parsed("not (one is b)") == box(0, 1, false)
}

test "`and` binds more tightly than `or`" {
  expect parsed("one is a or one is b and many includes c")
    == :either(box(0, 0), :both(box(0, 1), box(1, 2)))
  expect parsed("(one is a or one is b) and many includes c")
    == :both(:either(box(0, 0), box(0, 1)), box(1, 2))
}

test "each mistake is explained" {
  expect refusal("later is a") == "'later' isn't an earlier question"
  expect refusal("notes is a")
    == "'notes' has no choices, so a condition can't test it unless it's a number or a date"
  expect refusal("many is a") == "expected 'includes' after 'many'"
  expect refusal("one includes a") == "expected 'is' after 'one'"
  expect refusal("one is d") == "expected one of the choices of 'one': a, b, c"
  expect refusal("many includes not a") == "expected one of the choices of 'many': a, b, c"
  expect refusal("one is a and") == "expected the id of an earlier question"
  expect refusal("one is a b") == "expected 'and', 'or' or the end of the line"
  expect refusal("(one is a") == "expected 'and', 'or' or ')'"
  expect refusal("not one is a") == "put brackets around what 'not' applies to"
  expect refusal("(".repeat(1000)) == "the brackets are nested too deeply"
}

fn described(text: Str) -> Text {
  :compared(question, wanted, true) = parsed(text) else panic("expected one comparison")
  wanted.map(range => Scale.all[question - 3].describe(range)).join("; ")
}

test "each test of a number or a date has its ranges" {
  (text, words) = each(
    ("pay is -0.5", "-0.50"),
    ("pay is not 0", "less than 0; more than 0"),
    ("pay is less than 5", "less than 5"),
    ("pay is at most 5", "at most 5"),
    ("pay is more than 5", "more than 5"),
    ("(pay is at least 5)", "at least 5"),
    ("age is 0", "0"),
    ("age is not 0", "at least 1"),
    ("age is not 1", "0; at least 2"),
    ("age is less than 0", ""),
    ("age is less than 18", "at most 17"),
    ("age is more than 999999999", "at least 1000000000"),
    ("born is 1960-04-06", "6 April 1960"),
    ("born is not 1960-04-06", "before 6 April 1960; on or after 7 April 1960"),
    ("born is before 1800-01-01", "before 1 January 1800"),
    ("born is on or before 2000-02-28", "before 29 February 2000"),
    ("born is after 1900-02-28", "on or after 1 March 1900"),
    ("born is on or after 1960-04-06", "on or after 6 April 1960"),
  )
  expect described(text) == words
}

test "a limit ends at `and`, `or` or a bracket" {
  expect parsed("born is on or after 1960-04-06 or age is 3 and(not (pay is 1)and one is a)")
    == :either(
      parsed("born is on or after 1960-04-06"),
      :both(parsed("age is 3"), :both(negated(parsed("pay is 1")), box(0, 0))),
    )
}

test "a limit that's refused is quoted whole" {
  (id, limit) = each(
    ("pay", "6,000"),
    ("pay", "6 000"),
    ("pay", "£5"),
    ("pay", "1, 2"),
    ("age", "17.5"),
    ("born", "6 April 1960"),
  )
  expect refusal("{id} is {limit}{each("", " or one is a")}")
    .starts_with("'{limit}' can't be a limit on '{id}', which needs ")
}

test "the wrong kind of test is explained" {
  expect refusal("born is at most 1960-04-06")
    == "'is at most' can't test 'born', whose tests are: "
      + "is, is not, is before, is on or before, is after, is on or after"
  expect refusal("age is on or before 5")
    == "'is on or before' can't test 'age', whose tests are: "
      + "is, is not, is less than, is at most, is more than, is at least"
  expect refusal("pay includes 5") == "expected 'is' after 'pay'"
  expect refusal("pay is at least and one is a") == "expected a limit after 'is at least'"
  expect refusal("one is more than 5") == "expected one of the choices of 'one': a, b, c"
}
