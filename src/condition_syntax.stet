// Reads a `when` line, such as `partner is yes and not (income includes wages, pension)`.
import scan
import ./conditions { BoxGroup, Condition, any_ticked, both, either, looks_before, negated }
import ./forms { Question, mistake }
import ./ranges { Range }
import ./scales { Scale }

const id_bytes = ascii_set_where(c => c is 'a'..='z' | 'A'..='Z' | '0'..='9' | '_' | '-' | '.')
const limit_ends = ascii_set(" )")

// What can come between `is` and a limit.
table Comparison | words: Str     | suits_numbers: Bool | suits_dates: Bool {
  equal          | ""             | true                | true
  other          | "not"          | true                | true
  less           | "less than"    | true                | false
  at_most        | "at most"      | true                | false
  more           | "more than"    | true                | false
  at_least       | "at least"     | true                | false
  before         | "before"       | false               | true
  on_or_before   | "on or before" | false               | true
  after          | "after"        | false               | true
  on_or_after    | "on or after"  | false               | true
}

pub fn is_id(text: Str) -> Bool { not text.is_empty() and text.bytes.all(c => id_bytes.has(c)) }

// The condition can only name the questions in `earlier`.
pub fn parse(text: Str, line: Int, earlier: [Question]) -> Condition {
  claim if succeeds { looks_before(result, earlier.size) }

  var input = scan.new(text)
  parse_whole(edit input, earlier) catch e {
    match e {
      scan.ParseError(error) => fail mistake(line, error.message)
      TooDeep(_) => fail mistake(line, "the brackets are nested too deeply")
    }
  }
}

fn parse_whole(edit input: scan.Scanner, earlier: [Question]) -> Condition {
  claim if succeeds { looks_before(result, earlier.size) }

  condition = parse_alternatives(edit input, earlier)
  if input.skip_to_token() is not none {
    fail input.error("expected 'and', 'or' or the end of the line")
  }

  condition
}

fn parse_alternatives(edit input: scan.Scanner, earlier: [Question]) -> Condition {
  max_depth 200
  claim if succeeds { looks_before(result, earlier.size) }

  var condition = parse_requirements(edit input, earlier)
  while input.eat_keyword("or", id_bytes) {
    condition = either(condition, parse_requirements(edit input, earlier))
  }

  condition
}

fn parse_requirements(edit input: scan.Scanner, earlier: [Question]) -> Condition {
  claim if succeeds { looks_before(result, earlier.size) }

  var condition = parse_term(edit input, earlier)
  while input.eat_keyword("and", id_bytes) {
    condition = both(condition, parse_term(edit input, earlier))
  }

  condition
}

fn parse_term(edit input: scan.Scanner, earlier: [Question]) -> Condition {
  claim if succeeds { looks_before(result, earlier.size) }

  is_negated = input.eat_keyword("not", id_bytes)
  if not input.eat_token("(") {
    if is_negated {
      fail input.error("put brackets around what 'not' applies to")
    }

    return parse_comparison(edit input, earlier)
  }

  inner = parse_alternatives(edit input, earlier)
  if not input.eat_token(")") { fail input.error("expected 'and', 'or' or ')'") }
  if is_negated { negated(inner) } else { inner }
}

fn parse_comparison(edit input: scan.Scanner, earlier: [Question]) -> Condition {
  claim if succeeds { looks_before(result, earlier.size) }

  id = input.eat_word(id_bytes)
  if id.is_empty() { fail input.error("expected the id of an earlier question") }
  question = earlier.find_where(each => each.id == id)
    else fail input.error("'{id}' isn't an earlier question")

  if earlier[question].scale() is some(scale) {
    return :compared(question, parse_ranges(edit input, id, scale), true)
  }

  verb = match earlier[question].answer {
    :one_choice(_) => "is"
    :many_choices(_) => "includes"
    :written(_) | :repeated(_) => fail input.error(
      "'{id}' has no choices, so a condition can't test it unless it's a number or a date"
    )
  }

  if not input.eat_keyword(verb, id_bytes) { fail input.error("expected '{verb}' after '{id}'") }

  // "is not" means that another box is ticked, so it's false of a question that was skipped.
  wants_others = verb == "is" and input.eat_keyword("not", id_bytes)
  named = parse_choices(edit input, earlier[question])
  group = BoxGroup { question, count: earlier[question].choices().size, named, wants_others }
  boxes = group.list()

  // Testing a long list's boxes one by one would make planning slow. The search counts on there
  // being no smaller group, since it only allows for "is not" where a list `has_room_for_others`.
  is_group = verb == "is" and boxes.size >= conditions.min_group_size
  if is_group { :chosen(group, true) } else { any_ticked(question, boxes) }
}

fn parse_choices(edit input: scan.Scanner, question: Question) -> List<Size> {
  claim if succeeds {
    every choice in result { choice < question.choices().size }
  }

  var named = List<Size>()
  loop {
    id = input.eat_word(id_bytes)
    choice = question.choices().find_where(each => each.id == id) else {
      known = question.choices().map(each => each.id).join(", ")
      fail input.error("expected one of the choices of '{question.id}': {known}")
    }

    named.push(choice)
    if not input.eat_token(",") { return named }
  }
}

// Reads what follows the id in a test such as `savings is at most 6000`.
fn parse_ranges(edit input: scan.Scanner, id: Str, scale: Scale) -> List<Range> {
  if not input.eat_keyword("is", id_bytes) { fail input.error("expected 'is' after '{id}'") }
  comparison = parse_words(edit input)
  if not comparison.suits(scale) {
    known = Comparison.all.filter(each => each.suits(scale)).map(each => each.phrase()).join(", ")
    fail input.error("'{comparison.phrase()}' can't test '{id}', whose tests are: {known}")
  }

  text = eat_limit(edit input)
  if text.is_empty() {
    fail input.error("expected a limit after '{comparison.phrase()}'")
  }

  limit = scale.read_limit(text)
    else fail input.error("'{text}' can't be a limit on '{id}', which needs {scale.limits()}")
  scale.fitted(comparison.ranges(limit))
}

fn parse_words(edit input: scan.Scanner) -> Comparison {
  for each in Comparison.all {
    if each is not :equal and input.eat_keyword(each.words, id_bytes) { return each }
  }

  :equal
}

// Takes all the rest of the test, so that a limit such as "6 April 1960" is quoted whole.
fn eat_limit(edit input: scan.Scanner) -> Text {
  var words = List<Text>()
  while not is_at_end_of_test(input) {
    _ = input.skip_to_token()
    words.push(input.eat_until_one_of(limit_ends))
  }

  words.join(" ")
}

fn is_at_end_of_test(take ahead: scan.Scanner) -> Bool {
  ahead.skip_to_token() is none | some(')')
    or ahead.eat_keyword("and", id_bytes)
    or ahead.eat_keyword("or", id_bytes)
}

fn Comparison.suits(self, scale: Scale) -> Bool {
  if scale is :date { @suits_dates } else { @suits_numbers }
}

fn Comparison.phrase(self) -> Text { "is {@words}".trim() }

fn Comparison.ranges(self, limit: Int) -> List<Range> {
  match self {
    :equal => [Range { low: limit, high: limit }]
    :other => [Range { high: limit - 1 }, Range { low: limit + 1 }]
    :less | :before => [Range { high: limit - 1 }]
    :at_most | :on_or_before => [Range { high: limit }]
    :more | :after => [Range { low: limit + 1 }]
    :at_least | :on_or_after => [Range { low: limit }]
  }
}
