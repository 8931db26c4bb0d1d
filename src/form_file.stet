// Reads a designer's file, in which each line is `keyword: text` or `keyword id: text`.
import unicode
import ./condition_syntax
import ./conditions { Condition, both, looks_before }
import ./fonts
import ./forms {
  Answer, Choice, Form, Prompt, Question, Repeat, Room, has_distinct_labels, is_well_formed,
  is_well_formed_at, mistake, whole_form,
}
import ./search

table Keyword | has_id: Bool | describes_question: Bool {
  title       | false        | false
  intro       | false        | false
  closing     | false        | false
  section     | false        | false
  question    | true         | false
  hint        | false        | true
  when        | false        | true
  optional    | false        | true
  answer      | false        | true
  choice      | true         | true
  item        | false        | true
  room        | false        | true
  part        | true         | false
}

// A line of the file that isn't blank or a comment.
data Line { number: Int, keyword: Keyword, id: Text, text: Text }

pub fn parse(source: Str) -> Form {
  claim if succeeds { is_well_formed(result.questions) }

  var lines = read_lines(source)
  var form = Form { title: "", introduction: [], questions: [], closing: [] }
  var section: Text? = none
  while lines.pop_front() is some(line) {
    match line.keyword {
      :title => {
        if not form.title.is_empty() { fail mistake(line.number, "the form already has a title") }
        form.title = line.text
      }
      :intro => form.introduction.push(line.text)
      :closing => form.closing.push(line.text)
      :section => {
        if lines.first()?.keyword != :question {
          fail mistake(line.number, "a section has to begin with a question")
        }

        section = line.text
      }
      :question => {
        var question = read_question(line, edit lines, form.questions, :constant(true))
        if question.answer is :repeated(repeat) {
          parts = read_parts(edit lines, form.questions, question)
          question.answer = :repeated(Repeat { ..repeat, parts })
        }

        form.questions.push(Question { ..question, section: section.take() })
      }
      :part => fail mistake(line.number, "'part' belongs under a question with 'answer: repeated'")
      :hint | :when | :optional | :answer | :choice | :item | :room =>
        fail mistake(line.number, "'{line.keyword.name}' belongs under a question")
    }
  }

  if form.title.is_empty() { fail mistake(whole_form, "the form needs a 'title' line") }
  if form.questions.is_empty() { fail mistake(whole_form, "the form has no questions") }
  form
}

fn read_lines(source: Str) -> Deque<Line> {
  var lines = Deque<Line>()
  for at, written in source.trim_prefix("\u{feff}").lines() {
    check_is_one_line(written, at + 1)
    text = unicode.nfc(written.words().list().join(" "))
    if not text.is_empty() and not text.starts_with("#") {
      lines.push_back(read_line(text, at + 1))
    }
  }

  lines
}

// Editors disagree on whether these end a line, so there's no telling what the designer saw.
fn check_is_one_line(source: Str, number: Int) {
  for character in unicode.trim(source).chars {
    if character is '\r' | '\u{b}' | '\u{c}' | '\u{85}' | '\u{2028}' | '\u{2029}' {
      fail mistake(number, "replace the line break {code_point(character)} with an ordinary one")
    }
  }
}

fn code_point(character: Char) -> Text { "U+{Int(character).hex(4).upper_ascii()}" }

fn read_line(source: Str, number: Int) -> Line {
  (head, some(tail)) = source.cut(':') else fail mistake(number, "expected 'keyword: text'")
  (word, named) = head.trim().cut(' ')
  keyword = Keyword.from_name(word) else {
    known = Keyword.all.map(each => each.name).join(", ")
    fail mistake(number, "'{word}' isn't one of the keywords: {known}")
  }

  if keyword.has_id != (named is not none) {
    fail mistake(
      number,
      if keyword.has_id { "expected '{word} ID: text'" } else { "expected '{word}: text'" },
    )
  }

  if named is some(id) and (not condition_syntax.is_id(id) or id == "not") {
    fail mistake(number, "an id is made of letters, digits, '_', '-' and '.', and can't be 'not'")
  }

  text = unicode.trim(tail)
  if text.is_empty() { fail mistake(number, "expected some text after the colon") }

  // A wrong value for `optional` is refused later, and quoted whole.
  if keyword is not :optional and fonts.first_unprintable(text) is some(character) {
    fail mistake(number, "the forms' typeface has no '{character}' ({code_point(character)})")
  }

  Line { number, keyword, id: named else "", text }
}

// Reads the lines below `head` that describe it. It's only asked where `within` holds.
fn read_question(
  head: Line,
  edit lines: Deque<Line>,
  earlier: [Question],
  within: Condition,
) -> Question {
  claim if succeeds and looks_before(within, earlier.size) {
    is_well_formed_at(result, earlier.size)
  }

  if earlier.first_where(each => each.id == head.id) is some(other) {
    fail mistake(head.number, "the id '{head.id}' is already used on line {other.line}")
  }

  prompt = Prompt.of(head.text) else fail mistake(
    head.number,
    "a prompt can't end with '(optional)', so use 'optional: yes' instead",
  )

  var details = List<Line>()
  while take_if(edit lines, keyword => keyword.describes_question) is some(line) {
    details.push(line)
  }

  when = read_condition(details, earlier, within)
  hint = at_most_one(details, :hint).map(line => copy line.text)
  is_optional = read_optional(details)
  answer = read_answer(head, details)
  Question { id: head.id, line: head.number, prompt, hint, when, is_optional, answer }
}

fn read_parts(edit lines: Deque<Line>, earlier: [Question], parent: Question) -> List<Question> {
  claim if succeeds and looks_before(parent.when, earlier.size) {
    every offset, asked in result { is_well_formed_at(asked, earlier.size + 1 + offset) }
  }

  var series = earlier + [parent]
  while take_if(edit lines, keyword => keyword == :part) is some(head) {
    next = read_question(head, edit lines, series, parent.when)
    if next.answer is :repeated(_) { fail mistake(head.number, "a part can't be repeated itself") }
    series.push(next)
  }

  parts = series.split_off(earlier.size + 1)
  if parts.is_empty() {
    fail mistake(parent.line, "'{parent.id}' needs at least one 'part'")
  }

  parts
}

fn take_if(edit lines: Deque<Line>, is_wanted: fn(Keyword) -> Bool) -> Line? {
  if is_wanted((try lines.first()).keyword) { lines.pop_front() } else { none }
}

fn at_most_one(details: [Line], keyword: Keyword) -> Line? {
  var found = details.filter(line => line.keyword == keyword)
  if found.size > 1 {
    fail mistake(found[1].number, "a question can only have one '{keyword.name}'")
  }

  found.pop()
}

fn read_condition(details: [Line], earlier: [Question], within: Condition) -> Condition {
  line = at_most_one(details, :when) else return within
  when = both(within, condition_syntax.parse(line.text, line.number, earlier))
  if not search.is_possible(earlier, when) {
    fail mistake(line.number, "no applicant can meet this condition")
  }

  when
}

fn read_optional(details: [Line]) -> Bool {
  line = at_most_one(details, :optional) else return false
  match line.text {
    "yes" => true
    "no" => false
    else => fail mistake(line.number, "'optional' is 'yes' or 'no', and can't be '{line.text}'")
  }
}

fn read_answer(head: Line, details: [Line]) -> Answer {
  kind = at_most_one(details, :answer)
    else fail mistake(head.number, "'{head.id}' needs an 'answer' line")
  if kind.text != "repeated"
      and details.first_where(line => line.keyword is :item | :room) is some(stray) {
    fail mistake(stray.number, "'{stray.keyword.name}' needs 'answer: repeated'")
  }

  if kind.text == "one choice" { return :one_choice(read_choices(kind, details)) }
  if kind.text == "many choices" { return :many_choices(read_choices(kind, details)) }
  if details.first_where(line => line.keyword == :choice) is some(stray) {
    fail mistake(stray.number, "choices need 'answer: one choice' or 'answer: many choices'")
  }

  match kind.text {
    "yes or no" =>
      :one_choice([Choice { id: "yes", label: "Yes" }, Choice { id: "no", label: "No" }])
    "text" => :written(:text)
    "long text" => :written(:long_text)
    "number" => :written(:number)
    "whole number" => :written(:whole_number)
    "date" => :written(:date)
    "repeated" => :repeated(read_repeat(kind, details))
    else => fail mistake(kind.number, "an answer is one of: {answer_kinds}")
  }
}

const answer_kinds =
  "yes or no, one choice, many choices, text, long text, number, whole number, date, repeated"

// The parts are read later, since their conditions depend on the finished question.
fn read_repeat(kind: Line, details: [Line]) -> Repeat {
  item = at_most_one(details, :item)
    else fail mistake(kind.number, "this answer needs a line such as 'item: Child'")
  var room: Room = 1
  if at_most_one(details, :room) is some(line) {
    refusal = mistake(line.number, "'room' is a number from 1 to 999")
    room = Room.of(line.text.to_int() else fail refusal) else fail refusal
  }

  Repeat { item_name: item.text, room, parts: [] }
}

fn read_choices(kind: Line, details: [Line]) -> List<Choice> {
  claim if succeeds { has_distinct_labels(result) }

  var choices = List<Choice>()
  for line in details {
    if line.keyword != :choice { continue }

    // A look-back names a choice by its label, so labels have to differ by more than spacing.
    words = unicode.words(line.text)
    if choices.any(other => other.id == line.id or unicode.words(other.label) == words) {
      fail mistake(line.number, "another choice has the same id or the same label")
    }

    choices.push(Choice { id: line.id, label: line.text })
  }

  if choices.is_empty() {
    fail mistake(kind.number, "this answer needs at least one 'choice' line")
  }

  choices
}
