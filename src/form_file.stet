// Reads a designer's file, in which each line is `keyword: text` or `keyword id: text`.
import unicode
import ./condition_syntax
import ./conditions { Condition, both, looks_before }
import ./fonts
import ./forms {
  Answer, Choice, Form, Prompt, Question, Repeat, Room, has_distinct_labels, is_well_formed,
  is_well_formed_at, mistake, whole_form,
}
import ./search

table Keyword | has_id: Bool | describes_question: Bool {
  title       | false        | false
  intro       | false        | false
  closing     | false        | false
  section     | false        | false
  question    | true         | false
  hint        | false        | true
  when        | false        | true
  optional    | false        | true
  answer      | false        | true
  choice      | true         | true
  item        | false        | true
  room        | false        | true
  part        | true         | false
}

data Entry { line: Int, keyword: Keyword, id: Text, text: Text }

pub fn parse(source: Str) -> Form {
  claim if succeeds { is_well_formed(result.questions) }

  var entries = read_entries(source)
  var form = Form { title: "", introduction: [], questions: [], closing: [] }
  var section: Text? = none
  while entries.pop_front() is some(entry) {
    match entry.keyword {
      :title => {
        if not form.title.is_empty() { fail mistake(entry.line, "the form already has a title") }
        form.title = entry.text
      }
      :intro => form.introduction.push(entry.text)
      :closing => form.closing.push(entry.text)
      :section => {
        if entries.first()?.keyword != :question {
          fail mistake(entry.line, "a section has to begin with a question")
        }

        section = entry.text
      }
      :question => {
        var question = read_question(entry, edit entries, form.questions, :constant(true))
        if question.answer is :repeated(repeat) {
          parts = read_parts(edit entries, form.questions, question)
          question.answer = :repeated(Repeat { ..repeat, parts })
        }

        form.questions.push(Question { ..question, section: section.take() })
      }
      :part => fail mistake(entry.line, "'part' belongs under a question with 'answer: repeated'")
      :hint | :when | :optional | :answer | :choice | :item | :room =>
        fail mistake(entry.line, "'{entry.keyword.name}' belongs under a question")
    }
  }

  if form.title.is_empty() { fail mistake(whole_form, "the form needs a 'title' line") }
  if form.questions.is_empty() { fail mistake(whole_form, "the form has no questions") }
  form
}

fn read_entries(source: Str) -> Deque<Entry> {
  var entries = Deque<Entry>()
  for at, line in source.trim_prefix("\u{feff}").lines() {
    check_is_one_line(line, at + 1)
    text = unicode.nfc(line.words().list().join(" "))
    if not text.is_empty() and not text.starts_with("#") {
      entries.push_back(read_entry(text, at + 1))
    }
  }

  entries
}

// Editors disagree on whether these end a line, so there's no telling what the designer saw.
fn check_is_one_line(source: Str, line: Int) {
  for character in unicode.trim(source).chars {
    if character is '\r' | '\u{b}' | '\u{c}' | '\u{85}' | '\u{2028}' | '\u{2029}' {
      fail mistake(line, "replace the line break {code_point(character)} with an ordinary one")
    }
  }
}

fn code_point(character: Char) -> Text { "U+{Int(character).hex(4).upper_ascii()}" }

fn read_entry(source: Str, line: Int) -> Entry {
  (head, some(tail)) = source.cut(':') else fail mistake(line, "expected 'keyword: text'")
  (word, named) = head.trim().cut(' ')
  keyword = Keyword.from_name(word) else {
    known = Keyword.all.map(each => each.name).join(", ")
    fail mistake(line, "'{word}' isn't one of the keywords: {known}")
  }

  if keyword.has_id != (named is not none) {
    fail mistake(
      line,
      if keyword.has_id { "expected '{word} ID: text'" } else { "expected '{word}: text'" },
    )
  }

  if named is some(id) and (not condition_syntax.is_id(id) or id == "not") {
    fail mistake(line, "an id is made of letters, digits, '_', '-' and '.', and can't be 'not'")
  }

  text = unicode.trim(tail)
  if text.is_empty() { fail mistake(line, "expected some text after the colon") }

  // A wrong value for `optional` is refused later, and quoted whole.
  if keyword is not :optional and fonts.first_unprintable(text) is some(character) {
    fail mistake(line, "the forms' typeface has no '{character}' ({code_point(character)})")
  }

  Entry { line, keyword, id: named else "", text }
}

// Reads the lines below `head` that describe it. It's only asked where `within` holds.
fn read_question(
  head: Entry,
  edit entries: Deque<Entry>,
  earlier: [Question],
  within: Condition,
) -> Question {
  claim if succeeds and looks_before(within, earlier.size) {
    is_well_formed_at(result, earlier.size)
  }

  if earlier.first_where(each => each.id == head.id) is some(other) {
    fail mistake(head.line, "the id '{head.id}' is already used on line {other.line}")
  }

  prompt = Prompt.of(head.text) else fail mistake(
    head.line,
    "a prompt can't end with '(optional)', so use 'optional: yes' instead",
  )

  var details = List<Entry>()
  while take_if(edit entries, keyword => keyword.describes_question) is some(entry) {
    details.push(entry)
  }

  when = read_condition(details, earlier, within)
  hint = at_most_one(details, :hint).map(entry => copy entry.text)
  is_optional = read_optional(details)
  answer = read_answer(head, details)
  Question { id: head.id, line: head.line, prompt, hint, when, is_optional, answer }
}

fn read_parts(edit entries: Deque<Entry>, earlier: [Question], parent: Question) -> List<Question> {
  claim if succeeds and looks_before(parent.when, earlier.size) {
    every offset, asked in result { is_well_formed_at(asked, earlier.size + 1 + offset) }
  }

  var series = earlier + [parent]
  while take_if(edit entries, keyword => keyword == :part) is some(head) {
    next = read_question(head, edit entries, series, parent.when)
    if next.answer is :repeated(_) { fail mistake(head.line, "a part can't be repeated itself") }
    series.push(next)
  }

  parts = series.split_off(earlier.size + 1)
  if parts.is_empty() {
    fail mistake(parent.line, "'{parent.id}' needs at least one 'part'")
  }

  parts
}

fn take_if(edit entries: Deque<Entry>, is_wanted: fn(Keyword) -> Bool) -> Entry? {
  if is_wanted((try entries.first()).keyword) { entries.pop_front() } else { none }
}

fn at_most_one(details: [Entry], keyword: Keyword) -> Entry? {
  var found = details.filter(entry => entry.keyword == keyword)
  if found.size > 1 {
    fail mistake(found[1].line, "a question can only have one '{keyword.name}'")
  }

  found.pop()
}

fn read_condition(details: [Entry], earlier: [Question], within: Condition) -> Condition {
  entry = at_most_one(details, :when) else return within
  when = both(within, condition_syntax.parse(entry.text, entry.line, earlier))
  if not search.is_possible(earlier, when) {
    fail mistake(entry.line, "no applicant can meet this condition")
  }

  when
}

fn read_optional(details: [Entry]) -> Bool {
  entry = at_most_one(details, :optional) else return false
  match entry.text {
    "yes" => true
    "no" => false
    else => fail mistake(entry.line, "'optional' is 'yes' or 'no', and can't be '{entry.text}'")
  }
}

fn read_answer(head: Entry, details: [Entry]) -> Answer {
  kind =
    at_most_one(details, :answer) else fail mistake(head.line, "'{head.id}' needs an 'answer' line")
  if kind.text != "repeated"
      and details.first_where(entry => entry.keyword is :item | :room) is some(stray) {
    fail mistake(stray.line, "'{stray.keyword.name}' needs 'answer: repeated'")
  }

  if kind.text == "one choice" { return :one_choice(read_choices(kind, details)) }
  if kind.text == "many choices" { return :many_choices(read_choices(kind, details)) }
  if details.first_where(entry => entry.keyword == :choice) is some(stray) {
    fail mistake(stray.line, "choices need 'answer: one choice' or 'answer: many choices'")
  }

  match kind.text {
    "yes or no" =>
      :one_choice([Choice { id: "yes", label: "Yes" }, Choice { id: "no", label: "No" }])
    "text" => :written(:text)
    "long text" => :written(:long_text)
    "number" => :written(:number)
    "whole number" => :written(:whole_number)
    "date" => :written(:date)
    "repeated" => :repeated(read_repeat(kind, details))
    else => fail mistake(kind.line, "an answer is one of: {answer_kinds}")
  }
}

const answer_kinds =
  "yes or no, one choice, many choices, text, long text, number, whole number, date, repeated"

// The parts are read later, since their conditions depend on the finished question.
fn read_repeat(kind: Entry, details: [Entry]) -> Repeat {
  item = at_most_one(details, :item)
    else fail mistake(kind.line, "this answer needs a line such as 'item: Child'")
  var room: Room = 1
  if at_most_one(details, :room) is some(entry) {
    refusal = mistake(entry.line, "'room' is a number from 1 to 999")
    room = Room.of(entry.text.to_int() else fail refusal) else fail refusal
  }

  Repeat { item_name: item.text, room, parts: [] }
}

fn read_choices(kind: Entry, details: [Entry]) -> List<Choice> {
  claim if succeeds { has_distinct_labels(result) }

  var choices = List<Choice>()
  for entry in details {
    if entry.keyword != :choice { continue }

    // A look-back names a choice by its label, so labels have to differ by more than spacing.
    words = unicode.words(entry.text)
    if choices.any(other => other.id == entry.id or unicode.words(other.label) == words) {
      fail mistake(entry.line, "another choice has the same id or the same label")
    }

    choices.push(Choice { id: entry.id, label: entry.text })
  }

  if choices.is_empty() {
    fail mistake(kind.line, "this answer needs at least one 'choice' line")
  }

  choices
}
