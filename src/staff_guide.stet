// Sets the guide for the staff who type paper replies into the online form.
import ./forms { Answer }
import ./layout { Pen, Style }
import ./master { Entry, Master }
import ./pages { Block }
import ./pdf { PaperSize }
import ./question_layout

const fact_indent = 55
const codes_per_column = 30

const advice: List<Text> = [
  "Check that the version at the foot of the reply is the same as this guide’s.",
  "Questions have the same numbers in standard and large print, and on continuation sheets.",
  "Start at question 1, and follow the directions as the applicant should have.",
  "Do not type in an answer that the directions skip, and ignore it when you look back.",
  "If an answer is missing, or has several ticks where one is wanted, ask the applicant.",
  "A list of entries, or a question that says “Tick all that apply”, may be left empty.",
]

pub fn page_style(paper: PaperSize) -> Style { Style { paper, em: 10, gap: 10 } }

pub fn blocks(master: Master, style: Style) -> List<Block> {
  var pen = style.pen()
  for point in advice { pen.write_labeled(0, "•", style.em, point) }
  style.title(master.title)
    + [style.heading("Guide for typing in replies", 1), pen.finish(1)]
    + master.entries.flat_map(entry => notes(entry, entry.question.id, style))
}

// As on the form, a question and its choices are one block.
fn notes(entry: Entry, field: Str, style: Style) -> List<Block> {
  line = entry.question.line
  var group = List<Block>(), pen = style.pen()
  if entry.question.section is some(heading) { group.push(style.heading(heading, line)) }
  draw_notes(edit pen, entry, field)
  group.push(pen.finish(line))
  style.keep_together(group)
    + entry.parts.flat_map(asked => notes(asked, "{field}[].{asked.question.id}", style))
}

fn draw_notes(edit pen: Pen, entry: Entry, field: Str) {
  font = pen.font
  pen.panel(inside => {
    inside.write("Question {entry.number}: {entry.question.prompt}", font.bold())
    for clause in entry.look_back_clauses() { question_layout.draw_clause(edit inside, clause) }
  })

  draw_fact(edit pen, "Field", field)
  draw_fact(edit pen, "Type in", what_to_type(entry.question.answer))
  if not entry.question.choices().is_empty() { draw_codes(edit pen, entry) }
  if entry.direction_below() is some(direction) { draw_fact(edit pen, "Next", direction) }
  if entry.exit is :after_items(place) {
    draw_fact(edit pen, "Next", "After the last entry, go to {place}")
  }
}

fn draw_fact(edit pen: Pen, label: Str, text: Str) {
  pen.skip(3)
  pen.write_labeled(pen.font.size / 2, label, fact_indent, text)
}

fn draw_codes(edit pen: Pen, entry: Entry) {
  font = pen.font
  choices = entry.question.choices()
  column_count = choices.size.ceil_div(codes_per_column)
  pitch = (pen.width - fact_indent) / column_count
  var columns =
    List.filled_by(column_count, at => (fact_indent + at * pitch, Pen(font, pitch - font.size)))
  for at, choice in choices {
    direction = entry.direction_beside(at).map(words => " ({words})") else ""
    columns[at / codes_per_column].1.write("“{choice.label}” = {choice.id}{direction}", font)
  }

  pen.place(columns)
}

table what_to_type(answer: Answer) -> Str {
  :one_choice(_)       => "The code of the one box that is ticked:"
  :many_choices(_)     => "The code of each box that is ticked, if any:"
  :written(:text)      => "The text, on one line"
  :written(:long_text) => "The text, with its line breaks"
  :written(:number)    => "The number, without a unit or a currency sign"
  :written(:date)      => "The date, which is written as day, month and year"
  :repeated(_)         => "A record for each entry on the form, and then on any continuation sheets"
}
