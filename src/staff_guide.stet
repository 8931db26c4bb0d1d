// Sets the guide for the staff who type paper replies into the online form.
import ./columns { Arrangement }
import ./forms { Answer, whole_form }
import ./layout { Pen, Style, has_text, keeps_texts }
import ./master { Master, Step }
import ./pages { Block, is_among }
import ./pdf { PaperSize }
import ./question_layout { shows_directions_below }
import ./wording { direction_if_blank }

const fact_indent = 55

const advice: List<Text> = [
  "Check that the version at the foot of the reply is the same as this guide’s.",
  "Questions have the same numbers in standard and large print, and on continuation sheets.",
  "Start at question 1, and follow the directions as the applicant should have.",
  "Do not type in an answer that the directions skip, and ignore it when you look back.",
  "If an answer is missing, or has several ticks where one is wanted, ask the applicant.",
  "A list of entries, or a question that says “Tick all that apply”, may be left empty.",
]

const blank_advice =
  "When you look back, an optional question that was left blank counts as skipped."

const optional_advice =
  "If a question marked “(optional)” is blank, leave its field empty, and do not ask the applicant."

pub fn page_style(paper: PaperSize) -> Style { Style { paper, em: 10, gap: 10 } }

pub fn blocks(master: Master, style: Style) -> List<Block> {
  claim every piece: Block {
    if (any step in master.steps { is_notes_on(piece, step, step.question.id, style) }) {
      is_among(piece, result)
    }
  }

  var pen = style.pen()
  for point in advice { pen.write_labeled(0, "•", style.em, point) }
  if master.counts_blanks_as_skipped() { pen.write_labeled(0, "•", style.em, blank_advice) }
  if master.has_question(question => question.is_optional) {
    pen.write_labeled(0, "•", style.em, optional_advice)
  }

  style.title(master.title)
    + [style.heading("Guide for typing in replies", whole_form), pen.finish(whole_form)]
    + master.steps.flat_map(step => notes(step, step.question.id, style))
}

fn notes(step: Step, field: Str, style: Style) -> List<Block> {
  claim every piece: Block {
    if is_notes_on(piece, step, field, style) { is_among(piece, result) }
  }

  line = step.question.line
  var group = List<Block>()
  if step.question.section is some(heading) { group.push(style.heading(heading, line)) }
  group.push(notes_block(step, field, style))
  var drawn = style.keep_together(group)
  for asked in step.parts {
    drawn.push(notes_block(asked, part_field(field, asked), style))
  }

  drawn
}

// The piece is the block of notes on the question, or on one of its parts.
pub spec fn is_notes_on(piece: Block, step: Step, field: Str, style: Style) -> Bool {
  is_notes_block(piece, step, field, style) or any asked in step.parts {
    part_field(field, asked) returns _
      and is_notes_block(piece, asked, part_field(field, asked), style)
  }
}

pub spec fn is_notes_block(piece: Block, step: Step, field: Str, style: Style) -> Bool {
  opaque
  notes_block(step, field, style) returns _ and notes_block(step, field, style) == piece
}

pub fn part_field(field: Str, asked: Step) -> Text { "{field}[].{asked.question.id}" }

// As on the form, a question and its choices are one block, in as few columns as will fit.
pub fn notes_block(step: Step, field: Str, style: Style) -> Block {
  claim has_text(result.marks, caption(step))
  claim if step.exit is :by_range(_) { shows_directions_below(result.marks, step) }
  claim if step.if_blank is some(place) { has_text(result.marks, direction_if_blank(place)) }
  claim every at in 0..step.question.choices().size { has_text(result.marks, code_line(step, at)) }

  room = style.page_height()
  columns.first_that_fits(room, arrangement => notes_in_columns(step, field, style, arrangement))
}

fn notes_in_columns(step: Step, field: Str, style: Style, arrangement: Arrangement) -> Block {
  claim has_text(result.marks, caption(step))
  claim if step.exit is :by_range(_) { shows_directions_below(result.marks, step) }
  claim if step.if_blank is some(place) { has_text(result.marks, direction_if_blank(place)) }
  claim every at in 0..step.question.choices().size { has_text(result.marks, code_line(step, at)) }

  font = style.font()
  var pen = style.pen()
  pen.panel(inside => {
    inside.write(caption(step), font.bold())
    for passage in wording.look_back(step) {
      invariant has_text(inside.marks, caption(step))

      question_layout.draw_passage(edit inside, passage)
    }
  })

  draw_fact(edit pen, "Field", field)
  draw_fact(edit pen, "Type in", what_to_type(step.question.answer))
  if not step.question.choices().is_empty() { draw_codes(edit pen, step, arrangement) }
  if step.exit is :beside_choices(_, _) {
    // Each code already has its direction.
    if step.if_blank is some(place) { draw_fact(edit pen, "Next", direction_if_blank(place)) }
  } else {
    for direction in wording.directions_below(step) { draw_fact(edit pen, "Next", direction) }
  }

  if step.exit is :after_items(place) {
    draw_fact(edit pen, "Next", wording.direction_after_all_items(place))
  }

  pen.finish(step.question.line)
}

pub fn caption(step: Step) -> Text {
  claim result.starts_with("Question {step.number.text()}:")
    and result.ends_with(step.question.printed_prompt())

  "Question {step.number.text()}: {step.question.printed_prompt()}"
}

pub fn code_line(step: Step, at: Int) -> Text {
  claim result.starts_with("“{step.question.choices()[at].label}”")

  choice = step.question.choices()[at]
  direction = wording.direction_for(step, at).map(words => " ({words})") else ""
  "“{choice.label}” = {choice.id}{direction}"
}

fn draw_fact(edit pen: Pen, label: Str, text: Str) {
  claim has_text(pen.marks, text)
  claim keeps_texts(old pen.marks, pen.marks)

  pen.skip(3)
  pen.write_labeled(pen.font.size / 2, label, fact_indent, text, :keeping_numbers)
}

fn draw_codes(edit pen: Pen, step: Step, arrangement: Arrangement) {
  claim every at in 0..step.question.choices().size { has_text(pen.marks, code_line(step, at)) }
  claim keeps_texts(old pen.marks, pen.marks)

  font = pen.font
  pitch = (pen.width - fact_indent) / arrangement.count
  var items = List<Pen>()
  for at in 0..step.question.choices().size {
    invariant items.size == at
    invariant every done in 0..at { has_text(items[done].marks, code_line(step, done)) }

    var item = Pen(font, pitch - font.size)
    item.write(code_line(step, at), font, breaking: :keeping_numbers)
    items.push(item)
  }

  arrangement.draw(edit pen, items, fact_indent, pitch)
}

table what_to_type(answer: Answer) -> Str {
  :one_choice(_)          => "The code of the one box that is ticked:"
  :many_choices(_)        => "The code of each box that is ticked, if any:"
  :written(:text)         => "The text, on one line"
  :written(:long_text)    => "The text, with its line breaks"
  :written(:number)       => "The number, without a unit or a currency sign"
  :written(:whole_number) => "A whole number, without a unit or a currency sign"
  :written(:date)         => "The date, which is written as day, month and year"
  :repeated(_)            => "A record for each entry on the form, and then on any continuation sheets"
}
