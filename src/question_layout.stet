// Draws a question, with its look-back, choices and directions, as a single block.
import ./columns { Arrangement }
import ./forms { Writing }
import ./layout { Pen, Style, has_text, keeps_texts }
import ./master { Step }
import ./pages { Block }
import ./pdf { Mark }
import ./wording { Passage }

// The marks have the master's number for the question, its prompt, all its choices and the
// directions below them.
pub spec fn shows_question(marks: [Mark], step: Step) -> Bool {
  has_text(marks, step.number.text())
    and has_text(marks, step.question.printed_prompt())
    and shows_choices(marks, step)
    and shows_directions_below(marks, step)
}

pub spec fn shows_directions_below(marks: [Mark], step: Step) -> Bool {
  wording.directions_below(step) returns _
    and every direction in wording.directions_below(step) { has_text(marks, direction) }
}

pub spec fn shows_choices(marks: [Mark], step: Step) -> Bool {
  every choice in step.question.choices() { has_text(marks, choice.label) }
}

// One column of choices is the easiest to read, so there are only more if that's too long for a
// page, of which a running head may take `headroom`.
pub fn block(step: Step, style: Style, headroom: Size = 0) -> Block {
  claim shows_question(result.marks, step)

  room = style.page_height() - headroom
  columns.first_that_fits(room, arrangement => block_in_columns(step, style, arrangement))
}

pub spec fn is_block_of(piece: Block, step: Step, style: Style, headroom: Size) -> Bool {
  opaque
  block(step, style, headroom) returns _ and block(step, style, headroom) == piece
}

fn block_in_columns(step: Step, style: Style, arrangement: Arrangement) -> Block {
  claim shows_question(result.marks, step)

  number = badge(step.number.text(), style)
  indent = number.width + style.em
  var pen = style.pen(), body = pen.narrower(indent)
  draw_question(edit body, step, arrangement)
  pen.place([(0, number), (indent, body)])
  pen.finish(step.question.line)
}

fn badge(number: Str, style: Style) -> Pen {
  font = style.font().bold()
  var pen = Pen(font, max(2 * style.em, font.width(number) + style.em / 2))
  var digits = pen.narrower(0)
  digits.write(number, font, (pen.width - font.width(number)) / 2, :white)
  pen.place([(0, pen.figure(:solid(pen.width, font.line_height()))), (0, digits)])
  pen
}

fn draw_question(edit pen: Pen, step: Step, arrangement: Arrangement) {
  claim has_text(pen.marks, step.question.printed_prompt()) and shows_choices(pen.marks, step)
  claim shows_directions_below(pen.marks, step)

  font = pen.font
  if step.look_back is not none {
    pen.panel(inside => {
      for passage in wording.look_back(step) { draw_passage(edit inside, passage) }
    })

    pen.skip(font.size / 2)
  }

  pen.write(step.question.printed_prompt(), font.bold())
  if step.question.hint is some(hint) { pen.write(hint, font) }
  match step.question.answer {
    :one_choice(_) => draw_choices(edit pen, step, "Tick one box.", arrangement)
    :many_choices(_) => draw_choices(edit pen, step, "Tick all that apply.", arrangement)
    :written(writing) => draw_writing_space(edit pen, writing)
    :repeated(repeat) => {
      pen.write("Fill in one entry for each. There is room for {repeat.room} on this form.", font)
      pen.skip(font.size / 2)
      draw_direction(edit pen, wording.direction_if_no_items(step))
    }
  }

  for direction in wording.directions_below(step) {
    pen.skip(font.size / 2)
    draw_direction(edit pen, direction)
  }
}

// Indentation stops short of the right edge. Points that are deeper than that say their level.
pub fn draw_passage(edit pen: Pen, passage: Passage) {
  claim keeps_texts(old pen.marks, pen.marks)

  font = pen.font
  if passage.depth == 0 {
    return pen.write(passage.text, font, breaking: :keeping_numbers)
  }

  deepest = pen.width / 2 / font.size
  indent = min(passage.depth, deepest) * font.size
  level = if passage.depth > deepest { "(level {passage.depth}) " } else { "" }
  bullet = if passage.depth % 2 == 1 { "•" } else { "–" }
  pen.write_labeled(indent, bullet, indent + font.size, level + passage.text, :keeping_numbers)
}

pub fn draw_direction(edit pen: Pen, text: Str) {
  claim has_text(pen.marks, text)
  claim keeps_texts(old pen.marks, pen.marks)

  font = pen.font
  var arrow = pen.narrower(0), words = pen.narrower(font.size)
  arrow.skip(font.size / 3)
  arrow.draw(:arrow(font.size / 3 * 2))
  words.write(text, font.bold(), breaking: :keeping_numbers)
  pen.place([(0, arrow), (font.size, words)])
}

fn draw_choices(edit pen: Pen, step: Step, instruction: Str, arrangement: Arrangement) {
  claim shows_choices(pen.marks, step)
  claim keeps_texts(old pen.marks, pen.marks)

  font = pen.font
  pen.write(instruction, font)
  pitch = (pen.width + font.size) / arrangement.count
  column = Pen(font, pitch - font.size)
  direction_x = direction_column(step, column)
  var items = List<Pen>()
  for at, choice in step.question.choices() {
    invariant items.size == at
    invariant every done in 0..at {
      has_text(items[done].marks, step.question.choices()[done].label)
    }

    var item = column.narrower(0)
    draw_choice(edit item, choice.label, wording.direction_beside(step, at), direction_x)
    items.push(item)
  }

  arrangement.draw(edit pen, items, 0, pitch)
}

// Where the directions line up beside the labels, or none if they have to go below them.
fn direction_column(step: Step, column: Pen) -> Int? {
  :beside_choices(places, _) = step.exit else return none
  font = column.font
  widest_label = try step.question.choices().map(choice => font.width(choice.label)).max()
  directions = places.filter_map(place => wording.go_to(try place))
  widest_direction = try directions.map(words => font.bold().width(words)).max()
  x = widest_label + 4 * font.size
  if x + font.size + widest_direction <= column.width { x } else { none }
}

fn draw_choice(edit pen: Pen, text: Str, direction: Str?, direction_x: Int?) {
  claim has_text(pen.marks, text)
  claim keeps_texts(old pen.marks, pen.marks)

  font = pen.font
  label_x = 2 * font.size
  pen.skip(font.size / 2)
  box = pen.figure(:frame(font.line_height(), font.line_height()))
  var label = pen.narrower(label_x)
  label.write(text, font, breaking: :hyphenated)
  if direction is some(words) and direction_x is some(x) {
    var beside = pen.narrower(x)
    draw_direction(edit beside, words)
    return pen.place([(0, box), (label_x, label), (x, beside)])
  }

  if direction is some(words) { draw_direction(edit label, words) }
  pen.place([(0, box), (label_x, label)])
}

pub fn draw_writing_space(edit pen: Pen, writing: Writing) {
  em = pen.font.size
  width = pen.width
  if writing is :whole_number { pen.write("Write a whole number.", pen.font) }
  pen.skip(em / 2)
  match writing {
    :text => draw_frame(edit pen, width, 1)
    :long_text => draw_frame(edit pen, width, 4)
    :number | :whole_number => draw_frame(edit pen, 10 * em, 1)
    :date => {
      day = date_part(pen, "Day", 4 * em)
      month = date_part(pen, "Month", 4 * em)
      year = date_part(pen, "Year", 7 * em)
      pen.place([(0, day), (5 * em, month), (10 * em, year)])
    }
  }
}

fn date_part(pen: Pen, label: Str, width: Int) -> Pen {
  var column = Pen(pen.font, width)
  column.write(label, pen.font)
  draw_frame(edit column, width, 1)
  column
}

// A box with room for that many lines of handwriting.
fn draw_frame(edit pen: Pen, width: Int, lines: Int) {
  pen.draw(:frame(width, lines * (2 * pen.font.size + 2)))
}
