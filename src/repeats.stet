// Sets the items of a repeated question. To the applicant, each one is an "entry".
import ./forms { Repeat }
import ./layout { Pen, Style }
import ./master { Entry }
import ./pages { Block, is_among }
import ./question_layout { is_block_of }

// Whether an item is on the form itself, or on a continuation sheet.
pub type PageKind = form | sheet

pub spec fn is_block_of_part(piece: Block, entry: Entry, style: Style, kind: PageKind) -> Bool {
  :repeated(repeat) = entry.question.answer else return false
  headroom(repeat, style, kind) returns _ and any asked in entry.parts {
    is_block_of(piece, asked, style, headroom(repeat, style, kind))
  }
}

pub fn items_on_form(entry: Entry, repeat: Repeat, style: Style) -> List<Block> {
  proved require entry.question.answer == :repeated(repeat)
  claim every piece: Block {
    if is_block_of_part(piece, entry, style, :form) { is_among(piece, result) }
  }

  reserved = headroom(repeat, style, :form)
  var blocks = List<Block>()
  for number in 1..=repeat.room {
    var pen = style.pen()
    pen.panel(inside => inside.write(numbered_name(repeat, number), style.font().bold()))
    if_more = if number < repeat.room {
      "go to the next entry"
    } else {
      "use a continuation sheet for question {entry.number}"
    }

    ending = item_ending(entry, if_more, "go to {entry.place_after_items()}", style)
    heading = pen.finish(entry.question.line)
    head = form_head(repeat, number, style)
    blocks.append(item_blocks(entry, heading, ending, head, reserved, style))
  }

  blocks
}

// A sheet has as many items as fit on the pages that one item needs.
pub fn continuation_sheet(title: Str, entry: Entry, repeat: Repeat, style: Style) -> List<Block> {
  proved require entry.question.answer == :repeated(repeat)
  claim every piece: Block {
    if succeeds and is_block_of_part(piece, entry, style, :sheet) { is_among(piece, result) }
  }

  back = "return to the form and go to {entry.place_after_items()}"
  heading = unnumbered_heading(entry, repeat, style)
  to_next = item_ending(entry, "go to the next entry", back, style)
  to_another_sheet = item_ending(entry, "use another sheet", back, style)
  head = sheet_head(repeat, style)
  reserved = headroom(repeat, style, :sheet)
  item = item_blocks(entry, heading, to_next, head, reserved, style)
  last = item_blocks(entry, heading, to_another_sheet, head, reserved, style)
  var blocks = sheet_top(title, entry, repeat, style)
  page_count = style.paginate(blocks + last).size
  while style.paginate(copy blocks + copy item + copy last).size == page_count {
    blocks.extend(item)
  }

  blocks + last
}

fn sheet_top(title: Str, entry: Entry, repeat: Repeat, style: Style) -> List<Block> {
  font = style.font()
  line = entry.question.line
  heading = style.heading("Continuation sheet for question {entry.number}", line)
  var pen = style.pen()
  pen.write(entry.question.printed_prompt(), font.bold())
  if entry.question.hint is some(hint) { pen.write(hint, font) }
  pen.write("Send this sheet with your form “{title}”.", font)
  pen.write("Number your extra entries in order, starting at {repeat.room + 1}.", font)
  instructions = (copy pen).finish(line)
  pen.skip(style.em / 2)
  pen.write("Your name", font.bold())
  question_layout.draw_writing_space(edit pen, :text)
  if heading.height + style.gap + pen.height <= style.page_height() {
    return [heading, pen.finish(line)]
  }

  // The first page needs its name box, even if the instructions have to go on the next.
  var name = style.pen()
  draw_name_box(edit name)
  [heading, name.finish(line), instructions.with_running_head(name_head(style))]
}

// Sheets may be photocopied, so the applicant writes in each item's number.
fn unnumbered_heading(entry: Entry, repeat: Repeat, style: Style) -> Block {
  var pen = style.pen()
  pen.panel(inside => draw_number_box(edit inside, repeat))
  pen.finish(entry.question.line).with_running_head(name_head(style))
}

fn draw_number_box(edit pen: Pen, repeat: Repeat) {
  draw_box(edit pen, "{repeat.item_name} number", 4 * pen.font.size)
}

fn draw_name_box(edit pen: Pen) {
  label = "Your name"
  draw_box(edit pen, label, pen.width - pen.font.bold().width(label) - pen.font.size)
}

// A box for one line of handwriting, with its label on the left.
fn draw_box(edit pen: Pen, text: Str, width: Int) {
  font = pen.font.bold()
  em = font.size
  var label = pen.narrower(width + em)
  if font.width(text) <= label.width { label.skip(em / 3) }
  label.write(text, font)
  box_x = min(font.width(text), label.width) + em
  pen.place([
    (0, label),
    (box_x, pen.figure(:solid(width, 2 * em), :white)),
    (box_x, pen.figure(:frame(width, 2 * em))),
  ])
}

fn numbered_name(repeat: Repeat, number: Int) -> Text { "{repeat.item_name} {number}" }

// Heads a page of the form that starts partway through the item with this number.
fn form_head(repeat: Repeat, number: Int, style: Style) -> Block {
  continued(numbered_name(repeat, number), style).finish(1)
}

// Heads a page of a sheet that starts partway through an item. The pages may come apart, so each
// has to say whose it is.
fn sheet_head(repeat: Repeat, style: Style) -> Block {
  var pen = continued(repeat.item_name, style)
  draw_head_name(edit pen)
  draw_number_box(edit pen, repeat)
  pen.skip(style.em / 3)
  pen.finish(1)
}

// Heads any other page of a sheet but the first.
fn name_head(style: Style) -> Block {
  var pen = style.pen()
  draw_head_name(edit pen)
  pen.finish(1)
}

fn continued(name: Str, style: Style) -> Pen {
  var pen = style.pen()
  pen.write("{name}, continued", style.font().bold())
  pen.skip(style.em / 3)
  pen
}

// Nobody is asked to write in the top margin.
fn draw_head_name(edit pen: Pen) {
  pen.skip(max(pages.head_rise - pen.height, 0))
  draw_name_box(edit pen)
  pen.skip(pen.font.size / 3)
}

// The most that a running head takes from a page. On the form, the last item's number is the
// widest, and it's 0 unless the item's name is too long for one line.
pub fn headroom(repeat: Repeat, style: Style, kind: PageKind) -> Size {
  match kind {
    :form => form_head(repeat, repeat.room, style).overhang()
    :sheet => sheet_head(repeat, style).overhang()
  }
}

// An item may run over several pages, but its heading and its ending aren't left on their own.
// Each page after the first has `head`, and each part leaves `reserved` for that.
fn item_blocks(
  entry: Entry,
  heading: Block,
  ending: Block,
  head: Block,
  reserved: Size,
  style: Style,
) -> List<Block> {
  claim every piece: Block {
    if (any asked in entry.parts { is_block_of(piece, asked, style, reserved) }) {
      is_among(piece, result)
    }
  }

  var blocks = List<Block>()
  for at, asked in entry.parts {
    var group: List<Block> = [question_layout.block(asked, style, reserved).with_running_head(head)]
    if at == 0 { group.insert(0, copy heading) }
    if at == entry.parts.size - 1 { group.push(ending.with_running_head(head)) }
    blocks.append(style.keep_together(group))
  }

  blocks
}

fn item_ending(entry: Entry, if_more: Str, otherwise: Str, style: Style) -> Block {
  var pen = style.pen()
  pen.draw(:solid(pen.width, 1))
  pen.skip(style.em / 2 - 1)
  pen.write("End of this entry", style.font())
  question_layout.draw_direction(edit pen, "If you have another to add, {if_more}")
  question_layout.draw_direction(edit pen, "If not, {otherwise}")
  pen.finish(entry.question.line)
}
