// Sets the items of a repeated question. To the applicant, each one is an "entry".
import ./forms { Repeat }
import ./layout { Pen, Style }
import ./master { Entry }
import ./pages { Block, is_among }
import ./question_layout { is_block_of }

pub spec fn is_block_of_part(piece: Block, entry: Entry, style: Style) -> Bool {
  :repeated(repeat) = entry.question.answer else return false
  headroom(repeat, style) returns _
    and any asked in entry.parts { is_block_of(piece, asked, style, headroom(repeat, style)) }
}

pub fn items_on_form(entry: Entry, repeat: Repeat, style: Style) -> List<Block> {
  proved require entry.question.answer == :repeated(repeat)
  claim every piece: Block {
    if is_block_of_part(piece, entry, style) { is_among(piece, result) }
  }

  var blocks = List<Block>()
  for number in 1..=repeat.room {
    name = numbered_name(repeat, number)
    var pen = style.pen()
    pen.panel(inside => inside.write(name, style.font().bold()))
    if_more = if number < repeat.room {
      "go to the next entry"
    } else {
      "use a continuation sheet for question {entry.number}"
    }

    ending = item_ending(entry, if_more, "go to {entry.place_after_items()}", style)
    blocks.append(item_blocks(entry, repeat, name, pen.finish(entry.question.line), ending, style))
  }

  blocks
}

// A sheet has as many items as fit on the pages that one item needs.
pub fn continuation_sheet(title: Str, entry: Entry, repeat: Repeat, style: Style) -> List<Block> {
  proved require entry.question.answer == :repeated(repeat)
  claim every piece: Block {
    if succeeds and is_block_of_part(piece, entry, style) { is_among(piece, result) }
  }

  back = "return to the form and go to {entry.place_after_items()}"
  heading = unnumbered_heading(entry, repeat, style)
  to_next = item_ending(entry, "go to the next entry", back, style)
  to_another_sheet = item_ending(entry, "use another sheet", back, style)
  item = item_blocks(entry, repeat, repeat.item_name, heading, to_next, style)
  last = item_blocks(entry, repeat, repeat.item_name, heading, to_another_sheet, style)
  var blocks = sheet_top(title, entry, repeat, style)
  page_count = style.paginate(blocks + last).size
  while style.paginate(copy blocks + copy item + copy last).size == page_count {
    blocks.extend(item)
  }

  blocks + last
}

fn sheet_top(title: Str, entry: Entry, repeat: Repeat, style: Style) -> List<Block> {
  font = style.font()
  line = entry.question.line
  var pen = style.pen()
  pen.write(entry.question.printed_prompt(), font.bold())
  if entry.question.hint is some(hint) { pen.write(hint, font) }
  pen.write("Send this sheet with your form “{title}”.", font)
  pen.write("Number your extra entries in order, starting at {repeat.room + 1}.", font)
  pen.skip(style.em / 2)
  pen.write("Your name", font.bold())
  question_layout.draw_writing_space(edit pen, :text)
  [style.heading("Continuation sheet for question {entry.number}", line), pen.finish(line)]
}

// Sheets may be photocopied, so the applicant writes in each item's number.
fn unnumbered_heading(entry: Entry, repeat: Repeat, style: Style) -> Block {
  font = style.font().bold()
  text = "{repeat.item_name} number"
  var pen = style.pen()
  pen.panel(inside => {
    var label = inside.narrower(5 * style.em)
    label.skip(style.em / 3)
    label.write(text, font)
    box_x = min(font.width(text), label.width) + style.em
    inside.place([
      (0, label),
      (box_x, inside.figure(:solid(4 * style.em, 2 * style.em), :white)),
      (box_x, inside.figure(:frame(4 * style.em, 2 * style.em))),
    ])
  })

  pen.finish(entry.question.line)
}

fn numbered_name(repeat: Repeat, number: Int) -> Text { "{repeat.item_name} {number}" }

fn running_head(name: Str, style: Style) -> Block {
  var pen = style.pen()
  pen.write("{name}, continued", style.font().bold())
  pen.skip(style.em / 3)
  pen.finish(1)
}

// The most that a running head takes from a page, on a sheet or on the form, where the last item's
// number is the widest. It's 0 unless the item's name is too long for one line.
pub fn headroom(repeat: Repeat, style: Style) -> Size {
  on_form = running_head(numbered_name(repeat, repeat.room), style)
  max(on_form.overhang(), running_head(repeat.item_name, style).overhang())
}

// An item may run over several pages, but its heading and its ending aren't left on their own.
// Each page after the first is headed with its `name`.
fn item_blocks(
  entry: Entry,
  repeat: Repeat,
  name: Str,
  heading: Block,
  ending: Block,
  style: Style,
) -> List<Block> {
  proved require entry.question.answer == :repeated(repeat)
  claim every piece: Block {
    if is_block_of_part(piece, entry, style) { is_among(piece, result) }
  }

  head = running_head(name, style)
  reserved = headroom(repeat, style)
  var blocks = List<Block>()
  for at, asked in entry.parts {
    invariant every piece: Block {
      if (any done in entry.parts[..at] { is_block_of(piece, done, style, reserved) }) {
        is_among(piece, blocks)
      }
    }

    var group: List<Block> = [question_layout.block(asked, style, reserved).with_running_head(head)]
    if at == 0 { group.insert(0, copy heading) }
    if at == entry.parts.size - 1 { group.push(ending.with_running_head(head)) }
    blocks.append(style.keep_together(group))
  }

  blocks
}

fn item_ending(entry: Entry, if_more: Str, otherwise: Str, style: Style) -> Block {
  var pen = style.pen()
  pen.draw(:solid(pen.width, 1))
  pen.skip(style.em / 2 - 1)
  pen.write("End of this entry", style.font())
  question_layout.draw_direction(edit pen, "If you have another to add, {if_more}")
  question_layout.draw_direction(edit pen, "If not, {otherwise}")
  pen.finish(entry.question.line)
}
