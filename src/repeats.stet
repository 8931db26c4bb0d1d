// Sets the items of a repeated question. To the applicant, each one is an "entry".
import ./forms { Repeat }
import ./layout { Pen, Style }
import ./master { Step }
import ./page_heads { NameBox, PageKind, most_headroom }
import ./pages { Block, RunningHead, is_among }
import ./question_layout { is_block_of }
import ./wording { directions_after_item_on_form, directions_after_item_on_sheet }

pub spec fn is_block_of_part(piece: Block, step: Step, style: Style, kind: PageKind) -> Bool {
  :repeated(repeat) = step.question.answer else return false
  most_headroom(repeat, kind, style) returns _ and any asked in step.parts {
    is_block_of(piece, asked, style, most_headroom(repeat, kind, style))
  }
}

pub fn items_on_form(step: Step, repeat: Repeat, style: Style) -> List<Block> {
  proved require step.question.answer == :repeated(repeat)
  claim every piece: Block {
    if is_block_of_part(piece, step, style, :form) { is_among(piece, result) }
  }

  parts = part_blocks(step, most_headroom(repeat, :form, style), style)
  var blocks = List<Block>()
  for number in 1..=repeat.room {
    var pen = style.pen()
    pen.panel(inside => inside.write(page_heads.numbered_name(repeat, number), style.font().bold()))
    onward = directions_after_item_on_form(step, is_last: number == repeat.room)
    ending = item_ending(step, onward, style)
    heading = pen.finish(step.question.line)
    head = page_heads.on_form(repeat, number, style)
    blocks.append(item_blocks(heading, parts, ending, head, style))
  }

  blocks
}

// A sheet has as many items as fit on the pages that one item needs.
pub fn continuation_sheet(title: Str, step: Step, repeat: Repeat, style: Style) -> List<Block> {
  proved require step.question.answer == :repeated(repeat)
  claim every piece: Block {
    if succeeds and is_block_of_part(piece, step, style, :sheet) { is_among(piece, result) }
  }

  heading = unnumbered_heading(step, repeat, style)
  to_next = item_ending(step, directions_after_item_on_sheet(step, is_last: false), style)
  to_another = item_ending(step, directions_after_item_on_sheet(step, is_last: true), style)
  head = page_heads.on_sheet(repeat.item_name, style)
  parts = part_blocks(step, most_headroom(repeat, :sheet, style), style)
  item = item_blocks(heading, parts, to_next, head, style)
  last = item_blocks(heading, parts, to_another, head, style)
  var blocks = sheet_top(title, step, repeat, style)
  page_count = style.paginate(blocks + last).size
  while style.paginate(copy blocks + copy item + copy last).size == page_count {
    blocks.extend(item)
  }

  blocks + last
}

// The name box has to be on the first page. It follows the instructions if there's room, and
// otherwise it comes before them, and they may go on the next page.
fn sheet_top(title: Str, step: Step, repeat: Repeat, style: Style) -> List<Block> {
  heading = style.heading("Continuation sheet for question {step.number}", step.question.line)
  instructions = sheet_instructions(title, step, repeat, style)
  together = pages.join([instructions, name_block(step, :below_label, style)], style.em / 2)
  if heading.height + style.gap + together.height <= style.page_height() {
    [heading, together]
  } else {
    head = page_heads.on_sheet(none, style)
    [heading, name_block(step, :beside_label, style), instructions.with_head(head)]
  }
}

fn sheet_instructions(title: Str, step: Step, repeat: Repeat, style: Style) -> Block {
  font = style.font()
  var pen = style.pen()
  pen.write(step.question.printed_prompt(), font.bold())
  if step.question.hint is some(hint) { pen.write(hint, font) }
  pen.write("Send this sheet with your form “{title}”.", font)
  pen.write("Number your extra entries in order, starting at {repeat.room + 1}.", font)
  pen.finish(step.question.line)
}

fn name_block(step: Step, name_box: NameBox, style: Style) -> Block {
  var pen = style.pen()
  page_heads.draw_name_box(edit pen, name_box)
  pen.finish(step.question.line)
}

fn unnumbered_heading(step: Step, repeat: Repeat, style: Style) -> Block {
  var pen = style.pen()
  pen.panel(inside => page_heads.draw_number_box(edit inside, repeat.item_name))
  pen.finish(step.question.line).with_head(page_heads.on_sheet(none, style))
}

// The parts look the same in every item, so they're drawn once. Any of them may start a page, so
// `headroom` has to be enough for any item's head.
fn part_blocks(step: Step, headroom: Size, style: Style) -> List<Block> {
  claim every piece: Block {
    if (any asked in step.parts { is_block_of(piece, asked, style, headroom) }) {
      result.has(piece)
    }
  }

  step.parts.map(asked => question_layout.block(asked, style, headroom))
}

// An item may run over several pages, but its heading and its ending aren't left on their own.
// Each page after the first has `head`.
fn item_blocks(
  heading: Block,
  parts: [Block],
  ending: Block,
  head: RunningHead,
  style: Style,
) -> List<Block> {
  claim every piece: Block {
    if parts.has(piece) { is_among(piece, result) }
  }

  var blocks = List<Block>()
  for at, drawn in parts {
    var group: List<Block> = [drawn.with_head(head)]
    if at == 0 { group.insert(0, copy heading) }
    if at == parts.size - 1 { group.push(ending.with_head(head)) }
    blocks.append(style.keep_together(group))
  }

  blocks
}

fn item_ending(step: Step, directions: [Text], style: Style) -> Block {
  var pen = style.pen()
  pen.draw(:solid(pen.width, 1))
  pen.skip(style.em / 2 - 1)
  pen.write("End of this entry", style.font())
  for direction in directions { question_layout.draw_direction(edit pen, direction) }
  pen.finish(step.question.line)
}
