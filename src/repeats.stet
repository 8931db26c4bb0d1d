// Sets the items of a repeated question. To the applicant, each one is an "entry".
import ./forms { Repeat }
import ./layout { Style }
import ./master { Entry }
import ./pages { Block }
import ./question_layout

pub fn items_on_form(entry: Entry, repeat: Repeat, style: Style) -> List<Block> {
  var blocks = List<Block>()
  for number in 1..=repeat.room {
    var pen = style.pen()
    pen.panel(inside => inside.write("{repeat.item_name} {number}", style.font().bold()))
    if_more = if number < repeat.room {
      "go to the next entry"
    } else {
      "use a continuation sheet for question {entry.number}"
    }

    ending = item_ending(entry, if_more, "go to {entry.place_after_items()}", style)
    blocks.append(item_blocks(entry, pen.finish(entry.question.line), ending, style))
  }

  blocks
}

// An item may run over several pages, but its heading and its ending aren't left on their own.
fn item_blocks(entry: Entry, heading: Block, ending: Block, style: Style) -> List<Block> {
  var blocks = List<Block>()
  for at, asked in entry.parts {
    var group: List<Block> = [question_layout.block(asked, style)]
    if at == 0 { group.insert(0, copy heading) }
    if at == entry.parts.size - 1 { group.push(copy ending) }
    blocks.append(style.keep_together(group))
  }

  blocks
}

fn item_ending(entry: Entry, if_more: Str, otherwise: Str, style: Style) -> Block {
  var pen = style.pen()
  pen.draw(0, :solid(pen.width, 1))
  pen.skip(style.em / 2)
  pen.write("End of this entry", style.font())
  question_layout.draw_direction(edit pen, "If you have another to add, {if_more}")
  question_layout.draw_direction(edit pen, "If not, {otherwise}")
  pen.finish(entry.question.line)
}
