// Sets the form that applicants fill in.
import ./forms { whole_form }
import ./layout { Style }
import ./master { Master, Step }
import ./pages { Block, is_among }
import ./pdf { PaperSize }
import ./question_layout { is_block_of }
import ./repeats { is_block_of_part }

pub table Edition | text_size: Size | title: Str    | file_suffix: Str {
  standard        | 11              | "standard"    | ""
  large_print     | 18              | "large-print" | "-large-print"
}

pub fn Edition.style(self, paper: PaperSize) -> Style {
  Style { paper, em: @text_size, gap: @text_size + 6 }
}

pub fn form_blocks(master: Master, style: Style) -> List<Block> {
  claim every piece: Block {
    if (any step in master.steps {
      is_block_of(piece, step, style, 0) or is_block_of_part(piece, step, style, :form)
    }) {
      is_among(piece, result)
    }
  }

  var blocks = style.title(master.title) + paragraphs(master.introduction, style)
  blocks.push(instructions(master, style))
  for step in master.steps { blocks.append(step_blocks(step, style)) }
  end = style.heading("End of the form", whole_form)
  blocks + style.keep_together([end] + paragraphs(master.closing, style))
}

fn paragraphs(texts: [Text], style: Style) -> List<Block> {
  texts.flat_map(text => style.prose(text, style.font()))
}

fn instructions(master: Master, style: Style) -> Block {
  font = style.font()
  var pen = style.pen()
  pen.panel(inside => {
    inside.write("How to fill in this form", font.bold())
    inside.write(
      "Start at question 1. Go on to the next question unless you are told to go elsewhere.",
      font,
    )
    if master.steps.any(step => step.has_look_back()) {
      inside.write(
        "If you are asked to look back at a question that you skipped, you ticked nothing there.",
        font,
      )
    }

    if master.steps.any(step => step.looks_back_at_a_value()) {
      inside.write("A skipped question has no answer to compare with a number or a date.", font)
    }

    if master.counts_blanks_as_skipped() {
      inside.write("An optional question that you left blank counts as skipped.", font)
    }
  })

  pen.finish(whole_form)
}

fn step_blocks(step: Step, style: Style) -> List<Block> {
  claim every piece: Block {
    if is_block_of(piece, step, style, 0) or is_block_of_part(piece, step, style, :form) {
      is_among(piece, result)
    }
  }

  var blocks = List<Block>()
  if step.question.section is some(heading) {
    blocks.push(style.heading(heading, step.question.line))
  }

  blocks.push(question_layout.block(step, style))
  :repeated(repeat) = step.question.answer else return style.keep_together(blocks)
  items = repeats.items_on_form(step, repeat, style)
  style.keep_together(style.keep_together(blocks) + items[..1]) + items[1..]
}
