// The page design that all the documents share, and a pen to draw blocks with.
part proofs/layout

import ./fonts { Font }
import ./forms { whole_form }
import ./line_breaks { Breaking, wrap }
import ./pages { Block, RunningHead, is_among, is_on_a_page, shows_all }
import ./pdf { Ink, Mark, PaperSize, Shape, lie_between }

const margin = 48

// Most lengths are multiples of `em`, the size of the text. `gap` is the space between blocks.
pub data Style { paper: PaperSize, em: TextSize, gap: Size }

// A footer in larger type wouldn't fit in the margin.
pub type TextSize = Int where 0 < it <= 38

pub fn Style.font(self) -> Font { Font { size: @em } }
pub fn Style.width(self) -> Int { @paper.width - 2 * margin }
pub fn Style.page_height(self) -> Size { @paper.height - 2 * margin - @em }
pub fn Style.pen(self) -> Pen { Pen(@font(), @width()) }

pub fn Style.paginate(self, blocks: [Block]) -> List<List<Block>> {
  pages.paginate(blocks, @page_height(), @gap)
}

// Each page's marks, with a footer that has `label` and the page's number.
pub fn Style.print(self, blocks: [Block], label: Str) -> List<List<Mark>> {
  // Nothing runs off the top or the bottom of the paper.
  claim if succeeds {
    every page in result { lie_between(page, 0, @paper.height) }
  }

  // All of a block is on one page.
  claim every piece: Block {
    if succeeds and is_among(piece, blocks) { is_on_a_page(piece, result) }
  }

  paged = @paginate(blocks)
  List.filled_by(paged.size, at => @page(paged[at], label, "Page {at + 1} of {paged.size}"))
}

fn Style.page(self, blocks: [Block], label: Str, folio: Str) -> List<Mark> {
  require not blocks.is_empty()
  claim if blocks[0].head.headroom + pages.height_of(blocks, @gap) <= @page_height() {
    lie_between(result, 0, @paper.height)
  }

  claim every piece: Block {
    if is_among(piece, blocks) { shows_all(result, piece) }
  }

  font = @font()
  y = @paper.height - margin + @em
  head = blocks[0].head.marks.map(mark => Mark { ..mark, x: margin + mark.x, y: margin + mark.y })
  head + pages.stack(blocks, margin, margin + blocks[0].head.headroom, @gap) + [
    Mark { x: margin, y, shape: :text(label, font) },
    Mark { x: margin + @width() - font.width(folio), y, shape: :text(folio, font) },
  ]
}

// Joins blocks that read better on one page, unless no page has room for them all.
pub fn Style.keep_together(self, take blocks: List<Block>) -> List<Block> {
  require not blocks.is_empty()
  claim every piece: Block {
    if is_among(piece, old blocks) { is_among(piece, result) }
  }

  joined = pages.join(blocks, @gap)
  if joined.head.headroom + joined.height > @page_height() { blocks } else { [joined] }
}

pub fn Style.title(self, text: Str) -> List<Block> { @prose(text, Font { size: @em + 10 }.bold()) }

pub fn Style.heading(self, text: Str, line: Int) -> Block {
  var pen = @pen()
  pen.skip(@em / 2)
  pen.write(text, Font { size: @em + 4 }.bold())
  pen.skip(2)
  pen.draw(:solid(pen.width, 2))
  pen.finish(line)
}

// A paragraph, which is only split if it's longer than a page.
pub fn Style.prose(self, text: Str, font: Font) -> List<Block> {
  lines = wrap(text, font, @width())
  lines.chunks(@page_height() / font.line_height()).map(chunk => {
    var pen = @pen()
    for line in chunk { pen.write(line, font) }
    pen.finish(whole_form)
  })
}

// Draws down a column. `height` is how far it has got.
pub type Pen {
  pub readonly font: Font,
  pub readonly width: Int,
  pub readonly marks: List<Mark> = [],
  pub readonly height: Size = 0,
}
  claim lie_between(@marks, 0, @height)

// The marks have every line of the text, as it wraps in some font at some width.
pub spec fn has_text(marks: [Mark], text: Str) -> Bool {
  opaque
  any setting: Setting { has_wrapped(marks, text, setting) }
}

pub data Setting { font: Font, width: Int, breaking: Breaking }

pub spec fn has_wrapped(marks: [Mark], text: Str, setting: Setting) -> Bool {
  wrap(text, setting.font, setting.width, setting.breaking) returns _
    and every line in wrap(text, setting.font, setting.width, setting.breaking) {
      has_line(marks, line, setting.font)
    }
}

pub spec fn has_line(marks: [Mark], line: Str, font: Font) -> Bool {
  any mark in marks {
    mark.shape is :text(words, drawn_in) and words == line and drawn_in == font
  }
}

pub spec fn keeps_texts(before: [Mark], after: [Mark]) -> Bool {
  every text: Text {
    if has_text(before, text) { has_text(after, text) }
  }
}

pub fn Pen.new(font: Font, width: Int) -> Pen { Pen { font, width } }

// An empty pen for a column that's `by` narrower.
pub fn Pen.narrower(self, by: Int) -> Pen { Pen { font: @font, width: @width - by } }

pub fn Pen.skip(edit self, distance: Size) { @height += distance }

// Draws a shape at the left, and moves below it.
pub fn Pen.draw(edit self, shape: Shape, ink: Ink = :black) {
  claim keeps_texts(old @marks, @marks)

  @marks.push(Mark { x: 0, y: @height + shape.rise(), shape, ink })
  @height += shape.rise() + shape.drop()
}

// A column with just this shape in it, to place beside or behind another.
pub fn Pen.figure(self, shape: Shape, ink: Ink = :black) -> Pen {
  var column = @narrower(0)
  column.draw(shape, ink)
  column
}

pub fn Pen.write(
  edit self,
  text: Str,
  font: Font,
  indent: Int = 0,
  ink: Ink = :black,
  breaking: Breaking = :plain,
) {
  claim has_text(@marks, text)
  claim keeps_texts(old @marks, @marks)

  width = @width - indent
  for line in take wrap(text, font, width, breaking) {
    @marks.push(Mark { x: indent, y: @height + font.size, shape: :text(line, font), ink })
    @height += font.line_height()
  }

  prove has_wrapped(@marks, text, Setting { font, width, breaking })
}

// Puts columns side by side, each at its own x, and moves below the longest.
pub fn Pen.place(edit self, columns: [(Int, Pen)]) {
  claim keeps_texts(old @marks, @marks)
  claim every column in columns { keeps_texts(column.1.marks, @marks) } by {
    texts_go_with_shapes(column.1.marks, @marks)
  }

  top = @height
  for at, (x, column) in columns {
    invariant every done in columns[..at] { keeps_shapes(done.1.marks, @marks) }

    for mark in column.marks { @marks.push(Mark { ..mark, x: x + mark.x, y: top + mark.y }) }
    @height = max(@height, top + column.height)
  }
}

// Writes `text` in a column `indent` from the left, with `label` hanging at `label_x` beside it.
pub fn Pen.write_labeled(
  edit self,
  label_x: Int,
  label: Str,
  indent: Int,
  text: Str,
  breaking: Breaking = :plain,
) {
  claim has_text(@marks, text)
  claim keeps_texts(old @marks, @marks)

  var left = @narrower(@width - indent + label_x), right = @narrower(indent)
  left.write(label, @font)
  right.write(text, @font, breaking: breaking)
  @place([(label_x, left), (indent, right)])
}

// Draws on a pale background.
pub fn Pen.panel(edit self, fill: fn(edit Pen)) {
  padding = @font.size / 2
  var inside = @narrower(2 * padding)
  inside.skip(padding)
  fill(edit inside)
  inside.skip(padding)
  @place([(0, @figure(:solid(@width, inside.height), :pale)), (padding, inside)])
}

// `line` is the line of the form file to blame if the block doesn't fit on a page.
pub fn Pen.finish(take self, line: Int) -> Block { Block(@marks, @height, line) }

pub fn Pen.finish_head(self) -> RunningHead { RunningHead(@marks, @height) }
