// Shares blocks out among pages, without ever splitting one.
part proofs/pages

import ./pdf { Mark, lie_between }

// How far a running head reaches into the top margin. One line of large print needs no more, so it
// takes no room from the page.
pub const head_rise = 30

// What's printed above a page's blocks, measured from the foot of the top margin. Its `headroom` is
// how much of the page it takes, and so how far it moves those blocks down.
pub type RunningHead { pub readonly marks: List<Mark> = [], pub readonly headroom: Size = 0 }
  claim lie_between(@marks, -head_rise, @headroom)

pub fn RunningHead.new(marks: [Mark], height: Size) -> RunningHead {
  proved require lie_between(marks, 0, height)

  raised = marks.map(mark => Mark { ..mark, y: mark.y - head_rise })
  RunningHead { marks: raised, headroom: max(height - head_rise, 0) }
}

// Marks that have to stay on one page, measured from the block's own top left. `line` is the line
// of the form file to blame if they don't fit. A page that starts with the block has its `head`.
pub type Block {
  pub readonly marks: List<Mark>,
  pub readonly height: Size,
  pub readonly line: Int,
  pub readonly head: RunningHead = RunningHead {},
}
  claim lie_between(@marks, 0, @height)

pub fn Block.new(take marks: List<Mark>, height: Size, line: Int) -> Block {
  proved require lie_between(marks, 0, height)

  Block { marks, height, line }
}

pub fn Block.with_head(take self, take head: RunningHead) -> Block {
  claim shows_all(result.marks, old self)

  Block { ..self, head }
}

// One block in place of several, which has the first one's running head.
pub fn join(blocks: [Block], gap: Size) -> Block {
  require not blocks.is_empty()
  claim every piece: Block {
    if is_among(piece, blocks) { shows_all(result.marks, piece) }
  }

  height = blocks.sum(block => block.height + gap) - gap
  Block { ..blocks[0], marks: stack(blocks, 0, 0, gap), height }
}

pub data TooTall { line: Int }

// Leaves `gap` between the blocks on a page.
pub fn paginate(blocks: [Block], page_height: Size, gap: Size) -> List<List<Block>> {
  claim fails == blocks.any(block => block.head.headroom + block.height > page_height)

  // Each block is printed whole, once, and in its turn.
  claim if succeeds { result.flat_map(page => page) == blocks }

  // No page is blank or overfull.
  claim if succeeds {
    every page in result {
      page.size > 0 and page[0].head.headroom + height_of(page, gap) <= page_height
    }
  }

  var pages = List<List<Block>>(), page = List<Block>(), next_top = 0
  for at, block in blocks {
    invariant pages.flat_map(each => each) + page == blocks[..at]
    invariant if page.size > 0 {
      next_top == page[0].head.headroom + height_of(page, gap) + gap
        and next_top - gap <= page_height
    } else {
      next_top == 0
    }

    if block.head.headroom + block.height > page_height { fail TooTall { line: block.line } }
    if next_top + block.height > page_height { pages.push(replace(edit page, [])) }
    if page.is_empty() { next_top = block.head.headroom }
    page.push(copy block)
    next_top += block.height + gap
  }

  if not page.is_empty() { pages.push(page) }
  pages
}

pub spec fn height_of(page: [Block], gap: Int) -> Int {
  page.sum(block => block.height + gap) - gap
}

pub spec data Offset { x: Int, y: Int }

pub spec fn shows_at(marks: [Mark], block: Block, offset: Offset) -> Bool {
  every mark in block.marks {
    any placed in marks {
      placed.shape == mark.shape
        and placed.ink == mark.ink
        and placed.x == offset.x + mark.x
        and placed.y == offset.y + mark.y
    }
  }
}

// The marks have the whole block somewhere, in one piece.
pub spec fn shows_all(marks: [Mark], block: Block) -> Bool {
  opaque
  any offset: Offset { shows_at(marks, block, offset) }
}

// The piece is one of the blocks, or was joined into one.
pub spec fn is_among(piece: Block, blocks: [Block]) -> Bool {
  any block in blocks { block == piece or shows_all(block.marks, piece) }
}

pub spec fn is_on_a_page(piece: Block, printed: [List<Mark>]) -> Bool {
  any page in printed { shows_all(page, piece) }
}

// Places one page's blocks below each other, starting at (x, y).
pub fn stack(page: [Block], x: Int, y: Int, gap: Size) -> List<Mark> {
  claim lie_between(result, y, y + height_of(page, gap))

  // Each block is moved as one piece, to just below the blocks before it.
  claim every at, block in page {
    shows_at(result, block, Offset { x, y: y + height_of(page[..at], gap) + gap })
  }

  claim every piece: Block {
    if is_among(piece, page) { shows_all(result, piece) }
  } by {
    pieces_go_with_blocks(result, page, piece)
  }

  var marks = List<Mark>(), top = y
  for at, block in page {
    invariant top == y + height_of(page[..at], gap) + gap
      and top >= y
      and lie_between(marks, y, top - gap)

    for mark in block.marks { marks.push(Mark { ..mark, x: x + mark.x, y: top + mark.y }) }
    top += block.height + gap
  }

  marks
}
