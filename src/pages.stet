// Shares blocks out among pages, without ever splitting one.
import ./pdf { Mark }

// Marks that have to stay on one page, measured from the block's own top left. `line` is the line
// of the form file to blame if they don't fit.
pub data Block { marks: List<Mark>, height: Size, line: Int }

pub data TooTall { line: Int }

// Leaves `gap` between the blocks on a page.
pub fn paginate(blocks: [Block], page_height: Size, gap: Size) -> List<List<Block>> {
  claim fails == blocks.any(block => block.height > page_height)

  // Each block is printed whole, once, and in its turn.
  claim if succeeds { result.flat_map(page => page) == blocks }

  // No page is blank or overfull.
  claim if succeeds {
    every page in result { page.size > 0 and height_of(page, gap) <= page_height }
  }

  var pages = List<List<Block>>(), page = List<Block>(), next_top = 0
  for at, block in blocks {
    invariant pages.flat_map(each => each) + page == blocks[..at]
    invariant every each in pages { each.size > 0 and height_of(each, gap) <= page_height }
    invariant next_top == height_of(page, gap) + gap and height_of(page, gap) <= page_height

    if block.height > page_height { fail TooTall { line: block.line } }
    if next_top + block.height > page_height {
      pages.push(replace(edit page, []))
      next_top = 0
    }

    page.push(copy block)
    next_top += block.height + gap
  }

  if not page.is_empty() { pages.push(page) }
  pages
}

pub spec fn height_of(page: [Block], gap: Int) -> Int {
  page.sum(block => block.height + gap) - gap
}

// Places one page's blocks below each other, starting at (x, y).
pub fn stack(page: [Block], x: Int, y: Int, gap: Size) -> List<Mark> {
  var marks = List<Mark>(), top = y
  for block in page {
    for mark in block.marks { marks.push(Mark { ..mark, x: x + mark.x, y: top + mark.y }) }
    top += block.height + gap
  }

  marks
}
