// Why a block stays in one piece, however often it's joined to others and moved.
part of pages

proof fn pieces_go_with_blocks(marks: [Mark], blocks: [Block], piece: Block) {
  require is_among(piece, blocks), every block in blocks { shows_all(marks, block) }
  claim shows_all(marks, piece)

  prove every block in blocks {
    if shows_all(block.marks, piece) { shows_all(marks, piece) }
  } by {
    prove every outer: Offset {
      every inner: Offset {
        if shows_at(marks, block, outer) and shows_at(block.marks, piece, inner) {
          shows_all(marks, piece)
        }
      }
    } by {
      prove shows_at(marks, piece, Offset { x: outer.x + inner.x, y: outer.y + inner.y })
    }
  }
}

pub proof fn more_marks_hide_nothing(marks: [Mark], more: [Mark], piece: Block) {
  require shows_all(marks, piece)
  claim shows_all(marks + more, piece)

  prove every offset: Offset {
    if shows_at(marks, piece, offset) { shows_at(marks + more, piece, offset) }
  }
}
