// Why a block stays in one piece, however often it's joined to others and moved.
part of pages

proof fn pieces_go_with_blocks(marks: [Mark], blocks: [Block], piece: Block) {
  require is_among(piece, blocks), every block in blocks { shows_all(marks, block) }
  claim shows_all(marks, piece)

  prove every block in blocks {
    if shows_all(block.marks, piece) { shows_all(marks, piece) }
  } by {
    prove every outer: Offset {
      every inner: Offset {
        if shows_at(marks, block, outer) and shows_at(block.marks, piece, inner) {
          shows_all(marks, piece)
        }
      }
    } by {
      prove shows_at(marks, piece, Offset { x: outer.x + inner.x, y: outer.y + inner.y })
    }
  }
}
