// Why moving marks loses no words.
part of layout

spec fn keeps_shapes(before: [Mark], after: [Mark]) -> Bool {
  every mark in before {
    any placed in after { placed.shape == mark.shape }
  }
}

proof fn texts_go_with_shapes(before: [Mark], after: [Mark]) {
  require keeps_shapes(before, after)
  claim keeps_texts(before, after)
}
