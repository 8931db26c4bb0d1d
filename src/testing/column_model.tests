// A slow, plain model of how a list can be divided among columns.

// The tallest column's height when each column but the last has the same number of items.
pub fn even_height(heights: [Size], columns: Int) -> Int {
  heights.chunks(heights.size.ceil_div(columns)).map(column => column.sum()).max() else 0
}

// Whether any way of dividing the items, in order, among that many columns fits in the room.
pub fn can_divide(heights: [Size], columns: Int, room: Int) -> Bool {
  if columns == 0 { return heights.is_empty() }
  for size in 0..=heights.size {
    if heights[..size].sum() <= room and can_divide(heights[size..], columns - 1, room) {
      return true
    }
  }

  false
}
