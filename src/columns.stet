// Shares a list's items out among columns, in order.
import ./layout { Pen, keeps_texts }
import ./pages { Block }

pub type Count = Int where 1 <= it <= 3

// Even columns have the same number of items, apart from the last. Others are as short as can be.
pub data Arrangement { count: Count, is_even: Bool }

// A list has the first of these that fits its page, since fewer columns and even ones are easier to
// read. If none does, it has the last resort.
const preferred: List<Arrangement> = [
  Arrangement { count: 1, is_even: true },
  Arrangement { count: 2, is_even: true },
  Arrangement { count: 3, is_even: true },
  Arrangement { count: 2, is_even: false },
]

const last_resort = Arrangement { count: 3, is_even: false }

// Has `draw` set a list in one arrangement after another, until it's no taller than `room`.
pub fn first_that_fits(room: Int, draw: fn(Arrangement) -> Block) -> Block {
  for arrangement in preferred {
    drawn = draw(arrangement)
    if drawn.height <= room { return drawn }
  }

  draw(last_resort)
}

// Draws the items in columns that are `pitch` apart, the first of them at `x`.
pub fn Arrangement.draw(self, edit pen: Pen, items: [Pen], x: Int, pitch: Int) {
  claim keeps_texts(old pen.marks, pen.marks)
  claim every item in items { keeps_texts(item.marks, pen.marks) }

  division = @divide(items.map(item => item.height))
  var columns = List.filled_by(@count, at => (x + at * pitch, Pen(pen.font, pitch)))
  for at, item in items {
    invariant every done in items[..at] {
      any column in columns { keeps_texts(done.marks, column.1.marks) }
    }

    columns[division.column_of(at)].1.place([(0, item)])
  }

  pen.place(columns)
}

// The positions of the items that begin the second and third columns.
data Division { second: Int, third: Int }

fn Division.column_of(self, at: Int) -> Int {
  if at < @second { 0 } else if at < @third { 1 } else { 2 }
}

fn Arrangement.divide(self, heights: [Size]) -> Division {
  rows = heights.size.ceil_div(@count)
  if @is_even { Division { second: rows, third: 2 * rows } } else { shortest(heights, @count) }
}

// Tries every division. In a tie, the earlier columns are the fuller.
fn shortest(heights: [Size], count: Count) -> Division {
  var tops: List<Int> = [0]
  for at, height in heights { tops.push(tops[at] + height) }

  end = heights.size
  var best = Division { second: end, third: end }, least = tops[end]
  for second in (if count < 2 { end } else { 0 })..=end {
    for third in (if count < 3 { end } else { second })..=end {
      tallest = max(tops[second], max(tops[third] - tops[second], tops[end] - tops[third]))
      if tallest <= least {
        best = Division { second, third }
        least = tallest
      }
    }
  }

  best
}

expect shortest([1, 1, 1, 1, 4], 2) == Division { second: 4, third: 5 }
expect shortest([3, 1, 1, 1, 1], 3) == Division { second: 1, third: 4 }
