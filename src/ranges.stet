// Sets of the values that a number or a date can have. src/scales.stet says what each stands for.
//
// A set is a list of ranges, lowest first, with a gap between each and the next.

// No limit comes near these, so a range that reaches one has no end on that side.
pub const lowest = Int.min_value()
pub const highest = Int.max_value()

// Both ends are included.
pub data Range { low: Int = lowest, high: Int = highest }

pub const everything = Range {}

pub fn Range.has(self, value: Int) -> Bool { @low <= value <= @high }

pub spec fn covers(ranges: [Range], value: Int) -> Bool {
  any range in ranges { range.has(value) }
}

pub fn intersection(left: [Range], right: [Range]) -> List<Range> {
  claim every value: Int {
    covers(result, value) == (covers(left, value) and covers(right, value))
  }

  var shared = List<Range>()
  for first in left {
    for second in right {
      overlap = Range { low: max(first.low, second.low), high: min(first.high, second.high) }
      if overlap.low <= overlap.high { shared.push(overlap) }
    }
  }

  shared
}

pub fn complement(ranges: [Range]) -> List<Range> {
  claim every value: Int { covers(result, value) == not covers(ranges, value) }

  var rest: List<Range> = [everything]
  for range in ranges { rest = intersection(rest, outside(range)) }
  rest
}

pub fn union(left: [Range], right: [Range]) -> List<Range> {
  claim every value: Int {
    covers(result, value) == (covers(left, value) or covers(right, value))
  }

  complement(intersection(complement(left), complement(right)))
}

// Each range begins where the one before it ends, and together they have every value.
pub spec fn is_division(pieces: [Range]) -> Bool {
  pieces.size > 0
    and pieces[0].low == lowest
    and pieces[pieces.size - 1].high == highest
    and (every piece in pieces { piece.low <= piece.high })
    and (every at in 1..pieces.size { pieces[at - 1].high + 1 == pieces[at].low })
}

// Divides all the values into ranges, lowest first, none of which is partly in one of `tested`.
pub fn pieces(tested: [Range]) -> List<Range> {
  claim is_division(result)

  var found = List<Range>(), low = lowest
  for start in tested.flat_map(range => [range] + outside(range)).map(range => range.low).sorted() {
    invariant is_division(found + [Range { low }])

    if start > low {
      found.push(Range { low, high: start - 1 })
      low = start
    }
  }

  found + [Range { low }]
}

fn outside(range: Range) -> List<Range> {
  var sides = List<Range>()
  if range.low > lowest { sides.push(Range { high: range.low - 1 }) }
  if range.high < highest { sides.push(Range { low: range.high + 1 }) }
  sides
}
