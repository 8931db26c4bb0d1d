// The set that has just the values that are marked. The first and the last stand for all beyond.
fn set_of(marks: [Bool]) -> List<Range> {
  var found = List<Range>()
  for value, is_marked in marks {
    if not is_marked { continue }
    if value == 0 or not marks[value - 1] {
      found.push(Range { low: if value == 0 { lowest } else { value } })
    }

    if value + 1 < marks.size and not marks[value + 1] { found[found.size - 1].high = value }
  }

  found
}

test "each result has the right values, in as few ranges as it can and lowest first" (
  left: [Bool; 9],
  right: [Bool; 9],
) {
  expect complement(set_of(left)) == set_of(left.map(is_marked => not is_marked))
  expect intersection(set_of(left), set_of(right))
    == set_of(List.filled_by(9, at => left[at] and right[at]))
  expect union(set_of(left), set_of(right))
    == set_of(List.filled_by(9, at => left[at] or right[at]))
}

expect complement([]) == [everything] and complement([everything]).is_empty()
expect union([Range { high: 17 }], [Range { low: 18 }]) == [everything]

expect pieces([]) == [everything] and pieces([everything]) == [everything]

expect pieces([Range { low: 9 }, Range { low: 5, high: 5 }, Range { high: 8 }])
  == [Range { high: 4 }, Range { low: 5, high: 5 }, Range { low: 6, high: 8 }, Range { low: 9 }]
