import random

expect solve([], 0) is some([])
expect solve([[]], 0) is none

// Bit n of `values` is the value of variable n.
fn meets_all(clauses: [Clause], values: Int) -> Bool {
  clauses.all(clause => clause.any(each => (((values >> each.variable) & 1) == 1) == each.value))
}

// A clause may name a variable twice, with the same value or with both.
test "clauses can be met just when trying every value finds a way" (seed: u32) {
  var rng = random.new(seed)
  variable_count: Size = 1 + rng.below(10)
  var clauses = List<Clause>(), ways = List.filled_by(1 << variable_count, values => values)
  while not ways.is_empty() {
    found = solve(clauses, variable_count) else panic("there's a way")
    expect clauses.all(clause => clause.any(each => found[each.variable] == each.value))
    size = if rng.chance(0.1) { 1 + rng.below(2) } else { 3 + rng.below(2) }
    clauses.push(List.filled_by(size, _ => Literal {
      variable: rng.below(variable_count),
      value: rng.chance(0.5),
    }))

    ways.retain(values => meets_all(clauses, values))
  }

  expect solve(clauses, variable_count) is none
}
