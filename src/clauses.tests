import random

expect can_be_met([], 0)
expect not can_be_met([[]], 0)

// Bit n of `values` is the value of variable n.
fn meets_all(clauses: [Clause], values: Int) -> Bool {
  clauses.all(clause => clause.any(each => (((values >> each.variable) & 1) == 1) == each.value))
}

// A clause may name a variable twice, with the same value or with both.
test "clauses can be met just when trying every value finds a way" (seed: u32) {
  var rng = random.new(seed)
  variable_count: Size = 1 + rng.below(10)
  var clauses = List<Clause>(), ways = List.filled_by(1 << variable_count, values => values)
  while not ways.is_empty() {
    expect can_be_met(clauses, variable_count)
    size = if rng.chance(0.1) { 1 + rng.below(2) } else { 3 + rng.below(2) }
    clauses.push(List.filled_by(size, _ => Literal {
      variable: rng.below(variable_count),
      value: rng.chance(0.5),
    }))

    ways.retain(values => meets_all(clauses, values))
  }

  expect not can_be_met(clauses, variable_count)
}
