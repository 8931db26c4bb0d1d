// Decides whether some values of a set of Boolean variables satisfy a list of clauses.
//
// It guesses values until a clause is broken, and then learns a clause that says why, so that it
// doesn't meet that contradiction again under other guesses (conflict-driven clause learning).

// Says that the variable has this value.
pub data Literal { variable: Size, value: Bool }

pub fn Literal.opposite(self) -> Literal { Literal { ..self, value: not @value } }

// Says that at least one of its literals is true.
pub type Clause = List<Literal>

pub spec fn is_true(literal: Literal, values: [Bool]) -> Bool {
  literal.variable < values.size and values[literal.variable] == literal.value
}

pub spec fn is_met(clause: [Literal], values: [Bool]) -> Bool {
  any literal in clause { is_true(literal, values) }
}

pub spec fn are_met(clauses: [Clause], values: [Bool]) -> Bool {
  every clause in clauses { is_met(clause, values) }
}

// Values that meet the clauses, or none if there aren't any.
pub fn solve(take clauses: List<Clause>, variable_count: Size) -> List<Bool>? {
  claim every values: List<Bool> {
    if are_met(old clauses, values) { result is not none }
  }

  var attempt = Attempt(variable_count)
  for at, clause in clauses { attempt.watch(at, clause) }
  loop {
    invariant every values: List<Bool> {
      if are_met(old clauses, values) { are_met(clauses, values) }
    }

    if attempt.propagate(clauses) is some(broken) {
      lesson = explain(clauses, broken, attempt)
      if lesson.is_empty() { return none }
      attempt.back_up(lesson)
      attempt.watch(clauses.size, lesson)
      clauses.push(lesson)
    } else if not attempt.guess() {
      return attempt.assignments.map(found => found?.value == true)
    }
  }
}

// Traces a broken clause back through the clauses that forced its values, until just one of its
// literals comes from the latest guess. If no guess is to blame, none is left.
fn explain(clauses: [Clause], broken: Size, attempt: Attempt) -> Clause {
  claim every values: List<Bool> {
    if are_met(clauses, values) { is_met(result, values) }
  }

  var lesson = copy clauses[broken]
  while attempt.next_to_explain(lesson) is some((literal, reason)) {
    lesson = resolve(lesson, literal, clauses[reason])
  }

  lesson
}

// What follows from two clauses, since `literal` and its opposite can't both be true.
fn resolve(clause: [Literal], literal: Literal, other: [Literal]) -> Clause {
  claim every values: List<Bool> {
    if is_met(clause, values) and is_met(other, values) { is_met(result, values) }
  }

  kept = clause.filter(each => each != literal)
  added = other.filter(each => each != literal.opposite() and not kept.has(each))
  kept + added
}

// How a variable got its value.
data Assignment {
  value: Bool,
  turn: Size,     // How many variables already had one.
  level: Size,    // How many guesses had been made, including this one.
  reason: Size?,  // The clause that forced it, or none for a guess.
}

// The values that are being tried. No claim depends on it, since it only chooses what to resolve.
type Attempt {
  assignments: List<Assignment?>,
  clauses_with: List<List<Size>>,  // The clauses that have each literal, by its `index`.
  to_guess: List<Size>,            // Has every variable that's unassigned, with the next one last.
  assigned: List<Size> = [],
  to_check: Deque<Size> = Deque(),
  level: Size = 0,
}

fn Literal.index(self) -> Int {
  2 * @variable + (if @value { 1 } else { 0 })
}

// The first variables are guessed first. The search numbers its inputs before what follows from
// them, and guessing in the other order leads to many more contradictions.
fn Attempt.new(variable_count: Size) -> Attempt {
  Attempt {
    assignments: List.filled(variable_count, none),
    clauses_with: List.filled(2 * variable_count, []),
    to_guess: List.filled_by(variable_count, variable => variable_count - 1 - variable),
  }
}

fn Attempt.watch(edit self, at: Size, clause: [Literal]) {
  for literal in clause { @clauses_with[literal.index()].push(at) }
  @to_check.push_back(at)
}

fn Attempt.assign(edit self, literal: Literal, reason: Size?) {
  @assignments[literal.variable] = Assignment {
    value: literal.value,
    turn: @assigned.size,
    level: @level,
    reason,
  }

  @assigned.push(literal.variable)
  for at in @clauses_with[literal.opposite().index()] { @to_check.push_back(at) }
}

// Returns false if every variable already has a value.
fn Attempt.guess(edit self) -> Bool {
  while @to_guess.pop() is some(variable) {
    if @assignments[variable] is none {
      @level += 1
      @assign(Literal { variable, value: false }, none)
      return true
    }
  }

  false
}

// Assigns each value that a clause forces, and returns the first clause that's broken, if any.
fn Attempt.propagate(edit self, clauses: [Clause]) -> Size? {
  while @to_check.pop_front() is some(at) {
    clause = clauses[at]
    if clause.any(each => @assignments[each.variable]?.value == each.value) { continue }
    open = clause.first_where(each => @assignments[each.variable] is none) else return at
    if clause.all(each => each == open or @assignments[each.variable] is not none) {
      @assign(open, at)
    }
  }

  none
}

fn Attempt.assignment(self, literal: Literal) -> Assignment {
  @assignments[literal.variable] else panic("every literal of a broken clause is false")
}

// The literal that became false last and the clause that made it so, or none if the lesson is done.
fn Attempt.next_to_explain(self, lesson: [Literal]) -> (Literal, Size)? {
  latest = try lesson.max_by(each => @assignment(each).turn)
  found = @assignment(latest)
  has_rival = lesson.any(each => each != latest and @assignment(each).level == found.level)
  if found.level > 0 and not has_rival { return none }
  (latest, found.reason else panic("a guess is the first of its level"))
}

// Undoes as many guesses as it can, while the lesson still forces a value.
fn Attempt.back_up(edit self, lesson: [Literal]) {
  levels = lesson.map(each => @assignment(each).level)
  @level = levels.filter(level => level < @level).max() else 0
  while @assigned.last() is some(variable)
      and @assignments[variable] is some(found)
      and found.level > @level {
    @assignments[variable] = none
    @to_guess.push(variable)
    _ = @assigned.pop()
  }

  // Going back to the variables that caused trouble finds the next contradiction sooner.
  for literal in lesson { @to_guess.push(literal.variable) }
  @to_check.clear()
}
