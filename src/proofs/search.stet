// Why the search misses nobody: each clause is true of every reply to the online form.
part of search

spec fn says(meanings: [Condition], literal: Literal, ticks: Set<TickBox>) -> Bool {
  literal.variable < meanings.size and holds(meanings[literal.variable], ticks) == literal.value
}

spec fn means(problem: Problem, literal: Literal, condition: Condition) -> Bool {
  literal.variable < problem.meanings.size and every ticks: Set<TickBox> {
    says(problem.meanings, literal, ticks) == holds(condition, ticks)
  }
}

spec fn admits(problem: Problem, ticks: Set<TickBox>) -> Bool {
  every clause in problem.clauses {
    any literal in clause { says(problem.meanings, literal, ticks) }
  }
}

spec fn admits_replies(problem: Problem, questions: [Question]) -> Bool {
  every ticks: Set<TickBox> {
    if is_reply(questions, ticks) { admits(problem, ticks) }
  }
}

spec fn keeps_meanings(before: Problem, after: Problem) -> Bool {
  before.meanings.size <= after.meanings.size
    and every variable, meaning in before.meanings { after.meanings[variable] == meaning }
}

// The new clauses only say what the new variables mean, so they rule nobody out.
spec fn only_defines(before: Problem, after: Problem) -> Bool {
  keeps_meanings(before, after) and every ticks: Set<TickBox> {
    if admits(before, ticks) { admits(after, ticks) }
  }
}

spec fn meaning_of(meanings: [Condition], literal: Literal) -> Condition {
  meaning = meanings.get(literal.variable) else return :constant(false)
  if literal.value { meaning } else { conditions.negated(meaning) }
}
