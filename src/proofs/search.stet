// Why the search misses nobody: each clause is true of every reply to the online form.
part of search

spec fn says(meanings: [Condition], literal: Literal, reply: Reply) -> Bool {
  literal.variable < meanings.size and holds(meanings[literal.variable], reply) == literal.value
}

spec fn means(problem: Problem, literal: Literal, condition: Condition) -> Bool {
  literal.variable < problem.meanings.size and every reply: Reply {
    says(problem.meanings, literal, reply) == holds(condition, reply)
  }
}

spec fn admits(problem: Problem, reply: Reply) -> Bool {
  every clause in problem.clauses {
    any literal in clause { says(problem.meanings, literal, reply) }
  }
}

spec fn admits_replies(problem: Problem, questions: [Question]) -> Bool {
  every reply: Reply {
    if is_reply(questions, reply) { admits(problem, reply) }
  }
}

spec fn keeps_meanings(before: Problem, after: Problem) -> Bool {
  before.meanings.size <= after.meanings.size
    and every variable, meaning in before.meanings { after.meanings[variable] == meaning }
}

// The new clauses only say what the new variables mean, so they rule nobody out.
spec fn only_defines(before: Problem, after: Problem) -> Bool {
  keeps_meanings(before, after) and every reply: Reply {
    if admits(before, reply) { admits(after, reply) }
  }
}

spec fn meaning_of(meanings: [Condition], literal: Literal) -> Condition {
  meaning = meanings.get(literal.variable) else return :constant(false)
  if literal.value { meaning } else { conditions.negated(meaning) }
}
