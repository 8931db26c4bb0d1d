// Why the planned directions are right: each question leaves every applicant on track.
part of directions

// The applicant has answered just what's asked before the place that they're heading for, and is
// among those who are expected there.
spec fn is_on_track(
  questions: [Question],
  arrivals: [Condition],
  form: [Directions],
  first: Int,
  reply: Reply,
) -> Bool {
  progress = follow(form, first, reply)
  first + form.size <= progress.next < arrivals.size
    and holds(arrivals[progress.next], reply)
    and progress.answered == asked_online(questions, first, progress.next, reply)
}

// The jump passes nothing that the applicant is asked, and they're expected where it lands.
spec fn lands_safely(
  questions: [Question],
  arrivals: [Condition],
  from: Int,
  to: Int,
  reply: Reply,
) -> Bool {
  0 <= from < to < arrivals.size
    and holds(arrivals[to], reply)
    and skips_between(questions, from, to, reply)
}

// The applicant is sent on by `plan_if_blank`, and not by `plan_onward`.
spec fn branches_on_blank(question: Question, at: Int, reply: Reply) -> Bool {
  question.can_branch_on_blank() and reply.is_blank_at(at)
}

spec fn is_safe_branch(
  questions: [Question],
  arrivals: [Condition],
  at: Size,
  branch: Branch,
) -> Bool {
  at < branch.next <= questions.size and every reply: Reply {
    if is_reply(questions, reply)
        and reply.values.get(at) is some(value)
        and branch.range.has(value) {
      lands_safely(questions, arrivals, at, branch.next, reply)
    }
  }
}

spec fn takes_a_branch(branches: List<Branch>, at: Size, reply: Reply) -> Bool {
  reply.values.get(at) is some(value) and any branch in branches {
    branch.range.has(value) and branch.next == destination(:by_range(branches), at, reply)
  }
}

proof fn some_branch_is_taken(branches: List<Branch>, at: Size, reply: Reply) {
  require reply.values.has(at) and is_unambiguous(:by_range(branches))
  claim takes_a_branch(branches, at, reply)

  if reply.values.get(at) is some(value) {
    prove branches.count(branch => branch.range.has(value)) == 1
  }
}

spec fn skips_between(questions: [Question], from: Int, to: Int, reply: Reply) -> Bool {
  every first in 0..=from {
    asked_online(questions, first, to, reply) == asked_online(questions, first, from + 1, reply)
  }
}

// The applicant is let in if the question applies to them, and is otherwise sent on safely.
spec fn sorts_correctly(
  questions: [Question],
  arrivals: [Condition],
  at: Int,
  look_back: LookBack?,
  reply: Reply,
) -> Bool {
  question = questions.get(at) else return false
  applies = holds(question.when, reply)
  printed = look_back else return applies
  holds(printed.condition, reply) == applies
    and (applies or lands_safely(questions, arrivals, at, printed.otherwise, reply))
}

spec fn loses_nobody(before: [Condition], after: [Condition]) -> Bool {
  after.size == before.size and every reply: Reply {
    every at in 0..before.size {
      if holds(before[at], reply) { holds(after[at], reply) }
    }
  }
}
