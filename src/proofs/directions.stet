// Why the planned directions are right: each question leaves every applicant on track.
part of directions

// The applicant has answered just what's asked before the place that they're heading for, and is
// among those who are expected there.
spec fn is_on_track(
  questions: [Question],
  arrivals: [Condition],
  form: [Directions],
  first: Int,
  ticks: Set<TickBox>,
) -> Bool {
  progress = follow(form, first, ticks)
  first + form.size <= progress.next < arrivals.size
    and holds(arrivals[progress.next], ticks)
    and progress.answered == asked_online(questions, first, progress.next, ticks)
}

// The jump passes nothing that the applicant is asked, and they're expected where it lands.
spec fn lands_safely(
  questions: [Question],
  arrivals: [Condition],
  from: Int,
  to: Int,
  ticks: Set<TickBox>,
) -> Bool {
  0 <= from < to < arrivals.size
    and holds(arrivals[to], ticks)
    and skips_between(questions, from, to, ticks)
}

spec fn skips_between(questions: [Question], from: Int, to: Int, ticks: Set<TickBox>) -> Bool {
  every first in 0..=from {
    asked_online(questions, first, to, ticks) == asked_online(questions, first, from + 1, ticks)
  }
}

// The applicant is let in if the question applies to them, and is otherwise sent on safely.
spec fn sorts_correctly(
  questions: [Question],
  arrivals: [Condition],
  at: Int,
  look_back: LookBack?,
  ticks: Set<TickBox>,
) -> Bool {
  question = questions.get(at) else return false
  applies = holds(question.when, ticks)
  printed = look_back else return applies
  holds(printed.condition, ticks) == applies
    and (applies or lands_safely(questions, arrivals, at, printed.otherwise, ticks))
}

spec fn loses_nobody(before: [Condition], after: [Condition]) -> Bool {
  after.size == before.size and every ticks: Set<TickBox> {
    every at in 0..before.size {
      if holds(before[at], ticks) { holds(after[at], ticks) }
    }
  }
}
