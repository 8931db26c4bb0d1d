// Decides whether any applicant can meet a condition, by trying each box ticked and blank.
//
// The problem is NP-complete, so the order of the guesses matters. It only affects the time, and no
// claim depends on it.
import ./conditions { Condition, TickBox, both, either, holds, negated }
import ./forms { Question, is_reply }

// Only applicants who meet `among` count.
pub fn is_possible(
  questions: [Question],
  condition: Condition,
  among: Condition = :constant(true),
) -> Bool {
  claim every ticks: Set<TickBox> {
    if is_reply(questions, ticks) and holds(among, ticks) and holds(condition, ticks) { result }
  }

  var dead_ends = Map<TickBox, Int>()
  can_complete(questions, Guesses(), both(condition, among), edit dead_ends)
}

// Whether each box that the search has tried so far is ticked.
type Guesses = Map<TickBox, Bool>

spec fn completes(questions: [Question], guesses: Guesses, ticks: Set<TickBox>) -> Bool {
  is_reply(questions, ticks) and (every box, is_ticked in guesses { ticks.has(box) == is_ticked })
}

// `dead_ends` counts how often each box has failed both ways.
fn can_complete(
  questions: [Question],
  guesses: Guesses,
  goal: Condition,
  edit dead_ends: Map<TickBox, Int>,
) -> Bool {
  claim every ticks: Set<TickBox> {
    if completes(questions, guesses, ticks) and holds(goal, ticks) { result }
  }

  rest = remainder(questions, guesses, goal)
  if rest is :constant(value) { return value }
  (box, wanted) = forced_mark(rest) else hardest_mark(rest, dead_ends)
  if can_complete_with(questions, guesses, box, wanted, rest, edit dead_ends) { return true }
  if can_complete_with(questions, guesses, box, not wanted, rest, edit dead_ends) { return true }
  dead_ends.increment(box)
  false
}

fn can_complete_with(
  questions: [Question],
  guesses: Guesses,
  box: TickBox,
  is_ticked: Bool,
  goal: Condition,
  edit dead_ends: Map<TickBox, Int>,
) -> Bool {
  claim every ticks: Set<TickBox> {
    if completes(questions, guesses, ticks) and ticks.has(box) == is_ticked and holds(goal, ticks) {
      result
    }
  }

  var more = copy guesses
  more[box] = is_ticked
  can_complete(
    questions,
    more,
    both(goal, consequence(questions, more, box, is_ticked)),
    edit dead_ends,
  )
}

// What a guess says about earlier answers. A tick means that the question was asked. Leaving every
// box blank, where one has to be ticked, means that it wasn't.
fn consequence(
  questions: [Question],
  guesses: Guesses,
  box: TickBox,
  is_ticked: Bool,
) -> Condition {
  claim every ticks: Set<TickBox> {
    if completes(questions, guesses, ticks) and ticks.has(box) == is_ticked { holds(result, ticks) }
  }

  question = questions[box.question]
  if is_ticked { return question.when }
  :one_choice(choices) = question.answer else return :constant(true)
  for choice in 0..choices.size {
    invariant every done in 0..choice { guesses.get(TickBox { ..box, choice: done }) == false }

    if guesses.get(TickBox { ..box, choice }) != false { return :constant(true) }
  }

  negated(question.when)
}

// The part of the goal that the guesses leave open.
fn remainder(questions: [Question], guesses: Guesses, goal: Condition) -> Condition {
  claim every ticks: Set<TickBox> {
    if completes(questions, guesses, ticks) { holds(result, ticks) == holds(goal, ticks) }
  }

  match goal {
    :constant(_) => goal
    :marked(box, wanted) => if settled_mark(questions, guesses, box) is some(mark) {
      :constant(mark == wanted)
    } else {
      goal
    }
    :both(left, right) =>
      both(remainder(questions, guesses, left), remainder(questions, guesses, right))
    :either(left, right) =>
      either(remainder(questions, guesses, left), remainder(questions, guesses, right))
  }
}

// Whether the box is ticked, if the guesses settle that.
fn settled_mark(questions: [Question], guesses: Guesses, box: TickBox) -> Bool? {
  claim every ticks: Set<TickBox> {
    if completes(questions, guesses, ticks) and result is some(mark) { ticks.has(box) == mark }
  }

  if guesses.get(box) is some(is_ticked) { return is_ticked }
  :one_choice(choices) = questions[box.question].answer else return none
  for choice in 0..choices.size {
    if guesses.get(TickBox { ..box, choice }) == true { return false }
  }

  none
}

// A mark that the goal can't do without.
fn forced_mark(goal: Condition) -> (TickBox, Bool)? {
  match goal {
    :marked(box, is_ticked) => (box, is_ticked)
    :both(left, right) => forced_mark(left) else forced_mark(right)
    :constant(_) | :either(_, _) => none
  }
}

// Trying the boxes that keep failing first stops the search from meeting one contradiction again
// under every combination of unrelated answers.
fn hardest_mark(goal: Condition, dead_ends: Map<TickBox, Int>) -> (TickBox, Bool) {
  match goal {
    :constant(_) => panic("a remainder has no constant inside it")
    :marked(box, is_ticked) => (box, is_ticked)
    :both(left, right) | :either(left, right) => {
      first = hardest_mark(left, dead_ends)
      second = hardest_mark(right, dead_ends)
      if (dead_ends.get(second.0) else 0) > (dead_ends.get(first.0) else 0) {
        second
      } else {
        first
      }
    }
  }
}
