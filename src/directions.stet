// Works out the directions that take an applicant through a paper form.
//
// A destination is a question's position, or the number of questions for the end of the form.
part proofs/directions

import ./conditions { Condition, Reply, TickBox, both, either, holds, looks_before, negated }
import ./forms { Question, is_reply }
import ./narrowing
import ./ranges { Range }
import ./search { is_possible }

// What's printed before and after one question. If there's an `if_blank`, those who leave the
// question blank go there, and `onward` is for the others.
pub data Directions { look_back: LookBack?, onward: Onward, if_blank: Size? = none }

// "Answer this question only if `condition`. Otherwise, go to `otherwise`."
pub data LookBack { condition: Condition, otherwise: Size }

pub type Onward = go_to(Size) | by_choice(List<Size>) | by_range(List<Branch>)

// "If your answer is in `range`, go to `next`."
pub data Branch { range: Range, next: Size }

// An applicant's progress on paper: the questions answered so far, and where they were last sent.
pub spec data Progress { answered: List<Int>, next: Int }

// Where an applicant ends up when no direction fits their answer.
const lost = -1

// Reads the directions of the questions from `first` on, from front to back. Somebody who's sent
// backward never gets to the end.
pub spec fn follow(form: [Directions], first: Int, reply: Reply) -> Progress {
  here = form.last() else return Progress { answered: [], next: first }
  at = first + form.size - 1
  progress = follow(form[..form.size - 1], first, reply)
  if progress.next != at { return progress }
  if here.look_back is some(look_back) and not holds(look_back.condition, reply) {
    return Progress { answered: progress.answered, next: look_back.otherwise }
  }

  Progress { answered: progress.answered + [at], next: next_after(here, at, reply) }
}

pub spec fn next_after(directions: Directions, question: Int, reply: Reply) -> Int {
  if directions.if_blank is some(next) and reply.is_blank_at(question) { return next }
  destination(directions.onward, question, reply)
}

pub spec fn destination(onward: Onward, question: Int, reply: Reply) -> Int {
  match onward {
    :go_to(next) => next
    :by_choice(nexts) => beside_tick(nexts, question, reply)
    :by_range(branches) => {
      value = reply.value_of(question) else return lost
      branches.first_where(branch => branch.range.has(value))?.next else lost
    }
  }
}

pub spec fn beside_tick(nexts: [Size], question: Int, reply: Reply) -> Int {
  last = nexts.last() else return lost
  choice = nexts.size - 1
  is_ticked = any box in reply.ticks { box.question == question and box.choice == choice }
  if is_ticked { last } else { beside_tick(nexts[..choice], question, reply) }
}

// Which of the questions in `first..end` the online form asks.
pub spec fn asked_online(questions: [Question], first: Int, end: Int, reply: Reply) -> [Int] {
  if not (0 <= first < end <= questions.size) { return [] }
  earlier = asked_online(questions, first, end - 1, reply)
  if holds(questions[end - 1].when, reply) { earlier + [end - 1] } else { earlier }
}

pub spec fn goes_forward(directions: Directions, at: Int, end: Int) -> Bool {
  (if directions.look_back is some(look_back) { at < look_back.otherwise <= end } else { true })
    and (if directions.if_blank is some(next) { at < next <= end } else { true })
    and match directions.onward {
      :go_to(next) => at < next <= end
      :by_choice(nexts) => every next in nexts { at < next <= end }
      :by_range(branches) => every branch in branches { at < branch.next <= end }
    }
}

// If there are directions by range, just one of them applies to any value.
pub spec fn is_unambiguous(onward: Onward) -> Bool {
  :by_range(branches) = onward else return true
  every value: Int { branches.count(branch => branch.range.has(value)) == 1 }
}

// Directions for the questions from `first` on, where the applicants who meet `starters` begin.
pub fn plan(
  questions: [Question],
  first: Size = 0,
  starters: Condition = :constant(true),
) -> List<Directions> {
  require first <= questions.size
  claim result.size == questions.size - first

  // Every applicant answers just what the online form would ask them, and gets to the end.
  claim every reply: Reply {
    if is_reply(questions, reply) and holds(starters, reply) {
      follow(result, first, reply).answered == asked_online(questions, first, questions.size, reply)
        and follow(result, first, reply).next == questions.size
    }
  }

  // Even somebody who makes a mistake is never sent backward, or to a question that isn't there.
  claim every at in 0..result.size { goes_forward(result[at], first + at, questions.size) }

  claim every directions in result { is_unambiguous(directions.onward) }

  // Nobody has to look back at a question that's still ahead, unless the designer's condition does.
  claim every at in 0..result.size {
    only_looks_back(questions[first + at], result[at], first + at)
  }

  // For each destination, which applicants have been sent there.
  var arrivals = List.filled(questions.size + 1, Condition.constant(false))
  arrivals[first] = starters
  var form = List<Directions>()
  for at in first..questions.size {
    invariant form.size == at - first and arrivals.size == questions.size + 1
    invariant every reply: Reply {
      if is_reply(questions, reply) and holds(starters, reply) {
        is_on_track(questions, arrivals, form, first, reply)
      }
    }

    look_back = plan_look_back(questions, at, edit arrivals)
    onward = plan_onward(questions, at, edit arrivals)
    if_blank = plan_if_blank(questions, at, onward, edit arrivals)
    form.push(Directions { look_back, onward, if_blank })
  }

  form
}

pub spec fn only_looks_back(question: Question, directions: Directions, at: Int) -> Bool {
  look_back = directions.look_back else return true
  looks_before(look_back.condition, at) or not looks_before(question.when, at)
}

// A question needs a look-back only if it doesn't apply to some of those who are sent to it.
fn plan_look_back(questions: [Question], at: Size, edit arrivals: List<Condition>) -> LookBack? {
  require at < questions.size and arrivals.size == questions.size + 1
  claim loses_nobody(old arrivals, arrivals)
  claim if result is some(look_back) {
    at < look_back.otherwise <= questions.size
      and (looks_before(look_back.condition, at) or not looks_before(questions[at].when, at))
  }

  claim every reply: Reply {
    if is_reply(questions, reply) and holds((old arrivals)[at], reply) {
      sorts_correctly(questions, arrivals, at, result, reply)
    }
  }

  when = questions[at].when
  skipping = both(negated(when), arrivals[at])
  if not is_possible(questions, skipping) { return none }
  condition =
    without_needless_skips(questions, shortened(questions, when, arrivals[at]), arrivals[at])
  LookBack { condition, otherwise: send_on(questions, at, skipping, edit arrivals) }
}

fn plan_onward(questions: [Question], at: Size, edit arrivals: List<Condition>) -> Onward {
  require at < questions.size and arrivals.size == questions.size + 1
  claim loses_nobody(old arrivals, arrivals)
  claim goes_forward(Directions { look_back: none, onward: result }, at, questions.size)
  claim is_unambiguous(result)
  claim every reply: Reply {
    if is_reply(questions, reply)
        and holds(questions[at].when, reply)
        and not branches_on_blank(questions[at], at, reply) {
      lands_safely(questions, arrivals, at, destination(result, at, reply), reply)
    }
  }

  if questions[at].scale() is not none {
    tested = questions[at + 1..].flat_map(later => conditions.tested_ranges(later.when, at))
    if not tested.is_empty() {
      branches = plan_branches(questions, at, ranges.pieces(tested), edit arrivals)
      prove every reply: Reply {
        if reply.values.has(at) { takes_a_branch(branches, at, reply) }
      } by {
        some_branch_is_taken(branches, at, reply)
      }

      return if branches is [only] { :go_to(only.next) } else { :by_range(branches) }
    }
  }

  :one_choice(choices) = questions[at].answer
    else return :go_to(send_on(questions, at, questions[at].when, edit arrivals))

  var nexts = List<Size>()
  for choice in 0..choices.size {
    invariant nexts.size == choice and loses_nobody(old arrivals, arrivals)

    who: Condition = :marked(TickBox { question: at, choice }, true)
    nexts.push(send_on(questions, at, who, edit arrivals))
  }

  prove every reply: Reply {
    if is_reply(questions, reply)
        and holds(questions[at].when, reply)
        and not branches_on_blank(questions[at], at, reply) {
      lands_safely(questions, arrivals, at, beside_tick(nexts, at, reply), reply)
        and any next in nexts { next == beside_tick(nexts, at, reply) }
    }
  }

  if nexts.first() is some(first) and nexts.all(next => next == first) { return :go_to(first) }
  :by_choice(nexts)
}

// No box or range fits a blank, so it gets a direction unless everybody goes to the same place.
fn plan_if_blank(
  questions: [Question],
  at: Size,
  onward: Onward,
  edit arrivals: List<Condition>,
) -> Size? {
  require at < questions.size and arrivals.size == questions.size + 1
  claim loses_nobody(old arrivals, arrivals)
  claim if result is some(next) {
    at < next <= questions.size and questions[at].can_branch_on_blank()
  }

  claim every reply: Reply {
    if is_reply(questions, reply)
        and holds(questions[at].when, reply)
        and branches_on_blank(questions[at], at, reply) {
      if result is some(next) {
        lands_safely(questions, arrivals, at, next, reply)
      } else {
        lands_safely(questions, arrivals, at, destination(onward, at, reply), reply)
      }
    }
  }

  question = questions[at]
  if not question.can_branch_on_blank() { return none }
  next = send_on(questions, at, both(question.when, unanswered(question, at)), edit arrivals)
  if onward == :go_to(next) { none } else { next }
}

// The condition that the question, which is at position `at`, has no answer.
fn unanswered(question: Question, at: Size) -> Condition {
  claim every reply: Reply {
    if reply.is_blank_at(at) { holds(result, reply) }
  }

  if question.scale() is not none { return :compared(at, [ranges.everything], false) }
  negated(
    conditions.any_ticked(at, List.filled_by(question.choices().size, choice => Size(choice)))
  )
}

// Neighbouring pieces that lead to the same place share a branch.
fn plan_branches(
  questions: [Question],
  at: Size,
  pieces: [Range],
  edit arrivals: List<Condition>,
) -> List<Branch> {
  require at < questions.size and arrivals.size == questions.size + 1
  proved require ranges.is_division(pieces)
  claim loses_nobody(old arrivals, arrivals)
  claim every value: Int { result.count(branch => branch.range.has(value)) == 1 }
  claim every branch in result { is_safe_branch(questions, arrivals, at, branch) }

  var branches = List<Branch>()
  for done, range in pieces {
    invariant if branches.last() is some(last) {
      last.range.low <= last.range.high == pieces[done - 1].high
    }

    invariant every value: Int {
      branches.count(branch => branch.range.has(value))
        == if done > 0 and value <= pieces[done - 1].high { 1 } else { 0 }
    }

    // A branch stays safe as it grows, since each piece that it takes in goes to the same place.
    invariant every branch in branches { is_safe_branch(questions, arrivals, at, branch) }

    next = send_on(questions, at, :compared(at, [range], true), edit arrivals)
    if branches.last()?.next == next {
      branches[branches.size - 1].range.high = range.high
    } else {
      branches.push(Branch { range, next })
    }
  }

  branches
}

// Sends the applicants who meet `who` to the first question after `from` that any of them is asked.
fn send_on(
  questions: [Question],
  from: Size,
  who: Condition,
  edit arrivals: List<Condition>,
) -> Size {
  require from < questions.size and arrivals.size == questions.size + 1
  claim from < result <= questions.size and loses_nobody(old arrivals, arrivals)
  claim every reply: Reply {
    if is_reply(questions, reply) and holds(who, reply) {
      lands_safely(questions, arrivals, from, result, reply)
    }
  }

  var next: Size = from + 1
  while next < questions.size {
    invariant every reply: Reply {
      if is_reply(questions, reply) and holds(who, reply) {
        skips_between(questions, from, next, reply)
          and conditions.is_blank_between(reply, from, next)
      }
    }

    // Without this, the search would find out again for each follow-up that its parent is skipped.
    when = conditions.with_blanks(questions[next].when, from, next)
    if is_possible(questions, when, who) { break }
    next += 1
  }

  arrivals[next] = either(who, copy arrivals[next])
  next
}

// Leaves out each part of a condition that makes no difference to the applicants who meet `known`.
fn shortened(questions: [Question], condition: Condition, known: Condition) -> Condition {
  claim every reply: Reply {
    if is_reply(questions, reply) and holds(known, reply) {
      holds(result, reply) == holds(condition, reply)
    }
  }

  claim every at: Int {
    if looks_before(condition, at) { looks_before(result, at) }
  }

  if not is_possible(questions, condition, known) { return :constant(false) }
  if not is_possible(questions, negated(condition), known) { return :constant(true) }
  match condition {
    :constant(_) | :marked(_, _) | :compared(_, _, _) => condition
    :chosen(group, is_chosen) => :chosen(narrowing.narrowed(questions, group, known), is_chosen)
    :both(left, right) => {
      first = shortened(questions, left, both(copy right, copy known))
      both(first, shortened(questions, right, both(first, copy known)))
    }
    :either(left, right) => {
      first = shortened(questions, left, both(negated(right), copy known))
      either(first, shortened(questions, right, both(negated(first), copy known)))
    }
  }
}

// The opposite of a comparison is true of a skipped question too. That needn't be said where none
// of the applicants who meet `known` has skipped it or left it blank.
fn without_needless_skips(
  questions: [Question],
  condition: Condition,
  known: Condition,
) -> Condition {
  claim every reply: Reply {
    if is_reply(questions, reply) and holds(known, reply) {
      holds(result, reply) == holds(condition, reply)
    }
  }

  claim every at: Int {
    if looks_before(condition, at) { looks_before(result, at) }
  }

  match condition {
    :constant(_) | :marked(_, _) | :chosen(_, _) | :compared(_, _, true) => condition
    :compared(question, wanted, false) => {
      is_skipped: Condition = :compared(question, [ranges.everything], false)
      if is_possible(questions, is_skipped, known) { return condition }
      :compared(question, ranges.complement(wanted), true)
    }
    :both(left, right) => :both(
      without_needless_skips(questions, left, known),
      without_needless_skips(questions, right, known),
    )
    :either(left, right) => :either(
      without_needless_skips(questions, left, known),
      without_needless_skips(questions, right, known),
    )
  }
}
