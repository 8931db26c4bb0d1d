// Decides whether any applicant can meet a condition, by restating it and the form as clauses.
part proofs/search

import ./clauses { Clause, Literal, are_met }
import ./conditions { BoxGroup, Condition, Reply, TickBox, holds }
import ./forms { Question, is_reply }
import ./ranges { Range, highest, lowest }

// Only applicants who meet `among` count.
pub fn is_possible(
  questions: [Question],
  condition: Condition,
  among: Condition = :constant(true),
) -> Bool {
  claim every reply: Reply {
    if is_reply(questions, reply) and holds(among, reply) and holds(condition, reply) { result }
  }

  // A long jump asks this about each question that it passes.
  condition is not :constant(false) and solve(questions, condition, among) is not none
}

// One applicant's reply to some of a form's questions, in order. Their conditions name no others.
pub data Witness { reply: Reply, questions: List<Size> }

// An applicant who meets both `condition` and `among`, if there is one.
pub fn find_witness(questions: [Question], condition: Condition, among: Condition) -> Witness? {
  claim every reply: Reply {
    if is_reply(questions, reply) and holds(among, reply) and holds(condition, reply) {
      result is not none
    }
  }

  (try solve(questions, condition, among)).witness()
}

// Values for a problem's variables that meet its clauses.
data Solution {
  values: List<Bool>,
  ticks: Map<TickBox, Size>,
  floors: Map<Floor, Size>,
  named: Set<Size>,
}

fn Solution.witness(self) -> Witness {
  var reply = Reply {}
  for box, variable in @ticks {
    if @values[variable] { reply.ticks.add(box) }
  }

  for floor, variable in @floors {
    if not @values[variable] { continue }
    edit value = reply.values.get_or_insert(floor.question, lowest)
    value = max(value, floor.low)
  }

  Witness { reply, questions: @named.keys().sorted() }
}

fn solve(questions: [Question], condition: Condition, among: Condition) -> Solution? {
  claim every reply: Reply {
    if is_reply(questions, reply) and holds(among, reply) and holds(condition, reply) {
      result is not none
    }
  }

  var problem = Problem {}
  wanted = problem.literal_of(condition)
  counted = problem.literal_of(among)

  // A question's rules name the earlier ones that it depends on, so the list grows.
  var done: Size = 0
  while done < problem.named.size {
    problem.add_rules(questions, problem.named.key_at(done))
    done += 1
  }

  problem.order_floors()
  problem.clauses.push([wanted])
  problem.clauses.push([counted])

  // Such an applicant's reply gives each variable a value, and those values meet the clauses.
  prove every reply: Reply {
    if is_reply(questions, reply) and holds(among, reply) and holds(condition, reply) {
      admits(problem, reply)
        and are_met(problem.clauses, problem.meanings.map(meaning => holds(meaning, reply)))
    }
  }

  values = try clauses.solve(problem.clauses, problem.variable_count)
  Solution { values, ticks: problem.ticks, floors: problem.floors, named: problem.named }
}

// Each variable stands for a condition.
type Problem {
  clauses: List<Clause> = [],
  variable_count: Size = 0,
  meanings: ProofOnly<List<Condition>> = proof_only([]),
  ticks: Map<TickBox, Size> = Map(),      // The variable that says that each box is ticked.
  any_ticks: Map<AnyTick, Size> = Map(),  // The variable that says that each question has a tick.
  floors: Map<Floor, Size> = Map(),       // The variable that says that each floor is reached.
  named: Set<Size> = Set(),               // The questions that those variables are about.
}
  claim @meanings.size == @variable_count
  claim every box, variable in @ticks { @meanings.get(variable) == Condition.marked(box, true) }
  claim every floor, variable in @floors { @meanings.get(variable) == floor.condition() }
  claim every tick, variable in @any_ticks { @meanings.get(variable) == tick.condition() }

// Says that the question has an answer, and that its value is at least `low`.
data Floor { question: Size, low: Int }

fn Floor.condition(self) -> Condition { :compared(@question, [Range { low: @low }], true) }

// Says that one of the question's `count` boxes is ticked.
data AnyTick { question: Size, count: Size }

fn AnyTick.condition(self) -> Condition {
  :chosen(BoxGroup { question: @question, count: @count, named: [], wants_others: true }, true)
}

// A box is only ticked if its question is asked, and then "Tick one box" gets exactly one tick.
// A number or a date is written just if it's asked for. But an optional question may stay blank.
fn Problem.add_rules(edit self, questions: [Question], at: Size) {
  proved require admits_replies(self, questions)
  claim admits_replies(self, questions) and keeps_meanings(old self, self)

  question = questions[at]
  if question.scale() is not none {
    is_written = @reaches(Floor { question: at, low: lowest })
    is_asked = @literal_of(question.when)
    @clauses.push([is_asked, is_written.opposite()])
    if not question.is_optional { @clauses.push([is_asked.opposite(), is_written]) }
    return
  }

  allows_one = question.answer is :one_choice(_)
  var all_blank = @literal_of(:constant(true))
  for choice in 0..question.choices().size {
    invariant admits_replies(self, questions) and keeps_meanings(old self, self)
    invariant all_blank.variable < @meanings.size and every reply: Reply {
      says(@meanings, all_blank, reply)
        == (every done in 0..choice { not reply.ticks.has(TickBox { question: at, choice: done }) })
    }

    blank = @ticked(TickBox { question: at, choice }).opposite()
    if allows_one { @clauses.push([all_blank, blank]) }
    all_blank = @both(all_blank, blank)
  }

  // Only a group of the other boxes needs this variable, which would slow down every other search.
  if allows_one and conditions.has_room_for_others(question.choices().size) {
    has_tick = @has_tick(AnyTick { question: at, count: question.choices().size })
    @clauses.push([has_tick, all_blank])
    @clauses.push([has_tick.opposite(), all_blank.opposite()])
  }

  asked = @literal_of(question.when)
  @clauses.push([asked, all_blank])
  if allows_one and not question.is_optional {
    @clauses.push([asked.opposite(), all_blank.opposite()])
  }
}

// An answer that reaches one of its question's floors reaches the next one down.
fn Problem.order_floors(edit self) {
  claim only_defines(old self, self)

  floors = @floors.entry_list().sorted_by(each => (each.key.question, each.key.low))
  for at in 1..floors.size {
    (lower, higher) = (floors[at - 1], floors[at])
    if lower.key.question == higher.key.question {
      @clauses.push([
        Literal { variable: higher.value, value: false },
        Literal { variable: lower.value, value: true },
      ])
    }
  }
}

fn Problem.literal_of(edit self, condition: Condition) -> Literal {
  claim means(self, result, condition) and only_defines(old self, self)

  match condition {
    :constant(value) => {
      literal = @add_variable(proof_only(condition))
      @clauses.push([Literal { ..literal, value }])
      literal
    }
    :marked(box, true) => @ticked(box)
    :marked(box, false) => @ticked(box).opposite()
    :chosen(group, true) => @chosen(group)
    :chosen(group, false) => @chosen(group).opposite()
    :compared(question, wanted, true) => @misses(question, wanted).opposite()
    :compared(question, wanted, false) => @misses(question, wanted)
    :both(left, right) => @both(@literal_of(left), @literal_of(right))
    :either(left, right) =>
      @both(@literal_of(left).opposite(), @literal_of(right).opposite()).opposite()
  }
}

fn Problem.ticked(edit self, box: TickBox) -> Literal {
  claim means(self, result, :marked(box, true)) and only_defines(old self, self)

  if @ticks.get(box) is some(variable) { return Literal { variable, value: true } }
  literal = @add_variable(proof_only(Condition.marked(box, true)))
  @ticks[box] = literal.variable
  @named.add(box.question)
  literal
}

// This only adds clauses for the choices that are named, however many others there are.
fn Problem.chosen(edit self, group: BoxGroup) -> Literal {
  claim means(self, result, :chosen(group, true)) and only_defines(old self, self)

  question = group.question
  var avoids_named = if group.wants_others {
    @has_tick(AnyTick { question, count: group.count })
  } else {
    @literal_of(:constant(true))
  }

  for choice in group.named {
    avoids_named = @both(avoids_named, @ticked(TickBox { question, choice }).opposite())
  }

  if group.wants_others { avoids_named } else { avoids_named.opposite() }
}

fn Problem.has_tick(edit self, tick: AnyTick) -> Literal {
  claim means(self, result, tick.condition()) and only_defines(old self, self)

  if @any_ticks.get(tick) is some(variable) { return Literal { variable, value: true } }
  literal = @add_variable(proof_only(tick.condition()))
  @any_ticks[tick] = literal.variable
  @named.add(tick.question)
  literal
}

fn Problem.misses(edit self, question: Size, wanted: [Range]) -> Literal {
  claim result.variable < @meanings.size and only_defines(old self, self)
  claim every reply: Reply {
    says(@meanings, result, reply) == not conditions.has_value_in(reply, question, wanted)
  }

  var misses_all = @add_variable(proof_only(Condition.constant(true)))
  @clauses.push([misses_all])
  for range in wanted {
    var within = @reaches(Floor { question, low: range.low })
    if range.high < highest {
      within = @both(within, @reaches(Floor { question, low: range.high + 1 }).opposite())
    }

    misses_all = @both(misses_all, within.opposite())
  }

  misses_all
}

fn Problem.reaches(edit self, floor: Floor) -> Literal {
  claim means(self, result, floor.condition()) and only_defines(old self, self)

  if @floors.get(floor) is some(variable) { return Literal { variable, value: true } }
  literal = @add_variable(proof_only(floor.condition()))
  @floors[floor] = literal.variable
  @named.add(floor.question)
  literal
}

fn Problem.both(edit self, left: Literal, right: Literal) -> Literal {
  proved require left.variable < @meanings.size and right.variable < @meanings.size
  claim result.variable < @meanings.size and only_defines(old self, self)
  claim every reply: Reply {
    says(@meanings, result, reply)
      == (says(@meanings, left, reply) and says(@meanings, right, reply))
  }

  joined = @add_variable(
    proof_only(Condition.both(meaning_of(@meanings, left), meaning_of(@meanings, right)))
  )
  @clauses.push([joined.opposite(), left])
  @clauses.push([joined.opposite(), right])
  @clauses.push([joined, left.opposite(), right.opposite()])
  joined
}

fn Problem.add_variable(edit self, meaning: ProofOnly<Condition>) -> Literal {
  literal = Literal { variable: @variable_count, value: true }
  @variable_count += 1
  @meanings = proof_only(@meanings + [meaning])
  literal
}
