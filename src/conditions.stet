// Conditions on which boxes an applicant has ticked, and which numbers and dates they've written.
import ./ranges { Range, covers }

// One choice of one question, by their positions from 0.
pub data TickBox { question: Size, choice: Size }

// Several of the `count` boxes of a "Tick one box" question, which are tested as one: those that
// are named, or the others.
pub data BoxGroup { question: Size, count: Size, named: List<Size>, wants_others: Bool }
  where every choice in named { choice < count }

// A form file's test of fewer boxes than this is read as a test of each, and not as a group.
pub const min_group_size = 2

// Whether "is not" can leave a group of a question's `count` boxes. It names at least one of them.
pub fn has_room_for_others(count: Size) -> Bool { count - 1 >= min_group_size }

pub fn BoxGroup.has(self, choice: Size) -> Bool { @named.has(choice) != @wants_others }

// All of them, in the question's order.
pub fn BoxGroup.list(self) -> List<Size> {
  List.filled_by(@count, choice => Size(choice)).filter(choice => @has(choice))
}

pub fn BoxGroup.without(self, dropped: [Size]) -> BoxGroup {
  named = if @wants_others {
    @named + dropped
  } else {
    @named.filter(each => not dropped.has(each))
  }

  BoxGroup { ..self, named }
}

// All that an applicant has put on the form that a condition can test.
pub data Reply {
  ticks: Set<TickBox> = Set(),
  values: Map<Size, Int> = Map(),  // Each number and date, by its question's position.
}

pub spec fn Reply.value_of(self, question: Int) -> Int? { @values.get(try Size.of(question)) }

pub spec fn Reply.is_blank_at(self, question: Int) -> Bool {
  @value_of(question) is none and every box in @ticks { box.question != question }
}

// A question that's skipped or left blank has no box ticked, and its answer isn't within any range.
// There's no case for "not": `negated` pushes it down to the tests, so that a condition can always
// be printed without a double negative.
pub type Condition =
  | constant(Bool)
  | marked(box: TickBox, is_ticked: Bool)
  | chosen(group: BoxGroup, is_chosen: Bool)
  | compared(question: Size, wanted: List<Range>, is_within: Bool)
  | both(Condition, Condition)
  | either(Condition, Condition)

pub spec fn holds(condition: Condition, reply: Reply) -> Bool {
  match condition {
    :constant(value) => value
    :marked(box, is_ticked) => reply.ticks.has(box) == is_ticked
    :chosen(group, is_chosen) => has_chosen(reply, group) == is_chosen
    :compared(question, wanted, is_within) => has_value_in(reply, question, wanted) == is_within
    :both(left, right) => holds(left, reply) and holds(right, reply)
    :either(left, right) => holds(left, reply) or holds(right, reply)
  }
}

pub spec fn has_chosen(reply: Reply, group: BoxGroup) -> Bool {
  question = group.question
  is_named = any choice in group.named { reply.ticks.has(TickBox { question, choice }) }
  if not group.wants_others { return is_named }
  not is_named and any choice in 0..group.count { reply.ticks.has(TickBox { question, choice }) }
}

pub spec fn has_value_in(reply: Reply, question: Size, wanted: [Range]) -> Bool {
  reply.values.get(question) is some(value) and covers(wanted, value)
}

// Whether the condition only names questions that come before `position`.
pub spec fn looks_before(condition: Condition, position: Int) -> Bool {
  match condition {
    :constant(_) => true
    :marked(box, _) => box.question < position
    :chosen(group, _) => group.question < position
    :compared(question, _, _) => question < position
    :both(left, right) | :either(left, right) =>
      looks_before(left, position) and looks_before(right, position)
  }
}

proof fn looks_before_any_later(condition: Condition, at: Int, later: Int) {
  require looks_before(condition, at) and at <= later

  about looks_before(condition, at), looks_before(condition, later)
  claim looks_before(condition, later)
}

// `both` and `either` fold constants away, so that none is left inside a larger condition.
pub fn both(take left: Condition, take right: Condition) -> Condition {
  claim every reply: Reply {
    holds(result, reply) == (holds(old left, reply) and holds(old right, reply))
  }

  claim every at: Int {
    if looks_before(old left, at) and looks_before(old right, at) { looks_before(result, at) }
  }

  if left is :constant(value) {
    return if value { right } else { left }
  }

  if right is :constant(value) {
    return if value { left } else { right }
  }

  :both(left, right)
}

pub fn either(take left: Condition, take right: Condition) -> Condition {
  claim every reply: Reply {
    holds(result, reply) == (holds(old left, reply) or holds(old right, reply))
  }

  claim every at: Int {
    if looks_before(old left, at) and looks_before(old right, at) { looks_before(result, at) }
  }

  if left is :constant(value) {
    return if value { left } else { right }
  }

  if right is :constant(value) {
    return if value { right } else { left }
  }

  :either(left, right)
}

// The condition that one of these boxes of the question is ticked, with a test for each.
pub fn any_ticked(question: Size, choices: [Size]) -> Condition {
  claim every reply: Reply {
    holds(result, reply)
      == (any choice in choices { reply.ticks.has(TickBox { question, choice }) })
  }

  claim every at: Int {
    if question < at { looks_before(result, at) }
  }

  var condition = Condition.constant(false)
  for choice in choices {
    condition = either(condition, :marked(TickBox { question, choice }, true))
  }

  condition
}

pub fn negated(condition: Condition) -> Condition {
  claim every reply: Reply { holds(result, reply) == not holds(condition, reply) }
  claim every at: Int { looks_before(result, at) == looks_before(condition, at) }

  match condition {
    :constant(value) => :constant(not value)
    :marked(box, is_ticked) => :marked(box, not is_ticked)
    :chosen(group, is_chosen) => :chosen(group, not is_chosen)
    :compared(question, wanted, is_within) => :compared(question, wanted, not is_within)
    :both(left, right) => :either(negated(left), negated(right))
    :either(left, right) => :both(negated(left), negated(right))
  }
}

pub spec fn is_blank_between(reply: Reply, after: Int, before: Int) -> Bool {
  (every box in reply.ticks { not (after < box.question < before) })
    and (every question, _ in reply.values { not (after < question < before) })
}

// What's left of a condition when nothing is answered strictly between two questions.
pub fn with_blanks(condition: Condition, after: Int, before: Int) -> Condition {
  claim every reply: Reply {
    if is_blank_between(reply, after, before) { holds(result, reply) == holds(condition, reply) }
  }

  match condition {
    :marked(box, is_ticked) if after < box.question < before => :constant(not is_ticked)
    :chosen(group, is_chosen) if after < group.question < before => :constant(not is_chosen)
    :compared(question, _, is_within) if after < question < before => :constant(not is_within)
    :constant(_) | :marked(_, _) | :chosen(_, _) | :compared(_, _, _) => condition
    :both(left, right) => both(with_blanks(left, after, before), with_blanks(right, after, before))
    :either(left, right) =>
      either(with_blanks(left, after, before), with_blanks(right, after, before))
  }
}

// Every range that the condition compares that question's answer with.
pub fn tested_ranges(condition: Condition, at: Size) -> List<Range> {
  match condition {
    :compared(question, wanted, _) if question == at => wanted
    :constant(_) | :marked(_, _) | :chosen(_, _) | :compared(_, _, _) => []
    :both(left, right) | :either(left, right) => tested_ranges(left, at) + tested_ranges(right, at)
  }
}
