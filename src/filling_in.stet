// What it means to fill in a master copy's steps, going by their printed numbers and directions.
import ./conditions { Condition, Reply, TickBox, holds }
import ./directions { asked_online }
import ./forms { Question, is_reply }
import ./master { Exit, Step }
import ./numbering { Place, is_number_of }
import ./points { Paper, is_true, names_before }

// Where an applicant is going. With no direction, that's whatever is printed next.
pub spec type Heading = next | to(Place) | lost

pub spec data Progress { answered: List<Int>, heading: Heading }

// Reads the steps from front to back, passing over them until the one that's being looked for.
pub spec fn fill_in(steps: [Step], paper: Paper) -> Progress {
  step = steps.last() else return Progress { answered: [], heading: :next }
  progress = fill_in(steps[..steps.size - 1], paper)
  if not stops_at(progress.heading, :question(step.number)) { return progress }
  if step.look_back is some(look_back) and not is_true(look_back.point, paper) {
    return Progress { answered: progress.answered, heading: :to(look_back.otherwise) }
  }

  at = (paper.first_part else 0) + steps.size - 1
  Progress { answered: progress.answered + [at], heading: heading_after(step, at, paper.reply) }
}

pub spec fn heading_after(step: Step, question: Int, reply: Reply) -> Heading {
  if step.if_blank is some(place) and reply.is_blank_at(question) { return :to(place) }
  heading_from(step.exit, question, reply)
}

pub spec fn stops_at(heading: Heading, place: Place) -> Bool {
  heading is :next or (heading is :to(wanted) and wanted == place)
}

pub spec fn heading_from(exit: Exit, question: Int, reply: Reply) -> Heading {
  match exit {
    :carry_on => :next
    :below(place) | :after_items(place) => :to(place)
    :beside_choices(places, for_the_rest) =>
      heading_beside_tick(places, for_the_rest, question, reply)
    :by_range(branches) => {
      value = reply.value_of(question) else return :lost
      branch = branches.first_where(each => each.range.has(value)) else return :lost
      :to(branch.place)
    }
  }
}

// A box with no direction of its own has the one for the rest.
pub spec fn heading_beside_tick(
  places: [Place?],
  for_the_rest: Place?,
  question: Int,
  reply: Reply,
) -> Heading {
  last = places.last() else return :lost
  choice = places.size - 1
  is_ticked = any box in reply.ticks { box.question == question and box.choice == choice }
  if not is_ticked {
    return heading_beside_tick(places[..choice], for_the_rest, question, reply)
  }

  if (last else for_the_rest) is some(place) { :to(place) } else { :next }
}

pub spec fn end_of(first_part: Size?) -> Place {
  if first_part is none { :end_of_form } else { :end_of_entry }
}

pub spec fn is_faithful(
  steps: [Step],
  questions: [Question],
  first_part: Size?,
  starters: Condition,
) -> Bool {
  is_numbered(steps, questions, first_part)
    and asks_as_online(steps, questions, first_part, starters)
    and only_jumps_forward(steps, first_part)
    and only_looks_behind(steps, first_part)
    and (every step in steps { has_one_direction(step.exit) })
}

// Within an item, the parts follow the repeated question, and everyone who's asked it begins them.
pub spec fn has_faithful_parts(parts: [Step], questions: [Question], at: Int) -> Bool {
  question = questions.get(at) else return false
  :repeated(repeat) = question.answer else return parts.size == 0
  first_part = Size.of(at + 1) else return false
  is_faithful(parts, questions[..first_part] + repeat.parts, first_part, question.when)
}

// There's one step for each question from `first_part` on, in order and with its number.
pub spec fn is_numbered(steps: [Step], questions: [Question], first_part: Size?) -> Bool {
  first = first_part else 0
  first + steps.size == questions.size and every at, step in steps {
    step.question == questions[first + at] and is_number_of(step.number, first + at, first_part)
  }
}

// Everyone who meets `starters` answers just what the online form would ask, and gets to the end.
pub spec fn asks_as_online(
  steps: [Step],
  questions: [Question],
  first_part: Size?,
  starters: Condition,
) -> Bool {
  every reply: Reply {
    if is_reply(questions, reply) and holds(starters, reply) {
      done = fill_in(steps, Paper { questions, first_part, reply })
      done.answered == asked_online(questions, first_part else 0, questions.size, reply)
        and stops_at(done.heading, end_of(first_part))
    }
  }
}

// Even somebody who makes a mistake is only sent to a step further on, or to the end.
pub spec fn only_jumps_forward(steps: [Step], first_part: Size?) -> Bool {
  first = first_part else 0
  every at, step in steps {
    every place in places_named(step) {
      is_ahead(place, first + at, first + steps.size, first_part)
    }
  }
}

pub spec fn places_named(step: Step) -> [Place] {
  (if step.look_back is some(look_back) { [look_back.otherwise] } else { [] })
    + exits(step.exit)
    + (if step.if_blank is some(place) { [place] } else { [] })
}

pub spec fn exits(exit: Exit) -> [Place] {
  match exit {
    :carry_on => []
    :below(place) | :after_items(place) => [place]
    :beside_choices(places, for_the_rest) => (places + [for_the_rest]).filter_map(place => place)
    :by_range(branches) => branches.map(branch => branch.place)
  }
}

pub spec fn is_ahead(place: Place, at: Int, end: Int, first_part: Size?) -> Bool {
  :question(number) = place else return place == end_of(first_part)
  any later in at + 1..end { is_number_of(number, later, first_part) }
}

// Nobody has to look back at a question that's still ahead.
pub spec fn only_looks_behind(steps: [Step], first_part: Size?) -> Bool {
  first = first_part else 0
  every at, step in steps {
    if step.look_back is some(look_back) { names_before(look_back.point, first + at, first_part) }
  }
}

// Whatever number or date is written, exactly one of the directions below it applies.
pub spec fn has_one_direction(exit: Exit) -> Bool {
  :by_range(branches) = exit else return true
  every value: Int { branches.count(branch => branch.range.has(value)) == 1 }
}
