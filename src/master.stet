// The master copy: a form with its numbers and its directions. Every document is set from the one
// master, and none numbers or routes anything itself.
part proofs/master

import ./conditions { Condition, Reply, TickBox }
import ./directions { Directions, beside_tick, destination, follow, goes_forward }
import ./filling_in {
  Heading, end_of, fill_in, has_faithful_parts, heading_beside_tick, heading_from, is_faithful,
}
import ./forms { Form, Question, is_reply, is_well_formed }
import ./numbering { Number, Place, Series, is_number_of }
import ./points { Point, paper_of }
import ./ranges { Range }

// Only `Master.new` makes one, so its claims cover every document.
pub type Master {
  pub readonly title: Text,
  pub readonly introduction: List<Text>,
  pub readonly steps: List<Step>,
  pub readonly closing: List<Text>,
}

// A question or a part as it is on paper, with its number and its directions.
pub data Step {
  number: Number,
  question: Question,
  look_back: LookBack?,
  exit: Exit,
  if_blank: Place?,  // Those who leave the question blank go here, and ignore `exit`.
  parts: List<Step>,
}

// "Answer this question only if `point`. Otherwise, go to `otherwise`."
pub data LookBack { point: Point, otherwise: Place }

// What an applicant is told once they've answered. `for_the_rest` is printed below the choices, for
// those that have no place beside them.
pub type Exit =
  | carry_on
  | below(Place)
  | beside_choices(places: List<Place?>, for_the_rest: Place?)
  | by_range(List<Branch>)
  | after_items(Place)

// "If your answer is in `range`, go to `place`."
pub data Branch { range: Range, place: Place }

// A longer list has its commonest direction once, to save room.
const max_fully_directed_choices = 12

pub fn Master.new(take form: Form) -> Master {
  proved require is_well_formed(form.questions)

  // The form is numbered and routed correctly, and so is an item of each repeated question.
  claim is_faithful(result.steps, (old form).questions, none, :constant(true))
  claim every at, step in result.steps { has_faithful_parts(step.parts, (old form).questions, at) }

  steps = steps_of(Series { questions: form.questions }, :constant(true))
  Master { title: form.title, introduction: form.introduction, steps, closing: form.closing }
}

// The applicants who meet `starters` begin at the first step.
fn steps_of(series: Series, starters: Condition) -> List<Step> {
  proved require is_well_formed(series.questions)
  claim is_faithful(result, series.questions, series.first_part, starters)
  claim every offset, step in result {
    has_faithful_parts(step.parts, series.questions, (series.first_part else 0) + offset)
  }

  first = series.first_part else 0
  plan = directions.plan(series.questions, first, starters)
  var steps = List<Step>()
  for offset, planned in plan {
    invariant steps.size == offset
    invariant every reply: Reply {
      if is_reply(series.questions, reply) { keeps_to_plan(steps, plan[..offset], series, reply) }
    }

    at = first + offset
    steps.push(Step {
      number: series.number(at),
      question: series.questions[at],
      look_back: planned.look_back.map(look_back => look_back_of(series, look_back)),
      exit: exit_of(series, at, planned.onward),
      if_blank: planned.if_blank.map(next => series.place(next)),
      parts: parts_of(series.questions, at),
    })
  }

  steps
}

fn parts_of(questions: [Question], at: Size) -> List<Step> {
  proved require is_well_formed(questions)
  claim has_faithful_parts(result, questions, at)

  :repeated(repeat) = questions[at].answer else return []
  series = questions[..at + 1] + repeat.parts
  steps_of(Series { questions: series, first_part: at + 1 }, questions[at].when)
}

fn look_back_of(series: Series, planned: directions.LookBack) -> LookBack {
  LookBack {
    point: points.point_of(series, planned.condition),
    otherwise: series.place(planned.otherwise),
  }
}

fn exit_of(series: Series, at: Int, onward: directions.Onward) -> Exit {
  proved require goes_forward(Directions { look_back: none, onward }, at, series.questions.size)

  // A direction is only left out where carrying on leads to the same place.
  claim every reply: Reply {
    leads_to(heading_from(result, at, reply), destination(onward, at, reply), at + 1, series)
  } by {
    if result is :beside_choices(places, for_the_rest) and onward is :by_choice(nexts) {
      same_tick_is_found(places, for_the_rest, nexts, at, series, reply)
    }
  }

  match onward {
    :go_to(next) if series.questions[at].answer is :repeated(_) => :after_items(series.place(next))
    :go_to(next) if next == at + 1 => :carry_on
    :go_to(next) => :below(series.place(next))
    :by_choice(nexts) => {
      common = shared_destination(nexts)
      places = nexts.map(next => if next == common { none } else { series.place(next) })
      :beside_choices(places, common.map(next => series.place(next)))
    }
    :by_range(branches) => :by_range(branches.map(branch => Branch {
      range: branch.range,
      place: series.place(branch.next),
    }))
  }
}

// Where most of a long list's choices lead, or in a tie the earliest such place.
fn shared_destination(nexts: [Size]) -> Size? {
  if nexts.size <= max_fully_directed_choices { return none }
  nexts.min_by(next => (-nexts.count(other => other == next), next))
}

pub fn Step.place_after_items(self) -> Place {
  :after_items(place) = @exit else panic("only a repeated question has items")
  place
}

// Whether any question or part is one that's wanted.
pub fn Master.has_question(self, is_wanted: fn(Question) -> Bool) -> Bool {
  @steps.any(step => is_wanted(step.question) or step.parts.any(asked => is_wanted(asked.question)))
}

pub fn Step.has_look_back(self) -> Bool {
  @look_back is not none or @parts.any(step => step.has_look_back())
}

pub fn Step.looks_back_at_a_value(self) -> Bool {
  (@look_back is some(look_back) and look_back.point.compares())
    or @parts.any(step => step.looks_back_at_a_value())
}

// Whether "skipped" in a look-back may cover a blank, which applicants and staff then have to know.
pub fn Master.counts_blanks_as_skipped(self) -> Bool {
  @steps.any(step => step.looks_back_at_a_value())
    and @has_question(question => question.is_optional and question.scale() is not none)
}
