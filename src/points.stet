// Arranges a condition as the points that a look-back makes, which name boxes as the paper does.
import ./conditions { BoxGroup, Condition, Reply, TickBox, holds, looks_before }
import ./forms { Question, has_distinct_labels, is_reply }
import ./numbering { Number, Series, is_number_of }
import ./ranges { Range, covers }
import ./scales { Scale }

// `boxes` says that some of a question's boxes with these labels are ticked, or else that none is.
// `other_box` and `box_or_nothing` say the same of a one-choice question, by the remaining labels.
// `answer` says that a number or a date is in one of the ranges, or perhaps that it was skipped.
// A mix of "and" and "or" is ambiguous in prose, so anything more becomes a list.
pub type Point =
  | boxes(number: Number, labels: List<Text>, is_ticked: Bool)
  | other_box(number: Number, labels: List<Text>)
  | box_or_nothing(number: Number, labels: List<Text>)
  | answer(number: Number, scale: Scale, wanted: List<Range>, or_skipped: Bool)
  | list(points: List<Point>, needs_all: Bool)

// This many labels are easy to read, even if fewer remain.
const max_short_labels = 4

pub fn Point.compares(self) -> Bool {
  match self {
    :answer(_, _, _, _) => true
    :boxes(_, _, _) | :other_box(_, _) | :box_or_nothing(_, _) => false
    :list(points, _) => points.any(each => each.compares())
  }
}

// What an applicant sees when they look back.
pub spec data Paper { questions: List<Question>, first_part: Size?, reply: Reply }

pub spec fn paper_of(series: Series, reply: Reply) -> Paper {
  Paper { questions: series.questions, first_part: series.first_part, reply }
}

pub spec fn shows_tick(paper: Paper, number: Number, label: Str) -> Bool {
  any box in paper.reply.ticks {
    is_number_of(number, box.question, paper.first_part)
      and paper.questions.get(box.question) is some(question)
      and question.choices().get(box.choice) is some(choice)
      and choice.label == label
  }
}

pub spec fn shows_other_tick(paper: Paper, number: Number, labels: [Text]) -> Bool {
  any box in paper.reply.ticks {
    is_number_of(number, box.question, paper.first_part)
      and paper.questions.get(box.question) is some(question)
      and question.choices().get(box.choice) is some(choice)
      and not labels.has(choice.label)
  }
}

pub spec fn value_at(paper: Paper, number: Number) -> Int? {
  at = try Size.of(number.question - 1 + (number.part else 0))
  if is_number_of(number, at, paper.first_part) { paper.reply.values.get(at) } else { none }
}

pub spec fn is_true(point: Point, paper: Paper) -> Bool {
  match point {
    :boxes(number, labels, is_ticked) =>
      is_ticked == (any label in labels { shows_tick(paper, number, label) })
    :other_box(number, labels) => shows_other_tick(paper, number, labels)
    :box_or_nothing(number, labels) => (any label in labels { shows_tick(paper, number, label) })
      or not shows_other_tick(paper, number, [])
    :answer(number, _, wanted, or_skipped) => if value_at(paper, number) is some(value) {
      covers(wanted, value)
    } else {
      or_skipped
    }
    :list(points, true) => every each in points { is_true(each, paper) }
    :list(points, false) => any each in points { is_true(each, paper) }
  }
}

// Whether the point only names questions that are printed before position `at`.
pub spec fn names_before(point: Point, at: Int, first_part: Size?) -> Bool {
  match point {
    :boxes(number, _, _)
      | :other_box(number, _)
      | :box_or_nothing(number, _)
      | :answer(number, _, _, _) => any earlier in 0..at {
        is_number_of(number, earlier, first_part)
      }
    :list(points, _) => every each in points { names_before(each, at, first_part) }
  }
}

pub spec fn labels_differ(questions: [Question]) -> Bool {
  every question in questions { has_distinct_labels(question.choices()) }
}

pub fn point_of(series: Series, condition: Condition) -> Point {
  // The look-back lets in just the applicants who meet the condition.
  claim if labels_differ(series.questions) {
    every reply: Reply {
      if is_reply(series.questions, reply) {
        is_true(result, paper_of(series, reply)) == holds(condition, reply)
      }
    }
  }

  claim every at: Int {
    if looks_before(condition, at) { names_before(result, at, series.first_part) }
  }

  with_fewer_labels(series, arranged(series, condition))
}

// Where a statement would name most of a one-choice question's boxes, names the rest instead.
fn with_fewer_labels(series: Series, point: Point) -> Point {
  claim every reply: Reply {
    if is_reply(series.questions, reply) {
      is_true(result, paper_of(series, reply)) == is_true(point, paper_of(series, reply))
    }
  }

  claim every at: Int {
    if names_before(point, at, series.first_part) { names_before(result, at, series.first_part) }
  }

  match point {
    :boxes(number, labels, is_ticked) => {
      :one_choice(choices) = series.questions[number.position()].answer else return point
      if labels.size <= max_short_labels or 2 * labels.size <= choices.size { return point }
      rest = choices.map(choice => copy choice.label).filter(label => not labels.has(label))
      if is_ticked { :other_box(number, rest) } else { :box_or_nothing(number, rest) }
    }
    :other_box(_, _) | :box_or_nothing(_, _) | :answer(_, _, _, _) => point
    :list(points, needs_all) =>
      :list(points.map(each => with_fewer_labels(series, each)), needs_all)
  }
}

fn arranged(series: Series, condition: Condition) -> Point {
  claim if labels_differ(series.questions) {
    every reply: Reply {
      if is_reply(series.questions, reply) {
        is_true(result, paper_of(series, reply)) == holds(condition, reply)
      }
    }
  }

  claim every at: Int {
    if looks_before(condition, at) { names_before(result, at, series.first_part) }
  }

  needs_all = condition is :both(_, _)
  var points = List<Point>()
  add_points(edit points, series, condition, needs_all)
  if points is [only] { only } else { :list(points, needs_all) }
}

// One false point settles "all of these", and one true point settles "at least one of these".
spec fn is_settled(points: [Point], needs_all: Bool, paper: Paper) -> Bool {
  any point in points { is_true(point, paper) != needs_all }
}

fn add_points(edit points: List<Point>, series: Series, condition: Condition, needs_all: Bool) {
  claim if labels_differ(series.questions) {
    every reply: Reply {
      if is_reply(series.questions, reply) {
        is_settled(points, needs_all, paper_of(series, reply))
          == (is_settled(old points, needs_all, paper_of(series, reply))
            or holds(condition, reply) != needs_all)
      }
    }
  }

  claim every at: Int {
    if looks_before(condition, at)
        and (every point in old points { names_before(point, at, series.first_part) }) {
      every point in points { names_before(point, at, series.first_part) }
    }
  }

  match condition {
    :constant(_) => panic("a constant condition is never printed")
    :marked(box, is_ticked) => {
      (number, label) = name_of(series, box)

      // "This or that is ticked" and "this and that are blank" each fit in one statement.
      can_merge = is_ticked != needs_all
      if not (can_merge and merge(edit points, number, label, is_ticked)) {
        points.push(:boxes(number, [label], is_ticked))
      }
    }
    :chosen(group, is_chosen) =>
      add_points(edit points, series, spelled_out(series.questions, group, is_chosen), needs_all)
    :compared(at, wanted, is_within) => {
      scale = series.questions[at].scale() else panic("only numbers and dates are compared")
      allowed = if is_within { copy wanted } else { ranges.complement(wanted) }
      add_point(edit points, :answer(series.number(at), scale, allowed, not is_within), needs_all)
    }
    :both(left, right) | :either(left, right) => {
      if (condition is :both(_, _)) != needs_all {
        return add_point(edit points, arranged(series, condition), needs_all)
      }

      add_points(edit points, series, left, needs_all)
      add_points(edit points, series, right, needs_all)
    }
  }
}

// The same condition, with a test for each box.
fn spelled_out(questions: [Question], group: BoxGroup, is_chosen: Bool) -> Condition {
  claim every reply: Reply {
    if is_reply(questions, reply) {
      holds(result, reply) == holds(:chosen(group, is_chosen), reply)
    }
  }

  claim every at: Int {
    if group.question < at { looks_before(result, at) }
  }

  if questions[group.question].answer is not :one_choice(_) { panic("the question takes one box") }

  boxes = conditions.any_ticked(group.question, group.list())
  if is_chosen { boxes } else { conditions.negated(boxes) }
}

// A list has just one statement about each number or date.
fn add_point(edit points: List<Point>, take added: Point, needs_all: Bool) {
  claim every paper: Paper {
    is_settled(points, needs_all, paper)
      == (is_settled(old points, needs_all, paper) or is_true(old added, paper) != needs_all)
  }

  for edit point in points {
    if combined(point, added, needs_all) is some(statement) {
      point = statement
      return
    }
  }

  points.push(added)
}

// One statement for both points, or none unless they're about the same number or date.
fn combined(first: Point, second: Point, needs_all: Bool) -> Point? {
  :answer(number, scale, left, left_if_skipped) = first else return none
  :answer(about, _, right, right_if_skipped) = second else return none
  if about != number { return none }
  if needs_all {
    :answer(number, scale, ranges.intersection(left, right), left_if_skipped and right_if_skipped)
  } else {
    :answer(number, scale, ranges.union(left, right), left_if_skipped or right_if_skipped)
  }
}

fn name_of(series: Series, box: TickBox) -> (Number, Text) {
  claim if labels_differ(series.questions) {
    every reply: Reply {
      shows_tick(paper_of(series, reply), result.0, result.1) == reply.ticks.has(box)
    }
  }

  (series.number(box.question), series.questions[box.question].choices()[box.choice].label)
}

// Adds the label to a point about the same question. Returns false if there's none.
fn merge(edit points: List<Point>, number: Number, label: Str, is_ticked: Bool) -> Bool {
  claim every paper: Paper {
    is_settled(points, not is_ticked, paper)
      == (is_settled(old points, not is_ticked, paper)
        or (result and shows_tick(paper, number, label)))
  }

  for edit point in points {
    :boxes(about, labels, are_ticked) = edit point else continue
    if are_ticked == is_ticked and about == number {
      labels.push_unique(label)
      return true
    }
  }

  false
}
