// Puts conditions and directions into words.
import ./conditions { Condition, TickBox }
import ./directions { LookBack }
import ./forms { Question }
import ./numbering { Number, Place }

// Questions that are numbered and routed together: either the whole form, or the form as far as a
// repeated question, and then that question's parts from `first_part` on.
pub data Series { questions: [Question], first_part: Size? = none }

pub fn Series.number(self, at: Int) -> Number {
  if @first_part is some(first) and at >= first {
    return Number { question: first, part: at - first + 1 }
  }

  Number { question: at + 1 }
}

pub fn Series.place(self, at: Int) -> Place {
  if at < @questions.size { return :question(@number(at)) }
  if @first_part is none { :end_of_form } else { :end_of_entry }
}

// A sentence at depth 0, and otherwise a point in a list below the last clause that's less deep.
pub data Clause { depth: Int, text: Text }

pub fn Series.look_back(self, look_back: LookBack) -> List<Clause> {
  @sentence("Look back: answer this question only if", look_back.condition)
    + [Clause { depth: 0, text: "Otherwise, go to {@place(look_back.otherwise)}." }]
}

// A mix of "and" and "or" is ambiguous in prose, so anything but one statement becomes a list.
pub fn Series.sentence(self, opening: Str, condition: Condition) -> List<Clause> {
  var clauses = @clauses(condition, 0)
  stop = if clauses.size == 1 { "." } else { "" }
  clauses[0].text = "{opening} {clauses[0].text}{stop}"
  clauses
}

fn Series.clauses(self, condition: Condition, depth: Int) -> List<Clause> {
  needs_all = condition is :both(_, _)
  points = points_of(condition, needs_all)
  if points is [:boxes(boxes, is_ticked)] {
    return [Clause { depth, text: @statement(boxes, is_ticked) }]
  }

  text = if needs_all { "all of these are true:" } else { "at least one of these is true:" }
  var clauses: List<Clause> = [Clause { depth, text }]
  for point in points {
    match point {
      :boxes(boxes, is_ticked) =>
        clauses.push(Clause { depth: depth + 1, text: @statement(boxes, is_ticked) })
      :list(inner) => clauses.append(@clauses(inner, depth + 1))
    }
  }

  clauses
}

// `boxes` are of one question, and either some of them are ticked or none is.
type Point = boxes(List<TickBox>, is_ticked: Bool) | list(Condition)

fn points_of(condition: Condition, needs_all: Bool) -> List<Point> {
  var points = List<Point>()
  add_points(edit points, condition, needs_all)
  points
}

fn add_points(edit points: List<Point>, condition: Condition, needs_all: Bool) {
  match condition {
    :constant(_) => panic("a constant condition is never printed")
    :marked(box, is_ticked) => {
      // "This or that is ticked" and "this and that are blank" each fit in one statement.
      can_merge = is_ticked != needs_all
      if not (can_merge and merge(edit points, box, is_ticked)) {
        points.push(:boxes([box], is_ticked))
      }
    }
    :both(left, right) | :either(left, right) => {
      if (condition is :both(_, _)) != needs_all { return points.push(:list(condition)) }
      add_points(edit points, left, needs_all)
      add_points(edit points, right, needs_all)
    }
  }
}

// Adds the box to a point about the same question. Returns false if there's none.
fn merge(edit points: List<Point>, box: TickBox, is_ticked: Bool) -> Bool {
  for edit point in points {
    :boxes(boxes, are_ticked) = edit point else continue
    if are_ticked == is_ticked and boxes[0].question == box.question {
      _ = boxes.push_unique(box)
      return true
    }
  }

  false
}

fn Series.statement(self, boxes: [TickBox], is_ticked: Bool) -> Text {
  labels = boxes.map(box => "“{@questions[box.question].choices()[box.choice].label}”")
  var place = "{@place(boxes[0].question)}"

  // Every item has a part with this number.
  if @first_part is some(first) and boxes[0].question >= first { place += " in this entry" }
  if is_ticked { return "you ticked {labels.join(" or ")} at {place}" }
  if labels is [label] { return "you did not tick {label} at {place}" }
  "you ticked neither {labels.join(" nor ")} at {place}"
}
