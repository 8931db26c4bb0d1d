// Puts a look-back into words.
import ./numbering { Place }
import ./points { Point }
import ./ranges { Range }
import ./scales { Scale }

// A sentence at depth 0, and otherwise a point in a list below the last clause that's less deep.
pub data Clause { depth: Int, text: Text }

pub fn look_back(point: Point, otherwise: Place) -> List<Clause> {
  sentence("Look back: answer this question only if", point)
    + [Clause { depth: 0, text: "Otherwise, go to {otherwise}." }]
}

fn sentence(opening: Str, point: Point) -> List<Clause> {
  var clauses = clauses_of(point, 0)
  stop = if clauses.size == 1 { "." } else { "" }
  clauses[0].text = "{opening} {clauses[0].text}{stop}"
  clauses
}

fn clauses_of(point: Point, depth: Int) -> List<Clause> {
  (number, deed) = match point {
    :boxes(number, labels, true) => (number, "ticked {quoted(labels, "or")}")
    :boxes(number, [label], false) => (number, "did not tick “{label}”")
    :boxes(number, labels, false) => (number, "ticked neither {quoted(labels, "nor")}")
    :other_box(number, []) => (number, "ticked a box")
    :other_box(number, labels) => (number, "ticked a box other than {quoted(labels, "or")}")
    :box_or_nothing(number, []) => (number, "ticked nothing")
    :box_or_nothing(number, labels) => (number, "ticked {quoted(labels, "or")} or nothing")
    :answer(number, scale, wanted, or_skipped) =>
      return [Clause { depth, text: about_answer(:question(number), scale, wanted, or_skipped) }]
    :list(below, needs_all) => {
      text = if needs_all { "all of these are true:" } else { "at least one of these is true:" }
      return [Clause { depth, text }] + below.flat_map(each => clauses_of(each, depth + 1))
    }
  }

  [Clause { depth, text: "you {deed} at {Place.question(number)}" }]
}

fn about_answer(question: Place, scale: Scale, wanted: [Range], or_skipped: Bool) -> Text {
  if wanted.is_empty() { return "you skipped {question}" }
  if wanted == [ranges.everything] { return "you answered {question}" }
  described = wanted.map(range => scale.describe(range)).join(", or ")
  "your answer to {question} is {described}{if or_skipped { ", or you skipped it" } else { "" }}"
}

fn quoted(labels: [Text], conjunction: Str) -> Text {
  labels.map(label => "“{label}”").join(" {conjunction} ")
}
