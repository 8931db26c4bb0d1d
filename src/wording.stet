// Puts a look-back into words.
import ./numbering { Number, Place }
import ./points { Point }

// A sentence at depth 0, and otherwise a point in a list below the last clause that's less deep.
pub data Clause { depth: Int, text: Text }

pub fn look_back(point: Point, otherwise: Place) -> List<Clause> {
  sentence("Look back: answer this question only if", point)
    + [Clause { depth: 0, text: "Otherwise, go to {otherwise}." }]
}

fn sentence(opening: Str, point: Point) -> List<Clause> {
  var clauses = clauses_of(point, 0)
  stop = if clauses.size == 1 { "." } else { "" }
  clauses[0].text = "{opening} {clauses[0].text}{stop}"
  clauses
}

fn clauses_of(point: Point, depth: Int) -> List<Clause> {
  match point {
    :boxes(number, labels, is_ticked) => [
      Clause { depth, text: statement(number, labels, is_ticked) },
    ]
    :list(below, needs_all) => {
      text = if needs_all { "all of these are true:" } else { "at least one of these is true:" }
      [Clause { depth, text }] + below.flat_map(each => clauses_of(each, depth + 1))
    }
  }
}

fn statement(number: Number, labels: [Text], is_ticked: Bool) -> Text {
  quoted = labels.map(label => "“{label}”")
  place = Place.question(number)
  if is_ticked { return "you ticked {quoted.join(" or ")} at {place}" }
  if quoted is [label] { return "you did not tick {label} at {place}" }
  "you ticked neither {quoted.join(" nor ")} at {place}"
}
