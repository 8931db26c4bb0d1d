// Puts every direction and look-back into words, for all the documents and the outline.
import ./master { Step }
import ./numbering { Place }
import ./points { Point }
import ./ranges { Range }
import ./scales { Scale }

// What's printed beside a choice that leads there.
pub fn go_to(place: Place) -> Text { "Go to {place}" }

pub fn direction_beside(step: Step, choice: Int) -> Text? {
  :beside_choices(places, _) = step.exit else return none
  go_to(try places[choice])
}

// The choice's direction, whether or not the form prints it beside the box.
pub fn direction_for(step: Step, choice: Int) -> Text? {
  :beside_choices(places, for_the_rest) = step.exit else return none
  go_to(try (places[choice] else for_the_rest))
}

pub fn directions_below(step: Step) -> List<Text> {
  claim if step.exit is :by_range(branches) {
    result.size == branches.size + (if step.if_blank is none { 0 } else { 1 })
  }

  claim if step.if_blank is some(place) { result.has(direction_if_blank(place)) }

  var below: List<Text> = match step.exit {
    :below(place) if step.if_blank is not none => ["If you answer this question, go to {place}"]
    :below(place) => ["Now go to {place}"]
    :beside_choices(_, some(place)) => ["If your box has no direction, go to {place}"]
    :by_range(branches) => {
      scale = step.question.scale() else panic("only numbers and dates have ranges")
      branches.map(
        branch => "If your answer is {scale.describe(branch.range)}, go to {branch.place}"
      )
    }
    :carry_on | :beside_choices(_, none) | :after_items(_) => []
  }

  if step.if_blank is some(place) { below.push(direction_if_blank(place)) }
  below
}

pub fn direction_if_blank(place: Place) -> Text {
  "If you leave this question blank, go to {place}"
}

// These lead into, between and out of the items of a repeated question.
pub fn direction_if_no_items(step: Step) -> Text {
  "If you have none to add, go to {step.place_after_items()}"
}

pub fn directions_after_item_on_form(step: Step, is_last: Bool) -> List<Text> {
  if_last = "use a continuation sheet for question {step.number}"
  directions_after_item(is_last, if_last, "go to {step.place_after_items()}")
}

pub fn directions_after_item_on_sheet(step: Step, is_last: Bool) -> List<Text> {
  back = "return to the form and go to {step.place_after_items()}"
  directions_after_item(is_last, "use another sheet", back)
}

fn directions_after_item(is_last: Bool, if_last: Str, if_no_more: Str) -> List<Text> {
  if_more = if is_last { if_last } else { "go to the next entry" }
  ["If you have another to add, {if_more}", "If not, {if_no_more}"]
}

// The outline and the staff guide list the parts just once, and have this in place of those.
pub fn direction_after_all_items(place: Place) -> Text { "After the last entry, go to {place}" }

// One piece of a look-back. At depth 0 it's a sentence, and otherwise it's a point in a list below
// the last passage that's less deep.
pub data Passage { depth: Int, text: Text }

// This is empty if the question has no look-back.
pub fn look_back(step: Step) -> List<Passage> {
  printed = step.look_back else return []
  sentence("Look back: answer this question only if", printed.point)
    + [Passage { depth: 0, text: "Otherwise, go to {printed.otherwise}." }]
}

fn sentence(opening: Str, point: Point) -> List<Passage> {
  var passages = passages_of(point, 0)
  stop = if passages.size == 1 { "." } else { "" }
  passages[0].text = "{opening} {passages[0].text}{stop}"
  passages
}

fn passages_of(point: Point, depth: Int) -> List<Passage> {
  (number, deed) = match point {
    :boxes(number, labels, true) => (number, "ticked {quoted(labels, "or")}")
    :boxes(number, [label], false) => (number, "did not tick “{label}”")
    :boxes(number, labels, false) => (number, "ticked neither {quoted(labels, "nor")}")
    :other_box(number, []) => (number, "ticked a box")
    :other_box(number, labels) => (number, "ticked a box other than {quoted(labels, "or")}")
    :box_or_nothing(number, []) => (number, "ticked nothing")
    :box_or_nothing(number, labels) => (number, "ticked {quoted(labels, "or")} or nothing")
    :answer(number, scale, wanted, or_skipped) =>
      return [Passage { depth, text: about_answer(:question(number), scale, wanted, or_skipped) }]
    :list(below, needs_all) => {
      text = if needs_all { "all of these are true:" } else { "at least one of these is true:" }
      return [Passage { depth, text }] + below.flat_map(each => passages_of(each, depth + 1))
    }
  }

  [Passage { depth, text: "you {deed} at {Place.question(number)}" }]
}

fn about_answer(question: Place, scale: Scale, wanted: [Range], or_skipped: Bool) -> Text {
  if wanted.is_empty() { return "you skipped {question}" }
  if wanted == [ranges.everything] { return "you answered {question}" }
  described = wanted.map(range => scale.describe(range)).join(", or ")
  "your answer to {question} is {described}{if or_skipped { ", or you skipped it" } else { "" }}"
}

fn quoted(labels: [Text], conjunction: Str) -> Text {
  labels.map(label => "“{label}”").join(" {conjunction} ")
}
