// Prints a form's questions and directions as plain text, for proofreading.
//
// The version code is a checksum of this text, so any change to it changes the codes in use.
import ./master { Master, Step }
import ./wording

pub fn render(master: Master) -> Text { "{master.title}\n" + master.steps.map(lines_of).join("") }

fn lines_of(step: Step) -> Text {
  var text = ""
  if step.question.section is some(heading) { text += "\n== {heading} ==\n" }
  text += "\n{step.number}  {step.question.printed_prompt()}\n"
  for passage in wording.look_back(step) {
    bullet = if passage.depth > 0 { "- " } else { "" }
    text += "    {"  ".repeat(passage.depth)}{bullet}{passage.text}\n"
  }

  for at, choice in step.question.choices() {
    direction = wording.direction_beside(step, at).map(words => " -> {words}") else ""
    text += "    [ ] {choice.label}{direction}\n"
  }

  for direction in wording.directions_below(step) { text += "    -> {direction}\n" }
  for asked in step.parts { text += lines_of(asked) }
  if step.exit is :after_items(place) {
    text += "\n    -> {wording.direction_after_all_items(place)}\n"
  }

  text
}
