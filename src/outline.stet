// Prints a form's questions and directions as plain text, for proofreading.
//
// The version code is a checksum of this text, so any change to it changes the codes in use.
import ./master { Entry, Master }
import ./wording

pub fn render(master: Master) -> Text { "{master.title}\n" + master.entries.map(lines_of).join("") }

fn lines_of(entry: Entry) -> Text {
  var text = ""
  if entry.question.section is some(heading) { text += "\n== {heading} ==\n" }
  text += "\n{entry.number}  {entry.question.printed_prompt()}\n"
  for clause in wording.look_back(entry) {
    bullet = if clause.depth > 0 { "- " } else { "" }
    text += "    {"  ".repeat(clause.depth)}{bullet}{clause.text}\n"
  }

  for at, choice in entry.question.choices() {
    direction = wording.direction_beside(entry, at).map(words => " -> {words}") else ""
    text += "    [ ] {choice.label}{direction}\n"
  }

  for direction in wording.directions_below(entry) { text += "    -> {direction}\n" }
  for asked in entry.parts { text += lines_of(asked) }
  if entry.exit is :after_items(place) {
    text += "\n    -> {wording.direction_after_all_items(place)}\n"
  }

  text
}
