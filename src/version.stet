// A checksum of the questions and directions, by which staff can match a reply to its guide.
import crc
import ./master { Master, Step }
import ./outline

pub fn code(master: Master) -> Text {
  details = master.steps.map(details_of).join("")
  crc.crc32(0, outline.render(master) + details).hex(8).upper_ascii()
}

// What's printed about a question, but can't be told from the outline. The outline does show
// whether it's optional, but leaving that out here would change the codes on forms that are in use.
fn details_of(step: Step) -> Text {
  answer = match step.question.answer {
    :one_choice(_) => "one choice"
    :many_choices(_) => "many choices"
    :written(writing) => "{writing.name}"
    :repeated(repeat) => "room for {repeat.room} of {repeat.item_name}"
  }

  optional = if step.question.is_optional { "optional " } else { "" }
  "{optional}{answer}\n{step.question.hint else ""}\n" + step.parts.map(details_of).join("")
}
