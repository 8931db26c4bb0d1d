import ./editions { Edition }
import ./forms { Room }

test "no head takes more of a page than the parts leave for it" (
  name_length: u8,
  room: Room,
  edition: Edition,
) {
  repeat = Repeat { item_name: "Child" + " i".repeat(name_length), room, parts: [] }
  style = edition.style(:a4)
  for number in [1, 9, 10, 99, 100, 999].filter(number => number <= room) {
    expect on_form(repeat, number, style).headroom <= most_headroom(repeat, :form, style)
  }

  expect on_sheet(none, style).headroom <= most_headroom(repeat, :sheet, style)
}
