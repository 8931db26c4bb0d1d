// Draws what says whose a page is, and which item it carries on with, since pages may come apart.
import ./forms { Repeat }
import ./layout { Pen, Style }
import ./pages { RunningHead }
import ./question_layout

// Whether an item is on the form itself, or on a continuation sheet.
pub type PageKind = form | sheet

// The greatest headroom of any head that a page of these items can have. On the form that's the
// last item's, whose number is the widest.
pub fn most_headroom(repeat: Repeat, kind: PageKind, style: Style) -> Size {
  match kind {
    :form => on_form(repeat, repeat.room, style).headroom
    :sheet => on_sheet(repeat.item_name, style).headroom
  }
}

// Heads a page of the form that starts partway through the item with this number.
pub fn on_form(repeat: Repeat, number: Int, style: Style) -> RunningHead {
  var pen = style.pen()
  draw_continued(edit pen, numbered_name(repeat, number))
  pen.finish_head()
}

// Heads any page of a sheet but the first. If it starts partway through an item, `continued` is
// that item's name.
pub fn on_sheet(continued: Str?, style: Style) -> RunningHead {
  var pen = style.pen()
  if continued is some(item_name) { draw_continued(edit pen, item_name) }

  // Nobody is asked to write in the top margin.
  pen.skip(max(pages.head_rise - pen.height, 0))
  draw_name_box(edit pen, :beside_label)
  pen.skip(style.em / 3)
  if continued is some(item_name) {
    draw_number_box(edit pen, item_name)
    pen.skip(style.em / 3)
  }

  pen.finish_head()
}

pub fn numbered_name(repeat: Repeat, number: Int) -> Text { "{repeat.item_name} {number}" }

fn draw_continued(edit pen: Pen, name: Str) {
  pen.write("{name}, continued", pen.font.bold())
  pen.skip(pen.font.size / 3)
}

// A box below its label looks like a question's. One beside it takes less of the page.
pub type NameBox = below_label | beside_label

pub fn draw_name_box(edit pen: Pen, name_box: NameBox) {
  label = "Your name"
  font = pen.font.bold()
  match name_box {
    :below_label => {
      pen.write(label, font)
      question_layout.draw_writing_space(edit pen, :text)
    }
    :beside_label => draw_box(edit pen, label, pen.width - font.width(label) - font.size)
  }
}

// Sheets may be photocopied, so the applicant writes in each item's number.
pub fn draw_number_box(edit pen: Pen, item_name: Str) {
  draw_box(edit pen, "{item_name} number", 4 * pen.font.size)
}

// A box for one line of handwriting, with its label on the left.
fn draw_box(edit pen: Pen, text: Str, width: Int) {
  font = pen.font.bold()
  em = font.size
  var label = pen.narrower(width + em)
  if font.width(text) <= label.width { label.skip(em / 3) }
  label.write(text, font)
  box_x = min(font.width(text), label.width) + em
  pen.place([
    (0, label),
    (box_x, pen.figure(:solid(width, 2 * em), :white)),
    (box_x, pen.figure(:frame(width, 2 * em))),
  ])
}
