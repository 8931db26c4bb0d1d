// Helpers for looking at what's been drawn.
import ./form_file
import ./master { Master }
import ./pdf { Mark }

pub fn master_of(questions: Str) -> Master { Master(form_file.parse("title: Test\n{questions}")) }

pub fn texts(marks: [Mark]) -> List<Text> {
  marks.filter_map(mark => if mark.shape is :text(text, _) { copy text } else { none })
}

pub fn frame_count(marks: [Mark]) -> Int { marks.count(mark => mark.shape is :frame(_, _)) }

data Bounds { left: Int, top: Int, right: Int, bottom: Int }

fn bounds(mark: Mark) -> Bounds {
  (width, above, below) = match mark.shape {
    :text(text, font) => (font.width(text), font.size, font.size / 4)
    :solid(width, height) | :frame(width, height) => (width, 0, height)
    :arrow(size) => (size, 0, size)
  }

  Bounds { left: mark.x, top: mark.y - above, right: mark.x + width, bottom: mark.y + below }
}

// Whether every mark is inside the area, and only backgrounds have other marks over them.
pub fn is_tidy(marks: [Mark], width: Int, height: Int) -> Bool {
  for a in marks.map(mark => bounds(mark)) {
    if a.left < 0 or a.top < 0 or a.right > width or a.bottom > height { return false }
  }

  drawn = marks.filter(mark => mark.shape is not :solid(_, _)).map(mark => bounds(mark))
  for at, a in drawn {
    for b in drawn[..at] {
      if a.left < b.right and b.left < a.right and a.top < b.bottom and b.top < a.bottom {
        return false
      }
    }
  }

  true
}

pub const states: List<Text> = [
  "Alabama", "Alaska", "Arizona", "Arkansas", "California", "Colorado", "Connecticut", "Delaware",
  "Florida", "Georgia", "Hawaii", "Idaho", "Illinois", "Indiana", "Iowa", "Kansas", "Kentucky",
  "Louisiana", "Maine", "Maryland", "Massachusetts", "Michigan", "Minnesota", "Mississippi",
  "Missouri", "Montana", "Nebraska", "Nevada", "New Hampshire", "New Jersey", "New Mexico",
  "New York", "North Carolina", "North Dakota", "Ohio", "Oklahoma", "Oregon", "Pennsylvania",
  "Rhode Island", "South Carolina", "South Dakota", "Tennessee", "Texas", "Utah", "Vermont",
  "Virginia", "Washington", "West Virginia", "Wisconsin", "Wyoming",
]

// The lines of a form file that offer these choices. The id of "New York" is new_york.
pub fn choice_lines(labels: [Text]) -> Text {
  labels.map(label => "choice {label.lower_ascii().replace(" ", "_")}: {label}").join("\n")
}

// The lines of an outline for these choices, each followed by `direction`.
pub fn box_lines(labels: [Text], direction: Str = "") -> Text {
  labels.map(label => "    [ ] {label}{direction}").join("\n")
}

// The tallest column's height when each column but the last has the same number of items.
pub fn even_height(heights: [Size], columns: Int) -> Int {
  heights.chunks(heights.size.ceil_div(columns)).map(column => column.sum()).max() else 0
}

// Whether any way of dividing the items, in order, among that many columns fits in the room.
pub fn can_divide(heights: [Size], columns: Int, room: Int) -> Bool {
  if columns == 0 { return heights.is_empty() }
  for size in 0..=heights.size {
    if heights[..size].sum() <= room and can_divide(heights[size..], columns - 1, room) {
      return true
    }
  }

  false
}
