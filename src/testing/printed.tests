// Helpers for looking at what's been drawn.
import ../editions { Edition }
import ../master { Master }
import ../pages { Block }
import ../pdf { Mark }
import ../staff_guide

pub fn texts(marks: [Mark]) -> List<Text> {
  marks.filter_map(mark => if mark.shape is :text(text, _) { copy text } else { none })
}

pub fn words_of(blocks: [Block]) -> Text { blocks.flat_map(block => texts(block.marks)).join(" ") }

pub fn form_words(master: Master, edition: Edition) -> Text {
  words_of(editions.form_blocks(master, edition.style(:a4)))
}

pub fn guide_words(master: Master) -> Text {
  words_of(staff_guide.blocks(master, staff_guide.page_style(:a4)))
}

pub fn frame_count(marks: [Mark]) -> Int { marks.count(mark => mark.shape is :frame(_, _)) }

data Bounds { left: Int, top: Int, right: Int, bottom: Int }

fn bounds(mark: Mark) -> Bounds {
  (width, above, below) = match mark.shape {
    :text(text, font) => (font.width(text), font.size, font.size / 4)
    :solid(width, height) | :frame(width, height) => (width, 0, height)
    :arrow(size) => (size, 0, size)
  }

  Bounds { left: mark.x, top: mark.y - above, right: mark.x + width, bottom: mark.y + below }
}

// Whether every mark is inside the area, and only backgrounds have other marks over them.
pub fn is_tidy(marks: [Mark], width: Int, height: Int) -> Bool {
  for a in marks.map(mark => bounds(mark)) {
    if a.left < 0 or a.top < 0 or a.right > width or a.bottom > height { return false }
  }

  drawn = marks.filter(mark => mark.shape is not :solid(_, _)).map(mark => bounds(mark))
  for at, a in drawn {
    for b in drawn[..at] {
      if a.left < b.right and b.left < a.right and a.top < b.bottom and b.top < a.bottom {
        return false
      }
    }
  }

  true
}
