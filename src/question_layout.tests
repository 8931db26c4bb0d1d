import ./printed { choice_lines, frame_count, is_tidy, master_of, states, texts }

const large = Style { paper: :a4, em: 18, gap: 24 }

// A question that has a look-back, and a direction for each of its choices.
fn routed_entry(labels: [Text]) -> Entry {
  var source = "question a: A?\nanswer: yes or no\nquestion b: B?\nanswer: text\n"
  source += "question c: C?\nhint: A hint.\nwhen: a is yes\nanswer: one choice\n"
  for at, label in labels { source += "choice c{at}: {label} {at}\n" }
  master_of(source + "question d: D?\nwhen: c is c0\nanswer: text").entries[2]
}

test "the block has everything about its question, in reading order" {
  expect texts(block(routed_entry(["Red", "Blue"]), large).marks).join(" ")
    == "3 Look back: answer this question only if you ticked “Yes” at question 1. "
      + "Otherwise, go to the end of the form. C? A hint. Tick one box. "
      + "Red 0 Go to question 4 Blue 1 Go to the end of the form"
}

test "every choice is inside the block, and nothing overlaps" (lengths: List<u8>, is_large: Bool) {
  style = if is_large { large } else { Style { paper: :letter, em: 11, gap: 15 } }
  labels =
    lengths.first_items(40).map(length => "Wide ".repeat(length % 16) + "M".repeat(length / 8))
  drawn = block(routed_entry(labels + ["Last"]), style)
  expect frame_count(drawn.marks) == labels.size + 1
  expect is_tidy(drawn.marks, style.width(), drawn.height)
}

test "a list that's too long for a page goes into as few columns as it can" {
  (count, columns) = each((20, 1), (21, 2), (50, 3))
  choices = List.filled_by(count, at => "choice c{at}: State {at}\n").join("")
  drawn = block(master_of("question a: Where?\nanswer: many choices\n{choices}").entries[0], large)
  boxes = drawn.marks.filter(mark => mark.shape is :frame(_, _))
  expect boxes.size == count and Set.of(boxes.map(box => box.x)).size == columns
  expect is_tidy(drawn.marks, large.width(), large.page_height())
}

test "each written answer has its boxes" {
  (kind, count) = each(("text", 1), ("long text", 1), ("number", 1), ("date", 3))
  drawn = block(master_of("question a: A?\nanswer: {kind}").entries[0], large)
  expect frame_count(drawn.marks) == count and is_tidy(drawn.marks, large.width(), drawn.height)
}

test "a very deep point stays on the page, and says its level" {
  var pen = large.pen()
  draw_clause(edit pen, Clause { depth: 90, text: "deep" })
  expect texts(pen.marks) == ["–", "(level 90) deep"] and is_tidy(pen.marks, pen.width, pen.height)
}

test "a state that's wider than its column has a hyphen, and more than one letter below" {
  entry = master_of("question a: Where?\nanswer: one choice\n{choice_lines(states)}").entries[0]
  drawn = block(entry, large)
  words = texts(drawn.marks).join("/")
  expect words.contains("/Pennsylvan-/ia/") and words.contains("/Massachus-/etts/")
  expect is_tidy(drawn.marks, large.width(), large.page_height())
}
