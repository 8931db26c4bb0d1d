import ./editions { Edition }
import ./staff_guide
import ./testing/column_model { can_divide, even_height }
import ./testing/printed { frame_count, is_tidy, texts }
import ./testing/samples { choice_lines, master_of, states }

const large = Style { paper: :a4, em: 18, gap: 24 }

// A question that has a look-back, and a direction for each of its choices.
fn routed_step(labels: [Text]) -> Step {
  var source = "question a: A?\nanswer: yes or no\nquestion b: B?\nanswer: text\n"
  source += "question c: C?\nhint: A hint.\nwhen: a is yes\nanswer: one choice\n"
  for at, label in labels { source += "choice c{at}: {label} {at}\n" }
  master_of(source + "question d: D?\nwhen: c is c0\nanswer: text").steps[2]
}

test "the block has everything about its question, in reading order" {
  expect texts(block(routed_step(["Red", "Blue"]), large).marks).join(" ")
    == "3 Look back: answer this question only if you ticked “Yes” at question 1. "
      + "Otherwise, go to the end of the form. C? A hint. Tick one box. "
      + "Red 0 Go to question 4 Blue 1 Go to the end of the form"
}

test "every choice is inside the block, and nothing overlaps" (lengths: List<u8>, is_large: Bool) {
  style = if is_large { large } else { Style { paper: :letter, em: 11, gap: 15 } }
  labels =
    lengths.first_items(40).map(length => "Wide ".repeat(length % 16) + "M".repeat(length / 8))
  drawn = block(routed_step(labels + ["Last"]), style)
  expect frame_count(drawn.marks) == labels.size + 1
  expect is_tidy(drawn.marks, style.width(), drawn.height)
}

test "a list that's too long for a page goes into as few columns as it can" {
  (count, columns) = each((20, 1), (21, 2), (50, 3))
  choices = List.filled_by(count, at => "choice c{at}: State {at}\n").join("")
  drawn = block(master_of("question a: Where?\nanswer: many choices\n{choices}").steps[0], large)
  boxes = drawn.marks.filter(mark => mark.shape is :frame(_, _))
  expect boxes.size == count and Set.of(boxes.map(box => box.x)).size == columns
  expect is_tidy(drawn.marks, large.width(), large.page_height())
}

// How tall each label's choice is, when there are that many columns.
fn choice_heights(labels: [Text], columns: Int) -> List<Size> {
  labels.map(label => {
    var pen = Pen(large.font(), (large.width() - 2 * large.em) / columns - large.em)
    draw_choice(edit pen, label, none, none)
    pen.height
  })
}

test "a list fits if any division does, and is divided evenly if that fits" (
  lengths: List<u8>,
  room: u8,
) {
  sizes = lengths.first_items(14) + [0]
  labels = List.filled_by(sizes.size, at => "Wide ".repeat(sizes[at] % 7) + "c{at}")
  step = master_of("question a: A?\nanswer: one choice\n{choice_lines(labels)}").steps[0]
  above = 2 * large.font().line_height()
  drawn = block(step, large, large.page_height() - above - room)
  expect is_tidy(drawn.marks, large.width(), drawn.height)
  expect texts(drawn.marks).join(" ") == "1 A? Tick one box. {labels.join(" ")}"
  expect (drawn.height <= above + room)
    == [1, 2, 3].any(columns => can_divide(choice_heights(labels, columns), columns, room))

  boxes = drawn.marks.filter(mark => mark.shape is :frame(_, _)).map(box => (box.x, box.y))
  expect boxes.is_sorted()
  even =
    [1, 2, 3].find_where(columns => even_height(choice_heights(labels, columns), columns) <= room)
  if even is some(at) {
    expect boxes.chunks_by(box => box.0).map(column => column.size)
      == boxes.chunks(boxes.size.ceil_div(at + 1)).map(column => column.size)
  }
}

test "each written answer has its boxes" {
  (kind, count) =
    each(("text", 1), ("long text", 1), ("number", 1), ("whole number", 1), ("date", 3))
  drawn = block(master_of("question a: A?\nanswer: {kind}").steps[0], large)
  expect frame_count(drawn.marks) == count and is_tidy(drawn.marks, large.width(), drawn.height)
}

test "only a whole number is asked for as one" {
  (kind, words) =
    each(("whole number", "1 A? Hint. Write a whole number."), ("number", "1 A? Hint."))
  drawn = block(master_of("question a: A?\nhint: Hint.\nanswer: {kind}").steps[0], large)
  expect texts(drawn.marks).join(" ") == words
}

test "a very deep point stays on the page, and says its level" {
  var pen = large.pen()
  draw_passage(edit pen, Passage { depth: 90, text: "deep" })
  expect texts(pen.marks) == ["–", "(level 90) deep"] and is_tidy(pen.marks, pen.width, pen.height)
}

test "a state that's wider than its column has a hyphen, and more than one letter below" {
  step = master_of("question a: Where?\nanswer: one choice\n{choice_lines(states)}").steps[0]
  drawn = block(step, large)
  words = texts(drawn.marks).join("/")
  expect words.contains("/Pennsylvan-/ia/") and words.contains("/Massachus-/etts/")
  expect is_tidy(drawn.marks, large.width(), large.page_height())
}

test "a range of amounts that's wider than its column is cut after its dash" {
  bands = choice_lines(List.filled_by(44, at => "Band {at + 2}"))
  master = master_of("question a: Which?\nanswer: one choice\nchoice low: £10,000–£19,999\n{bands}")
  expect texts(block(master.steps[0], large).marks)[3..6] == ["£10,000–", "£19,999", "Band 2"]
}

table Glyph | character: Char | is_letter: Bool {
  wide      | 'W'             | true
  narrow    | 'i'             | true
  accented  | 'é'             | true
  ligature  | 'œ'             | true
  digit     | '7'             | false
  hyphen    | '-'             | false
  times     | '×'             | false
}

test "a label's cut has a hyphen just where it's between two letters" (
  pattern: List<Glyph>,
  length: u8,
  extra_width: u8,
) {
  cycle = pattern + [Glyph.wide]
  glyphs = List.filled_by(1 + length % 60, at => cycle[at % cycle.size])
  characters = glyphs.map(glyph => "{glyph.character}")
  var pen = Pen(large.font(), 120 + Int(extra_width))
  draw_choice(edit pen, characters.join(""), none, none)
  expect is_tidy(pen.marks, pen.width, pen.height)

  lines = texts(pen.marks)
  expect (lines.size == 1) == (pen.font.width(characters.join("")) <= pen.width - 2 * large.em)
  var start = 0
  for at, line in lines {
    // A hyphen is the label's own if the label has one there.
    end = start + line.char_count()
    if line == characters[start..min(end, characters.size)].join("") {
      expect end == glyphs.size or not (glyphs[end - 1].is_letter and glyphs[end].is_letter)
      start = end
    } else {
      expect line == characters[start..end - 1].join("") + "-"
      expect glyphs[end - 2].is_letter and glyphs[end - 1].is_letter
      expect lines[at + 1].char_count() >= 2
      start = end - 1
    }
  }

  expect start == glyphs.size
}

test "no other cut has a hyphen" {
  word = "W".repeat(70)
  steps = master_of("""
    question {word}: {word}
      hint: {word}
      answer: many choices
      choice {word}: {word}
    question b: B?
      when: {word} includes {word}
      answer: text
    """).steps
  guide = staff_guide.notes_block(steps[0], word, staff_guide.page_style(:a4))
  expect not texts(guide.marks + block(steps[1], large).marks).join("").contains("-")
  expect texts(block(steps[0], large).marks).join("").starts_with("1{word}{word}Tick")
}

test "“question” and its number share a line just if they fit on one" (extra_width: u8, at: u16) {
  reference = "question {at}{each("", ".12", ".")}"
  is_direction = each(true, false)
  font = if is_direction { large.font().bold() } else { large.font() }
  width = 90 + Int(extra_width)
  text = "If you leave this question blank, go to {reference} in this entry"
  var pen = Pen(large.font(), width + large.em * (if is_direction { 1 } else { 0 }))
  if is_direction {
    draw_direction(edit pen, text)
  } else {
    draw_passage(edit pen, Passage { depth: 0, text })
  }

  lines = texts(pen.marks)
  expect lines.any(line => line.contains(reference)) == (font.width(reference) <= width)
  expect lines.join(" ") == text and is_tidy(pen.marks, pen.width, pen.height)
}

test "a direction that wraps takes “question” along with its number" {
  between = "born is on or after 1960-10-06 and born is before 2002-01-09"
  step = master_of("""
    question born: When were you born?
      answer: date
    question pension: Which pension?
      when: born is before 1960-10-06
      answer: text
    question school: Which school?
      when: born is on or after 2002-01-09
      answer: text
    question job: Which job?
      when: {between}
      answer: text
    """).steps[0]
  expect texts(block(step, Edition.standard.style(:a4)).marks)
    .join("/")
    .contains(
      "/If your answer is on or after 6 October 1960 but before 9 January 2002, go to/question 4/"
    )
}
