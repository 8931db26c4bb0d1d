import ./form_file
import ./testing/printed { guide_words, is_tidy, texts, words_of }
import ./testing/samples {
  asked_when, bus_pass, choice_lines, housing, master_of, residence, states,
}

fn first_lines(printed: [List<Mark>]) -> List<Text> { printed.map(page => copy texts(page)[0]) }

test "the housing example's pages say which child they carry on with" {
  master = Master(form_file.parse(housing))
  expect first_lines(form_pages(master, Edition.standard.style(:a4)))[2] == "Child 2, continued"
  expect first_lines(sheet_pages(master, Edition.large_print.style(:a4)))[1] == "Child, continued"
}

test "page 2 of the housing example's large-print sheet has boxes for the name and the child" {
  page = sheet_pages(Master(form_file.parse(housing)), Edition.large_print.style(:a4))[1]
  expect texts(page)[..3] == ["Child, continued", "Your name", "Child number"]
  expect count_boxes(page, "Your name") == 1 and count_boxes(page, "Child number") == 1
}

// A page says that it continues an entry if, and only if, that entry has begun and not ended.
fn check_running_heads(printed: [List<Mark>], name: Str, is_numbered: Bool, paper: PaperSize) {
  var begun = 0, ended = 0
  for page in printed {
    words = texts(page).join(" ")
    head_count = words.count(", continued")
    expect head_count == begun - ended
    if begun > ended {
      expect words.starts_with(if is_numbered { "{name} {begun}, " } else { "{name}, " })
      expect page[1..].all(mark => mark.y >= page[0].y)
    }

    expect is_tidy(page, paper.width, paper.height)

    // A sheet's running head names the item twice, since it also asks for its number.
    begun += words.count(name) - head_count * (if is_numbered { 1 } else { 2 })
    ended += words.count("End of this entry")
  }

  expect begun == ended and begun > 0
}

type ChoiceCount = Int where 1 <= it <= 42

// A repeated question whose parts have these numbers of choices.
fn list_of(name: Str, counts: [ChoiceCount], hint: Str = "") -> Text {
  var source = "question all: Who?\n{hint}answer: repeated\nitem: {name}\nroom: 2\n"
  for at, count in counts {
    source += "part p{at}: Where?\nanswer: many choices\n"
    for choice in 0..count { source += "choice c{choice}: Town {choice}\n" }
  }

  source
}

// Lists of about 20 and 40 only just fit a large-print page, and a long name takes several lines.
test "every page of an entry says which entry it's in" (
  first: ChoiceCount,
  others: List<ChoiceCount>,
  name_length: u8,
  edition: Edition,
  paper: PaperSize,
) {
  name = "Child" + " or ward".repeat(name_length % 16)
  master = master_of(list_of(name, [first] + others.first_items(2)))
  check_running_heads(form_pages(master, edition.style(paper)), name, true, paper)
  check_running_heads(sheet_pages(master, edition.style(paper)), name, false, paper)
}

// How many boxes to write in come straight after this label.
fn count_boxes(marks: [Mark], label: Str) -> Int {
  var count = 0, words = ""
  for mark in marks {
    if mark.shape is :text(text, _) { words += " {text}" }
    if mark.shape is :frame(_, _) {
      if words.ends_with(label) { count += 1 }
      words = ""
    }
  }

  count
}

fn check_owners(sheet: [List<Mark>], name: Str, paper: PaperSize) {
  for page in sheet {
    expect count_boxes(page, "Your name") == 1
    expect is_tidy(page, paper.width, paper.height)

    // Each of these is all that the page has of one entry. The last may have none.
    entries = page.split_where(mark => mark.shape is :text("End of this entry", _))
    for at, marks in entries {
      if at < entries.size - 1 or texts(marks).has("Where?") {
        expect count_boxes(marks, "{name} number") == 1
      }
    }
  }
}

type HintLines = Int where 0 <= it <= 21

// A long hint pushes the first entry off the first page, and then the instructions too.
test "every page of a sheet has a box for whose it is, and one for each entry that's on it" (
  first: ChoiceCount,
  others: List<ChoiceCount>,
  name_length: u8,
  hint_lines: HintLines,
  edition: Edition,
  paper: PaperSize,
) {
  name = "Child" + " or ward".repeat(name_length % 16)
  hint = "hint: Say.{" {"W".repeat(20)}".repeat(hint_lines)}\n"
  master = master_of(list_of(name, [first] + others.first_items(2), hint))
  check_owners(sheet_pages(master, edition.style(paper)), name, paper)
}

test "a sheet whose instructions need a page of their own has a name on each page" {
  hint = "hint:{" {"W".repeat(20)}".repeat(each(18..=22))}\n"
  master = master_of(list_of("Child", [2], hint))
  check_owners(sheet_pages(master, Edition.large_print.style(:letter)), "Child", :letter)
}

fn with_towns(count: Size) -> Master {
  choices = List.filled_by(count, at => "choice c{at}: T{at}\n").join("")
  parts = "part name: Name?\nanswer: text\npart town: Where?\nanswer: one choice\n{choices}"
  master_of("question all: Who?\nanswer: repeated\nitem: Child\n{parts}")
}

test "a running head of one line leaves a part the whole page of the form" {
  master = with_towns(60)
  style = Edition.large_print.style(:a4)
  tall = question_layout.block(master.steps[0].parts[1], style)
  expect style.page_height() - tall.height < style.font().line_height()

  // The second of these pages has just the entry's ending.
  expect first_lines(form_pages(master, style)).count(line => line == "Child 1, continued") == 2
}

test "a part on a sheet has all of the page that the boxes leave" {
  style = Edition.large_print.style(:a4)
  expect first_lines(sheet_pages(with_towns(54), style)).count(line => line == "Child, continued")
    == 2
  expect sheet_pages(with_towns(55), style) fails pages.TooTall { line: 7 }
}

// A form with every kind of direction, and look-backs at a box and at a date.
fn with_every_direction(label: Str) -> Master {
  master_of("""
    question home: Home?
      optional: yes
      answer: one choice
      choice flat: {label}
      choice boat: Boat
    question born: Born?
      when: home is flat
      answer: date
    question cars: Cars?
      when: born is after 1960-10-06 and born is before 2002-01-09
      answer: repeated
      item: Car
      part red: Red?
        answer: yes or no
      part make: Make?
        answer: text
      part why: Why?
        when: red is yes or born is 1999-09-09
        answer: text
      part age: Age?
        answer: text
    question rent: Rent?
      when: home is boat
      answer: text
    question floor: Floor?
      when: home is flat and not (born is 1970-01-01)
      answer: text
    question sign: Sign.
      answer: text
    """)
}

// Between them, the sizes of type end a line at each place in a sentence.
test "no document parts “question” from its number" (label_length: u8, paper: PaperSize) {
  master = with_every_direction("Flat" + " i".repeat(label_length % 64))
  for em in 8..=32 {
    style = Style { paper, em, gap: 10 }
    blocks = editions.form_blocks(master, style) + staff_guide.blocks(master, style)
    lines = blocks.flat_map(block => texts(block.marks))
    for at in 1..lines.size {
      // With a line to itself, "question" is in a column that's too narrow for its number too.
      expect not (lines[at - 1].ends_with(" question") and lines[at][0].is_digit())
    }
  }
}

test "the directions are below the box in each edition, and are in the guide" {
  step = master_of(bus_pass).steps[0]
  young = "If your answer is at most 17, go to question 2"
  older = "If your answer is at least 18, go to the end of the form"
  style = each(Edition.all).style(:a4)
  drawn = question_layout.block(step, style)
  expect texts(drawn.marks).join(" ") == "1 How old are you? Write a whole number. {young} {older}"
  expect is_tidy(drawn.marks, style.width(), drawn.height)

  box = drawn.marks.find_where(mark => mark.shape is :frame(_, _)) else panic("there's no box")
  expect texts(drawn.marks[box..].filter(mark => mark.y > drawn.marks[box].y)).join(" ")
    == "{young} {older}"

  notes = staff_guide.notes_block(step, "age", staff_guide.page_style(:a4))
  expect texts(notes.marks).join(" ").ends_with("Next {young} Next {older}")
}

test "each document marks just the optional questions" {
  master = master_of("""
    question children: Who will come?
      optional: yes
      answer: repeated
      item: Child
      room: 2
      part name: Name?
        answer: text
      part nickname: Nickname?
        optional: yes
        answer: text
    """)
  step = master.steps[0]
  :repeated(repeat) = step.question.answer else panic("it's repeated")
  style = each(Edition.all).style(:a4)
  form = words_of(editions.form_blocks(master, style))
  sheet = words_of(repeats.continuation_sheet(master.title, step, repeat, style))
  for words in [form, sheet, guide_words(master)] {
    expect words.contains("Who will come? (optional)")
    expect words.count("Nickname? (optional)") == words.count("Nickname?") > 0
    expect not words.contains("Name? (optional)")
  }
}

test "a long list with one follow-up question fits" {
  master = master_of(residence(states[..each(23, 30)]))
  expect make_all(master, each(PaperSize.all)).size == 3
}

test "a list fits if a longer one does" {
  (count, paper) = each((48, PaperSize.a4), (45, PaperSize.letter))
  master = master_of("""
    question state: Which state do you live in?
    answer: one choice
    {choice_lines(states[..count])}
    question address: What is your address?
    answer: long text
    """)
  expect make_all(master, paper).map(document => document.page_count)
    == [2, 3, if paper is :a4 { 3 } else { 1 }]
}

test "a list that's still too long is refused" {
  master = master_of(residence(states[..2] + List.filled_by(198, at => "Office {at}")))
  message = "this doesn't fit on one standard page, so shorten it or split it"
  expect make_all(master, :a4) fails Mistake { line: 2, message }
}

test "a question with more directions than a page holds is refused" {
  years = List.filled_by(20, year => asked_when("y{year}", "age is {20 + year}")).join("")
  expect make_all(master_of("{bus_pass}\n{years}"), each(PaperSize.all)) fails Mistake {
    line: 2,
    ..,
  }
}

// The questions that a look-back tests, one for everybody, and then the one that looks back.
fn looking_back(tested: Str, alternatives: [Text]) -> Master {
  master_of("""
    {tested}
    question name: What is your name?
    answer: text
    question help: Do you want help?
    when: {alternatives.join(" or ")}
    answer: yes or no
    """)
}

fn means_test(sizes: Size) -> Master {
  looking_back(
    "question size: Size?\nanswer: whole number\nquestion income: Income?\nanswer: number",
    List.filled_by(sizes, at => "(size is {at + 1} and income is at most {14000 + 5000 * at})"),
  )
}

fn yes_to_any(count: Size) -> Master {
  looking_back(
    List.filled_by(count, at => "question q{at}: Is it so?\nanswer: yes or no").join("\n"),
    List.filled_by(count, at => "q{at} is yes"),
  )
}

test "a look-back can be just as long as README.md says" {
  (paper, sizes, count) = each((PaperSize.a4, 7, 22), (PaperSize.letter, 6, 20))
  expect make_all(means_test(sizes), paper) succeeds
  expect make_all(means_test(sizes + 1), paper) fails Mistake { .. }
  expect make_all(yes_to_any(count), paper) succeeds
  expect make_all(yes_to_any(count + 1), paper) fails Mistake { .. }
}
