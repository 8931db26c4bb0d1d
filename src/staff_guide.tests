import ./line_breaks
import ./outline
import ./testing/column_model { can_divide }
import ./testing/printed { guide_words, is_tidy, texts, words_of }
import ./testing/samples { master_of }

const cars = """
  question drives: Do you drive?
    answer: yes or no
  question born: Born?
    answer: date
  question cars: Cars?
    when: drives is yes
    answer: repeated
    item: Car
    part red: Red?
      answer: yes or no
    part why: Why?
      when: red is yes
      answer: text
  """

test "the guide gives each question's field, codes and directions" {
  style = page_style(:a4)
  guide = blocks(master_of(cars), style)
  expect guide.all(block => is_tidy(block.marks, style.width(), block.height))

  text = words_of(guide)
  expect text.contains("Question 1: Do you drive? Field drives Type in The code of the one box")
  expect text.contains("“Yes” = yes “No” = no Question 2: Born? Field born Type in The date")
  expect text.contains(
    "Cars? Look back: answer this question only if you ticked “Yes” at question 1"
  )
  expect text.contains("Next After the last entry, go to the end of the form")
  expect text.contains("Question 3.1: Red? Field cars[].red")
  expect text.contains(
    "“Yes” = yes (Go to question 3.2 in this entry) “No” = no (Go to the end of this entry)"
  )
}

test "the guide asks for a whole number" {
  step = master_of("question age: Age?\nanswer: whole number").steps[0]
  expect texts(notes_block(step, "age", page_style(:a4)).marks).join(" ")
    == "Question 1: Age? Field age Type in A whole number, without a unit or a currency sign"
}

test "a long list of codes stays on one page with its question" {
  choices = List.filled_by(60, at => "choice c{at}: Town {at}\n").join("")
  style = page_style(:letter)
  master = master_of("question town: Where?\nanswer: one choice\n{choices}")
  sheets = style.print(blocks(master, style), "").map(page => texts(page))
  expect sheets.any(page => page.has("Question 1: Where?") and page.has("“Town 59” = c59"))
}

fn codes_fit(ids: [Text], paper: PaperSize) -> Bool {
  choices = List.filled_by(ids.size, at => "choice {ids[at]}: Allowance {at}\n").join("")
  step = master_of("question a: Which?\nanswer: many choices\n{choices}").steps[0]
  style = page_style(paper)
  drawn = notes_block(step, "a", style)
  drawn.height <= style.page_height() and is_tidy(drawn.marks, style.width(), drawn.height)
}

expect codes_fit(List.filled_by(31, at => "benefit_housing_allowance_{at}"), :a4)

// Below its question's other notes, each line has room for one long id or two short ones.
test "no list of codes is refused while a page has room for it" (
  count: u8,
  length: u8,
  paper: PaperSize,
) {
  lines = if paper is :a4 { 48 } else { 44 }
  (most_choices, longest_id) = each((lines, 60), (2 * lines, 20))
  padding = "x".repeat(length % (longest_id - 1))
  expect codes_fit(List.filled_by(1 + count % most_choices, at => "{padding}{at}"), paper)
}

test "a list of codes fits if any division does" (lengths: List<u8>) {
  // Type this large leaves room for about ten lines.
  style = Style { paper: :letter, em: 24, gap: 10 }
  font = style.font()
  one_choice = "question a: A?\nanswer: many choices\nchoice a: A\n"
  with_one = notes_block(master_of(one_choice).steps[0], "a", style)
  room = style.page_height() - with_one.height + font.line_height()

  var source: Text = one_choice
  for at, length in lengths.first_items(24) {
    source += "choice c{at}: {"Wide ".repeat(length % 5)}{at}\n"
  }

  step = master_of(source).steps[0]
  drawn = notes_block(step, "a", style)
  expect (drawn.height <= style.page_height()) == [1, 2, 3].any(columns => {
    width = (style.width() - fact_indent) / columns - style.em
    heights = List.filled_by(step.question.choices().size, at => {
      Size(line_breaks.wrap(code_line(step, at), font, width).size * font.line_height())
    })

    can_divide(heights, columns, room)
  })
}

test "the guide's advice has one more point just if a question or a part is optional" {
  (of_question, of_part) = (each("yes", "no"), each("yes", "no"))
  master = master_of("""
    question cars: Cars?
      optional: {of_question}
      answer: repeated
      item: Car
      part make: Make?
        optional: {of_part}
        answer: text
    """)
  point = if of_question == "yes" or of_part == "yes" {
    "• If a question marked “(optional)” is blank, leave its field empty, "
      + "and do not ask the applicant. "
  } else {
    ""
  }

  expect guide_words(master).contains("may be left empty. {point}Question 1:")
}

test "the guide says that a blank counts as skipped, just before its last point" {
  master = master_of("""
    question savings: How much have you saved?
      optional: yes
      answer: number
    question name: What is your name?
      answer: text
    question bank: Which bank do you use?
      when: not (savings is more than 6000)
      answer: text
    """)
  expect outline.render(master).ends_with("""
    3  Which bank do you use?
        Look back: answer this question only if your answer to question 1 is at most 6000, or you skipped it.
        Otherwise, go to the end of the form.

    """)
  expect guide_words(master).contains(
    "may be left empty. "
      + "• When you look back, an optional question that was left blank counts as skipped. "
      + "• If a question marked “(optional)” is blank"
  )
}
