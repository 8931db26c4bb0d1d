import ./testing/printed { is_tidy, words_of }
import ./testing/samples { master_of }

const large = Style { paper: :a4, em: 18, gap: 24 }

const cars = """
  question shared: Do you share a home?
    answer: yes or no
  question cars: List your cars.
    answer: repeated
    item: Car
    room: 2
    part electric: Electric?
      answer: yes or no
    part charger: Is the charger shared?
      when: electric is yes and shared is yes
      answer: text
  question name: Name?
    answer: text
  """

test "parts are numbered and routed within their item, and can look back outside it" {
  expect master_of(cars).outline().ends_with("""
    2  List your cars.

    2.1  Electric?
        [ ] Yes -> Go to question 2.2 in this entry
        [ ] No -> Go to the end of this entry

    2.2  Is the charger shared?
        Look back: answer this question only if you ticked “Yes” at question 1.
        Otherwise, go to the end of this entry.

        -> After the last entry, go to question 3

    3  Name?

    """)
}

test "each item leads to the next, and the last to a continuation sheet" {
  entry = master_of(cars).entries[1]
  :repeated(repeat) = entry.question.answer else panic("not repeated")
  blocks = items_on_form(entry, repeat, large)
  words = words_of(blocks)
  expect words.starts_with("Car 1 2.1 Electric?")
  expect words.contains("go to the next entry If not, go to question 3 Car 2 2.1 Electric?")
  expect words.ends_with("use a continuation sheet for question 2 If not, go to question 3")
  expect blocks.all(block => is_tidy(block.marks, large.width(), block.height))
}

test "a continuation sheet fills its pages, and leads back to the form" {
  (style, items, page_count) = each(
    (Style { paper: :a4, em: 9, gap: 12 }, 2, 1),
    (Style { paper: :a4, em: 11, gap: 17 }, 1, 1),
    (large, 1, 2),
  )
  entry = master_of(cars).entries[1]
  :repeated(repeat) = entry.question.answer else panic("not repeated")
  blocks = continuation_sheet("Permit", entry, repeat, style)
  words = words_of(blocks)
  expect words.starts_with("Continuation sheet for question 2") and words.contains("starting at 3.")
  expect words.count("Car number 2.1 Electric?") == items
  expect style.paginate(blocks).size == page_count
  expect words.ends_with("use another sheet If not, return to the form and go to question 3")
  expect blocks.all(block => is_tidy(block.marks, style.width(), block.height))
}

test "a look-back at a part says which item is meant" {
  more = "part range: Range?\nwhen: electric is yes\nanswer: number\npart fuel: Fuel?\nanswer: text"
  last = "part tank: Tank?\nwhen: electric is no\nanswer: number"
  outline = master_of(cars.replace("question name", "{more}\n{last}\nquestion name")).outline()
  expect outline.contains("only if you ticked “No” at question 2.1 in this entry.")
}

test "each kind of direction to a part says that it's in this entry" {
  outline = master_of("""
    question children: Children?
      answer: repeated
      item: Child
      part at_school: At school?
        answer: yes or no
      part school: Which school?
        when: at_school is yes
        answer: text
      part carer: Who looks after the child?
        when: at_school is no
        answer: text
      part name: Name?
        answer: text
      part year: Which year?
        when: at_school is yes
        answer: number
      part age: Age?
        answer: number
    """)
    .outline()
  expect outline.contains("[ ] No -> Go to question 1.3 in this entry\n")
  expect outline.contains("-> Now go to question 1.4 in this entry\n")
  expect outline.contains("Otherwise, go to question 1.6 in this entry.\n")
}
