import ./testing/printed { is_tidy, words_of }
import ./testing/samples { cars_and_chargers, master_of }

const large = Style { paper: :a4, em: 18, gap: 24 }

test "each item leads to the next, and the last to a continuation sheet" {
  step = master_of(cars_and_chargers).steps[1]
  :repeated(repeat) = step.question.answer else panic("not repeated")
  blocks = items_on_form(step, repeat, large)
  words = words_of(blocks)
  expect words.starts_with("Car 1 2.1 Electric?")
  expect words.contains("go to the next entry If not, go to question 3 Car 2 2.1 Electric?")
  expect words.ends_with("use a continuation sheet for question 2 If not, go to question 3")
  expect blocks.all(block => is_tidy(block.marks, large.width(), block.height))
}

test "a continuation sheet fills its pages, and leads back to the form" {
  (style, items, page_count) = each(
    (Style { paper: :a4, em: 9, gap: 12 }, 2, 1),
    (Style { paper: :a4, em: 11, gap: 17 }, 1, 1),
    (large, 1, 2),
  )
  step = master_of(cars_and_chargers).steps[1]
  :repeated(repeat) = step.question.answer else panic("not repeated")
  blocks = continuation_sheet("Permit", step, repeat, style)
  words = words_of(blocks)
  expect words.starts_with("Continuation sheet for question 2") and words.contains("starting at 3.")
  expect words.count("Car number 2.1 Electric?") == items
  expect style.paginate(blocks).size == page_count
  expect words.ends_with("use another sheet If not, return to the form and go to question 3")
  expect blocks.all(block => is_tidy(block.marks, style.width(), block.height))
}
