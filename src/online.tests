// A slow, plain model of the online form, and small random forms to try it on.
import random
import ./conditions { Condition, TickBox }
import ./forms { Answer, Choice, Question }

pub fn meets(ticks: [TickBox], condition: Condition) -> Bool {
  match condition {
    :constant(value) => value
    :marked(box, is_ticked) => if is_ticked { ticks.has(box) } else { not ticks.has(box) }
    :both(left, right) => meets(ticks, left) and meets(ticks, right)
    :either(left, right) => meets(ticks, left) or meets(ticks, right)
  }
}

// Every way to fill in the online form.
pub fn all_replies(questions: [Question]) -> List<List<TickBox>> {
  var replies: List<List<TickBox>> = [[]]
  for at, question in questions {
    var longer = List<List<TickBox>>()
    for ticks in replies {
      if meets(ticks, question.when) {
        for more in ways_to_answer(at, question.answer) { longer.push(ticks + more) }
      } else {
        longer.push(ticks)
      }
    }

    replies = longer
  }

  replies
}

fn ways_to_answer(question: Size, answer: Answer) -> List<List<TickBox>> {
  if answer is :one_choice(choices) {
    var ways = List<List<TickBox>>()
    for choice in 0..choices.size { ways.push([TickBox { question, choice }]) }
    return ways
  }

  var ways: List<List<TickBox>> = [[]]
  if answer is :many_choices(choices) {
    for choice in 0..choices.size {
      for way in copy ways { ways.push(way + [TickBox { question, choice }]) }
    }
  }

  ways
}

// Up to eight questions, whose conditions overlap, contradict each other and name skipped
// questions.
pub fn random_questions(edit rng: random.Rng) -> List<Question> {
  var questions = List<Question>()
  for at in 0..rng.below(9) {
    choices = List.filled_by(1 + rng.below(3), n => Choice { id: "c{n}", label: "Choice {n}" })
    answer: Answer = match rng.below(6) {
      0 => :written(:text)
      1 => :many_choices(copy choices.first_items(2))
      else => :one_choice(choices)
    }

    depth = rng.below(4)
    when = random_condition(edit rng, questions, depth)
    questions.push(Question { id: "q{at}", line: at + 1, prompt: "Question {at}?", when, answer })
  }

  questions
}

pub fn random_condition(edit rng: random.Rng, earlier: [Question], depth: Int) -> Condition {
  var boxes = List<TickBox>()
  for question, asked in earlier {
    for choice in 0..asked.choices().size { boxes.push(TickBox { question, choice }) }
  }

  if depth == 0 or boxes.is_empty() { return :constant(true) }
  if depth == 1 or rng.chance(0.3) {
    return :marked(boxes[rng.below(boxes.size)], rng.chance(0.7))
  }

  left = random_condition(edit rng, earlier, depth - 1)
  right = random_condition(edit rng, earlier, depth - 1)
  if rng.chance(0.5) { :both(left, right) } else { :either(left, right) }
}
