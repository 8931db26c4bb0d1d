// A slow, plain model of the online form, and small random forms to try it on.
import random
import ../conditions { BoxGroup, Condition, Reply, TickBox }
import ../forms { Answer, Choice, Question }
import ../ranges { Range }

pub fn meets(reply: Reply, condition: Condition) -> Bool {
  match condition {
    :constant(value) => value
    :marked(box, is_ticked) => if is_ticked {
      reply.ticks.has(box)
    } else {
      not reply.ticks.has(box)
    }
    :chosen(group, is_chosen) => {
      tick = reply.ticks.keys().first_where(box => box.question == group.question)
        else return not is_chosen
      (group.named.has(tick.choice) != group.wants_others) == is_chosen
    }
    :compared(question, wanted, is_within) => {
      value = reply.values.get(question) else return not is_within
      wanted.any(range => range.low <= value <= range.high) == is_within
    }
    :both(left, right) => meets(reply, left) and meets(reply, right)
    :either(left, right) => meets(reply, left) or meets(reply, right)
  }
}

// Every way to fill in the online form.
pub fn all_replies(questions: [Question]) -> List<Reply> {
  var replies: List<Reply> = [Reply {}]
  for at, question in questions {
    var longer = List<Reply>()
    for reply in replies {
      if meets(reply, question.when) {
        longer.append(ways_to_answer(reply, at, question))
        if question.is_optional { longer.push(reply) }
      } else {
        longer.push(reply)
      }
    }

    replies = longer
  }

  replies
}

fn ways_to_answer(reply: Reply, at: Size, question: Question) -> List<Reply> {
  if question.answer is :one_choice(choices) {
    return List.filled_by(choices.size, choice => with_tick(reply, at, choice))
  }

  if question.scale() is not none {
    return List.filled_by(value_count, value => with_value(reply, at, value))
  }

  var ways: List<Reply> = [reply]
  for choice in 0..question.choices().size {
    for way in copy ways { ways.push(with_tick(way, at, choice)) }
  }

  ways
}

fn with_tick(take reply: Reply, question: Size, choice: Size) -> Reply {
  reply.ticks.add(TickBox { question, choice })
  reply
}

fn with_value(take reply: Reply, question: Size, value: Int) -> Reply {
  reply.values[question] = value
  reply
}

// Random ranges treat all lower values like 0, and all higher ones like the last of these.
const value_count = 4

// Up to eight questions, whose conditions overlap, contradict each other and name skipped or
// optional questions.
pub fn random_questions(edit rng: random.Rng) -> List<Question> {
  var questions = List<Question>()
  for at in 0..rng.below(9) {
    choices = List.filled_by(1 + rng.below(3), n => Choice { id: "c{n}", label: "Choice {n}" })
    answer: Answer = match rng.below(8) {
      0 => :written(:text)
      1 => :many_choices(copy choices.first_items(2))
      2 | 3 => :written(:whole_number)
      else => :one_choice(choices)
    }

    depth = rng.below(4)
    when = random_condition(edit rng, questions, depth)
    is_optional = rng.chance(0.3)
    questions.push(Question {
      id: "q{at}",
      line: at + 1,
      prompt: "Question {at}?",
      when,
      is_optional,
      answer,
    })
  }

  questions
}

pub fn random_condition(edit rng: random.Rng, earlier: [Question], depth: Int) -> Condition {
  var simple = List<Condition>()
  for question, asked in earlier {
    for choice in 0..asked.choices().size {
      simple.push(:marked(TickBox { question, choice }, true))
    }

    if asked.answer is :one_choice(choices) {
      simple.push(:chosen(random_group(edit rng, question, choices.size), true))
    }

    if asked.scale() is not none {
      for _ in 0..2 {
        simple.push(:compared(question, random_ranges(edit rng), true))
      }
    }
  }

  if depth == 0 or simple.is_empty() { return :constant(true) }
  if depth == 1 or rng.chance(0.3) {
    chosen = simple[rng.below(simple.size)]
    return if rng.chance(0.7) { chosen } else { conditions.negated(chosen) }
  }

  left = random_condition(edit rng, earlier, depth - 1)
  right = random_condition(edit rng, earlier, depth - 1)
  if rng.chance(0.5) { :both(left, right) } else { :either(left, right) }
}

// As in a form file, only a list of three or more has several other choices to want.
pub fn random_group(edit rng: random.Rng, question: Size, count: Size) -> BoxGroup {
  named = List.filled_by(1 + rng.below(2), _ => Size(rng.below(count)))
  BoxGroup { question, count, named, wants_others: count > 2 and rng.chance(0.7) }
}

fn random_ranges(edit rng: random.Rng) -> List<Range> {
  var wanted = List<Range>()
  for value in 0..value_count {
    low = if value == 0 { ranges.lowest } else { value }
    high = if value == value_count - 1 { ranges.highest } else { value }
    if rng.chance(0.5) { wanted = ranges.union(wanted, [Range { low, high }]) }
  }

  wanted
}
