import random
import ./forms { Answer, Choice }
import ./testing/online { meets }

fn yes_or_no(when: Condition = :constant(true)) -> Question {
  choices: List<Choice> = [Choice { id: "yes", label: "Yes" }, Choice { id: "no", label: "No" }]
  Question { id: "q", line: 1, prompt: "?", when, answer: :one_choice(choices) }
}

fn yes(question: Size) -> Condition { :marked(TickBox { question, choice: 0 }, true) }

test "No jumps over a follow-up and over that one's own follow-up" {
  form = plan([yes_or_no(), yes_or_no(yes(0)), yes_or_no(yes(1)), yes_or_no()])
  expect form.all(directions => directions.look_back is none)
  expect form.map(directions => directions.onward)
    == [:by_choice([1, 3]), :by_choice([2, 3]), :go_to(3), :go_to(4)]
}

test "a look-back leaves out the answer that a jump has already dealt with" {
  form = plan([yes_or_no(), yes_or_no(), yes_or_no(:both(yes(0), yes(1))), yes_or_no()])
  expect form[1].onward == :by_choice([2, 3])
  expect form[2].look_back == LookBack { condition: yes(0), otherwise: 3 }
}

test "one look-back covers a run of questions with the same condition" {
  form = plan([yes_or_no(), yes_or_no(), yes_or_no(yes(0)), yes_or_no(yes(0))])
  expect form[2].look_back == LookBack { condition: yes(0), otherwise: 4 }
  expect form[3].look_back is none
}

test "a plan that starts partway takes for granted what its starters have in common" {
  questions = [yes_or_no(), yes_or_no(), yes_or_no(:both(yes(0), yes(1))), yes_or_no(yes(0))]
  expect plan(questions, 2, yes(0)).map(directions => directions.look_back)
    == [LookBack { condition: yes(1), otherwise: 3 }, none]
}

test "a blank has its own direction, unless everybody goes to the same place" {
  optional = Question { ..yes_or_no(), is_optional: true }
  form = plan([optional, yes_or_no(yes(0)), optional, yes_or_no()])
  expect form.all(directions => directions.look_back is none)
  expect form.map(directions => directions.if_blank) == [2, none, none, none]
}

expect plan([]).is_empty()

fn has_answer(reply: Reply, at: Int) -> Bool {
  reply.values.has(at) or reply.ticks.any(box => box.question == at)
}

data Walk { answered: List<Int> = [], turned_away: List<Int> = [] }

fn walk(form: [Directions], reply: Reply) -> Walk {
  var done = Walk {}, at = 0
  while at < form.size {
    if form[at].look_back is some(look_back) and not meets(reply, look_back.condition) {
      done.turned_away.push(at)
      at = look_back.otherwise
      continue
    }

    done.answered.push(at)
    if form[at].if_blank is some(next) and not has_answer(reply, at) {
      at = next
      continue
    }

    at = match form[at].onward {
      :go_to(next) => next
      :by_choice(nexts) => {
        tick = reply.ticks.keys().first_where(box => box.question == at)
          else panic("sent to a skipped question")
        nexts[tick.choice]
      }
      :by_range(branches) => {
        value = reply.values.get(at) else panic("sent to a skipped question")
        [taken] = branches.filter(branch => branch.range.low <= value <= branch.range.high)
          else panic("just one direction applies")
        taken.next
      }
    }
  }

  done
}

test "every applicant answers what's asked online, and every look-back turns someone away" (
  seed: u32,
) {
  var rng = random.new(seed)
  for _ in 0..10 {
    questions = online.random_questions(edit rng)
    form = plan(questions)
    var needed = Set<Int>()
    for reply in online.all_replies(questions) {
      done = walk(form, reply)
      for at, question in questions { expect done.answered.has(at) == meets(reply, question.when) }
      needed.extend(done.turned_away)
    }

    for at, directions in form { expect (directions.look_back is not none) == needed.has(at) }
  }
}

test "each jump goes as far as it can, to a question that someone who takes it is asked" (
  seed: u32,
) {
  var rng = random.new(seed)
  questions = online.random_questions(edit rng)
  replies = online.all_replies(questions)
  form = plan(questions)
  for at, directions in form {
    if directions.look_back is some(look_back) {
      takers = replies.filter(reply => walk(form, reply).turned_away.has(at))
      expect is_worth_going_to(questions, look_back.otherwise, takers)
    }

    asked = replies.filter(reply => meets(reply, questions[at].when))
    if directions.if_blank is some(next) {
      expect is_worth_going_to(questions, next, asked.filter(reply => not has_answer(reply, at)))
      expect questions[at].is_optional and directions.onward != :go_to(next)
    }

    match directions.onward {
      :go_to(next) => {
        takers = asked.filter(reply => directions.if_blank is none or has_answer(reply, at))
        expect is_worth_going_to(questions, next, takers)
        expect_each_value_needs(questions, at, next, takers)
      }
      :by_choice(nexts) => for choice, next in nexts {
        takers = replies.filter(reply => reply.ticks.has(TickBox { question: at, choice }))
        expect is_worth_going_to(questions, next, takers)
      }
      :by_range(branches) => {
        expect branches.size > 1
        for n in 1..branches.size {
          (lower, higher) = (branches[n - 1], branches[n])
          expect lower.range.high + 1 == higher.range.low and lower.next != higher.next
        }

        for branch in branches {
          takers = replies.filter(reply => meets(reply, :compared(at, [branch.range], true)))
          expect_each_value_needs(questions, at, branch.next, takers)
        }
      }
    }
  }
}

fn is_worth_going_to(questions: [Question], at: Int, takers: [Reply]) -> Bool {
  at == questions.size or takers.any(reply => meets(reply, questions[at].when))
}

// No number that's written at `at` would be enough to send somebody further.
fn expect_each_value_needs(questions: [Question], at: Size, next: Int, takers: [Reply]) {
  for value in Set.of(takers.filter_map(reply => reply.values.get(at))) {
    expect is_worth_going_to(questions, next, takers.filter(reply => reply.values.get(at) == value))
  }
}

fn comparisons_in(condition: Condition) -> List<Condition> {
  match condition {
    :compared(_, _, _) => [condition]
    :constant(_) | :marked(_, _) | :chosen(_, _) => []
    :both(left, right) | :either(left, right) => comparisons_in(left) + comparisons_in(right)
  }
}

test "a look-back has no settled comparison, and allows for a skip only if somebody there made it" (
  seed: u32,
) {
  var rng = random.new(seed)
  for _ in 0..5 {
    questions = online.random_questions(edit rng)
    form = plan(questions)
    for at, directions in form {
      look_back = directions.look_back else continue
      there = online.all_replies(questions).filter(reply => {
        done = walk(form, reply)
        done.answered.has(at) or done.turned_away.has(at)
      })

      for comparison in comparisons_in(look_back.condition) {
        expect 0 < there.count(reply => meets(reply, comparison)) < there.size
        if comparison is :compared(question, _, false) {
          expect there.any(reply => not reply.values.has(question))
        }
      }
    }
  }
}

// Questions that are each reached in several ways, but only by those who ticked something other
// than the first box of one of the `reach` questions before.
fn random_stages(edit rng: random.Rng, count: Size, reach: Size) -> List<Question> {
  var questions = List<Question>()
  for at in 0..count {
    choices = List.filled_by(2 + rng.below(4), n => Choice { id: "c{n}", label: "Choice {n}" })
    answer: Answer = if at > 0 and rng.chance(0.25) {
      :many_choices(choices)
    } else {
      :one_choice(choices)
    }

    when: Condition = if at == 0 {
      :constant(true)
    } else {
      random_ways_in(edit rng, questions, reach, 2)
    }

    questions.push(Question { id: "q{at}", line: 1, prompt: "?", when, answer })
  }

  questions
}

fn random_ways_in(edit rng: random.Rng, earlier: [Question], reach: Size, depth: Int) -> Condition {
  if depth > 0 and rng.chance(0.6) {
    left = random_ways_in(edit rng, earlier, reach, depth - 1)
    right = random_ways_in(edit rng, earlier, reach, depth - 1)
    return if rng.chance(0.5) { both(left, right) } else { either(left, right) }
  }

  question: Size = earlier.size - 1 - rng.below(min(reach, earlier.size))
  var ways = Condition.constant(false)
  for choice in 1..earlier[question].choices().size {
    ways = either(ways, :marked(TickBox { question, choice }, true))
  }

  ways
}

test "a form is planned in good time, however many ways there are through it" (seed: u32) {
  var rng = random.new(seed)
  reach: Size = 1 + rng.below(6)

  // The last question is for those who drop out at the start, and nobody else may be sent to it.
  form = plan(random_stages(edit rng, 50, reach) + [yes_or_no(yes(0))])
  expect form[0].onward is :by_choice([50, 1, ..]) and form[50].look_back is none
}
