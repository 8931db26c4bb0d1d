import random
import ./forms { Choice }
import ./online { meets }

fn yes_or_no(when: Condition = :constant(true)) -> Question {
  choices: List<Choice> = [Choice { id: "yes", label: "Yes" }, Choice { id: "no", label: "No" }]
  Question { id: "q", line: 1, prompt: "?", when, answer: :one_choice(choices) }
}

fn yes(question: Size) -> Condition { :marked(TickBox { question, choice: 0 }, true) }

test "No jumps over a follow-up and over that one's own follow-up" {
  form = plan([yes_or_no(), yes_or_no(yes(0)), yes_or_no(yes(1)), yes_or_no()])
  expect form.all(directions => directions.look_back is none)
  expect form.map(directions => directions.onward)
    == [:by_choice([1, 3]), :by_choice([2, 3]), :go_to(3), :go_to(4)]
}

test "a look-back leaves out the answer that a jump has already dealt with" {
  form = plan([yes_or_no(), yes_or_no(), yes_or_no(:both(yes(0), yes(1))), yes_or_no()])
  expect form[1].onward == :by_choice([2, 3])
  expect form[2].look_back == LookBack { condition: yes(0), otherwise: 3 }
}

test "one look-back covers a run of questions with the same condition" {
  form = plan([yes_or_no(), yes_or_no(), yes_or_no(yes(0)), yes_or_no(yes(0))])
  expect form[2].look_back == LookBack { condition: yes(0), otherwise: 4 }
  expect form[3].look_back is none
}

test "a plan that starts partway takes for granted what its starters have in common" {
  questions = [yes_or_no(), yes_or_no(), yes_or_no(:both(yes(0), yes(1))), yes_or_no(yes(0))]
  expect plan(questions, 2, yes(0)).map(directions => directions.look_back)
    == [LookBack { condition: yes(1), otherwise: 3 }, none]
}

expect plan([]).is_empty()

data Walk { answered: List<Int> = [], turned_away: List<Int> = [] }

fn walk(form: [Directions], ticks: [TickBox]) -> Walk {
  var done = Walk {}, at = 0
  while at < form.size {
    if form[at].look_back is some(look_back) and not meets(ticks, look_back.condition) {
      done.turned_away.push(at)
      at = look_back.otherwise
      continue
    }

    done.answered.push(at)
    at = match form[at].onward {
      :go_to(next) => next
      :by_choice(nexts) => {
        tick = ticks.first_where(box => box.question == at) else panic("sent to a skipped question")
        nexts[tick.choice]
      }
    }
  }

  done
}

test "every applicant answers what's asked online, and every look-back turns someone away" (
  seed: u32,
) {
  var rng = random.new(seed)
  for _ in 0..10 {
    questions = online.random_questions(edit rng)
    form = plan(questions)
    var needed = Set<Int>()
    for ticks in online.all_replies(questions) {
      done = walk(form, ticks)
      for at, question in questions { expect done.answered.has(at) == meets(ticks, question.when) }
      needed.extend(done.turned_away)
    }

    for at, directions in form { expect (directions.look_back is not none) == needed.has(at) }
  }
}

test "each jump goes as far as it can, to a question that someone who takes it is asked" (
  seed: u32,
) {
  var rng = random.new(seed)
  questions = online.random_questions(edit rng)
  replies = online.all_replies(questions)
  form = plan(questions)
  for at, directions in form {
    if directions.look_back is some(look_back) {
      takers = replies.filter(ticks => walk(form, ticks).turned_away.has(at))
      expect is_worth_going_to(questions, look_back.otherwise, takers)
    }

    match directions.onward {
      :go_to(next) => {
        takers = replies.filter(ticks => meets(ticks, questions[at].when))
        expect is_worth_going_to(questions, next, takers)
      }
      :by_choice(nexts) => for choice, next in nexts {
        takers = replies.filter(ticks => ticks.has(TickBox { question: at, choice }))
        expect is_worth_going_to(questions, next, takers)
      }
    }
  }
}

fn is_worth_going_to(questions: [Question], at: Int, takers: [List<TickBox>]) -> Bool {
  at == questions.size or takers.any(ticks => meets(ticks, questions[at].when))
}
