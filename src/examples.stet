// Works out from one applicant's reply which other replies are possible, without a search.
//
// No claim depends on it, since it can only keep a box in a look-back, and never leave one out.
import ./conditions { Condition, Reply, TickBox }
import ./forms { Question }

// A reply to some of a form's questions, in order. Their conditions name no others.
pub data Example { reply: Reply, questions: List<Size> }

// For each choice of the "Tick one box" question at `at`, whether the applicant would still meet
// the condition if they'd made that choice instead. They keep their other answers where they're
// still asked. At a list that's new to them, each `round` tries the next box.
pub fn Example.alternatives(
  self,
  questions: [Question],
  at: Size,
  condition: Condition,
  round: Size,
) -> List<Bool> {
  var variants = Variants { reply: @reply, varied: at, count: questions[at].choices().size }
  for position in @questions {
    question = questions[position]
    variants.asked[position] = variants.meeting(question.when)
    if not question.is_optional {
      answer_if_blank(edit variants.reply, question, position, round)
    }
  }

  variants.meeting(condition)
}

fn answer_if_blank(edit reply: Reply, question: Question, at: Size, round: Size) {
  if question.scale() is not none { _ = reply.values.get_or_insert(at, 0) }
  if question.answer is :one_choice(choices) and ticked_choice(reply, at, choices.size) is none {
    reply.ticks.add(TickBox { question: at, choice: round % choices.size })
  }
}

fn ticked_choice(reply: Reply, question: Size, count: Size) -> Size? {
  for choice in 0..count {
    if reply.ticks.has(TickBox { question, choice }) { return choice }
  }

  none
}

// One applicant for each of the `count` choices at `varied`. Each List<Bool> has an item for each.
type Variants {
  reply: Reply,  // What they all answer to each other question, if they're asked it.
  varied: Size,
  count: Size,
  asked: Map<Size, List<Bool>> = Map(),
}

fn Variants.meeting(self, condition: Condition) -> List<Bool> {
  match condition {
    :constant(value) => List.filled(@count, value)
    :marked(box, is_ticked) if box.question == @varied =>
      List.filled_by(@count, choice => (choice == box.choice) == is_ticked)
    :chosen(group, is_chosen) if group.question == @varied =>
      List.filled_by(@count, choice => group.has(choice) == is_chosen)
    :marked(box, is_ticked) => @testing(box.question, @reply.ticks.has(box), is_ticked)
    :chosen(group, is_chosen) => {
      tick = ticked_choice(@reply, group.question, group.count)
      @testing(group.question, tick is some(choice) and group.has(choice), is_chosen)
    }
    :compared(question, wanted, is_within) => {
      passes = @reply.values.get(question) is some(value) and wanted.any(each => each.has(value))
      @testing(question, passes, is_within)
    }
    :both(left, right) => {
      (first, second) = (@meeting(left), @meeting(right))
      List.filled_by(@count, at => first[at] and second[at])
    }
    :either(left, right) => {
      (first, second) = (@meeting(left), @meeting(right))
      List.filled_by(@count, at => first[at] or second[at])
    }
  }
}

// Those for whom a test comes out as `wanted`. It's false for anybody who skips its question.
fn Variants.testing(self, question: Size, answer_passes: Bool, wanted: Bool) -> List<Bool> {
  if not answer_passes { return List.filled(@count, not wanted) }
  asked = @asked.get(question) else panic("an example only answers its own questions")
  asked.map(is_asked => is_asked == wanted)
}
