// Finds which of a group's boxes somebody can have ticked, so that a look-back names no others.
import ./conditions { BoxGroup, Condition, Reply, TickBox, holds }
import ./forms { Question, is_reply }
import ./search { Witness }

// Leaves out each of the choices that no applicant who meets `among` can have made.
pub fn narrowed(questions: [Question], group: BoxGroup, among: Condition) -> BoxGroup {
  claim result.question == group.question
  claim every reply: Reply {
    if is_reply(questions, reply) and holds(among, reply) {
      conditions.has_chosen(reply, result) == conditions.has_chosen(reply, group)
    }
  }

  // A search for each box would be slow, and one witness usually shows that most are possible.
  // Each shows that at least its own box is, so there's never a need for more rounds than boxes.
  var unseen = group.list()
  for round in 0..group.count {
    if unseen.is_empty() { break }
    wanted = conditions.any_ticked(group.question, unseen)
    witness = search.find_witness(questions, wanted, among) else return group.without(unseen)
    can_be_made = alternatives(witness, questions, group.question, among, round)
    unseen.retain(choice => not can_be_made[choice])
  }

  group
}

// For each choice of the "Tick one box" question at `at`, whether the witness would still meet
// the condition if they'd made that choice instead. They keep their other answers where they're
// still asked. At a list that's new to them, each `round` tries the next box.
//
// No claim depends on it, since it can only keep a box in a look-back, and never leave one out.
fn alternatives(
  witness: Witness,
  questions: [Question],
  at: Size,
  condition: Condition,
  round: Size,
) -> List<Bool> {
  var variants = Variants { reply: witness.reply, varied: at, count: questions[at].choices().size }
  for position in witness.questions {
    question = questions[position]
    variants.asked[position] = variants.meeting(question.when)
    if not question.is_optional {
      answer_if_blank(edit variants.reply, question, position, round)
    }
  }

  variants.meeting(condition)
}

fn answer_if_blank(edit reply: Reply, question: Question, at: Size, round: Size) {
  if question.scale() is not none { _ = reply.values.get_or_insert(at, 0) }
  if question.answer is :one_choice(choices) and ticked_choice(reply, at, choices.size) is none {
    reply.ticks.add(TickBox { question: at, choice: round % choices.size })
  }
}

fn ticked_choice(reply: Reply, question: Size, count: Size) -> Size? {
  for choice in 0..count {
    if reply.ticks.has(TickBox { question, choice }) { return choice }
  }

  none
}

// One applicant for each of the `count` choices at `varied`. Each List<Bool> has an item for each.
type Variants {
  reply: Reply,  // What they all answer to each other question, if they're asked it.
  varied: Size,
  count: Size,
  asked: Map<Size, List<Bool>> = Map(),
}

fn Variants.meeting(self, condition: Condition) -> List<Bool> {
  match condition {
    :constant(value) => List.filled(@count, value)
    :marked(box, is_ticked) if box.question == @varied =>
      List.filled_by(@count, choice => (choice == box.choice) == is_ticked)
    :chosen(group, is_chosen) if group.question == @varied =>
      List.filled_by(@count, choice => group.has(choice) == is_chosen)
    :marked(box, is_ticked) => @testing(box.question, @reply.ticks.has(box), is_ticked)
    :chosen(group, is_chosen) => {
      tick = ticked_choice(@reply, group.question, group.count)
      @testing(group.question, tick is some(choice) and group.has(choice), is_chosen)
    }
    :compared(question, wanted, is_within) => {
      passes = @reply.values.get(question) is some(value) and wanted.any(each => each.has(value))
      @testing(question, passes, is_within)
    }
    :both(left, right) => {
      (first, second) = (@meeting(left), @meeting(right))
      List.filled_by(@count, at => first[at] and second[at])
    }
    :either(left, right) => {
      (first, second) = (@meeting(left), @meeting(right))
      List.filled_by(@count, at => first[at] or second[at])
    }
  }
}

// Those for whom a test comes out as `wanted`. It's false for anybody who skips its question.
fn Variants.testing(self, question: Size, answer_passes: Bool, wanted: Bool) -> List<Bool> {
  if not answer_passes { return List.filled(@count, not wanted) }
  asked = @asked.get(question) else panic("a witness only answers its own questions")
  asked.map(is_asked => is_asked == wanted)
}
