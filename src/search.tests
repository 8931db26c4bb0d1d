import random
import ./testing/online

test "a condition is possible just when some reply to the online form meets it" (seed: u32) {
  var rng = random.new(seed)
  for _ in 0..20 {
    questions = online.random_questions(edit rng)
    condition = online.random_condition(edit rng, questions, 4)
    is_met = online.all_replies(questions).any(reply => online.meets(reply, condition))
    expect is_possible(questions, condition) == is_met
  }
}
