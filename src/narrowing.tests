import random
import ./testing/online

test "narrowing keeps just the choices that somebody makes" (seed: u32) {
  var rng = random.new(seed)
  for _ in 0..10 {
    questions = online.random_questions(edit rng)
    among = online.random_condition(edit rng, questions, 4)
    replies = online.all_replies(questions).filter(reply => online.meets(reply, among))
    for question, asked in questions {
      :one_choice(all) = asked.answer else continue
      group = online.random_group(edit rng, question, all.size)
      made = group.list().filter(choice => {
        replies.any(reply => reply.ticks.has(TickBox { question, choice }))
      })

      expect narrowed(questions, group, among).list() == made
    }
  }
}
