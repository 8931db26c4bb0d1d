// An online form as its designer describes it, and what it means to fill it in online.
import ./conditions { Condition, Reply, TickBox, holds, looks_before }
import ./scales { Scale }

pub data Form {
  title: Text,
  introduction: List<Text>,
  questions: List<Question>,
  closing: List<Text>,
}

pub data Question {
  id: Text,
  line: Int,              // Where the designer's file declares it.
  section: Text? = none,  // The heading of the section that it opens.
  prompt: Prompt,
  hint: Text? = none,
  when: Condition = :constant(true),
  is_optional: Bool = false,  // Somebody who's asked it may leave it blank.
  answer: Answer,
}

// Only `printed_prompt` marks a question as optional, so the mark can be trusted.
pub type Prompt = Text where not looks_optional(it)

pub fn looks_optional(prompt: Str) -> Bool { prompt.lower_ascii().ends_with("(optional)") }

pub type Answer =
  | one_choice(List<Choice>)
  | many_choices(List<Choice>)
  | written(Writing)
  | repeated(Repeat)

pub type Writing = text | long_text | number | whole_number | date

pub data Choice { id: Text, label: Text }

// Questions that are asked about each of several items, such as children. Within one item, the
// parts act as if they followed the repeated question directly: that's how their boxes are counted,
// and each part's condition includes the question's own.
pub data Repeat { item_name: Text, room: Room, parts: List<Question> }

// How many items fit on the form itself.
pub type Room = Int where 1 <= it <= 999

// The prompt as every document has it.
pub fn Question.printed_prompt(self) -> Text {
  claim result.starts_with(@prompt)
  claim if @is_optional { result.ends_with(" (optional)") } else { result == @prompt }
  claim looks_optional(result) == @is_optional

  if @is_optional { "{@prompt} (optional)" } else { @prompt }
}

pub fn Question.choices(self) -> [Choice] {
  match @answer {
    :one_choice(choices) | :many_choices(choices) => choices
    :written(_) | :repeated(_) => []
  }
}

// What a condition compares the answer as, if it can.
pub fn Question.scale(self) -> Scale? {
  match @answer {
    :written(:number) => :number
    :written(:whole_number) => :whole_number
    :written(:date) => :date
    :written(:text | :long_text) | :one_choice(_) | :many_choices(_) | :repeated(_) => none
  }
}

// Whether being optional gives it one more outcome that a condition can tell from the others.
// "Tick all that apply" can always be left blank, and no condition tests the other kinds.
pub fn Question.can_branch_on_blank(self) -> Bool {
  @is_optional and (@answer is :one_choice(_) or @scale() is not none)
}

// What a paper form relies on. Reading a form file guarantees it.
pub spec fn is_well_formed(questions: [Question]) -> Bool {
  every at, question in questions { is_well_formed_at(question, at) }
}

pub spec fn is_well_formed_at(question: Question, at: Int) -> Bool {
  looks_before(question.when, at)
    and has_distinct_labels(question.choices())
    and if question.answer is :repeated(repeat) {
      every offset, asked in repeat.parts { is_well_formed_at(asked, at + 1 + offset) }
    } else {
      true
    }
}

// A look-back names a box by its label, which only works if no other box of the question has it.
pub spec fn has_distinct_labels(choices: [Choice]) -> Bool {
  every later in 0..choices.size {
    every earlier in 0..later { choices[earlier].label != choices[later].label }
  }
}

// Whether somebody could finish the online form with just these answers.
pub spec fn is_reply(questions: [Question], reply: Reply) -> Bool {
  ticks_only_asked(questions, reply)
    and writes_as_asked(questions, reply)
    and (every at in 0..questions.size {
      if questions[at].answer is :one_choice(choices) and holds(questions[at].when, reply) {
        has_one_tick(at, choices.size, reply) or declines(questions[at], at, reply)
      }
    })
}

pub spec fn declines(question: Question, at: Int, reply: Reply) -> Bool {
  question.is_optional and reply.is_blank_at(at)
}

pub spec fn ticks_only_asked(questions: [Question], reply: Reply) -> Bool {
  every box in reply.ticks {
    box.question < questions.size and holds(questions[box.question].when, reply)
  }
}

// Just the numbers and dates that are asked for have been written, apart from any optional ones.
pub spec fn writes_as_asked(questions: [Question], reply: Reply) -> Bool {
  (every at, _ in reply.values { at < questions.size and holds(questions[at].when, reply) })
    and (every at in 0..questions.size {
      if questions[at].scale() is not none and holds(questions[at].when, reply) {
        reply.values.has(at) or declines(questions[at], at, reply)
      }
    })
}

pub spec fn has_one_tick(question: Size, choice_count: Size, reply: Reply) -> Bool {
  (any choice in 0..choice_count { reply.ticks.has(TickBox { question, choice }) })
    and (every first in reply.ticks {
      every second in reply.ticks {
        if first.question == question and second.question == question { first == second }
      }
    })
}

// Something that the designer has to put right.
pub data Mistake { line: Int, message: Text }

// A mistake needs a line, so the file's first is blamed for whatever belongs to no one question.
pub const whole_form = 1

pub fn mistake(line: Int, message: Str) -> Mistake { Mistake { line, message } }
