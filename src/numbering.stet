// The numbers that questions have on paper, and the places that directions name.
import ./forms { Question }

// Question 7 has no `part`, and 7.2 is its second.
pub data Number { question: Int, part: Int? = none }

pub Number is Shown {
  fn text(self) -> Text {
    if @part is some(within) { "{@question}.{within}" } else { "{@question}" }
  }
}

pub type Place = question(Number) | end_of_form | end_of_entry

pub Place is Shown {
  fn text(self) -> Text {
    match self {
      :question(number) if number.part is none => "question {number}"
      :question(number) => "question {number} in this entry"  // Every entry has a part so numbered.
      :end_of_form => "the end of the form"
      :end_of_entry => "the end of this entry"
    }
  }
}

// Questions that are numbered and routed together: either the whole form, or the form as far as a
// repeated question, and then that question's parts from `first_part` on.
pub data Series { questions: [Question], first_part: Size? = none }

// Questions count from 1, and so do the parts of each.
pub spec fn is_number_of(number: Number, at: Int, first_part: Size?) -> Bool {
  if first_part is some(first) and at >= first {
    number.question == first and number.part is some(within) and first + within == at + 1
  } else {
    number.question == at + 1 and number.part is none
  }
}

pub fn Series.number(self, at: Int) -> Number {
  claim is_number_of(result, at, @first_part)

  if @first_part is some(first) and at >= first {
    return Number { question: first, part: at - first + 1 }
  }

  Number { question: at + 1 }
}

// Where the question with this number is in its series.
pub fn Number.position(self) -> Int { @question - 1 + (@part else 0) }

pub fn Series.place(self, at: Int) -> Place {
  if at < @questions.size { return :question(@number(at)) }
  if @first_part is none { :end_of_form } else { :end_of_entry }
}

expect "{Place.question(Number { question: 1200, part: 10 })}" == "question 1200.10 in this entry"
