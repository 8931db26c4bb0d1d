// The numbers that questions have on paper, and the places that directions name.

// Question 7 has no `part`, and 7.2 is its second.
pub data Number { question: Int, part: Int? = none }

pub Number is Shown {
  fn text(self) -> Text {
    if @part is some(within) { "{@question}.{within}" } else { "{@question}" }
  }
}

pub type Place = question(Number) | end_of_form | end_of_entry

pub Place is Shown {
  fn text(self) -> Text {
    match self {
      :question(number) => "question {number}"
      :end_of_form => "the end of the form"
      :end_of_entry => "the end of this entry"
    }
  }
}

// What's printed beside a choice that leads there.
pub fn Place.direction(self) -> Text { "Go to {self}" }

expect "{Place.question(Number { question: 1200, part: 10 })}" == "question 1200.10"
