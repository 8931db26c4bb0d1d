// Builds forms from text, and has the sample wording that several files' tests share.
import ../form_file
import ../forms { Mistake }
import ../master { Master }
import ../outline

pub fn master_of(questions: Str) -> Master { Master(form_file.parse("title: Test\n{questions}")) }

// These two take a whole file, with its title.
pub fn outline_of(source: Str) -> Text { outline.render(Master(form_file.parse(source))) }

pub fn refusal(source: Str) -> Text {
  _ = form_file.parse(source) catch Mistake(found) { return "{found.line}: {found.message}" }
  "accepted"
}

pub const states: List<Text> = [
  "Alabama", "Alaska", "Arizona", "Arkansas", "California", "Colorado", "Connecticut", "Delaware",
  "Florida", "Georgia", "Hawaii", "Idaho", "Illinois", "Indiana", "Iowa", "Kansas", "Kentucky",
  "Louisiana", "Maine", "Maryland", "Massachusetts", "Michigan", "Minnesota", "Mississippi",
  "Missouri", "Montana", "Nebraska", "Nevada", "New Hampshire", "New Jersey", "New Mexico",
  "New York", "North Carolina", "North Dakota", "Ohio", "Oklahoma", "Oregon", "Pennsylvania",
  "Rhode Island", "South Carolina", "South Dakota", "Tennessee", "Texas", "Utah", "Vermont",
  "Virginia", "Washington", "West Virginia", "Wisconsin", "Wyoming",
]

// The lines of a form file that offer these choices. The id of "New York" is new_york.
pub fn choice_lines(labels: [Text]) -> Text {
  labels.map(label => "choice {label.lower_ascii().replace(" ", "_")}: {label}").join("\n")
}

// The lines of an outline for these choices, each followed by `direction`.
pub fn box_lines(labels: [Text], direction: Str = "") -> Text {
  labels.map(label => "    [ ] {label}{direction}").join("\n")
}

pub const months: List<Text> = [
  "January", "February", "March", "April", "May", "June", "July", "August", "September", "October",
  "November", "December",
]

pub fn asked_when(id: Str, condition: Str) -> Text {
  "question {id}: ?\nwhen: {condition}\nanswer: text\n"
}

pub const weekly_pay = """
  question works: Are you in paid work?
    answer: yes or no
  question pay: What is your weekly pay, in pounds?
    when: works is yes
    answer: number
  question rent: What is your weekly rent, in pounds?
    answer: number
  question name: What is your name?
    answer: text

  """

pub const optional_rent = """
  question rent: Rent?
    optional: yes
    answer: number
  question phone: Phone?
    answer: text
    optional: yes
  question why: Why?
    when: not (rent is more than 40)
    answer: text
  """

pub const cars_and_chargers = """
  question shared: Do you share a home?
    answer: yes or no
  question cars: List your cars.
    answer: repeated
    item: Car
    room: 2
    part electric: Electric?
      answer: yes or no
    part charger: Is the charger shared?
      when: electric is yes and shared is yes
      answer: text
  question name: Name?
    answer: text
  """

pub fn residence(labels: [Text]) -> Text {
  """
    question state: Which state do you live in?
    answer: one choice
    {choice_lines(labels)}
    question borough: Which borough?
    when: state is alaska
    answer: text
    question sign: Sign here.
    answer: text
    """
}

pub const bus_pass = """
  question age: How old are you?
    answer: whole number
  question guardian: Who looks after you?
    when: age is less than 18
    answer: text
  """

pub const housing: Str = embed "../../examples/housing.form"
