// Which look-backs a whole form gets, and what they say.
import ./documents
import ./outline
import ./testing/samples {
  asked_when, cars_and_chargers, choice_lines, master_of, months, optional_rent, outline_of, states,
  weekly_pay,
}
import ./wording

const vehicles: List<Text> = ["Car", "Van", "Bus", "Lorry", "Tractor", "Moped"]

fn look_backs_in(questions: Str) -> List<Text> {
  printed = outline.render(master_of(questions))
  opening = "    Look back: answer this question only if "
  printed.lines().filter_map(line => line.strip_prefix(opening).map(rest => copy rest))
}

// A question for everyone, and then one that has to look back.
fn later(id: Str, condition: Str) -> Text {
  """
    question before_{id}: Name?
    answer: text
    question {id}: Why?
    when: {condition}
    answer: text
    """
}

test "two look-backs at nearly all of 50 states name the rest, and fit" {
  master = master_of("""
    question state: Which state do you live in?
    answer: one choice
    {choice_lines(states)}
    question born: Which state were you born in?
    answer: one choice
    {choice_lines(states)}
    question name: What is your name?
    answer: text
    question why: Why are you applying in Texas?
    when: state is not texas and born is not texas, ohio
    answer: text
    """)
  expect documents.make_all(master, :a4).size == 3
  expect outline.render(master).ends_with("""
    4  Why are you applying in Texas?
        Look back: answer this question only if all of these are true:
          - you ticked a box other than “Texas” at question 1
          - you ticked a box other than “Ohio” or “Texas” at question 2
        Otherwise, go to the end of the form.

    """)
}

test "a look-back at most of the boxes allows for their question having been skipped" {
  expect look_backs_in("""
    question drives: Do you drive?
    answer: yes or no
    question vehicle: What do you drive?
    when: drives is yes
    answer: one choice
    {choice_lines(vehicles)}
    {later("weight", "vehicle is not car")}
    {later("bus_pass", "not (vehicle is not car)")}
    {later("plate", "vehicle is car, van, bus, lorry, tractor, moped")}
    {later("travel", "not (vehicle is car, van, bus, lorry, tractor, moped)")}
    """)
    == [
      "you ticked a box other than “Car” at question 2.",
      "you ticked “Car” or nothing at question 2.",
      "you ticked a box at question 2.",
      "you ticked nothing at question 2.",
    ]
}

test "a look-back still names four boxes, half of them, or any that can be ticked together" {
  expect look_backs_in("""
    question vehicle: What do you drive?
    answer: one choice
    {choice_lines(vehicles)}
    question owned: Which have you owned?
    answer: many choices
    {choice_lines(vehicles)}
    question month: When did you start?
    answer: one choice
    {choice_lines(months[..10])}
    {later("four", "vehicle is car, van, bus, lorry")}
    {later("many", "owned includes car, van, bus, lorry, tractor")}
    {later("half", "month is january, february, march, april, may")}
    """)
    == [
      "you ticked “Car” or “Van” or “Bus” or “Lorry” at question 1.",
      "you ticked “Car” or “Van” or “Bus” or “Lorry” or “Tractor” at question 2.",
      "you ticked “January” or “February” or “March” or “April” or “May” at question 3.",
    ]
}

test "a look-back leaves out the boxes that nobody who gets there has ticked" {
  expect look_backs_in("""
    question vehicle: What do you drive?
    answer: one choice
    {choice_lines(vehicles)}
    question age: How old are you?
    answer: whole number
    question licence: Which licence?
    when: vehicle is not car, van or age is less than 0
    answer: yes or no
    question since: Since when?
    when: licence is yes
    answer: date
    question weight: How heavy is it?
    when: licence is yes and vehicle is not bus
    answer: number
    """)
    == [
      "you ticked “Bus” or “Lorry” or “Tractor” or “Moped” at question 1.",
      "you ticked “Lorry” or “Tractor” or “Moped” at question 1.",
    ]
}

test "a look-back says which boxes have to be blank" {
  source = """
    title: Income
    question income: Which of these do you get?
      answer: many choices
      choice wages: Wages
      choice pension: A pension
      choice rent: Rent from a lodger
    question live: What do you live on?
      when: not (income includes wages, pension)
      answer: text
    question name: What is your name?
      answer: text
    question stopped: When did you stop work?
      when: income includes pension and not (income includes wages)
      answer: date
    """
  expect outline_of(source) == """
    Income

    1  Which of these do you get?
        [ ] Wages
        [ ] A pension
        [ ] Rent from a lodger

    2  What do you live on?
        Look back: answer this question only if you ticked neither “Wages” nor “A pension” at question 1.
        Otherwise, go to question 3.

    3  What is your name?

    4  When did you stop work?
        Look back: answer this question only if all of these are true:
          - you ticked “A pension” at question 1
          - you did not tick “Wages” at question 1
        Otherwise, go to the end of the form.

    """
}

test "two `is not` tests of one list leave just the boxes that pass both" {
  source = """
    title: Vehicles
    question vehicle: What do you drive?
      answer: one choice
      choice car: Car
      choice van: Van
      choice bus: Bus
      choice lorry: Lorry
    question licence: What is your licence number?
      when: vehicle is not car
      answer: text
    question weight: What does it weigh?
      when: vehicle is not car and vehicle is not bus
      answer: number
    question sign: Sign here.
      answer: text
    """
  expect outline_of(source) == """
    Vehicles

    1  What do you drive?
        [ ] Car -> Go to question 4
        [ ] Van -> Go to question 2
        [ ] Bus -> Go to question 2
        [ ] Lorry -> Go to question 2

    2  What is your licence number?

    3  What does it weigh?
        Look back: answer this question only if you ticked “Van” or “Lorry” at question 1.
        Otherwise, go to question 4.

    4  Sign here.

    """
}

test "a look-back says when a question may have been skipped" {
  source = """
    title: Low income
    question works: Are you in paid work?
      answer: yes or no
    question pay: What is your weekly pay, in pounds?
      when: works is yes
      answer: number
    question rent: What is your weekly rent, in pounds?
      answer: number
    question name: What is your name?
      answer: text
    question food: How do you pay for food?
      when: not (pay is at least 250.5)
      answer: text
    question address: What is your address?
      answer: text
    question tax: What is your tax code?
      when: pay is at least 250.50
      answer: text
    question phone: What is your phone number?
      answer: text
    question cheap: Is your landlord a relative?
      when: not (rent is more than 40)
      answer: yes or no
    """
  expect outline_of(source) == """
    Low income

    1  Are you in paid work?
        [ ] Yes -> Go to question 2
        [ ] No -> Go to question 3

    2  What is your weekly pay, in pounds?

    3  What is your weekly rent, in pounds?

    4  What is your name?

    5  How do you pay for food?
        Look back: answer this question only if your answer to question 2 is less than 250.50, or you skipped it.
        Otherwise, go to question 6.

    6  What is your address?

    7  What is your tax code?
        Look back: answer this question only if your answer to question 2 is at least 250.50.
        Otherwise, go to question 8.

    8  What is your phone number?

    9  Is your landlord a relative?
        Look back: answer this question only if your answer to question 3 is at most 40.
        Otherwise, go to the end of the form.
        [ ] Yes
        [ ] No

    """
}

test "a look-back leaves out the limit that a jump has dealt with" {
  source = """
    title: Savings
    question savings: How much do you have in savings, in pounds?
      answer: number
    question name: What is your name?
      when: savings is at most 16000
      answer: text
    question accounts: List your accounts.
      when: savings is more than 6000 and savings is at most 16000
      answer: long text
    question sign: Sign here.
      answer: text
    """
  expect outline_of(source) == """
    Savings

    1  How much do you have in savings, in pounds?
        -> If your answer is at most 16000, go to question 2
        -> If your answer is more than 16000, go to question 4

    2  What is your name?

    3  List your accounts.
        Look back: answer this question only if your answer to question 1 is more than 6000.
        Otherwise, go to question 4.

    4  Sign here.

    """
}

// The last question's look-back, without its first and last words.
fn last_look_back(source: Str) -> Text {
  steps = master_of(source).steps
  passages = wording.look_back(steps[steps.size - 1])
  passages[..passages.size - 1]
    .map(passage => passage.text)
    .join(" ")
    .trim_prefix("Look back: answer this question only if ")
}

test "a look-back only mentions skipping if somebody who gets there could have skipped" {
  low_pay = "your answer to question 2 is less than 250.50"
  expect last_look_back(weekly_pay + asked_when("food", "not (pay is at least 250.5)"))
    == "{low_pay}, or you skipped it."
  expect last_look_back(weekly_pay + asked_when("cheap", "not (rent is more than 40)"))
    == "your answer to question 3 is at most 40."

  // Those who don't work are sent past both of these.
  expect last_look_back(
    weekly_pay
      + asked_when("job", "works is yes")
      + asked_when("food", "works is yes and not (pay is at least 250.5)")
  ) == "{low_pay}."

  // Here they do get there, even though the other statement turns them away.
  expect last_look_back(
    weekly_pay + asked_when("food", "works is yes and not (pay is at least 250.5)")
  ) == "all of these are true: you ticked “Yes” at question 1 {low_pay}, or you skipped it"
}

test "a test is left out if it's settled, and otherwise kept whole" {
  settled = weekly_pay + asked_when("lease", "rent is at least 5")
  expect last_look_back(settled + asked_when("why", "rent is at least 5 and rent is less than 9"))
    == "your answer to question 3 is less than 9."
  expect last_look_back(settled + asked_when("why", "rent is at least 5 and rent is not 5"))
    == "your answer to question 3 is less than 5, or more than 5."
}

test "a look-back allows for a blank, though everybody was asked" {
  expect outline.render(master_of(optional_rent))
    .contains("question 1 is at most 40, or you skipped it.")
  ticks = optional_rent
    .replace("number", "yes or no")
    .replace("not (rent is more than 40)", "rent is yes, no")
  expect outline.render(master_of(ticks))
    .contains("only if you ticked “Yes” or “No” at question 1.")
}

test "a test that every answer passes only asks whether there is one" {
  source = """
    title: Travel costs
    question miles: How many miles did you drive?
      optional: yes
      answer: whole number
    question name: What is your name?
      answer: text
    question plate: What is your car’s registration?
      when: miles is at least 0
      answer: text
    question address: What is your address?
      answer: long text
    question fare: What was your fare?
      when: not (miles is at least 0)
      answer: number
    """
  expect outline_of(source) == """
    Travel costs

    1  How many miles did you drive? (optional)

    2  What is your name?

    3  What is your car’s registration?
        Look back: answer this question only if you answered question 1.
        Otherwise, go to question 4.

    4  What is your address?

    5  What was your fare?
        Look back: answer this question only if you skipped question 1.
        Otherwise, go to the end of the form.

    """
}

test "a part can test an earlier part, and a question outside its entry" {
  source = """
    title: School meals
    question income: What is your yearly income, in pounds?
      answer: number
    question benefit: Do you get a benefit?
      answer: yes or no
    question children: Tell us about each child.
      answer: repeated
      item: Child
      room: 2
      part born: When was the child born?
        answer: date
      part school: Which school does the child go to?
        when: born is before 2022-09-01
        answer: text
      part name: What is the child’s name?
        answer: text
      part diet: What can’t the child eat?
        when: born is before 2022-09-01 and (income is less than 7400 or benefit is yes)
        answer: text
    question sign: Sign here.
      answer: text
    """
  expect outline_of(source) == """
    School meals

    1  What is your yearly income, in pounds?

    2  Do you get a benefit?
        [ ] Yes
        [ ] No

    3  Tell us about each child.

    3.1  When was the child born?
        -> If your answer is before 1 September 2022, go to question 3.2 in this entry
        -> If your answer is on or after 1 September 2022, go to question 3.3 in this entry

    3.2  Which school does the child go to?

    3.3  What is the child’s name?

    3.4  What can’t the child eat?
        Look back: answer this question only if all of these are true:
          - your answer to question 3.1 in this entry is before 1 September 2022
          - at least one of these is true:
            - your answer to question 1 is less than 7400
            - you ticked “Yes” at question 2
        Otherwise, go to the end of this entry.

        -> After the last entry, go to question 4

    4  Sign here.

    """
}

test "a look-back at a part says which item is meant" {
  more = "part range: Range?\nwhen: electric is yes\nanswer: number\npart fuel: Fuel?\nanswer: text"
  last = "part tank: Tank?\nwhen: electric is no\nanswer: number"
  printed = outline.render(
    master_of(cars_and_chargers.replace("question name", "{more}\n{last}\nquestion name"))
  )
  expect printed.contains("only if you ticked “No” at question 2.1 in this entry.")
}
