import ./form_file
import ./testing/samples { asked_when, bus_pass, housing, master_of, weekly_pay }

const permit = """
  title: Permit
  intro: Use ink.
  section: You
  question home: Where do you live?
    hint: Most of the year.
    answer: one choice
    choice house: A house
    choice flat: A flat
  question born: When were you born?
    answer: date
  question cars: List your cars.
    when: home is house
    answer: repeated
    item: Car
    room: 2
    part fuel: What does it run on?
      hint: See its papers.
      answer: many choices
      choice petrol: Petrol
  closing: Post it.
  """

fn version_of(source: Str) -> Text { code(Master(form_file.parse(source))) }

test "the version changes with anything that an applicant reads in a question" {
  (before, after) = each(
    ("title: Permit", "title: Pass"),
    ("section: You", "section: Home"),
    ("you live", "you stay"),
    ("Most of", "All of"),
    ("A flat", "A boat"),
    ("answer: date", "answer: number"),
    ("answer: date", "answer: whole number"),
    ("home is house", "home is flat"),
    ("item: Car", "item: Van"),
    ("room: 2", "room: 4"),
    ("run on", "burn"),
    ("its papers", "its cap"),
    ("many choices", "one choice"),
    ("answer: date", "answer: date\noptional: yes"),
    ("room: 2", "room: 2\noptional: yes"),
    ("many choices", "many choices\noptional: yes"),
  )
  expect version_of(permit.replace(before, after)) != version_of(permit)
}

test "the version changes with a limit, whether a direction or a look-back prints it" {
  source = each(bus_pass, weekly_pay + asked_when("why", "rent is less than 18"))
  expect code(master_of(source.replace("18", "19"))) != code(master_of(source))
}

// It has no optional question, and replies that were printed before those existed have this code.
expect version_of(housing) == "B50637DB"

// Replies that have already been printed have this code.
expect version_of(permit.replace("born?", "born?\noptional: yes")) == "A23DEFB3"

test "the version stays the same while old replies still match the guide" {
  (before, after) = each(
    ("section:", "# A comment.\n\nsection:"),
    ("Use ink", "Use a pen"),
    ("Post it", "Bring it"),
    ("question born", "question birth"),
    ("choice flat", "choice apartment"),
    ("home is house", "home is not flat"),
  )
  expect permit.contains(before)
  expect version_of(permit.replace(before, after)) == version_of(permit)
}
