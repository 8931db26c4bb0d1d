// Whole forms with long lists of choices: what their outlines say, and that they fit on paper.
import ./documents
import ./forms { Mistake }
import ./pdf { PaperSize }
import ./staff_guide
import ./testing/samples { box_lines, choice_lines, master_of, states }

fn residence(labels: [Text]) -> Text {
  """
    question state: Which state do you live in?
    answer: one choice
    {choice_lines(labels)}
    question borough: Which borough?
    when: state is alaska
    answer: text
    question sign: Sign here.
    answer: text
    """
}

test "a long list with one follow-up question fits" {
  master = master_of(residence(states[..each(23, 30)]))
  expect documents.make_all(master, each(PaperSize.all)).size == 3
}

test "a list fits if a longer one does" {
  (count, paper) = each((48, PaperSize.a4), (45, PaperSize.letter))
  master = master_of("""
    question state: Which state do you live in?
    answer: one choice
    {choice_lines(states[..count])}
    question address: What is your address?
    answer: long text
    """)
  expect documents.make_all(master, paper).map(document => document.page_count)
    == [2, 3, if paper is :a4 { 3 } else { 1 }]
}

test "a long list has its commonest direction once, below the boxes" {
  expect master_of(residence(states[..30])).outline() == """
    Test

    1  Which state do you live in?
        [ ] Alabama
        [ ] Alaska -> Go to question 2
    {box_lines(states[2..30])}
        -> If your box has no direction, go to question 3

    2  Which borough?

    3  Sign here.

    """
}

const months: List<Text> = [
  "January", "February", "March", "April", "May", "June", "July", "August", "September", "October",
  "November", "December",
]

test "twelve choices keep their directions, and a tie goes to the earliest place" {
  master = master_of("""
    question month: When did you start?
    answer: one choice
    {choice_lines(months)}
    question heating: What did heating cost?
    when: month is january
    answer: number
    question state: Where do you work?
    answer: one choice
    {choice_lines(states[..14])}
    question office: Which office?
    when: state is delaware, florida, georgia, hawaii, idaho, illinois, indiana
    answer: text
    question sign: Sign here.
    answer: text
    """)
  expect master.outline() == """
    Test

    1  When did you start?
        [ ] January -> Go to question 2
    {box_lines(months[1..], " -> Go to question 3")}

    2  What did heating cost?

    3  Where do you work?
    {box_lines(states[..7], " -> Go to question 5")}
    {box_lines(states[7..14])}
        -> If your box has no direction, go to question 4

    4  Which office?

    5  Sign here.

    """
}

test "a list that's still too long is refused" {
  master = master_of(residence(states[..2] + List.filled_by(198, at => "Office {at}")))
  message = "this doesn't fit on one standard page, so shorten it or split it"
  expect documents.make_all(master, :a4) fails Mistake { line: 2, message }
}

type Branch = Int where 0 <= it <= 3

// Each of the first states leads to its branch's own question, or for branch 0 past them all.
fn branching(branches: [Branch]) -> Text {
  var source = "question state: Where?\nanswer: one choice\n"
  var leading_to = List.filled(4, List<Text>())
  for at, branch in branches {
    source += "choice c{at}: {states[at]}\n"
    leading_to[branch].push("c{at}")
  }

  for branch in 1..=3 {
    ids = leading_to[branch]
    if not ids.is_empty() {
      source += "question b{branch}: Why?\nwhen: state is {ids.join(", ")}\nanswer: text\n"
    }
  }

  source
}

test "a list prints as few directions as it may, and every box and code still has one" (
  pattern: List<Branch>,
  extra: u8,
) {
  cycle = pattern + [1]
  branches = List.filled_by(10 + extra % 21, at => cycle[at % cycle.size])
  in_order = [1, 2, 3, 0].filter(branch => branches.any(each => each == branch))
  places = branches.map(branch => {
    number = 2 + in_order.count(each => 0 < each < branch)
    if branch == 0 { "the end of the form" } else { "question {number}" }
  })

  most = in_order.map(branch => branches.count(each => each == branch)).max()
  shared = in_order.first_where(branch => branches.count(each => each == branch) == most)
  master = master_of(branching(branches))
  printed = "{master.outline()}\n".lines()[3..]
  is_routed = in_order.size > 1
  is_shared = is_routed and branches.size > 12
  for at, place in places {
    has_own = is_routed and not (is_shared and shared == branches[at])
    expect printed[at] == "    [ ] {states[at]}{if has_own { " -> Go to {place}" } else { "" }}"
    if is_routed {
      expect staff_guide.code_line(master.entries[0], at).ends_with("= c{at} (Go to {place})")
    }

    if is_routed and not has_own {
      expect printed[places.size] == "    -> If your box has no direction, go to {place}"
    }
  }

  if not is_shared { expect printed[places.size] == "" }
}

fn look_backs_in(questions: Str) -> List<Text> {
  outline = master_of(questions).outline()
  opening = "    Look back: answer this question only if "
  outline.lines().filter_map(line => line.strip_prefix(opening).map(rest => copy rest))
}

test "two look-backs at nearly all of 50 states name the rest, and fit" {
  master = master_of("""
    question state: Which state do you live in?
    answer: one choice
    {choice_lines(states)}
    question born: Which state were you born in?
    answer: one choice
    {choice_lines(states)}
    question name: What is your name?
    answer: text
    question why: Why are you applying in Texas?
    when: state is not texas and born is not texas, ohio
    answer: text
    """)
  expect documents.make_all(master, :a4).size == 3
  expect master.outline().ends_with("""
    4  Why are you applying in Texas?
        Look back: answer this question only if all of these are true:
          - you ticked a box other than “Texas” at question 1
          - you ticked a box other than “Ohio” or “Texas” at question 2
        Otherwise, go to the end of the form.

    """)
}

const vehicles: List<Text> = ["Car", "Van", "Bus", "Lorry", "Tractor", "Moped"]

// A question for everyone, and then one that has to look back.
fn later(id: Str, condition: Str) -> Text {
  """
    question before_{id}: Name?
    answer: text
    question {id}: Why?
    when: {condition}
    answer: text
    """
}

test "a look-back at most of the boxes allows for their question having been skipped" {
  expect look_backs_in("""
    question drives: Do you drive?
    answer: yes or no
    question vehicle: What do you drive?
    when: drives is yes
    answer: one choice
    {choice_lines(vehicles)}
    {later("weight", "vehicle is not car")}
    {later("bus_pass", "not (vehicle is not car)")}
    {later("plate", "vehicle is car, van, bus, lorry, tractor, moped")}
    {later("travel", "not (vehicle is car, van, bus, lorry, tractor, moped)")}
    """)
    == [
      "you ticked a box other than “Car” at question 2.",
      "you ticked “Car” or nothing at question 2.",
      "you ticked a box at question 2.",
      "you ticked nothing at question 2.",
    ]
}

test "a look-back still names four boxes, half of them, or any that can be ticked together" {
  expect look_backs_in("""
    question vehicle: What do you drive?
    answer: one choice
    {choice_lines(vehicles)}
    question owned: Which have you owned?
    answer: many choices
    {choice_lines(vehicles)}
    question month: When did you start?
    answer: one choice
    {choice_lines(months[..10])}
    {later("four", "vehicle is car, van, bus, lorry")}
    {later("many", "owned includes car, van, bus, lorry, tractor")}
    {later("half", "month is january, february, march, april, may")}
    """)
    == [
      "you ticked “Car” or “Van” or “Bus” or “Lorry” at question 1.",
      "you ticked “Car” or “Van” or “Bus” or “Lorry” or “Tractor” at question 2.",
      "you ticked “January” or “February” or “March” or “April” or “May” at question 3.",
    ]
}

test "a long list in an entry is routed and looked back at within that entry" {
  master = master_of("""
    question children: Tell us about each child.
    answer: repeated
    item: Child
    room: 2
    part born: Where was the child born?
    answer: one choice
    {choice_lines(states[..13])}
    part borough: Which borough?
    when: born is alaska
    answer: text
    part name: What is the child’s name?
    answer: text
    part county: Which county?
    when: born is not alaska
    answer: text
    part age: How old is the child?
    answer: number
    """)
  expect master.outline().contains("""
        [ ] Alaska -> Go to question 1.2 in this entry
    {box_lines(states[2..13])}
        -> If your box has no direction, go to question 1.3 in this entry

    """)
  expect master.outline()
    .contains("only if you ticked a box other than “Alaska” at question 1.1 in this entry.\n")
}

test "a look-back leaves out the boxes that nobody who gets there has ticked" {
  expect look_backs_in("""
    question vehicle: What do you drive?
    answer: one choice
    {choice_lines(vehicles)}
    question age: How old are you?
    answer: whole number
    question licence: Which licence?
    when: vehicle is not car, van or age is less than 0
    answer: yes or no
    question since: Since when?
    when: licence is yes
    answer: date
    question weight: How heavy is it?
    when: licence is yes and vehicle is not bus
    answer: number
    """)
    == [
      "you ticked “Bus” or “Lorry” or “Tractor” or “Moped” at question 1.",
      "you ticked “Lorry” or “Tractor” or “Moped” at question 1.",
    ]
}
