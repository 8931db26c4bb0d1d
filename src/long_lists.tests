// Whole forms with long lists of choices: what their outlines say, and that they fit on paper.
import ./documents
import ./forms { Mistake }
import ./pdf { PaperSize }
import ./printed { box_lines, choice_lines, master_of, states }

fn residence(labels: [Text]) -> Text {
  """
    question state: Which state do you live in?
    answer: one choice
    {choice_lines(labels)}
    question borough: Which borough?
    when: state is alaska
    answer: text
    question sign: Sign here.
    answer: text
    """
}

test "a long list with one follow-up question fits" {
  master = master_of(residence(states[..each(23, 30)]))
  expect documents.make_all(master, each(PaperSize.all)).size == 3
}

test "a long list has its commonest direction once, below the boxes" {
  expect master_of(residence(states[..30])).outline() == """
    Test

    1  Which state do you live in?
        [ ] Alabama
        [ ] Alaska -> Go to question 2
    {box_lines(states[2..30])}
        -> If your box has no direction, go to question 3

    2  Which borough?

    3  Sign here.

    """
}

const months: List<Text> = [
  "January", "February", "March", "April", "May", "June", "July", "August", "September", "October",
  "November", "December",
]

test "twelve choices keep their directions, and a tie goes to the earliest place" {
  master = master_of("""
    question month: When did you start?
    answer: one choice
    {choice_lines(months)}
    question heating: What did heating cost?
    when: month is january
    answer: number
    question state: Where do you work?
    answer: one choice
    {choice_lines(states[..14])}
    question office: Which office?
    when: state is delaware, florida, georgia, hawaii, idaho, illinois, indiana
    answer: text
    question sign: Sign here.
    answer: text
    """)
  expect master.outline() == """
    Test

    1  When did you start?
        [ ] January -> Go to question 2
    {box_lines(months[1..], " -> Go to question 3")}

    2  What did heating cost?

    3  Where do you work?
    {box_lines(states[..7], " -> Go to question 5")}
    {box_lines(states[7..14])}
        -> If your box has no direction, go to question 4

    4  Which office?

    5  Sign here.

    """
}

test "a list that's still too long is refused" {
  master = master_of(residence(states[..2] + List.filled_by(198, at => "Office {at}")))
  message = "this doesn't fit on one standard page, so shorten it or split it"
  expect documents.make_all(master, :a4) fails Mistake { line: 2, message }
}
