// The owner's examples of conditions on numbers and dates.
import ./testing/samples { outline_of, refusal }

test "a number has a direction for each range, and for a limit on its own" {
  source = """
    title: Help with rent
    question savings: How much do you have in savings, in pounds?
      answer: number
    question accounts: List your accounts.
      when: savings is more than 6000 and savings is at most 16000
      answer: long text
    question why: Why do you need help?
      when: savings is more than 16000.00
      answer: long text
    question profit: What was your profit last year, in pounds?
      answer: number
    question loss: How did you cover the loss?
      when: profit is less than -500.5
      answer: long text
    question dormant: Did you trade at all?
      when: profit is 0
      answer: yes or no
    question sign: Sign here.
      answer: text
    """
  expect outline_of(source) == """
    Help with rent

    1  How much do you have in savings, in pounds?
        -> If your answer is at most 6000, go to question 4
        -> If your answer is more than 6000 but at most 16000, go to question 2
        -> If your answer is more than 16000, go to question 3

    2  List your accounts.
        -> Now go to question 4

    3  Why do you need help?

    4  What was your profit last year, in pounds?
        -> If your answer is less than -500.50, go to question 5
        -> If your answer is at least -500.50 but less than 0, go to question 7
        -> If your answer is 0, go to question 6
        -> If your answer is more than 0, go to question 7

    5  How did you cover the loss?
        -> Now go to question 7

    6  Did you trade at all?
        [ ] Yes
        [ ] No

    7  Sign here.

    """
}

test "whole numbers are only at least or at most something" {
  source = """
    title: Bus pass
    question age: How old are you?
      answer: whole number
    question guardian: Who looks after you?
      when: age is less than 18
      answer: text
    question job: What is your job?
      when: age is more than 17 and age is at most 64
      answer: text
    question people: How many other people live with you?
      answer: whole number
    question names: What are their names?
      when: people is not 0
      answer: long text
    question route: Which route do you use most?
      when: age is at least 65 or age is less than 18
      answer: text
    """
  expect outline_of(source) == """
    Bus pass

    1  How old are you?
        -> If your answer is at most 17, go to question 2
        -> If your answer is at least 18 but at most 64, go to question 3
        -> If your answer is at least 65, go to question 4

    2  Who looks after you?
        -> Now go to question 4

    3  What is your job?

    4  How many other people live with you?
        -> If your answer is 0, go to question 6
        -> If your answer is at least 1, go to question 5

    5  What are their names?

    6  Which route do you use most?
        Look back: answer this question only if your answer to question 1 is at most 17, or at least 65.
        Otherwise, go to the end of the form.

    """
}

test "dates are only before, or on or after, some day" {
  source = """
    title: Library card
    question born: What is your date of birth?
      answer: date
    question school: Which school do you go to?
      when: born is after 2012-02-28
      answer: text
    question pension: What is your pension number?
      when: born is on or before 1959-12-31
      answer: text
    question name: What is your name?
      answer: text
    question card: What was your old card’s number?
      when: born is on or after 1975-07-01 and born is before 1990-05-01
      answer: text
    """
  expect outline_of(source) == """
    Library card

    1  What is your date of birth?
        -> If your answer is before 1 January 1960, go to question 3
        -> If your answer is on or after 1 January 1960 but before 29 February 2012, go to question 4
        -> If your answer is on or after 29 February 2012, go to question 2

    2  Which school do you go to?
        -> Now go to question 4

    3  What is your pension number?

    4  What is your name?

    5  What was your old card’s number?
        Look back: answer this question only if your answer to question 1 is on or after 1 July 1975 but before 1 May 1990.
        Otherwise, go to the end of the form.

    """
}

test "a look-back says when a question may have been skipped" {
  source = """
    title: Low income
    question works: Are you in paid work?
      answer: yes or no
    question pay: What is your weekly pay, in pounds?
      when: works is yes
      answer: number
    question rent: What is your weekly rent, in pounds?
      answer: number
    question name: What is your name?
      answer: text
    question food: How do you pay for food?
      when: not (pay is at least 250.5)
      answer: text
    question address: What is your address?
      answer: text
    question tax: What is your tax code?
      when: pay is at least 250.50
      answer: text
    question phone: What is your phone number?
      answer: text
    question cheap: Is your landlord a relative?
      when: not (rent is more than 40)
      answer: yes or no
    """
  expect outline_of(source) == """
    Low income

    1  Are you in paid work?
        [ ] Yes -> Go to question 2
        [ ] No -> Go to question 3

    2  What is your weekly pay, in pounds?

    3  What is your weekly rent, in pounds?

    4  What is your name?

    5  How do you pay for food?
        Look back: answer this question only if your answer to question 2 is less than 250.50, or you skipped it.
        Otherwise, go to question 6.

    6  What is your address?

    7  What is your tax code?
        Look back: answer this question only if your answer to question 2 is at least 250.50.
        Otherwise, go to question 8.

    8  What is your phone number?

    9  Is your landlord a relative?
        Look back: answer this question only if your answer to question 3 is at most 40.
        Otherwise, go to the end of the form.
        [ ] Yes
        [ ] No

    """
}

test "a look-back leaves out the limit that a jump has dealt with" {
  source = """
    title: Savings
    question savings: How much do you have in savings, in pounds?
      answer: number
    question name: What is your name?
      when: savings is at most 16000
      answer: text
    question accounts: List your accounts.
      when: savings is more than 6000 and savings is at most 16000
      answer: long text
    question sign: Sign here.
      answer: text
    """
  expect outline_of(source) == """
    Savings

    1  How much do you have in savings, in pounds?
        -> If your answer is at most 16000, go to question 2
        -> If your answer is more than 16000, go to question 4

    2  What is your name?

    3  List your accounts.
        Look back: answer this question only if your answer to question 1 is more than 6000.
        Otherwise, go to question 4.

    4  Sign here.

    """
}

test "a part can test an earlier part, and a question outside its entry" {
  source = """
    title: School meals
    question income: What is your yearly income, in pounds?
      answer: number
    question benefit: Do you get a benefit?
      answer: yes or no
    question children: Tell us about each child.
      answer: repeated
      item: Child
      room: 2
      part born: When was the child born?
        answer: date
      part school: Which school does the child go to?
        when: born is before 2022-09-01
        answer: text
      part name: What is the child’s name?
        answer: text
      part diet: What can’t the child eat?
        when: born is before 2022-09-01 and (income is less than 7400 or benefit is yes)
        answer: text
    question sign: Sign here.
      answer: text
    """
  expect outline_of(source) == """
    School meals

    1  What is your yearly income, in pounds?

    2  Do you get a benefit?
        [ ] Yes
        [ ] No

    3  Tell us about each child.

    3.1  When was the child born?
        -> If your answer is before 1 September 2022, go to question 3.2 in this entry
        -> If your answer is on or after 1 September 2022, go to question 3.3 in this entry

    3.2  Which school does the child go to?

    3.3  What is the child’s name?

    3.4  What can’t the child eat?
        Look back: answer this question only if all of these are true:
          - your answer to question 3.1 in this entry is before 1 September 2022
          - at least one of these is true:
            - your answer to question 1 is less than 7400
            - you ticked “Yes” at question 2
        Otherwise, go to the end of this entry.

        -> After the last entry, go to question 4

    4  Sign here.

    """
}

test "no whole number is between 17 and 18" {
  source = """
    title: Bus pass
    question age: How old are you?
      answer: whole number
    question school: Which school do you go to?
      when: age is more than 17 and age is less than 18
      answer: text
    """
  expect refusal(source) == "5: no applicant can meet this condition"
}

test "a day that doesn't exist is refused" {
  source = """
    title: Moving home
    question moved: When did you move in?
      answer: date
    question before: Where did you live before?
      when: moved is after 2027-02-29
      answer: text
    """
  message =
    "'2027-02-29' can't be a limit on 'moved', which needs a real day in the years 1800 to 2999, "
      + "written like 1960-04-06"
  expect refusal(source) == "5: {message}"
}
