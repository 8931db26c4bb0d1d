# paperform

Turns an online form's conditional questions into numbered paper forms. It works out directions such as "No: go to question 12", and adds a look-back where one answer isn't enough.

    stet build                                          # writes the program to tmp/main
    tmp/main outline examples/housing.form              # prints the numbers and directions
    tmp/main build examples/housing.form --out tmp/pdf  # A4, or add --paper letter

`build` writes these files:

| File | What it is |
|-|-|
| form.pdf, form-large-print.pdf | The form, in 11-point and 18-point type |
| continuation-sheets.pdf, continuation-sheets-large-print.pdf | A sheet for each repeated question, if there are any |
| staff-guide.pdf | Each question's field, answer codes and directions, for typing in replies |

The exit code is 1 for a mistake in the form, whose line is reported, and 2 for a wrong command line or a file that can't be read or written.

## Writing a form

    title: Parking permit
    intro: Please write in black ink.

    section: Your cars

    question drives: Do you have a car?
      answer: yes or no

    question cars: Tell us about each car.
      when: drives is yes
      answer: repeated
      item: Car
      room: 2
      part fuel: What does it run on?
        answer: one choice
        choice petrol: Petrol or diesel
        choice electric: Electricity
      part engine: What size is its engine?
        hint: In cubic centimetres.
        when: fuel is petrol
        answer: number

    closing: Send this form to the Parking Office.

Indentation doesn't matter, and a line that begins with `#` is a comment. Each `intro` or `closing` line is a paragraph. The ids, such as `drives` and `petrol`, are the fields and codes in the staff guide.

An `answer` is `yes or no`, `one choice`, `many choices`, `text`, `long text`, `number`, `date` or `repeated`. A repeated question names its `item`, may say how many there's `room` for on the form (1 by default), and then lists its parts.

A `when` can name any earlier question that has choices. A part's can also name earlier parts of the same item.

| Condition | True when |
|-|-|
| `fuel is petrol, electric` | one of those was chosen |
| `fuel is not petrol` | the question was asked, and something else was chosen |
| `income includes wages, pension` | at least one of those was ticked, for `many choices` |
| `not (…)` | the condition in brackets is false, even if that's because its question was skipped |
| `… and …`, `… or …`, `(…)` | as usual, and `and` binds more tightly |

## What's proved, and what's tested

Proved, for every form:
- The planned directions take every applicant through exactly the questions that the online conditions ask, in order, and then to the end.
- Every planned jump goes forward. A look-back only names earlier questions, provided that the designer's condition does.
- Page breaks never split, drop or reorder a block, and the blocks' heights never add up to more than a page.
- No file is saved or removed until all the documents have been laid out.

Only tested:
- Reading the form file, and putting the planned directions into words and onto the page. test/follow.py fills in the PDFs of random forms as every possible applicant, using only the printed words.
- The directions that lead from one item of a repeated question to the next, and to and from continuation sheets.
- That a question and all its choices are drawn inside one block, and so share a page.
- That numbers are the same in every document. They're assigned once, before anything is laid out.
- That every look-back turns somebody away, and that each jump goes as far as it can.
- The PDF files' structure, which only this project's own tests have read.
