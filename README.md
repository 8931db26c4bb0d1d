# paperform

Turns an online form's conditional questions into numbered paper forms. It works out directions such as "No: go to question 12", and adds a look-back where one answer isn't enough.

    stet build                                          # writes the program to tmp/main
    tmp/main outline examples/housing.form              # prints the numbers and directions
    tmp/main build examples/housing.form --out tmp/pdf  # A4, or add --paper letter

`build` writes these files:

| File | What it is |
|-|-|
| form.pdf, form-large-print.pdf | The form, in 11-point and 18-point type |
| continuation-sheets.pdf, continuation-sheets-large-print.pdf | A sheet for each repeated question, if there are any |
| staff-guide.pdf | Each question's field, answer codes and directions, for typing in replies |

The exit code is 1 for a mistake in the form, whose line is reported, and 2 for a wrong command line or a file that can't be read or written.

## Writing a form

    title: Parking permit
    intro: Please write in black ink.

    section: Your cars

    question drives: Do you have a car?
      answer: yes or no

    question cars: Tell us about each car.
      when: drives is yes
      answer: repeated
      item: Car
      room: 2
      part fuel: What does it run on?
        answer: one choice
        choice petrol: Petrol or diesel
        choice electric: Electricity
      part engine: What size is its engine?
        hint: In cubic centimetres.
        when: fuel is petrol
        answer: number

    closing: Send this form to the Parking Office.

Indentation doesn't matter: a `when`, a `hint` or an `optional` belongs to the nearest `question` or `part` above it, and never to a single choice. A line that begins with `#` is a comment. Each `intro` or `closing` line is a paragraph. The ids, such as `drives` and `petrol`, are the fields and codes in the staff guide. Forms are in English, and can only have the characters in Windows-1252.

**If you change an id, replace every staff guide.** Ids aren't part of the version code at the foot of each page, and nor are `intro` and `closing`. So an old guide still looks current, but gives the wrong field or code.

An `answer` is `yes or no`, `one choice`, `many choices`, `text`, `long text`, `number`, `whole number`, `date` or `repeated`. A repeated question names its `item`, may say how many there's `room` for on the form (1 by default), and then lists its parts.

`optional: yes` lets an applicant leave a question or a part blank, whatever its kind of answer. Its prompt then ends "(optional)" in every document, and the staff guide says not to chase it. Marking a repeated question doesn't make its parts optional. `optional: no` is the same as no such line. A prompt that you end with "(optional)" yourself, in any capitals, is refused. The word is allowed anywhere else.

A `when` can name any earlier question that has choices, or asks for a number or a date. A part's can also name earlier parts of the same item.

| Condition | True when |
|-|-|
| `fuel is petrol, electric` | one of those was chosen |
| `fuel is not petrol` | the question was asked, and something else was chosen |
| `income includes wages, pension` | at least one of those was ticked, for `many choices` |
| `savings is 0`, `born is not 1960-04-06` | the number or date is, or isn't, exactly that |
| `savings is less than 6000`, `is at most`, `is more than`, `is at least` | a `number` or a `whole number` compares that way |
| `born is before 1960-04-06`, `is on or before`, `is after`, `is on or after` | a `date` compares that way |
| `not (…)` | the condition in brackets is false, even if that's because its question was skipped |
| `… and …`, `… or …`, `(…)` | as usual, and `and` binds more tightly |

Every test is false of a question that was skipped or left blank. A limit on a `number` has up to nine digits, and may also have a minus sign and one or two decimals. One on a `whole number` has just the digits. One on a `date` is a real day in the years 1800 to 2999.

Where a number or a date decides what comes next, each range gets a direction below the box, such as "If your answer is at most 17, go to question 5". Where an optional question decides it, a blank gets one too: "If you leave this question blank, go to question 6".

## How many choices fit

A question has to fit on one page with its choices and directions, or the form is refused. Large print sets the limit, which is roughly:

| The list | A4 | Letter | A part, on A4 | A part, on letter |
|-|-|-|-|-|
| Short labels, and no directions | 60 | 57 | 54 | 48 |
| Names like the states', and no directions | 53 | 50 | 47 | 43 |
| One box has its own direction | 48 to 55 | 44 to 51 | 39 to 45 | 37 to 39 |
| Half the boxes have their own | 28 | 25 | 19 | 17 |

A part has less room, because its directions are longer and it has to fit on a continuation sheet, below the boxes for the applicant's name and the entry's number. An `item` name of more than one line takes more.

A hint, a look-back, a direction for a blank or longer wording leaves room for fewer. In a list of more than 12, the boxes that lead to the commonest place share one direction below the list.

A number or a date has room for about 11 directions on A4 and 10 on letter. In a part, a number has room for about 10 and 9, and a date for about 7 and 6.

## What's proved, and what's tested

Every document is set from one *master copy*, which holds each question's number, look-back and directions.

Proved of the master, for every form that's accepted:
- **The route.** An applicant who obeys its directions and look-backs answers exactly the questions that the online form asks, in order, and gets to the end. They have to carry on where there's no direction, tick just one box where one is wanted, and write each number or date that's asked for, but they may leave any optional question blank. The same holds for the parts of one item. src/filling_in.stet defines what it means to obey.
- **One direction.** Where a number or a date has directions by range, every value is in exactly one of the ranges.
- **Forward only.** Directions only name a later question or the end, and look-backs only name earlier questions.
- **The optional mark.** A prompt, as it's given to the documents, ends "(optional)" just when its question is optional.
- **Numbers.** Questions are numbered 1, 2, 3, and parts 7.1, 7.2.

Proved of the documents:
- **One page.** In both editions of the form, each question and part has these together on one page: the master's number for it, its prompt, "(optional)" if it's optional, all its choices' labels, and any directions by range or for a blank. So does each question and part in the staff guide, and each part on the continuation sheets.
- **Page breaks** never split, drop or reorder what's been drawn for a question.
- **Nothing runs off** the top or the bottom of a page, or out of the height that's set aside for its question. A letter is taken to reach its type size above the line, and a quarter of that below.
- No file is saved or removed until all the documents have been laid out.

**So the route is proved of the master, and only tested on paper.** No proof shows that look-backs are printed at all, or any direction but those by range or for a blank. Nor does one show that any direction has the right words.

The proofs start once the form file has been read, and its limits have been turned into points on a scale (src/scales.stet). They stop before the pages are written as PDF files. They don't show that a valid form is accepted, or that a build finishes in good time and without a crash.

Only tested:
- That a form file, and each `when` and `optional` in it, is read as its designer meant.
- That "(optional)" is in the outline and at the top of a continuation sheet, and that the staff guide's advice and the form's instructions mention optional questions, and that a blank counts as skipped, just when they should.
- That a blank only has a direction where one is needed.
- That each limit goes to the right point on its scale, and that a range's words, such as "more than 5 but at most 9.50", cover just its values.
- That ranges are lowest first, that neighbours are joined, and that a list has one statement about each number or date.
- That a test of many of a list's boxes, such as `is not`, takes about as long to plan as a test of one.
- That a look-back leaves out settled tests and boxes, and only says "or you skipped it" where somebody could have.
- That the master's numbers, directions and look-backs are put into the right words, and that each look-back, direction and tick box is printed in its place. That includes "Go to…" beside a box and "Now go to…" below an answer.
- That questions are printed in the master's order, with no extra ones, and that each part is in *every* entry. The proof finds it in at least one.
- That a list is only refused if no division among up to three columns fits.
- Which direction a long list prints below its boxes, and when a look-back names the remaining boxes instead. The route is proved either way.
- That every page of an entry says which entry it belongs to, and that every page of a continuation sheet has a box for the applicant's name and for the number of each entry on it.
- The directions that lead from one item of a repeated question to the next, and to and from continuation sheets.
- That wrapping loses no words, and cuts them and puts hyphens only where it should, that it keeps "question" with its number, and that text stays within the side margins and clear of other text.
- That words and boxes can be seen against their background, and that large print is large throughout.
- That the title, introduction, instructions, section headings and closing are printed.
- That every look-back turns somebody away, and that each jump goes as far as it can.
- The version code, and which pages go into which file.
- That a failing disk, a kill, a power cut or a second build never leaves documents from two builds in the folder.
- The PDF files' structure, the fonts' descriptors and the letters' widths, which only this project's own tests have read. The fonts aren't embedded.

For most of those, test/follow.py builds 190 random forms, on both sizes of paper, of which 40 have long wording and columns of choices. It fills in both editions from the printed words alone, through entries and continuation sheets, and follows the staff guide too. It tries every combination of the answers that a condition can depend on, and every possible item in each entry, but only a sample of mixed lists of items.

test/follow_limits.py does the same for 60 forms whose conditions test numbers and dates. It writes each limit, and a value on each side of it, including fractions of a hundredth. test/follow_optional.py does it for 60 forms with optional questions, which it both answers and leaves blank.
