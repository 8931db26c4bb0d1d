# paperform

paperform makes the paper version of an online form. Online, a question only appears if the earlier answers call for it. Paper can't hide a question, so it has to tell people where to go next.

You list the questions, and say when each one applies. paperform numbers them and works out directions such as "No: go to question 12". Where one answer isn't enough, it adds a *look-back*, which tells the applicant to check an earlier answer. It then writes the form in standard and large print, with continuation sheets and a guide for the staff who type in the replies.

## A first form

This is examples/parking.form. Each `when` line says who is asked that question.

```
title: Parking permit
intro: Please write in black ink.

section: Your cars

question drives: Do you have a car?
  answer: yes or no

question cars: Tell us about each car.
  when: drives is yes
  answer: repeated
  item: Car
  room: 2
  part fuel: What does it run on?
    answer: one choice
    choice petrol: Petrol or diesel
    choice electric: Electricity
  part engine: What size is its engine?
    hint: In cubic centimetres.
    when: fuel is petrol
    answer: number

section: About you

question address: What is your address?
  answer: long text

question garage: Does your home have a garage?
  when: drives is yes
  answer: yes or no

closing: Send this form to the Parking Office.
```

From the project's folder, build the program, which is written to tmp/main. Then print the form's outline, to proofread its numbers and directions:

```
stet build
tmp/main outline examples/parking.form
```

The outline is:

```
Parking permit

== Your cars ==

1  Do you have a car?
    [ ] Yes -> Go to question 2
    [ ] No -> Go to question 3

2  Tell us about each car.

2.1  What does it run on?
    [ ] Petrol or diesel -> Go to question 2.2 in this entry
    [ ] Electricity -> Go to the end of this entry

2.2  What size is its engine?

    -> After the last entry, go to question 3

== About you ==

3  What is your address?

4  Does your home have a garage?
    Look back: answer this question only if you ticked “Yes” at question 1.
    Otherwise, go to the end of the form.
    [ ] Yes
    [ ] No
```

Question 4 has a look-back, because people with and without a car both get to it. When the outline is right, write the PDF files:

```
tmp/main build examples/parking.form --out tmp/pdf
```

That puts these files in tmp/pdf, and prints how many pages each has. The pages are A4, unless you add `--paper letter`.

| File | What it is |
|-|-|
| form.pdf, form-large-print.pdf | The form, in 11-point and 18-point type |
| continuation-sheets.pdf, continuation-sheets-large-print.pdf | A sheet for each repeated question, if there are any |
| staff-guide.pdf | Each question's field, answer codes and directions, for typing in replies |

The exit code is 1 for a mistake in the form, whose line is reported, and 2 for a wrong command line or a file that can't be read or written. There's a longer form in examples/housing.form.

## Writing a form

**Save the file as UTF-8.** One that isn't UTF-8 is refused as unreadable. Forms are in English, and the typeface only has the characters in Windows-1252, so a form with any other character is refused too.

Indentation doesn't matter: a `when`, a `hint` or an `optional` belongs to the nearest `question` or `part` above it, and never to a single choice. A line that begins with `#` is a comment. Each `intro` or `closing` line is a paragraph. The ids, such as `drives` and `petrol`, are the fields and codes in the staff guide.

**If you change an id, replace every staff guide.** Ids aren't part of the version code at the foot of each page, and nor are `intro` and `closing`. So an old guide still looks current, but gives the wrong field or code.

An `answer` is `yes or no`, `one choice`, `many choices`, `text`, `long text`, `number`, `whole number`, `date` or `repeated`. A repeated question names its `item`, may say how many there's `room` for on the form (1 by default), and then lists its parts.

`optional: yes` lets an applicant leave a question or a part blank, whatever its kind of answer. Its prompt then ends "(optional)" in every document, and the staff guide says not to chase it. Marking a repeated question doesn't make its parts optional. `optional: no` is the same as no such line. A prompt that you end with "(optional)" yourself, in any capitals, is refused. The word is allowed anywhere else.

A `when` can name any earlier question that has choices, or asks for a number or a date. A part's can also name earlier parts of the same item.

| Condition | True when |
|-|-|
| `fuel is petrol, electric` | one of those was chosen |
| `fuel is not petrol` | the question was asked, and something else was chosen |
| `income includes wages, pension` | at least one of those was ticked, for `many choices` |
| `savings is 0`, `born is not 1960-04-06` | the number or date is, or isn't, exactly that |
| `savings is less than 6000`, `is at most`, `is more than`, `is at least` | a `number` or a `whole number` compares that way |
| `born is before 1960-04-06`, `is on or before`, `is after`, `is on or after` | a `date` compares that way |
| `not (…)` | the condition in brackets is false, even if that's because its question was skipped |
| `… and …`, `… or …`, `(…)` | as usual, and `and` binds more tightly |

Every test is false of a question that was skipped or left blank. A limit on a `number` has up to nine digits, and may also have a minus sign and one or two decimals. One on a `whole number` has just the digits. One on a `date` is a real day in the years 1800 to 2999.

Where a number or a date decides what comes next, each range gets a direction below the box, such as "If your answer is at most 17, go to question 5". Where an optional question decides it, a blank gets one too: "If you leave this question blank, go to question 6".

## How much fits on a page

A question has to fit on one page with its look-back, choices and directions. Otherwise the form is refused, and nothing is written. Large print sets the limits.

**A list** has room for roughly this many choices:

| The list | A4 | Letter | A part, on A4 | A part, on letter |
|-|-|-|-|-|
| Short labels, and no directions | 60 | 57 | 54 | 48 |
| Names like the states', and no directions | 53 | 50 | 47 | 43 |
| One box has its own direction | 48 to 55 | 44 to 51 | 39 to 45 | 37 to 39 |
| Half the boxes have their own | 28 | 25 | 19 | 17 |

A part has less room, because its directions are longer and it has to fit on a continuation sheet, below the boxes for the applicant's name and the entry's number. So it may need more columns there than on the form. An `item` name of more than one line takes more.

A hint, a look-back, a direction for a blank or longer wording leaves room for fewer. In a list of more than 12, the boxes that lead to the commonest place share one direction below the list.

**A number or a date** has room for about 11 directions on A4 and 10 on letter. In a part, a number has room for about 10 and 9, and a date for about 7 and 6.

**A long look-back** gets its question refused as too tall, though the message doesn't mention the condition. For a yes-or-no question, `(size is 1 and income is at most 14000) or …` fits 7 household sizes on A4 and 6 on letter. "Yes to any of these" fits 22 questions on A4 and 20 on letter. A taller answer, such as `long text`, leaves room for fewer.

**A word that's too wide** for its column is cut after a hyphen or a dash, and that can be a minus sign inside it. So "-10,000–-500" may have "500" alone on its second line. Write such a range as "-10,000 to -500".

## What's proved, and what's tested

### Proved

Every document is set from one *master copy*, which holds each question's number, look-back and directions.

Proved of the master, for every form that's accepted:
- **The route.** An applicant who obeys its directions and look-backs answers exactly the questions that the online form asks, in order, and gets to the end. They have to carry on where there's no direction, tick just one box where one is wanted, and write each number or date that's asked for, but they may leave any optional question blank. The same holds for the parts of one item. src/filling_in.stet defines what it means to obey.
- **One direction.** Where a number or a date has directions by range, every value is in exactly one of the ranges.
- **Forward only.** Directions only name a later question or the end, and look-backs only name earlier questions.
- **The optional mark.** A prompt, as it's given to the documents, ends "(optional)" just when its question is optional.
- **Numbers.** Questions are numbered 1, 2, 3, and parts 7.1, 7.2.

Proved of the documents:
- **One page.** In both editions of the form, each question and part has these together on one page: the master's number for it, its prompt, "(optional)" if it's optional, all its choices' labels, and any directions by range or for a blank. So does each question and part in the staff guide, and each part on the continuation sheets.
- **Page breaks** never split, drop or reorder what's been drawn for a question.
- **Nothing runs off** the top or the bottom of a page, or out of the height that's set aside for its question. A letter is taken to reach its type size above the line, and a quarter of that below.
- No file is saved or removed until all the documents have been laid out.

**So the route is proved of the master, and only tested on paper.** No proof shows that look-backs are printed at all, or any direction but those by range or for a blank. Nor does one show that any direction has the right words.

The proofs start once the form file has been read, and its limits have been turned into points on a scale (src/scales.stet). They stop before the pages are written as PDF files. They don't show that a valid form is accepted, or that a build finishes in good time and without a crash.

### Only tested

Reading the form file:
- The file, and each `when` and `optional` in it, is read as its designer meant.
- Each limit goes to the right point on its scale.

Keeping directions short:
- Each jump goes as far as it can, every look-back turns somebody away, and a blank only has a direction where one is needed.
- A look-back leaves out settled tests and boxes, and only says "or you skipped it" where somebody could have.
- Ranges are lowest first, neighbours are joined, and a list has one statement about each number or date.
- A long list prints the right direction below its boxes, and a look-back names the remaining boxes just when it should. The route is proved either way.

The printed words:
- The master's numbers, directions and look-backs are put into the right words. A range's words, such as "more than 5 but at most 9.50", cover just its values.
- Each look-back, direction and tick box is printed in its place. That includes "Go to…" beside a box and "Now go to…" below an answer.
- Questions are printed in the master's order, with no extra ones. The title, introduction, instructions, section headings and closing are printed too.
- "(optional)" is in the outline and at the top of a continuation sheet. The staff guide's advice and the form's instructions mention optional questions, and that a blank counts as skipped, just when they should.

Repeated questions:
- Each part is in *every* entry. The proof finds it in at least one.
- The directions lead from one entry to the next, and to and from continuation sheets.
- Every page of an entry says which entry it belongs to. Every page of a continuation sheet has a box for the applicant's name, and for the number of each entry on it.

How the pages look:
- A list is only refused if no division among up to three columns fits.
- Wrapping loses no words, cuts them and adds hyphens only where it should, and keeps "question" with its number.
- Text stays within the side margins and clear of other text. Words and boxes can be seen against their background, and large print is large throughout.

The files, and the time that they take:
- The version code changes just when it should, and each page goes into the right file.
- A failing disk, a kill, a power cut or a second build never leaves documents from two builds in the folder.
- The PDF files' structure, the fonts' descriptors and the letters' widths have only been read by this project's own tests, and never by a PDF reader. The fonts aren't embedded.
- A test of many of a list's boxes, such as `is not`, takes about as long to plan as a test of one.

For most of those, the scripts test/follow_*.py build random forms on both sizes of paper. They fill in both editions from the printed words alone, through entries and continuation sheets, and follow the staff guide too. They try every combination of the answers that a condition can depend on, and every possible item in each entry, but only a sample of mixed lists of items.

| Script | Its forms |
|-|-|
| follow_boxes.py | 150 whose conditions test tick boxes |
| follow_wordy.py | 40 with long wording and columns of choices |
| follow_limits.py | 60 that test numbers and dates. It writes each limit, and a value on each side of it, including fractions of a hundredth |
| follow_optional.py | 60 with optional questions, which it both answers and leaves blank |

## Changing the program

Run `stet prove` for the proofs, and `stet test --scripts` for the tests. NOTES.md has the rules that this page leaves out.

A form is read by src/form_file.stet, routed by src/directions.stet and numbered as a master by src/master.stet. src/wording.stet puts its directions into words, and src/documents.stet has them set on pages.

A module's tests are beside it, in the .tests file of the same name. Those of the directions that a whole form gets are in src/jumps.tests and src/look_backs.tests. src/testing has the helpers and slow models that tests share.
