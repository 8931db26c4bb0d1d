# Notes

## Rules that must always hold
1. If I follow the printed directions, I answer exactly the questions that the online form would ask me, even if I leave optional ones blank.
2. A direction only ever sends me forward, and I only look back at questions that I've passed.
3. I'm only asked to look back when one answer isn't enough to send me to the right place, or when that answer is to a "Tick all that apply" question.
4. A question is always on the same page as its choices and directions, and nothing overlaps or runs off a page.
5. A question has the same number in the standard form, the large-print form, the continuation sheets and the staff guide.
6. Every page of an entry on the form tells me which entry it belongs to. Every page of a continuation sheet has a place to say whose it is, and a box for the number of each entry that's on it. A page with nothing of an entry on it needs no such box.
7. The folder that I build into never has documents from two different builds.
8. Whatever number or date I write, even a limit itself, exactly one of the directions below it applies, if it has any.
9. In every document, a prompt ends "(optional)" just when its question is optional online.

## Other rules

### What's refused
- Lines end with LF or CR LF. A line with any other kind of line break inside it is refused, even if it's a comment.
- A form is refused if no applicant can meet one of its conditions, or if two choices of a question have the same label, apart from its spacing.
- A limit that isn't allowed, or a value of `optional` other than `yes` or `no`, is quoted with its line. A limit's decimals don't count among its nine digits. The wrong kind of test is refused too, as is a second `optional` line or one that's under no question.
- A part can't be repeated itself, and questions outside its item can't depend on it. `room` is at most 999.

### What an applicant can answer
- "Tick all that apply" may be left blank, and a repeated question may have no items. Any other question that's asked has to be answered, unless it's optional.
- A `number` can be negative or have any fraction, so somebody can be more than 5 but less than 5.01. A date can be outside the years that a limit can have.
- The form says "Write a whole number." above the box for one, and the staff guide asks for one.

### Directions
- Only a question with one choice has directions beside its boxes, so what depends on "Tick all that apply" gets a look-back. A long list's shared direction is "If your box has no direction, go to question 3", and in a tie it names the place that comes first on the form. The staff guide gives each code its own direction instead, and otherwise has the same directions as the form.
- Ranges are lowest first, and neighbours that lead to the same place become one. A range of numbers is "less than 5", "at most 5", "more than 5 but at most 9.50", "at least 9" and so on. Whole numbers only use "at least" and "at most", and dates only "on or after" and "before", as in "before 6 April 1960". A range with one value is just that value. Numbers have no commas, and have two decimals unless they're whole.
- An optional question with one choice, a number or a date has its direction for a blank last, and has none if every answer and a blank all lead to one place. If only a blank leads elsewhere, those who answer carry on, or get "If you answer this question, go to question 7" in place of "Now go to question 7".
- Parts have the same numbers in every item, so a direction or a look-back that names one ends "in this entry".

### Look-backs
- A look-back is printed at the head of the question that needs it, and leaves out whatever is already settled for everyone who gets there. A test of a number or a date is kept or left out whole, so `is not 5` is "less than 5, or more than 5" even if nobody who gets there wrote less.
- Tests of one number or date in the same list become one statement, where the first of them was, such as "your answer to question 2 is more than 6000". Its ranges are lowest first, and it only names limits from its own question's condition. It ends ", or you skipped it" if it's true of a skipped question, and somebody who gets there could have skipped it or left it blank. One that covers every answer is "you answered question 2", and its opposite is "you skipped question 2".
- A statement that would name more than four of a one-choice question's boxes, and more than half of them, names the rest instead, in the question's order. So it says "you ticked a box other than “Ohio” or “Texas”", or for the opposite "you ticked “Ohio” or “Texas” or nothing". With no box left, those are "you ticked a box" and "you ticked nothing".

### Instructions and advice
- The instructions of a form with any look-back at a number or a date add that a skipped question has no answer to compare. If the form also has an optional number or date, they end "An optional question that you left blank counts as skipped." Just then, the staff guide's advice has "When you look back, an optional question that was left blank counts as skipped." before its last point.
- If a form has an optional question or part, its staff guide's advice ends "If a question marked “(optional)” is blank, leave its field empty, and do not ask the applicant."

### Pages
- Choices that are too long for a page go into two or three columns, each but the last with the same number. If neither fits, they're divided so that the tallest column is as short as can be, in two columns or else three. The staff guide's codes are set the same way.
- A word that's wider than its column is cut after its last hyphen or dash that fits, unless that's the word's first character, and nothing is added. With no such place, it's cut where the line is full. Then, in the label beside a tick box, a cut between two letters gets a hyphen, and carries at least two characters over. No other cut gets one, even where a look-back or the staff guide quotes a label.
- In every direction and look-back, "question" and its number are on one line, unless the two together are wider than their column.
- A page that starts partway through an entry is headed "Child 2, continued", or on a continuation sheet "Child, continued", in the top margin. Each page of a sheet after its first then has a box for "Your name", and below that one for "Child number" if it has that heading.
- A continuation sheet holds as many items as fit on the pages that one item needs.
- The version code changes with the title, sections, questions, choices and directions, including any printed limit, a hint, the kind of answer, whether it's optional, `item` and `room`.

### The folder
- The old documents are only removed once all the new ones have been written under hidden names, so a full disk leaves the old set. A build that's stopped after that may leave some missing. Builds into one folder take turns.
- Building a form with no repeated question removes any continuation sheets that an earlier build left in the folder. Other files there are left alone. A build is refused if the form file is itself one of the files that it would replace or remove.
