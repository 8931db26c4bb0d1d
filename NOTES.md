# Notes

## Open questions about the spec
- Should the first page of a sheet have a box for the entry's number when its first entry only begins on page 2? For now it doesn't, since that page has no answers.

## Rules that must always hold
1. If I follow the printed directions, I answer exactly the questions that the online form would ask me, even if I leave optional ones blank.
2. A direction only ever sends me forward, and I only look back at questions that I've passed.
3. I'm only asked to look back when one answer isn't enough to send me to the right place, or when that answer is to a "Tick all that apply" question.
4. A question is always on the same page as its choices and directions, and nothing overlaps or runs off a page.
5. A question has the same number in the standard form, the large-print form, the continuation sheets and the staff guide.
6. Every page of an entry on the form tells me which entry it belongs to. Every page of a continuation sheet has a place to say whose it is, and which entry.
7. The folder that I build into never has documents from two different builds.
8. Whatever number or date I write, even a limit itself, exactly one of the directions below it applies, if it has any.
9. In every document, a prompt ends "(optional)" just when its question is optional online.
10. Nothing that's added for optional questions changes the documents of a form that has none, or their version code. But such a form is refused if it has a prompt that ends "(optional)".

## Other rules
- A skipped question has no answer, and nor has an optional one that's left blank. So every test is false of it, even `job is not employed` or `pay is not 0`, and `not (job is employed)` is true.
- Conditions test tick boxes, numbers, whole numbers and dates. An applicant's `number` can be negative or have any fraction, so somebody can be more than 5 but less than 5.01. Their date can be outside the years that a limit can have.
- A limit has at most nine digits, not counting its decimals, so 999999999.99 is accepted. A whole number's has at most nine too.
- A limit that isn't allowed is refused, and quoted with its line. So is `5.0` for a whole number. The wrong kind of test is refused too.
- The form says "Write a whole number." above the box for one, and the staff guide asks for one.
- A range of numbers is "less than 5", "at most 5", "more than 5 but at most 9.50", "at least 9" and so on. Whole numbers only use "at least" and "at most", and dates only "on or after" and "before", as in "before 6 April 1960". A range with one value is just that value. Numbers have no commas, and have two decimals unless they're whole.
- If a number or a date leads to different places, each range has a direction below the box, lowest first: "If your answer is at most 17, go to question 5". Neighbouring ranges that lead to the same place become one. The staff guide has the same directions.
- Forms are in English, with Windows-1252 letters. A form with any other character is refused, so that nothing is misprinted.
- A form is refused if no applicant can meet one of its conditions, or if two choices of a question have the same label, apart from its spacing.
- Lines end with LF or CR LF. A line with any other kind of line break inside it is refused, even if it's a comment.
- A look-back is printed at the head of the question that needs it, and leaves out whatever is already settled for everyone who gets there.
- A look-back at a number or a date says "your answer to question 2 is more than 6000", and only names limits from its own question's condition. A test is kept or left out whole, so `is not 5` is "less than 5, or more than 5" even if nobody who gets there wrote less.
- Tests of one question in the same list become one statement, where the first of them was, with its ranges lowest first. It ends ", or you skipped it" if it's true of a skipped question, and somebody who gets there could have skipped it or left it blank. One that covers every answer is "you answered question 2", and its opposite is "you skipped question 2".
- The instructions of a form with any look-back at a number or a date add that a skipped question has no answer to compare. If the form also has an optional number or date, they end "An optional question that you left blank counts as skipped." Just then, the staff guide's advice has "When you look back, an optional question that was left blank counts as skipped." before its last point.
- A statement in a look-back that would name more than four of a one-choice question's boxes, and more than half of them, names the rest instead, in the question's order. So it says "you ticked a box other than “Ohio” or “Texas”", or for the opposite "you ticked “Ohio” or “Texas” or nothing". With no box left, those are "you ticked a box" and "you ticked nothing".
- Only a question with one choice has directions beside its boxes. What depends on "Tick all that apply" gets a look-back.
- If more than 12 choices lead to different places, the commonest place is printed once, below the boxes: "If your box has no direction, go to question 3". In a tie, it's the place that comes first on the form. The staff guide doesn't have that line, and gives each code its direction.
- "Tick all that apply" may be left blank, and a repeated question may have no items. Any other question that's asked has to be answered, unless it's optional.
- Any question or part can have one `optional` line, with `yes` or `no`, and `no` is the same as no line. Any other value is refused, and quoted with its line. A second line is refused too, as is one that's under no question.
- If a form has an optional question or part, its staff guide's advice ends "If a question marked “(optional)” is blank, leave its field empty, and do not ask the applicant."
- Unless every answer and a blank all lead to one place, an optional question with one choice, a number or a date ends with "If you leave this question blank, go to question 5". If only a blank leads elsewhere, those who answer carry on, or get "If you answer this question, go to question 7" in place of "Now go to question 7". The staff guide has the same directions.
- The parts of question 7 are numbered 7.1, 7.2 and so on in every item, so a direction or a look-back that names one ends "in this entry". A part can't be repeated itself, and questions outside the item can't depend on it. `room` is at most 999.
- Choices that are too long for a page go into two or three columns, each but the last with the same number. If neither fits, they're divided so that the tallest column is as short as can be, in two columns or else three. The staff guide's codes are set the same way. If a question still doesn't fit in some document, the form is refused and nothing is written.
- A word that's wider than its column is cut after its last hyphen or dash that fits, unless that's the word's first character, and nothing is added. With no such place, it's cut where the line is full. Then, in the label beside a tick box, a cut between two letters gets a hyphen, and carries at least two characters over. No other cut gets one, even where a look-back or the staff guide quotes a label.
- In every direction and look-back, "question" and its number are on one line, unless the two together are wider than their column.
- A page that starts partway through an entry is headed "Child 2, continued", or on a continuation sheet "Child, continued". That goes in the top margin, so it only takes room from the page if the item's name needs more than one line.
- Each page of a sheet after its first begins with a box for "Your name". One that's headed "Child, continued" has it below that, and then a box for "Child number". The boxes take room from the sheet's page, so a part that fits on the form may need more columns there, or be refused.
- A continuation sheet holds as many items as fit on the pages that one item needs.
- Every page has a version code, which changes with the title, sections, questions, choices and directions, including any printed limit, a hint, the kind of answer, whether it's optional, `item` and `room`. It doesn't change with `intro`, `closing` or an id, since old replies can still be typed in from the new guide.
- The old documents are only removed once all the new ones have been written under hidden names, so a full disk leaves the old set. A build that's stopped after that may leave some missing. Builds into one folder take turns.
- Building a form with no repeated question removes any continuation sheets that an earlier build left in the folder. Other files there are left alone. A build is refused if the form file is itself one of the files that it would replace or remove.
