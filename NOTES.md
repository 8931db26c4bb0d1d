# Notes

## Open questions about the spec
- What does a condition mean online when it names a question that was skipped? Here a skipped question has no answer, so both `job is employed` and `job is not employed` are false, and `not (job is employed)` is true. If the portal treats `is not` as true there, its conditions have to be written the second way.
- Conditions can only test tick boxes, since the spec speaks of answer choices. Does the portal also compare numbers or dates, as in "older than 65"? For now that needs a question of its own.
- Which languages must the forms be in? The directions are in English, and the typeface only has Western European letters (Windows-1252). A form with any other character is refused, so that nothing is misprinted.

## Rules that must always hold
1. If I follow the printed directions, I answer exactly the questions that the online form would ask me.
2. A direction only ever sends me forward, and I only look back at questions that I've passed.
3. I'm only asked to look back when one answer isn't enough to send me to the right place.
4. A question is always on the same page as its choices, and nothing runs off a page.
5. A question has the same number in the standard form, the large-print form, the continuation sheets and the staff guide.
