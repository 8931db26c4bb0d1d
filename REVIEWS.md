# Reviews

## 2027-01-08, at 6c29c7a (optional questions)

**No bug found.**

### What I tried
- 1,600 random forms with optional questions, parts, lists of up to 14 choices, nested conditions, ids such as `and` and `is`, and the smallest and largest limits. A checker of my own followed each outline's words for every reply that it listed, including blanks and both sides of each limit. Every route matched the online one, no two directions applied at once, and every look-back turned somebody away.
- Wrong and misplaced `optional` lines, and 24 malformed limits. Each was refused with a line number.
- The mark, the staff guide's advice and the version code, with a repeated question, its part, both or neither optional.
- No-break spaces, words wider than a page, a long item name and `room: 999` with 30 parts (6,245 pages in 0.6 s), checked for overlaps with test/marks.py.
- Large forms. 400 questions with tangled conditions take 5 to 12 s, and a chain of 3,000 takes 23 s. One list of 5,000 choices that a condition tests takes 87 s to be refused, but one of 250 takes 0.1 s.
- Links and folders in place of documents, a linked `--out`, a piped form, and 150 pairs of builds into one folder, of which 100 were killed or interrupted. No folder had documents from two builds, and no linked file was changed.

There was no PDF reader here, so the pages have still never been seen in one. Open them before printing a batch.

### For the owner to decide
README.md or NOTES.md allows each of these, but each could hurt somebody.

1. **The staff guide doesn't say that a blank counts as skipped.** Make `savings` an optional number, and give a later question `when: not (savings is more than 6000)`. The look-back says "your answer to question 1 is at most 6000, or you skipped it". The form explains that this covers a blank. The guide doesn't, and uses "skip" for something else: "Do not type in an answer that the directions skip". So staff could leave out an answer that was rightly given. Should the guide have the form's sentence too?
2. **A typed "(optional)" looks just like the real mark.** `question a: Do you have a phone? (optional)`, with no `optional` line, stays compulsory and gets no direction for a blank. If any other question is optional, the guide tells staff not to chase this one either. Adding the line prints "(optional) (optional)". Designers may have typed the mark before the line existed. Should such a prompt be refused?
3. **An `optional: yes` below a repeated question's parts belongs to the last part,** however it's indented, with no warning. That part is then marked, and staff don't chase it. Should a line that's indented less than its part's other lines be refused?
4. **Swapping two choices' ids keeps the version code.** `choice x: Rent`, `choice y: Own` and the same with `x` and `y` swapped have one code, so an old guide looks current and gives the wrong codes. README.md warns of this.
5. **A build that's killed at its end can leave documents missing.** I saw that after 21 of the 100 stopped pairs. The next build restores them.
