# Reviews

## 2027-01-08, at 0a524f6 (a second look)

**One bug: some forms take minutes to build.** I found no wrong direction and no lost data.

### Bug: many `is not` conditions on a long list take minutes
This form has two lists of 50 states, and then 100 questions that each leave out one state:

    { echo 'title: T'
      for id in home work; do
        printf 'question %s: Which state?\nanswer: one choice\n' $id
        for n in $(seq 50); do echo "choice s$n: State $n"; done
      done
      for n in $(seq 100); do
        s=s$((n % 50 + 1))
        printf 'question q%s: Is it so?\nanswer: yes or no\n' $n
        echo "when: home is not $s and work is not $s"
      done
    } > states.form
    tmp/main build states.form --out tmp/pdf

- **What it should do:** build the 27-page form in a second or so. With each condition written as `not (home is s2) and not (work is s2)`, which means the same here, it takes 0.7 s and gives the same jumps.
- **What it did:** it printed nothing for **139 s**, and then wrote the documents. `outline` takes 141 s.
- **Other sizes:** 25 such questions take 8 s, and 50 take 37 s. With just one list, 100 questions take 37 s and 200 take 150 s. Two lists of 200 countries and only 20 such questions take 104 s, and are then refused because the first list doesn't fit on a page.
- **What stays quick:** 200 questions that all leave out the same state (0.2 s), or that each follow a question for everybody (1.7 s).

### What else I tried
- Looking at the pages. I drew 19 of them, from both editions, a continuation sheet and the staff guide, with a small renderer of my own that also checked the files' offsets and lengths. All looked right. It used a stand-in typeface, so the pages have still never been opened in a real PDF reader.
- 1,200 random forms with page-long wording, tall parts and long item names, on both sizes of paper. 24 were refused as too tall. In the rest, no prompt or label lost a word, nothing overlapped or crossed a side margin, and every page of an entry on the form was headed with its item.
- 182 one-line edits to examples/housing.form. Each was refused or changed the version code, except those to `intro` and `closing`.
- 18 odd conditions, such as trailing comments, `1,000` and 5,000 brackets. None was misread, and none caused a panic.
- Odd paths, a full or closed standard output, a strict umask, and a write that fails partway, which left the old set. After 100 builds that I tried to kill near their end, the next build left no hidden files.
- Long "Tick all that apply" lists, means tests, rankings and "any 4 of 12" conditions, for speed. A form with 100 different means tests of 8 household sizes took 15 s, and I stopped one with 300 after 120 s.

### For the owner to decide
The five points in the review below still stand. These are new.

1. **The later pages of a continuation sheet don't say whose they are.** Page 2 of the example's large-print sheet only says "Child, continued", with no space for the child's number or the applicant's name. If loose pages get out of order, staff could type in one child's answers for another. Should each page have those spaces?
2. **A long look-back gets the whole form refused, and README.md doesn't say how long.** A means test such as `(size is 1 and income is at most 14000) or …` fits on letter paper for 7 household sizes, but not for 8. "Yes to any of these" stops fitting at 21 questions on letter and 23 on A4. The message says "shorten it or split it", and names the question's line without mentioning its condition.
3. **An amount can be cut in the middle.** In a list of 45 choices, large print sets the label "£10,000–£19,999" as "£10,000–£1", with "9,999" on the next line. Should the cut come after the dash?
4. **Nothing says that a form file has to be UTF-8.** README.md only mentions Windows-1252, but the example saved in that encoding is refused with "it isn't UTF-8 text", exit code 2 and no line number.

## 2027-01-08, at 6c29c7a (optional questions)

**No bug found.**

### What I tried
- 1,600 random forms with optional questions, parts, lists of up to 14 choices, nested conditions, ids such as `and` and `is`, and the smallest and largest limits. A checker of my own followed each outline's words for every reply that it listed, including blanks and both sides of each limit. Every route matched the online one, no two directions applied at once, and every look-back turned somebody away.
- Wrong and misplaced `optional` lines, and 24 malformed limits. Each was refused with a line number.
- The mark, the staff guide's advice and the version code, with a repeated question, its part, both or neither optional.
- No-break spaces, words wider than a page, a long item name and `room: 999` with 30 parts (6,245 pages in 0.6 s), checked for overlaps with test/marks.py.
- Large forms. 400 questions with tangled conditions take 5 to 12 s, and a chain of 3,000 takes 23 s. One list of 5,000 choices that a condition tests takes 87 s to be refused, but one of 250 takes 0.1 s.
- Links and folders in place of documents, a linked `--out`, a piped form, and 150 pairs of builds into one folder, of which 100 were killed or interrupted. No folder had documents from two builds, and no linked file was changed.

There was no PDF reader here, so the pages have still never been seen in one. Open them before printing a batch.

### For the owner to decide
README.md or NOTES.md allows each of these, but each could hurt somebody.

1. **The staff guide doesn't say that a blank counts as skipped.** Make `savings` an optional number, and give a later question `when: not (savings is more than 6000)`. The look-back says "your answer to question 1 is at most 6000, or you skipped it". The form explains that this covers a blank. The guide doesn't, and uses "skip" for something else: "Do not type in an answer that the directions skip". So staff could leave out an answer that was rightly given. Should the guide have the form's sentence too?
2. **A typed "(optional)" looks just like the real mark.** `question a: Do you have a phone? (optional)`, with no `optional` line, stays compulsory and gets no direction for a blank. If any other question is optional, the guide tells staff not to chase this one either. Adding the line prints "(optional) (optional)". Designers may have typed the mark before the line existed. Should such a prompt be refused?
3. **An `optional: yes` below a repeated question's parts belongs to the last part,** however it's indented, with no warning. That part is then marked, and staff don't chase it. Should a line that's indented less than its part's other lines be refused?
4. **Swapping two choices' ids keeps the version code.** `choice x: Rent`, `choice y: Own` and the same with `x` and `y` swapped have one code, so an old guide looks current and gives the wrong codes. README.md warns of this.
5. **A build that's killed at its end can leave documents missing.** I saw that after 21 of the 100 stopped pairs. The next build restores them.
