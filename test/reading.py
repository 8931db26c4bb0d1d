"""Reads the built PDF files as lists of stops, using only what a person could see in them."""
import itertools
import operator
import re
from collections import namedtuple
from dataclasses import dataclass
from datetime import datetime
from fractions import Fraction

from marks import read_marks


@dataclass(kw_only=True)
class Directions:
    """The places that a question names once it has been answered."""

    beside: dict  # Each choice's place, or None.
    for_the_rest: str | None  # For the choices that have none.
    by_range: list  # Pairs of a test of a value and its place.
    below: str | None  # For everyone.
    if_answered: str | None
    if_blank: str | None
    after_items: str | None  # Only a repeated question has this.


@dataclass(kw_only=True)
class Asked:
    number: str
    id: str
    wording: list
    is_optional: bool
    look_back: "LookBack | None"
    directions: Directions
    columns: int  # How many columns its tick boxes are in.


# The other kinds of stop.
EntryStart = namedtuple("EntryStart", "number")
EntryEnd = namedtuple("EntryEnd", "if_more if_not")
SheetStart = namedtuple("SheetStart", "question first_entry is_optional")
FormEnd = namedtuple("FormEnd", "")

# `allows` is a function of the ticks on the paper, by question number. `statements` has the keys of
# STATEMENTS and COMPARISONS that it uses.
LookBack = namedtuple("LookBack", "allows otherwise statements")

PLACE = r"(question [\d.]*\d|the end of the form|the end of this entry)(?: in this entry)?"

# What each statement in a look-back means, given the boxes that are ticked and those that it names.
STATEMENTS = {
    "ticked X( or X)*": lambda ticked, named: ticked & named,
    "did not tick X|ticked neither X( nor X)+": lambda ticked, named: not ticked & named,
    "ticked a box other than X( or X)*": lambda ticked, named: ticked - named,
    "ticked a box": lambda ticked, _: ticked,
    "ticked (X or )+nothing": lambda ticked, named: ticked & named or not ticked,
    "ticked nothing": lambda ticked, _: not ticked,
}

# The same for a number or a date, given whether there is one and whether it's in a range that's named.
COMPARISONS = {
    "your answer to Q is (?!.*skipped)(.*)": lambda _, is_within: is_within,
    "your answer to Q is (.*), or you skipped it": lambda is_answered, is_within: is_within or not is_answered,
    "you answered Q()": lambda is_answered, _: is_answered,
    "you skipped Q()": lambda is_answered, _: not is_answered,
}
LOWER_ENDS = {"more than ": operator.gt, "at least ": operator.ge, "on or after ": operator.ge}
UPPER_ENDS = {"less than ": operator.lt, "at most ": operator.le, "before ": operator.lt}


def words_of(texts):
    return " ".join(text.words for text in texts if text.words)


def wording_in(words):
    """The prompt, hint and labels, without spaces, since a line may end inside a long word."""
    own_words = re.sub("Look back.*Otherwise", "", words)
    return re.findall(r"<.*?>|\{.*?\}|\[\w.*?\]", own_words.replace(" ", ""))


def find(pattern, words):
    found = re.search(pattern, words)
    return found and found[1]


def check_names_entry(words):
    """Every entry has the same numbers, so whatever names a part has to say which entry is meant."""
    for number, which in re.findall(r"question ([\d.]*\d)( in this entry)?", words):
        assert bool(which) == ("." in number), f"it's unclear which {number} is meant in: {words}"


def split_before(texts, is_start):
    starts = [at for at, text in enumerate(texts) if is_start(text)]
    return [texts[start:end] for start, end in zip(starts, starts[1:] + [len(texts)])]


def position(number):
    return [int(piece) for piece in number.split(".")]


def read_end(words, ends):
    opening = next(each for each in ends if words.startswith(each))
    limit = words.removeprefix(opening)
    is_number = re.fullmatch(r"-?\d+(\.(?!00)\d\d)?", limit)
    return ends[opening], Fraction(limit) if is_number else datetime.strptime(limit, "%d %B %Y").date()


def read_range(words):
    """Returns a test of whether a value is in the range."""
    kinds = [LOWER_ENDS, UPPER_ENDS] if " but " in words else [{**LOWER_ENDS, **UPPER_ENDS, "": operator.eq}]
    ends = [read_end(end, kind) for end, kind in zip(words.split(" but "), kinds)]
    return lambda value: all(compare(value, limit) for compare, limit in ends)


def read_ranges(words):
    return [(read_range(each), place) for each, place in re.findall("If your answer is (.*?), go to " + PLACE, words)]


def is_marked_optional(words):
    return "> (optional)" in words


def read_directions(words, **printed_its_own_way):
    """Reads those that the form and the staff guide print alike."""
    return Directions(
        for_the_rest=find("If your box has no direction, go to " + PLACE, words),
        by_range=read_ranges(words),
        if_answered=find("If you answer this question, go to " + PLACE, words),
        if_blank=find("If you leave this question blank, go to " + PLACE, words),
        **printed_its_own_way,
    )


def read_comparison(words, earlier):
    """Returns the kind of statement, and its test of the ticks."""
    statement = re.sub(PLACE, "Q", find(r"((your answer|you answered|you skipped q).*?)\.? $", words))
    [pattern] = [each for each in COMPARISONS if re.fullmatch(each, statement)]
    ranges = [read_range(each) for each in find(pattern, statement).split(", or ") if each]
    return pattern, lambda ticks: COMPARISONS[pattern](
        bool(ticks.get(earlier)), any(has(value) for has in ranges for value in ticks.get(earlier, ()))
    )


def read_ticks(words, earlier):
    """Does the same for a statement about boxes."""
    named = set(re.findall(r"“\[(\w+)", words))
    statement = find("you (.*) at question", re.sub("“.*?”", "X", words))
    [pattern] = [each for each in STATEMENTS if re.fullmatch(each, statement)]
    return pattern, lambda ticks: bool(STATEMENTS[pattern](ticks.get(earlier, set()), named))


def read_look_back(number, texts):
    if "Look back" not in words_of(texts):
        return None
    points = [[0, ""]]  # Each point's indentation and words.
    for text in itertools.takewhile(lambda text: "Otherwise" not in text.words, texts):
        if text.words in ("•", "–"):
            points.append([text.left, ""])
        else:
            points[-1][1] += text.words + " "

    statements = set()

    def read_point():
        indent, words = points.pop(0)
        below = []
        while points and points[0][0] > indent:
            below.append(read_point())
        if below:
            combine = {"all": all, "at least one": any}[find("(all|at least one) of these", words)]
            return lambda ticks: combine(point(ticks) for point in below)
        earlier = find(r"question ([\d.]*\d)", words)
        assert position(earlier) < position(number), "a look-back looks ahead"
        pattern, allows = (read_ticks if "at question" in words else read_comparison)(words, earlier)
        statements.add(pattern)
        return allows

    return LookBack(read_point(), find("Otherwise, go to " + PLACE, words_of(texts)), statements)


def read_choices(marks):
    """Words belong to the nearest tick box above them in their column, whatever order they're drawn in."""
    beside = {mark: [] for mark in marks if mark.is_tick_box}
    for text in sorted(marks, key=lambda mark: (mark.left, mark.top)):
        boxes = [box for box in beside if box.right <= text.left and box.top <= text.top]
        if boxes and text.words:
            beside[max(boxes, key=lambda box: (box.left, box.top))].append(text)
    said = [words_of(texts) for texts in beside.values()]
    return {find(r"^\[(\w+)", words): find(r"\] Go to " + PLACE, words) for words in said}


def above_shared_direction(marks):
    """The direction that's for the rest of the boxes has to be below them all."""
    top = next((mark.top for mark in marks if mark.words.startswith("If your box")), float("inf"))
    assert all(mark.bottom <= top for mark in marks if mark.is_tick_box), "a box is below its direction"
    return [mark for mark in marks if mark.top < top]


def read_asked(number, texts, directions):
    words = words_of(texts)
    assert len({text.page for text in texts}) == 1, f"question {number} is split between pages"
    return Asked(
        number=number,
        id=find(r"<(\w+)", words),
        wording=wording_in(words),
        is_optional=is_marked_optional(words),
        look_back=read_look_back(number, texts),
        directions=directions,
        columns=len({mark.left for mark in texts if mark.is_tick_box}),
    )


def read_question(texts):
    words = words_of(texts)
    directions = read_directions(
        words,
        beside=read_choices(above_shared_direction(texts)),
        below=find("Now go to " + PLACE, words),
        after_items=find("none to add, go to " + PLACE, words),
    )
    return read_asked(texts[0].words, texts, directions)


def read_stop(texts):
    words = words_of(texts)
    check_names_entry(words)
    if texts[0].is_white:
        return read_question(texts)
    if words.startswith("Item"):
        return EntryStart(None if words == "Item number" else int(find(r"^Item (\d+)$", words)))
    if words.startswith("End of this entry"):
        return EntryEnd(*re.search("another to add, (.*) If not, (.*)", words).groups())
    if words.startswith("Continuation sheet"):
        first_entry = int(find(r"starting at (\d+)", words))
        return SheetStart(find(r"question (\d+)", words), first_entry, is_marked_optional(words))
    return FormEnd()


def without_running_heads(runs):
    """A page is headed with its entry's name if, and only if, it starts partway through that entry."""
    page, wanted = None, None
    for run in runs:
        words, starts_page, page = words_of(run), run[0].page != page, run[0].page
        if starts_page and wanted:
            assert words == wanted, f"page {page + 1} starts with '{words}', and not '{wanted}'"
            continue
        assert "continued" not in words, f"page {page + 1} has a stray '{words}'"
        if words.startswith("Item "):
            wanted = words.removesuffix(" number") + ", continued"
        elif words.startswith("End of this entry"):
            wanted = None
        yield run


def without_owner_boxes(marks):
    """A sheet's later pages begin with a box for the name, and one for the entry if it's continued."""
    for _, page in itertools.groupby(marks, lambda mark: mark.page):
        page = list(page)
        if page[0].words == "Item, continued":
            assert [mark.words for mark in page[1:5]] == ["Your name", "", "Item number", ""], page
            del page[1:5]
        elif not page[0].words.startswith("Continuation sheet"):
            assert [mark.words for mark in page[:3]] == ["Your name", "", "Item number"], page
            del page[:2]
        yield from page


def read_form(name, body_of=list):
    """A question begins with its number, which is the only text that's printed in white."""
    heading = re.compile("Item[ ,]|End of |Continuation sheet |Section ")
    runs = split_before(list(body_of(read_marks(name))), lambda text: text.is_white or heading.match(text.words))
    return [read_stop(run) for run in without_running_heads(runs) if not run[0].words.startswith("Section ")]


def read_sheets(name):
    """Returns each sheet's stops, by its question's number."""
    sheets = split_before(read_form(name, without_owner_boxes), lambda stop: isinstance(stop, SheetStart))
    return {sheet[0].question: sheet for sheet in sheets}


def read_notes(texts):
    words = words_of(texts)
    check_names_entry(words)
    codes = re.findall(rf"“\[(\w+)[^”]*” = (\w+)(?: \(Go to {PLACE}\))?", words)
    assert "If your box" not in words, "the guide leaves a code without its direction"
    assert all(code == label for label, code, _ in codes), "a choice has another's code"
    directions = read_directions(
        words,
        beside={code: place or None for _, code, place in codes},
        below=find("Next Now go to " + PLACE, words),
        after_items=find("Next After the last entry, go to " + PLACE, words),
    )
    return find(r"Field (\S+)", words), read_asked(find(r"Question ([\d.]+):", words), texts, directions)


def read_guide():
    """Returns each question, after the name of the field that it's typed into."""
    runs = split_before(read_marks("staff-guide"), lambda text: re.match("Question |Section ", text.words))
    return [read_notes(run) for run in runs if not run[0].words.startswith("Section ")]
