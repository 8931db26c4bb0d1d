"""Random forms, and every way to fill them in online."""
import itertools
import operator
from collections import namedtuple
from collections.abc import Callable, Sequence
from dataclasses import dataclass
from datetime import date, timedelta
from fractions import Fraction

# Some questions, and every reply to them. A reply maps the id of each question that's asked to its
# answer, which is a set of ticks or of one value. A blank is an empty set.
Series = namedtuple("Series", "questions replies")


def always(_answers):
    return True


@dataclass(kw_only=True)
class Question:
    id: str
    kind: str
    prompt: str
    section: str | None = None
    hint: str | None = None
    optional: str | None = None  # The value on that line, if there is one.
    when: str | None = None
    applies: Callable = always  # What `when` means, as a function of the reply so far.
    choices: dict  # Each choice's label, by its id.
    values: Sequence = ()  # Those to try, if conditions can test its number or date.
    parts: Series | None = None
    room: int | None = None


@dataclass(kw_only=True)
class Recipe:
    """What a form may have, besides tick boxes, written answers and repeated questions."""

    most_words: int = 0  # How many words a label or a hint may have after its id. A prompt has twice that.
    has_limits: bool = False
    has_optional: bool = False


NUMBER_TESTS = {"less than": operator.lt, "at most": operator.le, "more than": operator.gt, "at least": operator.ge}
DATE_TESTS = {"before": operator.lt, "on or before": operator.le, "after": operator.gt, "on or after": operator.ge}

# The values have each limit, and something on each side of it.
LIMITS = {"number": ["-0.5", "0", "0.01"], "whole number": ["0", "1", "3"], "date": ["2000-02-28", "2000-03-01"]}
VALUES = {
    "number": [Fraction(each) for each in "-0.501 -0.5 -1/3 0 0.001 0.01 0.011".split()],
    "whole number": list(range(5)),
    "date": [date(2000, 2, 27) + timedelta(days) for days in range(5)],
}

WORDS = ["a", "your", "partner’s", "café", "(£5)", "in\\out", "accommodation", "W" * 12]


def is_part(id):
    return "p" in id


def bracketed(rng, brackets, id, most_words):
    """The brackets say what kind of text it is, and its first word says whose."""
    return brackets[0] + " ".join([id] + rng.choices(WORDS, k=rng.randint(0, most_words))) + brackets[1]


def random_comparison(rng, question):
    tests, read = (DATE_TESTS, date.fromisoformat) if question.kind == "date" else (NUMBER_TESTS, Fraction)
    words, compare = rng.choice([("", operator.eq), ("not", operator.ne), *tests.items()])
    limit = rng.choice(LIMITS[question.kind])
    if rng.random() < 0.1:
        text = f"not ({question.id} is {limit} or {question.id} is not {limit})"
        return text, lambda answers: not answers.get(question.id)
    wanted = {value for value in question.values if compare(value, read(limit))}
    return f"{question.id} is {words} {limit}", lambda answers: bool(answers.get(question.id, set()) & wanted)


def random_condition(rng, earlier, depth):
    if depth == 0:
        question = rng.choice(earlier)
        if question.values:
            return random_comparison(rng, question)
        count = rng.choice([1, 2, 5, 6]) if len(question.choices) == 6 else rng.randint(1, 2)
        named = rng.sample(list(question.choices), count)
        verb = "includes" if question.kind == "many choices" else rng.choice(["is", "is not"])
        wanted = set(question.choices) - set(named) if verb == "is not" else set(named)
        text = f"{question.id} {verb} {', '.join(named)}"
        return text, lambda answers: bool(answers.get(question.id, set()) & wanted)
    left, first = random_condition(rng, earlier, depth - 1)
    right, second = random_condition(rng, earlier, rng.randrange(depth))
    return rng.choice([
        (f"not ({left})", lambda answers: not first(answers)),
        (f"({left} and {right})", lambda answers: first(answers) and second(answers)),
        (f"({left} or {right})", lambda answers: first(answers) or second(answers)),
    ])


def answer_online(replies, question):
    sizes = range(3) if question.kind == "many choices" else [min(1, len(question.choices))]
    ways = [set(ticks) for size in sizes for ticks in itertools.combinations(question.choices, size)]
    ways = [{value} for value in question.values] or ways
    if question.optional == "yes" and set() not in ways:
        ways.append(set())
    skipped = [reply for reply in replies if not question.applies(reply)]
    asked = [reply for reply in replies if question.applies(reply)]
    return skipped + [{**reply, question.id: way} for reply in asked for way in ways]


def random_when(rng, recipe, earlier):
    """Returns a condition's text and its function. Some reply to the earlier questions meets it."""
    testable = [question for question in earlier.questions if question.choices or question.values]
    if testable and rng.random() < 0.8:
        # A deep condition about long labels wouldn't fit on a page.
        depth = rng.choice([0, 1] if recipe.most_words else [0, 0, 1, 2, 3])
        when, applies = random_condition(rng, testable, depth)
        if any(map(applies, earlier.replies)):
            return when, applies
    return None, always


def random_choices(rng, recipe, kind):
    counts = [2, 3] if recipe.most_words else [2, 2, 3, 3, 6]
    ids = {"one choice": "abcdef"[: rng.choice(counts)], "many choices": "ab"}.get(kind, "")
    return {id: bracketed(rng, "[]", id, recipe.most_words) for id in ids}


def random_question(rng, recipe, id, earlier):
    when, applies = random_when(rng, recipe, earlier)
    kind = rng.choice(["one choice"] * 3 + ["many choices", "text"] + ([] if is_part(id) else ["repeated"]))
    values, parts, room = (), None, None
    if recipe.has_limits and len(earlier.replies) < 100 and rng.random() < 0.5:
        kind, values = rng.choice(list(VALUES.items()))
    choices = random_choices(rng, recipe, kind)
    if kind == "text":
        kind = rng.choice(["text", "long text", "number", "date"])
    if kind == "repeated":
        asked = Series(earlier.questions, list(filter(applies, earlier.replies)))
        parts = random_series(rng, recipe, [f"{id}p{at}" for at in range(rng.choice([1, 2, 3, 3, 4]))], asked)
        room = rng.choice([None, 1, 2, 3])
    return Question(
        id=id,
        kind=kind,
        section=f"Section {id}" if not is_part(id) and rng.random() < 0.2 else None,
        hint=bracketed(rng, "{}", id, recipe.most_words) if rng.random() < 0.3 else None,
        prompt=bracketed(rng, "<>", id, 2 * recipe.most_words),
        optional=rng.choice(["yes", "yes", "no", None]) if recipe.has_optional else None,
        when=when,
        applies=applies,
        choices=choices,
        values=values,
        parts=parts,
        room=room,
    )


def random_series(rng, recipe, ids, earlier):
    """Returns just the new questions, but their replies have the answers to the earlier ones too."""
    questions, replies = [], earlier.replies
    for id in ids:
        questions.append(random_question(rng, recipe, id, Series(earlier.questions + questions, replies)))
        replies = answer_online(replies, questions[-1])
    return Series(questions, replies)


def random_form(rng, count, recipe=Recipe(), earlier=Series([], [{}])):
    return random_series(rng, recipe, [f"q{at}" for at in range(count)], earlier)


def long_list(id, count):
    return Question(id=id, kind="one choice", prompt=f"<{id}>", choices={f"c{at}": f"[c{at}]" for at in range(count)})


def wordy_form(rng):
    """Wording that wraps, between two lists that need columns. The first list has directions."""
    first, last = long_list("first", rng.randint(12, 23)), long_list("last", rng.randint(20, 50))
    wide = rng.choice(list(first.choices))
    first.choices[wide] = f"[{wide} your partner’s accommodation]"
    middle = random_form(rng, 4, Recipe(most_words=4), earlier=Series([first], answer_online([{}], first)))

    # Nothing depends on the last list, so one answer to it will do for each reply.
    replies = [{**reply, "last": {rng.choice(list(last.choices))}} for reply in middle.replies]
    return Series([first, *middle.questions, last], replies)


def source_of(question, keyword):
    lines = [f"section: {question.section}"] if question.section else []
    lines += [f"{keyword} {question.id}: {question.prompt}", f"answer: {question.kind}"]
    lines += [f"choice {id}: {label}" for id, label in question.choices.items()]
    lines += [f"{key}: {getattr(question, key)}" for key in ("hint", "when", "room", "optional") if getattr(question, key)]
    if question.parts:
        lines += ["item: Item"] + [source_of(part, "part") for part in question.parts.questions]
    return "\n".join(lines)
