"""Random forms, and every way to fill them in online."""
import itertools
import operator
from collections import namedtuple
from datetime import date, timedelta
from fractions import Fraction

# `applies` is a function of the answers so far, which map a question's id to its set of ticks.
# `choices` maps each choice's id to its label. If conditions can test a question's number or date,
# `values` has those to try, and its answer is a set of one of them. A blank is an empty set.
# `optional` is the value on that line, if there is one.
Question = namedtuple(
    "Question", "id kind section prompt hint choices when applies parts room values optional", defaults=[(), None]
)

NUMBER_TESTS = {"less than": operator.lt, "at most": operator.le, "more than": operator.gt, "at least": operator.ge}
DATE_TESTS = {"before": operator.lt, "on or before": operator.le, "after": operator.gt, "on or after": operator.ge}

# The values have each limit, and something on each side of it.
LIMITS = {"number": ["-0.5", "0", "0.01"], "whole number": ["0", "1", "3"], "date": ["2000-02-28", "2000-03-01"]}
VALUES = {
    "number": [Fraction(each) for each in "-0.501 -0.5 -1/3 0 0.001 0.01 0.011".split()],
    "whole number": list(range(5)),
    "date": [date(2000, 2, 27) + timedelta(days) for days in range(5)],
}

WORDS = ["a", "your", "partner’s", "café", "(£5)", "in\\out", "accommodation", "W" * 12]


def bracketed(rng, brackets, id, most_words):
    """The brackets say what kind of text it is, and its first word says whose."""
    return brackets[0] + " ".join([id] + rng.choices(WORDS, k=rng.randint(0, most_words))) + brackets[1]


def random_comparison(rng, question):
    tests, read = (DATE_TESTS, date.fromisoformat) if question.kind == "date" else (NUMBER_TESTS, Fraction)
    words, compare = rng.choice([("", operator.eq), ("not", operator.ne), *tests.items()])
    limit = rng.choice(LIMITS[question.kind])
    if rng.random() < 0.1:
        text = f"not ({question.id} is {limit} or {question.id} is not {limit})"
        return text, lambda answers: not answers.get(question.id)
    wanted = {value for value in question.values if compare(value, read(limit))}
    return f"{question.id} is {words} {limit}", lambda answers: bool(answers.get(question.id, set()) & wanted)


def random_condition(rng, earlier, depth):
    if depth == 0:
        question = rng.choice(earlier)
        if question.values:
            return random_comparison(rng, question)
        count = rng.choice([1, 2, 5, 6]) if len(question.choices) == 6 else rng.randint(1, 2)
        named = rng.sample(list(question.choices), count)
        verb = "includes" if question.kind == "many choices" else rng.choice(["is", "is not"])
        wanted = set(question.choices) - set(named) if verb == "is not" else set(named)
        text = f"{question.id} {verb} {', '.join(named)}"
        return text, lambda answers: bool(answers.get(question.id, set()) & wanted)
    left, first = random_condition(rng, earlier, depth - 1)
    right, second = random_condition(rng, earlier, rng.randrange(depth))
    return rng.choice([
        (f"not ({left})", lambda answers: not first(answers)),
        (f"({left} and {right})", lambda answers: first(answers) and second(answers)),
        (f"({left} or {right})", lambda answers: first(answers) or second(answers)),
    ])


def answer_online(replies, question):
    sizes = range(3) if question.kind == "many choices" else [min(1, len(question.choices))]
    ways = [set(ticks) for size in sizes for ticks in itertools.combinations(question.choices, size)]
    ways = [{value} for value in question.values] or ways
    if question.optional == "yes" and set() not in ways:
        ways.append(set())
    skipped = [reply for reply in replies if not question.applies(reply)]
    asked = [reply for reply in replies if question.applies(reply)]
    return skipped + [{**reply, question.id: way} for reply in asked for way in ways]


def random_questions(rng, prefix, count, outer, replies, most_words=0, has_limits=False, has_optional=False):
    """Returns the questions, and every reply to them. `parts` holds another such pair."""
    questions = []
    kinds = ["one choice"] * 3 + ["many choices", "text"] + ["repeated"] * (prefix == "q")
    for at in range(count):
        earlier = [question for question in outer + questions if question.choices or question.values]
        when, applies = None, lambda answers: True
        if earlier and rng.random() < 0.8:
            # A deep condition about long labels wouldn't fit on a page.
            candidate = random_condition(rng, earlier, rng.choice([0, 1] if most_words else [0, 0, 1, 2, 3]))
            if any(map(candidate[1], replies)):
                when, applies = candidate
        kind, id, parts, room = rng.choice(kinds), f"{prefix}{at}", None, None
        values = ()
        if has_limits and len(replies) < 100 and rng.random() < 0.5:
            kind, values = rng.choice(list(VALUES.items()))
        ids = {"one choice": "abcdef"[: rng.choice([2, 3] if most_words else [2, 2, 3, 3, 6])], "many choices": "ab"}.get(kind, "")
        choices = {each: bracketed(rng, "[]", each, most_words) for each in ids}
        if kind == "text":
            kind = rng.choice(["text", "long text", "number", "date"])
        if kind == "repeated":
            asked = list(filter(applies, replies))
            size = rng.choice([1, 2, 3, 3, 4])
            parts = random_questions(rng, f"{id}p", size, outer + questions, asked, most_words, has_limits, has_optional)
            room = rng.choice([None, 1, 2, 3])
        section = f"Section {id}" if prefix == "q" and rng.random() < 0.2 else None
        hint = bracketed(rng, "{}", id, most_words) if rng.random() < 0.3 else None
        prompt = bracketed(rng, "<>", id, 2 * most_words)
        optional = rng.choice(["yes", "yes", "no", None]) if has_optional else None
        questions.append(Question(id, kind, section, prompt, hint, choices, when, applies, parts, room, values, optional))
        replies = answer_online(replies, questions[-1])
    return questions, replies


def long_list(id, count):
    choices = {f"c{at}": f"[c{at}]" for at in range(count)}
    return Question(id, "one choice", None, f"<{id}>", None, choices, None, lambda answers: True, None, None)


def wordy_questions(rng):
    """Wording that wraps, between two lists that need columns. The first list has directions."""
    first, last = long_list("first", rng.randint(12, 23)), long_list("last", rng.randint(20, 50))
    wide = rng.choice(list(first.choices))
    first.choices[wide] = f"[{wide} your partner’s accommodation]"
    middle, replies = random_questions(rng, "q", 4, [first], answer_online([{}], first), most_words=4)

    # Nothing depends on the last list, so one answer to it will do for each reply.
    return [first, *middle, last], [{**reply, "last": {rng.choice(list(last.choices))}} for reply in replies]


def source_of(question, keyword):
    lines = [f"section: {question.section}"] if question.section else []
    lines += [f"{keyword} {question.id}: {question.prompt}", f"answer: {question.kind}"]
    lines += [f"choice {id}: {label}" for id, label in question.choices.items()]
    lines += [f"{key}: {getattr(question, key)}" for key in ("hint", "when", "room", "optional") if getattr(question, key)]
    if question.parts:
        lines += ["item: Item"] + [source_of(part, "part") for part in question.parts[0]]
    return "\n".join(lines)
