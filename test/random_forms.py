"""Random forms, and every way to fill them in online."""
import itertools
from collections import namedtuple

# `applies` is a function of the answers so far, which map a question's id to its set of ticks.
Question = namedtuple("Question", "id kind choices when applies parts room")


def random_condition(rng, earlier, depth):
    if depth == 0:
        question = rng.choice(earlier)
        named = rng.sample(question.choices, rng.randint(1, 2))
        verb = "includes" if question.kind == "many choices" else rng.choice(["is", "is not"])
        wanted = set(question.choices) - set(named) if verb == "is not" else set(named)
        text = f"{question.id} {verb} {', '.join(named)}"
        return text, lambda answers: bool(answers.get(question.id, set()) & wanted)
    left, first = random_condition(rng, earlier, depth - 1)
    right, second = random_condition(rng, earlier, rng.randrange(depth))
    return rng.choice([
        (f"not ({left})", lambda answers: not first(answers)),
        (f"({left} and {right})", lambda answers: first(answers) and second(answers)),
        (f"({left} or {right})", lambda answers: first(answers) or second(answers)),
    ])


def answer_online(replies, question):
    sizes = range(3) if question.kind == "many choices" else [min(1, len(question.choices))]
    ways = [set(ticks) for size in sizes for ticks in itertools.combinations(question.choices, size)]
    skipped = [reply for reply in replies if not question.applies(reply)]
    asked = [reply for reply in replies if question.applies(reply)]
    return skipped + [{**reply, question.id: way} for reply in asked for way in ways]


def random_questions(rng, prefix, count, outer, replies):
    """Returns the questions, and every reply to them. `parts` holds another such pair."""
    questions = []
    kinds = ["one choice"] * 3 + ["many choices", "text"] + ["repeated"] * (prefix == "q")
    for at in range(count):
        earlier = [question for question in outer + questions if question.choices]
        when, applies = None, lambda answers: True
        if earlier and rng.random() < 0.8:
            candidate = random_condition(rng, earlier, rng.choice([0, 0, 1, 2, 3]))
            if any(map(candidate[1], replies)):
                when, applies = candidate
        kind, id, parts = rng.choice(kinds), f"{prefix}{at}", None
        choices = {"one choice": ["a", "b", "c"][: rng.randint(2, 3)], "many choices": ["a", "b"]}
        if kind == "repeated":
            parts = random_questions(rng, f"{id}p", 3, questions, list(filter(applies, replies)))
        room = rng.choice([None, 1, 2, 3]) if parts else None
        questions.append(Question(id, kind, choices.get(kind, []), when, applies, parts, room))
        replies = answer_online(replies, questions[-1])
    return questions, replies


def source_of(question, keyword):
    lines = [f"{keyword} {question.id}: <{question.id}>", f"answer: {question.kind}"]
    lines += [f"choice {choice}: {choice.upper()}" for choice in question.choices]
    if question.when:
        lines.append(f"when: {question.when}")
    if question.room:
        lines.append(f"room: {question.room}")
    if question.parts:
        lines += ["item: Item"] + [source_of(part, "part") for part in question.parts[0]]
    return "\n".join(lines)
