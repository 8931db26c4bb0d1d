#!/usr/bin/env python3
"""Builds random forms, and fills in the PDF files by obeying only the words printed in them.

Every possible applicant has to answer just the questions that the online conditions ask.
"""
import itertools
import os
import random
import re
import subprocess
from collections import namedtuple

# `applies` is a function of the answers so far, which map a question's id to its set of ticks.
Question = namedtuple("Question", "id kind choices when applies parts")
Text = namedtuple("Text", "page is_number x y words")
Printed = namedtuple("Printed", "number id words texts")
PLACE = r"(question [\d.]*\d|the end of the form|the end of this entry)"


def random_condition(rng, earlier, depth):
    if depth == 0:
        question = rng.choice(earlier)
        named = rng.sample(question.choices, rng.randint(1, 2))
        verb = "includes" if question.kind == "many choices" else rng.choice(["is", "is not"])
        wanted = set(question.choices) - set(named) if verb == "is not" else set(named)
        text = f"{question.id} {verb} {', '.join(named)}"
        return text, lambda answers: bool(answers.get(question.id, set()) & wanted)
    left, first = random_condition(rng, earlier, depth - 1)
    right, second = random_condition(rng, earlier, rng.randrange(depth))
    return rng.choice([
        (f"not ({left})", lambda answers: not first(answers)),
        (f"({left} and {right})", lambda answers: first(answers) and second(answers)),
        (f"({left} or {right})", lambda answers: first(answers) or second(answers)),
    ])


def answer_online(replies, question):
    sizes = range(3) if question.kind == "many choices" else [min(1, len(question.choices))]
    ways = [set(ticks) for size in sizes for ticks in itertools.combinations(question.choices, size)]
    skipped = [reply for reply in replies if not question.applies(reply)]
    asked = [reply for reply in replies if question.applies(reply)]
    return skipped + [{**reply, question.id: way} for reply in asked for way in ways]


def random_questions(rng, prefix, count, outer, replies):
    """Returns the questions, and every reply to them. `parts` holds another such pair."""
    questions = []
    kinds = ["one choice"] * 3 + ["many choices", "text"] + ["repeated"] * (prefix == "q")
    for at in range(count):
        earlier = [question for question in outer + questions if question.choices]
        when, applies = None, lambda answers: True
        if earlier and rng.random() < 0.8:
            candidate = random_condition(rng, earlier, rng.choice([0, 0, 1, 2, 3]))
            if any(map(candidate[1], replies)):
                when, applies = candidate
        kind, id, parts = rng.choice(kinds), f"{prefix}{at}", None
        choices = {"one choice": ["a", "b", "c"][: rng.randint(2, 3)], "many choices": ["a", "b"]}
        if kind == "repeated":
            parts = random_questions(rng, f"{id}p", 3, questions, list(filter(applies, replies)))
        questions.append(Question(id, kind, choices.get(kind, []), when, applies, parts))
        replies = answer_online(replies, questions[-1])
    return questions, replies


def source_of(question, keyword):
    lines = [f"{keyword} {question.id}: <{question.id}>", f"answer: {question.kind}"]
    lines += [f"choice {choice}: {choice.upper()}" for choice in question.choices]
    if question.when:
        lines.append(f"when: {question.when}")
    if question.parts:
        lines += ["item: Item"] + [source_of(part, "part") for part in question.parts[0]]
    return "\n".join(lines)


def read_texts(name):
    with open(f"out/{name}.pdf") as file:
        pages = re.findall(r"\nstream\n(.*?)\nendstream", file.read(), re.S)
    for page, contents in enumerate(pages):
        drawn = re.findall(r"(\S+) g BT .* Tf (\S+) (\S+) Td \((.*)\) Tj", contents)
        for gray, x, y, escaped in drawn[:-2]:  # The last two are the footer.
            assert 48 < int(y) < 842 - 48, f"{escaped} is in the margin"
            words = escaped.encode().decode("unicode_escape").encode("latin-1").decode("cp1252")
            yield Text(page, gray == "1", int(x), int(y), words)


def read_questions(name):
    """Returns each question by its number, which is the only text that's printed in white."""
    texts = list(read_texts(name))
    starts = [at for at, text in enumerate(texts) if text.is_number]
    printed = {}
    for start, end in zip(starts, starts[1:] + [len(texts)]):
        number, own = texts[start], texts[start + 1 : end]
        own = list(itertools.takewhile(lambda text: "Continuation sheet" not in text.words, own))
        words = " ".join(text.words for text in own)
        assert {text.page for text in own if re.fullmatch("<.*>|[ABC]", text.words)} == {number.page}
        printed[number.words] = Printed(number.words, re.search("<(.*?)>", words)[1], words, own)
    return printed


def look_back_allows(question, ticks):
    points = [[0, ""]]  # Each point's indentation and words.
    for text in itertools.takewhile(lambda text: "Otherwise" not in text.words, question.texts):
        if text.words in "•–":
            points.append([text.x, ""])
        else:
            points[-1][1] += text.words + " "

    def is_true():
        indent, words = points.pop(0)
        below = []
        while points and points[0][0] > indent:
            below.append(is_true())
        if below:
            return all(below) if "all of these" in words else any(below)
        number = re.search(r"at question ([\d.]*\d)", words)[1]
        assert position(number) < position(question.number), "a look-back looks ahead"
        has_tick = bool(ticks.get(number, set()) & set(re.findall("“(.)”", words.lower())))
        return has_tick != ("did not" in words or "neither" in words)

    return is_true()


def position(number):
    return [int(piece) for piece in number.split(".")]


def fill_in(series, reply, ticks):
    """Adds to `ticks`, by question number, and returns the ids of the questions answered."""
    places = [f"question {question.number}" for question in series]
    places.append("the end of this entry" if "." in series[0].number else "the end of the form")
    answered, at = [], 0
    while at < len(series):
        question = series[at]
        if "Look back" in question.words and not look_back_allows(question, ticks):
            cue = "Otherwise, go to "
        else:
            answered.append(question.id)
            ticks[question.number] = reply[question.id]
            cue = f"(?:Now go to |none to add, go to | {''.join(reply[question.id]).upper()} Go to )"
        direction = re.search(cue + PLACE, question.words)
        target = places.index(direction[1]) if direction else at + 1
        assert target > at, "a jump goes backward"
        at = target
    return answered


def check_edition(suffix, questions, replies):
    form = read_questions(f"form{suffix}")
    outer = [question for question in form.values() if "." not in question.number]
    for reply in replies:
        assert fill_in(outer, reply, {}) == list(reply)

    for question, printed in zip(questions, outer):
        if not question.parts:
            continue
        onward = re.search("none to add, go to " + PLACE, printed.words)[1]
        for paper in form, read_questions(f"continuation-sheets{suffix}"):
            parts = [paper[f"{printed.number}.{at}"] for at in (1, 2, 3)]
            assert re.search("If not, .*?go to " + PLACE, parts[-1].words)[1] == onward
            for reply in question.parts[1]:
                ticks = {}
                fill_in(outer, next(whole for whole in replies if extends(whole, reply)), ticks)
                assert fill_in(parts, reply, ticks) == [id for id in reply if "p" in id]
    return [(question.number, question.id) for question in form.values()]


def extends(whole, reply):
    return all(whole.get(id) == ticks for id, ticks in reply.items() if "p" not in id)


for seed in range(150):
    print("seed", seed)
    questions, replies = random_questions(random.Random(seed), "q", 8, [], [{}])
    with open("random.form", "w") as file:
        file.write("\n".join(["title: Random"] + [source_of(each, "question") for each in questions]))
    command = [os.environ["PROGRAM"], "build", "random.form", "--out", "out"]
    subprocess.run(command, check=True, stdout=subprocess.DEVNULL)

    numbers = check_edition("", questions, replies)
    assert check_edition("-large-print", questions, replies) == numbers
    guide = " ".join(text.words for text in read_texts("staff-guide"))
    assert re.findall(r"Question ([\d.]+): <(.*?)>", guide) == numbers
