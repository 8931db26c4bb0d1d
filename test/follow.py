#!/usr/bin/env python3
"""Builds random forms, and fills in the PDF files by obeying only the words printed in them.

Every possible applicant has to answer just the questions that the online conditions ask, and staff
who follow their guide have to type in just those.
"""
import itertools
import os
import random
import re
import subprocess
from collections import namedtuple

import reading
from marks import read_marks, read_versions
from random_forms import is_part, random_form, source_of, wordy_form
from reading import Asked, EntryEnd, EntryStart, FormEnd

# `items` has a list of replies for each repeated question that's asked.
Applicant = namedtuple("Applicant", "reply items")


def asked_online(applicant):
    """Each question's id, with the number of its item, or 0 outside one."""
    asked = []
    for id in applicant.reply:
        asked.append((id, 0))
        for number, item in enumerate(applicant.items.get(id, []), 1):
            asked += [(part, number) for part in item if is_part(part)]
    return asked


def answers_before(id, reply):
    earlier = itertools.takewhile(lambda other: other != id and not is_part(other), reply)
    return id, tuple((other, frozenset(reply[other])) for other in earlier)


def applicants(rng, questions, replies, most_items):
    """Every reply, every number of items up to `most_items`, and every item in each position."""
    items_after = {}  # The possible items, by their question and the answers before it.
    for question in filter(lambda question: question.parts, questions):
        for item in question.parts.replies:
            items_after.setdefault(answers_before(question.id, item), []).append(item)

    untried = set(items_after)
    for reply in replies:
        keys = {each.id: answers_before(each.id, reply) for each in questions if each.parts and each.id in reply}
        items = {id: rng.choices(items_after[key], k=rng.randrange(5)) for id, key in keys.items()}
        yield Applicant(reply, items)
        for id, key in keys.items():
            if key in untried:
                untried.remove(key)
                lists = [rng.choices(items_after[key], k=count) for count in range(most_items + 1)]
                lists += [[item] * most_items for item in items_after[key]]
                yield from (Applicant(reply, {**items, id: each}) for each in lists)


def go_to(place, paper, at):
    """Searches forward only, so a direction that points backward is never found."""
    kinds = {"the end of the form": FormEnd, "the end of this entry": EntryEnd, "the next entry": EntryStart}
    for target in range(at + 1, len(paper)):
        stop = paper[target]
        if type(stop) is kinds.get(place) or type(stop) is Asked and place == f"question {stop.number}":
            return target
        assert not ("." in place and type(stop) is EntryEnd), f"{place} isn't in this entry"
    raise AssertionError(f"{place} isn't ahead")


def visit(question, answers, ticks):
    """Returns whether the question is answered, and the place that it then names, if any."""
    if question.look_back and not question.look_back.allows(ticks):
        return False, question.look_back.otherwise
    assert question.id in answers, f"question {question.number} isn't asked online"
    answer = ticks[question.number] = answers[question.id]
    return True, place_after(question.number, question.directions, answer)


def place_after(number, directions, answer):
    if directions.if_blank and not answer:
        assert not directions.below, f"question {number} points two ways"
        return directions.if_blank
    needs_answer = directions.by_range or directions.if_answered or any(directions.beside.values())
    assert answer or not needs_answer, f"a blank has no direction at {number}"
    if directions.by_range:
        [value] = answer
        places = [place for has, place in directions.by_range if has(value)]
        assert len(places) == 1 and not directions.below, f"{value} has no single direction at {number}"
        return places[0]
    ticked = answer if directions.beside else []
    places = {directions.beside[choice] or directions.for_the_rest for choice in ticked}
    places |= {directions.below, directions.if_answered}
    assert len(places - {None}) <= 1, f"question {number} points two ways"
    return next(filter(None, places), None)


def fill_in(form, sheets, applicant):
    """Returns what `asked_online` should."""
    answered, ticks, items, count = [], {}, [], 0
    paper, at, left_form_at = form, 0, None
    while type(stop := paper[at]) is not FormEnd:
        place = None
        if type(stop) is Asked:
            item = count if "." in stop.number else 0
            is_answered, place = visit(stop, items[item - 1] if item else applicant.reply, ticks)
            answered += [(stop.id, item)] * is_answered
            if is_answered and stop.directions.after_items:
                items, count, onward = applicant.items[stop.id], 0, stop.directions.after_items
                place = None if items else onward
        elif type(stop) is EntryStart:
            count += 1
            assert stop.number == (count if paper is form else None)
            ticks = {number: ticked for number, ticked in ticks.items() if "." not in number}
        else:
            assert stop.if_not.endswith(f"go to {onward}")
            direction = stop.if_more if count < len(items) else stop.if_not
            if number := reading.find(r"^use a continuation sheet for question (\d+)$", direction):
                assert paper is form and sheets[number][0].first_entry == count + 1
                paper, at, left_form_at = sheets[number], 0, at
            elif direction == "use another sheet":
                assert paper is not form and at == len(paper) - 1, "the sheet has room for more"
                at = 0
            elif place := reading.find("^return to the form and go to (.*)", direction):
                paper, at = form, left_form_at
            else:
                place = re.fullmatch("go to (.*)", direction)[1]
        at = go_to(place, paper, at) if place else at + 1
    return answered


def type_in(guide, applicant, turned_away_at):
    """Follows the staff guide through a reply, and returns what `asked_online` should."""
    typed = []

    def follow(series, answers, ticks, item):
        at = 0
        while type(question := series[at]) is Asked:
            is_answered, place = visit(question, answers, ticks)
            if is_answered:
                typed.append((question.id, item))
            else:
                turned_away_at.add(question.id)
            if is_answered and question.directions.after_items:
                parts = [part for part in guide if part.number.startswith(f"{question.number}.")]
                for number, each in enumerate(applicant.items[question.id], 1):
                    follow(parts + [EntryEnd(None, None)], each, dict(ticks), number)
                place = question.directions.after_items
            at = go_to(place, series, at) if place else at + 1

    follow([each for each in guide if "." not in each.number] + [FormEnd()], applicant.reply, {}, 0)
    return typed


def numbers_in(paper):
    return [(stop.number, stop.id) for stop in paper if type(stop) is Asked]


def part_numbers(number, question):
    parts = question.parts.questions if question.parts else []
    return [(f"{number}.{at}", part.id) for at, part in enumerate(parts, 1)]


def expected_numbers(questions, entries_of):
    numbers = []
    for number, question in enumerate(questions, 1):
        numbers += [(str(number), question.id)] + part_numbers(number, question) * entries_of(question)
    return numbers


def check_wording(paper, questions, has_hints=True):
    parts = [part for question in questions if question.parts for part in question.parts.questions]
    by_id = {question.id: question for question in questions + parts}
    for stop in paper:
        if type(stop) is Asked:
            question = by_id[stop.id]
            texts = [question.prompt, has_hints and question.hint, *question.choices.values()]
            assert stop.wording == [text.replace(" ", "") for text in texts if text], stop
            assert list(stop.directions.beside) == list(question.choices), stop
            assert stop.is_optional == (question.optional == "yes"), stop
            assert stop.is_optional or not (stop.directions.if_blank or stop.directions.if_answered), stop
            check_ranges(stop.directions.by_range, question.values)


def check_ranges(branches, values):
    """The ranges are lowest first, each is somebody's, and no two neighbours lead to one place."""
    if branches:
        taken = [at for value in values for at, (has, _) in enumerate(branches) if has(value)]
        assert taken == sorted(taken) and set(taken) == set(range(len(branches))) != {0}, branches
        assert all(lower[1] != higher[1] for lower, higher in zip(branches, branches[1:])), branches


def entry_count(paper):
    return sum(type(stop) is EntryStart for stop in paper)


def check_edition(rng, suffix, questions, replies):
    form = reading.read_form(f"form{suffix}")
    assert numbers_in(form) == expected_numbers(questions, lambda question: question.room or 1)
    check_wording(form, questions)

    repeated = {str(number): each for number, each in enumerate(questions, 1) if each.parts}
    sheets = reading.read_sheets(f"continuation-sheets{suffix}") if repeated else {}
    assert list(sheets) == list(repeated)
    for number, sheet in sheets.items():
        assert numbers_in(sheet) == part_numbers(number, repeated[number]) * entry_count(sheet)
        check_wording(sheet, questions)
        assert sheet[0].is_optional == (repeated[number].optional == "yes")
        sheet_sizes.add(entry_count(sheet))

    # That's enough to fill the form and one sheet, and to start another.
    most_items = max([(repeated[n].room or 1) + entry_count(sheets[n]) + 1 for n in sheets], default=0)
    for applicant in applicants(rng, questions, replies, most_items):
        assert fill_in(form, sheets, applicant) == asked_online(applicant), applicant


def check_guide(rng, questions, replies):
    fields, guide = map(list, zip(*reading.read_guide()))
    assert numbers_in(guide) == expected_numbers(questions, lambda _: 1)
    check_wording(guide, questions, has_hints=False)
    for question in questions:
        parts = question.parts.questions if question.parts else []
        for field in [question.id] + [f"{question.id}[].{part.id}" for part in parts]:
            assert fields.pop(0) == field

    turned_away_at = set()
    for applicant in applicants(rng, questions, replies, 2):
        assert type_in(guide, applicant, turned_away_at) == asked_online(applicant), applicant
    assert turned_away_at == {each.id for each in guide if each.look_back}, "a look-back isn't needed"


def check_blanks_are_explained():
    """Staff read a look-back as applicants do, and are told how wherever "skipped" covers a blank."""
    form, guide = (reading.words_of(read_marks(name)) for name in ("form", "staff-guide"))
    is_explained = "an optional question that was left blank counts as skipped." in guide
    assert is_explained == ("An optional question that you left blank counts as skipped." in form)
    optional = {stop.number for _, stop in reading.read_guide() if stop.is_optional}
    skipped = re.findall(r"you skipped question ([\d.]*\d)", guide)
    skipped += re.findall(r"your answer to question ([\d.]*\d)(?:(?!question).)*or you skipped it", guide)
    assert is_explained or not optional.intersection(skipped)


def check_shared_direction(directions):
    own = [place for place in directions.beside.values() if place]
    assert bool(directions.for_the_rest) == (len(directions.beside) > 12 and bool(own)), directions
    if directions.for_the_rest:
        assert directions.for_the_rest not in own, directions
        assert max(map(own.count, own)) <= len(directions.beside) - len(own), directions


def check_form(rng, questions, replies, paper):
    with open("random.form", "w", encoding="utf-8") as file:
        file.write("\n".join(["title: Random"] + [source_of(each, "question") for each in questions]))
    command = [os.environ["PROGRAM"], "build", "random.form", "--out", "out", "--paper", paper]
    subprocess.run(command, check=True, stdout=subprocess.DEVNULL)

    for suffix in "", "-large-print":
        check_edition(rng, suffix, questions, replies)
    check_guide(rng, questions, replies)
    check_blanks_are_explained()
    versions = {version for name in os.listdir("out") for version in read_versions(f"out/{name}")}
    assert len(versions) == 1, versions


sheet_sizes = set()

if __name__ == "__main__":
    for seed in range(150):
        print("seed", seed)
        rng = random.Random(seed)
        check_form(rng, *random_form(rng, 8), rng.choice(["a4", "letter"]))

    # Some sheets did lead from one entry to another.
    assert sheet_sizes >= {1, 2, 3}, sheet_sizes

    # The look-backs did make every kind of statement.
    assert reading.statements_read == set(reading.STATEMENTS), reading.statements_read

    layouts = set()
    for seed in range(40):
        print("wordy seed", seed)
        rng = random.Random(seed)
        check_form(rng, *wordy_form(rng), rng.choice(["a4", "letter"]))
        for stop in reading.read_form("form-large-print"):
            if type(stop) is Asked:
                check_shared_direction(stop.directions)
                layouts.add((stop.columns, any(stop.directions.beside.values())))

    # The forms did need columns, with and without directions. Directions wrap in a third, so it saves no room.
    assert layouts >= {(2, True), (2, False), (3, False)}, layouts
