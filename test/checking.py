"""Builds random forms, and checks all that's printed in their PDF files.

Every possible applicant has to answer just the questions that the online conditions ask, and staff
who follow their guide have to type in just those.
"""
import os
import random
import re
import subprocess
from collections import namedtuple

import reading
from following import applicants, asked_online, fill_in, type_in
from marks import read_marks, read_versions
from random_forms import source_of
from reading import Asked, EntryStart

# The stops that were read from one form's files. `sheets` has a list of them for each sheet.
Edition = namedtuple("Edition", "form sheets")
Documents = namedtuple("Documents", "standard large_print guide")


def numbers_in(paper):
    return [(stop.number, stop.id) for stop in paper if type(stop) is Asked]


def part_numbers(number, question):
    parts = question.parts.questions if question.parts else []
    return [(f"{number}.{at}", part.id) for at, part in enumerate(parts, 1)]


def expected_numbers(questions, entries_of):
    numbers = []
    for number, question in enumerate(questions, 1):
        numbers += [(str(number), question.id)] + part_numbers(number, question) * entries_of(question)
    return numbers


def check_wording(paper, questions, has_hints=True):
    parts = [part for question in questions if question.parts for part in question.parts.questions]
    by_id = {question.id: question for question in questions + parts}
    for stop in paper:
        if type(stop) is Asked:
            question = by_id[stop.id]
            texts = [question.prompt, has_hints and question.hint, *question.choices.values()]
            assert stop.wording == [text.replace(" ", "") for text in texts if text], stop
            assert list(stop.directions.beside) == list(question.choices), stop
            assert stop.is_optional == (question.optional == "yes"), stop
            assert stop.is_optional or not (stop.directions.if_blank or stop.directions.if_answered), stop
            check_ranges(stop.directions.by_range, question.values)


def check_ranges(branches, values):
    """The ranges are lowest first, each is somebody's, and no two neighbours lead to one place."""
    if branches:
        taken = [at for value in values for at, (has, _) in enumerate(branches) if has(value)]
        assert taken == sorted(taken) and set(taken) == set(range(len(branches))) != {0}, branches
        assert all(lower[1] != higher[1] for lower, higher in zip(branches, branches[1:])), branches


def entry_count(paper):
    return sum(type(stop) is EntryStart for stop in paper)


def check_edition(rng, suffix, questions, replies):
    form = reading.read_form(f"form{suffix}")
    assert numbers_in(form) == expected_numbers(questions, lambda question: question.room or 1)
    check_wording(form, questions)

    repeated = {str(number): each for number, each in enumerate(questions, 1) if each.parts}
    sheets = reading.read_sheets(f"continuation-sheets{suffix}") if repeated else {}
    assert list(sheets) == list(repeated)
    for number, sheet in sheets.items():
        assert numbers_in(sheet) == part_numbers(number, repeated[number]) * entry_count(sheet)
        check_wording(sheet, questions)
        assert sheet[0].is_optional == (repeated[number].optional == "yes")

    # That's enough to fill the form and one sheet, and to start another.
    most_items = max([(repeated[n].room or 1) + entry_count(sheets[n]) + 1 for n in sheets], default=0)
    for applicant in applicants(rng, questions, replies, most_items):
        assert fill_in(form, sheets, applicant) == asked_online(applicant), applicant
    return Edition(form, list(sheets.values()))


def check_guide(rng, questions, replies):
    fields, guide = map(list, zip(*reading.read_guide()))
    assert numbers_in(guide) == expected_numbers(questions, lambda _: 1)
    check_wording(guide, questions, has_hints=False)
    for question in questions:
        parts = question.parts.questions if question.parts else []
        for field in [question.id] + [f"{question.id}[].{part.id}" for part in parts]:
            assert fields.pop(0) == field

    turned_away_at = set()
    for applicant in applicants(rng, questions, replies, 2):
        assert type_in(guide, applicant, turned_away_at) == asked_online(applicant), applicant
    assert turned_away_at == {each.id for each in guide if each.look_back}, "a look-back isn't needed"
    return guide


def check_blanks_are_explained():
    """Staff read a look-back as applicants do, and are told how wherever "skipped" covers a blank."""
    form, guide = (reading.words_of(read_marks(name)) for name in ("form", "staff-guide"))
    is_explained = "an optional question that was left blank counts as skipped." in guide
    assert is_explained == ("An optional question that you left blank counts as skipped." in form)
    optional = {stop.number for _, stop in reading.read_guide() if stop.is_optional}
    skipped = re.findall(r"you skipped question ([\d.]*\d)", guide)
    skipped += re.findall(r"your answer to question ([\d.]*\d)(?:(?!question).)*or you skipped it", guide)
    assert is_explained or not optional.intersection(skipped)


def check_form(rng, questions, replies, paper):
    with open("random.form", "w", encoding="utf-8") as file:
        file.write("\n".join(["title: Random"] + [source_of(each, "question") for each in questions]))
    command = [os.environ["PROGRAM"], "build", "random.form", "--out", "out", "--paper", paper]
    subprocess.run(command, check=True, stdout=subprocess.DEVNULL)

    documents = Documents(
        standard=check_edition(rng, "", questions, replies),
        large_print=check_edition(rng, "-large-print", questions, replies),
        guide=check_guide(rng, questions, replies),
    )
    check_blanks_are_explained()
    versions = {version for name in os.listdir("out") for version in read_versions(f"out/{name}")}
    assert len(versions) == 1, versions
    return documents


def check_forms(count, make_form):
    """Checks `make_form(rng, seed)` for each seed, and returns each form's documents.

    A script looks through those to be sure that its forms did have what they're meant to try.
    """
    checked = []
    for seed in range(count):
        print("seed", seed)
        rng = random.Random(seed)
        checked.append(check_form(rng, *make_form(rng, seed), rng.choice(["a4", "letter"])))
    return checked


def statements_in(checked):
    """The kinds of statement that the look-backs make."""
    papers = [documents.guide for documents in checked]
    for documents in checked:
        for edition in documents.standard, documents.large_print:
            papers += [edition.form, *edition.sheets]
    asked = [stop for paper in papers for stop in paper if type(stop) is Asked]
    return {kind for stop in asked if stop.look_back for kind in stop.look_back.statements}
