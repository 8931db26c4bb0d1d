"""Applicants, and what they answer if they obey only the words that are printed."""
import itertools
import re
from collections import namedtuple

import reading
from random_forms import is_part
from reading import Asked, EntryEnd, EntryStart, FormEnd

# `items` has a list of replies for each repeated question that's asked.
Applicant = namedtuple("Applicant", "reply items")


def asked_online(applicant):
    """Each question's id, with the number of its item, or 0 outside one."""
    asked = []
    for id in applicant.reply:
        asked.append((id, 0))
        for number, item in enumerate(applicant.items.get(id, []), 1):
            asked += [(part, number) for part in item if is_part(part)]
    return asked


def answers_before(id, reply):
    earlier = itertools.takewhile(lambda other: other != id and not is_part(other), reply)
    return id, tuple((other, frozenset(reply[other])) for other in earlier)


def applicants(rng, questions, replies, most_items):
    """Every reply, every number of items up to `most_items`, and every item in each position."""
    items_after = {}  # The possible items, by their question and the answers before it.
    for question in filter(lambda question: question.parts, questions):
        for item in question.parts.replies:
            items_after.setdefault(answers_before(question.id, item), []).append(item)

    untried = set(items_after)
    for reply in replies:
        keys = {each.id: answers_before(each.id, reply) for each in questions if each.parts and each.id in reply}
        items = {id: rng.choices(items_after[key], k=rng.randrange(5)) for id, key in keys.items()}
        yield Applicant(reply, items)
        for id, key in keys.items():
            if key in untried:
                untried.remove(key)
                lists = [rng.choices(items_after[key], k=count) for count in range(most_items + 1)]
                lists += [[item] * most_items for item in items_after[key]]
                yield from (Applicant(reply, {**items, id: each}) for each in lists)


def go_to(place, paper, at):
    """Searches forward only, so a direction that points backward is never found."""
    kinds = {"the end of the form": FormEnd, "the end of this entry": EntryEnd, "the next entry": EntryStart}
    for target in range(at + 1, len(paper)):
        stop = paper[target]
        if type(stop) is kinds.get(place) or type(stop) is Asked and place == f"question {stop.number}":
            return target
        assert not ("." in place and type(stop) is EntryEnd), f"{place} isn't in this entry"
    raise AssertionError(f"{place} isn't ahead")


def visit(question, answers, ticks):
    """Returns whether the question is answered, and the place that it then names, if any."""
    if question.look_back and not question.look_back.allows(ticks):
        return False, question.look_back.otherwise
    assert question.id in answers, f"question {question.number} isn't asked online"
    answer = ticks[question.number] = answers[question.id]
    return True, place_after(question.number, question.directions, answer)


def place_after(number, directions, answer):
    if directions.if_blank and not answer:
        assert not directions.below, f"question {number} points two ways"
        return directions.if_blank
    needs_answer = directions.by_range or directions.if_answered or any(directions.beside.values())
    assert answer or not needs_answer, f"a blank has no direction at {number}"
    if directions.by_range:
        [value] = answer
        places = [place for has, place in directions.by_range if has(value)]
        assert len(places) == 1 and not directions.below, f"{value} has no single direction at {number}"
        return places[0]
    ticked = answer if directions.beside else []
    places = {directions.beside[choice] or directions.for_the_rest for choice in ticked}
    places |= {directions.below, directions.if_answered}
    assert len(places - {None}) <= 1, f"question {number} points two ways"
    return next(filter(None, places), None)


def fill_in(form, sheets, applicant):
    """Returns what `asked_online` should."""
    answered, ticks, items, count = [], {}, [], 0
    paper, at, left_form_at = form, 0, None
    while type(stop := paper[at]) is not FormEnd:
        place = None
        if type(stop) is Asked:
            item = count if "." in stop.number else 0
            is_answered, place = visit(stop, items[item - 1] if item else applicant.reply, ticks)
            answered += [(stop.id, item)] * is_answered
            if is_answered and stop.directions.after_items:
                items, count, onward = applicant.items[stop.id], 0, stop.directions.after_items
                place = None if items else onward
        elif type(stop) is EntryStart:
            count += 1
            assert stop.number == (count if paper is form else None)
            ticks = {number: ticked for number, ticked in ticks.items() if "." not in number}
        else:
            assert stop.if_not.endswith(f"go to {onward}")
            direction = stop.if_more if count < len(items) else stop.if_not
            if number := reading.find(r"^use a continuation sheet for question (\d+)$", direction):
                assert paper is form and sheets[number][0].first_entry == count + 1
                paper, at, left_form_at = sheets[number], 0, at
            elif direction == "use another sheet":
                assert paper is not form and at == len(paper) - 1, "the sheet has room for more"
                at = 0
            elif place := reading.find("^return to the form and go to (.*)", direction):
                paper, at = form, left_form_at
            else:
                place = re.fullmatch("go to (.*)", direction)[1]
        at = go_to(place, paper, at) if place else at + 1
    return answered


def type_in(guide, applicant, turned_away_at):
    """Follows the staff guide through a reply, and returns what `asked_online` should."""
    typed = []

    def follow(series, answers, ticks, item):
        at = 0
        while type(question := series[at]) is Asked:
            is_answered, place = visit(question, answers, ticks)
            if is_answered:
                typed.append((question.id, item))
            else:
                turned_away_at.add(question.id)
            if is_answered and question.directions.after_items:
                parts = [part for part in guide if part.number.startswith(f"{question.number}.")]
                for number, each in enumerate(applicant.items[question.id], 1):
                    follow(parts + [EntryEnd(None, None)], each, dict(ticks), number)
                place = question.directions.after_items
            at = go_to(place, series, at) if place else at + 1

    follow([each for each in guide if "." not in each.number] + [FormEnd()], applicant.reply, {}, 0)
    return typed
