#!/usr/bin/env python3
"""Follows random forms with long wording, and with lists that need columns."""
from checking import check_forms
from random_forms import wordy_form
from reading import Asked


def check_shared_direction(directions):
    own = [place for place in directions.beside.values() if place]
    assert bool(directions.for_the_rest) == (len(directions.beside) > 12 and bool(own)), directions
    if directions.for_the_rest:
        assert directions.for_the_rest not in own, directions
        assert max(map(own.count, own)) <= len(directions.beside) - len(own), directions


checked = check_forms(40, lambda rng, _: wordy_form(rng))
asked = [stop for documents in checked for stop in documents.large_print.form if type(stop) is Asked]
for stop in asked:
    check_shared_direction(stop.directions)

# The forms did need columns, with and without directions. Directions wrap in a third, so it saves no room.
layouts = {(stop.columns, any(stop.directions.beside.values())) for stop in asked}
assert layouts >= {(2, True), (2, False), (3, False)}, layouts
