#!/usr/bin/env python3
"""Follows random forms with optional questions, which applicants both answer and leave blank."""
from checking import check_forms
from random_forms import Recipe, random_form

checked = check_forms(60, lambda rng, seed: random_form(rng, 6, Recipe(has_limits=seed % 2 == 0, has_optional=True)))
branching = [stop for documents in checked for stop in documents.guide if stop.directions.if_blank]

# A blank did have its direction after each other kind, and in a part.
assert any(stop.directions.by_range for stop in branching)
assert any(any(stop.directions.beside.values()) for stop in branching)
assert any(stop.directions.if_answered for stop in branching)
assert any("." in stop.number for stop in branching)
