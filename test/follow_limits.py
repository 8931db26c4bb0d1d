#!/usr/bin/env python3
"""Follows random forms whose conditions test numbers and dates."""
import reading
from checking import check_forms, statements_in
from random_forms import Recipe, random_form

checked = check_forms(60, lambda rng, _: random_form(rng, 7, Recipe(has_limits=True)))

# The look-backs did make every kind of statement about a number or a date.
assert statements_in(checked) >= set(reading.COMPARISONS), statements_in(checked)
