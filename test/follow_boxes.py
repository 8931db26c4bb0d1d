#!/usr/bin/env python3
"""Follows random forms whose conditions test tick boxes."""
import reading
from checking import check_forms, entry_count, statements_in
from random_forms import random_form

checked = check_forms(150, lambda rng, _: random_form(rng, 8))

# Some sheets did lead from one entry to another.
sheet_sizes = {entry_count(sheet) for each in checked for sheet in each.standard.sheets + each.large_print.sheets}
assert sheet_sizes >= {1, 2, 3}, sheet_sizes

# The look-backs did make every kind of statement.
assert statements_in(checked) == set(reading.STATEMENTS), statements_in(checked)
