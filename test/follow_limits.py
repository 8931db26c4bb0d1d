#!/usr/bin/env python3
"""Does what follow.py does, for random forms whose conditions test numbers and dates."""
import random

import reading
from follow import check_form
from random_forms import Recipe, random_form

for seed in range(60):
    print("seed", seed)
    rng = random.Random(seed)
    check_form(rng, *random_form(rng, 7, Recipe(has_limits=True)), rng.choice(["a4", "letter"]))

# The look-backs did make every kind of statement about a number or a date.
assert reading.statements_read >= set(reading.COMPARISONS), reading.statements_read
