#!/usr/bin/env python3
"""Does what follow.py does, for random forms with optional questions, which applicants also leave blank."""
import random

import reading
from follow import check_form
from random_forms import Recipe, random_form

branching = []
for seed in range(60):
    print("seed", seed)
    rng = random.Random(seed)
    questions, replies = random_form(rng, 6, Recipe(has_limits=seed % 2 == 0, has_optional=True))
    check_form(rng, questions, replies, rng.choice(["a4", "letter"]))
    branching += [stop for _, stop in reading.read_guide() if stop.directions.if_blank]

# A blank did have its direction after each other kind, and in a part.
assert any(stop.directions.by_range for stop in branching)
assert any(any(stop.directions.beside.values()) for stop in branching)
assert any(stop.directions.if_answered for stop in branching)
assert any("." in stop.number for stop in branching)
