#!/usr/bin/env python3
"""Checks that a test of many of a list's boxes takes about as long as a test of one box.

It compares processor times, which depend little on the machine's speed or on what else is running.
"""
import itertools
import os
import random
import resource
import subprocess

# Each gives a test of the list `id`, from its choices in a random order.
ONE_BOX = lambda id, choices: f"not ({id} is {choices[0]})"
MANY_BOXES = {
    "all but one": lambda id, choices: f"{id} is not {choices[0]}",
    "all but two": lambda id, choices: f"{id} is not {', '.join(choices[:2])}",
    "five by name": lambda id, choices: f"{id} is {', '.join(choices[:5])}",
    "none of the rest": lambda id, choices: f"not ({id} is not {choices[0]})",
}

# Each gives the condition of question n from its tests, and so decides who gets to it.
ROUTES = {
    "for everybody": lambda n, tests: " and ".join(tests),
    "either list": lambda n, tests: " or ".join(tests + ["q0 is yes"]),
    "for some": lambda n, tests: " and ".join(tests + ["q0 is yes"]),
    "in runs": lambda n, tests: f"({' and '.join(tests)}) or q{n - 1} is no",
}


def source_of(lists, size, count, detail, test, route):
    rng, choices = random.Random(size + count), [f"s{at}" for at in range(size)]
    lines = ["title: Lists", "question first: Is it so?", "answer: yes or no"]
    for id in lists:
        lines += [f"question {id}: Where?", "answer: one choice", detail]
        lines += [f"choice {each}: {each}" for each in choices]
    for n in range(count + 1):
        lines += [f"question q{n}: Is it so?", "answer: yes or no"]
        if n > 0:
            lines += ["when: " + route(n, [test(id, rng.sample(choices, size)) for id in lists])]
    return "\n".join(lines)


def seconds_for(source):
    with open("lists.form", "w") as file:
        file.write(source)
    before = resource.getrusage(resource.RUSAGE_CHILDREN).ru_utime
    subprocess.run([os.environ["PROGRAM"], "outline", "lists.form"], check=True, stdout=subprocess.DEVNULL, timeout=50)
    return resource.getrusage(resource.RUSAGE_CHILDREN).ru_utime - before


# The lists, their size and the number of questions that test them.
SHAPES = [(["home"], 30, 120), (["home", "work"], 50, 50), (["home", "work"], 300, 20)]
DETAILS = ["optional: no", "optional: yes", "when: first is yes"]

for shape, detail, route in itertools.product(SHAPES, DETAILS, ROUTES):
    usual = seconds_for(source_of(*shape, detail, ONE_BOX, ROUTES[route]))
    for name, test in MANY_BOXES.items():
        taken = seconds_for(source_of(*shape, detail, test, ROUTES[route]))
        print(f"{shape}, {detail}, {route}, {name}: {taken:.2f} s against {usual:.2f} s")
        assert taken < 5 * usual + 1
