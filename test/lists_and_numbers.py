#!/usr/bin/env python3
"""Makes up routines that use the same names for lists and for numbers, and runs them in Python.

A printed equation has to be true at its exit, and mustn't name what's a list there. The counters that only
hold numbers have to get the same verdicts as they would if each list were an unknown number. A refusal has
to come with a path on which the sides differ, or on which one of the names is a list.

Usage: lists_and_numbers.py [SEED [ROUTINES]]
"""
import random
import re
import sys
from collections import Counter

from drifts import read_rows
from reports import report_on

SEED = int(sys.argv[1]) if len(sys.argv) > 1 else 1
ROUTINES = int(sys.argv[2]) if len(sys.argv) > 2 else 1000
RUNS = 30
MIXED = ["x", "y", "z"]
OF_COUNTERS = ["a == b", "a == 2*b", "a == 0"]
OF_MIXED = ["x == y", "z == 0", "a == x"]

rng = random.Random(SEED)
checked = Counter()


def simple():
    x, y, z = rng.sample(MIXED, 3)
    lists = [f"{x} = LIST", f"{x} += LIST", f"{x} = {y} + LIST", f"{x}, {y} = LIST, 1", f"if ({x} := LIST): pass"]
    numbers = [f"{x} = 0", f"{x} = unknown()", f"{x} += 1", f"{x} = len({y})", f"for {x} in items(): pass"]
    copies = [f"{x} = {y}", f"{x} = {z} = {y}", f"{x}, {y} = {y}, {x}", f"{x} = ({z} := {y})", f"{x} = {y} or {z}"]
    sums = [f"{x} += {y}", f"{x} += more", f"{x} = more + {y}", f"{x} = {y} + {z}"]
    products = [f"{x} = {y} * 2", f"{x} *= 0", f"{x} = {y} * times"]
    counts = [f"a += {x}; b += {x}", f"{y} = {x}; a += {x}; b += {y}", f"a += 2 * {x}; b += {x}", "a += 1"]
    return rng.choice(lists + numbers + copies + sums + products + counts)


def block(depth):
    return ["    " + line for _ in range(rng.randint(1, 3)) for line in statement(depth)]


def statement(depth):
    if depth == 0 or rng.random() < 0.6:
        return [simple()]
    return rng.choice([
        lambda: ["if coin():", *block(depth - 1)],
        lambda: ["if coin():", *block(depth - 1), "else:", *block(depth - 1)],
        lambda: ["if coin():", *block(depth - 1), "    return state()"],
        lambda: ["while coin():", *block(depth - 1)],
    ])()


def routine(name, ending):
    start = "    a = b = 0; x, y, z = 0, 1, unknown()"
    return "\n".join([f"def {name}(more, times):", start, *block(2), *block(2), *ending, "    return state()\n"])


def caught_slip():
    """Tells whether a name can be added to, as only a number can."""
    return [f"    try: a = 1; {rng.choice(MIXED)} += 1; a = 0", "    except TypeError: pass"]


def run(function, coin):
    """The exit's title and the names there, or None if a list was used as a number, or a number as a list."""
    def state():
        return f"return on line {sys._getframe(1).f_lineno}", sys._getframe(1).f_locals

    def unknown():
        return rng.randrange(1, 10**9)

    def items():
        while coin():
            yield unknown()

    function.__globals__.update(coin=coin, state=state, unknown=unknown, items=items)
    try:
        return function([7, 8], 1)
    except TypeError:
        return None


def has_list(equation, state):
    return any(isinstance(state[name], list) for name in re.findall(r"[a-z]+", equation))


def check_equations(function, exits):
    for _ in range(RUNS):
        if ending := run(function, lambda: rng.random() < 0.4):
            title, state = ending
            for equation in exits[title].printed + exits[title].accepted:
                assert eval(equation, {}, state), f"{equation} is false at the {title}, with {state}"
                assert not has_list(equation, state), f"{equation} names a list at the {title}, with {state}"
                checked["equations"] += 1


def check_drift(function, title, equation, drift):
    rows = read_rows(drift[1:])
    is_for_list = "may be a list" in drift[0]
    assert not (is_for_list and any(row.amount for row in rows)), f"the path to a list in {equation} has amounts"
    ways = [row.way for row in rows if re.search("coin|items", row.code)]
    turns = [way in ["true", "next item"] for way in ways if way]
    if ending := run(function, lambda: turns.pop(0)):
        assert ending[0] == title and not turns, f"the drift of {equation} doesn't lead to the {title}"
        # The command doesn't know what a product or an `or` comes to, or how long a list is.
        code = "".join(row.code for row in rows)
        unknowns = " or " if is_for_list else r"\* times| or |len\(|\*= 0"
        is_unknown = (is_for_list or "<" in drift[0]) and re.search(unknowns, code)
        is_broken = has_list(equation, ending[1]) or not (is_for_list or eval(equation, {}, ending[1]))
        assert is_broken or is_unknown, f"{equation} is true on its drift to the {title}"
        checked["drifts"] += 1


def check_counters(exits, without_lists):
    for title, reported in exits.items():
        for equation in OF_COUNTERS:
            is_kept = (equation in reported.accepted) == (equation in without_lists[title].accepted)
            assert is_kept, f"the lists change the verdict on {equation} at the {title}"


def main():
    routines = {f"f{number}": routine(f"f{number}", []) for number in range(ROUTINES)}
    routines |= {f"g{number}": routine(f"g{number}", caught_slip()) for number in range(ROUTINES // 2)}
    source, world = "".join(routines.values()), {}
    report = report_on(source.replace("LIST", "[1]"), OF_COUNTERS + OF_MIXED)
    without_lists = report_on(source.replace("LIST", "unknown()"), OF_COUNTERS)
    exec(source.replace("LIST", "[1]"), world)

    for name, text in routines.items():
        try:
            check_equations(world[name], report[name])
            if "try:" in text:
                continue  # There a list can change the counters, and the path that Python takes.
            check_counters(report[name], without_lists[name])
            for title, reported in report[name].items():
                for equation, drift in reported.refused.items():
                    check_drift(world[name], title, equation, drift)
        except AssertionError as error:
            error.add_note(f"That's in\n{text}")
            raise

    print("checked", ", ".join(f"{count} {kind}" for kind, count in checked.items()))
    assert min(checked["equations"], checked["drifts"]) > ROUTINES, "too few runs reach an exit"


main()
