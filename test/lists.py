#!/usr/bin/env python3
"""Shows that a name holds a list or the like in each way, sums it in each way, and runs the routine in Python.

Such sums depend on their order, and += changes every name for the list. What's printed still has to be true.
"""
import sys
from collections import Counter
from itertools import product

from reports import report_on

PRELUDE = """\
import collections, typing
from typing import List, Optional
ROWS, TITLE = [1], "t"
"""
VALUES = ["[1]", "'t'", "[1] * 2", "load()[:]", "load() + [1]", "list(load())", "sorted(load())", "bytearray(1)"]
VALUES += ["load() or []", "[1] if n else load()", "load() if not n else [1]"]
VALUES += ["collections.Counter('t')", "collections.deque([1])"]
BINDINGS = ["x = {}", "x: object = {}", "y = x = {}", "x, y = {}, n", "[y, (_, x)] = n, (n, {})", "(x := {})"]
TYPES = ["list", "list[int]", "List[int]", "typing.Sequence[int]", "Optional[list]", "list | None"]

# Each has the parameters after `more` and `n`, a line that gives x its value, and a value of the same kind.
STARTS = [("", binding.format(value), value) for binding, value in product(BINDINGS, VALUES)]
STARTS += [("", f"x: {kind} = load()", "[1]") for kind in TYPES]
STARTS += [(f"x: {kind} = load()", "pass", "[1]") for kind in TYPES]
STARTS += [(f"x={value}", "pass", value) for value in ["[1]", "'t'"]]
STARTS += [(f"*, x={value}", "pass", value) for value in ["[1]", "'t'"]]
STARTS += [("*x", "pass", "(1,)"), ("", "_, *x = 0, 1", "[1]"), ("", "x = ROWS", "[1]"), ("", "x = TITLE", "'t'")]
SUMS = ["both = x + more", "both = more + x", "seen = x; x += more", "both = x + more; x += more"]

# Python never enters this loop, but it shows the name being given a number too.
NUMBERS = ["pass", "while not n: x = 0"]


def other_than(sample):
    if isinstance(sample, (str, Counter)):
        return type(sample)("other")
    return type(sample)([7, 8])


def main():
    cases = list(product(STARTS, SUMS, NUMBERS))
    routines = [
        f"def f{number}(more, n, {parameters}):\n {number_given}\n {start}\n {sums}\n return state()\n"
        for number, ((parameters, start, _), sums, number_given) in enumerate(cases)
    ]
    report = report_on(PRELUDE + "".join(routines))

    for number, ((parameters, _, sample), _, _) in enumerate(cases):
        world = {"load": lambda: [1], "n": 1, "state": lambda: sys._getframe(1).f_locals}
        exec(PRELUDE, world)
        more = other_than(eval(sample, world))
        exec(routines[number], world)
        state = world[f"f{number}"](more, 1, *[1] * (parameters == "*x"))
        (only_exit,) = report[f"f{number}"].values()
        for equation in only_exit.printed:
            assert eval(equation, world, state), f"{equation} is false, in\n{routines[number]}"


main()
