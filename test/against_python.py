#!/usr/bin/env python3
"""Makes up routines, runs them in Python, and checks the built program's report against what happened.

Every printed equation has to be true whenever a run ends at its exit. Each routine is also given an
expected equation, which mustn't be accepted at an exit where a run broke it.

Usage: against_python.py [SEED [ROUTINES]]
"""
import random
import re
import sys
from collections import defaultdict
from contextlib import suppress
from fractions import Fraction

from reports import report_on

SEED = int(sys.argv[1]) if len(sys.argv) > 1 else 1
ROUTINES = int(sys.argv[2]) if len(sys.argv) > 2 else 600
RUNS = 60
COUNTERS = ["a", "b", "c", "d", "n", "shared"]
EXPECTED = "a - b == c"

rng = random.Random(SEED)


def counter():
    return rng.choice(COUNTERS)


def value(depth=2):
    if depth == 0 or rng.random() < 0.4:
        return rng.choice([counter(), counter(), str(rng.randint(0, 3))])
    x, y = value(depth - 1), value(depth - 1)
    linear = [f"({x} + {y})", f"({x} - {y})", f"(2 * {x})", f"({x} * Fraction(1, 3))", f"(-{x})"]
    other = [f"({x} * {y} % 7)", f"({x} // {y})", "unknown()", f"({counter()} := {x})", f"({x} if coin() else {y})"]
    return rng.choice(3 * linear + other)


def condition():
    walrus = f"({counter()} := {value(1)})"
    return rng.choice(6 * ["coin()"] + [f"{counter()} > 1", f"coin() and {walrus}", f"{walrus} > 1"])


def chain():
    """One value for several targets, some of which change a counter or raise as they're given it."""
    def place():
        return rng.choice([counter(), counter(), counter(), "box.total", f"cells[({counter()} := {value(0)})]"])

    def source():
        return rng.choice(["unknown()", "(a * b % 7)", value(1)])

    count = rng.randint(2, 4)
    if rng.random() < 0.6:
        return " = ".join([*(place() for _ in range(count)), source()])
    pair = rng.choice(2 * [f"{source()}, {source()}"] + ["Stream()"])
    return " = ".join([*(f"{place()}, {place()}" for _ in range(count)), pair])


def simple(in_loop):
    x, y = rng.sample(COUNTERS, 2)
    usual = [f"a += 1; {rng.choice('bc')} += 1", "a += 1; risky(); b += 1", "b += 1; c -= 1", "risky()"]
    assignments = [
        f"{x} = {value()}",
        f"{x} += {value(1)}",
        f"{x}, {y} = {value(1)}, {value(1)}",
        f"{x} = {y} = {value(1)}",
        chain(),
        "d = unknown(); a += d; c += d",
        "a += 1; d = maybe_none() + d; b += 1",
        "bump()",
    ]
    # A local records the line, so that the exit is known even after a finally block has run.
    exits = ["if coin(): line = LINE; return", "if coin(): raise Spoiled(LINE)"]
    jumps = ["if coin(): break", "if coin(): continue"] if in_loop else []
    return rng.choice(2 * usual + assignments + exits + jumps)


def block(depth, in_loop):
    return ["    " + line for _ in range(rng.randint(1, 2)) for line in statement(depth, in_loop)]


def statement(depth, in_loop):
    if depth == 0 or rng.random() < 0.45:
        return [simple(in_loop)]

    def clause(header, loops=in_loop):
        return [header, *block(depth - 1, loops)]

    def perhaps(header):
        return clause(header) if rng.random() < 0.4 else []

    caught = rng.choice(["", " Exception", " KeyError", " Spoiled", " (TypeError, ZeroDivisionError)"])
    return rng.choice([
        lambda: clause(f"if {condition()}:") + perhaps(f"elif {condition()}:") + perhaps("else:"),
        lambda: clause("while coin():", True) + perhaps("else:"),
        lambda: clause(f"for {rng.choice('d_')} in items():", True) + perhaps("else:"),
        lambda: clause("try:") + clause(f"except{caught}:") + perhaps("else:") + perhaps("finally:"),
        lambda: clause("try:") + clause("finally:"),
        lambda: clause("with suppress(KeyError, Spoiled):"),
        lambda: ["match unknown():"] + ["    " + line for line in clause("case 1:") + perhaps("case d if coin():")],
    ])()


def script():
    lines = ["from fractions import Fraction", "def bump():", "    global shared", "    shared += 1"]
    lines += ["class Box:", "    def __setattr__(self, name, value): bump(); risky()", "box, cells = Box(), {}"]
    for number in range(ROUTINES):
        lines += [f"def f{number}(n):", "    global shared", "    a = b = c = d = 0"]
        lines += block(3, False) + ["    line = LINE; return"]
    return "".join(line.replace("LINE", str(at)) + "\n" for at, line in enumerate(lines, 1))


def claims_by_line(exits):
    """The equations that are printed or accepted at a routine's exits. Each is a return or a raise."""
    return {int(title.split()[-1]): each.printed + each.accepted for title, each in exits.items()}


class Spoiled(Exception):
    pass


class Stream:
    """Gives other items each time that it's unpacked."""

    def __iter__(self):
        return iter([rng.randint(0, 9), rng.randint(0, 9)])


def risky():
    if rng.random() < 0.3:
        raise KeyError


def run(function, world):
    """Returns the line of the exit, and the counters there. The line is None if it's not by an exit."""
    world["shared"], n = rng.randint(-3, 3), Fraction(rng.randint(-5, 5), rng.randint(1, 2))
    state = {"old_n": n, "old_shared": world["shared"]}

    def record(frame, event, _):
        if event == "return" and frame.f_code is function.__code__:
            state.update(frame.f_locals, shared=world["shared"])

    sys.setprofile(record)
    try:
        function(n)
        return state["line"], state
    except Spoiled as error:
        return error.args[0], state
    except (KeyError, TypeError, ZeroDivisionError):
        return None, state
    finally:
        sys.setprofile(None)


def main():
    source = script()
    report = report_on(source, [EXPECTED])
    assert any(each.refused for exits in report.values() for each in exits.values())

    world = {
        "coin": lambda: rng.random() < 0.45,
        "unknown": lambda: rng.randint(-1, 3),
        "items": lambda: range(rng.randint(0, 3)),
        "maybe_none": lambda: rng.choice([1, 2, None]),
        "risky": risky,
        "suppress": suppress,
        "Spoiled": Spoiled,
        "Stream": Stream,
    }
    exec(source, world)

    checked = defaultdict(int)
    for number in range(ROUTINES):
        equations = claims_by_line(report[f"f{number}"])
        for _ in range(RUNS):
            line, state = run(world[f"f{number}"], world)
            if line is None:
                continue
            assert line in equations, f"f{number} ended on line {line}, which isn't listed"
            for equation in equations[line]:
                holds = eval(re.sub(r"old\((\w+)\)", r"old_\1", equation), {}, state)
                assert holds, f"{equation} is false on line {line}, with {state}"
                checked[equation == EXPECTED] += 1

    # A report with nothing in it would pass too.
    assert checked[True] > ROUTINES and checked[False] > ROUTINES * RUNS, checked
    print(f"checked {checked[False]} printed equations and {checked[True]} accepted ones")


main()
