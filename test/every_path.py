#!/usr/bin/env python3
"""Steers made-up routines down their paths in Python, and checks that the report is exactly right.

It has to list just the exits that are reached, print a basis of all that's true at each, and accept an
equation just where it's true. A drift's path has to reach its exit, with the amounts that it shows.

Usage: every_path.py [SEED [FILES]]
"""
import dis
import math
import random
import re
import sys
from collections import Counter, defaultdict
from fractions import Fraction
from functools import partial

from drifts import check_drift
from free_routines import script
from reports import report_on
from steering import Run, explore

SEED = int(sys.argv[1]) if len(sys.argv) > 1 else 1
FILES = int(sys.argv[2]) if len(sys.argv) > 2 else 30
ROUTINES = [f"f{number}" for number in range(10)]

# A state is a list with a value for each of these, and an equation is one with a coefficient for each.
TERMS = ["1", "a", "b", "c", "d", "e", "n", "m", "old(n)"]

rng = random.Random(SEED)
checked = Counter()


class Span:
    """All the combinations of some lists of numbers."""

    def __init__(self):
        self.rows = {}

    def add(self, row):
        """Returns whether it's new."""
        for column in range(len(TERMS)):
            if row[column] == 0:
                continue
            if column not in self.rows:
                self.rows[column] = row
                return True
            known = self.rows[column]
            row = [x * known[column] - y * row[column] for x, y in zip(row, known)]
        return False

    def add_state(self, state):
        # A counter that's unset is in no equation, just as if it could hold either of two values.
        states = [state] if "e" in state else [{**state, "e": 0}, {**state, "e": 1}]
        return any([self.add([1, *(each.get(term, 0) for term in TERMS[1:])]) for each in states])

    def satisfies(self, equation):
        return all(sum(x * y for x, y in zip(row, equation)) == 0 for row in self.rows.values())


class Survey(Run):
    """Gives up on a state that's a mix of others seen at the same point, since all that follows is a mix too."""

    def __init__(self, function, choices, seen):
        super().__init__(function, choices)
        self.seen = seen

    def number(self, _label):
        return self.choose([0, 1])

    def before_line(self):
        if self.is_dead_end or len(self.made) < len(self.given):
            return
        if not self.next_instruction().startswith(("LOAD", "FOR", "JUMP")):
            return  # An exception may be on its way, where it can't be seen.
        point, pending = [self.frame.f_lasti], sys.exception()
        while pending:
            point.append(repr(pending))
            pending = pending.__context__
        self.is_dead_end = not self.seen[tuple(point)].add_state(self.state)


def states_at_exits(function):
    seen, exits = defaultdict(Span), defaultdict(Span)
    for run in explore(lambda choices: Survey(function, choices, seen)):
        if run.exit and not run.is_dead_end:
            exits[run.exit].add_state(run.state)
    return exits


def read_equation(text):
    """Only takes whole coefficients in lowest terms, with each term once."""
    equation = {}
    for sign, side in zip([1, -1], text.split(" == "), strict=True):
        for term in side.split(" + ") if side != "0" else []:
            times, name = (term, "1") if term.isdigit() else re.fullmatch(r"(?:(\d+)\*)?(.+)", term).groups("1")
            assert name in TERMS and name not in equation, text
            equation[name] = sign * int(times)
    assert math.gcd(*equation.values()) == 1, text
    return [equation.get(term, 0) for term in TERMS]


def write_equation(equation):
    """Puts each term on either side, or part of it on each."""
    left, right = ["0"], ["0"]
    for term, times in zip(TERMS, equation):
        moved = rng.choice([0, times, times + 1]) if times else rng.choice(9 * [0] + [2])
        for side, share in [(left, Fraction(times - moved)), (right, Fraction(-moved))]:
            above, below = share.as_integer_ratio()
            if share:
                side.append(rng.choice([f"+ {share} * {term}", f"- {term} * {-above} / {below}"]))
    return " ".join([*left, rng.choice(["=", "=="]), *right])


def equation_to_expect(exits):
    """One that follows at some exit, or that nearly does."""
    equation = [0] * len(TERMS)
    for text in rng.choice(list(exits.values())).printed:
        times = Fraction(rng.randint(-2, 2), rng.randint(1, 3))
        equation = [x + times * y for x, y in zip(equation, read_equation(text))]
    if rng.random() < 0.2 or not any(equation):
        equation[rng.randrange(len(TERMS))] += 1
    return equation


def check_basis(printed, states, changes_n):
    # For an input that's never assigned, this one goes without saying.
    basis = Span()
    for text in printed + ([] if changes_n else ["n == old(n)"]):
        assert states.satisfies(read_equation(text)), f"{text} is false"
        assert basis.add(read_equation(text)), f"{text} follows from the others"
    assert len(basis.rows) + len(states.rows) == len(TERMS), f"{printed} misses an equation"
    checked["printed equations"] += len(printed)


def gap_in(equation, state):
    values = {**state, "1": 1}
    terms = [(times, values.get(term)) for term, times in zip(TERMS, equation) if times]
    return None if any(value is None for _, value in terms) else sum(times * value for times, value in terms)


def check_exit(function, source, title, reported, states, expected):
    changes_n = any("STORE" in each.opname and "n" in each.argval for each in dis.get_instructions(function))
    check_basis(reported.printed, states, changes_n)
    assert reported.accepted == [text for text in expected if states.satisfies(expected[text])]
    assert list(reported.refused) == [text for text in expected if text not in reported.accepted]
    checked["accepted equations"] += len(reported.accepted)
    for text, drift in reported.refused.items():
        check_drift(function, source.splitlines(), title, drift, partial(gap_in, expected[text]), rng)
    checked["drifts"] += len(reported.refused)


def check_file():
    source = script(rng, ROUTINES)
    equations = [equation_to_expect(exits) for exits in report_on(source).values()]
    expected = {write_equation(equation): equation for equation in equations}
    report = report_on(source, expected)

    world = {}
    exec(source, world)
    for name in ROUTINES:
        reached = states_at_exits(world[name])
        assert set(report[name]) == set(reached), f"{name} has the exits {list(reached)}, in\n{source}"
        for title, states in reached.items():
            try:
                check_exit(world[name], source, title, report[name][title], states, expected)
            except AssertionError as error:
                error.add_note(f"That's at the {title} of {name}, in\n{source}")
                raise


def main():
    for _ in range(FILES):
        check_file()
    print("checked", ", ".join(f"{count} {kind}" for kind, count in checked.items()))
    assert min(checked.values()) > FILES, "the routines have become too plain to test much"


main()
