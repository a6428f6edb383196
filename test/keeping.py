#!/usr/bin/env python3
"""Makes up methods and equations for them to keep, and runs the methods in Python from balanced starts.

A kept equation has to be true at the end of every run. A drift's path has to reach its exit from such a start,
with the amounts that it shows. The rest of the report has to be the same without --keep.

Usage: keeping.py [SEED [FILES]]
"""
import random
import re
import sys
from collections import Counter
from dataclasses import replace
from fractions import Fraction
from types import SimpleNamespace

from drifts import read_rows
from reports import report_on

SEED = int(sys.argv[1]) if len(sys.argv) > 1 else 1
FILES = int(sys.argv[2]) if len(sys.argv) > 2 else 8
METHODS, RUNS = 150, 20
FIELDS = ["self.a", "self.b", "self.c", 'totals["d"]']
EXPECTED = ["self.a == old(self.a)"]

rng = random.Random(SEED)
checked = Counter()


def simple():
    x, y = rng.sample(FIELDS, 2)
    balanced = [f"self.a += 1; {rng.choice(FIELDS[1:3])} += 1", "self.b += n; self.c -= n", 'totals["d"] += 0']
    balanced += ["self.a = self.b + self.c", "self.a *= 2; self.b *= 2; self.c *= 2", "self.a = self.b = self.c = 0"]
    return rng.choice(2 * balanced + [f"{x} += 1", f"{x} = {y}", f"{x} -= {y} / 2", f"{x}, {y} = {y}, {x}"])


def block(depth):
    return ["    " + line for _ in range(rng.randint(1, 2)) for line in statement(depth)]


def statement(depth):
    if depth == 0 or rng.random() < 0.5:
        return simple().split("; ")
    return rng.choice([
        lambda: ["if coin():", *block(depth - 1), "else:", *block(depth - 1)],
        lambda: ["if coin():", *block(depth - 1), "    return LINE"],
        lambda: ["while coin():", *block(depth - 1)],
    ])()


def script():
    lines = ["def start(self, totals):", '    self.a = self.b = self.c = totals["d"] = 0']
    for number in range(METHODS):
        lines += [f"def f{number}(self, totals, n):", *block(2), "    return LINE"]
    return "".join(line.replace("LINE", str(at)) + "\n" for at, line in enumerate(lines, 1))


def equations():
    """Each one gives a field in terms of those that no later one gives, so it can be run as an assignment."""
    other = f'totals["d"] == {rng.choice(["0", "2 * self.b", "self.c + 1"])}'
    return ["self.a == self.b + self.c", *rng.choice([[], [other]])]


class Run:
    def __init__(self, function, kept, coin):
        values = [Fraction(rng.randrange(10**6)) for _ in range(5)]
        self.names = {"self": SimpleNamespace(**dict(zip("abc", values))), "totals": {"d": values[3]}, "n": values[4]}
        for equation in kept:
            exec(equation.replace("==", "="), {}, self.names)
        self.on_entry = {text: eval(text, {}, self.names) for text in [*FIELDS, "n"]}
        self.kept, self.steps = kept, []
        function.__globals__["coin"] = coin
        sys.settrace(lambda frame, *_: self.trace if frame.f_code is function.__code__ else None)
        self.title = f"return on line {function(**self.names)}"
        sys.settrace(None)

    def gap(self, equation):
        return eval(f"({equation.replace('==', ') - (')})", {}, self.names)

    def trace(self, frame, event, _):
        """Notes each line that's run, with the gaps after it."""
        if self.steps:
            self.steps[-1][1].update({equation: self.gap(equation) for equation in self.kept})
        if event == "line":
            self.steps.append((frame.f_lineno, {}))
        return self.trace

    def value_of(self, amount):
        def exact(found):
            return f"Fraction('{self.on_entry.get(found[1] or found[0], found[0])}')"

        return eval(re.sub(r'old\((.*?)\)|[\w."\[\]]+', exact, amount))


def check_drift(function, kept, title, equation, drift):
    rows = read_rows(drift[1:])
    turns = [row.way == "true" for row in rows if row.way]
    run = Run(function, kept, lambda: turns.pop(0))
    assert run.title == title and not turns, "the path doesn't lead to its exit"
    for line, gaps in run.steps:
        if rows and rows[0].line == line:
            assert run.value_of(rows.pop(0).amount) == gaps[equation], f"the amount on line {line} is wrong"

    constant = re.fullmatch(r"on this path, the left side ends (\S+) (more|less) than the right", drift[0])
    amount = "-" * (constant[2] == "less") + constant[1] if constant else drift[0].partition(" ends as ")[2]
    assert not rows and run.value_of(amount) == run.gap(equation) != 0, "the last amount is wrong"
    checked["drifts"] += 1


def check_method(function, kept, exits):
    for _ in range(RUNS):
        run = Run(function, kept, lambda: rng.random() < 0.45)
        for equation in exits[run.title].kept:
            assert run.gap(equation) == 0, f"{equation} isn't kept at the {run.title}"
            checked["kept equations"] += 1
    for title, reported in exits.items():
        for equation, drift in reported.not_kept.items():
            check_drift(function, kept, title, equation, drift)


def check_file():
    source, kept, world = script(), equations(), {}
    without, report = report_on(source, EXPECTED), report_on(source, EXPECTED, kept)
    exec(source, world)
    for name in (f"f{number}" for number in range(METHODS)):
        try:
            check_method(world[name], kept, report[name])
            assert {title: replace(each, kept=[], not_kept={}) for title, each in report[name].items()} == without[name]
        except AssertionError as error:
            error.add_note(f"That's in {name}, with {kept}, in\n{source}")
            raise


for _ in range(FILES):
    check_file()
print("checked", ", ".join(f"{count} {kind}" for kind, count in checked.items()))
assert min(checked["kept equations"], checked["drifts"]) > FILES * METHODS / 4, "the methods are too much alike"
