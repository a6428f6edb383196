"""Checks a drift by running its path in Python, with a random number for each input and unknown value."""
import re
from dataclasses import dataclass
from fractions import Fraction

from steering import Run, explore


@dataclass
class Row:
    line: int
    code: str
    way: str
    amount: str


@dataclass
class Step:
    line: int
    way: str = ""
    after: dict = None


def read_rows(table):
    """A blank amount is the same as the one above it."""
    rows, amount = [], ""
    for text in table[1:]:
        starts = [0, *map(table[0].index, ["code", "way", "left - right"]), None]
        line, code, way, shown = (text[start:end].strip() for start, end in zip(starts, starts[1:]))
        amount = shown or amount
        rows.append(Row(int(line), code, way, amount))
    return rows


def turns_of(steps):
    return [(step.line, step.way) for step in steps if step.way]


class Replay(Run):
    """Gives up once it has taken a turn that the rows don't show."""

    def __init__(self, function, choices, source, rows, rng):
        super().__init__(function, choices)
        self.source, self.rows, self.rng = source, rows, rng
        self.steps, self.numbers = [], {}

    def number(self, label):
        self.numbers[label] = self.rng.randrange(10**9)
        return self.numbers[label]

    def before_line(self):
        line = self.frame.f_lineno
        if self.steps:
            last = self.steps[-1]
            last.after = self.state
            if self.source[last.line - 1].lstrip().startswith("except") and line == last.line + 1:
                self.turn("catches it")
        self.steps.append(Step(line))
        if self.source[line - 1].strip() == "case _:":
            self.turn("matches")

    def turn(self, way):
        if self.steps[-1].way:
            self.steps[-1].after = self.state
            self.steps.append(Step(self.steps[-1].line))
        self.steps[-1].way = way
        turns = turns_of(self.steps)
        self.is_dead_end |= turns != turns_of(self.rows)[: len(turns)]

    def value_of(self, amount):
        def exact(found):
            word = found[0].replace("old(n)", "n")
            return f"Fraction({word if word.isdigit() else self.numbers[word]})"

        return eval(re.sub(r"<.*?>|old\(n\)|\w+", exact, amount)) if amount else None

    def value_in_headline(self, headline):
        if headline == "on this path, no value is given to e":
            return None
        if found := re.fullmatch(r"on this path, the left side ends ([\d/]+) (more|less) than the right", headline):
            return self.value_of(found[1]) * (1 if found[2] == "more" else -1)
        return self.value_of(headline.removeprefix("on this path, left - right ends as "))

    def fault(self, headline, gap_in):
        """What's wrong with the drift as an account of this run, if anything is."""
        self.steps[-1].after = self.state
        waiting, gap = list(self.rows), gap_in(self.steps[0].after)
        for step in self.steps:
            before, gap = gap, gap_in(step.after)
            if waiting and (waiting[0].line, waiting[0].way) == (step.line, step.way):
                if self.value_of(waiting.pop(0).amount) != gap:
                    return f"the amount after line {step.line} is {gap}"
            elif gap != before or self.source[step.line - 1].strip() in ["break", "continue"]:
                return f"line {step.line} is left out"
        if waiting:
            return f"line {waiting[0].line} isn't run"
        if gap == 0 or self.value_in_headline(headline) != gap:
            return f"the amount ends as {gap}"
        return None


def check_drift(function, source, title, drift, gap_in, rng):
    """`gap_in` gives the left side minus the right in a state, or None if a counter is unset there."""
    headline, rows = drift[0], read_rows(drift[1:])
    assert all(row.code == source[row.line - 1].strip() for row in rows)

    # A row doesn't say which of its line's calls raises, so several runs may take the same turns.
    faults = []
    for run in explore(lambda choices: Replay(function, choices, source, rows, rng)):
        if run.exit == title and turns_of(run.steps) == turns_of(rows):
            if not (fault := run.fault(headline, gap_in)):
                return
            faults.append(f"{fault}, given {run.numbers}")
    raise AssertionError("\n".join([*(faults or ["no run takes this path to the exit"]), *drift]))
