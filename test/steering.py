"""Runs one of free_routines.py's routines in Python, down each path in turn."""
import dis
import sys
from collections import Counter

from free_routines import CLASSES


class Run:
    """One call of a routine. A subclass supplies `number` and `before_line`, and says when it's a dead end.

    Past its given choices it takes the first way, which ends each loop, and notes the other ways in `forks`.
    """

    def __init__(self, function, choices):
        self.function = function
        self.given, self.made, self.forks = choices, [], []
        self.is_dead_end = False
        self.label_uses = Counter()
        self.classes = [Exception] + [each for each in CLASSES if each.__name__ in function.__code__.co_names]

    def choose(self, options):
        if len(self.made) < len(self.given):
            choice = self.given[len(self.made)]
        else:
            choice = 0
            if not self.is_dead_end:
                self.forks += [[*self.made, other] for other in range(1, len(options))]
        self.made.append(choice)
        return options[choice]

    def turn(self, way):
        """Hears of each turn, in the report's words."""

    def decide(self, no, yes):
        way = self.choose([no, yes])
        if way:
            self.turn(way)
        return way == yes

    def risky(self):
        if raised := self.choose([None, *self.classes]):
            self.turn("raises")
            raise raised(None)

    def trouble(self, line):
        self.risky()
        raised = self.choose(self.classes)
        self.turn("raises")
        return raised(line)

    def complaint(self):
        self.risky()
        self.turn("raises")

    def coin(self):
        self.risky()
        return self.decide("false", "true")

    def fits(self):
        self.risky()
        return self.decide("doesn't match", "matches")

    def unknown(self, name):
        self.risky()
        return self.new_value(name)

    def new_value(self, name):
        label = f"{name} from line {self.frame.f_lineno}"
        self.label_uses[label] += 1
        count = self.label_uses[label]
        return self.number(f"<{label}>" if count == 1 else f"<{label}, #{count}>")

    def items(self, name):
        self.risky()
        while self.decide("no more items", "next item"):
            yield self.new_value(name)
            self.risky()

    def manager(self):
        return self

    def __enter__(self):
        self.risky()

    def __exit__(self, raised, *_):
        self.risky()
        return raised and self.decide(None, "swallows it")

    def next_instruction(self):
        return dis.opname[self.frame.f_code.co_code[self.frame.f_lasti]]

    def trace(self, frame, event, _):
        if frame.f_code is not self.function.__code__:
            return None
        self.frame = frame
        self.state = {**frame.f_locals, "old(n)": self.inputs[0]}

        # Python gives the end of a finally block the number of its last line, even if that didn't run.
        if event == "line" and self.next_instruction() != "RERAISE":
            self.before_line()
        return self.trace

    def go(self):
        """Sets `exit` to the exit's title in the report, or to None if a call's exception left the routine."""
        for name in ["risky", "trouble", "complaint", "coin", "fits", "unknown", "items", "manager"]:
            self.function.__globals__[name] = getattr(self, name)
        self.inputs = [self.number("n"), self.number("m")]
        sys.settrace(self.trace)
        try:
            line = self.function(*self.inputs)
            self.exit = f"return on line {line}" if line else "end"
        except Exception as error:
            if error.args != (None,) and not isinstance(error.args[0], int):
                raise
            self.exit = error.args[0] and f"raise on line {error.args[0]}"
        finally:
            sys.settrace(None)


def explore(new_run):
    waiting = [[]]
    for choices in waiting:
        run = new_run(choices)
        run.go()
        waiting += run.forks
        yield run
