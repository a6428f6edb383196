"""Makes up routines in which each test can really go either way, and each call can return or raise anything.

The command supposes just that, so for these its report has to be exact, and not only true. steering.py
supplies the functions that they call.
"""

# Each handler in a routine has a class of its own, so that any one of them can be the one to catch.
CLASSES = [KeyError, IndexError, ValueError, EOFError]
MAX_LINES = 30


class Maker:
    """Writes one routine. It never changes the input m, and never reads e, which may be unset."""

    def __init__(self, rng):
        self.rng = rng
        self.classes = [each.__name__ for each in CLASSES]

        # The command allows for an input or an unknown value that isn't a number, and here they all
        # are. So only a routine that uses neither can go on to an exit after a TypeError.
        self.has_unknowns = rng.random() < 0.7
        self.counters = list("abcdn" if self.has_unknowns else "abcd")

    def routine(self, name):
        start = self.rng.choice(["a = b = c = d = 0", "a, b, c, d = 1, 2, 0, 0"])
        end = self.rng.choice([[], ["    return LINE"]])
        return [f"def {name}(n, m):", "    e: int", f"    {start}", *self.block(3, False, most=3), *end]

    def block(self, depth, in_loop, most=2):
        return ["    " + line for _ in range(self.rng.randint(1, most)) for line in self.statement(depth, in_loop)]

    def value(self):
        x, y = self.rng.choices([*self.counters, "m" if self.has_unknowns else "1", "2"], k=2)
        return self.rng.choice([x, x, f"{x} + {y}", f"{x} - 2 * {y}", f"Fraction({x} + 1, 3)", f"-{x}"])

    def simple(self, in_loop):
        x, y = self.rng.sample(self.counters, 2)
        choices = 4 * [f"a += 1; {self.rng.choice('bc')} += 1", f"{x} += 2; {y} -= 1"] + [
            f"{x} += 1",
            f"{x} = {self.value()}",
            f"e = {self.value()}",
            f"{x} -= {self.value()}",
            f"{x}, {y} = {self.value()}, {self.value()}",
            f"{x} = {y} = {self.value()}",
            f"{x} = {x} + ({y} := {self.value()})",
            f"{x} = {self.value()} if coin() else {self.value()}",
            "risky()",
            "assert not risky()",
        ]
        if self.has_unknowns:
            # The argument is what a drift should call the value.
            choices += [
                f"{x} = unknown('{x}')",
                f"{x} = {y} = unknown('{x}')",
                f"{x}, {y} = unknown('{x}'), unknown('{y}')",
                f"{x} = unknown('value') if coin() else {y}",
                "d = unknown('d'); a += d; b += d",
            ]
        if self.rng.random() < 0.8:
            return [self.rng.choice(choices)]

        # The command lets any handler catch a failed assert, so its message has to be able to raise anything.
        failure = f"assert {self.rng.choice(['False', '0', '0.0'])}, complaint()"
        jumps = ["return LINE", "raise trouble(LINE)", failure] + 2 * in_loop * ["break", "continue"]
        return ["if coin():", "    " + self.rng.choice(jumps)]

    def statement(self, depth, in_loop):
        if depth == 0 or self.rng.random() < 0.4:
            return self.simple(in_loop)

        def clause(header, loops=in_loop):
            return [header, *self.block(depth - 1, loops)]

        def perhaps(header):
            return clause(header) if self.rng.random() < 0.35 else []

        def cleanup():
            return ["finally:", "    a += 1; c += 1"] if self.has_unknowns else clause("finally:")

        def handled(caught):
            lines = clause("try:") + clause(f"except{caught}:") + perhaps("else:")
            return lines + cleanup() if self.rng.random() < 0.35 else lines

        def cases():
            return clause("case _ if fits():") + perhaps("case _ if fits():") + perhaps("case _:")

        item = self.rng.choice("d_") if self.has_unknowns else "_"
        choices = 2 * [lambda: clause("if coin():") + perhaps("elif coin():") + perhaps("else:")] + [
            lambda: clause("while coin():", True) + perhaps("else:"),
            lambda: clause(f"for {item} in items('{item}'):", True) + perhaps("else:"),
            lambda: ["match 0:"] + ["    " + line for line in cases()],
            lambda: clause("try:") + cleanup(),
        ]
        if self.classes:
            choices.append(lambda: handled(" " + self.classes.pop()))
        if not self.has_unknowns:
            choices += [lambda: handled(""), lambda: clause("with manager():")]
        return self.rng.choice(choices)()


def short_routine(rng, name):
    """A long one takes seconds to explore, and seldom keeps an equation."""
    while len(lines := Maker(rng).routine(name)) > MAX_LINES:
        pass
    return lines


def script(rng, names):
    """A routine returns or raises the number of its exit's line, unless it runs off its end."""
    lines = ["from fractions import Fraction"] + [line for name in names for line in short_routine(rng, name)]
    return "".join(line.replace("LINE", str(at)) + "\n" for at, line in enumerate(lines, 1))
