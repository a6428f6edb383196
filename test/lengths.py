#!/usr/bin/env python3
"""Makes up routines that count by `len`, and runs them in Python on batches that are often one object.

Where copies, helpers and outside code resize the batches, each equation that's printed or accepted has to be true.
Where nothing does, a tally that adds each length to both sides has to be accepted, and the drift of one that
doesn't has to end with the right amount.

Usage: lengths.py [SEED [FILES]]
"""
import random
import re
import sys
from collections import Counter

from drifts import read_rows
from reports import report_on

SEED = int(sys.argv[1]) if len(sys.argv) > 1 else 1
FILES = int(sys.argv[2]) if len(sys.argv) > 2 else 24
ROUTINES, RUNS = 40, 20
EXPECTED = "x == y"
BATCHES = "abcdG"

rng = random.Random(SEED)
checked = Counter()


def moving():
    """Gives a name another batch, or puts one where other code can find it."""
    name, batch = rng.choice("acd"), rng.choice(BATCHES)
    return rng.choice([
        f"{name} = {rng.choice(['@', '[1, 2]', '@[:]', 'list(@)', 'same(@)', 'pick(@)']).replace('@', batch)}",
        f"{name} = {rng.choice(['shelf[-1]', 'max(shelf, key=len)', 'desk.rows', f'{batch} or [1]'])}",
        f"{name} = {batch} if coin() else [3]",
        "c = d = [1]",
        "c, d = d, c",
        f"pair = 1, {batch}; _, {name} = pair",
        f"for _, {name} in enumerate(shelf): pass",
        f"for {name} in sorted(shelf, key=len): pass",
        f"shelf.append({batch})",
        f"stow(shelf, {batch})",
        f"shelf += [{batch}][:]",
        f"desk.rows = {batch}",
        f"later = lambda: {batch}.append(1)",
        f"later = {batch}.clear",
        f"stream = ({batch}.append(1) for _ in range(9))",
        "reset()",
    ])


def resizing():
    batch = rng.choice([*BATCHES, "shelf[-1]", "desk.rows"])
    changes = ["@.append(1)", "@.clear()", "del @[:1]", "@[:0] = [1]", "@ += [1]", "@ *= 2", "save(@)", "save([@])"]
    changes += ["grow(@)", "relay(@)", "later()", "next(stream)", "desk.fill()", "save(shelf)"]
    return rng.choice(changes + ["list(map(grow, shelf))", "other.append(1)"]).replace("@", batch)


def looking():
    looks = ["print(@, len(@))", "log(sum(@), str(@), 1 in @)", "save(list(@))", "save(@[:2])", "@.sort()", "show(@)"]
    looks += ["for item in @: log(item)", "done.append(@)", "done += @", "votes[len(@)] += 1", "log(f'{@}')"]
    return rng.choice(looks).replace("@", rng.choice(BATCHES))


def counting(between):
    batch = rng.choice(BATCHES)
    amount = rng.choice([f"len({batch})", f"2 * len({batch}) + 1", f"len({batch}) - len({rng.choice(BATCHES)})"])
    return [f"x += {amount}", *between(), f"y += {amount}"]


def wild():
    def between():
        return [rng.choice([moving, resizing, resizing, looking])()]

    saved = [f"m = len({rng.choice(BATCHES)})", *between(), f"n = len({rng.choice(BATCHES)})"]
    caught = ["try:", *indented(counting(between)), "except Exception:", "    pass"]
    return rng.choice([[moving()], [moving()], counting(between), saved, caught, ["x = y = 0"]])


def careful():
    def between():
        return [looking() for _ in range(rng.randint(0, 2))]

    leak = [f"{rng.choice('xy')} += 3 * len({rng.choice('abc')})  # leak"]
    return rng.choice(8 * [counting(between)] + [["c = fresh()"], ["c = fresh()"], leak])


def indented(lines):
    return ["    " + line for line in lines]


def block(simple, depth):
    lines = []
    for _ in range(rng.randint(1, 3)):
        if depth == 0 or rng.random() < 0.7:
            lines += simple()
        else:
            lines += [rng.choice(["if coin():", "while coin():"]), *block(simple, depth - 1)]
    return indented(lines)


def script(simple, count):
    lines = ["def same(rows): return rows", "def grow(rows): rows.append(1)", "def relay(rows): grow(rows)"]
    lines += ["def show(rows):", "    own = []", "    for row in rows: own.append(row)"]
    if simple is wild:
        lines += ["def stow(shelf, rows): shelf.insert(len(shelf), rows)"]
        lines += ["G = fresh()"]  # A list that only the file makes isn't taken to be one that a caller passes in.
        lines += ["def reset():", "    global G", "    G = [1, 2, 3, 4]"]
        lines += ["class Desk:", "    def fill(self): self.rows.append(1)"]
    for number in range(count):
        # Outside code is assumed to reach a batch only by a name whose length is used, or a copy of one.
        lines += [f"def f{number}(a, b, other, votes):", "    global G; m = n = len(a) + len(b) + len(G)"]
        lines += ["    x = y = 0", "    c = [1]; d = []; done = []"]
        if simple is wild:
            lines += ["    shelf = [[]]; desk = Desk(); desk.rows = []; later = int; stream = iter(range(99))"]
        lines += [*block(simple, 2), "    return state()"]
    return "\n".join(lines) + "\n"


def save(handed):
    """Code outside the file, which resizes all that it's handed."""
    for each in handed:
        if isinstance(each, list):
            save(each)
    handed.append([] if handed and isinstance(handed[0], list) else 1)


def run(world, name, lists):
    world["G"], *inputs = lists
    return world[name](*inputs, Counter())


def load(source):
    def ignore(*_):
        pass

    world = {"coin": lambda: rng.random() < 0.45, "state": lambda: sys._getframe(1).f_locals, "fresh": lambda: [1]}
    world |= {"save": save, "pick": lambda rows: rows, "log": ignore, "print": ignore}
    exec(source, world)
    return world


def check_wild(count):
    source = script(wild, count)
    report, world = report_on(source, [EXPECTED]), load(source)
    for name in (f"f{number}" for number in range(count)):
        (reported,) = report[name].values()
        for _ in range(RUNS):
            try:
                names = run(world, name, rng.choices([[1] * rng.randint(0, 5) for _ in range(3)], k=4))
            except StopIteration:
                continue
            for equation in reported.printed + reported.accepted:
                assert "len" not in equation, f"{equation} has a length"
                assert eval(equation, {}, names), f"{equation} is false in {name} of\n{source}"
            checked["accepted equations"] += len(reported.accepted)


def check_drift(source, name, drift):
    """Takes the drift's turns, with a batch of another size for each line that gives one."""
    lines, world = source.splitlines(), load(source)
    turns = [row.way == "true" for row in read_rows(drift[1:]) if row.way in ("true", "false")]
    first = world[name].__code__.co_firstlineno
    sizes, uses = {f"<len(c) from line {first + 3}>": 1}, Counter()

    def batch(label):
        uses[label] += 1
        size = sizes[f"<{label}>" if uses[label] == 1 else f"<{label}, #{uses[label]}>"] = rng.randint(2, 999)
        return [1] * size

    world["coin"] = lambda: turns.pop(0)
    world["fresh"] = lambda: batch(f"len(c) from line {sys._getframe(1).f_lineno}")
    names = run(world, name, [batch(f"len({each}) from line {first}") for each in ["G", "a", "b", "other"]])
    amount = re.sub("<.*?>", lambda found: str(sizes[found[0]]), drift[0].partition(" ends as ")[2])
    assert not turns and eval(amount) == names["x"] - names["y"], "\n".join([*drift, *lines])
    checked["drifts"] += 1


def check_careful():
    source = script(careful, ROUTINES)
    report = report_on(source, [EXPECTED])
    for number, routine in enumerate(re.split(r"def f\d+", source)[1:]):
        (reported,) = report[f"f{number}"].values()
        if "leak" not in routine:
            assert reported.accepted, f"f{number} is refused in\n{source}"
            checked["balanced tallies"] += 1
        elif reported.refused:
            check_drift(source, f"f{number}", reported.refused[EXPECTED])


for _ in range(FILES):
    # A helper connects all that any routine in its file hands it, so a small file loses less.
    check_wild(rng.choice([2, ROUTINES]))
    check_careful()
print("checked", ", ".join(f"{count} {kind}" for kind, count in checked.items()))
assert len(checked) == 3 and min(checked.values()) > FILES * ROUTINES / 20, "the routines are too much alike"
