#!/usr/bin/env python3
"""Makes up files whose holders are often one object, and runs their routines in Python.

Helpers, callbacks, properties, generators and code outside the file all change the fields. Each equation that's
printed or accepted has to be true at its exit, and so has one that's kept, if all of those were true on entry.

Usage: holders.py [SEED [FILES]]
"""
import random
import re
import sys
from collections import Counter

from reports import report_on

SEED = int(sys.argv[1]) if len(sys.argv) > 1 else 1
FILES = int(sys.argv[2]) if len(sys.argv) > 2 else 20
ROUTINES, RUNS = 40, 25
EXPECTED = ["a.x == a.y", 't["x"] == t["y"]']
KEPT = ["b.x == b.y", 'u["x"] == u["y"]']

# Each routine shows that these are holders. Code outside the file is assumed not to reach one by any other name.
INPUTS = ["a.x", "a.y", "b.x", "b.y", 't["x"]', 't["y"]', 'u["x"]', 'u["y"]', 'G["x"]', 'G["y"]']

rng = random.Random(SEED)
checked = Counter()


def field():
    return rng.choice([*INPUTS, "c.x", "c.y", *2 * ['d["x"]', 'd["y"]', 'e["x"]']])


def value():
    return rng.choice([field(), f"{field()} + 1", "m", "0", "2", "unknown()", f"{field()} if coin() else 1"])


def counting():
    holder = rng.choice("abctude")
    x, y = (f"{holder}.{name}" if holder in "abc" else f'{holder}["{name}"]' for name in "xy")
    return rng.choice([
        f"{x} += 1; {y} += 1",
        f"{x} = {y} = 0",
        f"m = {value()}",
        f"{field()} = {value()}",
        f"{field()} -= {value()}",
        f"{field()} = {field()} = {value()}",
        f"{field()}, {field()} = {value()}, {value()}",
    ])


def moving():
    """Gives a name another object, or puts one where other code can find it."""
    name, table, thing = rng.choice("tde"), rng.choice("tudeG"), rng.choice("abc")
    return rng.choice([
        f'{name} = {{"x": {value()}, "y": {value()}}}',
        f'{name} = {{"x": 1, **{table}, "y": 0}}',
        f"{name} = {rng.choice(['Counter()', 'defaultdict(int)', 'dict(x=1, y=1)'])}",
        f'd = e = {{"x": 0, "y": 0}}',
        f"{name} = {table}",
        f"{name} = same({table})",
        f"{name}, {thing} = {table}, {rng.choice('abc')}",
        f"c = {thing} if coin() else Center()",
        f"{thing}.inner = {table}",
        f"{name} = {thing}.inner",
        f"box.append({table})",
        f"{name} = box[-1]",
        f"later = lambda: bump_key({table})",
        f"later = {thing}.step",
        f"later = partial(save, {table})",
        f"stream = {thing}.stream()",
    ])


def calling():
    table, thing = rng.choice("tudeG"), rng.choice("abc")
    return rng.choice([
        f"{table}[kind()] += 1",
        f"{table}.update(x=9)",
        f"{rng.choice('tude')} |= {{kind(): 7}}",
        f"save({rng.choice([table, thing, f'[{table}]', 'box'])})",
        f"print({table}, len({table}), {table}.get('x'))",
        "log(m)",
        f"bump_key({table})",
        f"helper({thing}, {table})",
        f"{thing}.step()",
        f"m = {thing}.total",
        f"{thing}.total = 1",
        "later()",
        "next(stream)",
        "fire()",
        f"{field()} += 1 if helper({thing}, {table}) else 1",
    ])


def block(depth):
    return ["    " + line for _ in range(rng.randint(1, 4)) for line in statement(depth)]


def statement(depth):
    if depth == 0 or rng.random() < 0.7:
        return [rng.choice([counting, counting, counting, moving, calling])()]
    return rng.choice([
        lambda: ["if coin():", *block(depth - 1)],
        lambda: ["if coin():", *block(depth - 1), "    return state()"],
        lambda: ["while coin():", *block(depth - 1)],
        lambda: ["try:", *block(depth - 1), f"except {rng.choice(['KeyError', 'Exception'])}:", *block(depth - 1)],
    ])()


def helper_line(thing, table):
    harmless = ["pass", f"log({thing}.x)", f'own = {{"x": 0}}; own["x"] += 1', f"print({table})"]
    changes = [f"{thing}.x += 1", f"{thing}.y = 3", f'{table}["y"] -= 1', f"{table}[kind()] = 4", f"save({thing})"]
    changes += [f"save({table})", f"{thing}.inner = {table}", "reset()", "if coin(): raise KeyError"]
    return rng.choice(2 * harmless + changes)


def script():
    lines = ["from collections import Counter, defaultdict", "from functools import partial", "class Center:"]
    lines += ["    def __init__(self): self.x = self.y = 0; self.inner = Counter()"]
    lines += ["    def step(self):", f"        {helper_line('self', 'G')}"]
    lines += ["    def stream(self):", "        while True:"]
    lines += [f"            {helper_line('self', 'G')}", "            yield"]
    lines += ["    @property", "    def total(self):", f"        {helper_line('self', 'G')}", "        return 5"]
    lines += ["    @total.setter", "    def total(self, _):", f"        {helper_line('self', 'G')}"]
    lines += ["def same(table): return table", 'def bump_key(table): table["x"] += 1']
    lines += ["def reset():", "    global G", "    G = Counter(x=8)"]
    lines += ["def helper(thing, table):", f"    {helper_line('thing', 'table')}"]
    lines += ["def on_fire():", f"    {rng.choice(['pass', 'pass', 'bump_key(G)'])}", "register(on_fire)"]
    for number in range(ROUTINES):
        lines += [f"def f{number}(a, b, t, u):", f"    m = {' + '.join(INPUTS)}", "    c = b"]
        lines += ['    d, e = {"x": 0, "y": 0}, Counter()', "    box, later, stream = [u], int, iter(range(99))"]
        lines += [*block(2), *block(2), "    return state()"]
    return "\n".join(lines) + "\n"


def save(handed):
    """Code outside the file, which changes all that it's handed."""
    if isinstance(handed, list):
        for each in handed:
            save(each)
    elif isinstance(handed, dict):
        handed.update({"x": rng.randint(10, 99), "y": rng.randint(10, 99)})
    else:
        handed.x, handed.y = rng.randint(10, 99), rng.randint(10, 99)


def load(source):
    def state():
        return f"return on line {sys._getframe(1).f_lineno}", sys._getframe(1).f_locals

    def ignore(*_):
        pass

    world = {"coin": lambda: rng.random() < 0.45, "unknown": lambda: rng.randint(0, 99)}
    world |= {"kind": lambda: rng.choice("xy"), "register": lambda hook: world.update(fire=hook)}
    world |= {"state": state, "save": save, "log": ignore, "print": ignore}
    exec(source, world)
    return world


def run(world, name, is_balanced):
    """The exit's title, the names there, and what the fields held on entry. It's None if a call raised."""
    things, tables = [world["Center"]() for _ in range(2)], [Counter(), {}, {}]
    for each in things + tables:
        save(each)
    world["G"] = rng.choice(tables)
    inputs = {"a": rng.choice(things), "b": rng.choice(things), "t": rng.choice(tables), "u": rng.choice(tables)}
    for equation in KEPT if is_balanced else []:
        exec(equation.replace("==", "="), {}, inputs)
    on_entry = {text: eval(text, world, inputs) for text in INPUTS}
    try:
        return *world[name](**inputs), on_entry
    except (KeyError, StopIteration):
        return None


def is_true(equation, world, names, on_entry):
    return eval(re.sub(r"old\((.*?)\)", lambda found: f"({on_entry[found[1]]})", equation), world, names)


def check_file():
    source = script()
    report, world = report_on(source, EXPECTED, KEPT), load(source)
    for name in (f"f{number}" for number in range(ROUTINES)):
        for is_balanced in rng.choices([False, True], k=RUNS):
            if not (ending := run(world, name, is_balanced)):
                continue
            title, names, on_entry = ending
            for kind in ["printed", "accepted"] + ["kept"] * is_balanced:
                for equation in getattr(report[name][title], kind):
                    assert is_true(equation, world, names, on_entry), f"{equation} is false at the {title} of\n{source}"
                    checked[kind] += 1


for _ in range(FILES):
    check_file()
print("checked", ", ".join(f"{count} {kind}" for kind, count in checked.items()))
assert checked["printed"] > FILES * ROUTINES * RUNS, "too few equations survive"
assert min(checked["accepted"], checked["kept"]) > FILES, "too few equations are accepted"
