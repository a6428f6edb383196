#!/usr/bin/env python3
"""Puts a batch's ballots into new lists in every way here, and then measures, saves or changes those lists.

Python has to show that the batch's length stays the same, and each such tally has to be accepted.
"""
import itertools
from types import SimpleNamespace

from reports import report_on

TOP = """
import copy
from collections import OrderedDict, defaultdict, deque
from dataclasses import dataclass, field
from functools import partial

def split(ballots):
    good, bad = [], []
    for b in ballots: (good if b.valid else bad).append(b)
    return good, bad

def group(ballots):
    groups = {}
    for b in ballots: groups.setdefault(b.precinct, []).append(b)
    return groups

def check(ballots):
    return ballots, [b for b in ballots if b.valid], ballots[0].precinct

def new_pile(): return []
def stow(pile, b): pile.append(b)
def is_valid(b): log(b); return b.valid

@dataclass
class Piles:
    good: list
    bad: list = field(default_factory=list)

class Pile(list): pass

class Desk:
    def __init__(self): self.tray = []; self.trays = defaultdict(list); self.bins = defaultdict(self.new_bin)
    def new_bin(self): return []
    def __iter__(self): return iter(self.tray)
    def file(self, b): self.tray.append(b)

BY_PRECINCT = defaultdict(list)
"""

# Each is some lines that make the lists, some that fill them, and an expression for one of them.
WAYS = """
valid = [] => for b in batch: valid.append(b) => valid
valid = list() => valid.extend(batch); valid += batch; valid.insert(0, batch[0]) => valid
valid = deque() => for b in batch: valid.appendleft(b) => valid
valid = new_pile() => for b in batch: stow(valid, b) => valid
valid = Pile() => for b in batch: valid.append(b) => valid
valid = []; keep = valid.append => for b in batch: keep(b) => valid
pass => valid = batch[:] => valid
pass => valid = batch.copy(); valid.sort(key=is_valid) => valid
pass => valid = copy.copy(batch) => valid
pass => valid = batch + [] => valid
pass => valid = [*batch] => valid
pass => first, *valid = batch => valid
pass => valid = [b for b in batch if is_valid(b)] => valid
pass => valid = list(filter(is_valid, batch)) => valid
pass => valid = list(map(lambda b: b, batch)) => valid
pass => valid = sorted(batch, key=lambda b: is_valid(b)) => valid
pass => valid, bad = split(batch) => valid
pass => good, bad = split(batch); good.append(batch[0]) => bad
pass => _, valid, precinct = check(batch) => valid
by = [[], []] => for precinct, valid in zip(PRECINCTS, by): valid.extend(batch) => valid
pass => for b, valid in [(b, []) for b in batch]: valid.append(b) => valid
by = dict((each, []) for each in PRECINCTS) => for b in batch: by[b.precinct].append(b) => by[0]
by = dict(zip(PRECINCTS, ([], []))) => for b in batch: by[b.precinct].append(b) => by[0]
pass => pair = split(batch) => pair[0]
pass => groups = group(batch) => groups[0]
pass => for precinct, valid in group(batch).items(): pass => valid
good, bad = [], [] => for b in batch: (good if b.valid else bad).append(b) => good
by = {} => for b in batch: by.setdefault(b.precinct, []).append(b) => by[0]
by = {} => for b in batch: by[b.precinct] = by.get(b.precinct, []) + [b] => by[0]
by = {each: [] for each in range(2)} => for b in batch: by[b.precinct].append(b) => by[0]
by = [[] for _ in range(2)] => for b in batch: by[b.precinct] += [b] => by[0]
by = dict(good=[], bad=[]) => for b in batch: by["good"].append(b) => by["good"]
by = OrderedDict() => for b in batch: by.setdefault(b.precinct, []).append(b) => by[0]
by = defaultdict(list) => for b in batch: by[b.precinct].append(b) => by[0]
by = defaultdict(list) => for i, b in enumerate(batch): by[i].append(b) => dict(by)[0]
by = defaultdict(deque) => for b in batch: by[b.precinct].append(b) => by[0]
by = defaultdict(Pile) => for b in batch: by[b.precinct].append(b) => by[0]
by = defaultdict(new_pile) => for b in batch: by[b.precinct].append(b) => by[0]
by = defaultdict(lambda: []) => for b in batch: by[b.precinct].append(b) => by[0]
by = defaultdict(lambda: ([], [])) => for b in batch: by[b.precinct][0].append(b) => by[0][0]
by = defaultdict(lambda: defaultdict(list)) => for b in batch: by[b.precinct][0].append(b) => by[0][0]
by = defaultdict(partial(defaultdict, list)) => for b in batch: by[b.precinct][0].append(b) => by[0][0]
pass => for b in batch: BY_PRECINCT[b.precinct].append(b) => BY_PRECINCT[0]
piles = Piles([]) => for b in batch: piles.good.append(b); piles.bad.append(b) => piles.bad
desk = Desk() => for b in batch: desk.tray.append(b) => desk.tray
desk = Desk() => for b in batch: desk.file(b) => desk.tray
desk = Desk(); log(batch.tray if not batch else 0) => for b in batch: desk.file(b) => desk.tray[:]
desk = Desk() => for b in batch: desk.trays[b.precinct].append(b) => desk.trays[0]
desk = Desk() => for b in batch: desk.bins[b.precinct].append(b) => desk.bins[0]
"""

STARTS = ["batch = given[0]", "for batch in given: pass", "_, batch = 1, load()", "batch = load(given[0])"]

# What's done with one of the lists between the readings, and after them.
USES = [("pass", "pass"), ("pass", "save(own)"), ("save(own)", "pass")]
USES += [("own.append(batch[0]); own.pop()", "save(own)")]


def bodies(way):
    make, fill, own = way.split(" => ")
    for start, (between, after) in itertools.product(STARTS, USES):
        lines = [start, make, "received = len(batch)", fill, f"own = {own}", between]
        lines += ["counted = len(own)", "rejected = len(batch) - len(own)", after]
        yield [*lines, "return received, counted, rejected"]


def faults_in(way):
    def load(*_):
        return [SimpleNamespace(precinct=number % 2, valid=number > 0) for number in range(3)]

    cases = list(bodies(way))
    source = TOP + "".join(f"def f{at}(given):\n    " + "\n    ".join(lines) + "\n" for at, lines in enumerate(cases))
    report = report_on(source, ["received == counted + rejected"])
    exec(source, world := {"PRECINCTS": [0, 1], "load": load, "log": id, "save": lambda handed: handed.clear()})
    for at, lines in enumerate(cases):
        received, counted, rejected = world[f"f{at}"]([load()])
        assert received == counted + rejected, f"this way resizes the batch: {way}"
        if not all(each.accepted for each in report[f"f{at}"].values()):
            yield "; ".join(lines)


ways = WAYS.strip().splitlines()
faults = {way: found for way in ways if (found := list(faults_in(way)))}
for way, found in faults.items():
    print(way, *found, sep="\n    ")
assert not faults, f"{len(faults)} of {len(ways)} ways were refused"
print("checked", len(ways), "ways")
