#!/usr/bin/env python3
"""Has the file's own code count a ballot in the middle of a method, by each way here, and runs that in Python.

The counter is a field, a global or a length. Python has to show that it changed, and nothing may say that it didn't.
"""
import re

from one_liners import as_lines
from reports import report_on

TOP = """
import asyncio, itertools
from collections import ChainMap, UserDict, defaultdict, deque
from collections.abc import Mapping
from functools import partial
from queue import Queue
from types import MappingProxyType, SimpleNamespace
received = 0
BATCH = []

class Center(BASE):
    def __init__(self):
        self.received = 0
        self.pile = []
        self.piles = {"late": []}
        START
    def count(self, *_):
        global received
        COUNT
        return []
    def scan(self):
        self.count()
        yield "north", 1
    async def soon(self):
        self.count()
    MORE
    def take(self):
        READY
        x = COUNTER
        RUN
        y = COUNTER
        return x, y
"""

COUNTERS = {"self.received": "self.received += 1", "received": "received += 1", "len(BATCH)": "BATCH.append(1)"}

FEEDS = [
    "self.scan()",
    "(self.count() or (1, 1) for _ in [1])",
    "map(lambda _: self.count() or (1, 1), [1])",
    "filter(self.count, [1])",
    "iter(self.count, [])",
    "enumerate(self.scan())",
    "itertools.chain([], self.scan())",
    "itertools.chain.from_iterable([self.scan()])",
    "[self.scan()][0]",
    "SimpleNamespace(rows=self.scan()).rows",
]
DRAINS = [
    "self.pile += self.feed",
    "pile = load(); pile += self.feed",
    "pile = deque(); feed = self.feed; pile += feed",
    'self.piles["late"] += self.feed',
    "self.pile[:] = self.feed",
    "seen = {}; seen |= self.feed",
    "self.pile.extend(self.feed)",
    "*_, = self.feed",
    "for _ in self.feed: pass",
]

FACTORIES = ["self.count", "lambda: self.count()", "partial(self.count, 1)", "lambda: self.count() or 0"]
LOOKUPS = ["box = self.boxes[1]", 'boxes = self.boxes; m = boxes["received"]', "[self.boxes[each] for each in [1]]"]

MAPPING = "def __getitem__(self, key): return self.count()|def __iter__(self): return iter('a')"
MAPPING += "|def __len__(self): return 1"
PROPERTY = "@property|def size(self): self.count()"
LOOP = "self.loop = asyncio.new_event_loop(); "
RUN_LOOP = "self.loop.run_until_complete(asyncio.sleep(0))"

# A way gives code for some of the words in capitals in TOP. In it, a `|` with no space before it is a line break.
WAYS = [dict(READY=f"pile = []; feed = {feed}", RUN="pile += feed") for feed in FEEDS]
WAYS += [dict(START=f"self.feed = {feed}", RUN=drain) for feed in [FEEDS[0], FEEDS[-1]] for drain in DRAINS]
WAYS += [dict(START=f"self.boxes = defaultdict({factory})", RUN=lookup) for factory in FACTORIES for lookup in LOOKUPS]
WAYS += [
    dict(RUN="self.pile += self", MORE="def __iter__(self): return self.scan()"),
    dict(READY="feed = iter(self)", RUN="self.pile += feed", MORE="def __iter__(self): yield self.count()"),
    dict(START="self.step = self.scan().__next__", RUN="self.step()"),
    dict(READY="feed = self.scan(); step = feed.__next__", RUN="step()"),
    dict(READY="feed = self.scan(); step = partial(feed.send, None)", RUN="step()"),
    dict(START="self.boxes = defaultdict(lambda: defaultdict(self.count))", RUN="self.boxes[1][2]"),
    dict(START="self.boxes = defaultdict(); self.boxes.default_factory = self.count", RUN="self.boxes[1]"),
    dict(START="self.boxes = ChainMap(defaultdict(self.count))", RUN="self.boxes[1]"),
    dict(START="self.boxes = MappingProxyType(defaultdict(self.count))", RUN="self.boxes[1]"),
    dict(START="self.boxes = defaultdict(self.count)", RUN="self.boxes[1] += [1]"),
    dict(START="self.boxes = defaultdict(self.count)", RUN="self.boxes[1].append(1)"),
    dict(START="self.boxes = defaultdict(lambda: self.count() or 0)", READY="t = self.boxes", RUN='t["n"] += 1'),
    dict(BASE="defaultdict", START="super().__init__(self.count)", RUN="self[1]"),
    dict(BASE="Mapping", MORE=MAPPING, RUN="self.get(1)"),
    dict(BASE="Mapping", MORE=MAPPING, RUN="list(self.values())"),
    dict(BASE="Mapping", MORE=MAPPING, RUN="{**self}"),
    dict(BASE="Mapping", MORE=MAPPING, RUN="dict(**self)"),
    dict(BASE="Mapping", MORE=MAPPING, RUN="seen = {}; seen |= self"),
    dict(BASE="Mapping", MORE=MAPPING, RUN="match self:|    case {'a': _}: pass"),
    dict(BASE="Queue", START="super().__init__(); self.put(1)", MORE="def _get(self): self.count()", RUN="self.get()"),
    dict(START="self.get = self.count", RUN="self.get()"),
    dict(START="self.box = SimpleNamespace(items=self.count)", RUN="self.box.items()"),
    dict(START=LOOP + "self.loop.create_task(self.soon())", RUN=RUN_LOOP),
    dict(START=LOOP + "asyncio.ensure_future(self.soon(), loop=self.loop)", RUN=RUN_LOOP),
    dict(START=LOOP + "self.loop.create_task(self.soon())", RUN="pump(self.loop)"),
    dict(MORE=f'__match_args__ = ("size",)|{PROPERTY}', RUN="match self:|    case Center(_): pass"),
    dict(MORE="size = property(count)", RUN="match self:|    case Center(size=_): pass"),
]


def script(way, counter):
    parts = dict(BASE="", START="pass", MORE="", READY="pass", COUNTER=counter, COUNT=COUNTERS[counter]) | way

    def fill(found):
        indent, word = found.groups()
        return indent + as_lines(parts[word], indent)

    return re.sub(r"( *)\b(BASE|START|MORE|READY|RUN|COUNTER|COUNT)\b", fill, TOP)


def is_missed(way, counter):
    source, world = script(way, counter), {"load": list}
    exec(source, world)
    world["pump"] = lambda loop: loop.run_until_complete(world["asyncio"].sleep(0))
    x, y = world["Center"]().take()
    assert x != y, f"nothing is counted by {way}"
    return any(each.accepted for each in report_on(source, ["x == y"])["Center.take"].values())


missed = [(way, counters) for way in WAYS if (counters := [each for each in COUNTERS if is_missed(way, each)])]
for way, counters in missed:
    print("a false equation holds for", *counters, "with", way)
assert not missed, f"{len(missed)} of {len(WAYS)} ways went unnoticed"
print("checked", len(WAYS), "ways")
