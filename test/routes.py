#!/usr/bin/env python3
"""Sends a batch or a holder down each route by which a file can give it a second name, and runs that in Python.

A routine counts by one of the two names, and changes the object by the other. Python has to show that the count is
off, and nothing false may be printed or accepted. Without the change, the count has to be accepted.
"""
import itertools
import re

from one_liners import as_lines
from reports import report_on

IMPORTS = """
import copy, itertools
from collections import ChainMap, OrderedDict, defaultdict, deque, namedtuple
from contextlib import ExitStack, contextmanager, nullcontext
from dataclasses import dataclass, field, replace
from functools import partial
from queue import Queue
from types import SimpleNamespace
from typing import NamedTuple
class Center: pass
"""

# A route is written `TOP :: LINES => SAME`. LINES take `it`, and SAME is then an expression for that object. TOP goes
# at the file's top level, and may be left out. In each part, a `|` with no space before it is a line break.
CONTAINERS = """
mine = [it]; books = []; books += mine => books[0]
mine = [it]; books = [] + mine => books[0]
books = [it] * 2 => books[1]
books = []; books[:] = [it] => books[0]
books = []; crate = books; crate.append(it) => books[0]
books = []; add = books.append; add(it) => books[0]
books = [it]; take = books.pop => take()
books = deque(); books.extendleft([it]) => books[0]
books = Queue(); books.put_nowait(it) => books.get_nowait()
books = []; list.append(books, it) => books[0]
books = [it].copy() => books[0]
books = copy.copy([it]) => books[0]
books = [[[[[it]]]]] => books[0][0][0][0][0]
books = sum([[it]], []) => books[0]
books = sum([(it, 1)], ()) => books[0]
books = list(zip("a", [it])) => books[0][1]
books = [each for each in [it]] => books.pop()
books = [0]; [0 for books[0] in [it]] => books[0]
first, *rest = ["north", it] => rest[0]
first, *rest = ["north", 1, it] => rest[1]
pair = "north", it; _, last = pair => last
pair = it, it; it, last = pair => last
it, last = [it] * 2 => last
table = {}; table.update(late=it) => table["late"]
table = {}; table.update([("late", it)]) => table["late"]
table = {}; table.update(**{"late": it}) => table["late"]
table = {}; table.__setitem__("late", it) => table["late"]
table = {}; more = {"late": it}; table |= more => table["late"]
table = {}; table |= [("late", it)] => table["late"]
table = {} | {"late": it} => table["late"]
table = {}; table.setdefault("late", it) => table["late"]
piles = {"late": it}; table = {**piles} => table["late"]
piles = {"late": it}; table = dict(**piles) => table["late"]
table = {"late": it}.copy() => table["late"]
table = dict([("late", it)]) => table["late"]
table = dict(zip(["late"], [it])) => table["late"]
table = dict((name, it) for name in "ab") => table["a"]
for _, last in zip("a", [it]): pass => last
for _, last in sorted(enumerate([it])): pass => last
table = dict.fromkeys(["late"], it) => table["late"]
table = OrderedDict(late=it) => table["late"]
table = defaultdict(list, late=it) => table["late"]
table = defaultdict(lambda: it) => table["late"]
table = {"late": it} => table.popitem()[1]
table = OrderedDict(late=it) => table.popitem(last=False)[1]
table = {"late": it} => list(table.items())[0][1]
table = {"late": it} => next(iter(table.values()))
table = {} => table.get("late", it)
table = [] => max(table, default=it)
table = iter([]) => next(table, it)
table = dict([(it, 1)]) => next(iter(table))
table = {it: 1} => next(iter(table))
table = {}; table[it] = 1 => list(table.keys())[0]
table = {each: 1 for each in [it]} => list(table.items())[0][0]
match [1, it]:|    case [_, last]: pass => last
match [1, it]:|    case [_, *rest]: pass => rest[0]
match {"late": it}:|    case {"late": last}: pass => last
"""

OUTSIDE_OBJECTS = """
box = SimpleNamespace(rows=it) => box.rows
box = SimpleNamespace(inner=SimpleNamespace(rows=[it])) => box.inner.rows[0]
box = SimpleNamespace(rows=it); unrelated = SimpleNamespace(); unrelated.rows = [] => box.rows
box = copy.copy(SimpleNamespace(rows=it)) => box.rows
box = SimpleNamespace(); setattr(box, "rows", it) => box.rows
box = SimpleNamespace(); crate = box; name = "rows"; setattr(crate, name, it) => box.rows
box = SimpleNamespace(); box.rows = it => getattr(box, "rows")
box = SimpleNamespace(); box.rows = it => vars(box)["rows"]
box = SimpleNamespace(); box.__dict__.update(rows=it) => box.rows
box = SimpleNamespace(); vars(box)["rows"] = it => box.rows
Box = namedtuple("Box", "name rows"); box = Box("north", it) => box.rows
Box = namedtuple("Box", "name rows"); _, last = Box("north", it) => last
table = ChainMap({"late": it}) => table.maps[0]["late"]
books = list(itertools.product([it], [1])) => books[0][0]
books = list(itertools.repeat(it, 1)) => books[0]
books = [list(group) for _, group in itertools.groupby([it])] => books[0][0]
later = partial(print, it) => later.args[0]
try: raise ValueError(it)|except ValueError as error: last = error.args[0] => last
with nullcontext(it) as last: pass => last
match SimpleNamespace(rows=it):|    case SimpleNamespace(rows=last): pass => last
"""

FUNCTIONS = """
get = lambda: it => get()
get = lambda each: [each]; books = get(it) => books[0]
def get(): return it|table = {"get": get} => table["get"]()
books = []; put = lambda each: books.append(each); put(it) => books[0]
books = list(map(lambda _: it, [1])) => books[0]
books = []; list(map(books.append, [it])) => books[0]
later = partial(lambda: it) => later()
SHELF = []|def helper(each): SHELF.append(each)|helper([]) :: put = helper; put(it) => SHELF[-1]
SHELF = []|def helper(each): SHELF.append(each) :: list(map(helper, [it])) => SHELF[-1]
SHELF = []|def helper(name, each): SHELF.append(each) :: partial(helper, 1)(it) => SHELF[-1]
def helper(rows): return rows :: more = {"rows": it} => helper(**more)
def helper(*rest): return rest[1] :: pass => helper(1, it)
def helper(each): return (1, []) if each is None else (2, each) :: _, last = helper(it) => last
def helper(each):|    if each is None: return 1, []|    return 2, each :: _, last = helper(it) => last
def helper(each): return each, each :: it, last = helper(it) => last
def inner(each):|    return each|    yield|def helper(each): yield (yield from inner(each)) :: pass => next(helper(it))
def helper():|    return it|    yield|try: next(helper())|except StopIteration as end: last = end.value => last
def helper(each): yield from [each] :: books = helper(it) => next(books)
SHELF = []|def helper():|    while True: SHELF.append((yield)) :: sink = helper(); next(sink); sink.send(it) => SHELF[0]
@contextmanager|def helper(each): yield each :: with helper(it) as last: pass => last
@contextmanager|def helper(each): yield each :: stack = ExitStack() => stack.enter_context(helper(it))
def wrap(inner): return lambda *rest: inner(*rest)|@wrap|def helper(each): return each :: pass => helper(it)
"""

KEEPER = "class Box:|    def __init__(self, each): self.rows = each|    "
CLASSES = f"""
@dataclass|class Box:|    name: str|    rows: list :: box = Box("north", it) => box.rows
@dataclass|class Box:|    rows: list :: box = replace(Box([]), rows=it) => box.rows
@dataclass|class Box:|    rows: list|    def get_it(self): return self.rows :: box = Box(rows=it) => box.get_it()
@dataclass|class Base:|    name: str|@dataclass|class Box(Base):|    rows: list :: box = Box("north", it) => box.rows
@dataclass|class Box:|    name: str = field(init=False)|    rows: list :: box = Box(it) => box.rows
class Box(NamedTuple):|    rows: list :: box = Box(it) => box.rows
class Box(NamedTuple):|    rows: list :: box = Box(it) => box[0]
class Box(NamedTuple):|    rows: list :: table = Box(it)._asdict() => table["rows"]
class Box(namedtuple("Base", "rows")):|    def get_it(self): return self.rows :: box = Box(it) => box.get_it()
class Box(list):|    def get_it(self): return self[0] :: box = Box([it]) => box.get_it()
class Box(list):|    def __init__(self, each): super().__init__([each]) :: box = Box(it) => box[0]
class Box(list):|    def put_it(self, each): self.append(each) :: box = Box(); box.put_it(it) => box[0]
class Box(list):|    def get_it(self): return self[0] :: box = Box(); box.append(it) => box.get_it()
class Box(SimpleNamespace):|    def get_it(self): return self.rows :: box = Box(rows=it) => box.get_it()
class Box(Exception): pass :: try: raise Box(it)|except Box as error: last = error.args[0] => last
{KEEPER}@classmethod|    def make(cls, each): return cls(each) :: box = Box.make(it) => box.rows
{KEEPER}def make(self, each): return type(self)(each) :: box = Box([]).make(it) => box.rows
{KEEPER}pass :: kind = Box; box = kind(it) => box.rows
{KEEPER}def __iter__(self): return iter([self.rows]) :: for last in Box(it): pass => last
{KEEPER}def __iter__(self): yield self.rows :: books = list(Box(it)) => books[0]
{KEEPER}def __iter__(self): return self|    def __next__(self): return self.rows :: box = Box(it) => next(box)
{KEEPER}def __getitem__(self, at): return self.rows :: box = Box(it) => box[0]
{KEEPER}def __setitem__(self, at, each): self.rows = each :: box = Box([]); box[0] = it => box.rows
{KEEPER}def __iadd__(self, each): self.rows = each; return self :: box = Box([]); box += it => box.rows
{KEEPER}def __enter__(self): return self.rows|    def __exit__(self, *_): pass :: with Box(it) as last: pass => last
{KEEPER}def __enter__(self): return self.rows|    def __exit__(self, *_): pass :: box = Box(it) => ExitStack().enter_context(box)
SHELF = []|class Box:|    def __setattr__(self, name, each): SHELF.append(each) :: Box().rows = it => SHELF[-1]
{KEEPER}inner = property(None, __init__) :: box = Box([]); box.inner = it => box.rows
class Base:|    def __set__(self, box, each): box.rows = each|{KEEPER}inner = Base() :: box = Box([]); box.inner = it => box.rows
{KEEPER}def __call__(self): return self.rows :: box = Box(it) => box()
{KEEPER}def __call__(self, each): self.rows = each :: box = Box([]); box(it) => box.rows
{KEEPER}def __getattr__(self, name): return self.rows :: box = Box(it) => box.inner
{KEEPER}@property|    def inner(self): return self.rows :: box = Box(it) => box.inner
{KEEPER}inner = property(lambda self: self.rows) :: box = Box(it) => box.inner
{KEEPER}def get_it(self): return self.rows :: get = Box(it).get_it => get()
{KEEPER}def put_it(self, each): self.rows = each :: box = Box([]); put = box.put_it; put(it) => box.rows
{KEEPER}__match_args__ = ("rows",) :: match Box(it):|    case Box(last): pass => last
class Base:|    def __get__(self, box, _): return box.rows|{KEEPER}inner = Base() :: box = Box(it) => box.inner
class Base:|    def __iter__(self): yield self.rows|{KEEPER.replace("Box", "Box(Base)")}pass :: last, = Box(it) => last
"""

# How it's made, the lines before and after the change, and the ways to change it.
KINDS = [
    ("[1]", "x = len(@)", "y = len(@)", ["@.append(1)", "save(@)"]),
    ('{"n": 0}', 'x = @["n"] = 0', 'y = @["n"]', ['@["n"] += 1', "save(@)"]),
    ("Center()", "x = @.n = 0", "y = @.n", ["@.n += 1", "save(@)"]),
]

# In a file with one of these, that kind of field may not be a counter.
HOOKS = {"[": [], "{": ["def __setitem__"], "C": ["def __setattr__"]}


def save(handed):
    """Code outside the file, which changes what it's handed."""
    if isinstance(handed, list):
        handed.append(1)
    else:
        (handed if isinstance(handed, dict) else vars(handed))["n"] += 1


def variants(route):
    """Each is the lines at the top level, a routine's body, and its argument."""
    top, _, rest = route.rpartition(" :: ")
    setup, same = map(as_lines, rest.split(" => "))
    for (made, before, after, changes), is_given, is_reversed in itertools.product(KINDS, [False, True], [False, True]):
        if re.search(r"\{(it|each):|table\[it\]|\(it, 1\)\]", setup) and (made != "Center()" or is_given and is_reversed):
            continue  # Only an object can be a key, and the file has to show that it's one.
        start = f"it = {'given' if is_given else made}\n{setup}" + f"\nsame = {same}" * is_reversed
        counted, other = ("same", "it") if is_reversed else ("it", same)
        for change in [*changes, "pass"]:
            lines = [start, before.replace("@", counted), change.replace("@", other), after.replace("@", counted)]
            yield as_lines(top), "\n".join([*lines, "return locals_now()"]), made


def routine(number, top, body):
    """Its classes, helpers and attributes are its own, so that one routine's copies can't cover for another's."""
    text = f"{top}\ndef f{number}(given):\n" + "".join(f"    {line}\n" for line in body.splitlines())
    return re.sub(r"\b(Base|Box|SHELF|get_it|helper|inner|make|put_it|rows|wrap)\b", rf"\g<1>_{number}", text)


def faults_in(route):
    cases = list(variants(route))
    source = IMPORTS + "".join(routine(number, top, body) for number, (top, body, _) in enumerate(cases))
    report, world = report_on(source, ["x == y"]), {"save": save}
    exec("import sys\ndef locals_now(): return sys._getframe(1).f_locals\n" + source, world)
    for number, (_, body, made) in enumerate(cases):
        names, (reported,) = world[f"f{number}"](eval(made, world)), report[f"f{number}"].values()
        is_changed = body.splitlines()[-3] != "pass"
        assert (names["x"] != names["y"]) == is_changed, f"this route gives another object: {route}"
        if not all(eval(each, {}, names) for each in reported.printed + reported.accepted if "old(" not in each):
            yield "a false equation is printed for " + "; ".join(body.splitlines()[:-1])
        elif not is_changed and not reported.accepted and not any(hook in route for hook in HOOKS[made[0]]):
            yield "a balanced count is refused for " + "; ".join(body.splitlines()[:-1])


routes = [line for group in [CONTAINERS, OUTSIDE_OBJECTS, FUNCTIONS, CLASSES] for line in group.strip().splitlines()]
faults = {route: found for route in routes if (found := list(faults_in(route)))}
for route, found in faults.items():
    print(route, *found, sep="\n    ")
assert not faults, f"{len(faults)} of {len(routes)} routes went wrong"
print("checked", len(routes), "routes")
