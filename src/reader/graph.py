"""The links between places: what each may be, and what can be got at from it. The order of the lines doesn't count."""
import ast
from collections import defaultdict
from typing import NamedTuple

from .calls import takes_self
from .columns import columns, item_rows_of
from .containers import inputs_of
from .places import NOTHING, Attribute, Instance, Part, Paused, Result, Unpacked, Value, Variable, reachable, whole
from .sharing import pauses
from .unseen import Unseen


class Mode(NamedTuple):
    """How readily an object that Python makes from another is taken to stand for it."""

    slice_is_original: bool  # `rows[:]` is the same place as `rows`.
    copy_holds_original: bool  # Handing over `sorted(rows)` hands over `rows`.
    result_is_input: bool  # After `same = pick(rows)`, what's put in `same` can be got at from `rows`.


# For fields. Handing a holder to any builtin but `print` and `len` loses its fields anyway, so a tally that keeps its
# equations seldom copies one. These guesses then cost little, and catch more ways for outside code to get at it.
WARY = Mode(slice_is_original=True, copy_holds_original=True, result_is_input=True)

# For lengths and headings. A correct tally often sorts, slices and saves a copy of its batch, or copies a table of
# headings' keys, and mustn't be refused for that.
EXACT = Mode(slice_is_original=False, copy_holds_original=False, result_is_input=False)


class Graph:
    """Other modules may read its tables, but only its methods change them."""

    def __init__(self, code, mode):
        self.code, self.mode = code, mode
        self.sources = defaultdict(set)  # What a place may be.
        self.users = defaultdict(set)  # What may be it.
        self.contents = defaultdict(set)  # What else can be got at from it.
        self.outside = set()  # The results of calls, and the like, that may be anything.
        self.filled = set()  # The places that the file puts items in.
        self.unpacked = {}  # For each part of an unpacked value, that value and all the parts.
        self.paired_keys = []  # Each is the first part of a pair, and the dictionary that's made from that.
        self.shared = set()  # The pairs whose items have been shared.
        self.unseen = Unseen()

    def place(self, node):
        match node:
            case ast.Name() | ast.Call() if node in self.code.selves:
                return Instance(self.code.selves[node])
            case ast.Name():
                return Variable(self.code.variables[node])
            case ast.Attribute(ctx=ast.Load()):
                return Part((self.place(node.value), node.attr))
            case ast.Attribute():
                return Attribute(node.attr)
            case ast.Subscript(slice=ast.Slice()):
                return self.place(node.value) if self.mode.slice_is_original else Value(node)
            case ast.NamedExpr() | ast.Await() | ast.Starred(ctx=ast.Store()):
                return self.place(node.value)
            case ast.Subscript() | ast.Starred():
                return self.items(self.place(node.value))
        return Value(node)

    def items(self, place):
        """The place of its items, which from now on is among its contents."""
        inner = place.at_depth(place.depth + 1)
        self.contents[place].add(inner)
        return inner

    def inputs(self, call):
        """The places of its arguments, apart from constants."""
        return [self.place(each) for each in inputs_of(call) if not isinstance(each, ast.Constant)]

    def may_be(self, place):
        return reachable([place], self.sources.get)

    def shown_sources(self, place):
        """What a place may be, apart from what outside code may have returned."""
        return NOTHING if whole(place) in self.outside else self.sources.get(place, NOTHING)

    def link_count(self):
        return sum(map(len, self.sources.values()))

    def add_contents(self, place, contents):
        self.contents[place].update(contents)

    def add_outside(self, place):
        self.outside.add(place)

    def add_filled(self, place):
        self.filled.add(place)

    def link(self, target, source):
        """The target may be the source. Unlike `copy`, this says nothing of their items."""
        self.sources[target].add(source)
        self.users[source].add(target)

    def copy(self, target, source):
        self.link(target, source)
        self.share_items(target, source)

    def put(self, target, node):
        if not isinstance(node, ast.Constant):
            self.copy(target, self.place(node))

    def share_items(self, target, source):
        while (target, source) not in self.shared:
            self.shared.add((target, source))
            target, source = self.items(target), self.items(source)
            self.link(target, source)

    def merge(self, target, source, takes_pairs):
        self.share_items(target, source)
        if takes_pairs:
            self.share_items(target, self.items(source))

    def merge_inputs(self, target, call, takes_pairs):
        """As `extend` does, or `update` if it takes pairs."""
        named = [each.value for each in call.keywords if each.arg and takes_pairs]
        for each in inputs_of(call):
            if each in named:
                self.put(self.items(target), each)
            elif takes_pairs and (pairs := columns(item_rows_of(each, self.code), 2)):
                self.share_items(target, self.place(each))  # A set keeps the pairs themselves.
                self.paired_keys += [(key, target) for key in pairs[0]]
                for value in pairs[1]:
                    self.put(self.items(target), value)
            elif not isinstance(each, ast.Constant):
                self.merge(target, self.place(each), takes_pairs)

    def give(self, target, source, rows=None):
        """`rows` has the parts of each tuple that the source may be, if that's known."""
        self.copy(self.place(target), source)
        if isinstance(target, ast.Starred):  # In `first, *rest = a, b`, it's been paired with its one item.
            self.copy(self.items(self.place(target)), source)
        parts = [Unpacked(part) for part in target.elts] if isinstance(target, (ast.Tuple, ast.List)) else []
        known = columns(rows, len(parts)) if not any(isinstance(each.which, ast.Starred) for each in parts) else None
        for at, part in enumerate(parts):
            self.give(part.which, part)
            self.unpacked[part] = (source, parts)
            if known:
                for each in known[at]:
                    self.put(part, each)
            elif isinstance(part.which, ast.Starred):
                self.share_items(part, source)
            else:
                self.copy(part, self.items(source))

    def pass_arguments(self, function, arguments):
        packed = {each.arg for each in [function.node.args.vararg, function.node.args.kwarg] if each}
        for name, value in arguments:
            parameter = Variable((function, name))
            self.put(self.items(parameter) if name in packed else parameter, value)
            if takes_self(function) and name == function.parameters[0]:  # As in Center.take(center).
                self.contents[Instance(function.parent.node)].add(parameter)

    def return_from(self, function, result):
        self.copy(result, Result(function))
        if pauses(function):
            self.link(result, Paused(function.node))
