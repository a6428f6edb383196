"""Where a list may get to. It's like copies.py, but knows that `sorted(batch)` and `batch[:]` aren't `batch`."""
import ast

from .containers import COPIERS, FLATTENERS, KEEPERS, MERGERS, PAIRERS, PICKERS, SCALARS, TAKERS, VIEWS
from .containers import inputs_of, is_slice, method_of
from .copies import Copies
from .meanings import is_call_of
from .places import MAX_DEPTH, NOTHING, Place, below, reachable, whole
from .scopes import name_bound_by, walk


def filled_by(node):
    """The part that it may put something in."""
    match node:
        case ast.Call() if method_of(node) in KEEPERS | MERGERS:
            return node.func.value
        case ast.Subscript(ctx=ast.Store()):
            return node.value
        case ast.AugAssign():
            return node.target
    return None


class Holdings(Copies):
    def __init__(self, code):
        self.outside = set()  # The results of calls, and the like, that may be anything.
        self.siblings = {}  # For each part of an unpacked value, the other parts.
        super().__init__(code)
        self.fill_originals([node for scope in code.scopes.values() for node in scope.nodes])

    def share_items(self, target, source):
        while max(target.depth, source.depth) < MAX_DEPTH:
            target, source = self.items(target), self.items(source)
            self.sources[target].add(source)

    def fill_originals(self, nodes):
        """What's put in a list is in each list that it may be, but not in one that it only got items from."""
        filled, done = {self.place(each) for each in map(filled_by, nodes) if each}, set()
        while pairs := {(each, place) for place in filled for each in reachable([place], self.shown_sources)} - done:
            done |= pairs
            for original, place in pairs:
                self.share_items(original, place)

    def place(self, node):
        return Place("value", node) if is_slice(node) else super().place(node)

    def shown_sources(self, place):
        """What a place may be, apart from what outside code may have returned."""
        return NOTHING if whole(place) in self.outside else self.sources.get(place, NOTHING)

    def give(self, target, source):
        super().give(target, source)
        if isinstance(target, ast.Starred):  # In `first, *rest = a, b`, it's been paired with its one item.
            self.copy(self.items(self.place(target)), source)
        parts = [Place("item", part) for part in target.elts] if isinstance(target, (ast.Tuple, ast.List)) else []
        for part in parts:
            self.siblings[part] = [other for other in parts if other != part]
            if isinstance(part.which, ast.Starred):
                self.share_items(part, source)
            else:
                self.copy(part, self.items(source))

    def read_statement(self, node, scope):
        super().read_statement(node, scope)
        if isinstance(node, ast.AugAssign):
            self.share_items(self.place(node.target), self.place(node.value))
        elif isinstance(node, ast.Match):
            # A pattern may capture any part of its subject.
            parts = list(walk([case.pattern for case in node.cases]))
            inner = [Place("attribute", name) for part in parts for name in getattr(part, "kwd_attrs", [])]
            for part in filter(name_bound_by, parts):
                for source in [*below(self.place(node.subject)), *inner]:
                    self.copy(Place("variable", part.variable), source)

    def read_expression(self, node):
        super().read_expression(node)
        if is_slice(node):
            self.share_items(self.place(node), self.place(node.value))
            if isinstance(node.ctx, ast.Store):
                self.share_items(self.place(node.value), self.place(node))
        elif isinstance(node, (ast.Yield, ast.YieldFrom)):
            self.outside.add(self.place(node))

    def read_other_call(self, call, result):
        inputs = [self.place(each) for each in inputs_of(call) if not isinstance(each, ast.Constant)]
        if is_call_of(call, *COPIERS):
            for each in inputs:
                self.share_items(result, each)
                if is_call_of(call, *FLATTENERS):
                    self.share_items(result, self.items(each))
        elif is_call_of(call, *PAIRERS):
            for each in inputs:
                self.share_items(self.items(result), each)
        elif is_call_of(call, *PICKERS):
            for each in inputs:
                self.copy(result, self.items(each))
            for each in inputs_of(call)[1 if len(call.args) == 1 else 0 :]:  # Any but the one that it goes through.
                self.put(result, each)
        elif method_of(call) == "copy" and not inputs_of(call):
            self.share_items(result, self.place(call.func.value))
        elif method_of(call) in TAKERS:
            items = self.items(self.place(call.func.value))
            self.copy(result, items)
            for default in call.args[1:]:
                self.put(items if method_of(call) == "setdefault" else result, default)
        elif not is_call_of(call, *SCALARS):
            super().read_other_call(call, result)
            if method_of(call) in VIEWS:
                self.sources[result].add(self.place(call.func.value))  # It's as long as its dictionary.
            else:
                self.outside.add(result)
