"""Where the file may have copied each object to, whatever the order of its lines."""
import ast
from collections import defaultdict
from functools import cache

from .calls import is_called_as_written, takes_self
from .classes import Classes
from .columns import columns, item_rows_of, rows_of
from .containers import RESUMERS, SETTERS, filled_by, inputs_of, keys_given_by, method_of
from .lists import identity, lists_in, scalars_among
from .meanings import is_call_of, meaning
from .members import entries_of, given_by, is_changed
from .objects import defaults_of
from .others import OtherCalls
from .places import NAMESPACE, NOTHING, RAISED, SENT, Attribute, Definition, Inside, Instance, Part, Paused, Result
from .places import Unpacked, Value, Variable, below, reachable, whole
from .relays import Relays
from .scopes import FUNCTIONS, name_bound_by, walk
from .sharing import pauses
from .unseen import Unseen


class Copies:
    is_wary = True  # Whether a copy that Python makes, such as `sorted(totals)`, is taken to hold the original.

    def __init__(self, code):
        self.code = code
        self.sources = defaultdict(set)  # What a place may be.
        self.users = defaultdict(set)  # What may be it.
        self.sharing = set()  # The pairs whose items have been shared.
        self.contents = defaultdict(set)  # What else can be got at from it.
        self.outside = set()  # The results of calls, and the like, that may be anything.
        self.unpacked = {}  # For each part of an unpacked value, that value and all the parts.
        self.paired_keys = []  # Each is the first part of a pair, and the dictionary that's made from that.
        self.unseen, self.relays, self.others = Unseen(), Relays(self), OtherCalls(self)
        self.opened = set()  # Each is a place whose attributes are read by computed names, and the result.
        self.stuffed = set()  # Each is a place whose attributes are assigned by computed names, and the value.
        self.classes = Classes(self)
        for scope in code.scopes.values():
            self.read_signature(scope)
            for node in scope.nodes:
                self.read_statement(node, scope)
                self.read_expression(node)
        nodes = code.nodes
        self.scalars = scalars_among(code)
        self.plain_lists = {place for scope in code.scopes.values() for place in lists_in(scope, self)}
        self.filled = {self.place(each) for each in map(filled_by, nodes) if each}
        self.read_keys(nodes)
        self.settle([node for node in nodes if isinstance(node, ast.AugAssign)])
        self.insides = {each for each in self.guesses if isinstance(each, Inside)}
        self.unseen_places = self.insides | self.outside
        self.may_be = cache(self.may_be)

    def read_keys(self, nodes):
        """Going through a dictionary gives its keys. Those that may be holders are followed as its items."""
        holders = [self.place(node.value) for node in nodes if isinstance(node, ast.Attribute) and is_changed(node)]
        holders += [Instance(each) for each in self.code.classes]
        self.holders = reachable(holders, self.users.get, barred=self.unpacked)
        views = [node for node in nodes if isinstance(node, ast.Call) and method_of(node) == "keys"]
        keys = [(key, self.place(dictionary)) for node in nodes for key, dictionary in keys_given_by(node)]
        for key, dictionary in keys + self.paired_keys:
            if self.place(key) in self.holders:
                same = reachable(self.may_be(dictionary), self.users.get) if views else ()
                for each in [dictionary, *(self.place(view) for view in views if self.place(view.func.value) in same)]:
                    self.put(self.items(each), key)

    def settle(self, sums):
        """Adds the copies that depend on others, until there are no more."""
        size = None
        while size != (size := sum(map(len, self.sources.values()))):
            self.lists = reachable(self.plain_lists, self.users.get)
            for node in filter(self.may_add_items, sums):
                self.classes.read_sum(node)
                self.filled.add(target := self.place(node.target))
                self.merge(target, self.place(node.value), takes_pairs=isinstance(node.op, ast.BitOr))
            self.relays.follow()
            self.fill_originals()
        self.relays.keep_receivers()
        self.hide_computed_attributes()
        self.guesses = self.unseen.links(self.users)

    def hide_computed_attributes(self):
        for owner, result in self.opened:
            parts = [each for place in self.may_be(owner) for each in self.contents.get(place, ())]
            self.unseen.hide(result, [each for each in parts if isinstance(each, Attribute)])
            self.unseen.expose(result, result)
            if NAMESPACE in self.may_be(result) and self.items(NAMESPACE) in self.sources:
                self.stuffed.add((owner, self.items(NAMESPACE)))
        for owner, value in self.stuffed:
            for original in self.may_be(owner):
                self.unseen.hide(original, [value])
                self.contents[original].add(value)

    def may_add_items(self, node):
        """Whether a `+=` or the like may go through its right side."""
        is_scalar = identity(node.target, self.code) in self.scalars and self.place(node.target) not in self.lists
        return not is_scalar and not isinstance(node.value, ast.Constant)

    def fill_originals(self):
        """What's put in a list is in each list that it may be, but not in one that it only got items from."""
        for place in reachable(self.filled, self.shown_sources):
            for original in list(self.shown_sources(place)):
                self.share_items(original, place)
            if self.is_wary and place in self.outside:  # It may be what the call was handed.
                for original in self.unseen.hidden.get(place, ()):
                    self.contents[original].add(self.items(place))

    def may_be(self, place):
        return reachable([place], self.sources.get)

    def shown_sources(self, place):
        """What a place may be, apart from what outside code may have returned."""
        return NOTHING if whole(place) in self.outside else self.sources.get(place, NOTHING)

    def is_list_or_holder(self, place):
        """Whether the file shows it to be a list, a holder or the like."""
        return place in self.lists or place in self.holders or place in self.filled

    def is_mere_copy(self, place):
        """Whether it's a variable or a value that's nothing but its sources."""
        is_unseen = whole(place) in self.outside or place in self.guesses
        return isinstance(place, (Variable, Value)) and place in self.sources and not is_unseen

    def onward(self, place):
        return self.sources.get(place, NOTHING) | self.contents.get(place, NOTHING) | self.guesses.get(place, NOTHING)

    def place(self, node):
        match node:
            case ast.Name() | ast.Call() if node in self.code.selves:
                return Instance(self.code.selves[node])
            case ast.Name():
                return Variable(self.code.variables[node])
            case ast.Attribute(ctx=ast.Load()):
                return Part((self.place(node.value), node.attr))
            case ast.Attribute():
                return Attribute(node.attr)
            case ast.Subscript(slice=ast.Slice()) | ast.NamedExpr() | ast.Await() | ast.Starred(ctx=ast.Store()):
                return self.place(node.value)
            case ast.Subscript() | ast.Starred():
                return self.items(self.place(node.value))
        return Value(node)

    def parameter(self, function, name):
        return Variable((function, name))

    def items(self, place):
        inner = place.at_depth(place.depth + 1)
        self.contents[place].add(inner)
        return inner

    def link(self, target, source):
        self.sources[target].add(source)
        self.users[source].add(target)

    def copy(self, target, source):
        self.link(target, source)
        self.share_items(target, source)

    def share_items(self, target, source):
        while (target, source) not in self.sharing:
            self.sharing.add((target, source))
            target, source = self.items(target), self.items(source)
            self.link(target, source)

    def merge(self, target, source, takes_pairs):
        self.share_items(target, source)
        if takes_pairs:
            self.share_items(target, self.items(source))

    def merge_inputs(self, target, call, takes_pairs):
        """As `extend` does, or `update` if it takes pairs."""
        named = [each.value for each in call.keywords if each.arg and takes_pairs]
        for each in inputs_of(call):
            if each in named:
                self.put(self.items(target), each)
            elif takes_pairs and (pairs := columns(item_rows_of(each, self.code), 2)):
                self.share_items(target, self.place(each))  # A set keeps the pairs themselves.
                self.paired_keys += [(key, target) for key in pairs[0]]
                for value in pairs[1]:
                    self.put(self.items(target), value)
            elif not isinstance(each, ast.Constant):
                self.merge(target, self.place(each), takes_pairs)

    def put(self, target, node):
        if not isinstance(node, ast.Constant):
            self.copy(target, self.place(node))

    def give(self, target, source, rows=None):
        """`rows` has the parts of each tuple that the source may be, if that's known."""
        self.copy(self.place(target), source)
        if isinstance(target, ast.Starred):  # In `first, *rest = a, b`, it's been paired with its one item.
            self.copy(self.items(self.place(target)), source)
        parts = [Unpacked(part) for part in target.elts] if isinstance(target, (ast.Tuple, ast.List)) else []
        known = columns(rows, len(parts)) if not any(isinstance(each.which, ast.Starred) for each in parts) else None
        for at, part in enumerate(parts):
            self.give(part.which, part)
            self.unpacked[part] = (source, parts)
            if known:
                for each in known[at]:
                    self.put(part, each)
            elif isinstance(part.which, ast.Starred):
                self.share_items(part, source)
            else:
                self.copy(part, self.items(source))

    def read_signature(self, scope):
        if isinstance(scope.node, ast.Lambda):
            self.put(Result(scope), scope.node.body)
        self.contents[Definition(scope.node)].add(Result(scope))
        if not scope.parameters:
            return
        if takes_self(scope):
            self.copy(Variable((scope, scope.parameters[0])), Instance(scope.parent.node))
        for arg, default in defaults_of(scope.node.args):
            if default:
                self.put(self.parameter(scope, arg.arg), default)
            if isinstance(owner := meaning(arg.annotation), ast.ClassDef):
                self.copy(Variable((scope, arg.arg)), Instance(owner))

    def read_statement(self, node, scope):
        for target, value in given_by(node):
            if not isinstance(value, ast.Constant):
                is_unpacked = isinstance(target, (ast.Tuple, ast.List))
                self.give(target, self.place(value), rows_of(value, self.code) if is_unpacked else None)
        if isinstance(scope.node, ast.ClassDef) and name_bound_by(node) and not isinstance(node, FUNCTIONS):
            self.copy(Attribute(name_bound_by(node)), Variable(self.code.variables[node]))
        match node:
            case ast.NamedExpr():
                self.put(self.place(node.target), node.value)
            case ast.For() | ast.AsyncFor() | ast.comprehension():
                self.give(node.target, self.items(self.place(node.iter)), item_rows_of(node.iter, self.code))
            case ast.withitem() if node.optional_vars:
                self.give(node.optional_vars, manager := self.place(node.context_expr))
                self.give(node.optional_vars, self.items(manager))  # What a @contextmanager yields.
                for each in self.classes.entered_by(node.context_expr):
                    self.give(node.optional_vars, self.place(each))
            case ast.Match():
                self.read_patterns(list(walk([case.pattern for case in node.cases])), self.place(node.subject))
            case ast.Raise():
                self.unseen.hide(RAISED, [self.place(each) for each in [node.exc, node.cause] if each])
            case ast.ExceptHandler() if node.name:
                self.unseen.expose(RAISED, Variable(self.code.variables[node]))
            case ast.Return() if node.value:
                self.put(Result(scope), node.value)
                if scope.yields:  # It's in the StopIteration, and so is the value of a `yield from`.
                    self.unseen.hide(RAISED, [self.place(node.value)])
            case ast.Yield() if node.value:
                self.put(self.items(Result(scope)), node.value)
            case ast.YieldFrom():
                self.put(Result(scope), node.value)
            case ast.FunctionDef() | ast.AsyncFunctionDef() | ast.ClassDef():
                self.link(Variable(self.code.variables[node]), Definition(node))

    def read_patterns(self, parts, subject):
        """A pattern may capture any part of its subject."""
        inner = [Attribute(name) for part in parts for name in getattr(part, "kwd_attrs", [])]
        for captured in (Variable(self.code.variables[part]) for part in parts if name_bound_by(part)):
            for source in [subject, *below(subject), *inner]:
                self.copy(captured, source)
                self.unseen.expose(source, captured)
                if any(isinstance(part, ast.MatchClass) and part.patterns for part in parts):
                    self.opened.add((source, captured))

    def read_expression(self, node):
        match node:
            case ast.Attribute():
                self.read_attribute(node)
            case ast.Call():
                self.read_call(node)
            case ast.IfExp():
                self.put(self.place(node), node.body)
                self.put(self.place(node), node.orelse)
            case ast.BoolOp():
                for each in node.values:
                    self.put(self.place(node), each)
            case ast.BinOp():
                self.share_items(self.place(node), self.place(node.left))
                self.share_items(self.place(node), self.place(node.right))
            case ast.List(ctx=ast.Load()) | ast.Tuple(ctx=ast.Load()) | ast.Set():
                for each in node.elts:
                    self.put(self.items(self.place(node)), each)
            case ast.ListComp(elt=item) | ast.SetComp(elt=item) | ast.GeneratorExp(elt=item) | ast.DictComp(value=item):
                self.put(self.items(self.place(node)), item)
            case ast.Dict():
                for unpacked in (value for key, value in zip(node.keys, node.values) if key is None):
                    self.share_items(self.place(node), self.place(unpacked))
            case ast.Yield() | ast.YieldFrom():
                self.outside.add(self.place(node))
                self.unseen.expose(SENT if isinstance(node, ast.Yield) else RAISED, self.place(node))
        if isinstance(node, (ast.Lambda, ast.GeneratorExp)):
            self.link(self.place(node), Definition(node))
        for _, value in entries_of(node):
            self.put(self.items(self.place(node)), value)

    def read_attribute(self, node):
        owner, stored, value = self.place(node.value), Attribute(node.attr), self.place(node)
        self.contents[owner].add(stored)
        self.classes.read_use(owner, node.attr)
        if stored == NAMESPACE or node.attr in SETTERS or node.attr in RESUMERS:
            self.contents[value].add(owner)
        if stored == NAMESPACE:
            self.opened.add((owner, value))
        if value != stored:
            self.copy(value, stored)
            self.unseen.expose(owner, value)
            for method in self.code.methods_of(node.value, [node.attr]):
                is_method = is_called_as_written(method)  # Otherwise it may be a property.
                self.copy(value, Definition(method.node) if is_method else Result(method))
        elif isinstance(node.ctx, ast.Store):
            for setter in self.code.accessors(node) + self.code.methods_of(node.value, ["__setattr__"]):
                for name in setter.parameters[1:][-1:]:
                    self.copy(Variable((setter, name)), stored)

    def read_call(self, call):
        result, (callees, is_other) = self.place(call), self.code.callees(call)
        for function, arguments in callees:
            self.pass_arguments(function, arguments)
            self.return_from(function, result)
        if isinstance(owner := meaning(call.func), ast.ClassDef):
            self.copy(result, Instance(owner))
        self.others.read_reflection(call, result)
        if is_other and not is_call_of(call, "builtins.len", "builtins.print"):
            self.relays.calls.append(call)
            self.others.read(call, result)

    def pass_arguments(self, function, arguments):
        packed = {each.arg for each in [function.node.args.vararg, function.node.args.kwarg] if each}
        for name, value in arguments:
            parameter = self.parameter(function, name)
            self.put(self.items(parameter) if name in packed else parameter, value)
            if takes_self(function) and name == function.parameters[0]:  # As in Center.take(center).
                self.contents[Instance(function.parent.node)].add(parameter)

    def return_from(self, function, result):
        self.copy(result, Result(function))
        if pauses(function):
            self.link(result, Paused(function.node))
