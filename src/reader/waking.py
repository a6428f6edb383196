"""The file's own code that a node may run without naming it, as `pile += feed` runs a generator."""
import ast
from collections import defaultdict

from .calls import CONSTRUCTORS, READERS, TO_ITEMS, TO_NEXT, is_called_as_written, is_reader
from .containers import method_of
from .meanings import is_call_of, meaning
from .members import DESCRIPTOR_HOOKS, HOOKS, properties_made_in
from .places import Attribute, Definition, Instance, Paused, Result, inverse, spread
from .scopes import FUNCTIONS
from .shapes import MAKERS, is_slice

# These do their work as they're asked for items.
LAZY = [f"builtins.{name}" for name in "enumerate filter iter reversed zip".split()]

TO_CONTENTS = [*TO_ITEMS, *TO_NEXT, "keys", "__missing__"]


def is_function(place):
    return isinstance(place, Definition) and not isinstance(place.which, ast.GeneratorExp)


class Waking:
    def __init__(self, code, copies, nodes):
        self.code, self.copies = code, copies
        self.read_targets = {node.target for node in nodes if isinstance(node, ast.AugAssign)}
        self.made_properties = {name for scope in code.scopes.values() for name in properties_made_in(scope)}
        self.borrowers = {Instance(each) for each in code.classes if code.outside_bases(each) - {*MAKERS}}
        self.sleepers = self.find_sleepers(self.wrappers_among(nodes))

    def find_sleepers(self, wrappers):
        """Returns what gives the functions, generators and iterable instances that a place may be or wrap."""
        users = self.copies.users
        code = [each for each in users if isinstance(each, (Definition, Paused)) and each.depth == 0]
        iterables = [Instance(each) for each in self.code.classes if self.code.inherited(each, TO_CONTENTS)]
        starts = defaultdict(set, {each: {each} for each in code + iterables if not is_function(each)})

        # A function only goes on inside what wraps it, and not into the other things that were handed over with it.
        copied = spread({each: [each] for each in code if is_function(each)}, users)
        for place, results in wrappers.items():
            for result in results if copied(place) else ():
                starts[result] |= copied(place)
        wrapped = spread(starts, users, wrappers, inverse(self.copies.guesses))
        return lambda place: copied(place) | wrapped(place)

    def wrappers_among(self, nodes):
        """The iterators, defaultdicts and outside objects that each place is handed to."""
        copies, wrappers = self.copies, defaultdict(set)
        for result in copies.outside:
            for each in copies.hidden.get(result, ()):
                wrappers[each].add(result)
        for node in nodes:
            if is_call_of(node, *LAZY, "collections.defaultdict"):
                for each in node.args:
                    wrappers[copies.place(each)].add(copies.place(node))
            elif isinstance(node, ast.Call) and node.args:
                for made in self.defaultdicts_set_up_by(node):
                    wrappers[copies.place(node.args[0])].add(made)
            elif isinstance(node, ast.keyword) and node.arg in READERS:
                wrappers[copies.place(node.value)].add(Attribute(node.arg))
            elif isinstance(node, ast.Attribute) and node.attr == "default_factory":
                wrappers[Attribute(node.attr)] |= copies.may_be(copies.place(node.value))
        for owner in self.code.classes:
            for method in self.code.inherited(owner, TO_ITEMS):
                wrappers[Result(method)].add(Instance(owner))
        return wrappers

    def defaultdicts_set_up_by(self, call):
        """The instances of the file's own subclasses."""
        owner = self.code.selves.get(call.func.value) if method_of(call) == "__init__" else meaning(call.func)
        is_one = isinstance(owner, ast.ClassDef) and "collections.defaultdict" in self.code.lineage(owner)
        return self.copies.may_be(Instance(owner)) if is_one else ()

    def running(self, place):
        """The deed of running some code. Handing it over is more, as that gives its results away."""
        return self.code.scopes[place.which] if isinstance(place.which, (*FUNCTIONS, ast.Lambda)) else place

    def going_through(self, place):
        found = self.sleepers(place)
        classes = [each.which for each in found if isinstance(each, Instance)]
        methods = [method for owner in classes for method in self.code.inherited(owner, TO_CONTENTS)]
        return methods + [self.running(each) for each in found if not isinstance(each, Instance)]

    def functions_in(self, node):
        return [self.running(each) for each in self.sleepers(self.copies.place(node)) if is_function(each)]

    def woken_by(self, node):
        place = self.copies.place
        match node:
            case ast.AugAssign() if self.copies.lists.may_add_items(node):
                return self.going_through(place(node.value))
            case ast.Subscript(ctx=ast.Store()) if is_slice(node):
                return self.going_through(place(node))
            case ast.Subscript() if isinstance(node.ctx, ast.Load) or node in self.read_targets:
                return self.functions_in(node.value)
            case ast.keyword(arg=None):
                return self.going_through(place(node.value))
            case ast.Dict():
                unpacked = [value for key, value in zip(node.keys, node.values) if key is None]
                return [deed for each in unpacked for deed in self.going_through(place(each))]
            case ast.Call(func=ast.Attribute(value=receiver, attr=name)) if is_reader(node):
                stored = [each for each in self.functions_in(node.func) if each not in self.code.methods_named([name])]
                return stored + self.run_by_inherited(receiver, name)
            case ast.MatchMapping() | ast.MatchSequence():
                return self.code.methods_named([*TO_CONTENTS, "get"])
            case ast.MatchClass() if node.patterns or node.kwd_attrs:
                return self.run_by_pattern(node)
        return []

    def run_by_inherited(self, receiver, name):
        """An outside class's `get` may call any method of the file's subclass. A Mapping's only looks things up."""
        code, found = self.code, []
        for instance in self.borrowers and self.borrowers & self.copies.may_be(self.copies.place(receiver)):
            if not code.inherited(owner := instance.which, [name]):
                bases = code.outside_bases(owner)
                is_collection = all(str(each).startswith(("collections.", "typing.")) for each in bases)
                found += code.inherited(owner, TO_CONTENTS if is_collection else code.methods.keys() - {*CONSTRUCTORS})
        return found

    def run_by_pattern(self, pattern):
        """It reads the attributes that it names, and by position it may read any."""
        code = self.code
        names = {*code.methods, *self.made_properties} if pattern.patterns else set(pattern.kwd_attrs)
        made = [Attribute(each) for each in names & self.made_properties]
        hooks = code.methods_named(HOOKS[False] | DESCRIPTOR_HOOKS if made else HOOKS[False])
        return [*made, *hooks, *(each for each in code.methods_named(names) if not is_called_as_written(each))]
