"""Which variable a name is, and which of the file's functions a call or an attribute may run."""
import ast
from collections import defaultdict
from functools import cache
from typing import NamedTuple

from .exceptions import ancestors
from .meanings import builtin, is_call_of, meaning, meanings
from .members import is_changed
from .scopes import FUNCTIONS, Scope, bound_names, name_bound_by, walk
from .sharing import pauses_among

CONSTRUCTORS = ["__new__", "__init__", "__post_init__"]
IN_PLACE = [f"__i{name}__" for name in "add sub mul truediv floordiv mod pow and or xor lshift rshift".split()]
TO_ITEMS = ["__iter__", "__aiter__", "__reversed__", "__contains__", "__getitem__", "__len__"]
TO_NEXT = ["__next__", "__anext__"]
READERS = {"get", "items", "keys", "values"}
EMPTY_BASES = {"builtins.object", "abc.ABC"}

# A function with one of these decorators is still called as it's written.
TRANSPARENT = {"builtins.staticmethod", "builtins.classmethod", "abc.abstractmethod", "typing.override", "typing.final"}
TRANSPARENT |= {"functools.cache", "functools.lru_cache", "contextlib.contextmanager", "contextlib.asynccontextmanager"}

GETTERS = {"builtins.property", "functools.cached_property", "getter"}
ACCESSORS = {"setter": ast.Store, "deleter": ast.Del}


class Callee(NamedTuple):
    function: Scope
    arguments: list  # Each is a parameter's name and a node.


def decorators(function):
    """What each one means. That of `@total.setter` is "setter"."""
    named = [each.func if isinstance(each, ast.Call) else each for each in function.node.decorator_list]
    return {meaning(each) or getattr(each, "attr", None) for each in named}


def is_wrapped(function):
    """Whether a decorator that we know nothing about was handed it, and stands in for it."""
    return bool(decorators(function) - TRANSPARENT - GETTERS - set(ACCESSORS))


def is_called_as_written(function):
    return decorators(function) <= TRANSPARENT


def is_imported(node):
    """Whether it's a builtin, a constant, an import or an attribute of one."""
    while isinstance(node, ast.Attribute):
        node = node.value
    origin = meaning(node)
    is_import = isinstance(origin, str) and not origin.startswith("builtins.")
    return is_import or builtin(origin) is not None or isinstance(node, ast.Constant)


def is_reader(call):
    """These are taken to change no field."""
    is_method = isinstance(call.func, ast.Attribute) and call.func.attr in READERS
    return is_method or is_call_of(call, "builtins.print", "builtins.len")


def is_unpacking(call):
    return any(isinstance(each, ast.Starred) for each in call.args) or any(each.arg is None for each in call.keywords)


def arguments_for(function, call, skipped):
    """Pairs the call's arguments with the parameters after the first `skipped`, or returns None if they don't fit."""
    args, values = function.node.args, [*call.args, *(each.value for each in call.keywords)]
    if is_unpacking(call):
        values += [ast.Starred(each.value, ast.Load()) for each in call.keywords if each.arg is None]
        return [(name, value) for name in function.parameters[skipped:] for value in values]
    positional = [each.arg for each in [*args.posonlyargs, *args.args]]
    rest, more = args.vararg and args.vararg.arg, args.kwarg and args.kwarg.arg
    pairs = list(zip(positional[skipped:] + [rest] * len(call.args), call.args))
    pairs += [(each.arg if each.arg in function.parameters else more, each.value) for each in call.keywords]
    given, required = {name for name, _ in pairs}, positional[skipped : len(positional) - len(args.defaults)]
    return pairs if None not in given and given.issuperset(required) else None


def takes_self(scope):
    """Whether it's a method whose first parameter is an instance, or the class itself."""
    is_method = isinstance(scope.node, FUNCTIONS) and isinstance(scope.parent.node, ast.ClassDef)
    return is_method and bool(scope.parameters) and "builtins.staticmethod" not in decorators(scope)


def selves_in(method):
    """Each `self` and `super()`."""
    name = method.parameters[0]
    users = [scope for scope in method.with_descendants() if scope.owner_of(name) is method]
    is_rebound = any(name in bound_names(scope.body) for scope in users)

    def is_self(node):
        return isinstance(node, ast.Name) and node.id == name and not is_rebound

    return [node for scope in users for node in scope.nodes if is_self(node) or is_call_of(node, "builtins.super")]


def variables_in(scope):
    """For each node that reads or binds a name. A comprehension's own variables go with the scope that it's in."""
    own_nodes, nodes = set(scope.nodes), list(walk(scope.body))
    targets = [each for node in nodes if isinstance(node, ast.comprehension) for each in ast.walk(node.target)]
    names = {node: node.id if isinstance(node, ast.Name) else name_bound_by(node) for node in nodes + targets}
    return {node: (scope.owner_of(name) if node in own_nodes else scope, name) for node, name in names.items() if name}


def attributes_given_in(scope):
    """What a class's body binds, apart from its methods."""
    nodes = scope.nodes if isinstance(scope.node, ast.ClassDef) else []
    return [name for node in nodes if not isinstance(node, FUNCTIONS) and (name := name_bound_by(node))]


class Code:
    """An index of the whole file, for the passes that look from one function into another."""

    def __init__(self, top):
        self.scopes = {scope.node: scope for scope in top.with_descendants()}
        self.nodes = [node for scope in self.scopes.values() for node in scope.nodes]
        self.classes = [node for node in self.scopes if isinstance(node, ast.ClassDef)]
        self.pauses = pauses_among(self.nodes)
        self.variables = {}  # For each node that has a name, the Scope that owns it and the name.
        self.selves = {}  # For each `self` and `super()`, its class.
        self.methods = defaultdict(list)  # By their names.
        for scope in self.scopes.values():
            self.variables |= variables_in(scope)
        for owner in self.classes:
            for method in self.methods_in(owner):
                self.methods[method.node.name].append(method)
                if takes_self(method):
                    self.selves |= dict.fromkeys(selves_in(method), owner)

        # The names of the attributes that the file gives values to, other than by a def.
        self.stored = {node.attr for node in self.nodes if isinstance(node, ast.Attribute) and is_changed(node)}
        self.stored |= {name for scope in self.scopes.values() for name in attributes_given_in(scope)}
        self.lineage, self.family = cache(self.lineage), cache(self.family)

    def node_for(self, name, scope):
        """A node that reads the name. If there's none, as for a parameter that's never used, it makes one up."""
        if found := next((each for each in scope.nodes if isinstance(each, ast.Name) and each.id == name), None):
            return found
        self.variables[node := ast.Name(name)] = (scope.owner_of(name), name)
        if takes_self(scope) and name == scope.parameters[0]:
            self.selves[node] = scope.parent.node
        return node

    def methods_in(self, owner):
        return [scope for scope in self.scopes[owner].inner if isinstance(scope.node, FUNCTIONS)]

    def lineage(self, owner):
        """The class, and what its bases mean. One that's unknown may be any class."""
        found = {owner}.union(*(ancestors(base, meanings) for base in owner.bases))
        bases = [base for each in found if isinstance(each, ast.ClassDef) for base in each.bases]
        is_unknown = any(None in meanings(base) and not is_imported(getattr(base, "value", base)) for base in bases)
        return found | {None, *self.classes} if is_unknown else found

    def outside_bases(self, owner):
        return self.lineage(owner) - EMPTY_BASES - set(self.classes)

    def family(self, owner):
        """The classes whose methods one of its instances may have."""
        return set().union(*(self.lineage(each) for each in self.classes if owner in self.lineage(each)))

    def methods_named(self, names):
        return [method for name in names for method in self.methods.get(name, [])]

    def methods_of(self, receiver, names):
        found = self.methods_named(names)
        if not found or is_imported(receiver):
            return []
        if owner := self.selves.get(receiver):
            owners = self.family(owner) - {owner} if is_call_of(receiver, "builtins.super") else self.family(owner)
        elif isinstance(owner := meaning(receiver), ast.ClassDef):
            owners = self.lineage(owner)
        else:
            return found
        return [each for each in found if each.parent.node in owners]

    def inherited(self, owner, names):
        return [each for each in self.methods_named(names) if each.parent.node in self.lineage(owner)]

    def constructors(self, owner):
        return self.inherited(owner, CONSTRUCTORS)

    def accessors(self, node):
        """The properties that an attribute may run. A += reads it before it sets it."""
        def fits(method):
            return all(isinstance(node.ctx, ACCESSORS[kind]) for kind in decorators(method) & set(ACCESSORS))

        methods = self.methods_of(node.value, [node.attr])
        return [each for each in methods if not is_called_as_written(each) and fits(each)]

    def callees(self, call):
        """The file's functions that it may run, and whether it may run other code."""
        if isinstance(call.func, ast.Attribute):
            return self.method_callees(call)
        if is_call_of(call, "builtins.super"):
            return [], False
        found, is_other = [], False
        for origin in meanings(call.func):
            if isinstance(origin, ast.ClassDef):
                functions, skipped = self.constructors(origin), 1
                is_other |= not any(each.node.name == "__init__" for each in functions)
            else:
                functions, skipped = [self.scopes[origin]] if isinstance(origin, FUNCTIONS) else [], 0
                is_other |= not functions
            found += [Callee(each, arguments_for(each, call, skipped) or []) for each in functions]
        return found, is_other or not all(is_called_as_written(each.function) for each in found)

    def method_callees(self, call):
        receiver, found = call.func.value, []
        for method in self.methods_of(receiver, [call.func.attr]):
            kinds = decorators(method)
            is_on_class = isinstance(meaning(receiver), ast.ClassDef) and "builtins.classmethod" not in kinds
            skipped = 0 if is_on_class or "builtins.staticmethod" in kinds else 1
            if (arguments := arguments_for(method, call, skipped)) is not None:
                found.append(Callee(method, arguments))
        if not found and is_call_of(receiver, "builtins.super") and receiver in self.selves:
            return [], bool(self.outside_bases(self.selves[receiver]))
        return found, not found or not all(is_called_as_written(each.function) for each in found)
