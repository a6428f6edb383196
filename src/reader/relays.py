"""Calls of functions that have been copied or handed on, as in `get = lambda: batch` and `map(stow, batches)`."""
import ast

from .calls import arguments_for, is_unpacking, takes_self
from .constructors import fill
from .containers import KEEPERS, LOOKERS, MERGERS, TAKERS, inputs_of, method_of
from .meanings import is_call_of
from .places import NOTHING, Definition, Instance, Part, Variable, inverse, reachable, spread


class Relays:
    def __init__(self, graph):
        self.graph, self.code = graph, graph.code
        self.calls = []  # Those that may run something other than a function that they name.
        self.factories = []  # Each is a function's place, and where its results go.
        self.done = set()

    def add_call(self, call):
        self.calls.append(call)

    def add_factory(self, factory, target):
        self.factories.append((factory, target))

    def follow(self):
        """Links what the copies so far show. That may copy more functions, so it's repeated."""
        graph, users = self.graph, self.graph.users
        starts = {each: [each] for each in users if self.is_callable(each)}
        copied, wrapped = spread(starts, users), spread(starts, users, inverse(graph.unseen.hidden))
        for call in self.calls:
            for function in wrapped(called := graph.place(call.func)) - {called}:
                self.once(self.call, function, call, function in copied(called))
            for node in inputs_of(call):
                place = graph.place(node)
                for function in copied(place) | ({place} if self.is_callable(place) else NOTHING):
                    self.once(self.hand, function, node, call)
        for factory, target in self.factories:
            for function in wrapped(factory):
                self.once(self.give_results, function, target)

    def once(self, step, *arguments):
        if (step, arguments) not in self.done:
            self.done.add((step, arguments))
            step(*arguments)

    def is_callable(self, place):
        """Whether it's the file's own code, or a container's method."""
        match place:
            case Definition(node, 0):
                return not isinstance(node, ast.GeneratorExp)
            case Instance(_, 0):
                return bool(self.scopes_of(place))
            case Part((_, name), 0):
                return name in KEEPERS | MERGERS | TAKERS
        return False

    def scopes_of(self, function):
        match function:
            case Definition(ast.ClassDef() as owner):
                return self.code.constructors(owner)
            case Definition(node):
                return [self.code.scopes[node]]
            case Instance(owner):
                return self.code.inherited(owner, ["__call__"])
        return []

    def call(self, function, call, is_direct):
        if isinstance(function, Definition) and getattr(function.which, "name", "") == method_of(call):
            return  # It was found by its name.
        self.give_results(function, self.graph.place(call))
        if isinstance(function.which, ast.ClassDef) and not self.code.inherited(function.which, ["__init__"]):
            fill(self.graph, function.which, call)
        if not is_direct or is_unpacking(call) or isinstance(function, Part):
            self.hide_in_parameters(function, call)
            return
        for scope in self.scopes_of(function):
            is_method = isinstance(scope.parent.node, ast.ClassDef)
            for skipped in {0 if function.which is scope.node else 1, int(is_method)}:  # It may be bound, or not.
                self.graph.pass_arguments(scope, arguments_for(scope, call, skipped) or [])

    def hand(self, function, node, call):
        """Outside code may call it with any part of its other inputs, and return its results."""
        graph, result = self.graph, self.graph.place(call)
        if not is_call_of(call, *LOOKERS) and method_of(call) != "sort":
            self.hide_in_parameters(function, call)
            self.give_results(function, result)
            self.give_results(function, graph.items(result))
        elif not is_call_of(call, "builtins.isinstance", "collections.defaultdict"):
            others = [call.func.value] if method_of(call) == "sort" else call.args
            for parameter in self.parameters_of(function):
                for each in (each for each in others if each is not node):
                    graph.copy(parameter, graph.items(graph.place(each)))
            if is_call_of(call, "builtins.map", "builtins.iter"):
                self.give_results(function, graph.items(result))

    def parameters_of(self, function):
        if isinstance(function, Part):
            owner, name = function.which
            if name not in KEEPERS | MERGERS:
                return []
            self.graph.add_filled(owner)
            return [self.graph.items(owner)]
        scopes = self.scopes_of(function)
        return [Variable((each, name)) for each in scopes for name in each.parameters[takes_self(each) :]]

    def hide_in_parameters(self, function, call):
        self.graph.unseen.remove_reader(self.graph.place(call))
        for parameter in self.parameters_of(function):
            self.graph.unseen.expose(self.graph.place(call), parameter)

    def give_results(self, function, target):
        if isinstance(function, Part) and function.which[1] in TAKERS:
            self.graph.copy(target, self.graph.items(function.which[0]))
        elif isinstance(function, Definition) and isinstance(function.which, ast.ClassDef):
            self.graph.copy(target, Instance(function.which))
        for scope in self.scopes_of(function):
            self.graph.return_from(scope, target)

    def keep_receivers(self):
        """After `flush = totals.flush`, a call of `flush` is handed `totals`."""
        called = [self.graph.place(call.func) for call in self.calls]
        for place in reachable(called, self.graph.sources.get):
            if isinstance(place, Part) and place.depth == 0 and place in self.graph.users:
                owner, name = place.which
                if name not in self.code.stored and name not in self.code.methods:
                    self.graph.add_contents(place, [owner])
