"""Where the file's own classes put an object, and give it back, in methods that nobody calls by name."""
import ast

from .calls import IN_PLACE
from .constructors import fields_of
from .meanings import is_call_of, meaning
from .members import given_by, makes_property
from .places import Attribute, Instance, Result, Variable
from .scopes import name_bound_by

GIVE_AN_ITEM = ["__getitem__", "__missing__", "__next__", "__anext__"]
GIVE_ITEMS = ["__iter__", "__aiter__", "__reversed__"]
CONTAINER_NAMES = {*dir(list), *dir(dict), *dir(set)}


class Classes:
    def __init__(self, graph):
        self.graph, self.code = graph, graph.code
        self.by_attribute = {}  # The classes that give items, by the names of their methods and what those give from.

    def read_class(self, owner):
        graph, code, instance = self.graph, self.code, Instance(owner)
        for base in map(meaning, owner.bases):
            if isinstance(base, ast.ClassDef):
                graph.copy(Instance(base), instance)
        graph.add_contents(instance, [Result(each) for each in code.inherited(owner, code.methods)])
        graph.add_contents(instance, [Attribute(each.target.id) for each in fields_of(owner)])
        for method in code.inherited(owner, GIVE_AN_ITEM):
            graph.copy(graph.items(instance), Result(method))
        for method in code.inherited(owner, GIVE_ITEMS):
            graph.share_items(instance, Result(method))
        for method in code.inherited(owner, ["__setitem__"]):
            for name in method.parameters[-1:]:
                graph.copy(Variable((method, name)), graph.items(instance))
        graph.unseen.hide(instance, [Result(each) for each in code.inherited(owner, ["__getattr__"])])
        for target, value in (pair for node in code.scopes[owner].nodes for pair in given_by(node)):
            if makes_property(value):
                self.read_property(Attribute(name_bound_by(target)), graph.place(value))

        if givers := code.inherited(owner, GIVE_AN_ITEM + GIVE_ITEMS):
            names = {node.attr for each in givers for node in each.nodes if isinstance(node, ast.Attribute)}
            for name in names.union(each.node.name for each in code.methods_in(owner)) - CONTAINER_NAMES:
                self.by_attribute.setdefault(name, []).append(instance)

    def read_property(self, attribute, maker):
        """What it's assigned goes to the functions that it was made with, or to a descriptor's."""
        self.graph.unseen.hide(maker, [attribute])
        for getter in self.code.methods_named(["__get__"]):
            self.graph.copy(attribute, Result(getter))
        for setter in self.code.methods_named(["__set__"]):
            for name in setter.parameters[-1:]:
                self.graph.copy(Variable((setter, name)), attribute)

    def read_use(self, owner, name):
        """What has a class's method may be one of its instances, and so give its items."""
        for instance in self.by_attribute.get(name, []) if not isinstance(owner, Instance) else []:
            self.graph.share_items(owner, instance)

    def entered_by(self, manager):
        """What the file's `__enter__`s may give, apart from the manager itself."""
        methods = self.code.methods_of(manager, ["__enter__", "__aenter__"])
        given = [node.value for each in methods for node in each.nodes if isinstance(node, ast.Return) and node.value]
        is_file = is_call_of(manager, "builtins.open")
        return [each for each in given if not is_file and each not in self.code.selves]

    def read_sum(self, node):
        for method in self.code.methods_of(node.target, IN_PLACE):
            for name in method.parameters[1:]:
                self.graph.put(Variable((method, name)), node.value)
