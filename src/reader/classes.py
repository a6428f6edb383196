"""Where the file's own classes put an object, and give it back, in methods that nobody calls by name."""
import ast

from .calls import IN_PLACE, is_called_as_written, is_unpacking
from .containers import DICTIONARIES, inputs_of
from .meanings import is_call_of, meaning
from .members import given_by, makes_property
from .places import Attribute, Definition, InheritedBy, Instance, Result
from .scopes import name_bound_by
from .shapes import MAKERS

GIVE_AN_ITEM = ["__getitem__", "__missing__", "__next__", "__anext__"]
GIVE_ITEMS = ["__iter__", "__aiter__", "__reversed__"]
NAMED_TUPLE = "typing.NamedTuple"
CONTAINER_NAMES = {*dir(list), *dir(dict), *dir(set)}

# With one of these, a record's arguments may not go to its fields in order.
FIELD_ORDER_BREAKERS = {"ClassVar", "InitVar", "KW_ONLY", "init", "kw_only"}


def is_record(owner):
    """Whether Python writes it an `__init__` that takes its annotated fields."""
    named = [each.func if isinstance(each, ast.Call) else each for each in owner.decorator_list]
    return "dataclasses.dataclass" in map(meaning, named) or NAMED_TUPLE in map(meaning, owner.bases)


def fields_of(owner):
    return [node for node in owner.body if isinstance(node, ast.AnnAssign) and isinstance(node.target, ast.Name)]


def keeps_order(field):
    words = [getattr(each, part, None) for each in ast.walk(field) for part in ["id", "attr", "arg"]]
    return FIELD_ORDER_BREAKERS.isdisjoint(words)


class Classes:
    def __init__(self, copies):
        self.copies, self.code = copies, copies.code
        self.by_attribute = {}  # The classes that give items, by the names of their methods and what those give from.
        for owner in self.code.classes:
            self.read_class(owner, Instance(owner))

    def read_class(self, owner, instance):
        copies, code = self.copies, self.code
        for base in map(meaning, owner.bases):
            if isinstance(base, ast.ClassDef):
                copies.copy(Instance(base), instance)
        copies.contents[instance].update(Result(each) for each in code.inherited(owner, code.methods))
        copies.contents[instance].update(Attribute(each.target.id) for each in fields_of(owner))
        for method in code.inherited(owner, GIVE_AN_ITEM):
            copies.copy(copies.items(instance), Result(method))
        for method in code.inherited(owner, GIVE_ITEMS):
            copies.share_items(instance, Result(method))
        for method in code.inherited(owner, ["__setitem__"]):
            for name in method.parameters[-1:]:
                copies.copy(copies.parameter(method, name), copies.items(instance))
        copies.unseen.hide(instance, [Result(each) for each in code.inherited(owner, ["__getattr__"])])
        for target, value in (pair for node in code.scopes[owner].nodes for pair in given_by(node)):
            if makes_property(value):
                self.read_property(Attribute(name_bound_by(target)), copies.place(value))

        if givers := code.inherited(owner, GIVE_AN_ITEM + GIVE_ITEMS):
            names = {node.attr for each in givers for node in each.nodes if isinstance(node, ast.Attribute)}
            for name in names.union(each.node.name for each in code.methods_in(owner)) - CONTAINER_NAMES:
                self.by_attribute.setdefault(name, []).append(instance)

    def read_property(self, attribute, maker):
        """What it's assigned goes to the functions that it was made with, or to a descriptor's."""
        self.copies.unseen.hide(maker, [attribute])
        for getter in self.code.methods_named(["__get__"]):
            self.copies.copy(attribute, Result(getter))
        for setter in self.code.methods_named(["__set__"]):
            for name in setter.parameters[-1:]:
                self.copies.copy(self.copies.parameter(setter, name), attribute)

    def read_use(self, owner, name):
        """What has a class's method may be one of its instances, and so give its items."""
        for instance in self.by_attribute.get(name, []) if not isinstance(owner, Instance) else []:
            self.copies.share_items(owner, instance)

    def entered_by(self, manager):
        """What the file's `__enter__`s may give, apart from the manager itself."""
        methods = self.code.methods_of(manager, ["__enter__", "__aenter__"])
        given = [node.value for each in methods for node in each.nodes if isinstance(node, ast.Return) and node.value]
        is_file = is_call_of(manager, "builtins.open")
        return [each for each in given if not is_file and each not in self.code.selves]

    def read_sum(self, node):
        for method in self.code.methods_of(node.target, IN_PLACE):
            for name in method.parameters[1:]:
                self.copies.put(self.copies.parameter(method, name), node.value)

    def read_call(self, call):
        """For one that may run code outside the file. Returns whether it's sure to do no more than this finds."""
        if isinstance(owner := meaning(call.func), ast.ClassDef):
            self.fill(owner, call)
            self.copies.contents[self.copies.place(call)].update(map(self.copies.place, inputs_of(call)))
            return self.is_made_in_sight(owner)
        match call.func:
            case ast.Attribute(value=maker, attr="__init__") if maker in self.code.selves:
                self.fill(self.code.selves[maker], call)
            case ast.Attribute(attr="__new__") if call.args and call.args[0] in self.code.selves:
                self.copies.copy(self.copies.place(call), self.copies.place(call.args[0]))
                return True
            case ast.Attribute(value=maker, attr="__class__") | ast.Call(ast.Name("type"), [maker]) | maker:
                family = self.code.family(self.code.selves[maker]) if maker in self.code.selves else set()
                for owner in family.intersection(self.code.classes):  # It may be cls(…) or type(self)(…).
                    self.copies.relays.call(Definition(owner), call, is_direct=True)
        return False

    def is_made_in_sight(self, owner):
        """Whether nothing but the file, `dataclass` and Python's containers have a hand in making one."""
        classes = self.code.lineage(owner).intersection(self.code.classes)
        is_decorated = any(len(each.decorator_list) > is_record(each) or each.keywords for each in classes)
        is_wrapped = not all(map(is_called_as_written, self.code.constructors(owner)))
        return self.code.outside_bases(owner) <= {*MAKERS, NAMED_TUPLE} and not is_decorated and not is_wrapped

    def fill(self, owner, call):
        """As a constructor that isn't in the file may."""
        copies, instance, bases = self.copies, Instance(owner), self.code.outside_bases(owner)
        self.fill_fields(owner, call)
        if NAMED_TUPLE in bases:
            for each in inputs_of(call):
                copies.put(copies.items(instance), each)
        elif bases:
            copies.merge_inputs(instance, call, takes_pairs=not bases.isdisjoint(DICTIONARIES))
        if not bases <= {*MAKERS, NAMED_TUPLE}:
            self.fill_inherited(owner, call)

    def fill_inherited(self, owner, call):
        """An outside base may keep its arguments in any attribute that the file doesn't assign."""
        copies, host = self.copies, InheritedBy(owner)
        copies.unseen.hide(host, list(map(copies.place, inputs_of(call))))
        for each in call.args:
            copies.put(copies.items(Attribute("args")), each)  # It may be an exception.
        nodes = [node for method in self.code.methods_in(owner) for node in method.nodes]
        for node in (node for node in nodes if isinstance(node, ast.Attribute) and node.value in self.code.selves):
            if node.attr not in self.code.stored and node.attr not in self.code.methods:
                copies.unseen.expose(host, copies.place(node))

    def fill_fields(self, owner, call):
        records = [each for each in self.code.lineage(owner) if isinstance(each, ast.ClassDef) and is_record(each)]
        fields = [node for each in records for node in fields_of(each)]
        is_in_order = len(records) == 1 and not is_unpacking(call) and all(map(keeps_order, fields))
        given = [(fields[at : at + 1] if is_in_order else fields, value) for at, value in enumerate(call.args)]
        for each in call.keywords:
            named = [field for field in fields if field.target.id == each.arg]
            given.append((named, each.value) if each.arg else (fields, ast.Starred(each.value, ast.Load())))
        for targets, value in given:
            for field in targets:
                self.copies.put(self.copies.place(field.target), value)
