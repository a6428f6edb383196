"""Where an object goes when it's handed to a class of the file's whose `__init__` isn't in the file."""
import ast

from .calls import is_called_as_written, is_unpacking
from .containers import DICTIONARIES, inputs_of
from .meanings import meaning
from .places import Attribute, InheritedBy, Instance
from .shapes import MAKERS

NAMED_TUPLE = "typing.NamedTuple"

# With one of these, a record's arguments may not go to its fields in order.
FIELD_ORDER_BREAKERS = {"ClassVar", "InitVar", "KW_ONLY", "init", "kw_only"}


def is_record(owner):
    """Whether Python writes it an `__init__` that takes its annotated fields."""
    named = [each.func if isinstance(each, ast.Call) else each for each in owner.decorator_list]
    return "dataclasses.dataclass" in map(meaning, named) or NAMED_TUPLE in map(meaning, owner.bases)


def fields_of(owner):
    return [node for node in owner.body if isinstance(node, ast.AnnAssign) and isinstance(node.target, ast.Name)]


def keeps_order(field):
    words = [getattr(each, part, None) for each in ast.walk(field) for part in ["id", "attr", "arg"]]
    return FIELD_ORDER_BREAKERS.isdisjoint(words)


def is_made_in_sight(owner, code):
    """Whether nothing but the file, `dataclass` and Python's containers have a hand in making one."""
    classes = code.lineage(owner).intersection(code.classes)
    is_decorated = any(len(each.decorator_list) > is_record(each) or each.keywords for each in classes)
    is_wrapped = not all(map(is_called_as_written, code.constructors(owner)))
    return code.outside_bases(owner) <= {*MAKERS, NAMED_TUPLE} and not is_decorated and not is_wrapped


def fill(graph, owner, call):
    """As a constructor that isn't in the file may."""
    instance, bases = Instance(owner), graph.code.outside_bases(owner)
    fill_fields(graph, owner, call)
    if NAMED_TUPLE in bases:
        for each in inputs_of(call):
            graph.put(graph.items(instance), each)
    elif bases:
        graph.merge_inputs(instance, call, takes_pairs=not bases.isdisjoint(DICTIONARIES))
    if not bases <= {*MAKERS, NAMED_TUPLE}:
        fill_inherited(graph, owner, call)


def fill_inherited(graph, owner, call):
    """An outside base may keep its arguments in any attribute that the file doesn't assign."""
    host = InheritedBy(owner)
    graph.unseen.hide(host, list(map(graph.place, inputs_of(call))))
    for each in call.args:
        graph.put(graph.items(Attribute("args")), each)  # It may be an exception.
    nodes = [node for method in graph.code.methods_in(owner) for node in method.nodes]
    for node in (node for node in nodes if isinstance(node, ast.Attribute) and node.value in graph.code.selves):
        if node.attr not in graph.code.stored and node.attr not in graph.code.methods:
            graph.unseen.expose(host, graph.place(node))


def fill_fields(graph, owner, call):
    records = [each for each in graph.code.lineage(owner) if isinstance(each, ast.ClassDef) and is_record(each)]
    fields = [node for each in records for node in fields_of(each)]
    is_in_order = len(records) == 1 and not is_unpacking(call) and all(map(keeps_order, fields))
    given = [(fields[at : at + 1] if is_in_order else fields, value) for at, value in enumerate(call.args)]
    for each in call.keywords:
        named = [field for field in fields if field.target.id == each.arg]
        given.append((named, each.value) if each.arg else (fields, ast.Starred(each.value, ast.Load())))
    for targets, value in given:
        for field in targets:
            graph.put(graph.place(field.target), value)
