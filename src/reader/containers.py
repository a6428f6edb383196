"""What Python's own functions and containers do with the objects that they're handed."""
import ast

from .meanings import is_call_of, meaning
from .shapes import MAKERS


def builtins(names):
    return [f"builtins.{name}" for name in names.split()]


# None of these changes what it's handed. They're grouped by what their results hold.
SCALARS = builtins("abs all any bool bytes divmod float format hasattr hash id int isinstance range repr round")
SCALARS += builtins("str type")
COPIERS = [name for name in MAKERS if name not in SCALARS] + builtins("filter iter reversed sum")
COPIERS += ["copy.copy", "copy.deepcopy"]
PAIRERS = builtins("enumerate zip")
PICKERS = builtins("max min")
LOOKERS = [*SCALARS, *COPIERS, *PAIRERS, *PICKERS, *builtins("dict.fromkeys map")]

# These may be made from pairs.
DICTIONARIES = ["builtins.dict", "collections.OrderedDict", "collections.defaultdict"]

# Methods.
TAKERS = {"get", "get_nowait", "pop", "popleft", "setdefault", "__getitem__", "__next__"}
KEEPERS = {"append", "appendleft", "add", "insert", "put", "put_nowait", "setdefault", "__setitem__"}
MERGERS = {"extend", "extendleft", "update", "__iadd__"}
APPENDERS = {"append", "appendleft", "extend", "extendleft", "insert"}
VIEWS = {"items", "keys", "values"}
KEY_SETTERS = {"pop", "setdefault", "__setitem__", "__delitem__"}
ANY_KEY_SETTERS = {"clear", "popitem", "subtract", "update"}
SETTERS = KEY_SETTERS | ANY_KEY_SETTERS
RESUMERS = {"__next__", "__anext__", "send", "asend", "throw", "close"}


def method_of(call):
    return call.func.attr if isinstance(call.func, ast.Attribute) else None


def is_constructor(call):
    """Whether it has a class's name, or is one of Python's own that keep their arguments as attributes."""
    name = method_of(call) or getattr(call.func, "id", "")
    return name[:1].isupper() or name == "_replace" or is_call_of(call, "dataclasses.replace", "functools.partial")


def as_bound(call):
    """`list.append(rows, x)` is `rows.append(x)`."""
    if method_of(call) and meaning(call.func.value) in MAKERS and call.args:
        return ast.Call(ast.Attribute(call.args[0], call.func.attr, ast.Load()), call.args[1:], call.keywords)
    return call


def filled_by(node):
    """The part that it may put something in."""
    match node:
        case ast.Call() if method_of(node) in KEEPERS | MERGERS:
            return as_bound(node).func.value
        case ast.Subscript(ctx=ast.Store()):
            return node.value
    return None


def keys_given_by(node):
    """Each key that it puts in a dictionary, with that dictionary."""
    match node:
        case ast.Dict():
            return [(key, node) for key in node.keys if key]
        case ast.DictComp():
            return [(node.key, node)]
        case ast.Subscript(ctx=ast.Store()):
            return [(node.slice, node.value)]
        case ast.Call(args=[key, *_]) if method_of(node) == "setdefault":
            return [(key, node.func.value)]
    return []


def inputs_of(call):
    return [*call.args, *(each.value for each in call.keywords)]
