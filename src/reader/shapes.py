"""What an expression's own text shows it to be: a list, a string or the like. No name is followed here.

`shape_of` says what it's sure to be, and the table has each question that's asked about that. The functions that
start with `may_` look at all that it could be instead, for callers that mustn't mistake it for a number.
"""
import ast
from typing import NamedTuple

from .meanings import meaning, meanings


class Shape(NamedTuple):
    is_object: bool  # It's no number, so a name that's given it is no counter.
    is_text: bool  # It's a string or bytes, which a heading may be.
    is_quoted: bool  # It's a string in quotes. A `+=` on a name that's given one is taken to build up text.
    is_new: bool  # It's made there and then, so no other name holds it yet.
    is_collection: bool  # A `+=` with it on the right is taken to extend a list.
    is_fixed: bool  # It can't change size.


X, _ = True, False

# The columns differ on purpose. No rule needs the five rows for text to, but an odd script can tell them apart, as by
# `rows += bytes(n)`, so making them alike would change its report.
#                  object, text, quoted, new, collection, fixed
LIST = Shape(        X,     _,     _,     X,      X,        _)  # Also a set, a dictionary, a deque and the like.
TUPLE = Shape(       X,     _,     _,     X,      X,        X)  # Also a frozenset.
STRING = Shape(      X,     X,     X,     _,      _,        X)
F_STRING = Shape(    X,     X,     X,     X,      _,        X)
STR_CALL = Shape(    X,     X,     _,     X,      _,        X)
BYTES = Shape(       X,     X,     _,     _,      _,        X)
BYTES_CALL = Shape(  X,     X,     _,     X,      X,        X)
OTHER_FIXED = Shape( _,     _,     _,     _,      _,        X)  # A number, None or a range.
UNKNOWN = Shape(     _,     _,     _,     _,      _,        _)

OF_CONSTANTS = {str: STRING, bytes: BYTES}

OF_DISPLAYS = dict.fromkeys([ast.List, ast.Set, ast.Dict, ast.ListComp, ast.SetComp, ast.DictComp], LIST)
OF_DISPLAYS |= {ast.Tuple: TUPLE, ast.JoinedStr: F_STRING}

OF_CALLS = {f"builtins.{name}": LIST for name in "list set dict bytearray sorted".split()}
OF_CALLS |= {f"collections.{name}": LIST for name in "Counter deque defaultdict OrderedDict".split()}
OF_CALLS |= {"builtins.tuple": TUPLE, "builtins.frozenset": TUPLE}
OF_CALLS |= {"builtins.str": STR_CALL, "builtins.bytes": BYTES_CALL}
OF_CALLS |= dict.fromkeys(["builtins.range", "typing.FrozenSet", "typing.Tuple"], OTHER_FIXED)

DISPLAYS = tuple(OF_DISPLAYS)
MAKERS = [name for name, shape in OF_CALLS.items() if shape.is_object]

# What an annotation may name.
OBJECT_TYPES = {*MAKERS, "collections.abc.Sequence"}
OBJECT_TYPES |= {f"typing.{name}" for name in "List Tuple Set FrozenSet Dict Counter Deque Sequence".split()}
TEXT_TYPES = {name for name, shape in OF_CALLS.items() if shape.is_text}
FIXED_TYPES = {name for name, shape in OF_CALLS.items() if shape.is_fixed}
LIST_TYPES = (OBJECT_TYPES | {"typing.MutableSequence", "collections.abc.MutableSequence"}) - FIXED_TYPES


def shape_of(node):
    match node:
        case ast.Constant():
            return OF_CONSTANTS.get(type(node.value), OTHER_FIXED)
        case ast.Call():
            return OF_CALLS.get(meaning(node.func), UNKNOWN)
        case ast.BinOp(left=ast.List(), op=ast.Mult()):
            return LIST
    return OF_DISPLAYS.get(type(node), UNKNOWN)


def is_slice(node):
    return isinstance(node, ast.Subscript) and isinstance(node.slice, ast.Slice)


def terms_of(node):
    """What's between its binary operators. A long sum is flattened, so that it's not as deep as it's long."""
    while isinstance(node, ast.BinOp):
        yield from terms_of(node.right)
        node = node.left
    yield node


def may_be_object_term(node):
    """Whether it may be one by itself, with no operator. `list(rows)` may, even where `list` can mean more."""
    if isinstance(node, ast.Call):
        return not meanings(node.func).isdisjoint(MAKERS)
    return not isinstance(node, ast.BinOp) and shape_of(node).is_object


def may_make_object(node):
    """Whether it may be an object, a slice, or computed from one as `n * [0]` and `name or ""` are."""
    match node:
        case ast.BinOp():
            return any(map(may_make_object, terms_of(node)))
        case ast.BoolOp():
            return any(map(may_make_object, node.values))
        case ast.IfExp():
            return may_make_object(node.body) or may_make_object(node.orelse)
    return is_slice(node) or may_be_object_term(node)


def may_make_text(node):
    """Whether it's text, or computed from some as `"%d" % n` is."""
    return any(shape_of(each).is_text for each in terms_of(node))


def object_types_in(annotation):
    nodes = ast.walk(annotation) if annotation else []
    return {each for node in nodes for each in meanings(node) if each in OBJECT_TYPES}


def is_object_type(annotation):
    """Whether it allows a list, a string or the like."""
    return bool(object_types_in(annotation))


def is_text_type(annotation):
    """Whether it allows text, and no other object."""
    types = object_types_in(annotation)
    return bool(types) and types <= TEXT_TYPES
