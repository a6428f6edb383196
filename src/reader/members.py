"""Attributes and literal string keys, and which of them the file shows to be counters."""
import ast
from typing import NamedTuple

from .exceptions import ancestors
from .meanings import is_call_of, meaning, meanings
from .scopes import FUNCTIONS, name_bound_by

# A class with one of these doesn't simply store its attributes, or its keys.
HOOKS = {
    False: {"__getattr__", "__getattribute__", "__setattr__", "__delattr__"},
    True: {"__getitem__", "__missing__", "__setitem__", "__delitem__"},
}
DESCRIPTOR_HOOKS = {"__get__", "__set__", "__delete__"}


class Member(NamedTuple):
    is_key: bool
    name: str | None  # None stands for any, as in `totals[kind]`.

    def covers(self, other):
        return self.is_key == other.is_key and self.name in (None, other.name)


class Field(NamedTuple):
    holder: str
    member: Member

    def text(self):
        if not self.member.is_key:
            return f"{self.holder}.{self.member.name}"
        escaped = "".join('\\"' if char == '"' else repr(char)[1:-1] for char in self.member.name)
        return f'{self.holder}["{escaped}"]'


def member_of(node):
    """Returns None for anything else, including a slice or an item such as `rows[0]`."""
    match node:
        case ast.Attribute():
            return Member(False, node.attr)
        case ast.Subscript(slice=ast.Constant(value=str(name))):
            return Member(True, name)
        case ast.Subscript() if not isinstance(node.slice, (ast.Constant, ast.Slice, ast.Tuple)):
            return Member(True, None)
    return None


def field_of(node):
    member = member_of(node)
    is_field = member and member.name is not None and isinstance(node.value, ast.Name)
    return Field(node.value.id, member) if is_field else None


def is_changed(node):
    return isinstance(getattr(node, "ctx", None), (ast.Store, ast.Del))


def entries_of(node):
    """The member and the value of each entry of `{"a": 0}` or `dict(a=0)`. That of a `**` may be any."""
    match node:
        case ast.Dict():
            keys = [member_of(ast.Subscript(node, key)) for key in node.keys]
            return list(zip(keys, node.values))
        case ast.Call() if is_call_of(node, "builtins.dict"):
            return [(Member(True, each.arg), each.value) for each in node.keywords]
    return []


def settled_entries(node):
    """The entries that no later one may replace, and the parts of the dictionary that come before them."""
    entries = entries_of(node)
    keys = node.keys if isinstance(node, ast.Dict) else [each.arg and ast.Constant(each.arg) for each in node.keywords]
    start = max((at + 1 for at, key in enumerate(keys) if not isinstance(key, ast.Constant)), default=0)
    earlier = [*getattr(node, "args", []), *filter(None, keys[:start]), *(value for _, value in entries[:start])]
    return entries[start:], earlier


def is_all_zeros(node):
    match node:
        case ast.Call(args=[], keywords=[]):
            return is_call_of(node, "collections.Counter")
        case ast.Call(args=[default], keywords=[]):
            return is_call_of(node, "collections.defaultdict") and meaning(default) == "builtins.int"
    return False


def is_literal_number(node):
    match node:
        case ast.UnaryOp(op=ast.UAdd() | ast.USub()):
            return is_literal_number(node.operand)
    return isinstance(node, ast.Constant) and type(node.value) in (int, float)


def paired(target, value):
    """Each part of a target, with the part of the value that it's given."""
    match target, value:
        case (ast.Tuple() | ast.List(), ast.Tuple() | ast.List()) if len(target.elts) == len(value.elts):
            return [part for pair in zip(target.elts, value.elts) for part in paired(*pair)]
    return [(target, value)]


def given_by(node):
    """Each target of an assignment, with its part of the value."""
    match node:
        case ast.Assign(value=ast.Tuple() | ast.List()) if ast.Starred in map(type, ast.walk(node.value)):
            return [(target, node.value) for target in node.targets]
        case ast.Assign():
            return [pair for target in node.targets for pair in paired(target, node.value)]
        case ast.AnnAssign() if node.value:
            return [(node.target, node.value)]
    return []


def counted_by(node):
    """The members that it shows to be counters."""
    targets = [target for target, value in given_by(node) if is_literal_number(value)]
    if isinstance(node, ast.AugAssign) and isinstance(node.op, (ast.Add, ast.Sub)):
        targets.append(node.target)
    entries = [entry for target, value in given_by(node) if isinstance(target, ast.Name) for entry in entries_of(value)]
    keys = [member for member, value in entries if member and member.name is not None and is_literal_number(value)]
    return keys + [field.member for target in targets if (field := field_of(target))]


def defined_in(owner):
    return {node.name for node in owner.body if isinstance(node, FUNCTIONS)}


def makes_property(node):
    if not isinstance(node, ast.Call):
        return False
    origins = ancestors(node.func, meanings)
    classes = [each for each in origins if isinstance(each, ast.ClassDef)]
    return "builtins.property" in origins or any(DESCRIPTOR_HOOKS & defined_in(each) for each in classes)


def properties_made_in(scope):
    """Those of a class that come from `property(…)` or a descriptor."""
    if not isinstance(scope.node, ast.ClassDef):
        return []
    return [name_bound_by(target) for node in scope.nodes for target, value in given_by(node) if makes_property(value)]


def properties_in(scope):
    """A method with any decorator may be one."""
    if not isinstance(scope.node, ast.ClassDef):
        return []
    methods = [node for node in scope.nodes if isinstance(node, FUNCTIONS)]
    return properties_made_in(scope) + [method.name for method in methods if method.decorator_list]


def counter_members(top):
    scopes = list(top.with_descendants())
    names = {member.name for scope in scopes for node in scope.nodes for member in counted_by(node)}
    properties = {Member(False, name) for scope in scopes for name in properties_in(scope)}
    return {Member(is_key, name) for name in names for is_key in (False, True)} - properties
