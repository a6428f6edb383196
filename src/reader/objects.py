"""Which names and fields the file uses in a way that a number wouldn't be."""
import ast

from .meanings import is_call_of, may_be_call_of, meanings
from .members import Member, entries_of, given_by, member_of, paired
from .scopes import defaults_of
from .shapes import MAKERS, is_object_type, may_be_object_term, may_make_object


def given_objects(target, value):
    return [part for part, given in paired(target, value) if may_make_object(given)]


def made_objects(node):
    match node:
        case ast.Assign():
            return [part for target in node.targets for part in given_objects(target, node.value)]
        case ast.AnnAssign() if is_object_type(node.annotation):
            return [node.target]
        case ast.AnnAssign() | ast.NamedExpr() | ast.AugAssign(op=ast.Add()):
            return given_objects(node.target, node.value)
    return []


def used_as_objects(node, lengths):
    match node:
        case ast.Attribute() | ast.Subscript() | ast.Starred():
            return [node.value]
        case ast.For() | ast.AsyncFor() | ast.comprehension():
            return [node.iter]
        case ast.Call() if node in lengths.readings:
            return [node.func, *node.args]
        case ast.Call():
            return node.args if may_be_call_of(node, "builtins.len") else [node.func]
        case ast.Compare(ops=[ast.In() | ast.NotIn()]):
            return node.comparators
        case ast.BinOp(op=ast.Add()) if may_be_object_term(node.left) or may_be_object_term(node.right):
            return [node.left, node.right]
    return []


def object_parameters(args):
    shown = [arg for arg, default in defaults_of(args) if is_object_type(arg.annotation) or may_make_object(default)]
    return {arg.arg for arg in [*shown, args.vararg, args.kwarg] if arg}


def filled_with_objects(node):
    """The names whose every key may hold an object, as after `rows[kind] = []` or `rows = defaultdict(list)`."""
    names = [target.value for target in made_objects(node) if member_of(target) == Member(True, None)]
    for target, value in given_by(node):
        if is_call_of(value, "collections.defaultdict") and value.args and meanings(value.args[0]) & set(MAKERS):
            names.append(target)
    return [name.id for name in names if isinstance(name, ast.Name)]


def members_made_objects(node, scope, labels):
    made = [each for each in made_objects(node) if each not in labels.givings]
    members = [member for member, value in entries_of(node) if may_make_object(value) and value not in labels.givings]
    members += map(member_of, made)
    if isinstance(scope.node, ast.ClassDef):
        members += [Member(False, each.id) for each in made if isinstance(each, ast.Name)]
    return members


def names_found_by(find, fields):
    nodes = fields.scope.nodes
    found = {each for node in nodes for each in find(node)}
    return {fields.name_of(node) for node in nodes if node in found} - {None}


class Objects:
    """What any part of the file makes an object. `fields` has each scope's."""

    def __init__(self, fields, labels):
        self.fields, self.labels = fields, labels
        self.variables, self.members = set(), set()
        self.holders = set()  # The variables whose every key may be one.
        for scope in fields:
            parameters = object_parameters(scope.node.args) if scope.parameters else set()
            self.variables.update(map(scope.variable_of, parameters | names_found_by(made_objects, fields[scope])))
        for scope in fields if any(each.by_text for each in fields.values()) else []:
            for node in scope.nodes:
                self.members.update(members_made_objects(node, scope, labels))
                self.holders.update(map(scope.variable_of, filled_with_objects(node)))

    def names_in(self, scope, lengths):
        """A routine's names and fields that are made objects, or that it uses as objects."""
        found = {name for name in scope.names() if scope.variable_of(name) in self.variables}
        for text, (holder, member) in self.fields[scope].by_text.items():
            is_filled = member.is_key and scope.variable_of(holder) in self.holders

            # No function owns a field's text, so what any routine gives one counts for the top level's of that text.
            is_made = member in self.members or (scope, text) in self.variables
            if is_filled or is_made or self.labels.fields[scope].get(text):
                found.add(text)
        return found | names_found_by(lambda node: used_as_objects(node, lengths), self.fields[scope])
