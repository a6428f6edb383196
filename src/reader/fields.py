"""The fields that are counters in each scope. From here on, one is a name whose text is such as `self.counted`."""
import ast

from .meanings import is_call_of, meanings
from .members import Field, Member, entries_of, field_of, given_by, is_all_zeros, is_label, member_of, settled_entries
from .objects import made_objects
from .scopes import name_bound_by, name_of
from .shapes import MAKERS, may_make_object


def mark_fields(scope, counters, extras, deeds):
    """`extras` are fields that it has even if it never mentions them."""
    own_nodes = set(scope.nodes)

    def is_counter(holder, member):
        return member in counters and holder in own_nodes and deeds.stores_plainly(holder, member.is_key)

    for node in scope.nodes:
        if (field := field_of(node)) and is_counter(node.value, field.member):
            node.field, node.equal_fields = field.text(), []
            scope.fields[node.field] = field
    for field in extras:
        if field.member in counters and field.holder in scope.names():
            if deeds.stores_plainly(deeds.code.node_for(field.holder, scope), field.member.is_key):
                scope.fields[field.text()] = field
    assignments = list(filter(None, map(given_by, scope.nodes)))
    for pairs in assignments:
        mark_equal_fields(pairs)
        mark_entries(pairs, scope, is_counter)
    for target, value in (pair for pairs in assignments for pair in pairs):
        if isinstance(target, ast.Name) and is_all_zeros(value):
            target.zeroed = keys_of(target.id, scope)


def keys_of(holder, scope):
    return [text for text, field in scope.fields.items() if field.holder == holder and field.member.is_key]


def mark_entries(pairs, scope, is_counter):
    """Gives a name that's assigned a dictionary its `entries`. Each has a field, or None, and a value."""
    unpacked = [value for target, value in pairs if isinstance(target, (ast.Tuple, ast.List))]
    for target, value in pairs:
        if not isinstance(target, ast.Name) or not entries_of(value) or value in unpacked:
            continue
        entries, _ = settled_entries(value)
        if not any(is_counter(target, member) for member, _ in entries):
            continue
        value.sets_fields, target.entries = True, []
        for member, item in entries:
            text = Field(target.id, member).text() if is_counter(target, member) else None
            target.entries.append((text, item))
            if text:
                scope.fields[text] = Field(target.id, member)
                item.given_to = [*getattr(item, "given_to", []), text]


def mark_equal_fields(pairs):
    """After `a.n = b.n = 0` both are 0, even if `a` is `b`."""
    values = {}
    for target, value in pairs:
        if hasattr(target, "field"):
            target.equal_fields = [field for field, given in values.items() if given is value]
            values[target.field] = value
        elif not isinstance(target, ast.Name):
            values.clear()


def names_and_fields(scope):
    """All that it uses, in order of appearance."""
    used = []
    for node in scope.nodes:
        used += [*getattr(node, "given_to", []), name_of(node) or name_bound_by(node)]
    return list(dict.fromkeys([*scope.parameters, *filter(None, used), *scope.fields]))


def filled_with_objects(node):
    """The names whose every key may hold an object, as after `rows[kind] = []` or `rows = defaultdict(list)`."""
    names = [target.value for target in made_objects(node) if member_of(target) == Member(True, None)]
    for target, value in given_by(node):
        if is_call_of(value, "collections.defaultdict") and value.args and meanings(value.args[0]) & set(MAKERS):
            names.append(target)
    return [name.id for name in names if isinstance(name, ast.Name)]


def members_made_objects(node, scope):
    made = [each for each in made_objects(node) if not is_label(each)]
    members = [member for member, value in entries_of(node) if may_make_object(value) and not is_label(value)]
    members += map(member_of, made)
    if isinstance(scope.node, ast.ClassDef):
        members += [Member(False, each.id) for each in made if isinstance(each, ast.Name)]
    return members


def object_fields(top):
    """The fields that any part of the file makes an object, each as the scope that has it and its text."""
    nodes = [(node, scope) for scope in top.with_descendants() for node in scope.nodes]
    members = {member for node, scope in nodes for member in members_made_objects(node, scope)}
    holders = {scope.variable_of(name) for node, scope in nodes for name in filled_with_objects(node)}
    return {
        (scope, text)
        for scope in top.with_descendants()
        for text, (holder, member) in scope.fields.items()
        if member in members or scope.labelled.get(text) or (member.is_key and scope.variable_of(holder) in holders)
    }
