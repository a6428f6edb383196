"""The names and fields that a routine assigns itself, whether or not they're counters. A helper's don't count."""
import ast

from .members import Field, Member, entries_of, given_by, is_all_zeros, is_changed, member_of
from .scopes import name_bound_by


def undeclared_nodes(scope):
    """A bare annotation, such as `count: int`, assigns nothing."""
    declared = {node.target for node in scope.nodes if isinstance(node, ast.AnnAssign) and not node.value}
    return [node for node in scope.nodes if node not in declared]


def names_assigned_in(scope):
    return set(map(name_bound_by, undeclared_nodes(scope))) - {None}


def fields_assigned_in(scope):
    """One whose member has no name stands for all of its holder's keys, as after `totals[kind] += 1`."""
    targets = [each for node in scope.nodes if isinstance(node, ast.comprehension) for each in ast.walk(node.target)]
    changed = [node for node in undeclared_nodes(scope) + targets if is_changed(node) and member_of(node)]
    fields = {Field(node.value.id, member_of(node)) for node in changed if isinstance(node.value, ast.Name)}
    for target, value in (pair for node in scope.nodes for pair in given_by(node) if isinstance(pair[0], ast.Name)):
        members = [member for member, _ in entries_of(value) if member and member.name is not None]
        fields.update(Field(target.id, member) for member in members + [Member(True, None)] * is_all_zeros(value))
    return fields


def assigned_among(names, scope):
    """Each of `names` is a plain name or a Field."""
    plain, fields = names_assigned_in(scope), fields_assigned_in(scope)

    def is_assigned(name):
        if not isinstance(name, Field):
            return name in plain
        return name in fields or Field(name.holder, name.member._replace(name=None)) in fields

    return list(filter(is_assigned, names))
