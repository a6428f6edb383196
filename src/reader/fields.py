"""The fields that are counters in each scope. From here on, one is a name whose text is such as `self.counted`."""
import ast

from .members import field_of, given_by
from .scopes import name_bound_by


def mark_fields(scope, counters):
    own_nodes = set(scope.nodes)
    for node in scope.nodes:
        if (field := field_of(node)) and field.member in counters and node.value in own_nodes:
            node.field, node.equal_fields = field.text(), []
            scope.fields[node.field] = field
    for node in scope.nodes:
        mark_equal_fields(given_by(node))


def mark_equal_fields(pairs):
    """After `a.n = b.n = 0` both are 0, even if `a` is `b`."""
    values = {}
    for target, value in pairs:
        if hasattr(target, "field"):
            target.equal_fields = [field for field, given in values.items() if given is value]
            values[target.field] = value
        elif not isinstance(target, ast.Name):
            values.clear()


def name_of(node):
    """The name or the field that a node stands for, if it's either."""
    return node.id if isinstance(node, ast.Name) else getattr(node, "field", None)


def names_and_fields(scope):
    """All that it uses, in order of appearance."""
    used = (name_of(node) or name_bound_by(node) for node in scope.nodes)
    return list(dict.fromkeys([*scope.parameters, *filter(None, used)]))
