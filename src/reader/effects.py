"""Which of a routine's fields each of its nodes makes unknown."""
import ast

from stet import Effect

from .members import is_changed, member_of
from .scopes import name_bound_by

# Each of these may run other code.
RUNNERS = (ast.Call, ast.Attribute, ast.Subscript, ast.For, ast.AsyncFor, ast.comprehension, ast.withitem)
RUNNERS += (ast.Yield, ast.YieldFrom, ast.Await, ast.ClassDef)


def losses_at(node, fields):
    if isinstance(node, RUNNERS) and not hasattr(node, "field"):
        return list(fields)
    if is_changed(node) and (member := member_of(node)):
        # Its holder may be the same object as any other.
        return [text for text, field in fields.items() if member.covers(field.member)]
    if name := name_bound_by(node):
        return [text for text, field in fields.items() if field.holder == name]
    return []


def mark_effects(scope):
    if scope.fields:
        for node in scope.nodes:
            node.losses = losses_at(node, scope.fields)


def effects_of(nodes, spared=()):
    """What these nodes do, leaving out their parts."""
    lost = dict.fromkeys(text for node in nodes for text in getattr(node, "losses", []))
    return [Effect.loses(text) for text in lost if text not in spared]
