"""The readings of `len(batch)` that stand for one value, which is a variable of the routine's."""
import ast

from .meanings import is_call_of
from .scopes import walk

ASSIGNMENTS = (ast.Assign, ast.AugAssign, ast.AnnAssign, ast.NamedExpr)


def readings_in(scope):
    """Each call of `len` on one of its names, with that name."""
    calls = [node for node in scope.nodes if is_call_of(node, "builtins.len") and len(node.args) == 1]
    own_nodes = set(scope.nodes) if calls else ()
    plain = [call for call in calls if isinstance(call.args[0], ast.Name) and not call.keywords]
    return {call: call.args[0].id for call in plain if call.args[0] in own_nodes}


def mark_lengths(scope):
    """A length that's in no assignment can't reach a counter, so it's left as an ordinary call."""
    if not (readings := readings_in(scope)):
        return
    values = [node.value for node in scope.nodes if isinstance(node, ASSIGNMENTS) and node.value]
    scope.measured = {readings[node] for node in walk(values) if node in readings}
    for call, name in readings.items():
        if name in scope.measured:
            call.length_of = name
