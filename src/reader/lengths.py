"""The readings of `len(batch)` that stand for one value, and the nodes after which it may be another."""
import ast
from collections import Counter

from .batches import Batch, SizeThreats
from .meanings import is_call_of, meaning
from .members import given_by
from .scopes import name_bound_by, walk
from .shapes import FIXED_TYPES, shape_of

ASSIGNMENTS = (ast.Assign, ast.AugAssign, ast.AnnAssign, ast.NamedExpr)
LOOPS = (ast.For, ast.AsyncFor, ast.While)


class Lengths:
    """With nothing in it, each `len` in the routine is an ordinary call."""

    def __init__(self):
        self.measured = set()  # The names whose lengths are followed.
        self.readings = {}  # For each call of `len` on one of those, the name.
        self.reread = []  # Those whose lengths may reach a counter twice. For the others, resizing can't matter.


def readings_in(scope):
    """Each call of `len` on one of its names, with that name."""
    calls = [node for node in scope.nodes if is_call_of(node, "builtins.len") and len(node.args) == 1]
    own_nodes = set(scope.nodes) if calls else ()
    plain = [call for call in calls if isinstance(call.args[0], ast.Name) and not call.keywords]
    return {call: call.args[0].id for call in plain if call.args[0] in own_nodes}


def find_lengths(scope, sizers):
    lengths = Lengths()

    # Any name may hold an object whose `__len__` isn't steady.
    if not sizers.are_steady or not (readings := readings_in(scope)):
        return lengths

    # A length that's in no assignment can't reach a counter, so it's left as an ordinary call.
    values = [node.value for node in scope.nodes if isinstance(node, ASSIGNMENTS) and node.value]
    assigned = [node for node in walk(values) if node in readings]
    lengths.measured = set(map(readings.get, assigned))
    lengths.readings = {call: name for call, name in readings.items() if name in lengths.measured}

    looped = set(walk([node for node in scope.nodes if isinstance(node, LOOPS)])) if assigned else ()
    counts = Counter(readings[call] for call in assigned + [call for call in assigned if call in looped])
    lengths.reread = [name for name, count in counts.items() if count > 1 and not is_fixed(name, scope)]
    return lengths


def is_fixed(name, scope):
    """Whether it only ever holds a string, a tuple or the like, which can't change size."""
    if name not in scope.locals or any(name in each.declared for each in scope.with_descendants()):
        return False
    if name in scope.parameters and name not in fixed_parameters(scope.node.args):
        return False
    fixed = {target for node in scope.nodes for target, value in given_by(node) if shape_of(value).is_fixed}
    return all(node in fixed for node in scope.nodes if name_bound_by(node) == name)


def fixed_parameters(args):
    def is_fixed_type(annotation):
        return meaning(annotation.value if isinstance(annotation, ast.Subscript) else annotation) in FIXED_TYPES

    shown = [arg for arg in [*args.posonlyargs, *args.args, *args.kwonlyargs] if is_fixed_type(arg.annotation)]
    return {arg.arg for arg in [*shown, args.vararg] if arg}


def find_resized(scope, fields, lengths, resizes):
    """For each node after which a length that's reread may be another, the names that have those lengths."""
    batches = {name: Batch(name, scope, fields, lengths.measured, resizes) for name in lengths.measured}
    threats = {name: SizeThreats(batches[name], batches.values()).deeds() for name in lengths.reread}
    resized = {}
    for node in scope.nodes:
        if node in resizes.code.pauses:
            resized[node] = lengths.reread
        elif done := resizes.done.get(node):
            resized[node] = [name for name in lengths.reread if not threats[name].isdisjoint(done)]
    return resized
