"""What each node may do that could change a field, and all that this may lead to in other code.

A deed is a Member that's assigned, a Rebinding, a Scope that runs, or ANYTHING.
"""
import ast
from collections import defaultdict
from functools import cache
from typing import NamedTuple

from .members import is_changed, member_of, properties_made_in
from .scopes import name_bound_by

ANYTHING = "anything"
PAUSES = (ast.Yield, ast.YieldFrom, ast.Await, ast.AsyncFor)


class Rebinding(NamedTuple):
    """A function gives a global or a captured name another object."""

    variable: tuple


def reachable(starts, onward):
    found, waiting = set(starts), list(starts)
    for each in waiting:
        new = set(onward(each)) - found
        found |= new
        waiting += new
    return found


def assignments_by(node):
    """Each member that it assigns, with the node of its holder."""
    targets = ast.walk(node.target) if isinstance(node, ast.comprehension) else [node]
    return [(member, each.value) for each in targets if is_changed(each) and (member := member_of(each))]


def is_pause(node):
    return isinstance(node, PAUSES) or getattr(node, "is_async", False)


class Deeds:
    def __init__(self, top, code):
        self.code, self.causes = code, defaultdict(list)
        self.made_properties = {name for scope in top.with_descendants() for name in properties_made_in(scope)}
        for scope in top.with_descendants():
            for node in scope.nodes:
                if isinstance(node, ast.AsyncWith):
                    for item in node.items:
                        item.is_async = True
                node.deeds = self.deeds_of(node)
                deeds = [*node.deeds, *(member for member, _ in assignments_by(node))]
                if (name := name_bound_by(node)) in scope.declared:
                    deeds.append(Rebinding(scope.variable_of(name)))
                self.add(scope, deeds)
        self.leading_to = cache(self.leading_to)

    def add(self, cause, deeds):
        for deed in deeds:
            self.causes[deed].append(cause)

    def leading_to(self, *deeds):
        """These deeds, and all that may lead to one of them."""
        return reachable(deeds, lambda deed: self.causes.get(deed, []))

    def deeds_of(self, node):
        match node:
            case ast.Call():
                callees, is_other = self.code.callees(node)
                return [each.function for each in callees] + [ANYTHING] * is_other
            case ast.Attribute():
                return self.code.accessors(node) + [ANYTHING] * (node.attr in self.made_properties)
            case ast.ClassDef():
                return [self.code.scopes[node], ANYTHING]
            case ast.For() | ast.comprehension() | ast.withitem():
                return [ANYTHING]
        return []
