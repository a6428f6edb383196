"""The file's own `__len__` methods, and what their answers depend on."""
import ast

from .calls import is_reader, is_wrapped
from .containers import LOOKERS, method_of
from .meanings import builtin, is_call_of, meaning
from .members import is_changed
from .scopes import FUNCTIONS, name_bound_by


def looks_deeper(node, scope):
    """Whether it may look further into its object than `self.size` and `len(self.ballots)` do."""
    match node:
        case ast.Attribute():
            return not isinstance(node.value, ast.Name) or node.value.id not in scope.parameters[:1]
        case ast.Call():
            return not method_of(node) and not is_call_of(node, "builtins.len")
    return isinstance(node, (ast.For, ast.comprehension, ast.Subscript, ast.Compare, ast.Tuple, ast.List, ast.Match))


class Sizers:
    def __init__(self, top):
        classes = [scope for scope in top.with_descendants() if isinstance(scope.node, ast.ClassDef)]
        methods = [each for owner in classes for each in owner.inner if isinstance(each.node, FUNCTIONS)]
        self.method_names = {each.node.name for each in methods}

        # These are the `__len__`s, and the methods and properties that they use.
        self.scopes = [each for each in methods if each.node.name == "__len__"]
        for scope in self.scopes:
            used = {node.attr for node in scope.nodes if isinstance(node, ast.Attribute)}
            self.scopes += [each for each in methods if each.node.name in used and each not in self.scopes]

        nodes = [(node, scope) for scope in self.scopes for node in scope.nodes]
        self.attributes = {node.attr for node, _ in nodes if isinstance(node, ast.Attribute)}
        self.is_deep = any(looks_deeper(node, scope) for node, scope in nodes)

        # Whether they give the same answers until something changes their objects.
        given = [node for owner in classes for node in owner.nodes if not isinstance(node, FUNCTIONS)]
        self.are_steady = "__len__" not in map(name_bound_by, given) and all(map(self.only_reads, self.scopes))

    def only_reads(self, scope):
        owners = {node.value for node in scope.nodes if isinstance(node, ast.Attribute)}

        def is_harmless(node):
            match node:
                case ast.Call():
                    is_known = is_call_of(node, *LOOKERS, "builtins.super") or is_reader(node)
                    return is_known or method_of(node) in self.method_names
                case ast.Name() if node.id in scope.parameters[:1]:
                    return node in owners
                case ast.Name():
                    return node.id in scope.locals or builtin(meaning(node)) is not None
            return not is_changed(node)

        return not is_wrapped(scope) and not scope.inner and all(map(is_harmless, scope.nodes))
