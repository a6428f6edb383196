"""A dictionary that a routine made is private until it's copied, stored or handed on.

This finds the nodes that change that, and privacy.stet follows them line by line.
"""
import ast
from collections import Counter

from .calls import is_reader
from .members import given_by
from .scopes import name_bound_by, walk
from .shapes import shape_of
from .sharing import generators


def read_by(node):
    """The parts that it only looks at or into."""
    match node:
        case ast.Subscript(ctx=ast.Load()) | ast.Starred() | ast.FormattedValue() | ast.keyword(arg=None):
            return [node.value]
        case ast.Call(func=ast.Attribute(value=receiver)) if is_reader(node):
            return [receiver]
        case ast.Call() if is_reader(node):
            return node.args
        case ast.For() | ast.comprehension():
            return [node.iter]
        case ast.If() | ast.While() | ast.IfExp() | ast.Assert():
            return [node.test]
        case ast.Compare() | ast.BinOp() | ast.UnaryOp():
            return list(ast.iter_child_nodes(node))
        case ast.Dict():
            return [value for key, value in zip(node.keys, node.values) if key is None]
    return []


def changed_by(node):
    """The part that it may change, without letting anything else get hold of it."""
    match node:
        case ast.Subscript(value=holder, ctx=ast.Store() | ast.Del()):
            return holder
        case ast.Call(func=ast.Attribute(value=holder)) if not is_reader(node):
            return holder
    return None


class Privacy:
    """Its sets are of variables. Code is `elsewhere` if it doesn't run in step with the variable's own scope."""

    def __init__(self, code):
        scopes = code.scopes.values()
        self.exposing, self.making = set(), set()  # These two are of nodes.
        self.exposed_elsewhere, self.changed_elsewhere = set(), set()
        made, others = set(), {(scope, name) for scope in scopes for name in scope.parameters}
        for scope in scopes:
            read = {part for node in scope.nodes for part in read_by(node)}
            changed = set(map(changed_by, scope.nodes))
            delayed = set(walk(generators(scope)))
            new = {target for node in scope.nodes for target in self.made_by(node)}
            for node in scope.nodes:
                if not (variable := code.variables.get(node)) or node in read:
                    continue
                if name_bound_by(node):
                    (made if node in new else others).add(variable)
                if node not in changed and node not in self.making:
                    self.exposing.add(node)
                if variable[0] is not scope or node in delayed:
                    (self.changed_elsewhere if node in changed else self.exposed_elsewhere).add(variable)
        self.ever_made, self.always_made = made, made - others

    def made_by(self, node):
        """The targets that it gives something new. That's only private if no other target gets it."""
        pairs = [(target, value) for target, value in given_by(node) if shape_of(value).is_new]
        shares = Counter(value for _, value in pairs)
        self.making.update(target for target, value in pairs if shares[value] == 1)
        return [target for target, _ in pairs]

    def followed_in(self, scope, fields):
        """The names whose privacy can matter to its fields. One that's still unset is no other holder either."""
        holders = {field.holder for field in fields.by_text.values()}
        names = {name for name in scope.locals if name in holders or (scope, name) in self.ever_made}
        return {name for name in names if name not in scope.parameters and (scope, name) not in self.exposed_elsewhere}
