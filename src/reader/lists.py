"""Which places the file shows to hold a list or the like, and which a number. A `+=` changes a list itself."""
import ast

from .containers import APPENDERS
from .meanings import is_call_of, meaning
from .members import entries_of, given_by, is_literal_number, member_of
from .places import Variable, reachable
from .scopes import defaults_of
from .shapes import LIST, LIST_TYPES, shape_of


def list_depths(annotation, depth=0):
    """Those at which it has a list or the like, such as 0 and 1 for `dict[str, list]`."""
    match annotation:
        case ast.BinOp():
            return list_depths(annotation.left, depth) | list_depths(annotation.right, depth)
        case ast.Tuple():
            return set().union(*(list_depths(each, depth) for each in annotation.elts))
        case ast.Subscript() if meaning(annotation.value) in ("typing.Optional", "typing.Union"):
            return list_depths(annotation.slice, depth)
        case ast.Subscript():
            return list_depths(annotation.value, depth) | list_depths(annotation.slice, depth + 1)
        case ast.Constant(value=str(text)):
            return {depth} if text.lower().startswith(("list", "set", "dict", "deque")) else set()
    return {depth} if meaning(annotation) in LIST_TYPES else set()


def used_as_lists(node):
    match node:
        case ast.For(iter=used) | ast.comprehension(iter=used) | ast.Starred(value=used):
            return [used]
        case ast.Attribute() if node.attr in APPENDERS | {"add", "clear", "pop", "remove", "reverse", "sort"}:
            return [node.value]
    return node.args if is_call_of(node, "builtins.len") else []


def lists_in(scope, graph):
    """The places where it makes a list or the like, annotates one or uses one."""
    declarations = [node for node in scope.nodes if isinstance(node, ast.AnnAssign)]
    annotated = [(graph.place(node.target), node.annotation) for node in declarations]
    if scope.parameters:
        annotated += [(Variable((scope, arg.arg)), arg.annotation) for arg, _ in defaults_of(scope.node.args)]
    found = [place.at_depth(place.depth + depth) for place, given in annotated for depth in list_depths(given)]
    made = [node for node in scope.nodes if shape_of(node) is LIST]
    used = [each for node in scope.nodes for each in used_as_lists(node) if isinstance(each, (ast.Name, ast.Attribute))]
    return found + list(map(graph.place, made + used))


def identity(target, code):
    return code.variables[target] if isinstance(target, ast.Name) else member_of(target)


def scalars_among(code):
    """The identities of the names and fields that are given a literal number, or names a string, and never a list."""
    pairs = [(identity(target, code), target, value) for node in code.nodes for target, value in given_by(node)]
    pairs += [(member, None, value) for node in code.nodes for member, value in entries_of(node)]
    found = {each for each, _, value in pairs if is_literal_number(value) and getattr(each, "name", each)}
    found |= {each for each, target, value in pairs if isinstance(target, ast.Name) and shape_of(value).is_quoted}
    return found - {each for each, _, value in pairs if shape_of(value).is_collection}


class Lists:
    def __init__(self, graph):
        self.graph = graph
        self.scalars = scalars_among(graph.code)
        self.plain = {place for scope in graph.code.scopes.values() for place in lists_in(scope, graph)}
        self.shown = self.plain  # Those, and their copies as of the last `follow_copies`.

    def follow_copies(self):
        self.shown = reachable(self.plain, self.graph.users.get)

    def is_scalar(self, target):
        return identity(target, self.graph.code) in self.scalars

    def may_add_items(self, node):
        """Whether a `+=` or the like may go through its right side."""
        is_number = self.is_scalar(node.target) and self.graph.place(node.target) not in self.shown
        return not is_number and not isinstance(node.value, ast.Constant)

    def is_sum_of_lists(self, node):
        """Whether the file shows a list or the like on either side of a `+=`."""
        target = self.graph.place(node.target)
        if shape_of(node.value).is_collection or target in self.plain:
            return True
        is_shown = target in self.shown or self.graph.place(node.value) in self.shown
        return is_shown and not self.is_scalar(node.target)
