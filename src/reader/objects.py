"""Which names a routine uses in a way that a number wouldn't be."""
import ast

from .meanings import may_be_call_of

DISPLAYS = (ast.List, ast.Tuple, ast.Set, ast.Dict, ast.ListComp, ast.SetComp, ast.DictComp, ast.JoinedStr)
MAKERS = [f"builtins.{name}" for name in ["list", "tuple", "set", "dict", "str", "sorted"]]


def is_object(node):
    if isinstance(node, ast.Constant):
        return isinstance(node.value, (str, bytes))
    return isinstance(node, DISPLAYS) or may_be_call_of(node, *MAKERS)


def makes_object(node):
    """Whether it's an object, a slice, or computed from one as `[0] * n` is."""
    while isinstance(node, ast.BinOp):
        if makes_object(node.right):
            return True
        node = node.left
    return is_object(node) or isinstance(node, ast.Subscript) and isinstance(node.slice, ast.Slice)


def used_as_objects(node):
    match node:
        case ast.Attribute() | ast.Subscript() | ast.Starred():
            return [node.value]
        case ast.For() | ast.AsyncFor() | ast.comprehension():
            return [node.iter]
        case ast.Call():
            return node.args if may_be_call_of(node, "builtins.len") else [node.func]
        case ast.Compare(ops=[ast.In() | ast.NotIn()]):
            return node.comparators
        case ast.Assign() if is_object(node.value):
            return node.targets
        case ast.AnnAssign() | ast.NamedExpr() | ast.AugAssign(op=ast.Add()) if is_object(node.value):
            return [node.target]
        case ast.BinOp(op=ast.Add()) if is_object(node.left) or is_object(node.right):
            return [node.left, node.right]
    return []


def object_names(scope):
    used = {each for node in scope.nodes for each in used_as_objects(node)}
    return {node.id for node in scope.nodes if node in used and isinstance(node, ast.Name)}
