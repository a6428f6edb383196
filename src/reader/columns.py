"""Tuples whose parts can be told apart, so that in `for name, pile in zip(names, piles)` a pile isn't a name."""
import ast

from .meanings import is_call_of, meaning
from .sharing import pauses

# What these return has the same items as their argument.
ITEM_KEEPERS = [f"builtins.{name}" for name in "list reversed sorted tuple".split()]


def item_of(node):
    return ast.Starred(node, ast.Load())


def joined(groups):
    groups = list(groups)
    return None if None in groups else [row for rows in groups for row in rows]


def rows_of(node, code, depth=0):
    """The parts of each tuple that it may be, or None if it may be anything else."""
    match node:
        case ast.Tuple() if ast.Starred not in map(type, node.elts):
            return [node.elts]
        case ast.Call() if not isinstance(meaning(node.func), ast.ClassDef):
            callees, is_other = code.callees(node)
            functions = [each.function for each in callees]
            if functions and not is_other and depth < 2 and not any(map(pauses, functions)):
                returns = [it for each in functions for it in each.nodes if isinstance(it, ast.Return) and it.value]
                return joined(rows_of(each.value, code, depth + 1) for each in returns)
    return None


def item_rows_of(node, code):
    """The same, for its items."""
    match node:
        case ast.Call(args=[inner]) if is_call_of(node, *ITEM_KEEPERS):
            return item_rows_of(inner, code)
        case ast.Call(args=[inner, *_]) if is_call_of(node, "builtins.enumerate"):
            return [[ast.Constant(0), item_of(inner)]]
        case ast.Call() if is_call_of(node, "builtins.zip") and ast.Starred not in map(type, node.args):
            return [list(map(item_of, node.args))]
        case ast.List() | ast.Tuple():
            return joined(rows_of(each, code) for each in node.elts)
        case ast.ListComp() | ast.GeneratorExp():
            return rows_of(node.elt, code)
    return None


def columns(rows, size):
    """The nodes that each part may be, or None unless all the rows have that size."""
    return list(zip(*rows)) if rows and all(len(row) == size for row in rows) else None
