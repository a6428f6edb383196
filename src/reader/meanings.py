"""What a name may mean: a builtin or an import such as "sys.exit", a def or a class, or None for anything else."""
import ast
import builtins
from collections import defaultdict

from .scopes import FUNCTIONS, name_bound_by


def mark_meanings(top):
    scopes, bound = list(top.with_descendants()), defaultdict(set)
    for scope in scopes:
        for name in scope.parameters:
            bound[scope, name].add(None)
        for node in scope.nodes:
            for name, origin in bindings_by(node):
                bound[scope.owner_of(name), name].add(origin)

    for (owner, name), origins in bound.items():
        if hasattr(builtins, name) and may_leave_builtin(owner, origins):
            origins.add(f"builtins.{name}")

    imported = {None} if (top, "*") in bound else set()
    for scope in scopes:
        for node in scope.nodes:
            if isinstance(node, ast.Name):
                node.meanings = bound.get((scope.owner_of(node.id), node.id), {f"builtins.{node.id}"}) | imported


def bindings_by(node):
    match node:
        case ast.Import():
            return [(name_bound_by(each), each.name if each.asname else name_bound_by(each)) for each in node.names]
        case ast.ImportFrom():
            module = "." * node.level + (node.module or "")
            return [(each.asname or each.name, f"{module}.{each.name}") for each in node.names]
        case ast.alias():
            return []
        case ast.FunctionDef() | ast.AsyncFunctionDef() | ast.ClassDef():
            return [(node.name, node)]
    return [(name, None)] if (name := name_bound_by(node)) else []


def may_leave_builtin(owner, origins):
    """Outside a function, a name is the builtin until it's bound, as by `vars = vars()` or a def in an `if`."""
    if isinstance(owner.node, (*FUNCTIONS, ast.Lambda)):
        return False
    return not any(isinstance(origin, str) or origin in owner.body for origin in origins)


def meanings(node):
    if isinstance(node, ast.Attribute):
        owners = getattr(node.value, "meanings", {None})
        return {f"{owner}.{node.attr}" if isinstance(owner, str) else None for owner in owners}
    return getattr(node, "meanings", {None})


def meaning(node):
    """What it's sure to mean, or None."""
    first, *others = meanings(node)
    return None if others else first


def is_call_of(node, *wanted):
    return isinstance(node, ast.Call) and meaning(node.func) in wanted


def may_be_call_of(node, *wanted):
    return isinstance(node, ast.Call) and not meanings(node.func).isdisjoint(wanted)


def builtin(origin):
    """The builtin itself, or None. A name that nothing binds has a meaning such as "builtins.x" too."""
    is_builtin = isinstance(origin, str) and origin.startswith("builtins.")
    return getattr(builtins, origin.removeprefix("builtins."), None) if is_builtin else None
