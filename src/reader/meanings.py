"""Which names are sure to mean a builtin or something imported, such as open or sys.exit."""
import ast
import builtins

from .scopes import name_bound_by


def mark_meanings(tree):
    # Scopes are ignored here: a name that's bound two ways anywhere in the file has no sure meaning.
    nodes, bindings = list(ast.walk(tree)), {}
    for node in nodes:
        for name, origin in bindings_by(node):
            bindings.setdefault(name, set()).add(origin)
    if "*" in bindings:
        return

    for node in nodes:
        if isinstance(node, ast.Name):
            origins = bindings.get(node.id, {f"builtins.{node.id}"})
            node.meaning = next(iter(origins)) if len(origins) == 1 else None


def bindings_by(node):
    match node:
        case ast.Import():
            return [(name_bound_by(each), each.name if each.asname else name_bound_by(each)) for each in node.names]
        case ast.ImportFrom():
            module = "." * node.level + (node.module or "")
            return [(each.asname or each.name, f"{module}.{each.name}") for each in node.names]
        case ast.alias():
            return []
        case ast.arg():
            return [(node.arg, None)]
    return [(name, None)] if (name := name_bound_by(node)) else []


def meaning(node):
    """A dotted name such as "builtins.open", or None."""
    if isinstance(node, ast.Attribute):
        owner = getattr(node.value, "meaning", None)
        return owner and f"{owner}.{node.attr}"
    return getattr(node, "meaning", None)


def is_call_of(node, *meanings):
    return isinstance(node, ast.Call) and meaning(node.func) in meanings


def builtin_exception(node):
    module, _, name = (meaning(node) or "").partition(".")
    found = getattr(builtins, name, None) if module == "builtins" else None
    return found if isinstance(found, type) and issubclass(found, BaseException) else None
