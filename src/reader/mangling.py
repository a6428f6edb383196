"""Inside class C, Python reads the name __x as _C__x."""
import ast

NAME_FIELDS = ["id", "arg", "name", "asname", "rest"]


def spell_out_private_names(tree):
    """Gives a variable or an attribute its long spelling throughout, if the file uses both."""
    classes = [node for node in ast.walk(tree) if isinstance(node, ast.ClassDef)]
    if not classes:
        return
    spelled = {getattr(node, field, None) for node in ast.walk(tree) for field in NAME_FIELDS}
    attributes = {node.attr for node in ast.walk(tree) if isinstance(node, ast.Attribute)}

    # An inner class comes first, since its body isn't private to the outer one.
    done = set()
    for owner in reversed(classes):
        nodes = {node for statement in owner.body for node in ast.walk(statement)} - done
        done |= nodes
        for node in nodes:
            for field in NAME_FIELDS:
                if name := getattr(node, field, None):
                    setattr(node, field, spelling(name, owner, spelled))
            if isinstance(node, ast.Attribute):
                node.attr = spelling(node.attr, owner, attributes)
            if isinstance(node, (ast.Global, ast.Nonlocal)):
                node.names = [spelling(name, owner, spelled) for name in node.names]


def spelling(name, owner, spelled):
    prefix = owner.name.lstrip("_")
    is_private = prefix and name.startswith("__") and not name.endswith("__")
    return f"_{prefix}{name}" if is_private and f"_{prefix}{name}" in spelled else name
