"""Which names a routine uses in a way that a number wouldn't be."""
import ast

from .meanings import may_be_call_of
from .scopes import name_of
from .shapes import is_object_type, may_be_object_term, may_make_object


def paired(target, value):
    """Each part of a target, with the part of the value that it's given."""
    match target, value:
        case (ast.Tuple() | ast.List(), ast.Tuple() | ast.List()) if len(target.elts) == len(value.elts):
            return [part for pair in zip(target.elts, value.elts) for part in paired(*pair)]
    return [(target, value)]


def given_objects(target, value):
    return [part for part, given in paired(target, value) if may_make_object(given)]


def made_objects(node):
    match node:
        case ast.Assign():
            return [part for target in node.targets for part in given_objects(target, node.value)]
        case ast.AnnAssign() if is_object_type(node.annotation):
            return [node.target]
        case ast.AnnAssign() | ast.NamedExpr() | ast.AugAssign(op=ast.Add()):
            return given_objects(node.target, node.value)
    return []


def used_as_objects(node, lengths):
    match node:
        case ast.Attribute() | ast.Subscript() | ast.Starred():
            return [node.value]
        case ast.For() | ast.AsyncFor() | ast.comprehension():
            return [node.iter]
        case ast.Call() if node in lengths.readings:
            return [node.func, *node.args]
        case ast.Call():
            return node.args if may_be_call_of(node, "builtins.len") else [node.func]
        case ast.Compare(ops=[ast.In() | ast.NotIn()]):
            return node.comparators
        case ast.BinOp(op=ast.Add()) if may_be_object_term(node.left) or may_be_object_term(node.right):
            return [node.left, node.right]
    return []


def defaults_of(args):
    """Each plain parameter, with its default or None."""
    positional = [*args.posonlyargs, *args.args]
    defaults = [None] * (len(positional) - len(args.defaults)) + args.defaults + args.kw_defaults
    return zip(positional + args.kwonlyargs, defaults)


def object_parameters(args):
    shown = [arg for arg, default in defaults_of(args) if is_object_type(arg.annotation) or may_make_object(default)]
    return {arg.arg for arg in [*shown, args.vararg, args.kwarg] if arg}


def names_found_by(find, scope):
    found = {each for node in scope.nodes for each in find(node)}
    return {name_of(node) for node in scope.nodes if node in found} - {None}


def object_variables(top):
    """The variables that any part of the file makes an object, each as its scope and its name."""
    variables = set()
    for scope in top.with_descendants():
        parameters = object_parameters(scope.node.args) if scope.parameters else set()
        variables |= {(scope.owner_of(name), name) for name in parameters | names_found_by(made_objects, scope)}
    return variables


def object_names(scope, variables, lengths):
    made = {name for name in scope.names() if (scope.owner_of(name), name) in variables}
    made |= {field for field in scope.fields if (scope, field) in variables}
    return made | names_found_by(lambda node: used_as_objects(node, lengths), scope)
