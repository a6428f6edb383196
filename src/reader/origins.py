"""Where each value that's given to a name comes from, as far as that tells a number from a list or the like."""
import ast

from stet import Origin, Sort

from .meanings import is_call_of, meaning
from .members import entries_of
from .objects import object_parameters, paired
from .shapes import is_object_type, may_make_object

NUMBER, UNKNOWN, OBJECT = map(Origin.known, [Sort.number, Sort.unknown, Sort.object])
NUMBER_TYPES = ["builtins.int", "builtins.float", "fractions.Fraction"]
NUMBER_MAKERS = [*NUMBER_TYPES, "builtins.len", "builtins.round", "builtins.abs"]

# These take two numbers or two objects.
SUMS = (ast.Add, ast.Sub, ast.BitOr, ast.BitAnd, ast.BitXor)

# These make an object from an object and a number.
PRODUCTS = (ast.Mult, ast.Mod)


def operands(node, operators):
    """A chain is flattened, so that it's not as deep as it's long. What a % makes is like its left side."""
    found = []
    while isinstance(node, ast.BinOp) and isinstance(node.op, operators):
        found += [] if isinstance(node.op, ast.Mod) else [node.right]
        node = node.left
    return [node, *reversed(found)]


def origin(node, own_nodes):
    def origins(nodes):
        return [origin(each, own_nodes) for each in nodes]

    match node:
        case ast.Name() if node in own_nodes:
            return Origin.variable(node.id)
        case ast.Attribute() | ast.Subscript() if hasattr(node, "field"):
            return Origin.variable(node.field)
        case ast.NamedExpr(value=inner) | ast.UnaryOp(ast.UAdd() | ast.USub(), inner):
            return origin(inner, own_nodes)
        case ast.IfExp():
            return Origin.either(origins([node.body, node.orelse]))
        case ast.BoolOp():
            return Origin.either(origins(node.values))
        case ast.BinOp() if isinstance(node.op, SUMS):
            return Origin.sum(origins(operands(node, SUMS)))
        case _ if may_make_object(node):
            return OBJECT
        case ast.BinOp() if isinstance(node.op, PRODUCTS):
            return Origin.either(origins(operands(node, PRODUCTS)))
        case ast.BinOp() | ast.Constant(value=int() | float()):
            return NUMBER
    return NUMBER if is_call_of(node, *NUMBER_MAKERS) else UNKNOWN


def origins_given_by(node, own_nodes):
    """Each target that it gives a value, with that value's origin."""
    match node:
        case ast.Assign():
            pairs = [pair for target in node.targets for pair in paired(target, node.value)]
            return [(target, origin(value, own_nodes)) for target, value in pairs]
        case ast.AnnAssign() if is_object_type(node.annotation):
            # It's still a number after `size: int | str = 0`.
            return [(node.target, Origin.sum([OBJECT, origin(node.value, own_nodes)]))]
        case ast.AnnAssign() if meaning(node.annotation) in NUMBER_TYPES and origin(node.value, own_nodes) == UNKNOWN:
            return [(node.target, NUMBER)]
        case ast.AnnAssign() | ast.NamedExpr():
            return [(node.target, origin(node.value, own_nodes))]
        case ast.AugAssign():
            return [(node.target, origin(ast.BinOp(node.target, node.op, node.value), own_nodes))]
        case ast.Starred(ctx=ast.Store()):
            return [(node.value, OBJECT)]
    return []


def mark_origins(top):
    for scope in top.with_descendants():
        own_nodes = set(scope.nodes)
        for node in scope.nodes:
            for target, given in origins_given_by(node, own_nodes):
                target.origin = given
            for _, value in entries_of(node):
                value.origin_as_entry = origin(value, own_nodes)


def origin_given_to(node):
    """The origin of what a node that binds a name gives it."""
    return getattr(node, "origin", UNKNOWN)


def parameter_sorts(scope):
    if not scope.parameters:
        return {}
    args = scope.node.args
    plain = [*args.posonlyargs, *args.args, *args.kwonlyargs]
    sorts = {arg.arg: Sort.number if meaning(arg.annotation) in NUMBER_TYPES else Sort.unknown for arg in plain}
    return sorts | dict.fromkeys(object_parameters(args), Sort.object)
