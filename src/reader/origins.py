"""Where each value that's given to a name comes from, as far as that tells a number from a list or the like."""
import ast

from stet import Origin, Sort

from .meanings import is_call_of, meaning
from .members import entries_of, paired
from .objects import object_parameters
from .shapes import is_object_type, may_make_object

NUMBER, UNKNOWN, OBJECT = map(Origin.known, [Sort.number, Sort.unknown, Sort.object])
NUMBER_TYPES = ["builtins.int", "builtins.float", "fractions.Fraction"]
NUMBER_MAKERS = [*NUMBER_TYPES, "builtins.len", "builtins.round", "builtins.abs"]

# These take two numbers or two objects.
SUMS = (ast.Add, ast.Sub, ast.BitOr, ast.BitAnd, ast.BitXor)

# These make an object from an object and a number.
PRODUCTS = (ast.Mult, ast.Mod)


def operands(node, operators):
    """A chain is flattened, so that it's not as deep as it's long. What a % makes is like its left side."""
    found = []
    while isinstance(node, ast.BinOp) and isinstance(node.op, operators):
        found += [] if isinstance(node.op, ast.Mod) else [node.right]
        node = node.left
    return [node, *reversed(found)]


def origin(node, names):
    """`names` has the name or the field that each of the scope's own nodes stands for."""

    def origins(nodes):
        return [origin(each, names) for each in nodes]

    match node:
        case _ if node in names:
            return Origin.variable(names[node])
        case ast.NamedExpr(value=inner) | ast.UnaryOp(ast.UAdd() | ast.USub(), inner):
            return origin(inner, names)
        case ast.IfExp():
            return Origin.either(origins([node.body, node.orelse]))
        case ast.BoolOp():
            return Origin.either(origins(node.values))
        case ast.BinOp() if isinstance(node.op, SUMS):
            return Origin.sum(origins(operands(node, SUMS)))
        case _ if may_make_object(node):
            return OBJECT
        case ast.BinOp() if isinstance(node.op, PRODUCTS):
            return Origin.either(origins(operands(node, PRODUCTS)))
        case ast.BinOp() | ast.Constant(value=int() | float()):
            return NUMBER
    return NUMBER if is_call_of(node, *NUMBER_MAKERS) else UNKNOWN


def origins_given_by(node, names):
    """Each target that it gives a value, with that value's origin."""
    match node:
        case ast.Assign():
            pairs = [pair for target in node.targets for pair in paired(target, node.value)]
            return [(target, origin(value, names)) for target, value in pairs]
        case ast.AnnAssign() if is_object_type(node.annotation):
            # It's still a number after `size: int | str = 0`.
            return [(node.target, Origin.sum([OBJECT, origin(node.value, names)]))]
        case ast.AnnAssign() if meaning(node.annotation) in NUMBER_TYPES and origin(node.value, names) == UNKNOWN:
            return [(node.target, NUMBER)]
        case ast.AnnAssign() | ast.NamedExpr():
            return [(node.target, origin(node.value, names))]
        case ast.AugAssign():
            return [(node.target, origin(ast.BinOp(node.target, node.op, node.value), names))]
        case ast.Starred(ctx=ast.Store()):
            return [(node.value, OBJECT)]
    return []


class Origins:
    """For the whole file. `fields` has each scope's."""

    def __init__(self, fields):
        self.of_targets = {}
        self.of_entries = {}  # By the node of the value, in a dictionary that's written out.
        for scope in fields:
            names = {node: node.id for node in scope.nodes if isinstance(node, ast.Name)} | fields[scope].texts
            for node in scope.nodes:
                self.of_targets.update(origins_given_by(node, names))
                for _, value in entries_of(node):
                    self.of_entries[value] = origin(value, names)

    def given_to(self, node):
        """The origin of what a node that binds a name, or assigns a member, gives it."""
        return self.of_targets.get(node, UNKNOWN)


def parameter_sorts(scope):
    if not scope.parameters:
        return {}
    args = scope.node.args
    plain = [*args.posonlyargs, *args.args, *args.kwonlyargs]
    sorts = {arg.arg: Sort.number if meaning(arg.annotation) in NUMBER_TYPES else Sort.unknown for arg in plain}
    return sorts | dict.fromkeys(object_parameters(args), Sort.object)
