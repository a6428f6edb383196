"""Expressions and the targets of assignments. Whatever isn't recognized is opaque."""
import ast
from fractions import Fraction

from stet import Expression, Number, Operation, Operator, Origin, Target

from .decimals import MAX_EXPONENT, exact_value
from .meanings import is_call_of
from .objects import makes_object
from .origins import origin_given_to
from .scopes import bound_names, children, name_bound_by, walk

OPERATORS = {
    ast.Add: Operator.add,
    ast.Sub: Operator.subtract,
    ast.Mult: Operator.multiply,
    ast.Div: Operator.divide,
}


def number(value):
    exact = Fraction(value)
    return Expression.number(Number(exact.numerator, exact.denominator))


def opaque(*nodes):
    """Runs any code, and leaves anything in each name that the nodes may bind, which includes what it held."""
    origins = {}
    for node in walk(nodes):
        if name := name_bound_by(node):
            origins.setdefault(name, [Origin.variable(name)]).append(origin_given_to(node))
    binds = [Expression.bind(name, Expression.unknown, Origin.either(given)) for name, given in origins.items()]
    return Expression.opaque(binds)


def arithmetic(node):
    # A long sum is flattened, so that it's not as deep as it's long.
    rest = []
    while isinstance(node, ast.BinOp) and type(node.op) in OPERATORS:
        rest.append(Operation(OPERATORS[type(node.op)], expression(node.right)))
        node = node.left
    return Expression.arithmetic(expression(node), rest[::-1])


def expression(node):
    match node:
        case ast.Constant(value=bool(value)):
            return Expression.truth(value)
        case ast.Constant(value=int(value)):
            return number(value)
        case ast.Constant(value=float()) if (exact := exact_value(node)) is not None:
            return number(exact)
        case ast.Constant(value=None):
            return Expression.nothing
        case ast.Constant():
            return Expression.unknown
        case ast.Name():
            return Expression.variable(node.id)
        case ast.BinOp() if type(node.op) in OPERATORS:
            return arithmetic(node)
        case ast.BinOp(ast.Constant(int(base)), ast.Pow(), ast.Constant(int(power))) if power <= MAX_EXPONENT:
            return number(base**power)
        case ast.Call(args=[ast.Constant(int(value))], keywords=[]) if is_call_of(node, "fractions.Fraction"):
            return number(int(value))
        case ast.Call(args=[above, below], keywords=[]) if is_call_of(node, "fractions.Fraction"):
            return arithmetic(ast.BinOp(above, ast.Div(), below))
        case ast.UnaryOp(op=ast.UAdd()):
            return arithmetic(ast.BinOp(ast.Constant(0), ast.Add(), node.operand))
        case ast.UnaryOp(op=ast.USub()):
            return arithmetic(ast.BinOp(ast.Constant(0), ast.Sub(), node.operand))
        case ast.NamedExpr():
            return Expression.bind(node.target.id, expression(node.value), origin_given_to(node.target))
        case ast.IfExp():
            return Expression.choice(*map(expression, [node.test, node.body, node.orelse]))
        case ast.Tuple() | ast.List() if is_sequence(node):
            return Expression.sequence(parts(node))
        case ast.UnaryOp(op=ast.Not()):
            return Expression.logic(parts(node))
        case ast.Compare() if any(isinstance(op, (ast.In, ast.NotIn)) for op in node.ops):
            return opaque(node)
        case ast.Compare(ops=[_]):
            return Expression.logic(parts(node))
        # These may skip some of their parts, so a := in them may or may not happen.
        case ast.Compare() | ast.BoolOp() if not bound_names([node]):
            return Expression.logic(parts(node))
        # These evaluate every part in order, so a := in them always happens.
        case ast.Call() | ast.BinOp() | ast.Subscript() | ast.Attribute() if bound_names([node]):
            return Expression.opaque(parts(node))
    return opaque(node)


def is_sequence(node):
    return isinstance(node, (ast.Tuple, ast.List)) and not any(isinstance(item, ast.Starred) for item in node.elts)


def assigned_value(node):
    """The right side of an assignment, with its strings, lists and the like marked."""
    if is_sequence(node):
        return Expression.sequence([assigned_value(item) for item in node.elts])
    return Expression.object(expression(node)) if makes_object(node) else expression(node)


def parts(node):
    return [expression(child) for child in children(node) if isinstance(child, (ast.expr, ast.keyword))]


def target(node):
    match node:
        case ast.Name():
            return Target.variable(node.id, origin_given_to(node))
        case ast.Tuple() | ast.List():
            return Target.unpack([target(item) for item in node.elts])
    return Target.other(opaque(node))
