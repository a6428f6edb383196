"""Expressions and the targets of assignments. Whatever isn't recognized is opaque."""
import ast
from fractions import Fraction

from stet import Effect, Expression, Number, Operation, Operator, Origin, Target

from .decimals import MAX_EXPONENT, exact_value
from .meanings import is_call_of
from .members import member_of, settled_entries
from .scopes import bound_names, children, name_bound_by, walk
from .shapes import may_make_object

OPERATORS = {
    ast.Add: Operator.add,
    ast.Sub: Operator.subtract,
    ast.Mult: Operator.multiply,
    ast.Div: Operator.divide,
}


def number(value):
    exact = Fraction(value)
    return Expression.number(Number(exact.numerator, exact.denominator))


def affecting(value, effects):
    return Expression.affecting(value, effects) if effects else value


def running(effects, first=()):
    """Evaluates `first`, and then runs any code, which has these effects."""
    return Expression.opaque([*first, Expression.affecting(Expression.unknown, effects)] if effects else list(first))


def is_sequence(node):
    return isinstance(node, (ast.Tuple, ast.List)) and not any(isinstance(item, ast.Starred) for item in node.elts)


def around(before, inner, after):
    return Target.around(before, inner, after) if after or before != Expression.unknown else inner


class Expressions:
    """For one routine, given what the other passes found out about it."""

    def __init__(self, fields, effects, lengths, resized, origins):
        self.fields, self.effects, self.origins = fields, effects, origins
        self.lengths, self.resized = lengths, resized

    def effects_of(self, nodes, spared=()):
        return self.effects.of(nodes, spared) + self.resizes_by(nodes)

    def resizes_by(self, nodes):
        names = [name for node in nodes for name in self.resized.get(node, ())]
        return list(map(Effect.resizes, dict.fromkeys(names))) if names else []

    def running_at(self, node, first=()):
        return running(self.effects_of([node]), first)

    def opaque(self, *nodes):
        """Runs any code, and leaves anything in each name that the nodes may bind, which includes what it held."""
        origins, every = {}, list(walk(nodes))
        for node in every:
            if name := name_bound_by(node):
                origins.setdefault(name, [Origin.variable(name)]).append(self.origins.given_to(node))
        binds = [Expression.bind(name, Expression.unknown, Origin.either(given)) for name, given in origins.items()]
        return running(self.effects_of(every), binds)

    def expression(self, node):
        match node:
            case ast.Constant(value=bool(value)):
                return Expression.truth(value)
            case ast.Constant(value=int(value)):
                return number(value)
            case ast.Constant(value=float()) if (exact := exact_value(node)) is not None:
                return number(exact)
            case ast.Constant(value=None):
                return Expression.nothing
            case ast.Constant():
                return Expression.unknown
            case ast.Name(ctx=ast.Load()):
                return affecting(Expression.variable(node.id), self.effects_of([node]))
            case ast.Name():
                return Expression.variable(node.id)
            case ast.Attribute() | ast.Subscript() if self.is_plain_field(node):
                return self.read_field(node) if isinstance(node.ctx, ast.Load) else self.field(node)
            case ast.Call() if node in self.lengths.readings:
                return Expression.length(self.lengths.readings[node])
            case ast.BinOp() if type(node.op) in OPERATORS:
                return self.arithmetic(node)
            case ast.BinOp(ast.Constant(int(base)), ast.Pow(), ast.Constant(int(power))) if power <= MAX_EXPONENT:
                return number(base**power)
            case ast.Call(args=[ast.Constant(int(value))], keywords=[]) if is_call_of(node, "fractions.Fraction"):
                return number(int(value))
            case ast.Call(args=[above, below], keywords=[]) if is_call_of(node, "fractions.Fraction"):
                return self.arithmetic(ast.BinOp(above, ast.Div(), below))
            case ast.UnaryOp(op=ast.UAdd()):
                return self.arithmetic(ast.BinOp(ast.Constant(0), ast.Add(), node.operand))
            case ast.UnaryOp(op=ast.USub()):
                return self.arithmetic(ast.BinOp(ast.Constant(0), ast.Sub(), node.operand))
            case ast.NamedExpr():
                origin = self.origins.given_to(node.target)
                bound = Expression.bind(node.target.id, self.expression(node.value), origin)
                return affecting(bound, self.effects_of([node.target]))
            case ast.IfExp():
                return Expression.choice(*map(self.expression, [node.test, node.body, node.orelse]))
            case ast.Tuple() | ast.List() if is_sequence(node):
                return Expression.sequence(self.parts(node))
            case ast.UnaryOp(op=ast.Not()):
                return Expression.logic(self.parts(node))
            case ast.Compare() if any(isinstance(op, (ast.In, ast.NotIn)) for op in node.ops):
                return self.opaque(node)
            case ast.Compare(ops=[_]):
                return Expression.logic(self.parts(node))
            # These may skip some of their parts, so a := in them may or may not happen.
            case ast.Compare() | ast.BoolOp() if not bound_names([node]):
                return Expression.logic(self.parts(node))
            # These evaluate every part in order, so a := in them always happens.
            case ast.Call() | ast.BinOp() | ast.Subscript() | ast.Attribute() if bound_names([node]):
                return self.running_at(node, self.parts(node))
        return self.opaque(node)

    def arithmetic(self, node):
        # A long sum is flattened, so that it's not as deep as it's long.
        rest = []
        while isinstance(node, ast.BinOp) and type(node.op) in OPERATORS:
            rest.append(Operation(OPERATORS[type(node.op)], self.expression(node.right)))
            node = node.left
        return Expression.arithmetic(self.expression(node), rest[::-1])

    def parts(self, node):
        return [self.expression(child) for child in children(node) if isinstance(child, (ast.expr, ast.keyword))]

    def is_plain_field(self, node):
        return node in self.fields.texts and node not in self.effects.wakers

    def field(self, node):
        return Expression.field(self.fields.texts[node], member_of(node).is_key)

    def read_field(self, node):
        return affecting(self.field(node), self.resizes_by([node]))  # Reading a key adds it to a defaultdict.

    def updated_field(self, node):
        """What `a.n += x` or the like assigns. It reads `a.n` first, which loses no field, though assigning it may."""
        if type(node.op) in OPERATORS:
            operation = Operation(OPERATORS[type(node.op)], self.expression(node.value))
            return Expression.arithmetic(self.read_field(node.target), [operation])
        if bound_names([node.value]):
            return Expression.opaque([self.read_field(node.target), self.expression(node.value)])
        others = list(walk([node.target.value, node.value]))
        return running(self.effects.of(others) + self.resizes_by([node.target, *others]))

    def assigned_value(self, node):
        """The right side of an assignment, with its strings, lists and the like marked."""
        if node in self.fields.dictionaries:
            return self.dictionary(node)
        if is_sequence(node):
            return Expression.sequence([self.assigned_value(item) for item in node.elts])
        return Expression.object(self.expression(node)) if may_make_object(node) else self.expression(node)

    def dictionary(self, node):
        """`totals = {"a": x, "b": y}` is followed as if it were `totals, totals["a"], totals["b"] = {}, x, y`."""
        entries, earlier = settled_entries(node)
        itself = Expression.object(self.opaque(*earlier) if earlier else Expression.unknown)
        return Expression.sequence([itself, *(self.assigned_value(value) for _, value in entries)])

    def target(self, node):
        match node:
            case ast.Name():
                return self.name_target(node)
            case ast.Attribute() | ast.Subscript() if node in self.fields.texts:
                return self.field_target(node)
            case ast.Tuple() | ast.List():
                unpacking = affecting(Expression.unknown, self.effects_of([node]))
                return around(unpacking, Target.unpack([self.target(item) for item in node.elts]), [])
        return Target.other(self.opaque(node))

    def field_target(self, node):
        text = self.fields.texts[node]

        # Setting a key can fail as arithmetic can, but not for lack of that key.
        reach = Expression.variable(text) if member_of(node).is_key else self.expression(node)
        effects = self.effects_of([node], spared=[text, *self.fields.equals.get(node, ())])
        return around(reach, Target.variable(text, self.origins.given_to(node)), effects)

    def name_target(self, node):
        entries, zeroed = self.fields.entries.get(node, []), self.fields.zeroed.get(node, [])
        effects = self.effects_of([node], spared={*zeroed, *(field for field, _ in entries)})
        effects += map(Effect.zeroes, zeroed)
        itself = around(Expression.unknown, Target.variable(node.id, self.origins.given_to(node)), effects)
        unused, origins = Target.other(Expression.unknown), self.origins.of_entries
        keys = [Target.variable(field, origins[value]) if field else unused for field, value in entries]
        return Target.unpack([itself, *keys]) if keys else itself
