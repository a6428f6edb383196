"""Statements, of which Python's many kinds become a few."""
import ast

from stet import Arm, Expression, Kind, Question, Statement, Unreadable

from .expressions import expression, forgetting, opaque, target
from .scopes import bound_names


def block(nodes):
    return [Statement(node.lineno, kind) for node in nodes for kind in steps(node)]


def evaluate(value):
    return Kind.assign([], value)


def steps(node):
    match node:
        case ast.Assign():
            return [Kind.assign([target(each) for each in node.targets], expression(node.value))]
        case ast.AugAssign(target=ast.Name()):
            value = ast.BinOp(node.target, node.op, node.value)
            return [Kind.assign([target(node.target)], expression(value))]
        case ast.AnnAssign():
            assigned = [Kind.assign([target(node.target)], expression(node.value))] if node.value else []
            return assigned + annotation(node)
        case ast.Expr():
            return [evaluate(expression(node.value))]
        case ast.If():
            return [if_chain(node)]
        case ast.While():
            arm = Arm(node.lineno, Question.condition, expression(node.test), block(node.body))
            return [Kind.repeat(arm, block(node.orelse))]
        case ast.For() | ast.AsyncFor():
            item = Statement(node.lineno, Kind.assign([target(node.target)], Expression.unknown))
            arm = Arm(node.lineno, Question.next_item, opaque(), [item, *block(node.body)])
            return [evaluate(expression(node.iter)), Kind.repeat(arm, block(node.orelse))]
        case ast.Match():
            return [evaluate(expression(node.subject)), Kind.branch(list(map(case_arm, node.cases)), [])]
        case ast.Break():
            return [Kind.break_loop]
        case ast.Continue():
            return [Kind.continue_loop]
        case ast.Return(value=None):
            return [Kind.return_now]
        case ast.Return():
            return [evaluate(expression(node.value)), Kind.return_now]
        case ast.Pass():
            return []
        case ast.Try() | ast.TryStar() | ast.With() | ast.AsyncWith() | ast.Raise() | ast.Global() | ast.Nonlocal():
            raise Unreadable(node.lineno, "this statement isn't supported yet")
    # What's left doesn't branch: def, class, import, del, assert, and += on an attribute or an item.
    return [evaluate(opaque(node))]


def annotation(node):
    """What an annotated assignment evaluates apart from its value, if that could matter."""
    others = [node.annotation] if node.simple else [node.target, node.annotation]
    is_plain = all(isinstance(other, (ast.Name, ast.Constant)) for other in others)
    return [] if is_plain else [evaluate(opaque(*others))]


def if_chain(node):
    # Each elif becomes an arm, so that a chain isn't as deep as it's long.
    arms, rest = [], [node]
    while len(rest) == 1 and isinstance(node := rest[0], ast.If):
        arms.append(Arm(node.lineno, Question.condition, expression(node.test), block(node.body)))
        rest = node.orelse
    return Kind.branch(arms, block(rest))


def case_arm(case):
    line = case.pattern.lineno
    if isinstance(case.pattern, ast.MatchAs) and not case.pattern.pattern and not case.guard:
        capture = [Statement(line, evaluate(each)) for each in forgetting(bound_names([case.pattern]))]
        return Arm(line, Question.pattern, Expression.truth(True), capture + block(case.body))
    # A case may capture names even if it doesn't match in the end.
    return Arm(line, Question.pattern, opaque(*filter(None, [case.pattern, case.guard])), block(case.body))
