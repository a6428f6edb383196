"""Statements, of which Python's many kinds become a few."""
import ast
from copy import copy

from stet import Arm, Attempt, Expression, Handler, Kind, Question, Raised, Statement

from .effects import effects_of, losses_in
from .exceptions import builtin_exception, class_name, class_names, is_plain_raise, named_by, raised_classes
from .expressions import affecting, assigned_value, expression, opaque, running, target
from .meanings import builtin, is_call_of, meaning
from .origins import UNKNOWN
from .scopes import name_bound_by, name_of, walk

# What Python's own types raise from arithmetic, a comparison or the reading of a name.
SLIPS = (TypeError, UnboundLocalError, ZeroDivisionError, OverflowError)


def block(nodes):
    return [Statement(node.lineno, kind) for node in nodes for kind in steps(node)]


def top_level_block(nodes):
    """The file as it goes when it's run as a script, and not imported."""
    for node in walk(nodes):
        if isinstance(node, ast.AnnAssign):
            node.is_at_top_level = True  # Only there is its annotation evaluated.
    for node in nodes:
        match node:
            case ast.If(ast.Compare(name, [ast.Eq()], [ast.Constant("__main__")])):
                if meaning(name) == "builtins.__name__":
                    node.test = ast.Constant(True)
    return block(nodes)


def evaluate(value):
    return Kind.assign([], value)


def forget(line, node):
    """Gives an unknown value to the name that an except clause or a pattern binds, if there is one."""
    name = name_bound_by(node)
    bound = name and affecting(Expression.bind(name, Expression.unknown, UNKNOWN), effects_of([node]))
    return [Statement(line, evaluate(bound))] if name else []


def is_followed_in_place(node):
    """Python finds the holder before it evaluates the right side of a +=, which may give it another object."""
    if not hasattr(node.target, "field") or hasattr(node.target, "runs_code"):
        return False
    excuse = losses_in(list(walk([node.value]))).get(node.target.field)
    return not excuse or excuse.holder is not None


def as_read(target):
    read = copy(target)
    read.ctx, read.losses = ast.Load(), {}
    return read


def augmented(node, left):
    assignment = Kind.assign([target(node.target)], expression(ast.BinOp(left, node.op, node.value)))

    # If it's a holder, as in `totals |= more`, the object itself may change. A list runs a generator that it's given.
    is_more = effects_of([node]) or hasattr(node, "runs_code")
    return [assignment, evaluate(running([node]))] if is_more else [assignment]


def steps(node):
    match node:
        case ast.Assign():
            return [Kind.assign([target(each) for each in node.targets], assigned_value(node.value))]
        case ast.AugAssign(target=ast.Name()):
            return augmented(node, node.target)
        case ast.AugAssign() if is_followed_in_place(node):
            return augmented(node, as_read(node.target))
        case ast.AnnAssign():
            value_of = assigned_value if hasattr(node.target, "entries") else expression
            assigned = [Kind.assign([target(node.target)], value_of(node.value))] if node.value else []
            return assigned + annotation(node)
        case ast.Expr() if is_call_of(node.value, "sys.exit", "builtins.exit", "builtins.quit"):
            raised = Raised(class_names("builtins.SystemExit"), is_exact=False)
            return [evaluate(expression(node.value)), Kind.raise_now(raised)]
        case ast.Expr():
            return [evaluate(expression(node.value))]
        case ast.If():
            return [if_chain(node)]
        case ast.While():
            arm = Arm(node.lineno, Question.condition, expression(node.test), block(node.body))
            return [Kind.repeat(arm, block(node.orelse))]
        case ast.For() | ast.AsyncFor():
            item = Statement(node.lineno, Kind.assign([target(node.target)], Expression.unknown))
            arm = Arm(node.lineno, Question.next_item, running([node]), [item, *block(node.body)])
            return [evaluate(expression(node.iter)), Kind.repeat(arm, block(node.orelse))]
        case ast.Match():
            return [evaluate(expression(node.subject)), Kind.branch(list(map(case_arm, node.cases)), [])]
        case ast.Break():
            return [Kind.break_loop]
        case ast.Continue():
            return [Kind.continue_loop]
        case ast.Return(value=None):
            return [Kind.return_now]
        case ast.Return():
            return [evaluate(expression(node.value)), Kind.return_now]
        case ast.Pass() | ast.Global() | ast.Nonlocal():
            return []
        case ast.Raise() if is_plain_raise(node):
            arguments = [evaluate(expression(each)) for each in getattr(node.exc, "args", [])]
            return [*arguments, Kind.raise_now(Raised(raised_classes(node), is_exact=True))]
        case ast.Raise():
            return [evaluate(opaque(node)), Kind.raise_now(Raised(raised_classes(node), is_exact=False))]
        case ast.Assert(test=ast.Constant(value=0)):  # False is equal to 0 too.
            return [evaluate(opaque(node)), Kind.dead_end]
        case ast.Try() | ast.TryStar():
            return [try_statement(node)]
        case ast.With() | ast.AsyncWith():
            return [statement.kind for statement in with_items(node.lineno, node.items, block(node.body))]
    # What's left doesn't branch: def, class, import, del, any other assert, and any other +=.
    return [evaluate(opaque(node))]


def annotation(node):
    """What an annotated assignment evaluates apart from the assignment, if that could matter."""
    others = [] if node.value or name_of(node.target) else [opaque(node.target)]
    if getattr(node, "is_at_top_level", False) and not builtin(meaning(node.annotation)):
        others.append(expression(node.annotation))
    return list(map(evaluate, others))


def if_chain(node):
    # Each elif becomes an arm, so that a chain isn't as deep as it's long.
    arms, rest = [], [node]
    while len(rest) == 1 and isinstance(node := rest[0], ast.If):
        arms.append(Arm(node.lineno, Question.condition, expression(node.test), block(node.body)))
        rest = node.orelse
    return Kind.branch(arms, block(rest))


def case_arm(case):
    line = case.pattern.lineno
    if isinstance(case.pattern, ast.MatchAs) and not case.pattern.pattern and not case.guard:
        capture = forget(line, case.pattern)
        return Arm(line, Question.pattern, Expression.truth(True), capture + block(case.body))
    # A case may capture names even if it doesn't match in the end.
    return Arm(line, Question.pattern, opaque(*filter(None, [case.pattern, case.guard])), block(case.body))


def try_statement(node):
    handlers = [except_clause(each) for each in node.handlers]
    if isinstance(node, ast.TryStar):
        handlers = [group_handler(handlers)]
    attempt = Kind.attempt(Attempt(block(node.body), handlers, block(node.orelse)))
    return Kind.protect([Statement(node.lineno, attempt)], block(node.finalbody)) if node.finalbody else attempt


def except_clause(node):
    body = block(node.body)
    if node.name:
        # Python deletes the name as the clause ends.
        unbind = forget(node.lineno, node)
        body = [*unbind, Statement(node.lineno, Kind.protect(body, unbind))]
    if not node.type:
        return any_handler(node.lineno, body)._replace(is_bare=True)

    named = named_by(node)
    known = tuple(builtin_exception(meaning(each)) for each in named)
    handler = any_handler(node.lineno, body)._replace(classes=list(map(class_name, named)))
    if all(known):
        return handler._replace(is_exact=True, may_catch_slips=any(issubclass(slip, known) for slip in SLIPS))
    return handler._replace(filter=opaque(node.type))


def any_handler(line, body):
    """A handler that may catch any exception, and may not."""
    flags = dict(is_exact=False, is_bare=False, is_with=False, may_catch_slips=True)
    return Handler(line, Expression.unknown, [], body=body, if_missed=[], **flags)


def group_handler(handlers):
    """Any of the except* clauses may run, in order, even after one has raised. Then the rest may be raised."""
    body = [group_clause(each, later=handlers[at + 1 :]) for at, each in enumerate(handlers)]
    body.append(Statement(handlers[-1].line, evaluate(opaque())))
    classes = [name for each in handlers for name in each.classes]
    return any_handler(handlers[0].line, body)._replace(classes=classes, if_missed=list(map(group_clause, handlers)))


def group_clause(handler, later=()):
    """An except* clause that may run. A raise in it only leaves once the later ones have had their turn."""
    holder = any_handler(handler.line, [])._replace(if_missed=list(map(group_clause, later)))
    clause = Statement(handler.line, Kind.attempt(Attempt(handler.body, [holder], [])))
    return Statement(handler.line, Kind.branch([Arm(handler.line, Question.pattern, handler.filter, [clause])], []))


def with_items(line, items, body):
    for item in reversed(items):
        hook = Statement(line, evaluate(running([item])))  # __enter__ or __exit__
        if item.optional_vars:
            body = [Statement(line, Kind.assign([target(item.optional_vars)], Expression.unknown)), *body]
        # Only a file is known never to swallow an exception.
        if not is_call_of(item.context_expr, "builtins.open"):
            swallow = any_handler(line, [])._replace(is_with=True)
            body = [Statement(line, Kind.attempt(Attempt(body, [swallow], [])))]
        manager = Statement(line, evaluate(expression(item.context_expr)))
        body = [manager, hook, Statement(line, Kind.protect(body, [hook]))]
    return body
