"""Statements, of which Python's many kinds become a few."""
import ast

from stet import Arm, Attempt, Expression, Handler, Kind, Question, Raised, Statement

from .exceptions import builtin_exception, class_name, class_names, is_plain_raise, named_by, raised_classes, raises_in
from .expressions import Expressions, affecting
from .meanings import builtin, is_call_of, meaning
from .origins import UNKNOWN
from .scopes import name_bound_by, walk

# What Python's own types raise from arithmetic, a comparison or the reading of a name.
SLIPS = (TypeError, UnboundLocalError, ZeroDivisionError, OverflowError)


def is_main_test(node):
    match node:
        case ast.If(ast.Compare(name, [ast.Eq()], [ast.Constant("__main__")])):
            return meaning(name) == "builtins.__name__"
    return False


def evaluate(value):
    return Kind.assign([], value)


def any_handler(line, body):
    """A handler that may catch any exception, and may not."""
    flags = dict(is_exact=False, is_bare=False, is_with=False, may_catch_slips=True)
    return Handler(line, Expression.unknown, [], body=body, if_missed=[], **flags)


def group_handler(handlers):
    """Any of the except* clauses may run, in order, even after one has raised. Then the rest may be raised."""
    body = [group_clause(each, later=handlers[at + 1 :]) for at, each in enumerate(handlers)]
    body.append(Statement(handlers[-1].line, evaluate(Expression.opaque([]))))
    classes = [name for each in handlers for name in each.classes]
    return any_handler(handlers[0].line, body)._replace(classes=classes, if_missed=list(map(group_clause, handlers)))


def group_clause(handler, later=()):
    """An except* clause that may run. A raise in it only leaves once the later ones have had their turn."""
    holder = any_handler(handler.line, [])._replace(if_missed=list(map(group_clause, later)))
    clause = Statement(handler.line, Kind.attempt(Attempt(handler.body, [holder], [])))
    return Statement(handler.line, Kind.branch([Arm(handler.line, Question.pattern, handler.filter, [clause])], []))


class Statements(Expressions):
    def __init__(self, scope, fields, effects, lengths, resized, origins):
        super().__init__(fields, effects, lengths, resized, origins)
        self.raises, self.is_top_level = raises_in(scope), scope.parent is None

        # The file is followed as it goes when it's run as a script, and not imported.
        self.main_tests = set(filter(is_main_test, scope.body)) if self.is_top_level else set()

    def block(self, nodes):
        return [Statement(node.lineno, kind) for node in nodes for kind in self.steps(node)]

    def steps(self, node):
        match node:
            case ast.Assign():
                return [Kind.assign([self.target(each) for each in node.targets], self.assigned_value(node.value))]
            case ast.AugAssign(target=ast.Name()):
                return self.augmented(node, self.expression(ast.BinOp(node.target, node.op, node.value)))
            case ast.AugAssign() if self.is_followed_in_place(node):
                return self.augmented(node, self.updated_field(node))
            case ast.AnnAssign():
                return self.annotated_assignment(node) + self.annotation(node)
            case ast.Expr() if is_call_of(node.value, "sys.exit", "builtins.exit", "builtins.quit"):
                raised = Raised(class_names("builtins.SystemExit"), is_exact=False)
                return [evaluate(self.expression(node.value)), Kind.raise_now(raised)]
            case ast.Expr():
                return [evaluate(self.expression(node.value))]
            case ast.If():
                return [self.if_chain(node)]
            case ast.While():
                arm = Arm(node.lineno, Question.condition, self.expression(node.test), self.block(node.body))
                return [Kind.repeat(arm, self.block(node.orelse))]
            case ast.For() | ast.AsyncFor():
                item = Statement(node.lineno, Kind.assign([self.target(node.target)], Expression.unknown))
                arm = Arm(node.lineno, Question.next_item, self.running_at(node), [item, *self.block(node.body)])
                return [evaluate(self.expression(node.iter)), Kind.repeat(arm, self.block(node.orelse))]
            case ast.Match():
                return [evaluate(self.expression(node.subject)), Kind.branch(list(map(self.case_arm, node.cases)), [])]
            case ast.Break():
                return [Kind.break_loop]
            case ast.Continue():
                return [Kind.continue_loop]
            case ast.Return(value=None):
                return [Kind.return_now]
            case ast.Return():
                return [evaluate(self.expression(node.value)), Kind.return_now]
            case ast.Pass() | ast.Global() | ast.Nonlocal():
                return []
            case ast.Raise():
                return self.raise_statement(node)
            case ast.Assert(test=ast.Constant(value=0)):  # False is equal to 0 too.
                return [evaluate(self.opaque(node)), Kind.dead_end]
            case ast.Try() | ast.TryStar():
                return [self.try_statement(node)]
            case ast.With() | ast.AsyncWith():
                return [statement.kind for statement in self.with_items(node.lineno, node.items, self.block(node.body))]
        # What's left doesn't branch: def, class, import, del, any other assert, and any other +=.
        return [evaluate(self.opaque(node))]

    def forget(self, line, node):
        """Gives an unknown value to the name that an except clause or a pattern binds, if there is one."""
        name = name_bound_by(node)
        bound = name and affecting(Expression.bind(name, Expression.unknown, UNKNOWN), self.effects_of([node]))
        return [Statement(line, evaluate(bound))] if name else []

    def is_followed_in_place(self, node):
        """Python finds the holder before it evaluates the right side of a +=, which may give it another object."""
        if not self.is_plain_field(node.target):
            return False
        excuse = self.effects.losses_in(list(walk([node.value]))).get(self.fields.texts[node.target])
        return not excuse or excuse.holder is not None

    def augmented(self, node, value):
        assignment = Kind.assign([self.target(node.target)], value)

        # A holder may itself change, as in `totals |= more`. A list runs a generator that it's given.
        is_more = self.effects_of([node]) or node in self.effects.wakers
        return [assignment, evaluate(self.running_at(node))] if is_more else [assignment]

    def annotated_assignment(self, node):
        if not node.value:
            return []
        value = self.assigned_value(node.value) if node.target in self.fields.entries else self.expression(node.value)
        return [Kind.assign([self.target(node.target)], value)]

    def annotation(self, node):
        """What an annotated assignment evaluates apart from the assignment, if that could matter."""
        others = [] if node.value or self.fields.name_of(node.target) else [self.opaque(node.target)]
        if self.is_top_level and not builtin(meaning(node.annotation)):  # A function doesn't evaluate it.
            others.append(self.expression(node.annotation))
        return list(map(evaluate, others))

    def if_chain(self, node):
        # Each elif becomes an arm, so that a chain isn't as deep as it's long.
        arms, rest = [], [node]
        while len(rest) == 1 and isinstance(node := rest[0], ast.If):
            test = Expression.truth(True) if node in self.main_tests else self.expression(node.test)
            arms.append(Arm(node.lineno, Question.condition, test, self.block(node.body)))
            rest = node.orelse
        return Kind.branch(arms, self.block(rest))

    def case_arm(self, case):
        line = case.pattern.lineno
        if isinstance(case.pattern, ast.MatchAs) and not case.pattern.pattern and not case.guard:
            capture = self.forget(line, case.pattern)
            return Arm(line, Question.pattern, Expression.truth(True), capture + self.block(case.body))
        # A case may capture names even if it doesn't match in the end.
        test = self.opaque(*filter(None, [case.pattern, case.guard]))
        return Arm(line, Question.pattern, test, self.block(case.body))

    def raise_statement(self, node):
        is_exact = bool(is_plain_raise(self.raises[node]))
        first = list(map(self.expression, getattr(node.exc, "args", []))) if is_exact else [self.opaque(node)]
        return [*map(evaluate, first), Kind.raise_now(Raised(raised_classes(self.raises[node]), is_exact))]

    def try_statement(self, node):
        handlers = [self.except_clause(each) for each in node.handlers]
        if isinstance(node, ast.TryStar):
            handlers = [group_handler(handlers)]
        attempt = Kind.attempt(Attempt(self.block(node.body), handlers, self.block(node.orelse)))
        if not node.finalbody:
            return attempt
        return Kind.protect([Statement(node.lineno, attempt)], self.block(node.finalbody))

    def except_clause(self, node):
        body = self.block(node.body)
        if node.name:
            # Python deletes the name as the clause ends.
            unbind = self.forget(node.lineno, node)
            body = [*unbind, Statement(node.lineno, Kind.protect(body, unbind))]
        if not node.type:
            return any_handler(node.lineno, body)._replace(is_bare=True)

        named = named_by(node)
        known = tuple(builtin_exception(meaning(each)) for each in named)
        handler = any_handler(node.lineno, body)._replace(classes=list(map(class_name, named)))
        if all(known):
            return handler._replace(is_exact=True, may_catch_slips=any(issubclass(slip, known) for slip in SLIPS))
        return handler._replace(filter=self.opaque(node.type))

    def with_items(self, line, items, body):
        for item in reversed(items):
            hook = Statement(line, evaluate(self.running_at(item)))  # __enter__ or __exit__
            if item.optional_vars:
                body = [Statement(line, Kind.assign([self.target(item.optional_vars)], Expression.unknown)), *body]
            # Only a file is known never to swallow an exception.
            if not is_call_of(item.context_expr, "builtins.open"):
                swallow = any_handler(line, [])._replace(is_with=True)
                body = [Statement(line, Kind.attempt(Attempt(body, [swallow], [])))]
            manager = Statement(line, evaluate(self.expression(item.context_expr)))
            body = [manager, hook, Statement(line, Kind.protect(body, [hook]))]
        return body
