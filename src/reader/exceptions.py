"""The classes that a raise is sure to belong to, under names that are the same however a class is spelled."""
import ast

from .meanings import builtin, meaning, meanings
from .scopes import bound_names, walk

EXCEPTION, BASE_EXCEPTION = "builtins.Exception", "builtins.BaseException"

# Apart from some builtins, this is the only one in common use that isn't an Exception.
CANCELLED = ("asyncio.CancelledError", "asyncio.exceptions.CancelledError")

# Making one of these fails, unless it's given several arguments.
NEED_ARGUMENTS = (UnicodeEncodeError, UnicodeDecodeError, UnicodeTranslateError, BaseExceptionGroup)


def builtin_exception(origin):
    found = builtin(origin)
    return found if isinstance(found, type) and issubclass(found, BaseException) else None


def class_names(origin):
    """Its own name comes first, and then a builtin's bases."""
    if known := builtin_exception(origin):
        return [f"builtins.{base.__name__}" for base in known.__mro__]
    return [origin if isinstance(origin, str) else f"{origin.name} on line {origin.lineno}"]


def class_name(node):
    origin = meaning(node)
    return class_names(origin)[0] if origin else ast.dump(node)


def ancestors(node, meanings_of):
    """What it means, and what the bases of the file's own classes do."""
    found, waiting = set(), [node]
    for each in waiting:
        for origin in meanings_of(each) - found - {None}:
            found.add(origin)
            waiting += origin.bases if isinstance(origin, ast.ClassDef) else []
    return found


def is_outside_exception(origin):
    return origin in CANCELLED or builtin_exception(origin) and EXCEPTION not in class_names(origin)


def classes_of(node):
    """A class is taken to be an Exception, unless something shows that it may not be."""
    sure = {name for origin in ancestors(node, lambda each: {meaning(each)}) for name in class_names(origin)}
    assumed = [] if any(map(is_outside_exception, ancestors(node, meanings))) else [EXCEPTION]
    return {class_name(node), *sure, *assumed, BASE_EXCEPTION}


def named_by(handler):
    return handler.type.elts if isinstance(handler.type, ast.Tuple) else [handler.type]


def caught_by(handler):
    if not handler or not handler.type or not named_by(handler):
        return {BASE_EXCEPTION}
    return set.intersection(*map(classes_of, named_by(handler)))


class Raise:
    """A raise statement, with what's around it."""

    def __init__(self, node):
        self.exc, self.cause = node.exc, node.cause
        self.handlers = []  # The except clauses that it's in, innermost first. A finally block counts as None.
        self.may_join_group = False


def raises_in(scope):
    """A Raise for each of its raise statements."""
    raises = {node: Raise(node) for node in scope.nodes if isinstance(node, ast.Raise)}
    for node in scope.nodes if raises else []:
        if isinstance(node, (ast.Try, ast.TryStar)):
            for handler, body in [*((each, each.body) for each in node.handlers), (None, node.finalbody)]:
                for inner in filter(None, map(raises.get, walk(body))):
                    inner.handlers.insert(0, handler)
                    inner.may_join_group |= handler is not None and isinstance(node, ast.TryStar)
    return raises


def raised_classes(raised):
    # What an except* clause raises is put in a group with whatever else is left over.
    return [BASE_EXCEPTION] if raised.may_join_group else sorted(classes_raised_alone(raised))


def classes_raised_alone(raised):
    match raised.exc:
        case None:
            return caught_by(next(iter(raised.handlers), None))
        case ast.Name(id=name):
            handler = next((each for each in raised.handlers if each and each.name == name), None)
            if handler and name not in bound_names(handler.body):
                return caught_by(handler)
        case ast.Call():
            return classes_of(raised.exc.func)
    return classes_of(raised.exc)


def is_plain_raise(raised):
    """Whether it's sure to make just the builtin that it names. `OSError(2, "x")` makes another."""
    match raised.exc:
        case ast.Call(args=[] | [_], keywords=[]):
            known = builtin_exception(meaning(raised.exc.func))
        case _:
            known = builtin_exception(meaning(raised.exc))
    has_cause = raised.cause and not (isinstance(raised.cause, ast.Constant) and raised.cause.value is None)
    return known and not issubclass(known, NEED_ARGUMENTS) and not has_cause and not raised.may_join_group
