"""The Python side of syntax.stet."""
import ast
import re
import warnings
from contextlib import contextmanager
from importlib.util import decode_source

from stet import Name, Routine, Script, Sides, Unreadable

from reader.expressions import expression
from reader.meanings import mark_meanings
from reader.objects import object_names
from reader.scopes import FUNCTIONS, Scope
from reader.sharing import Sharing
from reader.statements import block, top_level_block

# What Python thinks of the script's style is no part of our report.
warnings.simplefilter("ignore")


@contextmanager
def refusing_bad_input():
    try:
        yield
    except SyntaxError as error:
        raise Unreadable(error.lineno, error.msg) from None
    except ValueError as error:  # The bytes aren't text in the file's encoding.
        raise Unreadable(None, str(error)) from None
    except (RecursionError, MemoryError):  # Python's parser raises either one.
        raise Unreadable(None, "it's nested too deeply") from None


def parse_script(source):
    with refusing_bad_input():
        text = decode(source)
        tree = ast.parse(text)

        # The parser alone accepts a break outside a loop, and the like. The code is thrown away.
        compile(text, "script", "exec", dont_inherit=True)

        mark_meanings(tree)
        top = Scope(tree)
        sharing = Sharing(top)
        lines = text.removesuffix("\n").split("\n")
        routines = [routine(scope, sharing, len(lines)) for scope in top.with_descendants() if is_routine(scope)]
        return Script(lines, routines)


def decode(source):
    try:
        return decode_source(bytes(source))
    except LookupError:  # The coding line names something like rot13.
        raise Unreadable(None, "its encoding isn't one for text") from None


def is_routine(scope):
    return scope.parent is None or isinstance(scope.node, FUNCTIONS)


def routine(scope, sharing, line_count):
    node = scope.node
    shared = sharing.shared_names(scope)
    objects = object_names(scope)
    names = [Name(name, scope.is_input(name), name in shared, name in objects) for name in scope.names()]
    if scope.parent is None:
        return Routine("<script>", True, 1, line_count, names, top_level_block(node.body))
    return Routine(scope.full_name(), False, node.lineno, node.end_lineno, names, block(node.body))


def parse_equation(text):
    with refusing_bad_input():
        doubled = re.sub(r"(?<![=<>!:])=(?!=)", "==", text.strip())
        match ast.parse(doubled, mode="eval").body:
            case ast.Compare(left=left, ops=[ast.Eq()], comparators=[right]):
                return Sides(*(expression(OldValues().visit(side)) for side in [left, right]))
        raise Unreadable(None, "it needs two sides, with == between them")


class OldValues(ast.NodeTransformer):
    def visit_Call(self, node):
        match node:
            case ast.Call(func=ast.Name(id="old"), args=[ast.Name(id=name)], keywords=[]):
                return ast.Name(f"old({name})", ast.Load())
        return node
