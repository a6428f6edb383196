"""The Python side of syntax.stet."""
import ast
import warnings
from importlib.util import decode_source

from stet import Name, Routine, Script, Unreadable

from reader.scopes import FUNCTIONS, Scope
from reader.statements import block

# What Python thinks of the script's style is no part of our report.
warnings.simplefilter("ignore")


def parse_script(source):
    try:
        text = decode_source(bytes(source))
        tree = ast.parse(text)

        # The parser alone accepts a break outside a loop, and the like. The code is thrown away.
        compile(text, "script", "exec", dont_inherit=True)

        scopes = Scope(tree).with_descendants()
        lines = text.removesuffix("\n").split("\n")
        routines = [routine(scope, len(lines)) for scope in scopes if is_routine(scope)]
        return Script(lines, routines)
    except SyntaxError as error:
        raise Unreadable(error.lineno, error.msg) from None
    except (ValueError, LookupError) as error:  # The bytes aren't text in the file's encoding.
        raise Unreadable(None, str(error)) from None
    except (RecursionError, MemoryError):  # Python's parser raises either one.
        raise Unreadable(None, "it's nested too deeply") from None


def is_routine(scope):
    return scope.parent is None or isinstance(scope.node, FUNCTIONS)


def routine(scope, line_count):
    node = scope.node
    names = [Name(name, scope.is_input(name)) for name in scope.names()]
    if scope.parent is None:
        return Routine("<script>", True, 1, line_count, names, block(node.body))
    return Routine(scope.full_name(), False, node.lineno, node.end_lineno, names, block(node.body))
