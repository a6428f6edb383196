"""The Python side of syntax.stet."""
import ast
import re
import warnings
from contextlib import contextmanager
from importlib.util import decode_source

from stet import Assigned, ForKeeping, Reading, Script, Sides, Unreadable

from reader.assigned import assigned_among
from reader.decimals import parse_keeping_digits
from reader.members import Field, field_of
from reader.passes import File, lone_expression, parse

# What Python thinks of the script's style is no part of our report.
warnings.simplefilter("ignore")

# Stet takes a value that's up to 256 records and cases deep, which is about 80 nested ifs.
MAX_DEPTH = 250

STRING_OR_LONE_EQUALS = re.compile(r"""("(?:\\.|[^"\\])*"|'(?:\\.|[^'\\])*')|(?<![=<>!:])=(?!=)""")


@contextmanager
def refusing_bad_input():
    try:
        yield
    except SyntaxError as error:
        raise Unreadable(error.lineno, error.msg) from None
    except ValueError as error:  # The bytes aren't text in the file's encoding.
        raise Unreadable(None, str(error)) from None
    except (RecursionError, MemoryError):  # Python's parser raises either one.
        raise Unreadable(None, "it's nested too deeply") from None


def shallow(value, max_depth=MAX_DEPTH):
    """Returns the value, if it's not too deep to pass to Stet."""
    level = [value]
    for _ in range(max_depth):
        fields = [getattr(each, name) for each in level for name in getattr(each, "__match_args__", ())]
        level = [item for field in fields for item in (field if isinstance(field, list) else [field])]
        if not level:
            return value
    raise RecursionError


def shallow_routine(routine):
    return shallow(routine, MAX_DEPTH - 1)  # The records around it fit in the rest of the 256.


def parse_script(source, kept_names):
    with refusing_bad_input():
        text = decode(source)
        lines = text.removesuffix("\n").split("\n")
        file = File(parse(text), len(lines))
        return Script(lines, readings_for_keeping(file, kept_names) if kept_names else plain_readings(file))


def plain_readings(file):
    (routines,) = file.read([])
    return [Reading(shallow_routine(routine), None) for routine in routines.values()]


def readings_for_keeping(file, kept_names):
    kept = [field_of(ast.parse(name, mode="eval").body) or name for name in kept_names]
    plain, with_fields = file.read([], [each for each in kept if isinstance(each, Field)])
    return [
        Reading(shallow_routine(plain[scope]), ForKeeping(shallow_routine(with_fields[scope]), assigned(kept, scope)))
        for scope in plain
    ]


def assigned(kept, scope):
    found = assigned_among(kept, scope)
    return [Assigned(each.text(), True) if isinstance(each, Field) else Assigned(each, False) for each in found]


def decode(source):
    try:
        return decode_source(bytes(source))
    except LookupError:  # The coding line names something like rot13.
        raise Unreadable(None, "its encoding isn't one for text") from None


def parse_equation(text):
    with refusing_bad_input():
        doubled = STRING_OR_LONE_EQUALS.sub(lambda found: found[1] or "==", text.strip())
        match parse_keeping_digits(doubled, "eval").body:
            case ast.Compare(left=left, ops=[ast.Eq()], comparators=[right]):
                return shallow(Sides(with_counters_named(left), with_counters_named(right)))
        raise Unreadable(None, "it needs two sides, with == between them")


def counter_named_by(node):
    """The text of a name or a field, as the report writes it."""
    if field := field_of(node):
        return field.text()
    return node.id if isinstance(node, ast.Name) else None


def with_counters_named(side):
    root = ast.Expression(side)
    for node in ast.walk(root):
        for place, child in ast.iter_fields(node):
            match child:
                case ast.Call(func=ast.Name(id="old"), args=[inner], keywords=[]) if name := counter_named_by(inner):
                    setattr(node, place, ast.Name(f"old({name})", ast.Load()))
                case ast.Attribute() | ast.Subscript() if name := counter_named_by(child):
                    setattr(node, place, ast.Name(name, ast.Load()))
    return lone_expression(root.body)
