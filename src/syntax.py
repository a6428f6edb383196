"""The Python side of syntax.stet."""
import ast
import re
import warnings
from contextlib import contextmanager
from importlib.util import decode_source

from stet import Assigned, ForKeeping, Name, Reading, Routine, Script, Sides, Unreadable

from reader.assigned import assigned_among, names_assigned_in
from reader.calls import Code
from reader.copies import find_copies
from reader.decimals import parse_keeping_digits
from reader.deeds import Deeds
from reader.effects import Effects, find_effects
from reader.expressions import Expressions
from reader.fields import mark_fields, names_and_fields, object_fields
from reader.graph import EXACT, WARY
from reader.labels import Labels
from reader.lengths import Lengths, find_lengths, find_resized
from reader.mangling import spell_out_private_names
from reader.meanings import mark_meanings
from reader.members import Field, counter_members, field_of
from reader.objects import object_names, object_variables
from reader.origins import mark_origins
from reader.places import forget_places
from reader.privacy import Privacy
from reader.resizes import Resizes
from reader.scopes import FUNCTIONS, Scope
from reader.sharing import Sharing
from reader.sizers import Sizers
from reader.sorts import FileSorts
from reader.statements import Statements

# What Python thinks of the script's style is no part of our report.
warnings.simplefilter("ignore")

# Stet takes a value that's up to 256 records and cases deep, which is about 80 nested ifs.
MAX_DEPTH = 250

STRING_OR_LONE_EQUALS = re.compile(r"""("(?:\\.|[^"\\])*"|'(?:\\.|[^'\\])*')|(?<![=<>!:])=(?!=)""")


@contextmanager
def refusing_bad_input():
    try:
        yield
    except SyntaxError as error:
        raise Unreadable(error.lineno, error.msg) from None
    except ValueError as error:  # The bytes aren't text in the file's encoding.
        raise Unreadable(None, str(error)) from None
    except (RecursionError, MemoryError):  # Python's parser raises either one.
        raise Unreadable(None, "it's nested too deeply") from None


def shallow(value, max_depth=MAX_DEPTH):
    """Returns the value, if it's not too deep to pass to Stet."""
    level = [value]
    for _ in range(max_depth):
        fields = [getattr(each, name) for each in level for name in getattr(each, "__match_args__", ())]
        level = [item for field in fields for item in (field if isinstance(field, list) else [field])]
        if not level:
            return value
    raise RecursionError


def parse_script(source, kept_names):
    with refusing_bad_input():
        text = decode(source)
        lines = text.removesuffix("\n").split("\n")
        plain = [routine for _, routine in routines_in(text, len(lines), [])]
        if not kept_names:
            return Script(lines, [Reading(routine, None) for routine in plain])
        kept = [field_of(ast.parse(name, mode="eval").body) or name for name in kept_names]
        with_fields = routines_in(text, len(lines), [each for each in kept if isinstance(each, Field)])
        for_keeping = [ForKeeping(routine, assigned(kept, scope)) for scope, routine in with_fields]
        return Script(lines, list(map(Reading, plain, for_keeping)))


def assigned(kept, scope):
    found = assigned_among(kept, scope)
    return [Assigned(each.text(), True) if isinstance(each, Field) else Assigned(each, False) for each in found]


def routines_in(text, line_count, extras):
    forget_places()
    tree = parse_keeping_digits(text, "exec")

    # The parser alone accepts a break outside a loop, and the like. The code is thrown away.
    compile(text, "script", "exec", dont_inherit=True)

    spell_out_private_names(tree)
    top = Scope(tree)
    mark_meanings(top)
    counters, sharing = counter_members(top), Sharing(top)
    routines = list(filter(is_routine, top.with_descendants()))
    if counters or sharing.may_be_written_unnamed():
        effects = follow_fields(top, routines, counters, extras)
    else:
        effects = {scope: Effects() for scope in routines}
    mark_origins(top)
    sizers = Sizers(top)
    lengths = {scope: find_lengths(scope, sizers) for scope in routines}
    resized = follow_lengths(top, lengths, sizers)
    objects = object_variables(top)
    if counters:
        Labels(top, counters).mark()
        objects |= object_fields(top)
    sorts = FileSorts(top, sharing.is_reflective, counters)
    found = []
    for scope in routines:
        statements = Statements(scope, effects[scope], lengths[scope], resized.get(scope, {}))
        found.append((scope, shallow(routine(scope, statements, sharing, objects, sorts, line_count), MAX_DEPTH - 1)))
    return found


def follow_fields(top, routines, counters, extras):
    code = Code(top)
    deeds = Deeds(code, find_copies(code, WARY), Privacy(code), counters)
    for scope in routines:
        mark_fields(scope, counters, extras, deeds)
    return {scope: find_effects(scope, deeds) for scope in routines}


def follow_lengths(top, lengths, sizers):
    if not any(each.reread for each in lengths.values()):
        return {}
    code = Code(top)
    resizes = Resizes(code, find_copies(code, EXACT), Privacy(code), sizers)
    return {scope: find_resized(scope, each, resizes) for scope, each in lengths.items() if each.reread}


def decode(source):
    try:
        return decode_source(bytes(source))
    except LookupError:  # The coding line names something like rot13.
        raise Unreadable(None, "its encoding isn't one for text") from None


def is_routine(scope):
    return scope.parent is None or isinstance(scope.node, FUNCTIONS)


def routine(scope, statements, sharing, all_objects, file_sorts, line_count):
    node = scope.node
    shared = sharing.shared_names(scope)
    objects = object_names(scope, all_objects, statements.lengths)
    sorts = file_sorts.of_names(scope)
    assigned = names_assigned_in(scope)
    names = []
    for name in names_and_fields(scope):
        is_unset = name in assigned and not scope.is_input(name)
        flags = [name in scope.fields, scope.is_input(name), is_unset, name in shared, name in objects]
        names.append(Name(name, *flags, name in statements.lengths.measured, *sorts[name]))
    if scope.parent is None:
        return Routine("<script>", True, 1, line_count, names, statements.block(node.body))
    return Routine(scope.full_name(), False, node.lineno, node.end_lineno, names, statements.block(node.body))


def parse_equation(text):
    with refusing_bad_input():
        doubled = STRING_OR_LONE_EQUALS.sub(lambda found: found[1] or "==", text.strip())
        match parse_keeping_digits(doubled, "eval").body:
            case ast.Compare(left=left, ops=[ast.Eq()], comparators=[right]):
                return shallow(Sides(with_counters_named(left), with_counters_named(right)))
        raise Unreadable(None, "it needs two sides, with == between them")


def counter_named_by(node):
    """The text of a name or a field, as the report writes it."""
    if field := field_of(node):
        return field.text()
    return node.id if isinstance(node, ast.Name) else None


def with_counters_named(side):
    root = ast.Expression(side)
    for node in ast.walk(root):
        for place, child in ast.iter_fields(node):
            match child:
                case ast.Call(func=ast.Name(id="old"), args=[inner], keywords=[]) if name := counter_named_by(inner):
                    setattr(node, place, ast.Name(f"old({name})", ast.Load()))
                case ast.Attribute() | ast.Subscript() if name := counter_named_by(child):
                    setattr(node, place, ast.Name(name, ast.Load()))
    return Expressions(Effects(), Lengths(), {}).expression(root.body)
