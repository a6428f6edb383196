#!/usr/bin/env python3
"""Puts each way to raise each class under each handler, and asks Python where it goes."""
from itertools import product

from reports import report_on

PRELUDE = """\
import asyncio, builtins
from multiprocessing import TimeoutError
class Spoiled(ValueError): pass
class Torn(Spoiled): pass
class Halt(BaseException): pass
class Logged: pass
class Recall(Logged, Halt): pass
"""
BUILTINS = ["KeyError", "LookupError", "ValueError", "IOError", "OSError", "builtins.TimeoutError"]
BUILTINS += ["Exception", "BaseException", "SystemExit", "KeyboardInterrupt"]
CLASSES = [*BUILTINS, "TimeoutError", "Spoiled", "Torn", "Halt", "Recall", "asyncio.CancelledError"]

# fail() raises each class in turn, and note() tells the test that the raise beside it was reached.
RAISES = [
    "note(); raise {0}",
    "note(); raise {0}('x') from None",
    "try: fail()\nexcept {0}: note(); raise",
    "try: fail()\nexcept ({0}, KeyError): note(); raise",
    "try: fail()\nexcept {0} as e: note(); raise e",
    "try: fail()\nexcept {0} as e:\n try: raise EOFError\n except EOFError: note(); raise e",
    "try: raise KeyError\nexcept KeyError:\n try: fail()\n finally: note(); raise",
]
GROUP_RAISES = ["try: fail()\nexcept* {0}: note(); raise", "try: fail()\nexcept* {0}: note(); raise KeyError"]


def routine(number, body, handler):
    indented = body.replace("\n", "\n  ")
    return f"def f{number}():\n a = 0\n try:\n  {indented}\n except {handler}: a = 1\n"


def escapes(function, error):
    def fail():
        raise error

    notes = []
    function.__globals__.update(fail=fail, note=lambda: notes.append(True))
    try:
        function()
    except BaseException:
        return bool(notes)
    return False


def check_exits(raises, prelude=PRELUDE, is_exact=True):
    """An exit is never missed. If the file shows all that there is to know, none is made up either."""
    cases = product(raises, CLASSES, CLASSES)
    routines = [routine(number, body.format(raised), handler) for number, (body, raised, handler) in enumerate(cases)]
    source, world = prelude + "".join(routines), {}
    report, lines = report_on(source), source.splitlines()
    exec(source, world)

    for number, text in enumerate(routines):
        errors = [eval(name, world)() for name in CLASSES]
        if "except*" in text:
            errors += [BaseExceptionGroup("", [error, EOFError()]) for error in errors]
        is_exit = any(escapes(world[f"f{number}"], error) for error in errors)
        exit_lines = [lines[int(title.split()[-1]) - 1] for title in report[f"f{number}"] if title != "end"]
        is_listed = any("note()" in line for line in exit_lines)
        assert is_listed or not is_exit, f"the raise isn't listed, in\n{text}"
        assert is_exit or not is_listed or not is_exact, f"the raise is listed, but is always caught, in\n{text}"


def check_handlers():
    """Among builtins, a raise goes just where Python sends it: to one of three handlers, or out of the routine."""
    template = """\
def f{0}():
 a = 0
 try:
  try: raise {2}{1}
  except {3}: a = 1
  except (EOFError, {4}): a = 2
 except LookupError: a = 3
 return a
"""
    cases = product(["", "()", "('x') from None"], BUILTINS, BUILTINS, BUILTINS)
    routines = [template.format(number, *case) for number, case in enumerate(cases)]
    source, world = PRELUDE + "".join(routines), {}
    report = report_on(source)
    exec(source, world)

    for number, text in enumerate(routines):
        try:
            wanted = ("return", [f"a == {world[f'f{number}']()}"])
        except BaseException:
            wanted = ("raise", ["a == 0"])
        exits = [(title.split()[0], each.printed) for title, each in report[f"f{number}"].items()]
        assert exits == [wanted], f"it has the exits {exits}, in\n{text}"


check_handlers()
check_exits(RAISES)
check_exits(GROUP_RAISES, is_exact=False)
check_exits(RAISES, "from math import *\n" + PRELUDE, is_exact=False)
