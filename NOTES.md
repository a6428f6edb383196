# Notes

## Open questions about the spec
- **Should using a name as a list show that it holds one at that point?** Only a statement that plainly gives it one does. So after `rows = 0; rows = load(); rows.sort(); seen = rows; rows += more`, the names are taken for numbers, and `rows == more + seen` is printed, which is false of lists. The alternative would drop a name's equations after any such use, and so lose true ones, as after `total.bit_length()`.
- **How do rules 4 and 8 apply to lists?** We take them to be about numbers. After `rows = 0; rows = []; seen = rows`, `seen == rows` isn't printed, so it's refused, though Python finds the two equal. Its drift gives each name an unknown value of its own. The alternative is to mark it "not checked" at that exit, which wouldn't fail the run.

## Rules that must always hold
1. An equation that's printed at an exit is true there, whichever way the routine went, and even if it uses one name for a list and for a number.
2. A counter that was given a nonlinear or unknown value keeps none of its old relationships.
3. My equation is accepted whenever it follows from the printed ones, however I arrange its terms, and never otherwise.
4. When my equation is refused, I'm shown a path to that exit on which its sides differ, and the amount is right.
5. No number is ever rounded or overflows.
6. My script is read, and never run.
7. Counters that one statement gives the same value are known to be equal. Two calls give unrelated values, even if they're written alike.
8. A drift never counts one value as two different unknowns.
9. No path that I'm shown goes on past an `assert False`.

## Other rules
- A test may go either way, unless it's `True`, `False` or a number. So the path shown for a drift may be one that no input takes.
- An `assert` always fails if its test is `False` or a literal zero. Any other may pass, and teaches no equation. A failed one isn't an exit, and any handler may catch it. An exit that can only be reached by passing one that always fails isn't listed. One in a class's body or in another function is part of a call, which may return.
- A path goes on past the reading of an unset name, and a drift then says "no value is given to x". After `del x`, a drift shows an unknown value, `<x from line 5>`.
- Floats count as exact fractions: `0.1` is one tenth, with every digit as it's written, and `x / 3` is a third of x. One whose exponent is beyond 1,000, or that's infinite to Python, is unknown. A routine that really computes in floats may miss a printed equation by its rounding.
- An uncaught `raise` is an exit: one that nothing in the routine is sure to catch. An exception from a call that leaves the routine isn't listed as one. A re-raise has the class that its handler names, and a raise in an `except*` clause may leave as part of a group.
- An imported exception class is taken to be an `Exception`, apart from `asyncio.CancelledError`. So is one that's stored, or that a call returns.
- The equations at an exit are a basis: all others follow from them. They're printed with whole coefficients in lowest terms.
- The path that's shown is one with the fewest steps. It lists every turn, but only the assignments that affect the equation.
- An unknown value in an amount is written as `<size from line 5>`. One that a statement gives to several counters is named after the leftmost. A counter that may be unset at an exit is in no equation there.
- `a, b = c, d = totals()` leaves `a` and `c` unrelated, since Python unpacks the result twice. They're only known to be equal if the right side has an item for each target, as in `a, b = c, d = g(), h()`. Each name that's captured by a `case`, or bound by a `:=` that may be skipped, gets an unknown of its own too.
- A routine that has only some of an equation's counters is marked "not checked", which doesn't change the exit code. An equation that's checked nowhere, or isn't linear, is refused with exit code 2.
- An expected equation can't use `Fraction(1, 3)` or `10**-2`. It's refused with exit code 2, and has to say `1/3` or `0.01`.
- Every function and method is a routine. The top level is one if it's asked for, makes a linear assignment, or is the only place to check an equation. There `__name__ == "__main__"` is true.
- A name that's used as a list, a string or another object isn't a counter. Nor is one that's annotated as one, or is given one by a default or anywhere in the file. Nor are those that are assigned to or from it, unless one of them is given a number. Names that share an unknown value count as assigned from each other, but names that share `None` don't.
- Names that share what's plainly a list, a string or the like, such as `[]`, `[0] * n` or `rows[:]`, aren't made equal.
- A counter that's plainly given a list, a string or the like is in no printed equation until it's given something else. One path to the exit is enough. Nor is one that's copied from it meanwhile, or made from it by `+`, `-`, `*`, `%`, `|`, `&`, `^`, `and`, `or` or `if`. An annotation, a default and `*rest` plainly give one too.
- A sum is a number if any of its terms surely is, so a counter stays one whatever is added to it. A literal number surely is, and so is a quotient, a power, and the result of `len`, `int`, `float`, `round`, `abs` or `Fraction`. So is an unknown value that's annotated as `int`, `float` or `Fraction`, or has been added to a number.
- On entry, a global or a captured name may hold a list if any part of the file may give it one, whatever the order of those lines. It's surely a number if the file only gives it numbers. A call that may assign it may give it a list if other code may.
- A name that may hold a list still may after a binding that might not happen: a `:=` that may be skipped, a capture by a `case` that may not match, an `import`, a `def` or a `class`.
- An equation isn't established at an exit where one of its counters may hold a list. I'm shown a path on which its sides would differ even as numbers, or else one that gives the list. On it, each name that may be given a list gets an unknown value of its own. If those cancel out, the drift says "size may be a list, a string or the like".
- `open`, `sys.exit`, `Fraction` and the builtin exceptions are only recognized where their names can't mean anything else, so never in a file that uses `import *`. There, `sys.exit()` is an ordinary call, and not an exit.
- A comprehension's own variables aren't counters.
- In class `C`, `__x` is written `_C__x` if the file also spells it that way.
- `True` and `False` aren't numbers. `Fraction(a, b)` is `a / b`, and a power of whole literals is a constant if its exponent is at most 1,000.
- A global or a captured local that other code in the file may assign meanwhile loses its relationships at every call, attribute, item and turn of a `for`. So do all the outer names of a generator or an async function, and of any routine in a file that can reach its own namespace: by `globals`, `locals`, `vars`, `exec`, `eval`, `import *`, `sys.modules`, `__main__`, `__import__`, `import_module`, `getmodule`, `__globals__`, `f_globals` or `f_locals`.
- Inside a `try`, any call may raise, and so may arithmetic on a name that might be unset or not a number. A `raise` of a builtin with at most one argument passes by the handlers that name only other builtins. Making any other exception is a call, so any handler may catch it. Any `with` but `with open(…)` may swallow an exception.
- A file that's nested more deeply than about 80 `if`s is refused with exit code 2. A chain of `elif`s or a long sum isn't nesting.
