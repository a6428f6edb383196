# Notes
README.md explains the terms that are used here, such as holder, batch and drift.

## Rules that must always hold
1. An equation that's printed, accepted or kept at an exit is true there, whichever way the routine went. Nothing that the file itself shows makes it false, such as one name for a list and a number, two names for one object, or a helper that changes it. The only exceptions are README.md's limits. For `--keep`, this is about every run that starts from what was taken to be true.
2. A counter that was given a nonlinear or unknown value keeps none of its old relationships.
3. My equation is accepted whenever it follows from the printed ones, however I arrange its terms, and never otherwise.
4. When my equation is refused, I'm shown a path to that exit on which its sides differ, and the amount is right. For `--keep`, the path starts from what was taken to be true. If the equation is only refused for naming a possible list, the path gives that list, and has no amounts.
5. No path that I'm shown goes on past an `assert False`.
6. One value is never counted as two: counters that one statement gives the same value are known to be equal, and a drift has one name for it. But after `same = totals`, each name has fields and a length of its own. Two calls give unrelated values, even if they're written alike, except for two readings of one length.
7. A tally that adds a batch's length to both sides of my equation isn't refused just for reading that length twice, or for putting the batch's ballots into new lists of its own.
8. The printed equations and the verdicts of `--expect` are the same with and without `--keep`.
9. `--keep` never passes over, without a word, a routine that assigns a field which my equation names.
10. No number is ever rounded or overflows.
11. My script is read, and never run.

## Other rules
### Routines and the report
- Every function and method is a routine. The top level is one if it's asked for, makes a linear assignment of more than lengths, has an equation, or is the only place to check an equation. There `__name__ == "__main__"` is true.
- Equations are printed with whole coefficients in lowest terms. Fields are ordered among the names by first appearance, and a key is printed in double quotes. A key in a dictionary that's written out counts as an appearance.
- In class `C`, a name or an attribute `__x` is written `_C__x` if the file also spells it that way.
- A routine that has only some of an equation's counters is marked "not checked". An equation that's checked nowhere, isn't linear or uses `len` is refused with exit code 2. So is one with `Fraction(1, 3)` or `10**-2`, which has to say `1/3` or `0.01`.
- A drift's path is one with the fewest steps. It lists every turn, but only the assignments that affect the equation.
- A file that's nested more deeply than about 80 `if`s is refused with exit code 2. A chain of `elif`s or a long sum isn't nesting.

### Numbers and unknown values
- A float counts as an exact fraction: `0.1` is one tenth, with every digit as it's written, and `x / 3` is a third of x. One whose exponent is beyond 1,000, or that's infinite to Python, is unknown.
- `True` and `False` aren't numbers. `Fraction(a, b)` is `a / b`, and a power of whole literals is a constant if its exponent is at most 1,000.
- A counter that may be unset at an exit is in no equation there. A path goes on past the reading of an unset name, or of its length, and a drift then says "no value is given to x". After `del x`, a drift shows an unknown value, `<x from line 5>`.
- `a, b = c, d = totals()` leaves `a` and `c` unrelated, since Python unpacks the result twice. They're only known to be equal if the right side has an item for each target, as in `a, b = c, d = g(), h()`. Each name that's captured by a `case`, or bound by a `:=` that may be skipped, gets an unknown of its own too.
- A comprehension's own variables aren't counters.
- A global or a captured local that other code in the file may assign meanwhile loses its relationships at every call and turn of a `for`, at a `+=` that may run such code, and at every attribute or item that isn't a counter. So do all the outer names of a generator or an async function, and of any routine in a file that can reach its own namespace: by `globals`, `locals`, `vars`, `exec`, `eval`, `import *`, `sys.modules`, `__main__`, `__import__`, `import_module`, `getmodule`, `__globals__`, `f_globals` or `f_locals`.

### Branches and exceptions
- A test that's `True`, `False` or a number only goes one way.
- An `assert` always fails if its test is `False` or a literal zero. Any other may pass, and teaches no equation. A failed one isn't an exit, and any handler may catch it. An exit that can only be reached by passing one that always fails isn't listed. One in a class's body or in another function is part of a call, which may return.
- An uncaught `raise` is an exit: one that nothing in the routine is sure to catch. A re-raise has the class that its handler names, and a raise in an `except*` clause may leave as part of a group.
- An imported exception class is taken to be an `Exception`, apart from `asyncio.CancelledError`. So is one that's stored, or that a call returns.
- Inside a `try`, any call may raise, and so may arithmetic on a name that might be unset or not a number. A `raise` of a builtin with at most one argument passes by the handlers that name only other builtins. Making any other exception is a call, so any handler may catch it. Any `with` but `with open(…)` may swallow an exception.
- `open`, `sys.exit`, `Fraction` and the builtin exceptions are only recognized where their names can't mean anything else, so never in a file that uses `import *`. There, `sys.exit()` is an ordinary call, and not an exit.

### Lists and strings
- A name that's used as a list, a string or another object isn't a counter. Nor is one that's annotated as one, or is given one by a default or anywhere in the file. Nor are those that are assigned to or from it, unless one of them is given a number, or a sum of a name and a length. Names that share an unknown value count as assigned from each other, but names that share `None` don't.
- Names that share what's plainly a list, a string or the like, such as `[]`, `[0] * n` or `rows[:]`, are in no equation, but a drift counts it as one value.
- One path that gives a counter a list, a string or the like is enough to keep it out of an exit's equations. An annotation, a default and `*rest` plainly give one too. What's made from a possible list by `+`, `-`, `*`, `%`, `|`, `&`, `^`, `and`, `or` or `if` may be one.
- A sum is a number if any of its terms surely is, so a counter stays one whatever is added to it. A literal number surely is, and so is a quotient, a power, and the result of `len`, `int`, `float`, `round`, `abs` or `Fraction`. So is an unknown value that's annotated as `int`, `float` or `Fraction`, or has been added to a number.
- On entry, a global or a captured name may hold a list if any part of the file may give it one, whatever the order of those lines. It's surely a number if the file only gives it numbers. A call that may assign it may give it a list if other code may.
- A name that may hold a list still may after a binding that might not happen: a `:=` that may be skipped, a capture by a `case` that may not match, an `import`, a `def` or a `class`.
- An equation isn't established at an exit where one of its counters may hold a list. If its sides would differ even as numbers, I'm shown that drift. Otherwise I'm told "size may be a list, a string or the like", with a path that gives the list, and no amounts.

### Fields
- An attribute and a key of one name both count, but are different fields.
- A deeper field, such as `a.b.n`, isn't a counter. Nor is one of the file's properties, which is any decorated method, `property(…)` or descriptor. Nor is one whose holder may be a namespace, such as `globals()` or a `__dict__`, or may have one of the file's hooks.
- A field may hold a list on entry, or once it's unknown, if any part of the file may give one to a field of that name. A string also counts if it's given to a dictionary that this holder was copied from. A field is surely a number if the file gives it a literal one, and nothing but numbers.
- Inside a `try`, using a field may raise an `AttributeError` or a `KeyError`, as well as what arithmetic may, until the routine has given it a number.
- Giving the holder `{"counted": 0}` or `dict(counted=0)` sets those keys, apart from any that a later `**` or computed key may replace. A `:=` sets none. `Counter()` and `defaultdict(int)` set every key to 0. Any other value makes its fields unknown.
- Assigning `a[key]` makes all keys unknown, as `a.clear()`, `a.update(…)` and the like do. Both fields are 0 after `a.n = b.n = 0`, even if `a` may be `b`.
- The file's own code may run in a call, however indirect, a property, a `yield` or an `await`. A call of a method may run any in the file that has its name and fits its arguments, or for `self`, any in a related class. A function that's ever returned, or handed to outside code other than a builtin, may run at nearly any outside call or turn of a `for`. `exec`, `eval` and the like may change any field.
- The file's own code also runs wherever something that holds it is gone through: a generator or a `map` at `pile += feed`, `rows[:] = feed` or `**feed`, and a factory at a key of its `defaultdict`, or of an outside object that was handed it. An inherited `.get` may run a subclass's methods, a class pattern may run properties, and a coroutine that was handed over runs with the event loop. A key that may run code which changes a counter is unknown when it's read.
- A holder is also handed to outside code if a helper hands it over, or if it's inside another object. If it has keys, the holders that may be the same object lose all their keys, and likewise for attributes.
- What outside code returns may be, or have in any item or attribute, anything that the call was handed. So may a caught exception have what was raised. Handing over a function hands over what it returns. But a holder or a batch that's read from an attribute of `load(path)` isn't `path`, unless the file shows that to be a list or a holder, or the function has a class's name.

### Lengths
- A length that a name had on entry is named after the routine's first line. If it was read and then may have changed size, the new length is named after the line that may have changed it.
- A batch may change size wherever it or a copy is resized, whether by the routine or by code in the file that may run: by a method such as `append` or `pop`, by `+=` or the like, by assigning or deleting an item, or by reading one from what the file shows to be a `defaultdict`. So it may where one of its attributes is resized, or is given anything but a constant or a number.
- It also may at a `yield` or an `await`, and where outside code is handed it inside another object, or as the receiver of a method. Builtins such as `sum`, `sorted` and `str` don't change it, and nor do methods such as `count` and `sort`. Handing over one of its items, its attributes or a fresh copy such as `batch[:]` doesn't either.
- A name that's only ever plainly given a string, a tuple or the like, or is a parameter that's annotated as one, can't change size.
- Two lists that may have come from outside code may be one, such as two parameters. So `other.append(x)` changes `len(batch)`, and so does `save(other)` if the routine assigns `len(other)` too. `other += more` does if the file shows a list on either side: by giving it one, by an annotation, or by a use such as `other.sort()`. `totals[kind] += 1` only does if the file assigns keys of `batch` too.
- A batch isn't the list that it was taken from. It may be another part of its pair if the file writes one object in that pair twice.
- The lists that the file makes include those from a helper, a slice, `copy.copy`, and the factory of a `defaultdict` or a data class.
- If the file has a `__len__`, a length also changes with the attributes that it reads. If any `__len__` does more than read its own object, every `len` in the file is an ordinary call.
- Reading a length changes no global. Inside a `try` it may raise, until it's been used in an assignment. A name whose length is in no assignment is read by an ordinary call.

### --keep
- A field that the routine doesn't mention still counts, if it has the holder. Any other missing counter means "not checked".
- A dictionary, `Counter()` or `defaultdict(int)` assigns the keys that it sets. `totals = load()` assigns none.
- A routine that assigns one of an equation's fields is marked "not checked" even if it lacks all of the counters. A top level that assigns one is always listed. If it's only listed for `--keep`, it gets no verdicts of `--expect`.
- The counters of an equation that's taken to be true on entry are numbers there, unless they may be lists.
- A drift's amounts are simplified by what was taken to be true, in terms of the counters that appear first.
- Its verdicts follow those of `--expect`, and count alike in the summary and the exit code.
- The exit code is 2 if one uses `old` or names a counter that no routine has, if none is checked, or if they contradict each other. With `--routine`, any routine in the file may have the counter. One equation that's checked nowhere is allowed if another is checked.
