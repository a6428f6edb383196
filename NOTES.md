# Notes

## Open questions about the spec
- **Should a list with a counter's name be treated like a heading?** The ticket only speaks of strings. So after `PILES = {"received": []}`, `totals["received"]` is still no counter in a routine that only adds a name to it, and `--keep` marks that routine "not checked". The alternative prints an equation that's false if another file passes `PILES` in.
- **Should "not checked" change the exit code?** It doesn't, so a run in which a routine that assigns one of my fields couldn't be checked can still exit with 0.

## Rules that must always hold
1. An equation that's printed at an exit is true there, whichever way the routine went, and even if it uses one name for a list and for a number, two names hold one object, or a helper changes it.
2. A counter that was given a nonlinear or unknown value keeps none of its old relationships.
3. My equation is accepted whenever it follows from the printed ones, however I arrange its terms, and never otherwise.
4. When my equation is refused, I'm shown a path to that exit on which its sides differ, and the amount is right. If it's only refused for naming a possible list, the path gives that list, and has no amounts.
5. No number is ever rounded or overflows.
6. My script is read, and never run.
7. Counters that one statement gives the same value are known to be equal. Two calls give unrelated values, even if they're written alike, except for two readings of one length.
8. A drift never counts one value as two different unknowns. But after `same = totals`, each name has fields and a length of its own.
9. No path that I'm shown goes on past an `assert False`.
10. An equation is kept only if every run that starts from what was taken to be true ends with it true. Otherwise I'm shown a path from such a start, with the right amount.
11. The printed equations and the verdicts of `--expect` are the same with and without `--keep`.
12. A tally that adds a batch's length to both sides of my equation isn't refused just for reading that length twice.
13. `--keep` never passes over, without a word, a routine that assigns a field which my equation names.
14. No equation is printed, accepted or kept that's false because of something the file itself shows, outside README.md's limits.
15. A tally isn't refused just for putting a batch's ballots into new lists of its own.

## Other rules
- A test may go either way, unless it's `True`, `False` or a number. So the path shown for a drift may be one that no input takes.
- An `assert` always fails if its test is `False` or a literal zero. Any other may pass, and teaches no equation. A failed one isn't an exit, and any handler may catch it. An exit that can only be reached by passing one that always fails isn't listed. One in a class's body or in another function is part of a call, which may return.
- A path goes on past the reading of an unset name, and a drift then says "no value is given to x". After `del x`, a drift shows an unknown value, `<x from line 5>`.
- Floats count as exact fractions: `0.1` is one tenth, with every digit as it's written, and `x / 3` is a third of x. One whose exponent is beyond 1,000, or that's infinite to Python, is unknown. A routine that really computes in floats may miss a printed equation by its rounding.
- An uncaught `raise` is an exit: one that nothing in the routine is sure to catch. An exception from a call that leaves the routine isn't listed as one. A re-raise has the class that its handler names, and a raise in an `except*` clause may leave as part of a group.
- An imported exception class is taken to be an `Exception`, apart from `asyncio.CancelledError`. So is one that's stored, or that a call returns.
- The equations at an exit are a basis: all others follow from them. They're printed with whole coefficients in lowest terms.
- The path that's shown is one with the fewest steps. It lists every turn, but only the assignments that affect the equation.
- An unknown value in an amount is written as `<size from line 5>`. One that a statement gives to several counters is named after the leftmost. A counter that may be unset at an exit is in no equation there.
- `a, b = c, d = totals()` leaves `a` and `c` unrelated, since Python unpacks the result twice. They're only known to be equal if the right side has an item for each target, as in `a, b = c, d = g(), h()`. Each name that's captured by a `case`, or bound by a `:=` that may be skipped, gets an unknown of its own too.
- A routine that has only some of an equation's counters is marked "not checked", which doesn't change the exit code. An equation that's checked nowhere, or isn't linear, is refused with exit code 2.
- An expected equation can't use `Fraction(1, 3)` or `10**-2`. It's refused with exit code 2, and has to say `1/3` or `0.01`.
- Every function and method is a routine. The top level is one if it's asked for, makes a linear assignment of more than lengths, has an equation, or is the only place to check an equation. There `__name__ == "__main__"` is true.
- A name that's used as a list, a string or another object isn't a counter. Nor is one that's annotated as one, or is given one by a default or anywhere in the file. Nor are those that are assigned to or from it, unless one of them is given a number, or a sum of a name and a length. Names that share an unknown value count as assigned from each other, but names that share `None` don't.
- Names that share what's plainly a list, a string or the like, such as `[]`, `[0] * n` or `rows[:]`, are in no equation, but a drift counts it as one value.
- A counter that's plainly given a list, a string or the like is in no printed equation until it's given something else. One path to the exit is enough. Nor is one that's copied from it meanwhile, or made from it by `+`, `-`, `*`, `%`, `|`, `&`, `^`, `and`, `or` or `if`. An annotation, a default and `*rest` plainly give one too.
- A sum is a number if any of its terms surely is, so a counter stays one whatever is added to it. A literal number surely is, and so is a quotient, a power, and the result of `len`, `int`, `float`, `round`, `abs` or `Fraction`. So is an unknown value that's annotated as `int`, `float` or `Fraction`, or has been added to a number.
- On entry, a global or a captured name may hold a list if any part of the file may give it one, whatever the order of those lines. It's surely a number if the file only gives it numbers. A call that may assign it may give it a list if other code may.
- A name that may hold a list still may after a binding that might not happen: a `:=` that may be skipped, a capture by a `case` that may not match, an `import`, a `def` or a `class`.
- An equation isn't established at an exit where one of its counters may hold a list. If its sides would differ even as numbers, I'm shown that drift. Otherwise I'm told "size may be a list, a string or the like", with a path that gives the list, and no amounts.
- `open`, `sys.exit`, `Fraction` and the builtin exceptions are only recognized where their names can't mean anything else, so never in a file that uses `import *`. There, `sys.exit()` is an ordinary call, and not an exit.
- A comprehension's own variables aren't counters.
- In class `C`, a name or an attribute `__x` is written `_C__x` if the file also spells it that way.
- `True` and `False` aren't numbers. `Fraction(a, b)` is `a / b`, and a power of whole literals is a constant if its exponent is at most 1,000.
- A global or a captured local that other code in the file may assign meanwhile loses its relationships at every call and turn of a `for`, at a `+=` that may run such code, and at every attribute or item that isn't a counter. So do all the outer names of a generator or an async function, and of any routine in a file that can reach its own namespace: by `globals`, `locals`, `vars`, `exec`, `eval`, `import *`, `sys.modules`, `__main__`, `__import__`, `import_module`, `getmodule`, `__globals__`, `f_globals` or `f_locals`.
- Inside a `try`, any call may raise, and so may arithmetic on a name that might be unset or not a number. A `raise` of a builtin with at most one argument passes by the handlers that name only other builtins. Making any other exception is a call, so any handler may catch it. Any `with` but `with open(…)` may swallow an exception.
- A file that's nested more deeply than about 80 `if`s is refused with exit code 2. A chain of `elif`s or a long sum isn't nesting.

### Fields
- A field is a name, its holder, with one attribute or one literal string key. It's a counter if the file somewhere gives a field of that name a literal number, or uses `+=` or `-=` on one. Deeper ones, and the file's properties, aren't. An attribute and a key of one name both count, but are different fields. Any decorated method, `property(…)` or descriptor of the file's is a property.
- Nor is a field a counter if its holder may be a namespace, such as `globals()` or a `__dict__`, or may have one of the file's hooks, such as `__setattr__` or `__getitem__`.
- A field may hold a list on entry, or once it's unknown, if any part of the file may give one to a field of that name. A string only counts if the file shows that it's given to this holder, or to a dictionary that this one was copied from. It's surely a number if the file gives it a literal one, and nothing but numbers.
- Inside a `try`, using a field may raise an `AttributeError` or a `KeyError`, as well as what arithmetic may, until the routine has given it a number.
- The rules for counters and lists apply. Fields are ordered among the names by first appearance, and a key is printed in double quotes. If the holder has a value on entry, so has the field.
- Giving the holder `{"counted": 0}` or `dict(counted=0)` sets those keys, apart from any that a later `**` or computed key may replace. A key in it counts as an appearance. A `:=` sets none. `Counter()` and `defaultdict(int)` set every key to 0. Any other value makes its fields unknown.
- Assigning `a.n` makes `b.n` unknown, and assigning `a[key]` makes all keys unknown, as `a.clear()`, `a.update(…)` and the like do. But a dictionary that the routine made, and hasn't yet copied, stored or handed on, is no other holder. By rule 7, both are 0 after `a.n = b.n = 0`.
- A field becomes unknown wherever code in the file that assigns one of that name may run: in a call, however indirect, a property, a `yield` or an `await`. A call of a method may run any in the file that has its name and fits its arguments, or for `self`, any in a related class. A function that's ever returned, or handed to outside code other than a builtin, may run at nearly any outside call or turn of a `for`. `exec`, `eval` and the like may change any field.
- The file's own code also runs wherever something that holds it is gone through: a generator or a `map` at `pile += feed`, `rows[:] = feed` or `**feed`, and a factory at a key of its `defaultdict`, or of an outside object that was handed it. An inherited `.get` may run a subclass's methods, a class pattern may run properties, and a coroutine that was handed over runs with the event loop. A key that may run code which changes a counter is unknown when it's read.
- All of a holder's fields become unknown when it, or a copy, is handed to code outside the file, even by a helper or inside another object. If it has keys, all keys of holders that may be the same object do too, and likewise for attributes. `print`, `len`, `.get`, `.items`, `.keys` and `.values` change none.
- What outside code returns may be, or have in any item or attribute, anything that the call was handed. So may a caught exception have what was raised. Handing over a function hands over what it returns. But a holder or a batch that's read from an attribute of `load(path)` isn't `path`, unless the file shows that to be a list or a holder, or the function has a class's name.
- A name that's no holder isn't the same object as one, unless the file copies or passes one to the other. So `self.received` keeps its equations across `log(ballot)`.

### Lengths
- The builtin `len` of a plain name is one value, until the name is given something else or what it holds may change size. It's carried through sums and constant multiples.
- A length isn't a counter. It's in no printed equation, and an equation of mine that uses `len` is refused with exit code 2.
- A drift writes it as `<len(batch) from line 3>`, after the line that gave `batch` its value, or the routine's first line if it had that value on entry. If it was read and then may have changed size, the new length is named after the line that may have changed it. If `batch` is unset, I'm told that no value is given to it.
- A batch may change size wherever it or a copy is resized, whether by the routine or by code in the file that may run: by a method such as `append` or `pop`, by `+=` or the like, by assigning or deleting an item, or by reading one from what the file shows to be a `defaultdict`. So it may where one of its attributes is resized, or is given anything but a constant or a number.
- It also may at a `yield` or an `await`, and wherever it's handed to code outside the file, even inside another object or as the receiver of a method. Builtins such as `sum`, `sorted` and `str` don't change it, and nor do methods such as `count` and `sort`. Handing over one of its items, its attributes or a fresh copy such as `batch[:]` doesn't either.
- A name that's only ever plainly given a string, a tuple or the like, or is a parameter that's annotated as one, can't change size.
- Two lists that may have come from outside code may be one, such as two parameters. So `other.append(x)` changes `len(batch)`, and so does `save(other)` if the routine assigns `len(other)` too. `other += more` does if the file shows a list on either side: by giving it one, by an annotation, or by a use such as `other.sort()`. `totals[kind] += 1` only does if the file assigns keys of `batch` too. A batch isn't one of its own items, the list that it came from, or another part of the pair that it was unpacked from, unless the file writes one object in that pair twice.
- A list that the file makes isn't the batch unless the file shows it, even if it's saved or measured. That includes one from a helper, a slice, `copy.copy`, or the factory of a `defaultdict` or a data class.
- If the file has a `__len__`, a length also changes with the attributes that it reads. If any `__len__` does more than read its own object, every `len` in the file is an ordinary call.
- Reading a length changes no global. Inside a `try` it may raise, until it's been used in an assignment. A name whose length is in no assignment is read by an ordinary call.

### --keep
- An equation is checked at every exit of each routine that assigns one of its counters. A field that the routine doesn't mention still counts, if it has the holder. Any other missing counter means "not checked". A dictionary, `Counter()` or `defaultdict(int)` assigns the keys that it sets. An assignment to a computed key, such as `totals[kind] += 1`, assigns each of that holder's keys. Calling a helper doesn't assign a counter, and nor does `totals = load()`.
- A routine that assigns one of an equation's fields is marked "not checked" if it lacks any of the counters, even all of them, or reaches no exit. A top level that assigns one is always listed.
- On entry, every such equation whose counters all have values is taken to be true. In `__init__`, none is. Its counters are then numbers, unless they may be lists.
- A drift's amounts are simplified by what was taken to be true, in terms of the counters that appear first.
- Its verdicts follow those of `--expect`, and count alike in the summary and the exit code.
- The exit code is 2 if one uses `old` or names a counter that no routine has, if none is checked, or if they contradict each other. With `--routine`, any routine in the file may have the counter. One equation that's checked nowhere is allowed if another is checked.
- A top level that's only listed for `--keep` gets no verdicts of `--expect`.
