# Tally Equation Finder
Finds the exact linear equations that hold among a Python routine's counters at each of its exits. Give it an equation that you expect, and it either confirms it, or shows a path on which the two sides drift and by how much. It reads your script and never runs it.

## Running it
Build it with `stet build`, which needs Python 3.11 or later and a C compiler. That writes tmp/main, and beside it a folder main.foreign that has to stay with it.

    tmp/main examples/results.py --routine recount

prints

    recount, line 16
      at the return on line 25
        old(pending) == pending + counted + rejected
        2*old(pending) == 2*pending + sheets

`old(x)` is what a parameter, a global or a field of one held on entry.

    tmp/main examples/results.py --routine tally --expect "received == counted + rejected + set_aside"

prints

    tally, line 1
      at the return on line 13
        no equations
        NOT ESTABLISHED: received == counted + rejected + set_aside
          on this path, the left side ends 1 more than the right
          line  code                                           way            left - right
             2  received = counted = rejected = set_aside = 0                 0
             3  for ballot in ballots:                         next item
             4  received += 1                                                 1
             5  if ballot.is_valid:                            false
             7  elif ballot.is_provisional:                    false
             9  elif ballot.is_late:                           true
            10  continue
             3  for ballot in ballots:                         no more items
            13  return counted

    1 of 1 check failed

To check that methods leave the books balanced if they found them so,

    tmp/main examples/center.py --routine Center.void --keep "self.received == self.counted + self.rejected"

prints

    Center.void, line 12
      at the end, after line 13
        self.rejected == old(self.rejected) + 1
        NOT KEPT: self.received == self.counted + self.rejected
          on this path, the left side ends 1 less than the right
          line  code                way  left - right
            13  self.rejected += 1       -1

    1 of 1 check failed

| Option | What it does |
|-|-|
| `-e`, `--expect EQUATION` | Checks it at every exit of each routine that has all its counters. Write it with `==` or `=`, in any linear arrangement. It can be repeated. |
| `-k`, `--keep EQUATION` | Checks it at every exit of each routine that assigns one of its counters, or a computed key of its holder, as `totals[kind] += 1` does. One that assigns a field and can't be checked is marked "not checked". Each such equation is taken to be true on entry, except in `__init__`. It can't use `old`. It can be repeated. |
| `-r`, `--routine NAME` | Reports only on this one, such as `tally`, `Center.tally` or `"<script>"` for the top level. It can be repeated. |
| `--skip-raises` | Leaves out the exits by `raise` and `sys.exit`. |

It exits with 0 if every check passed, 1 if one failed, 2 for a bad file, option or equation, and 3 if its output was lost.

## What it follows
Counters are plain names, and fields such as `self.counted` and `totals["counted"]`. Sums, and products and quotients by constants, are carried exactly. So is the length of a plain name. Any other value is unknown, including `box.count()` and `x // 2`. Counters that one statement gives the same unknown value are equal, as after `received = pending = box.count()`, and a drift calls that value `<received from line 2>`, after the leftmost. It follows branches, loops, `match`, `try` and `with`, and takes it that any test may go either way. So an equation that holds only because of what the conditions say isn't established.

`len(batch)` is one value however often it's read, so `received += len(batch)` and `counted += len(batch)` keep the two in step. It's no counter, so it's in no printed equation and can't be in yours. A drift calls it `<len(batch) from line 3>`, after the line that gave `batch` its value. It's a new value once `batch` is given something else, **or may have changed size,** as by `batch.pop()`, through a copy or a helper, or by being handed to outside code, as in `save(batch)`. The drift then shows that line. If you know that it's harmless, save the length before it. A list that the file makes isn't the batch unless the file shows it, so you can sort the ballots into lists of your own, and save those.

A field is a name, its holder, with one attribute or one literal string key. It's a counter if the file somewhere gives a field of that name a literal number, or uses `+=` or `-=` on one. Two holders may be one object, so assigning `a.n` makes `b.n` unknown, unless one of them is a dictionary that the routine made and hasn't copied, stored or handed on. A field also becomes unknown wherever code in the file that assigns one of that name may run, as a generator does at `pile += feed`. Strings under the same names, such as headings, are only taken to be in your holder if the file shows it.

Where the file shows an object or its own code going somewhere that can't be followed, whatever that may change becomes unknown. So after `box = Box(batch)`, with a class from another file, handing over any of `box`'s attributes may change the batch.

**Code outside the file is assumed to change fields only when it's handed the holder or a copy,** as in `save(totals)` or `totals.clear()`. Then all its fields become unknown, and so do those of the routine's other holders that may be the same object. `print`, `len`, `.get`, `.items`, `.keys` and `.values` change none. So you can be told a false equation if outside code keeps a holder and changes it in a later call, or is handed it under a name that nothing in the file connects with it, as `log(ballot)` would be if a caller passed `self` as the ballot.

A name may hold a list or a string at one point, and a number at another. From a line that plainly gives it a list, such as `rejected = []`, until it's given something else, as by `rejected = len(rejected)`, it's in no equation. Nor are its copies, or sums that may be lists too.

Where nothing in the script shows a list, the names are taken for numbers. So after `early = late = load(); early += more` you're told `early == more + late`, which is false if `load` returns a list. Write `early = late = list(load())` to show it. If a name is also given a number, only a line that plainly gives it a list shows one, and a use such as `early.sort()` doesn't.

It assumes that:
- Counters hold exact numbers. The rounding of floats is ignored.
- The script runs with its asserts on, and not under `python -O`. So no path goes on past `assert False`.
- Operators act as they do on Python's own types, and don't assign counters. So the file's own methods for `if self:`, `{self}`, `"%r" % self` and `self << ballot` aren't seen, nor is a global that its `__iadd__` assigns, or a key that its `__getitem__` keeps or returns.
- A class defines its hooks by `def`. One that it assigns, as in `__setattr__ = dict.__setitem__` or `__iter__ = scan`, isn't seen.
- A field holds what it's given, unless one of the file's own properties or hooks stands in for it. One that the routine has given a number, or that `--keep` takes to have one, can be assigned without raising.
- A holder whose method has the name and the parameters of one in the file runs the file's.
- A function or a generator of the file's only reaches a routine in a way that the file shows, and not because another module fetches it and passes it in.
- Outside code only resizes a batch while it's handed that batch or a copy. It doesn't put a batch or a holder in another object that it's handed, as `heappush(boxes, batch)` does, or take one out of an attribute to return it. Nor does it call a method of an object that it was handed earlier, as `log.error(…)` does after `StreamHandler(self)`. A decorator's wrapper counts as outside code.
- A method with the name of one of Python's own, such as `append` or `count`, leaves its object's size as that one does. Only a `defaultdict` that the file makes grows when it's read.
- A list that the file made only becomes a routine's batch in a way that the file shows. So you can be told a false equation if a method appends to `self.history`, and another file passes that very list as the batch.
- Nor is a batch one of its own items, another part of the pair that it was unpacked from, or what `totals[kind] += 1` changes, unless the file shows it. Nor is it what `late += more` changes, if nothing shows either to be a list. One of an outside class doesn't change size when it's read, when an attribute is given a constant or a number, or when an attribute is handed to outside code.
- A parameter that nothing shows to be a list or a holder doesn't come back in an attribute of a plain function's result, or as a dictionary's key.
- A list isn't changed by the targets of the statement that unpacks it, as in `t = t[0] = a, b = [1, 2]`.
- No other module or thread assigns this file's variables, or calls a function of the file's that it wasn't handed, while a routine is running.
- Nor does a signal handler, a `__del__`, or the `finally` of a generator that's dropped, as at a `break`.
- The file doesn't assign its own variables by a roundabout way other than those in NOTES.md, such as importing itself by name.
- Ctrl-C and running out of memory don't strike between two plain statements.

`--keep` has limits of its own, and each can end in exit code 0 for books that don't balance:
- It leaves out a routine that only changes a counter by a call or under another name, as `totals.update(counted=0)`, `totals |= more`, `totals.pop(kind)`, `setattr(self, kind, n)`, `self.__dict__[kind] += 1` and `same[kind] += 1` do.
- An exception from a call isn't an exit. So `self.received += n; check(n); self.counted += n` is kept.
- It doesn't notice a forgotten `global`, and takes the local for your counter.
- "Not checked" doesn't change the exit code. You get it for a holder that may have one of the file's hooks, or a field with the name of a list elsewhere. A routine with no exit only gets it if it assigns a field.

A correct tally can still be refused, since an object's keys aren't told apart, nor are attributes of one name. So a list that's kept in one dictionary with the batch may be the batch, and so may one that the file's own `__len__` reads.

## What's proved, and what's tested
A routine is first turned into a graph of its assignments, in which any test may go either way. A counter that may hold a list at an exit is given an unknown value there. **The proofs are about that graph, and building it is only tested.** So if the graph misses something that your script does, such as a change to a batch or a field, you can still be told a false equation. The limits above are the known cases. And a path in the graph may be one that no real input takes.

These are proved, for any such graph and any numbers:
- Every equation that's chosen for printing at an exit is true on every path to it, whatever the inputs and the unknown values are. No exit that a path reaches is missed.
- No equation is missed. If one between the routine's names is true on every path to an exit, it follows from those chosen there.
- An equation is written out correctly: its text is true just when it is. The proof leaves out an equation with a space, a `*` or an `=` in one of its keys.
- A length is kept apart from the counters, and from other names' lengths. It's in no equation that's chosen for printing.
- A counter that's given an unknown value loses all its old equations.
- `--expect` accepts your equation just when it follows from the chosen ones, however you arrange it. So it never accepts one that a path breaks.
- `--keep` says that an equation is kept only if every path from a balanced start leaves it true. A start is balanced if it satisfies each equation to keep whose counters all have values on entry. In `__init__` nothing is assumed, so any start counts.
- Each refusal comes with a path from the entry to that exit, on which some values make the two sides differ. For `--keep`, those values begin from a balanced start.
- The one exception is a refusal that says a counter "may be a list". You only get that if your equation names a counter that's marked as a possible list there, and no path makes the sides differ as numbers.
- The amount after each step of a path is exactly the left side minus the right. But first the path is tidied, by leaving out any change of size whose old length wasn't read. That tidying is only tested.
- Adding, subtracting, multiplying, dividing and substituting linear expressions is exact.

The proofs about your equation apply once it has been parsed and found to be linear, in a routine that has all its counters. They end at the verdict, and at a drift's steps and amounts. These are only tested:
- Python's side, which reads the script, your equation and their numbers. So is that the script is never run, though the parser is also in a sandbox, with no access to your files or the network.
- That the graph has a path for everything that Python can do, that each nonlinear value becomes an unknown one, that `old(x)` has the value from entry, and which names are counters. test/against_python.py makes up 600 routines, runs them in Python, and checks each printed equation against the real values. test/lists.py does so for sums of lists and strings.
- Which fields are counters, which holders may be one object, and which code may change a field. test/holders.py makes up 800 routines with shared holders, helpers, callbacks and outside code, runs them in Python, and checks each equation that's printed, accepted or kept.
- Which calls are lengths, and where a length becomes a new value. test/lengths.py makes up about 500 routines whose batches are shared and resized, and checks their equations in Python. In 960 more that resize none, each balanced tally has to be accepted, and each drift has to end with the right amount.
- That an object is followed to its other names. test/routes.py sends a batch and two kinds of holder down 138 routes, and test/own_code.py has the file's own code count in 67 ways. test/own_lists.py sorts ballots into new lists in 49 ways, each of which has to be accepted. All three run their scripts in Python.
- That a routine which assigns one of your fields gets a verdict or is marked, and which holders a string may be in.
- Which routines `--keep` checks, which counters have values on entry, which routine is an `__init__`, which equations contradict each other, and that the rest of the report is the same without it. test/keeping.py runs 1,200 methods from balanced starts, and replays each drift.
- Which counters may hold a list at an exit, and that a path which gives one its list is found. test/lists_and_numbers.py makes up 1,500 routines that use the same names for both, and runs them in Python.
- Which raises are exits, and which handler gets one. test/raises.py compares them with Python.
- That the graph has no needless paths, such as one past `assert False`. test/every_path.py makes up 300 routines whose tests can really go either way, and steers Python down their paths. The report has to list just the exits that are reached, print a basis of all that's true at each, and accept a rearranged equation just where it's true.
- A drift's text: its lines, its amounts and the names of its unknown values. The same script runs each drift in Python, and checks every row. Examples test the tidying of its path.
- That a value which one statement gives to several counters becomes one unknown value and copies of it, so that they are equal and it has one name in a drift. Made-up assignments are compared with a model.
- That a linear equation isn't turned away as nonlinear, or for lack of a counter that the routine has.
- That the searches end, and that a drift's path is a shortest one.
- Putting the equations and verdicts together as a report, and the exit code.

A few facts about the algebra are checked on every call, such as that rows stay in order and that a common factor divides exactly. If one failed, the command would stop without a report.

A routine of 10,000 lines, or one with 200 counters, takes a second or two. With fields or lengths on most lines it takes about four, and `--keep` doubles that. A `finally` inside a `finally` multiplies the work, so that ten levels take seconds and over a gigabyte. A dictionary of numbers that's written out costs by the square of its size: 3,000 entries take 4 s, and 10,000 take a minute and 8 GB. If it's at the top level, `--routine` avoids that.

## The code
src/syntax.py and src/reader/ reduce Python's syntax tree to the types in src/syntax.stet. A field goes there as one more name, with the points at which it becomes unknown. For those, `calls` finds what a call may run, and `copies` where an object may get to, with `others` for outside calls, `classes` for the file's classes, `relays` for functions that are passed around, and `unseen` for what can't be followed. `waking` finds the code that runs without being named, `deeds` what all that may lead to, and `effects` which fields it costs. `labels` finds the fields that may hold a string. `lengths` finds the readings of a length, and `holdings`, `resizes` and `sizers` what may change one. From there, `lower` builds the graph, `privacy` follows the dictionaries that a routine made, `sorts` follows the lists, `discover` finds its equations (Karr's analysis), `drift` finds a path that breaks one, `findings` and `keeping` give the verdicts, and `notation`, `explain` and `report` write the text. The lemmas are in src/proofs/.
