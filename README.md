# Tally Equation Finder
This command is for people who write or audit Python scripts that count things, such as the tally scripts at an election results center. There, the ballots received must equal those counted, rejected and set aside, whichever way the script branches. A test only tries some of those ways, and this command looks at all of them.

It finds the exact linear equations that hold among a script's counters. Give it an equation that you expect, and it either confirms it, or shows you a path on which the two sides come apart, and by how much. It reads your script and never runs it.

This page uses these words:
- A **routine** is a function, a method or the file's top level.
- An **exit** is a place where a routine ends: a `return`, a `raise` that isn't caught, a `sys.exit` or the end of its body. An exception from a call isn't one.
- A **counter** is a variable that holds a number. It may be a plain name, such as `counted`, or a **field**, such as `self.counted` or `totals["counted"]`.
- A field's **holder** is the name before it, which is `self` or `totals` there.
- A **batch** is a list or the like whose length is counted, as in `received += len(batch)`.
- A **drift** is a path through a routine on which the two sides of your equation end up different.
- **Outside code** is any code that isn't in the file, such as a function that it imports. An object is **handed** to that code if it's an argument, or the object whose method is called.

## Running it
Build it with `stet build`, which needs Python 3.11 or later and a C compiler. That writes tmp/main, and beside it a folder main.foreign that has to stay with it. To see the equations that hold in one routine, run

    tmp/main examples/results.py --routine recount

which prints

    recount, line 16
      at the return on line 25
        old(pending) == pending + counted + rejected
        2*old(pending) == 2*pending + sheets

`old(x)` is the value that `x` had when the routine began. Parameters, globals and their fields have one. Any other equation that's found to hold at an exit follows from those that are printed.

The main job is to check an equation that you expect. In this example, `tally` loses the late ballots, so

    tmp/main examples/results.py --routine tally --expect "received == counted + rejected + set_aside"

prints

    tally, line 1
      at the return on line 13
        no equations
        NOT ESTABLISHED: received == counted + rejected + set_aside
          on this path, the left side ends 1 more than the right
          line  code                                           way            left - right
             2  received = counted = rejected = set_aside = 0                 0
             3  for ballot in ballots:                         next item
             4  received += 1                                                 1
             5  if ballot.is_valid:                            false
             7  elif ballot.is_provisional:                    false
             9  elif ballot.is_late:                           true
            10  continue
             3  for ballot in ballots:                         no more items
            13  return counted

    1 of 1 check failed

The table is the drift. It shows which way each branch went, and the left side minus the right after each line that matters.

A method usually starts from counts that earlier calls left. To check that it leaves an equation true if it found it so, use `--keep`. For example,

    tmp/main examples/center.py --routine Center.void --keep "self.received == self.counted + self.rejected"

prints

    Center.void, line 12
      at the end, after line 13
        self.rejected == old(self.rejected) + 1
        NOT KEPT: self.received == self.counted + self.rejected
          on this path, the left side ends 1 less than the right
          line  code                way  left - right
            13  self.rejected += 1       -1

    1 of 1 check failed

| Option | What it does |
|-|-|
| `-e`, `--expect EQUATION` | Checks it at every exit of each routine that has all its counters. Write it with `==` or `=`, in any linear arrangement. It can be repeated. |
| `-k`, `--keep EQUATION` | Checks it at every exit of each routine that assigns one of its counters, or assigns a computed key of the same dictionary, as `totals[kind] += 1` does. One that assigns a field and can't be checked is marked "not checked". Each such equation is taken to be true on entry, except in `__init__`. It can't use `old`. It can be repeated. |
| `-r`, `--routine NAME` | Reports only on this one, such as `tally`, `Center.tally` or `"<script>"` for the top level. It can be repeated. |
| `--skip-raises` | Leaves out the exits by `raise` and `sys.exit`. |

It exits with 0 if every check passed, 1 if one failed, 2 for a bad file, option or equation, and 3 if its output was lost. A routine that's marked "not checked" doesn't change the exit code.

## What it follows
**Arithmetic.** Sums are carried exactly, and so are products and quotients by constants. Any other value is unknown, including `box.count()` and `x // 2`. Counters that one statement gives the same unknown value are equal, as after `received = pending = box.count()`. A drift calls that value `<received from line 2>`, after the leftmost counter.

**Paths.** It follows branches, loops, `match`, `try` and `with`, and takes it that any test may go either way.

**Lists and strings.** A name may hold a list or a string at one point, and a number at another. From a line that plainly gives it a list, such as `rejected = []`, it's in no equation until it's given something else, as by `rejected = len(rejected)`. Its copies are left out too, and so are sums that may be lists.

**Fields.** A field has one attribute or one literal string key. It's a counter if the file somewhere gives a field of that name a literal number, or uses `+=` or `-=` on one. Strings under the same names, such as a table of headings, are only taken to be in your holder if the file shows it. A field becomes unknown in these cases:
- Two holders may be one object, so assigning `a.n` makes `b.n` unknown. The exception is a dictionary that the routine made, and hasn't yet copied, stored or handed on.
- The file's own code that assigns a field of that name may run, as a helper does when it's called, or a generator at `pile += feed`.
- Outside code is handed the holder or a copy of it, as in `save(totals)` or `totals.clear()`. Then all its fields become unknown, and so do those of the routine's other holders that may be the same object. `print`, `len`, `.get`, `.items`, `.keys` and `.values` change none.

**Lengths.** `len(batch)` of a plain name is one value however often it's read, so `received += len(batch)` and `counted += len(batch)` keep the two in step. A length isn't a counter, so it's in no printed equation and can't be in yours. A drift calls it `<len(batch) from line 3>`, after the line that gave `batch` its value.

The length is a new value once `batch` is given something else, or may have changed size. That can happen by `batch.pop()`, through a copy or a helper, or when outside code is handed the batch, as in `save(batch)`. The drift then shows that line. If you know that it's harmless, save the length before it. A list that the file makes isn't the batch unless the file shows it, so you can sort the ballots into lists of your own, and measure and save those.

**Anything else.** Where the file shows an object or its own code going somewhere that can't be followed, whatever that may change becomes unknown. So after `box = Box(batch)`, with a class from another file, handing over any of `box`'s attributes may change the batch.

## Limits
The first three groups are those that an ordinary tally can meet. The rest take unusual code.

### A correct tally can be refused
- An equation that holds only because of what the conditions say isn't established, since any test is taken to go either way.
- The keys of one dictionary aren't told apart, and nor are different objects' attributes of one name. So a list that's kept in one dictionary with the batch may be taken for the batch. So may a list that the file's own `__len__` reads.

### `--keep` can pass books that don't balance
Each of these can end in exit code 0.
- It leaves out a routine that only changes a counter by a call or under another name, as `totals.update(counted=0)`, `totals |= more`, `totals.pop(kind)`, `setattr(self, kind, n)`, `self.__dict__[kind] += 1` and `same[kind] += 1` do.
- It doesn't check what an exception from a call leaves behind. So `self.received += n; check(n); self.counted += n` is kept.
- It doesn't notice a forgotten `global`, and takes the local for your counter.
- It marks a routine "not checked" if a field has the name of a list elsewhere in the file, as after `PILES = {"received": []}`. It does so too if the holder may have one of the file's **hooks**, which are methods such as `__setattr__` and `__getitem__` that Python calls by itself. A routine with no exit is only marked if it assigns a field.

### Everyday code can get a false equation
- Counters are assumed to hold exact numbers. A routine that computes in floats may miss an equation by its rounding.
- Where nothing in the script shows a list, names are taken for numbers. So after `early = late = load(); early += more` you're told `early == more + late`, which is false if `load` returns a list. Write `early = late = list(load())` to show it. If a name is also given a number, only a line that plainly gives it a list shows one, and a use such as `early.sort()` doesn't.
- Outside code is assumed to change a holder or resize a batch only during a call that's handed it or a copy. An equation can be false if that code keeps the object, and changes it in a later call.
- Two names are only known to be one holder if something in the file connects them. `log(ballot)` is taken to leave `self.received` alone, though a caller could pass `self` as the ballot.
- A list that the file made is assumed to become a batch only in a way that the file shows. An equation can be false if a method appends to `self.history`, and another file passes that very list as the batch.
- `late += more` is assumed not to resize a batch if nothing shows either side to be a list. The same goes for `totals[kind] += 1`, unless the file shows that it may change the batch.
- Only a `defaultdict` that the file makes is known to grow when it's read. One that another file passes in is assumed not to.
- The script is assumed to run with its asserts on, and not under `python -O`. So no path goes on past `assert False`.

### What it assumes about outside code
You can be told a false equation if an assumption in this group or the next three is wrong. A decorator's wrapper counts as outside code.
- Outside code doesn't put a batch or a holder in another object that it's handed, as `heappush(boxes, batch)` does. It doesn't take one out of an attribute and return it, either.
- It doesn't call a method of an object that it was handed earlier, as `log.error(…)` does after `StreamHandler(self)`.
- If nothing shows a parameter to be a list or a holder, a plain outside function doesn't give it back in an attribute of its result. Such a parameter doesn't come back as a dictionary's key, either.
- A batch whose class is in another file doesn't change size when it's read, when one of its attributes is given a constant or a number, or when one of its attributes is handed to outside code.
- Another module doesn't fetch one of the file's functions or generators and pass it in. Those only reach a routine in a way that the file shows.

### What it assumes about classes
- Operators act as they do on Python's own types, and don't assign counters. So it doesn't see the file's own methods for `if self:`, `{self}`, `"%r" % self` and `self << ballot`. It also misses a global that the file's `__iadd__` assigns, and a key that its `__getitem__` keeps or returns.
- A class defines its hooks by `def`. One that it assigns, as in `__setattr__ = dict.__setitem__` or `__iter__ = scan`, isn't seen.
- A field holds what it's given, unless one of the file's own properties or hooks stands in for it. If the routine has given a field a number, or `--keep` takes it to have one, assigning it doesn't raise.
- If a holder's method has the name and the parameters of one in the file, it's the file's that runs.
- A method with the name of one of Python's own, such as `append` or `count`, changes its object's size only if Python's does.

### What it assumes about lists
- A batch doesn't contain itself, unless the file shows that it does.
- After `batch, other = pair`, `batch` and `other` aren't one object, unless the file shows that they are.
- A list isn't changed by the targets of the statement that unpacks it, as in `t = t[0] = a, b = [1, 2]`.

### What it assumes while a routine is running
- No other module or thread assigns the file's variables, or calls one of the file's functions that it wasn't handed.
- The same is true of signal handlers, of `__del__`, and of the `finally` of a generator that's dropped, as at a `break`.
- The file doesn't assign its own variables by a roundabout way, such as importing itself by name. The ways that NOTES.md lists, such as `globals()`, are followed.
- Ctrl-C and running out of memory don't strike between two plain statements.

### Large scripts
- A routine of 10,000 lines, or one with 200 counters, takes a second or two. With fields or lengths on most lines it takes about five, and `--keep` adds a third to that.
- A `finally` inside a `finally` multiplies the work, so that ten levels take seconds and over a gigabyte.
- A dictionary of numbers that's written out costs by the square of its size: 3,000 entries take 4 s, and 10,000 take a minute and 8 GB. If it's at the top level, `--routine` avoids that.

## What's proved, and what's tested
A rule that's proved holds for every input, and Stet's compiler checks the proof. A rule that's tested has only been tried on examples.

A routine is first turned into a graph of its assignments, in which any test may go either way. A counter that may hold a list at an exit is given an unknown value there. **The proofs are about that graph, and building it is only tested.** So if the graph misses something that your script does, such as a change to a batch or a field, you can still be told a false equation. The limits above are the known cases. And a path in the graph may be one that no real input takes.

These are proved, for any such graph and any numbers:
- Every equation that's chosen for printing at an exit is true on every path to it, whatever the inputs and the unknown values are. No exit that a path reaches is missed.
- No equation is missed. If one between the routine's names is true on every path to an exit, it follows from those chosen there.
- An equation is written out correctly: its text is true just when it is. The proof leaves out an equation with a space, a `*` or an `=` in one of its keys.
- A length is kept apart from the counters, and from other names' lengths. It's in no equation that's chosen for printing.
- A counter that's given an unknown value loses all its old equations.
- `--expect` accepts your equation just when it follows from the chosen ones, however you arrange it. So it never accepts one that a path breaks.
- `--keep` says that an equation is kept only if every path from a balanced start leaves it true. A start is balanced if it satisfies each equation to keep whose counters all have values on entry. In `__init__` nothing is assumed, so any start counts.
- Each refusal comes with a path from the entry to that exit, on which some values make the two sides differ. For `--keep`, those values begin from a balanced start.
- The one exception is a refusal that says a counter "may be a list". You only get that if your equation names a counter that's marked as a possible list there, and no path makes the sides differ as numbers.
- The amount after each step of a path is exactly the left side minus the right. But first the path is tidied, by leaving out any change of size whose old length wasn't read. That tidying is only tested.
- Adding, subtracting, multiplying, dividing and substituting linear expressions is exact.

The proofs about your equation apply once it has been parsed and found to be linear, in a routine that has all its counters. They end at the verdict, and at a drift's steps and amounts. These are only tested:
- Python's side, which reads the script, your equation and their numbers. So is that the script is never run, though the parser is also in a sandbox, with no access to your files or the network.
- That the graph has a path for everything that Python can do, that each nonlinear value becomes an unknown one, that `old(x)` has the value from entry, and which names are counters. test/against_python.py makes up 600 routines, runs them in Python, and checks each printed equation against the real values. test/lists.py does so for sums of lists and strings.
- Which fields are counters, which holders may be one object, and which code may change a field. test/holders.py makes up 800 routines with shared holders, helpers, callbacks and outside code, runs them in Python, and checks each equation that's printed, accepted or kept.
- Which calls are lengths, and where a length becomes a new value. test/lengths.py makes up about 500 routines whose batches are shared and resized, and checks their equations in Python. In 960 more that resize none, each balanced tally has to be accepted, and each drift has to end with the right amount.
- That an object is followed to its other names. test/routes.py sends a batch and two kinds of holder down 138 routes, and test/own_code.py has the file's own code count in 67 ways. test/own_lists.py sorts ballots into new lists in 49 ways, each of which has to be accepted. All three run their scripts in Python.
- That a routine which assigns one of your fields gets a verdict or is marked, and which holders a string may be in.
- Which routines `--keep` checks, which counters have values on entry, which routine is an `__init__`, which equations contradict each other, and that the rest of the report is the same without it. test/keeping.py runs 1,200 methods from balanced starts, and replays each drift.
- Which counters may hold a list at an exit, and that a path which gives one its list is found. test/lists_and_numbers.py makes up 1,500 routines that use the same names for both, and runs them in Python.
- Which raises are exits, and which handler gets one. test/raises.py compares them with Python.
- That the graph has no needless paths, such as one past `assert False`. test/every_path.py makes up 300 routines whose tests can really go either way, and steers Python down their paths. The report has to list just the exits that are reached, print a basis of all that's true at each, and accept a rearranged equation just where it's true.
- A drift's text: its lines, its amounts and the names of its unknown values. The same script runs each drift in Python, and checks every row. Examples test the tidying of its path.
- That a value which one statement gives to several counters becomes one unknown value and copies of it, so that they are equal and it has one name in a drift. Made-up assignments are compared with a model.
- That a linear equation isn't turned away as nonlinear, or for lack of a counter that the routine has.
- That the searches end, and that a drift's path is a shortest one.
- Choosing the routines, putting their equations and verdicts together as a report, and the exit code.

A few facts about the algebra are checked on every call, such as that rows stay in order and that a common factor divides exactly. If one failed, the command would stop without a report.

## The code
NOTES.md has the rules that the program has to keep. The work is done in two halves.

**The reader,** in Python, reduces the script's syntax tree to the types in src/syntax.stet. A field goes there as one more name, with the points at which it becomes unknown. src/syntax.py is its entry, and the rest is in src/reader/. Start with passes.py, which runs the passes in order, and shows what each needs and gives.

| To find | Read |
|-|-|
| what each name is | `scopes`, `mangling`, `meanings`, `members`, and `sharing` for those that other code may assign |
| what a call may run | `calls`, and `waking` for code that runs without being named |
| where an object may get to | `copies`, which builds a `graph` of `places`. `tracer` goes through the file for it, with `attributes`, `classes`, `constructors`, `columns`, `others` and `containers` for outside calls, `relays` for functions that are passed around, `lists` for `+=`, and `unseen` for what can't be followed |
| the fields, and what makes them unknown | `fields`, then `deeds` for all that a node may lead to, `held` for what hands an object over, `privacy` and `effects` |
| the lengths, and what changes them | `lengths`, `sizers`, `resizes` and `batches` |
| what may be a list or a string | `shapes` for one expression, and then `origins`, `objects`, `labels` and `sorts` |
| what a routine assigns, for `--keep` | `assigned` |
| how it all becomes Stet's types | `statements`, `expressions`, `exceptions` and `decimals` |

**The analysis,** in Stet, starts at src/main.stet, which hands a `request` to `answer`.

| To find | Read |
|-|-|
| which requests are refused, and which routines and equations are checked | `answer`, `selection` and `checks` |
| how a routine becomes a graph, or `flow` | `lower`, with `variables`, `privacy`, `objects`, `sorts` and `slips` |
| the equations | `discover`, which is Karr's analysis, on `equations`, `linear` and `form` |
| the verdicts | `expectation`, `findings`, `keeping`, and `drift` for a path that breaks an equation |
| the text | `report`, `explain` and `notation` |

The lemmas are in src/proofs/. A module's own tests are beside it, in a .tests file. Those that try a kind of Python on the whole program are in src/tests/, by subject, and share helpers.tests. The scripts in test/ run the built program, mostly to compare it with Python. `stet prove --thorough` checks the proofs, and `stet test --thorough --scripts` runs all the tests.
