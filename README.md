# Tally Equation Finder
Finds the exact linear equations that hold among a Python routine's counters at each of its exits. Give it an equation that you expect, and it either confirms it, or shows a path on which the two sides drift and by how much. It reads your script and never runs it.

## Running it
Build it with `stet build`, which needs Python 3.11 or later and a C compiler. That writes tmp/main, and beside it a folder main.foreign that has to stay with it.

    tmp/main examples/results.py --routine recount

prints

    recount, line 16
      at the return on line 25
        old(pending) == pending + counted + rejected
        2*old(pending) == 2*pending + sheets

`old(x)` is what a parameter or a global held on entry.

    tmp/main examples/results.py --routine tally --expect "received == counted + rejected + set_aside"

prints

    tally, line 1
      at the return on line 13
        no equations
        NOT ESTABLISHED: received == counted + rejected + set_aside
          on this path, the left side ends 1 more than the right
          line  code                                           way            left - right
             2  received = counted = rejected = set_aside = 0                 0
             3  for ballot in ballots:                         next item
             4  received += 1                                                 1
             5  if ballot.is_valid:                            false
             7  elif ballot.is_provisional:                    false
             9  elif ballot.is_late:                           true
            10  continue
             3  for ballot in ballots:                         no more items
            13  return counted

    1 of 1 check failed

| Option | What it does |
|-|-|
| `-e`, `--expect EQUATION` | Checks it at every exit of each routine that has all its counters. Write it with `==` or `=`, in any linear arrangement. It can be repeated. |
| `-r`, `--routine NAME` | Reports only on this one, such as `tally`, `Center.tally` or `"<script>"` for the top level. It can be repeated. |
| `--skip-raises` | Leaves out the exits by `raise` and `sys.exit`. |

It exits with 0 if every check passed, 1 if one failed, 2 for a bad file, option or equation, and 3 if its output was lost.

## What it follows
Counters are plain names, so `self.counted` and `totals["counted"]` aren't. Sums, and products and quotients by constants, are carried exactly. Any other value is unknown, including `len(ballots)` and `x // 2`. Counters that one statement gives the same unknown value are equal, as after `received = pending = len(ballots)`, and a drift calls that value `<received from line 2>`, after the leftmost. It follows branches, loops, `match`, `try` and `with`, and takes it that any test may go either way. So an equation that holds only because of what the conditions say isn't established.

It assumes that:
- Counters hold exact numbers. The rounding of floats is ignored.
- Operators act as they do on Python's own types, and don't assign counters.
- A list isn't changed by the targets of the statement that unpacks it, as in `t = t[0] = a, b = [1, 2]`.
- No other module or thread assigns this file's variables, or calls a function of the file's that it wasn't handed, while a routine is running.
- Ctrl-C and running out of memory don't strike between two plain statements.

## What's proved, and what's tested
A routine is first turned into a graph of assignments. These are proved, for any such graph and any numbers:
- Every equation found at an exit is true on every path of the graph to it, whatever the inputs and the unknown values are. No exit that a path reaches is missed.
- Just after a counter is given an unknown value, it's in no equation.
- The test for an expected equation says yes exactly when the equation is true for all values that satisfy the discovered ones.
- Adding, subtracting, multiplying and dividing linear expressions is exact.

These are only tested:
- That the graph has a path for everything that Python can do, and that each nonlinear value becomes an unknown one. One test makes up 600 routines, runs them in Python, and checks each printed equation against the real values.
- That a value which one statement gives to several counters becomes one unknown value and copies of it, so that they are equal and it has one name in a drift. Made-up assignments are compared with a model.
- That no equation which holds on all paths is missed, and that the search ends. The equations are compared with a model's on generated graphs.
- The path and the amount of a drift.
- Reading your equation, printing the report, and that your script is never run. The parser is also in a sandbox, with no access to your files or the network.

A routine of 10,000 lines, or one with 200 counters, takes a second or two.

## The code
src/syntax.py and src/reader/ reduce Python's syntax tree to the types in src/syntax.stet. From there, `lower` builds the graph, `discover` finds its equations (Karr's analysis), `drift` finds a path that breaks one, and `report` and `explain` write the text.
