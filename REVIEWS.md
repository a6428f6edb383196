# Reviews

## 2027-01-09, of commit c8a054f
I read the reader, the graph's builder, the verdicts and the drifts, and tried these on the built program:
- 2,040 made-up routines, each also run in Python. They reach a batch or a holder by one of 85 routes, and then change it directly, in a helper or in outside code. 30 of the routes gave a false equation (bugs 1 and 2).
- 88 harmless lines between two readings of a length. 12 were refused, some by rules in NOTES.md and some not (bug 4).
- About 60 routines by hand, on `defaultdict`s (bug 3), `--keep` and the gaps that README.md names.
- A class of 500 methods, 200 counters, 200 exits, a drift of 6,000 lines, 20,000-digit numbers, an empty file, a BOM, CRLF and odd line separators. None panicked, and the slowest took 7 s.

I found nothing wrong in the algebra. Each bug comes before the part that's proved.

### Bugs, worst first
#### 1. Unbalanced books are "kept" when the file's own code resizes the batch under another name
```python
class Center:
    def __init__(self):
        self.received = self.counted = 0
        self.boxes = [[1, 2]]
    def __iter__(self):
        return iter(self.boxes)
    def drop_samples(self):
        for box in self.boxes:
            box.pop()
    def take(self):
        for batch in self:
            self.received += len(batch)
            self.drop_samples()
            self.counted += len(batch)
```
Run with `-r Center.take -k "self.received == self.counted"`.
- **Right:** NOT KEPT, and exit code 1. In Python, `Center().take()` ends with 2 received and 1 counted. NOTES.md's rules 1 and 10 forbid the answer below. No outside code is involved, and the file shows where the batch comes from.
- **Got:** `kept`, exit code 0, and the false `old(self.received) + self.counted == old(self.counted) + self.received`.

It's the same with `batch = self[i]` and `self.boxes[i].pop()`, where `__getitem__` returns `self.boxes[i]`. A false `received == counted` is also printed where one of these comes between two readings:
- `merged["north"].pop()`, after `piles = {"north": batch}; merged = {**piles}`;
- `ballots.append(x)`, inside `with opened(batch) as ballots:`, where the file's own `@contextmanager` yields its argument, or its own `__enter__` returns the list that it was given;
- `get().pop()`, after `get = lambda: batch`, where the routine made the batch.

#### 2. A holder or a batch is handed to outside code through a copy, and keeps its equations
```python
from late import add_late  # It does totals["received"] += 1.

def tally():
    totals = {"received": 0, "counted": 0}
    mine = [totals]
    books = []
    books += mine
    for each in books:
        add_late(each)
    return totals
```
Run with `-r tally -e "totals['received'] == totals['counted']"`.
- **Right:** NOT ESTABLISHED, and exit code 1. Python returns 1 received and 0 counted. README.md says that all of a holder's fields become unknown when outside code is handed it or a copy, and here the file shows each step of the copying.
- **Got:** `holds`, exit code 0, and the false `totals["received"] == 0`.

A dataclass does it too, for both fields and lengths:
```python
from dataclasses import dataclass
from heapq import heappop

@dataclass
class Box:
    ballots: list

def tally(batch):
    box = Box(batch)
    received = len(batch)
    heappop(box.ballots)
    counted = len(batch)
    return received, counted
```
Run with `-r tally -e "received == counted"`. It says `holds`, but `tally([1, 2])` returns `(2, 1)`.

Other routes that lost both a holder and a batch: a named tuple, a class method that returns `cls(x)`, `dict.fromkeys`, `.popitem()`, `.update(a=x)`, `setattr` and an exception's `args`. These lost only a holder: `.copy()` of a list or a dictionary that has it, `|=` and `_, *rest = [1, x]`. These lost only a batch: `itertools.product` and `groupby`.

#### 3. A `defaultdict` that the file makes grows, and keeps its length
```python
from collections import defaultdict
piles = defaultdict(lambda: defaultdict(list))

def tally(county, precinct, ballot):
    boxes = piles[county]
    before = len(boxes)
    boxes[precinct].append(ballot)
    after = len(boxes)
    return before, after
```
Run with `-r tally -e "before == after"`.
- **Right:** NOT ESTABLISHED, and exit code 1. The first call returns `(0, 1)`. NOTES.md says that a length changes on reading an item "from what the file shows to be a `defaultdict`".
- **Got:** `holds`, exit code 0, and the false `after == before`.

It's the same for a dataclass's `field(default_factory=lambda: defaultdict(list))`, and for the file's own subclass of `defaultdict`.

#### 4. Ordinary correct tallies are refused for reading a length twice
```python
from collections import defaultdict

def tally(batches):
    received = counted = 0
    by_precinct = defaultdict(list)
    for batch in batches:
        received += len(batch)
        for b in batch:
            by_precinct[b.precinct].append(b)
        counted += len(batch)
    return by_precinct
```
Run with `-r tally -e "received == counted"`.
- **Right:** `holds`, and exit code 0, by the ticket's first "must hold", which is NOTES.md's rule 12. The lists that grow are the routine's own, and README.md says that such a list only becomes a batch in a way that the file shows.
- **Got:** NOT ESTABLISHED, exit code 1, and `-<len(batch) from line 9> + <len(batch) from line 6>`, which counts one value as two against rule 8.

These are refused too, though nothing in them can resize the batch:
- `good, bad = split(batch)` between `received += len(batch)` and `counted += len(good); rejected += len(batch) - len(good)`. The file's `split` only appends each ballot to one of two new lists, and returns them.
- `valid = []`, filled by `valid.append(b)` between `received = len(batch)` and `counted = len(valid); rejected = len(batch) - len(valid)`. It's accepted until `save(valid)` is added as the last line, after every reading. The drift then blames `valid.append(b)`.
- `valid = batch[:]; save(valid)`, if `len(valid)` is assigned too. NOTES.md says that handing over a fresh copy doesn't change the batch.

### For the owner to decide
These follow README.md or NOTES.md, but each can end in a pass for books that don't balance. I've left out those that you've already settled.
1. **Should `--keep` check a routine that changes a counter by something other than `=` or `+=` on its holder?** It leaves out, without a word, one that only does `totals.update(counted=0)`, `totals |= {"counted": 0}`, `totals.pop(kind)`, `same = totals; same[kind] += 1`, `setattr(self, kind, …)` or `self.__dict__[kind] += 1`. If the other routines pass, you're told that every check did. That's the harm that your last ticket mended for `totals[kind] += 1`.
2. **Should an exception from a call count as an exit for `--keep`?** `self.received += n; check(n); self.counted += n` is `kept`. If `check` raises and a caller carries on, the books stay unbalanced.
3. **Are the assumptions about batches acceptable?** Each of these gets `holds` or `kept`, with no warning:
   - `heappush(boxes, batch)`, and then `boxes[0].pop()` between two readings.
   - `heappop(batch.ballots)` between two readings, where the batch's class is in another file and its length is that of `ballots`.
   - `pile = piles[precinct]` between two readings of `len(piles)`, where another file passes in a `defaultdict`.
   - `self.history.append(batch)` between two readings, where another file calls `center.take(center.history)`.
4. **Is it enough that README.md warns of lists that look like numbers?** `early = late = load(); early += more` prints `early == more + late`, which is false if `load` returns a list.

## 2027-01-09, a second review, of commit de5a618
The code hasn't changed since the review above, so its bugs stand, and I left batches and copies alone. I tried these on the built program:
- The 1,790 files of Python's standard library and its tests. None panicked, the slowest took 9 s, and the 17 that were refused aren't valid Python 3.
- 763 of the equations printed for those files, checked at real returns while their own test suites ran. None was false where its counters held integers.
- 100 routes by which the file's own code may run in the middle of a routine, each with a field and with a global, and each also run in Python. 32 gave a false equation (bugs 2 and 3, and question 4).
- 56 harmless lines in a balanced method. 6 were refused, such as `id(self)`, which I wouldn't call a bug.
- About 60 scripts by hand, on which routines `--keep` checks (bug 1), hooks (bug 3), exits, decimals and odd keys.
- Large tables of numbers (bug 4), and 200 fields across 200 methods, exits or branches of a `try`, which took 7 s at worst.

### Bugs, worst first
#### 1. `--keep` silently skips a routine that unbalances the books, if the file has labels with the same names
```python
HEADINGS = {"received": "Received", "counted": "Counted"}

def start():
    totals = {"received": 0, "counted": 0}
    return totals

def take(totals, n):
    totals["received"] += n
```
Run with `-k "totals['received'] == totals['counted']"`.
- **Right:** NOT KEPT for `take`, and exit code 1, as it is without the first line. `take(start(), 5)` leaves 5 received and 0 counted. README.md says that `--keep` checks each routine that assigns one of its counters, and that a field is a counter if the file gives it a number or uses `+=` on it. No string is ever put in `totals`.
- **Got:** no verdict for `take`, not even "not checked". Then `1 of 1 check passed`, and exit code 0.

It's the same in these cases:
- `take` does `totals[kind] += 1`, which the last ticket asked to have checked, or `totals["counted"] = box.count()`.
- The labels are in a function that returns `{"received": f"{a} received", "counted": f"{b} counted"}`.
- A method does `self.received += n`, and an unrelated class has `self.received = "0"` and `self.counted = "0"`.

With `totals["received"] += 1`, it says "not checked, as it has no counter totals["counted"]", and still exits with 0. By NOTES.md, a field that the routine doesn't mention still counts if it has the holder.

#### 2. Counters keep their equations while the file's own generator or callback changes them
```python
class Center:
    def __init__(self, lines):
        self.received = self.counted = 0
        self.pile = []
        self.feed = self.scan(lines)
    def scan(self, lines):
        for line in lines:
            self.received += 1
            yield line
    def drain(self):
        self.pile += self.feed
        self.received += 1
        self.counted += 1
```
Run with `-r Center.drain -k "self.received == self.counted"`.
- **Right:** NOT KEPT, and exit code 1. `Center("abc").drain()` ends with 4 received and 1 counted. NOTES.md says that a field becomes unknown wherever code in the file that assigns it may run. The `+=` is that of Python's own list, and it's the generator that assigns the counter.
- **Got:** `kept`, exit code 0, and the false `self.received == old(self.received) + 1`.

`pile += ballots` does it to a global or a `nonlocal` counter too, where `ballots` is a generator or a `map` that was made earlier. Fields also keep false equations across these:
- `box = self.boxes[precinct]`, after `self.boxes = defaultdict(self.open_box)`, where `open_box` counts the box.
- `rows[:] = feed` and `seen |= feed` on a dictionary, or a call of a saved `feed.__next__`, where `feed` is such a generator.
- `self.get(key)` in the file's own subclass of `Mapping`, whose `__getitem__` counts. So does `.get()` on its subclass of `Queue` whose `_get` counts, or on an attribute `get` that holds one of its methods.
- `loop.run_until_complete(asyncio.sleep(0))`, after `loop.create_task(self.count())`.
- `case Center(x):`, where `__match_args__` names a property that counts.

#### 3. A hook that a class assigns, and doesn't `def`, isn't seen
```python
class Totals(dict):
    __getattr__ = dict.__getitem__
    __setattr__ = dict.__setitem__

def tally(kinds):
    totals = Totals()
    totals.received = totals.counted = 0
    for kind in kinds:
        totals.received += 1
        totals.counted += 1
        totals[kind] += 1
    return totals
```
Run with `-r tally -e "totals.received == totals.counted"`.
- **Right:** anything but `holds`. `tally(["counted"])` returns 1 received and 2 counted. By NOTES.md a field isn't a counter if its holder may have one of the file's hooks, and with `def __setattr__` such an equation is refused with exit code 2.
- **Got:** `holds`, exit code 0, and the false `totals.counted == totals.received`.

Likewise, after `__iter__ = scan`, `__setitem__ = record`, `__getitem__ = record` or `__str__ = report` in a class's body, a loop over `self`, an item of it or `print(self)` leaves the fields as they were, though that method changes them.

#### 4. A table of numbers takes a minute and gigabytes
The file has `REGISTERED = {"p0": 100, "p1": 101, …}` at its top level, with a line for each precinct, and then a six-line `tally` that doesn't use it. Run with `-e "received == counted"`.
- **Right:** a few seconds. README.md gives a second or two for 10,000 lines, and about four with fields on most of them.
- **Got:** the right verdict, at the cost below. It grows with the square of the table's size.

| Precincts | Where the table is | Time | Memory |
|-|-|-|-|
| 3,000 | as above | 4 s | 0.8 GB |
| 10,000 | as above | 53 s | 8.3 GB |
| 6,000 | as above, and the script ends by showing it in a loop and saving it | 57 s | 9.0 GB |
| 6,000 | inside `tally`, which does `REGISTERED[b.precinct] -= 1` | 44 s | 6.0 GB |

`-r tally` brings a table at the top level down to a second, but doesn't help the last row.

### For the owner to decide
These follow README.md or NOTES.md, but each can end in exit code 0 for books that don't balance.
1. **Should `--keep` notice a forgotten `global`?** `def reset(): global received; received = 0; counted = 0` is `kept`, since its local `counted` stands in for the file's. From 5 and 5, it leaves the real books at 0 and 5.
2. **Should `--keep` say when it skips a routine because of a hook?** Add `class Ballot` with `def __getitem__(self, race): return self.marks.get(race)` to bug 1's file, in place of `HEADINGS`. The parameter `totals` may then be a `Ballot`, so `take` gets no verdict, and every check passes. A subclass with a `__setattr__` does that to all the methods of its base.
3. **Should a routine with no exit count as a check that couldn't be made?** A `while True:` loop that loses ballots gets "no exit is reached", and the summary says that every check passed. With `--skip-raises`, so does a `main` that ends in `sys.exit(0)`.
4. **Are the assumptions about operators and kept holders acceptable?** A counter keeps its equations across `if self:`, `{self}`, `"%r" % self` or `self << ballot`, though the file's own method for it changes the counter. So does a global across the file's own `__iadd__`, and a field across `log.error(…)`, after `StreamHandler(self)` was given a `write` that counts.
