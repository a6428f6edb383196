# Reviews

## 2027-01-09, of commit c8a054f
I read the reader, the graph's builder, the verdicts and the drifts, and tried these on the built program:
- 2,040 made-up routines, each also run in Python. They reach a batch or a holder by one of 85 routes, and then change it directly, in a helper or in outside code. 30 of the routes gave a false equation (bugs 1 and 2).
- 88 harmless lines between two readings of a length. 12 were refused, some by rules in NOTES.md and some not (bug 4).
- About 60 routines by hand, on `defaultdict`s (bug 3), `--keep` and the gaps that README.md names.
- A class of 500 methods, 200 counters, 200 exits, a drift of 6,000 lines, 20,000-digit numbers, an empty file, a BOM, CRLF and odd line separators. None panicked, and the slowest took 7 s.

I found nothing wrong in the algebra. Each bug comes before the part that's proved.

### Bugs, worst first
#### 1. Unbalanced books are "kept" when the file's own code resizes the batch under another name
```python
class Center:
    def __init__(self):
        self.received = self.counted = 0
        self.boxes = [[1, 2]]
    def __iter__(self):
        return iter(self.boxes)
    def drop_samples(self):
        for box in self.boxes:
            box.pop()
    def take(self):
        for batch in self:
            self.received += len(batch)
            self.drop_samples()
            self.counted += len(batch)
```
Run with `-r Center.take -k "self.received == self.counted"`.
- **Right:** NOT KEPT, and exit code 1. In Python, `Center().take()` ends with 2 received and 1 counted. NOTES.md's rules 1 and 10 forbid the answer below. No outside code is involved, and the file shows where the batch comes from.
- **Got:** `kept`, exit code 0, and the false `old(self.received) + self.counted == old(self.counted) + self.received`.

It's the same with `batch = self[i]` and `self.boxes[i].pop()`, where `__getitem__` returns `self.boxes[i]`. A false `received == counted` is also printed where one of these comes between two readings:
- `merged["north"].pop()`, after `piles = {"north": batch}; merged = {**piles}`;
- `ballots.append(x)`, inside `with opened(batch) as ballots:`, where the file's own `@contextmanager` yields its argument, or its own `__enter__` returns the list that it was given;
- `get().pop()`, after `get = lambda: batch`, where the routine made the batch.

#### 2. A holder or a batch is handed to outside code through a copy, and keeps its equations
```python
from late import add_late  # It does totals["received"] += 1.

def tally():
    totals = {"received": 0, "counted": 0}
    mine = [totals]
    books = []
    books += mine
    for each in books:
        add_late(each)
    return totals
```
Run with `-r tally -e "totals['received'] == totals['counted']"`.
- **Right:** NOT ESTABLISHED, and exit code 1. Python returns 1 received and 0 counted. README.md says that all of a holder's fields become unknown when outside code is handed it or a copy, and here the file shows each step of the copying.
- **Got:** `holds`, exit code 0, and the false `totals["received"] == 0`.

A dataclass does it too, for both fields and lengths:
```python
from dataclasses import dataclass
from heapq import heappop

@dataclass
class Box:
    ballots: list

def tally(batch):
    box = Box(batch)
    received = len(batch)
    heappop(box.ballots)
    counted = len(batch)
    return received, counted
```
Run with `-r tally -e "received == counted"`. It says `holds`, but `tally([1, 2])` returns `(2, 1)`.

Other routes that lost both a holder and a batch: a named tuple, a class method that returns `cls(x)`, `dict.fromkeys`, `.popitem()`, `.update(a=x)`, `setattr` and an exception's `args`. These lost only a holder: `.copy()` of a list or a dictionary that has it, `|=` and `_, *rest = [1, x]`. These lost only a batch: `itertools.product` and `groupby`.

#### 3. A `defaultdict` that the file makes grows, and keeps its length
```python
from collections import defaultdict
piles = defaultdict(lambda: defaultdict(list))

def tally(county, precinct, ballot):
    boxes = piles[county]
    before = len(boxes)
    boxes[precinct].append(ballot)
    after = len(boxes)
    return before, after
```
Run with `-r tally -e "before == after"`.
- **Right:** NOT ESTABLISHED, and exit code 1. The first call returns `(0, 1)`. NOTES.md says that a length changes on reading an item "from what the file shows to be a `defaultdict`".
- **Got:** `holds`, exit code 0, and the false `after == before`.

It's the same for a dataclass's `field(default_factory=lambda: defaultdict(list))`, and for the file's own subclass of `defaultdict`.

#### 4. Ordinary correct tallies are refused for reading a length twice
```python
from collections import defaultdict

def tally(batches):
    received = counted = 0
    by_precinct = defaultdict(list)
    for batch in batches:
        received += len(batch)
        for b in batch:
            by_precinct[b.precinct].append(b)
        counted += len(batch)
    return by_precinct
```
Run with `-r tally -e "received == counted"`.
- **Right:** `holds`, and exit code 0, by the ticket's first "must hold", which is NOTES.md's rule 12. The lists that grow are the routine's own, and README.md says that such a list only becomes a batch in a way that the file shows.
- **Got:** NOT ESTABLISHED, exit code 1, and `-<len(batch) from line 9> + <len(batch) from line 6>`, which counts one value as two against rule 8.

These are refused too, though nothing in them can resize the batch:
- `good, bad = split(batch)` between `received += len(batch)` and `counted += len(good); rejected += len(batch) - len(good)`. The file's `split` only appends each ballot to one of two new lists, and returns them.
- `valid = []`, filled by `valid.append(b)` between `received = len(batch)` and `counted = len(valid); rejected = len(batch) - len(valid)`. It's accepted until `save(valid)` is added as the last line, after every reading. The drift then blames `valid.append(b)`.
- `valid = batch[:]; save(valid)`, if `len(valid)` is assigned too. NOTES.md says that handing over a fresh copy doesn't change the batch.

### For the owner to decide
These follow README.md or NOTES.md, but each can end in a pass for books that don't balance. I've left out those that you've already settled.
1. **Should `--keep` check a routine that changes a counter by something other than `=` or `+=` on its holder?** It leaves out, without a word, one that only does `totals.update(counted=0)`, `totals |= {"counted": 0}`, `totals.pop(kind)`, `same = totals; same[kind] += 1`, `setattr(self, kind, …)` or `self.__dict__[kind] += 1`. If the other routines pass, you're told that every check did. That's the harm that your last ticket mended for `totals[kind] += 1`.
2. **Should an exception from a call count as an exit for `--keep`?** `self.received += n; check(n); self.counted += n` is `kept`. If `check` raises and a caller carries on, the books stay unbalanced.
3. **Are the assumptions about batches acceptable?** Each of these gets `holds` or `kept`, with no warning:
   - `heappush(boxes, batch)`, and then `boxes[0].pop()` between two readings.
   - `heappop(batch.ballots)` between two readings, where the batch's class is in another file and its length is that of `ballots`.
   - `pile = piles[precinct]` between two readings of `len(piles)`, where another file passes in a `defaultdict`.
   - `self.history.append(batch)` between two readings, where another file calls `center.take(center.history)`.
4. **Is it enough that README.md warns of lists that look like numbers?** `early = late = load(); early += more` prints `early == more + late`, which is false if `load` returns a list.
