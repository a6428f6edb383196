// What may change a batch's size between two readings of its length, and what can't.
import ../main { run }
import ./helpers { found_for_holders, found_in, function, report_on, verdicts_in }

with main

// Whether the length of `batch` is one value, before and after some lines.
fn keeps_length(lines: Str, before: Str = "batch = given", elsewhere: Str = "") -> Bool {
  routine =
    function("given, other, n", "{before}\nfirst = len(batch)\n{lines}\nsecond = len(batch)")
  source = "from collections import defaultdict\n{elsewhere}\n{routine}"
  verdicts_in(report_on(source, ["f"], ["first == second"])).has("holds")
}

fn any_start() -> Str {
  each(
    "batch = given",
    "batch = [n]",
    "batch = load(n)",
    "batch = n.batches[0]",
    "for batch in read_batches(n): pass",
    "_, batch = n",
  )
}

test "a length is new once its batch may have changed size" {
  change = each(
    "batch.append(1)",
    "m = batch.pop()",
    "del batch[0]",
    "batch[1:] = []",
    "batch[g()] = 1",
    "batch['x'] += 1",
    "[0 for batch[1] in g()]",
    "[batch.pop() for _ in g()]",
    "while batch: batch.remove(g())",
    "batch.ballots.pop()",
    "batch.ballots = g()",
    "batch.seal()",
    "save(batch)",
    "save([batch])",
    "add = batch.append; add(1)",
    "list(map(save, [batch]))",
    "sorted([batch], key=save)",
    "other.count(batch)",
    "yield",
    "exec(g())",
  )
  expect not keeps_length(change, any_start())
}

test "it's the same after anything that only looks at the batch, or changes something else" {
  harmless = each(
    "print(batch, f'\{batch}', str(batch), ', '.join(batch), 1 in batch, batch[0], batch['x'])",
    "log(batch.name, len(batch), sum(batch), max(batch), isinstance(batch, list))",
    "save(sorted(batch, key=g), list(batch), batch[:3], batch.copy(), [*batch])",
    "batch.sort(key=g); batch.reverse(); batch.count(1)",
    "batch.is_read = True; batch.tries += 1",
    "for ballot in batch: record(ballot); ballot.mark(); ballot['seen'] = 1",
    "for i, ballot in enumerate(batch): record(i, ballot)",
    "rest = batch[:]; rest.pop(); rest = list(batch); rest.clear()",
    "done = []; done.append(batch); done.extend(batch); done += batch",
    "other['x'] += len(batch); other[g()] += 1; other.x += 1; other.last = batch",
    "other += g(); text = ''; text += f'\{batch}'",
    "log(other)",
    "done = [batch]; rows = []; done += rows; done.extend(rows); save(rows)",
    "kinds = \{}\nfor ballot in batch: kinds.setdefault(ballot.kind, []).append(ballot)",
  )
  expect keeps_length(harmless, any_start())
}

test "a copy of a batch may change it" {
  (before, same) = each(
    ("batch = given; same = batch", "same"),
    ("same = batch = []", "same"),
    ("same = []; batch = same", "same"),
    ("batch = []; box = [batch]", "box[0]"),
    ("batch = []; box = []; crate = box; crate.append(batch)", "box[0]"),
    ("batch = []; other.rows = batch", "other.rows"),
    ("batch = []; pair = batch, 1; same, _ = pair", "same"),
    ("same = []; pair = same, 1; batch, _ = pair", "same"),
    ("batch = []\nfor i, same in enumerate([batch]): pass", "same"),
    ("batch = []; same = max(batch, [], key=len)", "same"),
    ("batch = []; same = \{}.get(1, batch)", "same"),
    ("batch = []; _, *rest = [1, batch]", "rest[0]"),
    ("same = \{}; batch = same.keys()", "same"),
    ("batch = []; box = []; more = [batch]; box += more", "box[0]"),
    ("batch = []\nmatch [batch]:\n case [same]: pass", "same"),
  )
  change = each("@.append(1)", "@[g()] = 1", "save(@)", "@ += g()", "@ *= 2")
  expect not keeps_length(change.replace("@", same), before)
}

test "outside code may return what it's handed" {
  expect not keeps_length("same.pop()", "batch = []; same = pick(batch)")
  expect not keeps_length("same.pop()", "same = []; batch = wrap(same)")
  expect not keeps_length("box.rows.pop()", "batch = []; box = Box(rows=batch)")
}

test "two lists from outside may be one" {
  change =
    each("other.append(1)", "other.rows.clear()", "g().pop()", "del other[0]", "other += [1]")
  expect not keeps_length(change) and keeps_length(change, "batch = []")
  expect not keeps_length("save(other)", "batch = given; m = len(other)")
  expect not keeps_length("other[g()] = 1", "batch = given; batch[g()] = 1")
}

test "a batch isn't the list that it came from, or another part of its pair" {
  expect keeps_length("other.append(g())", "batch = other.pop()")
  expect keeps_length("log(name); totals['x'] += 1", "name, totals, batch = other")
  expect keeps_length("log(i)", "for i, batch in enumerate(other): pass")
}

test "going through one batch doesn't change another, but a generator may" {
  expect keeps_length("for row in rows: pass", "batch = load(n); rows = load(n); m = len(rows)")
  expect keeps_length("list(rows)", "batch = given; rows = []; rows = load(); m = len(rows)")
  expect not keeps_length("rows = list(rows); m = len(rows)", "batch = []; rows = drain(batch)")
}

test "a list that the file made is only the batch if the file shows it" {
  lists = "LOG = []\nclass C:\n def __init__(self): self.history = []"
  change = each("LOG.append(batch)", "other.history.append(batch)")
  expect keeps_length(change, elsewhere: lists)
  expect not keeps_length(change, elsewhere: lists + "\nf(LOG, 1, 2); f(C().history, 1, 2)")
}

test "a helper changes a length only if it may resize that batch" {
  helpers = """
    def drop(rows): rows.pop()
    def relay(rows): drop(rows)
    def show(rows):
     own = []
     for row in rows: own.append(row); log(row)
    class Batch(list):
     def shrink(self): self.pop()
    """
  change = each("relay(batch)", "batch.shrink()", "later()", "sum(stream)")
  before = "batch = []; later = lambda: batch.pop(); stream = (batch.pop() for _ in g())"
  expect not keeps_length(change, before, helpers)
  expect keeps_length(each("show(batch)", "relay([1])"), elsewhere: helpers)
}

test "reading a key adds it to a defaultdict" {
  expect not keeps_length(each("batch[n]", "m = batch['x']"), "batch = defaultdict(int); n.x = 0")
}

fn class_sized_by(size: Str) -> Text {
  """
    class Box:
     def __init__(self, rows): self.rows = rows; self.size = 0
     def __len__(self): return {size}
     def total(self): return self.size + len(self.rows)
     def put(self, row): self.rows.append(row); self.size += 1
     def seal(self): self.is_sealed = True
    """
}

test "a length that the file's own __len__ gives changes with what that reads" {
  size = each("self.size + len(self.rows)", "self.total()")
  box = class_sized_by(size)
  before = each("rows = []; batch = Box(rows)", "batch = given; rows = batch.rows")
  change = each("batch.put(1)", "batch.size = 0", "batch.size += 1", "rows.pop()", "save(rows)")
  expect not keeps_length(change, before, box)
  expect keeps_length("batch.seal(); log(batch.name); other.x += len(batch)", before, box)
}

test "one that looks into its items changes with them" {
  box = class_sized_by(each("sum(len(row) for row in self.rows)", "sum(map(len, self.rows))"))
  change = each("for row in batch: row.pop()", "save(batch.rows[0])")
  expect not keeps_length(change, "batch = Box([[1]])", box)
  expect keeps_length("other.x += len(batch)", "batch = Box([[1]])", box)
}

test "one that does more than read its object is an ordinary call" {
  box = each(
    class_sized_by(each("g()", "self.put(1)", "self.rows.pop()", "SIZE", "sum(1 for _ in self)")),
    "class Box: __len__ = g",
  )
  expect not keeps_length("pass", elsewhere: box)
}

test "a string or a tuple can't change size" {
  expect keeps_length(
    "save(batch); yield",
    each("batch = 'abc'", "batch = tuple(n)", "batch = 1, n"),
  )
  expect not keeps_length("save(batch)", "batch = ()\nif n: batch = g()")
  for (parameter, equations) in [("b: tuple[int]", "y == x"), ("*b", "y == x"), ("b: list", "")] {
    expect found_in("def f({parameter}): x = len(b); save(b); y = len(b)") == equations
  }
}

test "a += may resize the batch if the file shows a list on either side" {
  (parameters, change) = each(
    ("late: list, more", "late += more"),
    ("late: list[int] | None, more", "late *= more"),
    ("late: set, more", "late -= more"),
    ("late, more: list", "late += more"),
    ("late, more", "late.sort(); late += more"),
    ("late, more", "rows = list(more); late += rows"),
    ("piles: dict[str, list], more", "piles['late'] += more"),
    ("box, late: list, more", "box.late = late; box.late += more"),
  )
  body = "x = len(batch); {change}; y = len(batch)\nTOTALS = \{'late': 0}"
  expect not found_in("def f(batch, {parameters}): {body}").contains("y == x")
}

test "but not if it's of strings, tuples or numbers" {
  parameters = each("late: str, more", "late: tuple, more", "late: int, more", "late, more")
  body = "x = len(batch); late += more; y = len(batch)"
  expect found_in("def f(batch, {parameters}): {body}").contains("y == x")
}

test "what has a class's methods gives that class's items" {
  center = """
    class Center:
     def __init__(self): self.boxes = [[1]]
     def __iter__(self): return iter(self.boxes)
     def __getitem__(self, at): return self.boxes[at]
     def drop(self): self.boxes[0].pop()
    """
  before = each("for batch in other: pass", "batch = other[n]")
  expect not keeps_length(each("other.drop()", "other.boxes[0].pop()"), before, center)
  expect keeps_length("n.drop()", before, center)
}

test "an object's other attributes aren't what it was made with" {
  box = "from dataclasses import dataclass\n@dataclass\nclass Box:\n name: str\n rows: list"
  expect keeps_length("log(box.name)", "batch = given; box = Box(n, batch)", box)
  expect keeps_length("log(n.name)", "batch = given; box = Box(rows=batch); log(box.name)")
  expect keeps_length("log(info.name)", "batch = load(n); info = describe(n)")
  expect keeps_length("log(n)", "for box in load(n): batch = box.rows")
  expect found_for_holders("c = load(n); d = load(n); c.x = 0; log(c.name, d.name)") == "c.x == 0"
}

test "a defaultdict may grow when it's read, wherever the file makes it" {
  (before, elsewhere) = each(
    ("batch = PILES[n]", "PILES = defaultdict(lambda: defaultdict(list))"),
    ("batch = Piles(list)", "class Piles(defaultdict): pass"),
    (
      "batch = Box().piles",
      "from dataclasses import field\nclass Box: piles: dict = field(default_factory=lambda: defaultdict(list))",
    ),
  )
  expect not keeps_length("batch[n]", before, elsewhere)
}

test "a helper may resize the batches that the file's own __iter__ gives" {
  source = """
    class Center:
        def __init__(self):
            self.received = self.counted = 0
            self.boxes = [[1, 2]]
        def __iter__(self):
            return iter(self.boxes)
        def drop_samples(self):
            for box in self.boxes:
                box.pop()
        def take(self):
            for batch in self:
                self.received += len(batch)
                self.drop_samples()
                self.counted += len(batch)
    """
  expect run(source, ["-r", "Center.take", "-k", "self.received == self.counted"]) == 1
  expect Stdout.out == """
    Center.take, line 10
      at the end, after line 14
        no equations
        NOT KEPT: self.received == self.counted
          on this path, left - right ends as -<len(batch) from line 13> + <len(batch) from line 11>
          line  code                         way            left - right
            11  for batch in self:           next item      0
            12  self.received += len(batch)                 <len(batch) from line 11>
            13  self.drop_samples()
            14  self.counted += len(batch)                  -<len(batch) from line 13> + <len(batch) from line 11>
            11  for batch in self:           no more items

    1 of 1 check failed

    """
}

test "a batch may change size under another name" {
  source = """
    def tally(batch, late: list, more):
        received = len(batch)
        late += more
        counted = len(batch)
        return received, counted

    def retally():
        pile = [1]
        table = \{}
        table.update(late=pile)
        received = len(pile)
        table["late"].append(1)
        counted = len(pile)
        return received, counted
    """
  expect run(source, ["-e", "received == counted"]) == 1
  expect Stdout.out == """
    tally, line 1
      at the return on line 5
        no equations
        NOT ESTABLISHED: received == counted
          on this path, left - right ends as <len(batch) from line 1> - <len(batch) from line 3>
          line  code                      way  left - right
             2  received = len(batch)
             3  late += more
             4  counted = len(batch)           <len(batch) from line 1> - <len(batch) from line 3>
             5  return received, counted

    retally, line 7
      at the return on line 14
        no equations
        NOT ESTABLISHED: received == counted
          on this path, left - right ends as -<len(pile) from line 12> + <len(pile) from line 8>
          line  code                      way  left - right
             8  pile = [1]
            11  received = len(pile)
            12  table["late"].append(1)
            13  counted = len(pile)            -<len(pile) from line 12> + <len(pile) from line 8>
            14  return received, counted

    2 of 2 checks failed

    """
}

test "outside code may resize a batch that's in a data class" {
  source = """
    from dataclasses import dataclass
    from heapq import heappop

    @dataclass
    class Box:
        ballots: list

    def tally(batch):
        box = Box(batch)
        received = len(batch)
        heappop(box.ballots)
        counted = len(batch)
        return received, counted
    """
  expect run(source, ["-r", "tally", "-e", "received == counted"]) == 1
  expect Stdout.out == """
    tally, line 8
      at the return on line 13
        no equations
        NOT ESTABLISHED: received == counted
          on this path, left - right ends as <len(batch) from line 8> - <len(batch) from line 11>
          line  code                      way  left - right
            10  received = len(batch)
            11  heappop(box.ballots)
            12  counted = len(batch)           <len(batch) from line 8> - <len(batch) from line 11>
            13  return received, counted

    1 of 1 check failed

    """
}

test "a batch's ballots may be sorted into a defaultdict's lists" {
  source = """
    from collections import defaultdict

    def tally(batches):
        received = counted = 0
        by_precinct = defaultdict(list)
        for batch in batches:
            received += len(batch)
            for b in batch:
                by_precinct[b.precinct].append(b)
            counted += len(batch)
        return by_precinct
    """
  expect run(source, ["-e", "received == counted"]) == 0
  expect Stdout.out == """
    tally, line 3
      at the return on line 11
        counted == received
        holds: received == counted

    1 of 1 check passed

    """
}

test "a batch's ballots may go into new lists, which may be saved" {
  source = """
    from store import save

    def split(batch):
        good, bad = [], []
        for b in batch:
            if b.valid:
                good.append(b)
            else:
                bad.append(b)
        return good, bad

    def tally(batches):
        received = counted = rejected = 0
        for batch in batches:
            received += len(batch)
            good, bad = split(batch)
            counted += len(good)
            rejected += len(batch) - len(good)
        return counted

    def tally_one(batch):
        received = len(batch)
        valid = []
        for b in batch:
            if b.valid:
                valid.append(b)
        counted = len(valid)
        rejected = len(batch) - len(valid)
        save(valid)
    """
  expect run(source, ["-r", "tally", "-r", "tally_one", "-e", "received == counted + rejected"])
    == 0
  expect Stdout.out == """
    tally, line 12
      at the return on line 19
        received == counted + rejected
        holds: received == counted + rejected

    tally_one, line 21
      at the end, after line 29
        received == counted + rejected
        holds: received == counted + rejected

    2 of 2 checks passed

    """
}

test "saving a slice leaves a batch's length, even in a file with headings" {
  source = """
    HEADINGS = \{"received": "Received", "counted": "Counted"}

    def take(totals, batch):
        totals["received"] += len(batch)
        save(batch[:])
        totals["counted"] += len(batch)

    def sample(totals, batch):
        totals["received"] += len(batch)
        batch.pop()
        totals["counted"] += len(batch)
    """
  expect run(source, ["-k", `totals["received"] == totals["counted"]`]) == 1
  expect Stdout.out == """
    take, line 3
      at the end, after line 6
        old(totals["received"]) + totals["counted"] == old(totals["counted"]) + totals["received"]
        kept: totals["received"] == totals["counted"]

    sample, line 8
      at the end, after line 11
        no equations
        NOT KEPT: totals["received"] == totals["counted"]
          on this path, left - right ends as <len(batch) from line 8> - <len(batch) from line 10>
          line  code                              way  left - right
             9  totals["received"] += len(batch)       <len(batch) from line 8>
            10  batch.pop()
            11  totals["counted"] += len(batch)        <len(batch) from line 8> - <len(batch) from line 10>

    1 of 2 checks failed

    """
}
