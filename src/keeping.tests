// What --keep takes to be true on entry, which routines it checks, and what it says of them.
import ./main { run }
import ./tests/helpers { below_exits, block, report_on, verdicts_in }

with main

// The report on a method with this body, in a class whose counters are a, b and c.
fn report_on_method(body: Str, kept: List<Text>, name: Str = "f") -> Text {
  methods =
    block("def {name}(self, n, totals)", body) + "def clear(self): self.a = self.b = self.c = 0"
  report_on(block("class C", methods) + "from collections import Counter", ["C.{name}"], kept: kept)
}

fn verdicts(body: Str, kept: List<Text>, name: Str = "f") -> List<Text> {
  verdicts_in(report_on_method(body, kept, name))
}

const balance = "self.a == self.b + self.c"

test "a drift's amount leaves out what was taken to be true" {
  expect verdicts("self.b = 0", [balance]) == ["left - right ends as old(self.b)"]
  expect verdicts("self.a = 2 * self.a + 1; self.b *= 2; self.c *= 2", [balance])
    == ["the left side ends 1 more than the right"]
}

test "every equation whose counters have values is taken to be true" {
  body = "self.a += self.c"
  expect verdicts(body, ["self.a == self.b"]) == ["left - right ends as self.c"]
  expect verdicts(body, ["self.a == self.b", "self.c == 0"]) == ["kept"]
  expect verdicts("self.a += n", ["self.a == self.b", "2 * n == 1"])
    == ["the left side ends 1/2 more than the right"]
  expect verdicts("self.a += n; m = 0", ["self.a == self.b", "n == m", "m == 0"])[0]
    == "left - right ends as n"
}

test "none is in __init__, or if a counter has no value on entry" {
  expect verdicts("self.a += 1; self.b += 1", [balance]) == ["kept"]
  expect verdicts("self.a = self.b = 0", [balance], "__init__") == ["left - right ends as -self.c"]
  expect verdicts("if n: m = self.a", ["m == self.a"]) == ["no value is given to m"]
}

test "a field that's never mentioned is followed like any other, but isn't printed" {
  expect verdicts("self.a += 1; self.b += 1; self.clear()", ["self.a == self.c"])
    == ["left - right ends as -<self.c from line 3> + <self.a from line 3>"]
  expect verdicts("self.a += 1; self.b += 1; n.c = 5", [balance])
    == ["left - right ends as old(self.a) - old(self.b) - <self.c from line 3>"]

  printed = report_on_method(`totals = Counter(); totals["a"] += 0`, [`totals["b"] == totals["c"]`])
  expect below_exits(printed)[..2] == [`totals["a"] == 0`, `kept: totals["b"] == totals["c"]`]
}

test "a counter that's taken to have a value can't make += raise" {
  body = "try: check(n); self.a += 1; self.b += 1\nexcept Exception: self.a += 1; self.c += 1"
  expect verdicts(body, [balance]) == ["kept"]
  expect verdicts(body.replace("self.b += 1", "self.b += 1 + n - n"), [balance])
    == ["the left side ends 1 more than the right"]
}

test "an equation isn't kept if it names a possible list" {
  expect verdicts("self.a = 0; self.a = []; self.b = self.a", ["self.a == self.b"])
    == ["self.a may be a list, a string or the like"]
}

test "an assignment to a computed key assigns each of that holder's keys" {
  assignment = each(
    "totals[n] += 1",
    "totals[n.kind] = 0",
    "totals[n]: int = 1",
    "m, totals[f'\{n}'] = 1, 2",
    "for totals[n] in g(): pass",
    "del totals[n]",
  )
  expect verdicts(assignment, [`totals["a"] == 0`, `totals["b"] == 0`]) == [
    `left - right ends as <totals["a"] from line 3>`,
    `left - right ends as <totals["b"] from line 3>`,
  ]
}

test "an annotation makes no difference to what an assignment does" {
  target = each("m", "self.a", "n.a", "n.inner.a", "totals['a']", "totals[n]", "n[g(self)]")
  value = each("1", "n", "g(self, totals)")
  kept: List<Text> = [balance, `totals["a"] == 0`]
  start = "self.b += 0; totals['a'] += 0\n"
  expect verdicts("{start}{target}: int = {value}", kept)
    == verdicts("{start}{target} = {value}", kept)
}

test "a routine that only makes a key unknown in another way isn't checked" {
  other = each("n[g()] += 1", "totals = g()", "g(totals)", "m = totals[n]", "totals[n]: int")
  expect verdicts("self.a += 0; {other}", [balance, `totals["a"] == 0`]) == ["kept"]
  expect verdicts("self.a += 0; totals[n] += 1", [balance, "totals.a == 0"]) == ["kept"]
}

test "a length that's read twice in a with is still one value" {
  expect verdicts("with totals: self.a += len(n); self.b += len(n)", [balance]) == ["kept"]
}

// The lines about each routine that's listed, in a file that also has one which keeps the equation.
fn sections(source: Str, holder: Str, skips_raises: Bool = false) -> List<Text> {
  equation = if holder == "self" { "self.a == self.b" } else { `totals["a"] == totals["b"]` }
  whole = """
    {source}
    from collections import Counter
    def start(): totals = \{"a": 0, "b": 0}
    class Start:
     def start(self): self.a = self.b = 0
    """
  printed = report_on(whole, kept: [equation], skips_raises: skips_raises)
  printed.split_text("\n\n").map(each => "{each}")
}

fn any_assignment() -> Str {
  each(
    "totals['a'] += n",
    "totals['a'] = g()",
    "totals['a'] = []",
    "totals['a'] = totals['b'] = ''",
    "totals[n] += 1",
    "del totals['b']",
    "for totals['a'] in n: pass",
    "[0 for totals['a'] in n]",
    "with n as totals['a']: pass",
    "totals = \{'a': g(), 'b': g()}",
    "totals = \{'a': 0, **n}",
    "totals = dict(a='A', b='B')",
    "totals = Counter()",
  )
}

test "a routine that assigns one of the equation's fields gets a verdict, or is marked" {
  elsewhere = each(
    "",
    "HEADINGS = \{'a': 'A', 'b': 'B'}",
    "PILES = \{'a': [], 'b': []}",
    "class Ballot:\n def __getitem__(self, race): return self.marks.get(race)",
  )
  assignment = any_assignment()
  (title, code) = each(
    ("f,", "def f(totals, n):\n {assignment}"),
    ("f,", "def f(totals, n):\n while True:\n  {assignment}"),
    ("f,", "def f(totals, n):\n {assignment}\n raise SystemExit"),
    ("<script>,", "{assignment}"),
  )
  listed = sections("{code}\n{elsewhere}", "totals", skips_raises: true)
  section = listed.first_where(each => each.starts_with(title)) else ""
  expect ["kept: ", "NOT KEPT: ", "not checked, "].any(word => section.contains(word))
}

test "so does a method whose class has a hook or a list" {
  member = each("def __setattr__(self, name, value): pass", "a = b = []", "a = b = ''")
  listed = sections("class C:\n def f(self, n): self.a += n\n {member}", "self")
  expect listed.any(each => each.starts_with("C.f, line 2\n  not checked, as it has no counter"))
  expect listed.last()?.contains("1 more couldn't be made") == true
}

test "strings that the file doesn't put in my holder make no difference to the report" {
  text = each("'A'", "f'\{n} A'", "str(n)", "'%d' % n", "n + '!'", "'A' if n else None", "LABEL")
  (holder, code, labels) = each(
    ("totals", "totals['a'] += n", "HEADINGS = \{'a': @, 'b': @}"),
    ("totals", "totals[n] += 1", "def labels(n): return dict(a=@, b=@)"),
    ("totals", "totals['b'] = n.count()", "def label(row, n): row['a'] = row['b'] = @"),
    ("totals", "totals['a'] += n", "H = \{'a': @, 'b': @}; f(None, dict.fromkeys(H, 0), 1)"),
    ("totals", "totals['a'] += n", "H = \{'a': @}; f(None, \{kind: 0 for kind in H}, 1)"),
    ("self", "self.a += n", "class Sign:\n def show(self, n): self.a = self.b = @; self.a += n"),
    ("totals", "totals['a'] += n", "H = \{'a': @}; f(None, dict(zip(H, [0, 0])), 1)"),
    ("totals", "totals['a'] += n", "def new(n): return \{'a': @}, \{}\nH, t = new(1); f(0, t, 1)"),
    ("self", "self.a += n", "class Sign:\n a = b = @"),
    ("self", "self.a += n", "class Sign:\n a: str\n def show(self, b: str): self.b = b"),
  )
  source = "def f(self, totals, n): {code}\nLABEL = 'A'\n"
  about_f = sections(source, holder).filter(each => each.starts_with("f,"))
  expect sections(source + labels.replace("@", text), holder).filter(each => each.starts_with("f,"))
    == about_f
}

test "but they do if it does" {
  (holder, shown) = each(
    ("totals", "f(None, HEADINGS, 1)"),
    ("totals", "f(None, dict(HEADINGS), 1)"),
    ("totals", "f(None, \{**HEADINGS}, 1)"),
    ("totals", "t = \{}; t['a'] = HEADINGS['a']; f(None, t, 1)"),
    ("totals", "def label(row): row['a'] = 'A'\nt = \{}; label(t); f(None, t, 1)"),
    ("self", "f(Sign(), None, 1)"),
    ("self", "class Big(Sign): pass\nf(Big(), None, 1)"),
    ("self", "def dress(c, sign: Sign): c.a = sign.a\nc = g(); dress(c, Sign()); f(c, None, 1)"),
  )
  source = """
    def f(self, totals, n): self.a += n; totals['a'] += n
    HEADINGS = \{'a': 'A', 'b': 'B'}
    class Sign:
     def __init__(self): self.a = self.b = 'A'
    {shown}
    """
  expect sections(source, holder).any(each => each.starts_with("f, line 1\n  not checked, "))
}

test "methods that keep the books balanced are told so" {
  source = """
    class Center:
        def __init__(self):
            self.received = self.counted = self.rejected = 0

        def is_valid(self, ballot):
            return ballot.is_signed

        def take(self, ballot):
            self.received += 1
            if self.is_valid(ballot):
                self.counted += 1
            else:
                self.rejected += 1

        def restart(self, is_fresh):
            if is_fresh:
                self.received = self.counted = self.rejected = 0
    """
  expect run(source, ["--keep", "self.received == self.counted + self.rejected"]) == 0
  expect Stdout.out == """
    Center.__init__, line 2
      at the end, after line 3
        self.received == 0
        self.counted == 0
        self.rejected == 0
        kept: self.received == self.counted + self.rejected

    Center.is_valid, line 5
      at the return on line 6
        no equations

    Center.take, line 8
      at the end, after line 13
        self.received == old(self.received) + 1
        self.counted + self.rejected == old(self.counted) + old(self.rejected) + 1
        kept: self.received == self.counted + self.rejected

    Center.restart, line 15
      at the end, after line 17
        no equations
        kept: self.received == self.counted + self.rejected

    3 of 3 checks passed

    """
}

test "a method that unbalances them is shown its path" {
  source = """
    class Center:
        def take(self, ballot):
            self.received += 1
            if ballot.is_valid:
                self.counted += 1
            elif ballot.is_late:
                return
            else:
                self.rejected += 1

        def void(self):
            self.rejected += 1
    """
  expect run(source, ["-k", "self.received == self.counted + self.rejected"]) == 1
  expect Stdout.out == """
    Center.take, line 2
      at the return on line 7
        self.received == old(self.received) + 1
        self.counted == old(self.counted)
        self.rejected == old(self.rejected)
        NOT KEPT: self.received == self.counted + self.rejected
          on this path, the left side ends 1 more than the right
          line  code                  way    left - right
             3  self.received += 1           1
             4  if ballot.is_valid:   false
             6  elif ballot.is_late:  true
             7  return
      at the end, after line 9
        self.received == old(self.received) + 1
        self.counted + self.rejected == old(self.counted) + old(self.rejected) + 1
        kept: self.received == self.counted + self.rejected

    Center.void, line 11
      at the end, after line 12
        self.rejected == old(self.rejected) + 1
        NOT KEPT: self.received == self.counted + self.rejected
          on this path, the left side ends 1 less than the right
          line  code                way  left - right
            12  self.rejected += 1       -1

    2 of 3 checks failed

    """
}

test "only --keep takes the equations to be true on entry" {
  source = """
    def merge(total, part):
        total.received += part.received
        total.counted += part.counted
    """
  expect run(source, [
    "-k",
    "total.received == total.counted",
    "-k",
    "part.received == part.counted",
    "-e",
    "total.received == total.counted",
  ]) == 1
  expect Stdout.out == """
    merge, line 1
      at the end, after line 3
        total.received == old(total.received) + old(part.received)
        total.counted == old(total.counted) + old(part.counted)
        NOT ESTABLISHED: total.received == total.counted
          on this path, left - right ends as old(total.received) + old(part.received) - old(total.counted) - old(part.counted)
          line  code                             way  left - right
             2  total.received += part.received       old(total.received) + old(part.received) - old(total.counted)
             3  total.counted += part.counted         old(total.received) + old(part.received) - old(total.counted) - old(part.counted)
        kept: total.received == total.counted

    1 of 2 checks failed

    """
}

test "--keep takes a length as one value too" {
  source = """
    class Center:
        def __init__(self):
            self.received = self.counted = self.set_aside = 0

        def take(self, batch):
            self.received += len(batch)
            if batch.is_sealed:
                self.counted += len(batch)
            else:
                self.set_aside += len(batch)
    """
  expect run(source, ["-r", "Center.take", "-k", "self.received == self.counted + self.set_aside"])
    == 0
  expect Stdout.out == """
    Center.take, line 5
      at the end, after line 10
        old(self.received) + self.counted + self.set_aside == old(self.counted) + old(self.set_aside) + self.received
        kept: self.received == self.counted + self.set_aside

    1 of 1 check passed

    """
}

test "a routine that lacks a counter to keep isn't checked" {
  source = "def f():\n global a, b; a += 1; b += 1\ndef g():\n global a; a += 1\ndef h(): return a"
  expect run(source, ["-k", "a == b"]) == 0
  expect Stdout.out.contains("g, line 3\n  not checked, as it has no counter b: a == b\n")
  expect Stdout.out.ends_with("1 of 1 check passed, and 1 more couldn't be made\n")
}

test "a routine that assigns a computed key is checked by --keep" {
  source = """
    def start():
        totals = \{"counted": 0, "lost": 0}
        return totals

    def record(totals, kind):
        totals[kind] += 1
    """
  expect run(source, ["-r", "record", "-k", `totals["lost"] == 0`]) == 1
  expect Stdout.out == """
    record, line 5
      at the end, after line 6
        no equations
        NOT KEPT: totals["lost"] == 0
          on this path, left - right ends as <totals["lost"] from line 6>
          line  code               way  left - right
             6  totals[kind] += 1       <totals["lost"] from line 6>

    1 of 1 check failed

    """
}

test "headings with the counters' names don't hide a routine from --keep" {
  source = """
    HEADINGS = \{"received": "Received", "counted": "Counted"}

    def start():
        totals = \{"received": 0, "counted": 0}
        return totals

    def take(totals, n):
        totals["received"] += n

    def take_and_count(totals, n):
        totals["received"] += n
        totals["counted"] += n

    def bump(totals, kind):
        totals[kind] += 1
    """
  expect run(source, ["-k", `totals["received"] == totals["counted"]`]) == 1
  expect Stdout.out == """
    start, line 3
      at the return on line 5
        totals["received"] == 0
        totals["counted"] == 0
        kept: totals["received"] == totals["counted"]

    take, line 7
      at the end, after line 8
        totals["received"] == old(totals["received"]) + n
        NOT KEPT: totals["received"] == totals["counted"]
          on this path, left - right ends as n
          line  code                     way  left - right
             8  totals["received"] += n       n

    take_and_count, line 10
      at the end, after line 12
        totals["received"] == old(totals["received"]) + n
        totals["counted"] == old(totals["counted"]) + n
        kept: totals["received"] == totals["counted"]

    bump, line 14
      at the end, after line 15
        no equations
        NOT KEPT: totals["received"] == totals["counted"]
          on this path, left - right ends as -<totals["counted"] from line 15> + <totals["received"] from line 15>
          line  code               way  left - right
            15  totals[kind] += 1       -<totals["counted"] from line 15> + <totals["received"] from line 15>

    2 of 4 checks failed

    """
}

test "equations to keep mustn't contradict each other" {
  source = """
    class Center:
        def take(self):
            self.received += 1
            self.counted += 1
    """
  expect run(source, [
    "-k",
    "self.received == self.counted",
    "-k",
    "self.received == self.counted + 1",
  ]) == 2
  expect Stdout.out == ""
  expect Log.lines == ["tally-equations: the equations to keep contradict each other"]
}

test "equations to keep that could never be checked are refused" {
  source = "def f(a): a.x += 1; m = a.y\ndef g(b): b.y = 0"
  expect run(source, ["-k", "a.x == old(a.x)"]) == 2
  expect run(source, ["-k", "a.x == a.y", "-k", "a.x == a.z"]) == 2
  expect run(source, ["-k", "a.y == 0"]) == 2
  expect run(source, ["-k", "a.x == b.y"]) == 2
  expect run(source, ["-k", "a.x == a.y", "-r", "g"]) == 2
  expect run(source, ["-k", "a.x == a.x + 1"]) == 2
  expect run(source, ["-k", "a.x == b.y", "-k", "b.y == m", "-k", "m == a.x + 1"]) == 2
  expect Stdout.out == ""
  unchecked = "no equation to keep is checked: no routine assigns one of its counters, and has them all and an exit"
  expect Log.lines.map(line => line.trim_prefix("tally-equations: ")) == [
    "can't keep `a.x == old(a.x)`: it has to be true on entry too, so it can't use old",
    "can't keep `a.x == a.z`: no routine has a counter named a.z",
    unchecked,
    unchecked,
    unchecked,
    "the equations to keep contradict each other",
    "the equations to keep contradict each other",
  ]
  expect run(source, ["-k", "a.x == a.y", "-k", "b.y == 0", "-r", "g"]) == 0
}

test "a list with a counter's name leaves a routine not checked, which doesn't fail the run" {
  source = """
    PILES = \{"received": [], "counted": []}

    def start():
        totals = \{"received": 0, "counted": 0}
        return totals

    def take(totals, n):
        totals["received"] += n
    """
  expect run(source, ["-k", `totals["received"] == totals["counted"]`]) == 0
  expect Stdout.out == """
    start, line 3
      at the return on line 5
        totals["received"] == 0
        totals["counted"] == 0
        kept: totals["received"] == totals["counted"]

    take, line 7
      not checked, as it has no counter totals["received"]: totals["received"] == totals["counted"]
      at the end, after line 8
        no equations

    1 of 1 check passed, and 1 more couldn't be made

    """
}

test "a routine that assigns a field and reaches no exit is marked" {
  source = """
    def serve(totals):
        while True:
            totals["received"] += 1

    def take(totals):
        totals["received"] += 1
        totals["counted"] += 1
    """
  expect run(source, ["-k", `totals["received"] == totals["counted"]`]) == 0
  expect Stdout.out == """
    serve, line 1
      not checked, as no exit is reached: totals["received"] == totals["counted"]
      no exit is reached

    take, line 5
      at the end, after line 7
        totals["received"] == old(totals["received"]) + 1
        totals["counted"] == old(totals["counted"]) + 1
        kept: totals["received"] == totals["counted"]

    1 of 1 check passed, and 1 more couldn't be made

    """
}
