import ./tests/scripts { balance, one_start, two_routines }

with main

test "each routine's exits are listed with their equations" {
  expect run(two_routines) == 0
  expect Stdout.out == """
    tally, line 1
      at the return on line 6
        received == counted + rejected + 1
      at the end, after line 10
        received == counted + rejected

    Center.serve, line 13
      no exit is reached

    Center.rest, line 17
      at the end, after line 18
        no equations

    """
}

test "one routine can be chosen" {
  expect run(two_routines, ["--routine", "Center.serve"]) == 0
  expect Stdout.out == "Center.serve, line 13\n  no exit is reached\n"
  expect run(two_routines, ["--routine", "serve"]) == 2
  expect Log.lines == ["tally-equations: there's no routine named serve"]
}

test "a file's top level is a routine if it counts something" {
  expect run("import csv\n") == 0 and run("boxes = 3\n") == 0
  expect Stdout.out == "no routines\n<script>, line 1\n  at the end, after line 1\n    boxes == 3\n"
}

test "a file that's missing or isn't Python is refused" {
  expect run("x = 1\nx +") == 2
  Env.arguments = ["other.py"]
  expect main() == 2
  expect Stdout.out == ""
  expect Log.lines == [
    "tally-equations: tally.py:2: invalid syntax",
    "tally-equations: other.py: no such file or folder",
  ]
}

test "an expected equation is judged at each exit" {
  expect run(two_routines, ["-r", "tally", "--expect", balance]) == 1
  expect Stdout.out == """
    tally, line 1
      at the return on line 6
        received == counted + rejected + 1
        NOT ESTABLISHED: received == counted + rejected
          on this path, the left side ends 1 more than the right
          line  code                               way        left - right
             2  received = counted = rejected = 0             0
             3  for ballot in ballots:             next item
             4  received += 1                                 1
             5  if ballot.is_forged:               true
             6  return None
      at the end, after line 10
        received == counted + rejected
        holds: received == counted + rejected

    1 of 2 checks failed

    """
}

test "an equation is checked in the routines that have all its counters" {
  source = "def a(n): m = n\ndef b(n): pass\ndef c(): pass"
  expect run(source, ["-e", "m = n", "-e", "n = old(n)"]) == 0
  expect Stdout.out == """
    a, line 1
      at the end, after line 1
        m == n
        holds: m = n
        holds: n = old(n)

    b, line 2
      not checked, as it has no counter m: m = n
      at the end, after line 2
        no equations
        holds: n = old(n)

    c, line 3
      at the end, after line 3
        no equations

    3 of 3 checks passed, and 1 more couldn't be made

    """
}

test "an equation that would never be checked is refused" {
  expect run(two_routines, ["-e", "received == countd"]) == 2
  expect run(two_routines, ["-e", "old(received) == 0"]) == 2
  expect run(two_routines, ["-e", "ballots == 0"]) == 2
  expect run(two_routines, ["-e", "self == counted"]) == 2
  expect run(two_routines, ["-e", "self == 0", "-r", "Center.serve"]) == 2
  expect run(two_routines, ["-e", "received * counted == 0"]) == 2
  expect Stdout.out == ""
  expect Log.lines.map(line => line.trim_prefix("tally-equations: can't check ")) == [
    "`received == countd`: no routine has a counter named countd",
    "`old(received) == 0`: no routine has a counter named old(received)",
    "`ballots == 0`: no routine has a counter named ballots",
    "`self == counted`: no routine has all of its counters and an exit to check",
    "`self == 0`: no routine has all of its counters and an exit to check",
    "`received * counted == 0`: it has to be linear, in plain names and numbers, or in fields such as self.counted",
  ]
}

test "a raise is checked like any exit, unless raises are skipped" {
  source = "def f(n):\n if n < 0: raise ValueError\n m = n"
  expect run(source, ["-e", "m == n", "--skip-raises"]) == 0
  expect not Stdout.out.contains("raise")
  expect run(source, ["-e", "m == n"]) == 1
  expect Stdout.out.contains("at the raise on line 2\n    no equations\n    NOT ESTABLISHED")
}

test "an equation may begin with a minus" {
  option = each("-e", "--expect")
  expect run(one_start, [option, "-pending == counted + rejected - received"]) == 0
  expect run(one_start, [option, "-(pending + counted) == -received"]) == 1
}

test "a top level with nothing but unknown values is still checked" {
  expect run("received = len(ballots)\ncounted = count()", ["-e", "received == counted"]) == 1
  expect Stdout.out.contains("ends as <len(ballots) from line 1> - <counted from line 2>")
}

test "an equation is only turned away if no routine could check it by name" {
  top = each("", "a = g()", "a, b = g()", "a = b = g()", "a = 1", "a = 1; b = g()")
  function =
    each("def f(): pass", "def f(a): pass", "def f(a): b = a", "def f(a, b):\n while 1: pass")
  source = "{top}\n{function}"
  is_checkable = ["<script>", "f"].any(name => run(source, ["-e", "a == b", "-r", name]) != 2)
  expect (run(source, ["-e", "a == b"]) != 2) == is_checkable
}

test "a top level that only takes a routine's results isn't checked beside it" {
  expect run("def f(a): b = a\na, b = f(1)", ["-e", "a == b"]) == 0
}

test "methods that keep the books balanced are told so" {
  source = """
    class Center:
        def __init__(self):
            self.received = self.counted = self.rejected = 0

        def is_valid(self, ballot):
            return ballot.is_signed

        def take(self, ballot):
            self.received += 1
            if self.is_valid(ballot):
                self.counted += 1
            else:
                self.rejected += 1

        def restart(self, is_fresh):
            if is_fresh:
                self.received = self.counted = self.rejected = 0
    """
  expect run(source, ["--keep", "self.received == self.counted + self.rejected"]) == 0
  expect Stdout.out == """
    Center.__init__, line 2
      at the end, after line 3
        self.received == 0
        self.counted == 0
        self.rejected == 0
        kept: self.received == self.counted + self.rejected

    Center.is_valid, line 5
      at the return on line 6
        no equations

    Center.take, line 8
      at the end, after line 13
        self.received == old(self.received) + 1
        self.counted + self.rejected == old(self.counted) + old(self.rejected) + 1
        kept: self.received == self.counted + self.rejected

    Center.restart, line 15
      at the end, after line 17
        no equations
        kept: self.received == self.counted + self.rejected

    3 of 3 checks passed

    """
}

test "a method that unbalances them is shown its path" {
  source = """
    class Center:
        def take(self, ballot):
            self.received += 1
            if ballot.is_valid:
                self.counted += 1
            elif ballot.is_late:
                return
            else:
                self.rejected += 1

        def void(self):
            self.rejected += 1
    """
  expect run(source, ["-k", "self.received == self.counted + self.rejected"]) == 1
  expect Stdout.out == """
    Center.take, line 2
      at the return on line 7
        self.received == old(self.received) + 1
        self.counted == old(self.counted)
        self.rejected == old(self.rejected)
        NOT KEPT: self.received == self.counted + self.rejected
          on this path, the left side ends 1 more than the right
          line  code                  way    left - right
             3  self.received += 1           1
             4  if ballot.is_valid:   false
             6  elif ballot.is_late:  true
             7  return
      at the end, after line 9
        self.received == old(self.received) + 1
        self.counted + self.rejected == old(self.counted) + old(self.rejected) + 1
        kept: self.received == self.counted + self.rejected

    Center.void, line 11
      at the end, after line 12
        self.rejected == old(self.rejected) + 1
        NOT KEPT: self.received == self.counted + self.rejected
          on this path, the left side ends 1 less than the right
          line  code                way  left - right
            12  self.rejected += 1       -1

    2 of 3 checks failed

    """
}

test "only --keep takes the equations to be true on entry" {
  source = """
    def merge(total, part):
        total.received += part.received
        total.counted += part.counted
    """
  expect run(source, [
    "-k",
    "total.received == total.counted",
    "-k",
    "part.received == part.counted",
    "-e",
    "total.received == total.counted",
  ]) == 1
  expect Stdout.out == """
    merge, line 1
      at the end, after line 3
        total.received == old(total.received) + old(part.received)
        total.counted == old(total.counted) + old(part.counted)
        NOT ESTABLISHED: total.received == total.counted
          on this path, left - right ends as old(total.received) + old(part.received) - old(total.counted) - old(part.counted)
          line  code                             way  left - right
             2  total.received += part.received       old(total.received) + old(part.received) - old(total.counted)
             3  total.counted += part.counted         old(total.received) + old(part.received) - old(total.counted) - old(part.counted)
        kept: total.received == total.counted

    1 of 2 checks failed

    """
}

test "equations to keep mustn't contradict each other" {
  source = """
    class Center:
        def take(self):
            self.received += 1
            self.counted += 1
    """
  expect run(source, [
    "-k",
    "self.received == self.counted",
    "-k",
    "self.received == self.counted + 1",
  ]) == 2
  expect Stdout.out == ""
  expect Log.lines == ["tally-equations: the equations to keep contradict each other"]
}

test "equations to keep that could never be checked are refused" {
  source = "def f(a): a.x += 1; m = a.y\ndef g(b): b.y = 0"
  expect run(source, ["-k", "a.x == old(a.x)"]) == 2
  expect run(source, ["-k", "a.x == a.y", "-k", "a.x == a.z"]) == 2
  expect run(source, ["-k", "a.y == 0"]) == 2
  expect run(source, ["-k", "a.x == b.y"]) == 2
  expect run(source, ["-k", "a.x == a.y", "-r", "g"]) == 2
  expect run(source, ["-k", "a.x == a.x + 1"]) == 2
  expect run(source, ["-k", "a.x == b.y", "-k", "b.y == m", "-k", "m == a.x + 1"]) == 2
  expect Stdout.out == ""
  unchecked = "no equation to keep is checked: no routine assigns one of its counters, and has them all and an exit"
  expect Log.lines.map(line => line.trim_prefix("tally-equations: ")) == [
    "can't keep `a.x == old(a.x)`: it has to be true on entry too, so it can't use old",
    "can't keep `a.x == a.z`: no routine has a counter named a.z",
    unchecked,
    unchecked,
    unchecked,
    "the equations to keep contradict each other",
    "the equations to keep contradict each other",
  ]
  expect run(source, ["-k", "a.x == a.y", "-k", "b.y == 0", "-r", "g"]) == 0
}

test "a routine that lacks a counter to keep isn't checked" {
  source = "def f():\n global a, b; a += 1; b += 1\ndef g():\n global a; a += 1\ndef h(): return a"
  expect run(source, ["-k", "a == b"]) == 0
  expect Stdout.out.contains("g, line 3\n  not checked, as it has no counter b: a == b\n")
  expect Stdout.out.ends_with("1 of 1 check passed, and 1 more couldn't be made\n")
}

test "a top level with only unknown values is checked if nothing else keeps the equation" {
  function = "def f(a): b = a\n"
  expect run(function + "a, c = g()", ["-e", "a == a", "-k", "a == c"]) == 1
  expect Stdout.out.ends_with("1 of 2 checks failed\n")
  expect run(function + "a, b = g()", ["-k", "a == b"]) == 0
}

test "a routine that assigns a computed key is checked by --keep" {
  source = """
    def start():
        totals = \{"counted": 0, "lost": 0}
        return totals

    def record(totals, kind):
        totals[kind] += 1
    """
  expect run(source, ["-r", "record", "-k", `totals["lost"] == 0`]) == 1
  expect Stdout.out == """
    record, line 5
      at the end, after line 6
        no equations
        NOT KEPT: totals["lost"] == 0
          on this path, left - right ends as <totals["lost"] from line 6>
          line  code               way  left - right
             6  totals[kind] += 1       <totals["lost"] from line 6>

    1 of 1 check failed

    """
}

test "--keep takes a length as one value too" {
  source = """
    class Center:
        def __init__(self):
            self.received = self.counted = self.set_aside = 0

        def take(self, batch):
            self.received += len(batch)
            if batch.is_sealed:
                self.counted += len(batch)
            else:
                self.set_aside += len(batch)
    """
  expect run(source, ["-r", "Center.take", "-k", "self.received == self.counted + self.set_aside"])
    == 0
  expect Stdout.out == """
    Center.take, line 5
      at the end, after line 10
        old(self.received) + self.counted + self.set_aside == old(self.counted) + old(self.set_aside) + self.received
        kept: self.received == self.counted + self.set_aside

    1 of 1 check passed

    """
}

test "a top level that saves a length is only a routine if that leads to an equation" {
  source = "def f(a): b = a\nrows = load(); a = len(rows); b = "
  expect run(source + "f(a)", ["-e", "a == b"]) == 0 and not Stdout.out.contains("<script>")
  expect run(source + "len(rows)") == 0
  expect Stdout.out.contains("<script>, line 1\n  at the end, after line 2\n    b == a\n")
}

test "headings with the counters' names don't hide a routine from --keep" {
  source = """
    HEADINGS = \{"received": "Received", "counted": "Counted"}

    def start():
        totals = \{"received": 0, "counted": 0}
        return totals

    def take(totals, n):
        totals["received"] += n

    def take_and_count(totals, n):
        totals["received"] += n
        totals["counted"] += n

    def bump(totals, kind):
        totals[kind] += 1
    """
  expect run(source, ["-k", `totals["received"] == totals["counted"]`]) == 1
  expect Stdout.out == """
    start, line 3
      at the return on line 5
        totals["received"] == 0
        totals["counted"] == 0
        kept: totals["received"] == totals["counted"]

    take, line 7
      at the end, after line 8
        totals["received"] == old(totals["received"]) + n
        NOT KEPT: totals["received"] == totals["counted"]
          on this path, left - right ends as n
          line  code                     way  left - right
             8  totals["received"] += n       n

    take_and_count, line 10
      at the end, after line 12
        totals["received"] == old(totals["received"]) + n
        totals["counted"] == old(totals["counted"]) + n
        kept: totals["received"] == totals["counted"]

    bump, line 14
      at the end, after line 15
        no equations
        NOT KEPT: totals["received"] == totals["counted"]
          on this path, left - right ends as -<totals["counted"] from line 15> + <totals["received"] from line 15>
          line  code               way  left - right
            15  totals[kind] += 1       -<totals["counted"] from line 15> + <totals["received"] from line 15>

    2 of 4 checks failed

    """
}
