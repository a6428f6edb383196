// Which routines are reported on, and which requests are refused for checking nothing.
import ./main { run }
import ./tests/scripts { two_routines }

with main

test "one routine can be chosen" {
  expect run(two_routines, ["--routine", "Center.serve"]) == 0
  expect Stdout.out == "Center.serve, line 13\n  no exit is reached\n"
  expect run(two_routines, ["--routine", "serve"]) == 2
  expect Log.lines == ["tally-equations: there's no routine named serve"]
}

test "a file's top level is a routine if it counts something" {
  expect run("import csv\n") == 0 and run("boxes = 3\n") == 0
  expect Stdout.out == "no routines\n<script>, line 1\n  at the end, after line 1\n    boxes == 3\n"
}

test "a top level that saves a length is only a routine if that leads to an equation" {
  source = "def f(a): b = a\nrows = load(); a = len(rows); b = "
  expect run(source + "f(a)", ["-e", "a == b"]) == 0 and not Stdout.out.contains("<script>")
  expect run(source + "len(rows)") == 0
  expect Stdout.out.contains("<script>, line 1\n  at the end, after line 2\n    b == a\n")
}

test "a top level with nothing but unknown values is still checked" {
  expect run("received = len(ballots)\ncounted = count()", ["-e", "received == counted"]) == 1
  expect Stdout.out.contains("ends as <len(ballots) from line 1> - <counted from line 2>")
}

test "a top level that only takes a routine's results isn't checked beside it" {
  expect run("def f(a): b = a\na, b = f(1)", ["-e", "a == b"]) == 0
}

test "a top level with only unknown values is checked if nothing else keeps the equation" {
  function = "def f(a): b = a\n"
  expect run(function + "a, c = g()", ["-e", "a == a", "-k", "a == c"]) == 1
  expect Stdout.out.ends_with("1 of 2 checks failed\n")
  expect run(function + "a, b = g()", ["-k", "a == b"]) == 0
}

test "an equation that would never be checked is refused" {
  expect run(two_routines, ["-e", "received == countd"]) == 2
  expect run(two_routines, ["-e", "old(received) == 0"]) == 2
  expect run(two_routines, ["-e", "ballots == 0"]) == 2
  expect run(two_routines, ["-e", "self == counted"]) == 2
  expect run(two_routines, ["-e", "self == 0", "-r", "Center.serve"]) == 2
  expect run(two_routines, ["-e", "received * counted == 0"]) == 2
  expect Stdout.out == ""
  expect Log.lines.map(line => line.trim_prefix("tally-equations: can't check ")) == [
    "`received == countd`: no routine has a counter named countd",
    "`old(received) == 0`: no routine has a counter named old(received)",
    "`ballots == 0`: no routine has a counter named ballots",
    "`self == counted`: no routine has all of its counters and an exit to check",
    "`self == 0`: no routine has all of its counters and an exit to check",
    "`received * counted == 0`: it has to be linear, in plain names and numbers, or in fields such as self.counted",
  ]
}

test "an equation is only turned away if no routine could check it by name" {
  top = each("", "a = g()", "a, b = g()", "a = b = g()", "a = 1", "a = 1; b = g()")
  function =
    each("def f(): pass", "def f(a): pass", "def f(a): b = a", "def f(a, b):\n while 1: pass")
  source = "{top}\n{function}"
  is_checkable = ["<script>", "f"].any(name => run(source, ["-e", "a == b", "-r", name]) != 2)
  expect (run(source, ["-e", "a == b"]) != 2) == is_checkable
}

test "a top level that's only listed for --keep gets no verdicts of --expect" {
  source = """
    def reset(totals):
        totals["received"] = totals["counted"] = 0

    totals = load()
    totals["received"] = count()
    """
  expect run(source, [
    "-e",
    `totals["received"] == totals["counted"]`,
    "-k",
    `totals["received"] == totals["counted"]`,
  ]) == 1
  expect Stdout.out == """
    <script>, line 1
      at the end, after line 5
        no equations
        NOT KEPT: totals["received"] == totals["counted"]
          on this path, left - right ends as <totals["received"] from line 5> - <totals["counted"] from line 4>
          line  code                          way  left - right
             4  totals = load()                    -<totals["counted"] from line 4> + <totals["received"] from line 4>
             5  totals["received"] = count()       <totals["received"] from line 5> - <totals["counted"] from line 4>

    reset, line 1
      at the end, after line 2
        totals["received"] == 0
        totals["counted"] == 0
        holds: totals["received"] == totals["counted"]
        kept: totals["received"] == totals["counted"]

    1 of 3 checks failed

    """
}
