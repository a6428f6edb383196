// How assignments carry equations, and what an unknown value does to them.
import ../main { run }
import ./helpers { found }
import ./scripts { one_start }

with main

test "assignments are carried exactly" {
  expect found("a = n + 1; b = 3 * a - n") == "a == n + 1, b == 2*n + 3"
  expect found("a = n / 3; b = -0.5 * (n - 1)") == "3*a == n, n + 2*b == 1"
  expect found("a: int = 0.1 + 0.2; b = a * 10") == "10*a == 3, b == 3"
  expect found("a = 99999999999999999999; a *= 10") == "a == 999999999999999999990"
  expect found("n += 2") == "n == old(n) + 2"
}

test "a decimal keeps the digits that a float would lose" {
  expect found("a = 9007199254740993.0") == "a == 9007199254740993"
  expect found("a = 0.10000000000000000001 * 10**20") == "a == 10000000000000000001"
  expect found("a = 1e-1000 * 10**1000") == "a == 1"
  expect found("reçus = (1_0.5E+0_1 +\r\n.5 - 2.)") == "2*reçus == 207"
  expect found("a = " + each("1e999", "1e-1001", "1e-99999999999999999999")) == ""
}

test "a Fraction and a power of literals are constants" {
  expect found("from fractions import Fraction\na = Fraction(1, 3) * n + Fraction(2)")
    == "3*a == n + 6"
  expect found("import fractions as exact\na = exact.Fraction(n, 10**3)") == "1000*a == n"
  expect found("from mine import Fraction\na = Fraction(1, 3)") == ""
  expect found("a = 9 ** 9999999999") == ""
}

test "values are taken before any target changes" {
  expect found("a, b = 1, n; a, b = b, a") == "a == n, b == 1"
  expect found("a = n; a = b = a + 1") == "a == n + 1, b == n + 1"
  expect found("a = 1; b = a + (a := a + 10) + a") == "a == 11, b == 23"
  expect found("a = 1; b, c = a, (a := 5)") == "a == 5, b == 1, c == 5"
  expect found("a = 1\nif (a := a + 1) > n: print(a := a + 0)") == "a == 2"
}

test "a nonlinear or unknown value loses that counter's relationships, and no others" {
  value = each(
    "a * a",
    "a // 2",
    "a % 2",
    "a ** 2",
    "1 / a",
    "a / 0",
    "len(items)",
    "a + g()",
    "None",
    "a > 1",
  )
  expect found("a = n; b = n + 1; c = a + b; a = {value}") == "b == n + 1, c == 2*n + 1"
}

test "every other way to bind a name loses it too" {
  statement = each(
    "del a",
    "import a.b",
    "from m import b as a",
    "def a(): pass",
    "class a: pass",
    "for a in items: pass",
    "b, *a = 1, 2; del b",
    "a, b = items",
    "a //= 2",
    "n and (a := 1)",
    "0 < n < (a := 1)",
    "[(a := 1) for b in items]",
    "assert (a := 1)",
    "items[(a := 1)] += 1",
    "lambda b=(a := 1): b",
    "match n:\n case [a, 1]: pass",
    "match n:\n case \{**a}: pass",
    "match n:\n case a: pass",
  )
  expect found("a = 0\n{statement}") == ""
}

test "an unknown value still relates the counters that are given it" {
  expect found("a = b = 0\nfor size in items: a += size; b += 2 * size") == "b == 2*a"
  expect found("a = g(); b = a + 1") == "b == a + 1"
}

const all_placed = "received == pending + counted + rejected"

test "counters that start from one unknown value are equal" {
  expect run(one_start, ["--expect", all_placed]) == 0
  expect Stdout.out == """
    tally, line 1
      at the return on line 10
        received == pending + counted + rejected
        holds: received == pending + counted + rejected

    1 of 1 check passed

    """
}

test "a real leak after such a start is shown by its own amount" {
  source = """
    def tally(ballots):
        received = pending = len(ballots)
        counted = rejected = 0
        for ballot in ballots:
            pending -= 1
            if ballot.is_valid:
                counted += 1
            elif ballot.is_late:
                continue
            else:
                rejected += 1
        return counted
    """
  expect run(source, ["--expect", all_placed]) == 1
  expect Stdout.out == """
    tally, line 1
      at the return on line 12
        no equations
        NOT ESTABLISHED: received == pending + counted + rejected
          on this path, the left side ends 1 more than the right
          line  code                               way            left - right
             2  received = pending = len(ballots)
             3  counted = rejected = 0                            0
             4  for ballot in ballots:             next item
             5  pending -= 1                                      1
             6  if ballot.is_valid:                false
             8  elif ballot.is_late:               true
             9  continue
             4  for ballot in ballots:             no more items
            12  return counted

    1 of 1 check failed

    """
}

test "a drift names a length that two counters share after its list" {
  expect run(one_start, ["--expect", "pending == counted + rejected"]) == 1
  expect Stdout.out == """
    tally, line 1
      at the return on line 10
        received == pending + counted + rejected
        NOT ESTABLISHED: pending == counted + rejected
          on this path, left - right ends as <len(ballots) from line 1>
          line  code                               way            left - right
             2  received = pending = len(ballots)
             3  counted = rejected = 0                            <len(ballots) from line 1>
             4  for ballot in ballots:             no more items
            10  return counted

    1 of 1 check failed

    """
}

test "a drift names any other shared value after its leftmost counter" {
  expect run(one_start.replace("len(", "size("), ["--expect", "pending == counted + rejected"]) == 1
  expect Stdout.out.contains("on this path, left - right ends as <received from line 2>\n")
}

test "counters that share a nonlinear value lose their earlier relationships" {
  source = """
    def square(n):
        a = n
        b = n + 1
        c = 2 * n
        a = b = c = a * b
        c += 1
        return c
    """
  expect run(source) == 0
  expect Stdout.out == """
    square, line 1
      at the return on line 7
        b == a
        c == a + 1

    """
}

test "a value can be shared on each turn of a loop" {
  source = """
    def tally(boxes):
        received = counted = 0
        for box in boxes:
            size = moved = box.count()
            received += size
            counted += moved
        return counted
    """
  expect run(source, ["-e", "received == counted"]) == 0
  expect Stdout.out == """
    tally, line 1
      at the return on line 7
        counted == received
        holds: received == counted

    1 of 1 check passed

    """
}

test "two calls give unrelated values, even if they're written alike" {
  source = """
    def tally():
        received, pending = read_count(), read_count()
        counted = 0
        return counted
    """
  expect run(source) == 0
  expect Stdout.out == """
    tally, line 1
      at the return on line 4
        counted == 0

    """
}

test "counters stay equal whatever happens between the targets of one assignment" {
  bump = "def bump():\n nonlocal a; a += 1\n"
  expect found(bump + "a = items.total = b = c = g()") == "c == b"
  expect found("a = items[(a := 1)] = b = c = g()") == "c == b"
  expect found("a = b = 0\ntry: a = items.total = b = g()\nexcept E: pass") == ""
}

test "an unknown value may give other items each time that it's unpacked" {
  expect found("a, b = c, d = g()") == ""
}
