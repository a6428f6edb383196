import ./main { run }
import ./tests/helpers { below_exits, function, report_on }

with main

// What's printed below the refusal of an equation, in a function with this body.
fn explanation(body: Str, equation: Str) -> List<Text> {
  below_exits(report_on(function("n, items", body), ["f"], [equation]))
    .filter_map(line => "{try line.strip_prefix("  ")}")
}

test "the path has each turn, and only the assignments that matter" {
  body = """
    a = b = pages = 0
    for item in items:
        step = 1.5
        pages += 2
        a += step
        if item.is_valid:
            b += step
        elif item.is_late:
            b += 2
            continue
        else:
            b += step
    """
  expect explanation(body, "a == b").join("\n") == """
    on this path, the left side ends 1/2 less than the right
    line  code                way            left - right
       2  a = b = pages = 0                  0
       3  for item in items:  next item
       4  step = 1.5
       6  a += step                          3/2
       7  if item.is_valid:   false
       9  elif item.is_late:  true
      10  b += 2                             -1/2
      11  continue
       3  for item in items:  no more items
    """
}

test "the amount is in the terms of the equation as it's written" {
  expect explanation("a = 1", "3 * a == 0")[0]
    == "on this path, the left side ends 3 more than the right"
  expect explanation("a = 1", "0 == a / 3")[0]
    == "on this path, the left side ends 1/3 less than the right"
}

test "an amount may depend on inputs and unknown values" {
  expect explanation("a = 1 - 2 * n / 3", "a == 0")[0]
    == "on this path, left - right ends as -2*n/3 + 1"
  expect explanation("n *= 2", "n == old(n)")[0] == "on this path, left - right ends as old(n)"
  expect explanation("a = n * n\nb = a + 1", "b == 1")[0]
    == "on this path, left - right ends as <a from line 2>"
  expect explanation("a = g(); b = a; a = g()", "a == b")[0]
    == "on this path, left - right ends as <a from line 2, #2> - <a from line 2>"
}

test "a counter that's never given a value is named" {
  expect explanation("a = 0\nif n: b = 0", "a == b")[0] == "on this path, no value is given to b"
}

test "a script can't send control characters to the terminal" {
  expect not explanation("a = 1\t# \u{1b}[2J", "a == 0").join("").bytes.any(byte => byte < ' ')
}

test "an exception is shown where it's raised and where it's caught" {
  expect explanation(
    "a = b = 0\ntry:\n a += 1\n check(n)\n b += 1\nexcept ValueError:\n pass",
    "a == b",
  ).join("\n") == """
    on this path, the left side ends 1 more than the right
    line  code                way         left - right
       2  a = b = 0                       0
       4  a += 1                          1
       5  check(n)            raises
       7  except ValueError:  catches it
    """
}

test "there's no table if no line bears on the gap" {
  expect explanation("pass", "n == 0") == ["on this path, left - right ends as n"]
}

test "a shared value is named after a counter, and not after a list" {
  expect explanation("rows = a = b = None\nrows = []", "b == 0")[0]
    == "on this path, left - right ends as <a from line 2>"
}

test "two shared values from one line are told apart" {
  share = each("a = b = g()", "items.total = a = b = g()")
  expect explanation("{share}; c = b; {share}", "b == c")[0]
    == "on this path, left - right ends as <a from line 2, #2> - <a from line 2>"
}

test "a line's second unknown value is numbered 2" {
  expect explanation("a = g() if n else 0; b = g() if n else a", "a == b")[0]
    == "on this path, left - right ends as -<value from line 2, #2> + <value from line 2>"
}

test "a list and its copy aren't shown as two unknown values" {
  expect explanation("rows = 0\nrows = []\nseen = rows", "seen == rows").join("\n") == """
    on this path, rows may be a list, a string or the like
    line  code         way  left - right
       2  rows = 0
       3  rows = []
       4  seen = rows
    """
  body = "rows = 0\nif n: rows = []\nseen = rows\nrows += items"
  expect explanation(body, "rows == seen + items").join("\n") == """
    on this path, rows may be a list, a string or the like
    line  code             way   left - right
       2  rows = 0
       3  if n: rows = []  true
       4  seen = rows
       5  rows += items
    """
}

test "sides that differ even as numbers have their amounts, with one name for the list" {
  expect explanation("rows = 0\nrows = []\nseen = rows", "seen == 2 * rows").join("\n") == """
    on this path, left - right ends as -<rows from line 3>
    line  code         way  left - right
       2  rows = 0
       3  rows = []
       4  seen = rows       -<rows from line 3>
    """
}

test "an equation that's only refused for naming a list is shown a path that gives it one" {
  body = "a = size = 0\nif n:\n blank = ''\n size, blank = blank, size\na += size"
  expect explanation(body, "a == size").join("\n") == """
    on this path, size may be a list, a string or the like
    line  code                       way   left - right
       2  a = size = 0
       3  if n:                      true
       4  blank = ''
       5  size, blank = blank, size
       6  a += size
    """
}

test "a drift of numbers is shown first, even if the name may be a list on another path" {
  expect explanation("a = 1\nif n: a = []; a += items\nb = a", "b == 0")[0]
    == "on this path, the left side ends 1 more than the right"
}

test "a list that one statement gives to two names is one value" {
  given = each("rows = seen = []", "rows = seen = n * [0]", "rows = a, b = seen = 1, 2")
  expect explanation("rows = seen = 0\n{given}", "seen == rows")[0]
    == "on this path, rows may be a list, a string or the like"
  expect explanation("rows = seen = 0\n{given}", "seen == 0")[0]
    == "on this path, left - right ends as <rows from line 3>"
}

test "a length is named after the line that gave its name a value" {
  expect explanation("a = len(items)\nitems = g()\nb = 2 * len(items)", "a == b") == [
    "on this path, left - right ends as <len(items) from line 1> - 2*<len(items) from line 3>",
    "line  code                way  left - right",
    "   2  a = len(items)",
    "   3  items = g()",
    "   4  b = 2 * len(items)       <len(items) from line 1> - 2*<len(items) from line 3>",
  ]
}

test "two lengths that one line gives a name are told apart" {
  expect explanation("m = g(); a = len(m); m = g(); b = len(m)", "a == b")[0]
    == "on this path, left - right ends as -<len(m) from line 2, #2> + <len(m) from line 2>"

  expect report_on("\n\ndef f(m): a = len(m); m = g(); b = len(m)", expected: ["a == b"])
    .contains("ends as <len(m) from line 3> - <len(m) from line 3, #2>\n")
}

test "a name that's unset has no length" {
  expect explanation("for batch in items: pass\na = len(batch)", "a == 0")[0]
    == "on this path, no value is given to batch"
}

test "a length is only named after a change of size if it was read before that" {
  body = "batch = g()\ncheck(batch)\na = len(batch)\nbatch.pop()\nbatch.pop()\nb = len(batch)"
  expect explanation(body, "a == b") == [
    "on this path, left - right ends as -<len(batch) from line 5> + <len(batch) from line 2>",
    "line  code            way  left - right",
    "   2  batch = g()",
    "   4  a = len(batch)",
    "   5  batch.pop()",
    "   7  b = len(batch)       -<len(batch) from line 5> + <len(batch) from line 2>",
  ]
}

test "a drift through a handler may end with a fraction" {
  source = """
    def tally(ballots):
        received = counted = rejected = 0
        for ballot in ballots:
            received += 1
            try:
                check(ballot)
                counted += 1
            except ValueError:
                rejected += 0.5
        return counted
    """
  expect run(source, ["-e", "received == counted + rejected"]) == 1
  expect Stdout.out == """
    tally, line 1
      at the return on line 10
        received == counted + 2*rejected
        NOT ESTABLISHED: received == counted + rejected
          on this path, the left side ends 1/2 more than the right
          line  code                               way            left - right
             2  received = counted = rejected = 0                 0
             3  for ballot in ballots:             next item
             4  received += 1                                     1
             6  check(ballot)                      raises
             8  except ValueError:                 catches it
             9  rejected += 0.5                                   1/2
             3  for ballot in ballots:             no more items
            10  return counted

    1 of 1 check failed

    """
}
