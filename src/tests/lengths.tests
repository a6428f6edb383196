// Which readings of `len` are one value, and how it's carried. batches.tests has what changes one.
import ../main { run }
import ./helpers { found, found_in }

with main

test "a batch's length is one value, however often it's read" {
  source = """
    def tally(batches):
        received = counted = set_aside = 0
        for batch in batches:
            received += len(batch)
            print("read", len(batch))
            if batch.is_sealed:
                counted += len(batch)
            else:
                set_aside += len(batch)
        return counted
    """
  expect run(source, ["-e", "received == counted + set_aside"]) == 0
  expect Stdout.out == """
    tally, line 1
      at the return on line 10
        received == counted + set_aside
        holds: received == counted + set_aside

    1 of 1 check passed

    """
}

test "a length is carried through sums and constant multiples" {
  source = """
    def tally(valid, spoiled):
        received = len(valid) + len(spoiled)
        counted = len(valid)
        rejected = len(spoiled)
        sheets = 2 * len(valid) + 1
        return received
    """
  expect run(source, ["-e", "received == counted + rejected", "-e", "sheets == 2 * counted + 1"])
    == 0
  expect Stdout.out == """
    tally, line 1
      at the return on line 6
        received == counted + rejected
        sheets == 2*counted + 1
        holds: received == counted + rejected
        holds: sheets == 2 * counted + 1

    2 of 2 checks passed

    """
}

test "another batch has another length, and other calls are still unrelated" {
  source = """
    def reload(batch):
        received = len(batch)
        batch = next_batch()
        counted = len(batch)
        return counted

    def two_lists(batch, other):
        received = len(batch)
        counted = len(other)
        return counted

    def weigh(batch):
        received = size(batch)
        counted = size(batch)
        return counted
    """
  expect run(source) == 0
  expect Stdout.out == """
    reload, line 1
      at the return on line 5
        no equations

    two_lists, line 7
      at the return on line 10
        no equations

    weigh, line 12
      at the return on line 15
        no equations

    """
}

test "a drift names a length after the line that gave the batch" {
  source = """
    def tally(batches):
        received = counted = set_aside = 0
        for batch in batches:
            received += len(batch)
            if batch.is_late:
                continue
            if batch.is_sealed:
                counted += len(batch)
            else:
                set_aside += len(batch)
        return counted
    """
  expect run(source, ["-e", "received == counted + set_aside"]) == 1
  expect Stdout.out == """
    tally, line 1
      at the return on line 11
        no equations
        NOT ESTABLISHED: received == counted + set_aside
          on this path, left - right ends as <len(batch) from line 3>
          line  code                                way            left - right
             2  received = counted = set_aside = 0                 0
             3  for batch in batches:               next item
             4  received += len(batch)                             <len(batch) from line 3>
             5  if batch.is_late:                   true
             6  continue
             3  for batch in batches:               no more items
            11  return counted

    1 of 1 check failed

    """
}

test "an equation can't use a length" {
  source = """
    def tally(ballots):
        received = len(ballots)
        return received
    """
  expect run(source, ["-e", "received == len(ballots)"]) == 2
  expect Stdout.out == "" and Log.lines[0].contains("linear")
}

test "a length is one value until its name is given something else" {
  expect found("a = len(items); print(len(items)); b = 2 * len(items) + 1") == "b == 2*a + 1"
  statement = each(
    "items = g()",
    "items += n",
    "del items",
    "for items in n: pass",
    "with n as items: pass",
    "n and (items := g())",
    "import items",
    "*items, _ = n",
    "match n:\n case [*items]: pass",
    "def h():\n nonlocal items; items = []\nh()",
  )
  expect found("a = len(items)\n{statement}\nb = len(items); c = len(items)") == "c == b"
}

test "a length is read before the same statement changes its name" {
  expect found("a = len(items); items, b = g(), len(items)") == "b == a"
  expect found("a = len(items); items = b = len(items); b += 1") == "a == items, b == items + 1"
  expect found("a = len(items); b, _, c = len(items), (items := g()), len(items)") == "b == a"
  expect found("a = len(items); items = len(items); items += 1") == "items == a + 1"
}

test "only the builtin len of a plain name is one value" {
  call = each("len(n.rows)", "len(n[0])", "len(g())", "len(*items)", "len(items, n)", "sum(items)")
  expect found("a = {call}; b = {call}") == ""
  other = each("def len(rows): return g()", "from sizes import len", "from sizes import *")
  expect found_in("{other}\ndef f(items): a = len(items); b = len(items)") == ""
  expect found("same = items; a = len(items); b = len(same)") == ""
}

test "a length doesn't make a list a counter, or a counter a list" {
  expect found("rows = g(); seen = rows; rows += n\nif n: return\nrows = len(rows)") == " | "
  expect found("a = len(items); b = len(items); n = len(items); n.bit_length()") == "b == a"
}

test "reading a length runs no code that could assign a global" {
  source = "def f(items):\n global a, b; a = b = 0; a += len(items); b += len(items)\ng(f)"
  expect found_in(source) == "b == a"
}

test "len itself is in no equation, even where calls lose the outer names" {
  expect found_in("async def f(items):\n a = len(items)\n if a: return\n await g()") == " | "
}

test "a length may raise when it's first read, but not once it's been counted" {
  handler = each("except TypeError: pass", "except KeyError: pass", "finally: return")
  expect found("a = b = 0\ntry: a += len(items); b += len(items)\n{handler}") == "b == a"
  expect found("a = b = 0\ntry: a += 1; len(items); b += 1; c = len(items)\n{handler}") == "a == 1"
  another = "a = b = 0; c = len(items); items = g()\ntry: a += 1; len(items); b += 1\n{handler}"
  expect found(another) == "a == 1"
}
