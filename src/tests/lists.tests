// Telling counters from lists and strings, in names and in fields.
import ../main { run }
import ./helpers { found, found_for_holders, found_in }
import ./scripts { balance }

with main

test "lists and strings aren't counters" {
  expect found("both = n + items\nboth.append(1)") == ""
  expect found("a = []; b = a; b += a") == ""
  expect found("a = n + items; b = items + n; c = len(b)") == ""
  expect found("if n: return\nitems = sorted(items)") == " | "
}

test "a name that starts as text can still become a counter" {
  expect found("a = b = 0\nfor line in items: line = int(line.strip()); a += line; b += line")
    == "b == a"
}

test "a list that's made by repeating, or declared as one, isn't a counter" {
  expect found("rows = [0] * n; seen = rows; rows += items") == ""
  expect found_in("def f(early: list, late: list): both = late + early") == ""
}

test "a number that comes from a list is still a counter" {
  value = each("len(items) * 2", "sum([1, 2])", "items[0]", "items and g()", "g() if [] else h()")
  expect found("a, rows = {value}, []; b = a + n") == "b == n + a"
  expect found_in("def f(a: int | None, rows=[], *, n=1): b = a + n") == "b == a + n"
  expect found_in("a = g(); a.bit_length()\ndef h(): n = []\ndef f(): b = a + n") == "b == a + n"
}

test "names that start from one list aren't counters" {
  source = """
    def tally(more):
        early = late = []
        early += more
        counted = 0
        return counted
    """
  expect run(source) == 0
  expect Stdout.out == """
    tally, line 1
      at the return on line 5
        counted == 0

    """
}

test "names that share a list or a string aren't made equal" {
  value = each("[]", "list(n)", "\{}", "''", "[0] * n", "n * [0]", "'%d' % n", "items[:]")
  expect found("a = b = {value}; a += n") == ""
  expect found("a, c = b, d = {value}, g(); a += n") == "d == c"
  expect found("a = b = {value}; a += n\nif n: return\na = b = 0") == " | a == 0, b == 0"
}

test "names that share an unknown value are the same kind of thing" {
  expect found("a = b = c = g(); a.append(1); b += n") == ""
  expect found("a = items.rows = b = c = g(); a.append(1); b += n") == ""
}

test "names that start from None needn't be the same kind of thing" {
  expect found("rows = a = None; a = 0; rows = []; seen = rows; rows += n") == "a == 0"
  expect found("best = a = None; best = g(); a = best.votes; b = a + n") == "b == n + a"
  expect found("rows = a = b = None\nif n: rows = []") == "b == a"
}

test "a name that was a number is in no equation once it's a list" {
  source = """
    def merge(more):
        rows = 0
        rows = []
        seen = rows
        rows += more
        counted = 0
        return counted
    """
  expect run(source) == 0
  expect Stdout.out == """
    merge, line 1
      at the return on line 7
        counted == 0

    """
}

test "a number on a branch that has returned doesn't make a list a counter" {
  source = """
    def merge(late, closed):
        if closed:
            rows = 0
            return rows
        rows = []
        seen = rows
        rows += late
        return rows
    """
  expect run(source) == 0
  expect Stdout.out == """
    merge, line 1
      at the return on line 4
        rows == 0
      at the return on line 8
        no equations

    """
}

test "a list's name is a counter again once it's given something else" {
  source = """
    def tally(ballots):
        rejected = []
        counted = 0
        for ballot in ballots:
            if ballot.is_valid:
                counted += 1
            else:
                rejected.append(ballot)
        rejected = len(rejected)
        received = counted + rejected
        return received
    """
  expect run(source, ["-e", balance]) == 0
  expect Stdout.out == """
    tally, line 1
      at the return on line 11
        received == rejected + counted
        holds: received == counted + rejected

    1 of 1 check passed

    """
}

test "a counter stays a number when what's added to it might have been text" {
  source = """
    def tally(boxes):
        received = counted = 0
        for box in boxes:
            if box.is_blank:
                size = ""
            else:
                size = box.count()
            if size != "":
                received += size
                counted += size
        return counted
    """
  expect run(source, ["-e", "received == counted"]) == 0
  expect Stdout.out == """
    tally, line 1
      at the return on line 11
        counted == received
        holds: received == counted

    1 of 1 check passed

    """
}

test "a name is in no equation while it may hold a list, however it got one" {
  given = each(
    "rows = []",
    "if n: rows = ''",
    "while n: rows = kept; kept = []",
    "rows: list = g()",
    "_, *rows = g()",
    "kept = []; rows, kept = kept, 0",
    "kept = []; rows, _ = kept, (kept := 0)",
    "_, rows = (kept := []), kept",
    "n and (rows := [])",
    "rows = []; n and (rows := 0)",
    "rows = []\nmatch n:\n case [rows]: rows = 0",
    "rows = []\ntry: rows = len(g())\nexcept E: pass",
    "rows = g(); rows += [1]",
  )
  after = found("rows = kept = 0\n{given}\nseen = rows; rows += items")
  expect not after.contains("rows") and not after.contains("seen")
}

test "what's made from a list may be one too" {
  made = each(
    "rows",
    "rows + n",
    "n + rows",
    "rows * 2",
    "rows * 0",
    "n * rows",
    "rows - rows",
    "rows | n",
    "rows % n",
    "n or rows",
    "0 if n else rows",
    "-rows",
  )
  expect found("a = rows = 0; rows = []; a = {made}; b = a; a += items") == ""
}

test "a name that held a list has its equations again once it's given something else" {
  given = each("rows = len(rows)", "rows = g(rows)", "rows //= 2", "with open(n) as rows: pass")
  expect found("rows = []\n{given}\na = rows + 1; b = rows") == "a == rows + 1, b == rows"
  expect found("rows = 0\nif n: return\nrows = []\nif n: return\nrows = n")
    == "rows == 0 |  | rows == n"
  expect found("size: int | str = 0") == "size == 0"
}

test "what might be text is in no equation, but the numbers that it's added to keep theirs" {
  start = "a = b = 0; size = g()\nif n: size = ''\n"
  expect found(start + "a += size; b += size") == "b == a"
  expect found(start + "same = size; a += size; b += same") == "b == a"
  expect found(start + "try: a += size; same = size; b += same\nexcept Exception: pass") == "b == a"
  expect found(start + "a = size + 1; b = size / 2") == "a == 2*b + 1"
  expect found(start + "a = b = size % 2 * n; a += 1") == ""
  expect found(start + "a = b = n % size; a += 1") == "a == b + 1"
}

test "a number of unknown size stays a number too" {
  number = each("len(items)", "int(n)", "n // 2", "g() + 1", "len(items) * 2", "1 if n else 2")
  expect found("size = g() or ''; a = b = {number}; a += size; b += size + 1") == "b == a + 1"
  expect found("size = g() or ''; a = n + 1; n += size; a += size") == "a == n + 1"
}

test "a parameter that's plainly a list is in no equation until it's given something else" {
  source = "def f({each("rows: list", "rows=[]", "*rows")}):\n if g(): return\n rows = 0"
  expect found_in(source) == " | rows == 0"
  expect found_in("def f(n=''): n += 1") == "n == old(n) + 1"
}

test "a global may hold a list on entry if any part of the file gives it one" {
  elsewhere = each(
    "rows = []",
    "EMPTY = []; rows = EMPTY",
    "def h():\n global rows; fresh = []; rows = fresh + more",
  )
  routine = "def f(more):\n global rows\n seen = rows; rows += more\n if more: return\n rows = 0\n"
  expect found_in(routine + elsewhere) == " | rows == 0"
}

test "a call may only give a shared name a list if other code can" {
  start = "rows = []; rows = len(rows)\ndef h():\n nonlocal rows; "
  end = "\nh(); a = rows + n; b = 0; b += a"
  expect found(start + "rows += 1" + end) == "a == n + rows, b == n + rows"
  expect found(start + "rows = []" + end) == ""
  expect found(start + "rows = []\nseen = g() + rows; rows += n; rows = 0") == "rows == 0"
  expect found("later = ((rows := []) for _ in items); rows = 0\nnext(later); seen = rows") == ""

  paused = "def f(n):\n global rows\n rows = 0; yield\n seen = rows; rows += n\nrows = []"
  expect found_in(paused) == ""
}

test "a counter that's declared as a number, or is a global that's only given numbers, stays one" {
  body = "\n size = g() or ''\n a += size; b += size\n c = 0; c += a - b\n"
  wanted = "old(a) + b == old(b) + a, old(a) == old(b) + c"
  expect found_in("def f(a: int, b: float):" + body) == wanted
  expect found_in("a = b = 0\ndef f():\n global a, b" + body) == wanted
  expect found("size = g() or ''; a: int = g(); b = a; a += size; b += size + 1") == "b == a + 1"
}

test "a list that's multiplied by zero can still make a sum raise" {
  end = "; rows *= 0\ntry: a = 1; rows += 1; a = 0\nexcept TypeError: pass"
  expect found("rows = [1]" + end) == ""
  expect found("rows = [1]" + end.replace("*= 0", "= rows * 0 if n else 0")) == ""
  expect found("rows = n" + end) == "rows == 1, a == 0"
}

test "a field that any part of the file makes a list isn't a counter" {
  elsewhere = each(
    "def h(c): c.x = []",
    "def h(c): c.d.x += [1]",
    "def h(c, rows: list): c.x = rows",
    "class C: x = []",
    "class C: x: list[int]",
  )
  expect found_for_holders("seen = a.x; a.x += n", elsewhere) == ""
  expect found_for_holders("seen = a['x']; a['x'] += n", each("g(\{'x': []})", "g(dict(x=[]))"))
    == ""
  expect found_for_holders("seen = a.x; a.x += n; len(seen)") == ""
  expect found_for_holders("seen = a.x; a.x += n", "def h(c): c['x'] = []")
    == "seen == old(a.x), a.x == old(a.x) + n"
}

test "nor is a key of a dictionary that's filled with lists" {
  filled = each("G = defaultdict(list)", "def h(kind): G[kind] = []")
  expect found_for_holders(
    "seen = G['x']; G['x'] += n",
    "from collections import defaultdict\n{filled}",
  ) == ""
}

test "a field is in no equation while it may hold a list" {
  given = each("a.x = []", "b.x = []", "rows = []; a.x = rows", "if n: a.x = ''")
  expect found_for_holders("a.x = 0\n{given}\nseen = a.x; a.x += n") == ""
  expect found_for_holders("a.x = []; a.x = len(a.x); m = a.x + 1", "c.x = 0") == "m == a.x + 1"
}

test "a field that the file only gives numbers stays one, whatever is added to it" {
  body = "size = n or ''; a.x += size; a.y += size; m = a.x - a.y + 1"
  expect found_for_holders(body, "def h(c): c.x = c.y = 0")
    == "old(a.x) + a.y == old(a.y) + a.x, old(a.y) + m == old(a.x) + 1"
  expect found_for_holders(body) == "old(a.y) + m == old(a.x) + 1"
}

test "an equation that names a possible string is refused without amounts" {
  source = """
    def tally(box):
        counted = size = 0
        if box.is_blank:
            size = ""
        counted += size
        return counted
    """
  expect run(source, ["-e", "counted == size"]) == 1
  expect Stdout.out == """
    tally, line 1
      at the return on line 6
        no equations
        NOT ESTABLISHED: counted == size
          on this path, size may be a list, a string or the like
          line  code                way   left - right
             2  counted = size = 0
             3  if box.is_blank:    true
             4  size = ""
             5  counted += size
             6  return counted

    1 of 1 check failed

    """
}
