// Which holders may be one object, and which are handed to code outside the file.
import ../main { run }
import ./helpers { found_for_holders, found_in }
import ./scripts { bump, made }

with main

test "holders that may be one object lose each other's fields" {
  source = """
    def by_attribute(a, b):
        a.counted = 5
        a.rejected = 1
        b.counted = 7

    def by_key(kind):
        totals = \{"counted": 0}
        spare = \{"counted": 3}
        same = totals
        same[kind] += 1
        return totals["counted"], spare["counted"]
    """
  expect run(source) == 0
  expect Stdout.out == """
    by_attribute, line 1
      at the end, after line 4
        a.rejected == 1
        b.counted == 7

    by_key, line 6
      at the return on line 11
        spare["counted"] == 3

    """
}

test "a helper loses what it assigns, and outside code what it's handed" {
  source = """
    from store import log, save

    class Center:
        def bump(self):
            self.counted += 1

        def relay(self):
            self.bump()

        def start(self):
            self.received = self.counted = 0
            log("started")
            self.relay()

        def close(self):
            self.received = self.counted = 0
            save(self)
    """
  expect run(source) == 0
  expect Stdout.out == """
    Center.bump, line 4
      at the end, after line 5
        self.counted == old(self.counted) + 1

    Center.relay, line 7
      at the end, after line 8
        no equations

    Center.start, line 10
      at the end, after line 13
        self.received == 0

    Center.close, line 15
      at the end, after line 17
        no equations

    """
}

const outside = "from store import log, save, store\n"

test "code outside the file changes no field unless it's handed the holder" {
  call = each(
    "log('started')",
    "log(n, a.x, a.name)",
    "a.rows.append(n)",
    "for item in a.rows: log(item)",
    "print(a, len(a), a.get(n), a.items(), a.keys(), a.values(), f'\{a}')",
    "for key, value in a.items(): log(key, value)",
    "with open(n) as file: log(file)",
    "note(n)",
  )
  elsewhere = "{outside}{bump}def note(c): log(c)"
  expect found_for_holders("a.x = 0; a['y'] = 1\n{call}", elsewhere) == `a.x == 0, a["y"] == 1`
}

test "all of a holder's fields are lost when it or a copy is handed over" {
  call = each(
    "save(a)",
    "save(to=a)",
    "save([n, \{'t': a}])",
    "save(*(a,))",
    "a.flush()",
    "n(a)",
    "sorted(a)",
    "same = n or a; save(same)",
    "k, same = 1, a; del k; save(same)",
    "for same in [a]: save(same)",
    "n.inner = a; save(n)",
    "n.inner = a; save(n.inner)",
    "save(a.__dict__)",
    "vars(a)[n] = 1; a.clear()",
    "clear = a.clear; clear()",
    "same = a; same |= n",
    "with a: pass",
    "flush(a)",
    "flush(*[a])",
    "save(ident(a))",
    "[save(each) for each in [a]]",
    "n.write(a)",
    "store.write(a)",
  )
  elsewhere = "def flush(c): save(c)\ndef ident(c): return c\nclass C:\n def write(self, c): pass"
  expect found_for_holders("a.x = 0; a['y'] = 1\n{call}", outside + elsewhere) == ""
}

test "a copy may have been made before the fields were set" {
  (copied, call) = each(
    ("box = []; box.append(a)", "save(box)"),
    ("a = n.totals", "save(n)"),
    ("a = n.totals", "save(n.totals)"),
    ("a = n[0]", "save(n)"),
    ("a = n.get(0)", "save(n)"),
    ("later = partial(save, a)", "later()"),
    ("rows = walk(a)", "for _ in rows: pass"),
    ("a = G", "flush()"),
    ("def later(): save(a)", "later()"),
  )
  expect found_for_holders("{copied}\na.x = 0\n{call}", "{outside}def flush(): save(G)") == ""
}

test "a holder that's handed over may be another holder too" {
  expect found_for_holders("a.x = 0; b.y = 1; n['z'] = 2; save(b)", outside) == `n["z"] == 2`
  change = each("b.clear()", "b.update(n)", "b.pop(n)", "b.setdefault('x', 0)", "b |= \{'x': 1}")
  expect found_for_holders("a['x'] = 0; {change}") == ""
  expect found_for_holders("a['x'] = 0; b.pop(); b.pop(0); b[0] = 1") == `a["x"] == 0`
  expect found_for_holders("a.x = 0; " + each("setattr(b, n, 1)", "b.__dict__['x'] = 1")) == ""
}

test "a method that hands over self hands over whatever it's run on" {
  call = each("a.flush()", "later()", "C.flush(a)", "n = a.total")
  elsewhere = "class C:\n def flush(self): save(self)\n @property\n def total(self): save(self)"
  before = if call == "later()" { "later = a.flush" } else { "pass" }
  expect found_for_holders("{before}; a.x = 0; {call}", elsewhere) == ""
}

test "two things that outside code was handed together aren't one" {
  expect found_for_holders("record(a, b); a.x = 0; log(b)") == "a.x == 0"
  expect found_for_holders("same = pick(b); same.append(a); a.x = 0; log(b)") == ""
}

test "a callback's other arguments aren't its holder" {
  passed = each("pool.submit(f, G, K, 1)", "HANDLERS = [f]; HANDLERS[0](G, K, 1)")
  expect found_for_holders("m = a.x + 1; log(b)", "{passed}\nK.x = 0") == "m == a.x + 1"
}

test "outside code may change a holder that it's handed through a copy" {
  source = """
    from late import add_late

    def tally():
        totals = \{"received": 0, "counted": 0}
        mine = [totals]
        books = []
        books += mine
        for each in books:
            add_late(each)
        return totals

    def retally():
        totals = \{"received": 0, "counted": 0}
        first, *rest = ["north", totals]
        add_late(rest[0])
        return totals
    """
  expect run(source, ["-e", `totals["received"] == totals["counted"]`]) == 1
  expect Stdout.out == """
    tally, line 3
      at the return on line 10
        no equations
        NOT ESTABLISHED: totals["received"] == totals["counted"]
          on this path, left - right ends as -<totals["counted"] from line 9> + <totals["received"] from line 9>
          line  code                                    way            left - right
             4  totals = \{"received": 0, "counted": 0}                 0
             8  for each in books:                      next item
             9  add_late(each)                                         -<totals["counted"] from line 9> + <totals["received"] from line 9>
             8  for each in books:                      no more items
            10  return totals

    retally, line 12
      at the return on line 16
        no equations
        NOT ESTABLISHED: totals["received"] == totals["counted"]
          on this path, left - right ends as -<totals["counted"] from line 15> + <totals["received"] from line 15>
          line  code                                    way  left - right
            13  totals = \{"received": 0, "counted": 0}       0
            15  add_late(rest[0])                            -<totals["counted"] from line 15> + <totals["received"] from line 15>
            16  return totals

    2 of 2 checks failed

    """
}

test "a dictionary that the routine made is no other holder" {
  use = each(
    "pass",
    "print(t, len(t), t.get(n), f'\{t}', t[n], n in t, \{**t})",
    "for key in t: log(key)",
    "if not t: pass",
  )
  change =
    each("a[n] = 1", "a['x'] = n * n", "a.clear()", "reset(a)", "yield", "save(a); a['x'] += n * n")
  expect found_for_holders("{made}{use}\n{change}\nm = t", "def reset(c): c[K] = 0")
    == `t["x"] == 0`
  expect found_for_holders("a['x'] = 1; {made}t['x'] += 2; u = \{}; u[n] = 1; u.clear(); u[n] = 2")
    == `a["x"] == 1, t["x"] == 2`
  expect found_for_holders("a['x'] = 1; {made}save(t)") == `a["x"] == 1`
}

test "it's one once it's been copied, stored or handed on, on any path" {
  exposure = each(
    "m = t",
    "if n: m = t",
    "m = [t]",
    "b.inner = t",
    "m = n or t",
    "look(t)",
    "m = lambda: t",
    "m = (t for _ in n)",
    "t = m = \{'x': 0}",
  )
  elsewhere = "def look(c): return c\ndef reset(c): c[K] = 0"
  change = each("a[n] = 1", "reset(a)", "yield")
  expect found_for_holders("{made}{exposure}\n{change}", elsewhere) == ""
  expect found_for_holders("{made}while n: a[n] = 1; t['x'] = 0; m = t; a[n] = 1; m = 0") == ""
  expect found_for_holders(
    "{made}{each("reset(t)", "t[n] = 1", "t.clear()", "t.total()")}",
    elsewhere,
  ) == ""
}

test "a new dictionary is private again" {
  expect found_for_holders("t = a; m = t; {made}a[n] = 1") == `t["x"] == 0`
}

test "a closure or a function can change a dictionary without making it another holder" {
  expect found_for_holders("def add(): t['x'] += 1\n{made}add()") == ""
  expect found_for_holders("def add(): t['x'] += 1\n{made}a['x'] = 1") == `t["x"] == 0, a["x"] == 1`
  expect found_in("def add(): t['x'] += 1\n{made}add()", "<script>") == ""
  expect found_for_holders("global t\n{made}a['x'] = 1") == `a["x"] == 1`
}

test "a helper's own dictionary isn't its caller's" {
  expect found_for_holders("a['x'] = 0; g()", "def g():\n seen = \{}; seen[K] = 1; seen['x'] = 2")
    == `a["x"] == 0`
}
