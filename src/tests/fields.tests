// Which attributes and keys are counters, and what assigning one does.
import ../main { run }
import ./helpers { below_exits, found_for_holders, found_in, function, report_on }
import ./scripts { imports, made }

with main

test "a field is a counter if the file gives one of that name a number, or adds to one" {
  shown =
    each("c.x = 0", "c.x = -1.5", "y, c.x = g(), 2", "c.x: int = 0", "c.x -= n", "c['x'] += n")
  expect found_for_holders("m = a.x + b['x']", "def h(c): {shown}") == `m == a.x + b["x"]`
  not_shown = each("c.x = n", "c.x = True", "c.x *= 2", "c.d.x = 0", "c[0]['x'] += 1", "x = 0")
  expect found_for_holders("m = a.x + 1; k = b['x'] + 1", "def h(c): {not_shown}") == ""
}

test "a deeper field or a property isn't a counter" {
  expect found_for_holders("m = b.c.x + 1; a.x = 0") == "a.x == 0"
  property = each(
    "class C:\n @property\n def x(self): return 5",
    "class C: x = property(get, put)",
    "class Capped:\n def __set__(self, owner, value): pass\nclass C: x = Capped()",
  )
  expect found_for_holders("a.x = 0; a.y = 1", property) == "a.y == 1"
}

test "a field that the file's own hook may stand in for isn't a counter" {
  body = "a.x = 0; b['x'] = 1"
  expect not found_for_holders(body, "class C:\n def __setattr__(self, name, value): pass")
    .contains("a.x")
  expect found_for_holders(
    "b['x'] = 1; a.x = 0",
    "class C:\n def __setitem__(self, key, value): pass",
  ) == "a.x == 0"
}

test "a private attribute is the same as its long spelling" {
  source = "class C:\n def f(self, other): self.__x = 1; other._C__x = 2"
  expect found_in(source, "C.f") == "other._C__x == 2"
}

test "fields are ordered among the names, and have old values if their holders do" {
  expect found_for_holders("a.x += 1; m = a.x; b['y'] = m; b['y'] -= 2")
    == `a.x == old(a.x) + 1, m == old(a.x) + 1, old(a.x) == b["y"] + 1`
  expect found_for_holders("c = g(); c.x += 1; m = c.x") == "m == c.x"
  expect found_for_holders("G.x += n") == "G.x == old(G.x) + n"
}

test "an equation may name a field with either quote" {
  source = function("a, b, n", `a["it's = \"x\"\n"] += 1; b.x += 2`)
  equation = each(`a["it's = \"x\"\n"] = old(a['it\'s = "x"\x0a']) + 1`, "b.x = old(b . x) + 2")
  expect below_exits(report_on(source, ["f"], [equation])) == [
    `a["it's = \"x\"\n"] == old(a["it's = \"x\"\n"]) + 1`,
    "b.x == old(b.x) + 2",
    "holds: {equation}",
  ]
}

test "assigning a field makes those of the same name unknown" {
  statement = each("b.x = n * n", "del b.x", "for b.x in n: pass", "b.x //= 2")
  expect not found_for_holders("a.x = 1\n{statement}").contains("a.x")
  expect found_for_holders("a.x = 1; a['x'] = 2; a.y = 3; b.x = 4")
    == `a["x"] == 2, a.y == 3, b.x == 4`
  expect found_for_holders("a.x, b.x = 1, 2") == "b.x == 2"
}

test "fields that one statement gives the same value are equal, even if they may be one" {
  expect found_for_holders("a.x = b.x = 0") == "a.x == 0, b.x == 0"
  expect found_for_holders("a.x = m = b.x = n * n", "c.x = 0") == "m == a.x, b.x == a.x"
  expect found_for_holders("a.x, a.x = b.x, m = 1, 2") == "b.x == 1, m == 2"
}

test "giving a holder another value makes its fields unknown" {
  statement = each(
    "a = b",
    "a, _ = b, 0; del _",
    "(a := b)",
    "n and (a := b)",
    "del a",
    "import a",
    "match n:\n case a: pass",
    "try: raise E\nexcept E as a: pass",
    "a.x += 1 if (a := b) else 1",
  )
  expect found_for_holders("a.x = 1\n{statement}") == ""
}

test "a field may be missing or refuse a value, until it's been given a number" {
  (field, error) =
    each(("a.x", "AttributeError"), ("a['x']", "KeyError"), ("a['x']", "LookupError"))
  body = "m = 0\ntry: {field} += 1; m = 1\nexcept "
  expect not found_for_holders(body + each(error, "Exception", "TypeError", "Mine") + ": pass")
    .contains("m == 1")
  expect found_for_holders(body + "ValueError: pass").contains("m == 1")
  expect found_for_holders("{field} = 0; {body}Exception: pass").contains("m == 1")
  expect not found_for_holders(
    "k = a.x + 1; m = 0\ntry: a.x = 0; m = 1\nexcept AttributeError: pass"
  ).contains("m")
}

test "a dictionary that's written out sets its keys, in the order that they appear" {
  given = each(
    `t = {"y": n, "x": 0}`,
    `t: dict[str, int] = {"y": n, 1: 2, "name": "", "x": 0}`,
    `t = dict(y=n, x=0)`,
    `t = {"z": 0, **a, "y": n, "x": 0}`,
    `t = {"z": 0, b: 1, "y": 5, "x": 0, "y": n}`,
    `t, _ = {"y": n, "x": 0}, None`,
  )
  expect found_for_holders(given + `; t["x"] += 1; t["z"] += 1`, "c.y = 0")
    == `t["y"] == n, t["x"] == 1`
  expect found_for_holders(`t = u = {"x": 1}`) == `t["x"] == 1, u["x"] == 1`
}

test "its values are all taken before any key changes" {
  expect found_for_holders(`t = {"x": 1, "y": 2}; t = {"x": t["y"], "y": t["x"]}`)
    == `t["x"] == 2, t["y"] == 1`
}

test "a dictionary that's unpacked gives its keys, and not its values" {
  expect found_for_holders(`k, m = t = {"x": 1}`) == ""
  expect found_for_holders(`k, t, m = *a, {"x": 1}, *b`, "c.x = 0") == ""
}

test "Counter() and defaultdict(int) set every key to 0" {
  given = each("Counter()", "defaultdict(int)")
  expect found_for_holders(`t = ` + given + `; t["x"] += 2; t["y"] -= 1`, imports)
    == `t["x"] == 2, t["y"] + 1 == 0`
}

test "any other value makes its fields unknown" {
  given =
    each("Counter(b)", "defaultdict(float)", "defaultdict(int, b)", "dict(b)", "\{}", "b", "g()")
  expect found_for_holders(`a["x"] = 1; a = ` + given + `; a["x"] += 1`, imports) == ""
  expect found_for_holders(`a = Counter(); a["x"] += 1`, "from mine import Counter") == ""
  expect found_for_holders(`a = Counter(); a.x += 1`, imports) == ""
}

test "a hook makes no difference to a holder that can't have it" {
  hooks = "class Odd:\n def __setattr__(self, name, value): pass\n def __setitem__(self, key, value): pass\n"
  expect found_for_holders(made, hooks) == `t["x"] == 0`
  expect found_in(hooks + "class C:\n def f(self): self.x = 0", "C.f") == "self.x == 0"

  sequence = "class Box:\n def __getitem__(self, at): return self.rows[at]\n"
  expect found_for_holders("a['x'] = 0", sequence) == `a["x"] == 0`
  expect found_for_holders("a = Box(); a['x'] = 0", sequence) == ""
  expect found_for_holders("a['x'] = 0", sequence.replace("self.rows[at]", "g(at)")) == ""
}

test "a namespace isn't a holder, and code that has one may change any field" {
  expect found_for_holders("global m; t = globals(); m = 1; t['m'] = 2") == ""
  expect found_for_holders("t = a.__dict__; t['x'] = 1; a.x = 2") == "a.x == 2"
  change = each("exec(n)", "globals()[n]()", "globals()['G'] = n", "g()", "eval('t.clear()')")
  expect found_for_holders("{made}G.x = 0; {change}", "def g(): run = exec; run(K)") == ""
  expect found_for_holders("G.x = 0; log(n)", "def g(c): print(vars(c), locals())") == "G.x == 0"
}

test "all attributes go with a __dict__" {
  expect found_for_holders("a.x = 0; b.__dict__ = n") == ""
}

test "a dictionary that the routine made keeps its counts" {
  source = """
    def tally(ballots, votes):
        totals = \{"received": 0, "counted": 0, "rejected": 0}
        for ballot in ballots:
            totals["received"] += 1
            if ballot.is_valid:
                votes[ballot.choice] += 1
                totals['counted'] += 1
            else:
                totals["rejected"] += 1
        print(totals)
        return totals
    """
  expect run(source, ["-e", "totals['received'] - totals['rejected'] == totals['counted']"]) == 0
  expect Stdout.out == """
    tally, line 1
      at the return on line 11
        totals["received"] == totals["counted"] + totals["rejected"]
        holds: totals['received'] - totals['rejected'] == totals['counted']

    1 of 1 check passed

    """
}

test "a Counter that loses a ballot is shown where" {
  source = """
    from collections import Counter

    def tally(ballots):
        totals = Counter()
        for ballot in ballots:
            totals["received"] += 1
            if ballot.is_valid:
                totals["counted"] += 1
            elif not ballot.is_late:
                totals["rejected"] += 1
        return totals
    """
  expect run(source, ["-e", `totals["received"] == totals["counted"] + totals["rejected"]`]) == 1
  expect Stdout.out == """
    tally, line 3
      at the return on line 11
        no equations
        NOT ESTABLISHED: totals["received"] == totals["counted"] + totals["rejected"]
          on this path, the left side ends 1 more than the right
          line  code                      way            left - right
             4  totals = Counter()                       0
             5  for ballot in ballots:    next item
             6  totals["received"] += 1                  1
             7  if ballot.is_valid:       false
             9  elif not ballot.is_late:  false
             5  for ballot in ballots:    no more items
            11  return totals

    1 of 1 check failed

    """
}
