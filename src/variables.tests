// Fields, which are variables of a routine just as its names are.
import ./tests/helpers { below_exits, found_for_holders, found_in, function, report_on }
import ./tests/scripts { bump, imports }

test "a field is a counter if the file gives one of that name a number, or adds to one" {
  shown =
    each("c.x = 0", "c.x = -1.5", "y, c.x = g(), 2", "c.x: int = 0", "c.x -= n", "c['x'] += n")
  expect found_for_holders("m = a.x + b['x']", "def h(c): {shown}") == `m == a.x + b["x"]`
  not_shown = each("c.x = n", "c.x = True", "c.x *= 2", "c.d.x = 0", "c[0]['x'] += 1", "x = 0")
  expect found_for_holders("m = a.x + 1; k = b['x'] + 1", "def h(c): {not_shown}") == ""
}

test "a deeper field or a property isn't a counter" {
  expect found_for_holders("m = b.c.x + 1; a.x = 0") == "a.x == 0"
  property = each(
    "class C:\n @property\n def x(self): return 5",
    "class C: x = property(get, put)",
    "class Capped:\n def __set__(self, owner, value): pass\nclass C: x = Capped()",
  )
  expect found_for_holders("a.x = 0; a.y = 1", property) == "a.y == 1"
}

test "a field that the file's own hook may stand in for isn't a counter" {
  body = "a.x = 0; b['x'] = 1"
  expect not found_for_holders(body, "class C:\n def __setattr__(self, name, value): pass")
    .contains("a.x")
  expect found_for_holders(
    "b['x'] = 1; a.x = 0",
    "class C:\n def __setitem__(self, key, value): pass",
  ) == "a.x == 0"
}

test "a private attribute is the same as its long spelling" {
  source = "class C:\n def f(self, other): self.__x = 1; other._C__x = 2"
  expect found_in(source, "C.f") == "other._C__x == 2"
}

test "fields are ordered among the names, and have old values if their holders do" {
  expect found_for_holders("a.x += 1; m = a.x; b['y'] = m; b['y'] -= 2")
    == `a.x == old(a.x) + 1, m == old(a.x) + 1, old(a.x) == b["y"] + 1`
  expect found_for_holders("c = g(); c.x += 1; m = c.x") == "m == c.x"
  expect found_for_holders("G.x += n") == "G.x == old(G.x) + n"
}

test "an equation may name a field with either quote" {
  source = function("a, b, n", `a["it's = \"x\"\n"] += 1; b.x += 2`)
  equation = each(`a["it's = \"x\"\n"] = old(a['it\'s = "x"\x0a']) + 1`, "b.x = old(b . x) + 2")
  expect below_exits(report_on(source, ["f"], [equation])) == [
    `a["it's = \"x\"\n"] == old(a["it's = \"x\"\n"]) + 1`,
    "b.x == old(b.x) + 2",
    "holds: {equation}",
  ]
}

test "assigning a field makes those of the same name unknown" {
  statement = each("b.x = n * n", "del b.x", "for b.x in n: pass", "b.x //= 2")
  expect not found_for_holders("a.x = 1\n{statement}").contains("a.x")
  expect found_for_holders("a.x = 1; a['x'] = 2; a.y = 3; b.x = 4")
    == `a["x"] == 2, a.y == 3, b.x == 4`
  expect found_for_holders("a.x, b.x = 1, 2") == "b.x == 2"
}

test "fields that one statement gives the same value are equal, even if they may be one" {
  expect found_for_holders("a.x = b.x = 0") == "a.x == 0, b.x == 0"
  expect found_for_holders("a.x = m = b.x = n * n", "c.x = 0") == "m == a.x, b.x == a.x"
  expect found_for_holders("a.x, a.x = b.x, m = 1, 2") == "b.x == 1, m == 2"
}

test "giving a holder another value makes its fields unknown" {
  statement = each(
    "a = b",
    "a, _ = b, 0; del _",
    "(a := b)",
    "n and (a := b)",
    "del a",
    "import a",
    "match n:\n case a: pass",
    "try: raise E\nexcept E as a: pass",
    "a.x += 1 if (a := b) else 1",
  )
  expect found_for_holders("a.x = 1\n{statement}") == ""
}

test "a field may be missing or refuse a value, until it's been given a number" {
  (field, error) =
    each(("a.x", "AttributeError"), ("a['x']", "KeyError"), ("a['x']", "LookupError"))
  body = "m = 0\ntry: {field} += 1; m = 1\nexcept "
  expect not found_for_holders(body + each(error, "Exception", "TypeError", "Mine") + ": pass")
    .contains("m == 1")
  expect found_for_holders(body + "ValueError: pass").contains("m == 1")
  expect found_for_holders("{field} = 0; {body}Exception: pass").contains("m == 1")
  expect not found_for_holders(
    "k = a.x + 1; m = 0\ntry: a.x = 0; m = 1\nexcept AttributeError: pass"
  ).contains("m")
}

test "a field that any part of the file makes a list isn't a counter" {
  elsewhere = each(
    "def h(c): c.x = []",
    "def h(c): c.d.x += [1]",
    "def h(c, rows: list): c.x = rows",
    "class C: x = []",
    "class C: x: list[int]",
  )
  expect found_for_holders("seen = a.x; a.x += n", elsewhere) == ""
  expect found_for_holders("seen = a['x']; a['x'] += n", each("g(\{'x': []})", "g(dict(x=[]))"))
    == ""
  expect found_for_holders("seen = a.x; a.x += n; len(seen)") == ""
  expect found_for_holders("seen = a.x; a.x += n", "def h(c): c['x'] = []")
    == "seen == old(a.x), a.x == old(a.x) + n"
}

test "nor is a key of a dictionary that's filled with lists" {
  filled = each("G = defaultdict(list)", "def h(kind): G[kind] = []")
  expect found_for_holders(
    "seen = G['x']; G['x'] += n",
    "from collections import defaultdict\n{filled}",
  ) == ""
}

test "a field is in no equation while it may hold a list" {
  given = each("a.x = []", "b.x = []", "rows = []; a.x = rows", "if n: a.x = ''")
  expect found_for_holders("a.x = 0\n{given}\nseen = a.x; a.x += n") == ""
  expect found_for_holders("a.x = []; a.x = len(a.x); m = a.x + 1", "c.x = 0") == "m == a.x + 1"
}

test "a field that the file only gives numbers stays one, whatever is added to it" {
  body = "size = n or ''; a.x += size; a.y += size; m = a.x - a.y + 1"
  expect found_for_holders(body, "def h(c): c.x = c.y = 0")
    == "old(a.x) + a.y == old(a.y) + a.x, old(a.y) + m == old(a.x) + 1"
  expect found_for_holders(body) == "old(a.y) + m == old(a.x) + 1"
}

test "a dictionary that's written out sets its keys, in the order that they appear" {
  given = each(
    `t = {"y": n, "x": 0}`,
    `t: dict[str, int] = {"y": n, 1: 2, "name": "", "x": 0}`,
    `t = dict(y=n, x=0)`,
    `t = {"z": 0, **a, "y": n, "x": 0}`,
    `t = {"z": 0, b: 1, "y": 5, "x": 0, "y": n}`,
    `t, _ = {"y": n, "x": 0}, None`,
  )
  expect found_for_holders(given + `; t["x"] += 1; t["z"] += 1`, "c.y = 0")
    == `t["y"] == n, t["x"] == 1`
  expect found_for_holders(`t = u = {"x": 1}`) == `t["x"] == 1, u["x"] == 1`
}

test "its values are all taken before any key changes" {
  expect found_for_holders(`t = {"x": 1, "y": 2}; t = {"x": t["y"], "y": t["x"]}`)
    == `t["x"] == 2, t["y"] == 1`
}

test "a dictionary that's unpacked gives its keys, and not its values" {
  expect found_for_holders(`k, m = t = {"x": 1}`) == ""
  expect found_for_holders(`k, t, m = *a, {"x": 1}, *b`, "c.x = 0") == ""
}

test "Counter() and defaultdict(int) set every key to 0" {
  given = each("Counter()", "defaultdict(int)")
  expect found_for_holders(`t = ` + given + `; t["x"] += 2; t["y"] -= 1`, imports)
    == `t["x"] == 2, t["y"] + 1 == 0`
}

test "any other value makes its fields unknown" {
  given =
    each("Counter(b)", "defaultdict(float)", "defaultdict(int, b)", "dict(b)", "\{}", "b", "g()")
  expect found_for_holders(`a["x"] = 1; a = ` + given + `; a["x"] += 1`, imports) == ""
  expect found_for_holders(`a = Counter(); a["x"] += 1`, "from mine import Counter") == ""
  expect found_for_holders(`a = Counter(); a.x += 1`, imports) == ""
}

test "a call loses the fields that its code may assign, however indirectly" {
  elsewhere = each(
    "def g(c): c.x = 5",
    "def g(c): h(c)\ndef h(c): g(c); del c.x",
    "def g(c): c.inner.x -= 1",
    "def g(c): c.relay()\nclass C:\n def relay(self): bump(self)",
    "def g(c): return c.total\nclass C:\n @property\n def total(self): bump(self)",
    "class Base:\n def __init__(self, c): bump(c)\nclass g(Base): pass",
    "def g(c):\n def inner(): bump(c)\n inner()",
  )
  expect found_for_holders("a.x = a.y = 0; g(b)", bump + elsewhere) == "a.y == 0"
  expect found_for_holders("a['x'] = a['y'] = a.y = 0; g(b)", "def g(c): c[K] = 1") == "a.y == 0"
  expect found_for_holders("G.x = a.y = 0; g()", "def g():\n global G; G = None") == "a.y == 0"
}

test "a helper that can't change a field loses nothing" {
  elsewhere =
    each("def g(c): return c.x", "def g(c): c.z += 1; c['x'] = 1", "def g(c): h(c)\ndef h(c): g(c)")
  expect found_for_holders("a.x = 0; g(a)", bump + elsewhere) == "a.x == 0"
}

test "a method of self is one that its class, a base or a subclass has" {
  (others, is_lost) = each(
    ("class Sub(C):\n def check(self): self.x += 1", true),
    ("class Mixin:\n def check(self): self.x += 1\nclass Sub(Mixin, C): pass", true),
    ("Alias = C\nclass Sub(Alias):\n def check(self): self.x += 1", true),
    ("class Other:\n def check(self): self.x += 1", false),
    ("class Sub(C):\n def check(self, other): self.x += 1", false),
  )
  source = "class C:\n def check(self): pass\n def f(self): self.x = 0; self.check()\n{others}"
  expect found_in(source, "C.f") == if is_lost { "" } else { "self.x == 0" }
}

test "super() runs a base's method, and not its own" {
  source = "class B:\n def f(self): self.y += 1\nclass C(B):\n def f(self): self.x = self.y = 0; super().f()"
  expect found_in(source, "C.f") == "self.x == 0"
}

test "a property's setter only runs when it's assigned" {
  elsewhere = """
    class C:
        @property
        def total(self): return self.x
        @total.setter
        def total(self, value): self.x = value
    """
  expect found_for_holders("a.x = 0; n = b.total", elsewhere) == "a.x == 0"
  expect found_for_holders("a.x = 0; b.total {each("=", "+=")} n", elsewhere) == ""
}

test "any code may run while a routine is paused" {
  expect found_for_holders("a.x = m = 0; " + each("yield", "yield from b")) == "m == 0"
  pause = each("await b", "async for _ in b: pass", "async with b: a.x = 0", "[1 async for _ in b]")
  expect found_in("async " + function("a, b, n", "a.x = m = 0\n{pause}")) == "m == 0"
}

const outside = "from store import log, save, store\n"

test "code outside the file changes no field unless it's handed the holder" {
  call = each(
    "log('started')",
    "log(n, a.x, a.name)",
    "a.rows.append(n)",
    "for item in a.rows: log(item)",
    "print(a, len(a), a.get(n), a.items(), a.keys(), a.values(), f'\{a}')",
    "for key, value in a.items(): log(key, value)",
    "with open(n) as file: log(file)",
    "note(n)",
  )
  elsewhere = "{outside}{bump}def note(c): log(c)"
  expect found_for_holders("a.x = 0; a['y'] = 1\n{call}", elsewhere) == `a.x == 0, a["y"] == 1`
}

test "all of a holder's fields are lost when it or a copy is handed over" {
  call = each(
    "save(a)",
    "save(to=a)",
    "save([n, \{'t': a}])",
    "save(*(a,))",
    "a.flush()",
    "n(a)",
    "sorted(a)",
    "same = n or a; save(same)",
    "k, same = 1, a; del k; save(same)",
    "for same in [a]: save(same)",
    "n.inner = a; save(n)",
    "n.inner = a; save(n.inner)",
    "save(a.__dict__)",
    "vars(a)[n] = 1; a.clear()",
    "clear = a.clear; clear()",
    "same = a; same |= n",
    "with a: pass",
    "flush(a)",
    "flush(*[a])",
    "save(ident(a))",
    "[save(each) for each in [a]]",
    "n.write(a)",
    "store.write(a)",
  )
  elsewhere = "def flush(c): save(c)\ndef ident(c): return c\nclass C:\n def write(self, c): pass"
  expect found_for_holders("a.x = 0; a['y'] = 1\n{call}", outside + elsewhere) == ""
}

test "a copy may have been made before the fields were set" {
  (copied, call) = each(
    ("box = []; box.append(a)", "save(box)"),
    ("a = n.totals", "save(n)"),
    ("a = n.totals", "save(n.totals)"),
    ("a = n[0]", "save(n)"),
    ("a = n.get(0)", "save(n)"),
    ("later = partial(save, a)", "later()"),
    ("rows = walk(a)", "for _ in rows: pass"),
    ("a = G", "flush()"),
    ("def later(): save(a)", "later()"),
  )
  expect found_for_holders("{copied}\na.x = 0\n{call}", "{outside}def flush(): save(G)") == ""
}

test "a holder that's handed over may be another holder too" {
  expect found_for_holders("a.x = 0; b.y = 1; n['z'] = 2; save(b)", outside) == `n["z"] == 2`
  change = each("b.clear()", "b.update(n)", "b.pop(n)", "b.setdefault('x', 0)", "b |= \{'x': 1}")
  expect found_for_holders("a['x'] = 0; {change}") == ""
  expect found_for_holders("a['x'] = 0; b.pop(); b.pop(0); b[0] = 1") == `a["x"] == 0`
  expect found_for_holders("a.x = 0; " + each("setattr(b, n, 1)", "b.__dict__['x'] = 1")) == ""
}

test "a function that's passed around runs wherever it may be called" {
  (before, after) = each(
    ("later = bump", "later(n)"),
    ("later = lambda: bump(n)", "later()"),
    ("n.hook = bump", "n.hook(0)"),
    ("later = \{1: bump}", "later[1](0)"),
    ("later = b.relay", "later()"),
    ("register(bump)", "log(0)"),
    ("later = map(bump, n)", "for _ in later: pass"),
    ("later = (bump(each) for each in n)", "sum(later)"),
    ("later = stream(n)", "next(later)"),
    ("later = stream(n)", "_, _ = later"),
    ("later = stream(n)", "0 in later"),
    ("later = enumerate(stream(n))", "for _ in later: pass"),
    ("later = soon(n)", "run(later)"),
    ("later = managed(n)", "with later: pass"),
    ("pass", "with C(): pass"),
    ("pass", "print(n)"),
    ("pass", "for _ in n: pass"),
  )
  elsewhere = """
    from contextlib import contextmanager
    def stream(c): bump(c); yield
    async def soon(c): bump(c)
    @contextmanager
    def managed(c): yield; bump(c)
    class C:
        def relay(self): self.x += 1
        def __exit__(self, *_): self.x += 1
    """
  special = "\n    def __str__(self): self.x += 1\n    def __next__(self): self.x += 1"
  source = bump + elsewhere + if before == "pass" { special[..] } else { "" }
  expect found_for_holders("{before}\na.x = a.y = 0\n{after}", source) == "a.y == 0"
}

test "but not at a call that it's never passed to" {
  elsewhere = """
    def stream(c): bump(c); yield
    async def soon(c): bump(c)
    def main(c):
        later = bump
        for _ in stream(c): later(c)
        run(soon(c))
    """
  expect found_for_holders("a.x = 0\nfor item in n: log(item)", bump + elsewhere) == "a.x == 0"
}

const made = `t = {"x": 0}` + "\n"

test "a dictionary that the routine made is no other holder" {
  use = each(
    "pass",
    "print(t, len(t), t.get(n), f'\{t}', t[n], n in t, \{**t})",
    "for key in t: log(key)",
    "if not t: pass",
  )
  change =
    each("a[n] = 1", "a['x'] = n * n", "a.clear()", "reset(a)", "yield", "save(a); a['x'] += n * n")
  expect found_for_holders("{made}{use}\n{change}\nm = t", "def reset(c): c[K] = 0")
    == `t["x"] == 0`
  expect found_for_holders("a['x'] = 1; {made}t['x'] += 2; u = \{}; u[n] = 1; u.clear(); u[n] = 2")
    == `a["x"] == 1, t["x"] == 2`
  expect found_for_holders("a['x'] = 1; {made}save(t)") == `a["x"] == 1`
}

test "it's one once it's been copied, stored or handed on, on any path" {
  exposure = each(
    "m = t",
    "if n: m = t",
    "m = [t]",
    "b.inner = t",
    "m = n or t",
    "look(t)",
    "m = lambda: t",
    "m = (t for _ in n)",
    "t = m = \{'x': 0}",
  )
  elsewhere = "def look(c): return c\ndef reset(c): c[K] = 0"
  change = each("a[n] = 1", "reset(a)", "yield")
  expect found_for_holders("{made}{exposure}\n{change}", elsewhere) == ""
  expect found_for_holders("{made}while n: a[n] = 1; t['x'] = 0; m = t; a[n] = 1; m = 0") == ""
  expect found_for_holders(
    "{made}{each("reset(t)", "t[n] = 1", "t.clear()", "t.total()")}",
    elsewhere,
  ) == ""
}

test "a new dictionary is private again" {
  expect found_for_holders("t = a; m = t; {made}a[n] = 1") == `t["x"] == 0`
}

test "a closure or a function can change a dictionary without making it another holder" {
  expect found_for_holders("def add(): t['x'] += 1\n{made}add()") == ""
  expect found_for_holders("def add(): t['x'] += 1\n{made}a['x'] = 1") == `t["x"] == 0, a["x"] == 1`
  expect found_in("def add(): t['x'] += 1\n{made}add()", "<script>") == ""
  expect found_for_holders("global t\n{made}a['x'] = 1") == `a["x"] == 1`
}

test "a helper's own dictionary isn't its caller's" {
  expect found_for_holders("a['x'] = 0; g()", "def g():\n seen = \{}; seen[K] = 1; seen['x'] = 2")
    == `a["x"] == 0`
}

test "a hook makes no difference to a holder that can't have it" {
  hooks = "class Odd:\n def __setattr__(self, name, value): pass\n def __setitem__(self, key, value): pass\n"
  expect found_for_holders(made, hooks) == `t["x"] == 0`
  expect found_in(hooks + "class C:\n def f(self): self.x = 0", "C.f") == "self.x == 0"

  sequence = "class Box:\n def __getitem__(self, at): return self.rows[at]\n"
  expect found_for_holders("a['x'] = 0", sequence) == `a["x"] == 0`
  expect found_for_holders("a = Box(); a['x'] = 0", sequence) == ""
  expect found_for_holders("a['x'] = 0", sequence.replace("self.rows[at]", "g(at)")) == ""
}

test "a namespace isn't a holder, and code that has one may change any field" {
  expect found_for_holders("global m; t = globals(); m = 1; t['m'] = 2") == ""
  expect found_for_holders("t = a.__dict__; t['x'] = 1; a.x = 2") == "a.x == 2"
  change = each("exec(n)", "globals()[n]()", "globals()['G'] = n", "g()", "eval('t.clear()')")
  expect found_for_holders("{made}G.x = 0; {change}", "def g(): run = exec; run(K)") == ""
  expect found_for_holders("G.x = 0; log(n)", "def g(c): print(vars(c), locals())") == "G.x == 0"
}

test "a method that hands over self hands over whatever it's run on" {
  call = each("a.flush()", "later()", "C.flush(a)", "n = a.total")
  elsewhere = "class C:\n def flush(self): save(self)\n @property\n def total(self): save(self)"
  before = if call == "later()" { "later = a.flush" } else { "pass" }
  expect found_for_holders("{before}; a.x = 0; {call}", elsewhere) == ""
}

test "an attribute may hide a method" {
  hiding = each("def hide(self): self.check = self.bump", "class Sub: check = bump")
  source = "{bump}class C:\n def check(self): pass\n def bump(self): self.x += 1\n {hiding}"
  expect found_in(source + "\n def f(self): self.x = self.y = 0; self.check()", "C.f")
    == "self.y == 0"
}

test "all attributes go with a __dict__" {
  expect found_for_holders("a.x = 0; b.__dict__ = n") == ""
}

test "a generator may give its closure's holder another object" {
  source = "def g():\n def f(): t['x'] = 0; next(G)\n yield\n t = None\nG = g()"
  expect found_in(source, "g.f") == ""
}

test "two things that outside code was handed together aren't one" {
  expect found_for_holders("record(a, b); a.x = 0; log(b)") == "a.x == 0"
  expect found_for_holders("same = pick(b); same.append(a); a.x = 0; log(b)") == ""
}

test "a callback's other arguments aren't its holder" {
  passed = each("pool.submit(f, G, K, 1)", "HANDLERS = [f]; HANDLERS[0](G, K, 1)")
  expect found_for_holders("m = a.x + 1; log(b)", "{passed}\nK.x = 0") == "m == a.x + 1"
}

test "a += or a key only wakes code that the file shows to be there" {
  elsewhere = """
    from collections import defaultdict
    def stream(c): bump(c); yield
    def main(pool): pool.submit(f, G, K, 1); pool.submit(stream, G)
    """
  (before, harmless) = each(
    ("rows = stream(n)", "pile = []; pile += b"),
    ("size = sum(stream(n))", "b.z += size"),
    ("size = weigh(stream(n))", "b.y += size"),
    ("boxes = defaultdict(lambda: bump(n))", "boxes[n] = boxes.get(n), boxes.items()"),
    ("boxes = defaultdict(list)", "m = boxes[n]"),
    ("pass", "m = b['x']"),
  )
  expect found_for_holders("{before}\na.x = 0\n{harmless}", "{bump}{elsewhere}\nK.y = 0")
    .contains("a.x == 0")
}

test "a defaultdict's keys are counters if its factory changes nothing" {
  body = "t = defaultdict(lambda: 0); t['x'] = 1; t['x'] += n; m = t['x']"
  expect found_for_holders(body, imports) == `t["x"] == n + 1, m == n + 1`
}
