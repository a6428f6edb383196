// Where the file's own code may run in the middle of a routine, and change its fields.
import ../main { run }
import ./helpers { found_for_holders, found_in, function }
import ./scripts { bump, imports }

with main

test "a call loses the fields that its code may assign, however indirectly" {
  elsewhere = each(
    "def g(c): c.x = 5",
    "def g(c): h(c)\ndef h(c): g(c); del c.x",
    "def g(c): c.inner.x -= 1",
    "def g(c): c.relay()\nclass C:\n def relay(self): bump(self)",
    "def g(c): return c.total\nclass C:\n @property\n def total(self): bump(self)",
    "class Base:\n def __init__(self, c): bump(c)\nclass g(Base): pass",
    "def g(c):\n def inner(): bump(c)\n inner()",
  )
  expect found_for_holders("a.x = a.y = 0; g(b)", bump + elsewhere) == "a.y == 0"
  expect found_for_holders("a['x'] = a['y'] = a.y = 0; g(b)", "def g(c): c[K] = 1") == "a.y == 0"
  expect found_for_holders("G.x = a.y = 0; g()", "def g():\n global G; G = None") == "a.y == 0"
}

test "a helper that can't change a field loses nothing" {
  elsewhere =
    each("def g(c): return c.x", "def g(c): c.z += 1; c['x'] = 1", "def g(c): h(c)\ndef h(c): g(c)")
  expect found_for_holders("a.x = 0; g(a)", bump + elsewhere) == "a.x == 0"
}

test "a method of self is one that its class, a base or a subclass has" {
  (others, is_lost) = each(
    ("class Sub(C):\n def check(self): self.x += 1", true),
    ("class Mixin:\n def check(self): self.x += 1\nclass Sub(Mixin, C): pass", true),
    ("Alias = C\nclass Sub(Alias):\n def check(self): self.x += 1", true),
    ("class Other:\n def check(self): self.x += 1", false),
    ("class Sub(C):\n def check(self, other): self.x += 1", false),
  )
  source = "class C:\n def check(self): pass\n def f(self): self.x = 0; self.check()\n{others}"
  expect found_in(source, "C.f") == if is_lost { "" } else { "self.x == 0" }
}

test "super() runs a base's method, and not its own" {
  source = "class B:\n def f(self): self.y += 1\nclass C(B):\n def f(self): self.x = self.y = 0; super().f()"
  expect found_in(source, "C.f") == "self.x == 0"
}

test "a property's setter only runs when it's assigned" {
  elsewhere = """
    class C:
        @property
        def total(self): return self.x
        @total.setter
        def total(self, value): self.x = value
    """
  expect found_for_holders("a.x = 0; n = b.total", elsewhere) == "a.x == 0"
  expect found_for_holders("a.x = 0; b.total {each("=", "+=")} n", elsewhere) == ""
}

test "any code may run while a routine is paused" {
  expect found_for_holders("a.x = m = 0; " + each("yield", "yield from b")) == "m == 0"
  pause = each("await b", "async for _ in b: pass", "async with b: a.x = 0", "[1 async for _ in b]")
  expect found_in("async " + function("a, b, n", "a.x = m = 0\n{pause}")) == "m == 0"
}

test "an attribute may hide a method" {
  hiding = each("def hide(self): self.check = self.bump", "class Sub: check = bump")
  source = "{bump}class C:\n def check(self): pass\n def bump(self): self.x += 1\n {hiding}"
  expect found_in(source + "\n def f(self): self.x = self.y = 0; self.check()", "C.f")
    == "self.y == 0"
}

test "a generator may give its closure's holder another object" {
  source = "def g():\n def f(): t['x'] = 0; next(G)\n yield\n t = None\nG = g()"
  expect found_in(source, "g.f") == ""
}

test "a function that's passed around runs wherever it may be called" {
  (before, after) = each(
    ("later = bump", "later(n)"),
    ("later = lambda: bump(n)", "later()"),
    ("n.hook = bump", "n.hook(0)"),
    ("later = \{1: bump}", "later[1](0)"),
    ("later = b.relay", "later()"),
    ("register(bump)", "log(0)"),
    ("later = map(bump, n)", "for _ in later: pass"),
    ("later = (bump(each) for each in n)", "sum(later)"),
    ("later = stream(n)", "next(later)"),
    ("later = stream(n)", "_, _ = later"),
    ("later = stream(n)", "0 in later"),
    ("later = enumerate(stream(n))", "for _ in later: pass"),
    ("later = soon(n)", "run(later)"),
    ("later = managed(n)", "with later: pass"),
    ("pass", "with C(): pass"),
    ("pass", "print(n)"),
    ("pass", "for _ in n: pass"),
  )
  elsewhere = """
    from contextlib import contextmanager
    def stream(c): bump(c); yield
    async def soon(c): bump(c)
    @contextmanager
    def managed(c): yield; bump(c)
    class C:
        def relay(self): self.x += 1
        def __exit__(self, *_): self.x += 1
    """
  special = "\n    def __str__(self): self.x += 1\n    def __next__(self): self.x += 1"
  source = bump + elsewhere + if before == "pass" { special[..] } else { "" }
  expect found_for_holders("{before}\na.x = a.y = 0\n{after}", source) == "a.y == 0"
}

test "but not at a call that it's never passed to" {
  elsewhere = """
    def stream(c): bump(c); yield
    async def soon(c): bump(c)
    def main(c):
        later = bump
        for _ in stream(c): later(c)
        run(soon(c))
    """
  expect found_for_holders("a.x = 0\nfor item in n: log(item)", bump + elsewhere) == "a.x == 0"
}

test "a += runs the file's own generator" {
  source = """
    class Center:
        def __init__(self, lines):
            self.received = self.counted = 0
            self.pile = []
            self.feed = self.scan(lines)
        def scan(self, lines):
            for line in lines:
                self.received += 1
                yield line
        def drain(self):
            self.pile += self.feed
            self.received += 1
            self.counted += 1
    """
  expect run(source, ["-r", "Center.drain", "-k", "self.received == self.counted"]) == 1
  expect Stdout.out == """
    Center.drain, line 10
      at the end, after line 13
        self.counted == old(self.counted) + 1
        NOT KEPT: self.received == self.counted
          on this path, left - right ends as -old(self.received) + <self.received from line 11>
          line  code                    way  left - right
            11  self.pile += self.feed       -old(self.received) + <self.received from line 11>
            12  self.received += 1           -old(self.received) + <self.received from line 11> + 1
            13  self.counted += 1            -old(self.received) + <self.received from line 11>

    1 of 1 check failed

    """
}

test "reading a missing box runs the method that makes it" {
  source = """
    from collections import defaultdict
    class Center:
        def __init__(self):
            self.received = self.counted = 0
            self.boxes = defaultdict(self.open_box)
        def open_box(self):
            self.received += 1
            return []
        def take(self, precinct):
            self.received += 1
            box = self.boxes[precinct]
            self.counted += 1
    """
  expect run(source, ["-r", "Center.take", "-k", "self.received == self.counted"]) == 1
  expect Stdout.out.contains("ends as -old(self.received) + <self.received from line 11> - 1\n")
}

test "a += or a key only wakes code that the file shows to be there" {
  elsewhere = """
    from collections import defaultdict
    def stream(c): bump(c); yield
    def main(pool): pool.submit(f, G, K, 1); pool.submit(stream, G)
    """
  (before, harmless) = each(
    ("rows = stream(n)", "pile = []; pile += b"),
    ("size = sum(stream(n))", "b.z += size"),
    ("size = weigh(stream(n))", "b.y += size"),
    ("boxes = defaultdict(lambda: bump(n))", "boxes[n] = boxes.get(n), boxes.items()"),
    ("boxes = defaultdict(list)", "m = boxes[n]"),
    ("pass", "m = b['x']"),
  )
  expect found_for_holders("{before}\na.x = 0\n{harmless}", "{bump}{elsewhere}\nK.y = 0")
    .contains("a.x == 0")
}

test "a defaultdict's keys are counters if its factory changes nothing" {
  body = "t = defaultdict(lambda: 0); t['x'] = 1; t['x'] += n; m = t['x']"
  expect found_for_holders(body, imports) == `t["x"] == n + 1, m == n + 1`
}

test "a += loses the globals that the file's own generator assigns" {
  source = """
    def scan(lines):
        global received
        for line in lines:
            received += 1
            yield line

    def drain(pile: list, lines):
        global received, counted
        feed = scan(lines)
        received = counted = 0
        pile += feed
    """
  expect run(source, ["-r", "drain"]) == 0
  expect Stdout.out == """
    drain, line 7
      at the end, after line 11
        counted == 0

    """
}
