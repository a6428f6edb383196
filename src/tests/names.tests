// What a name means in each scope, and when other code may assign it.
import ../main { run }
import ./helpers { found, found_in }

with main

test "a name in another scope is another name" {
  expect found("a = 0\n[a for a in items]\nlambda a: (a := 1)\ndef g(): a = 1") == "a == 0"
}

test "it makes no difference what a comprehension's variable is called" {
  start = "global a\na = b = n\nrows = "
  comprehension = each(
    "[X.size for X in items]",
    "\{X[0] for _, X in items}",
    "\{1: len(X) for *X, _ in items}",
    "(X() for X in items)",
    "[1 for X in items if 0 in X]",
    "[y for X in items for y in X]",
    "[[X.size for y in items] for X in items]",
  )
  expect found(start + comprehension.replace("X", each("a", "b", "n", "vars", "f")))
    == found(start + comprehension)
}

test "a comprehension's first iterable is the routine's own" {
  expect found("a = n\nrows = [a for a in a]") == ""
}

test "a comprehension's variable isn't the counter of the same name" {
  source = """
    def tally(boxes, pending):
        waiting = pending
        return [waiting.name for waiting in boxes], [box for box in boxes]
    """
  expect run(source, ["-e", "waiting == pending"]) == 0
  expect run(source, ["-e", "waiting == box"]) == 2
}

test "a class's private name is the same variable as its long spelling" {
  method = "\nclass C:\n def h(self):\n  global __a; __a = 2"
  expect found_in("def f():\n global _C__a\n _C__a = b = 1\n g()" + method) == "b == 1"
  expect found_in("def f():\n global _D__a\n _D__a = 1\n g()" + method) == "_D__a == 1"
}

test "a private name keeps its short spelling, unless the file has the long one too" {
  expect run("class C:\n def f(self): __a = __b = 1; _C__a = 2") == 0
  expect Stdout.out.lines()[2..] == ["    _C__a == 2", "    __b == 1"]
}

test "the top level is taken to run as a script" {
  expect run("if __name__ == '__main__':\n  boxes = 3", ["-e", "boxes == 3"]) == 0
}

test "a parameter or a method elsewhere in the file doesn't hide a builtin" {
  by_kind = "def f(kind):\n global a\n a = b = 1\n globals()[kind] += 1\n"
  expect found_in(by_kind + "def render(page, globals): pass") == "b == 1"

  from_file = "def f(path):\n a = 0\n with open(path): g(); a = 1\n"
  expect found_in(from_file + "class Box:\n def open(self): pass") == "a == 1"
}

test "a name that another scope binds makes no difference to a routine" {
  start = "import sys\nfrom fractions import Fraction\ndef f(n, more):\n global a\n a = b = 1\n "
  (name, line) = each(
    ("globals", "globals()[n] = 2"),
    ("exec", "exec(n)"),
    ("eval", "eval(n)"),
    ("open", "with open(n): g(); b = 2"),
    ("sys", "if n: b = 2; sys.exit()"),
    ("Fraction", "b = Fraction(n, 3)"),
    ("list", "b = list(n); c = b; b += more"),
    ("len", "len(n); c = more + n"),
    ("KeyError", "try: raise KeyError\n except LookupError: b = 2"),
  )
  elsewhere = each(
    "def other({name}): pass",
    "def other(): {name} = 1",
    "def other(): import mine as {name}",
    "def other():\n def {name}(): pass",
    "class Other:\n def {name}(self): pass",
    "class Other: {name} = 1",
    "other = lambda {name}: 1",
  )
  expect found_in("{start}{line}\n{elsewhere}") == found_in(start + line)
}

test "a builtin is only hidden where Python would find another name first" {
  body = "def f():\n  global a\n  a = b = 1\n  vars()\n"
  expect found_in("vars = vars\n" + body) == "b == 1"
  expect found_in("if n:\n def vars(): pass\n" + body) == "b == 1"
  expect found_in("def vars(): pass\n" + body) == "a == 1, b == 1"
  expect found_in("vars = []\n" + body.replace("vars()", "g(vars)")) == "a == 1, b == 1"
  expect found_in(body + "  vars = g") == "a == 1, b == 1"
  expect found_in("def f():\n a = 0\n with open(n): g(); a = 1\ndef h():\n global open; open = g")
    == ""
}

test "a global keeps its equations across calls that can't assign it" {
  source = """
    def reset():
        global a
        a = 0
    def f(ballot):
        global a
        a += SIZE
        check(ballot)
    def check(ballot): print(ballot)
    def main():
        reset()
        f(1)
    """
  expect found_in(source) == "a == old(a) + SIZE"
}

test "a global loses them at a call that might" {
  other_code = each(
    "def g():\n global a; a += 1",
    "def g(): h()\ndef h():\n global a; a += 1",
    "def g(): f()",
    "def h():\n global a; a += 1\ng = h",
    "def h():\n global a; a += 1\ng = lambda: h()",
    "@register\ndef h():\n global a; a += 1",
    "class C:\n def h(self):\n  global a; a += 1",
    "g = ((a := n) for n in range(9)).__next__",
    "def g(): globals()['a'] = 7",
  )
  expect found_in("def f():\n global a\n a = b = 1\n g()\n{other_code}") == "b == 1"
}

test "anything may happen to a global while a routine is paused" {
  expect found("global a\na = b = 1\nyield") == "b == 1"
  expect found_in("async def f():\n global a\n a = b = 1\n await g()") == "b == 1"
}

test "a closure may assign a local" {
  expect found("def bump():\n nonlocal a; a += 1\na = b = 1\nbump()") == "b == 1"
  expect found("later = ((a := each) for each in items)\na = b = 1\nnext(later)") == "b == 1"
  expect found("def bump():\n nonlocal a; a += 1\na = 1\nb, c = a, bump()") == "b == 1"
  expect found_in("def f():\n a = 1\n g()\ndef g():\n global a; a = 2") == "a == 1"
}

test "a global can be assigned through its module" {
  source =
    "import sys\ndef f(kind):\n global a\n a = b = 1\n setattr(sys.modules[__name__], kind, 2)"
  expect found_in(source) == "b == 1"
}

test "a global loses its equations in a file that gets hold of its own namespace" {
  imports =
    "import builtins, importlib, inspect, sys, __main__\nfrom sys import modules as loaded\n"
  namespace = each(
    "globals()",
    "builtins.globals()",
    "sys.modules[__name__].__dict__",
    "loaded['__main__'].__dict__",
    "__main__.__dict__",
    "__import__(__name__).__dict__",
    "importlib.import_module(__name__).__dict__",
    "inspect.getmodule(g).__dict__",
    "g.__globals__",
    "sys._getframe().f_globals",
    "inspect.currentframe().f_back.f_back.f_locals",
  )
  routine = "def f():\n global a\n a = b = 1\n g()\n"
  expect found_in(imports + routine + "def g(): {namespace}['a'] = 2") == "b == 1"
  expect found_in(imports + routine + "def g(): sys.stats['a'] = 2") == "a == 1, b == 1"
}
