import ./tests/helpers { found, found_in }

test "assignments are carried exactly" {
  expect found("a = n + 1; b = 3 * a - n") == "a == n + 1, b == 2*n + 3"
  expect found("a = n / 3; b = -0.5 * (n - 1)") == "3*a == n, n + 2*b == 1"
  expect found("a: int = 0.1 + 0.2; b = a * 10") == "10*a == 3, b == 3"
  expect found("a = 99999999999999999999; a *= 10") == "a == 999999999999999999990"
  expect found("n += 2") == "n == old(n) + 2"
}

test "a decimal keeps the digits that a float would lose" {
  expect found("a = 9007199254740993.0") == "a == 9007199254740993"
  expect found("a = 0.10000000000000000001 * 10**20") == "a == 10000000000000000001"
  expect found("a = 1e-1000 * 10**1000") == "a == 1"
  expect found("reçus = (1_0.5E+0_1 +\r\n.5 - 2.)") == "2*reçus == 207"
  expect found("a = " + each("1e999", "1e-1001", "1e-99999999999999999999")) == ""
}

test "a nonlinear or unknown value loses that counter's relationships, and no others" {
  value = each(
    "a * a",
    "a // 2",
    "a % 2",
    "a ** 2",
    "1 / a",
    "a / 0",
    "len(items)",
    "a + g()",
    "None",
    "a > 1",
  )
  expect found("a = n; b = n + 1; c = a + b; a = {value}") == "b == n + 1, c == 2*n + 1"
}

test "every other way to bind a name loses it too" {
  statement = each(
    "del a",
    "import a.b",
    "from m import b as a",
    "def a(): pass",
    "class a: pass",
    "for a in items: pass",
    "b, *a = 1, 2; del b",
    "a, b = items",
    "a //= 2",
    "n and (a := 1)",
    "0 < n < (a := 1)",
    "[(a := 1) for b in items]",
    "assert (a := 1)",
    "items[(a := 1)] += 1",
    "lambda b=(a := 1): b",
    "match n:\n case [a, 1]: pass",
    "match n:\n case \{**a}: pass",
    "match n:\n case a: pass",
  )
  expect found("a = 0\n{statement}") == ""
}

test "a name in another scope is another name" {
  expect found("a = 0\n[a for a in items]\nlambda a: (a := 1)\ndef g(): a = 1") == "a == 0"
}

test "an unknown value still relates the counters that are given it" {
  expect found("a = b = 0\nfor size in items: a += size; b += 2 * size") == "b == 2*a"
  expect found("a = g(); b = a + 1") == "b == a + 1"
}

test "values are taken before any target changes" {
  expect found("a, b = 1, n; a, b = b, a") == "a == n, b == 1"
  expect found("a = n; a = b = a + 1") == "a == n + 1, b == n + 1"
  expect found("a = 1; b = a + (a := a + 10) + a") == "a == 11, b == 23"
  expect found("a = 1; b, c = a, (a := 5)") == "a == 5, b == 1, c == 5"
  expect found("a = 1\nif (a := a + 1) > n: print(a := a + 0)") == "a == 2"
}

test "branches keep what holds in all of them" {
  expect found("if n: a = 1; b = 0\nelif items: a = 0; b = 1\nelse: a = b = 0.5") == "a + b == 1"
  expect found("a = 1 if n else 0; b = 1 - a") == "a + b == 1"
  expect found("match n:\n case 1: a = 1\n case _: a = 1") == "a == 1"
  expect found("match n:\n case 1: a = 1\n case 2: a = 1") == ""
  expect found("if n: a = 1") == ""
}

test "each exit has its own equations" {
  expect found("a = 0\nif n: return\na = 1\nreturn\nreturn") == "a == 0 | a == 1"
  expect found("a = b = 0\nwhile n:\n a += 1\n if items: return\n b += 1") == "a == b + 1 | b == a"
}

test "a loop may run any number of times, or be left early" {
  expect found("a = 0\nwhile n: n -= 1; a += 2") == "2*old(n) == 2*n + a"
  expect found("a = b = 0\nwhile n:\n a += 1\n if items: continue\n b += 1") == ""
  expect found("a = b = 0\nwhile n:\n a += 1\n if items: break\n b += 1\nelse: a += 1")
    == "a == b + 1"
  expect found("a = 0\nwhile True:\n a = 1\n if n: break") == "a == 1"
  expect found("a = b = c = 0\nwhile n: a = b; b = c; c = 1") == ""
}

test "a handler starts from wherever the body may have raised" {
  expect found("a = b = 0\ntry: g(); a = 1; g(); b = 1\nexcept E: b = a") == "b == a"
  expect found("a = b = 0\ntry: a = 1; g(); b = 1\nexcept E: pass") == "a == 1"
  expect found("a = 0\ntry: g()\nexcept E: pass\nelse: a = 1; g(); a = 0") == "a == 0"
  expect found("a = 0\ntry:\n try: a = 1; g()\n except E: a = 0\n else: a = 0\nexcept F: pass")
    == ""
  expect found("a = 0\ntry:\n try: a = 1; g()\n except: a = 0\n else: a = 0\nexcept F: pass")
    == "a == 0"
  expect found("try: g(); e = 0\nexcept E as e: e = 0") == ""
}

test "arithmetic can raise too, but only some exceptions" {
  body = "a = 0\ntry: a = 1; b = n + 1; a = 0\nexcept "
  expect found(body + each("TypeError", "(KeyError, NameError)", "Exception", "ERRORS") + ": pass")
    == ""
  expect found(body + "ValueError: pass") == "a == 0, b == n + 1"
}

test "a finally block runs on each way out, and keeps them apart" {
  expect found("a = 0\ntry:\n if n: return\n a = 5\nfinally: a += 1") == "a == 1 | a == 6"
  expect found(
    "a = b = 0\nwhile n:\n try:\n  a += 1\n  if n: continue\n  if n: break\n finally: b += 1"
  ) == "b == a"
  expect found("a = 0\ntry: g(); a = 1\nfinally: return") == ""
}

test "a raise is an exit unless it's caught" {
  expect found("a = 0\ntry:\n if n: raise E\n a = 5\nfinally: a += 1") == "a == 1 | a == 6"
  expect found("a = 0\ntry: raise KeyError(1)\nexcept LookupError: a = 1") == "a == 1"
  expect found("a = 0\ntry: raise Spoiled()\nexcept Spoiled: a = 1") == "a == 1"
  expect found("a = 0\ntry: raise Spoiled()\nexcept KeyError: a = 1") == "a == 0 | a == 1"
  expect found("import sys\na = 0\ntry: sys.exit(1)\nexcept Exception: a = 1") == "a == 0 | a == 1"
}

test "a with may swallow an exception, unless it opens a file" {
  expect found("a = 0\nwith suppress(E): g(); a = 1") == ""
  expect found("a = 0\nwith open(n) as file: g(); a = 1") == "a == 1"
  expect found("open = suppress(E)\na = 0\nwith open(n): g(); a = 1") == ""
  expect found("a = 0\nwith open(n) as a: pass") == ""
}

test "several except* clauses may run" {
  expect found("a = b = 0\ntry: g(); a = 1\nexcept* E: a += 1\nexcept* F: b += 1") == ""
}

test "what's left of an exception group is raised after the except* clauses have run" {
  group = "a = b = 0\ntry: raise ExceptionGroup('', [E(), F()])\n"
  expect found(group + "except* E: a += 1; b += 1") == "b == a | b == a"
  expect found(group + "except* E: raise G\nexcept* F: a += 1; b += 1")
    == "b == a | b == a | b == a"
}

test "arithmetic on what's surely a number doesn't raise" {
  start = "a = b = 0\nfor item in items:\n try: "
  end = "\n except Exception: pass"
  expect found(start + "g(); a += 1; b += 1" + end) == "b == a"
  expect found(start + "size = g(); a += size; b += size" + end) == "b == a"
  expect found(start + "\n  a += 1\n  if a > 9 and not b: pass\n  b += 1" + end) == "b == a"
  expect found(start + "a += 1; c = b + item; b += 1" + end) == ""
  expect found(start + "a += 1; c = b + None; b += 1" + end) == ""
  expect found(start + "a += 1; c = 1 / b; b += 1" + end) == ""
  expect found(start + "\n  if n: c = 0\n  a += 1; d = c; b += 1" + end) == ""
}

test "a global keeps its equations across calls that can't assign it" {
  source = """
    def reset():
        global a
        a = 0
    def f(ballot):
        global a
        a += SIZE
        check(ballot)
    def check(ballot): print(ballot)
    def main():
        reset()
        f(1)
    """
  expect found_in(source) == "a == old(a) + SIZE"
}

test "a global loses them at a call that might" {
  other_code = each(
    "def g():\n global a; a += 1",
    "def g(): h()\ndef h():\n global a; a += 1",
    "def g(): f()",
    "def h():\n global a; a += 1\ng = h",
    "def h():\n global a; a += 1\ng = lambda: h()",
    "@register\ndef h():\n global a; a += 1",
    "class C:\n def h(self):\n  global a; a += 1",
    "g = ((a := n) for n in range(9)).__next__",
    "def g(): globals()['a'] = 7",
  )
  expect found_in("def f():\n global a\n a = b = 1\n g()\n{other_code}") == "b == 1"
}

test "a class's private name is the same variable as its long spelling" {
  method = "\nclass C:\n def h(self):\n  global __a; __a = 2"
  expect found_in("def f():\n global _C__a\n _C__a = b = 1\n g()" + method) == "b == 1"
  expect found_in("def f():\n global _D__a\n _D__a = 1\n g()" + method) == "_D__a == 1"
}

test "anything may happen to a global while a routine is paused" {
  expect found("global a\na = b = 1\nyield") == "b == 1"
  expect found_in("async def f():\n global a\n a = b = 1\n await g()") == "b == 1"
}

test "a closure may assign a local" {
  expect found("def bump():\n nonlocal a; a += 1\na = b = 1\nbump()") == "b == 1"
  expect found("later = ((a := each) for each in items)\na = b = 1\nnext(later)") == "b == 1"
  expect found("def bump():\n nonlocal a; a += 1\na = 1\nb, c = a, bump()") == "b == 1"
  expect found_in("def f():\n a = 1\n g()\ndef g():\n global a; a = 2") == "a == 1"
}

test "a Fraction and a power of literals are constants" {
  expect found("from fractions import Fraction\na = Fraction(1, 3) * n + Fraction(2)")
    == "3*a == n + 6"
  expect found("import fractions as exact\na = exact.Fraction(n, 10**3)") == "1000*a == n"
  expect found("from mine import Fraction\na = Fraction(1, 3)") == ""
  expect found("a = 9 ** 9999999999") == ""
}

test "counters stay equal whatever happens between the targets of one assignment" {
  bump = "def bump():\n nonlocal a; a += 1\n"
  expect found(bump + "a = items.total = b = c = g()") == "c == b"
  expect found("a = items[(a := 1)] = b = c = g()") == "c == b"
  expect found("a = b = 0\ntry: a = items.total = b = g()\nexcept E: pass") == ""
}

test "an unknown value may give other items each time that it's unpacked" {
  expect found("a, b = c, d = g()") == ""
}

test "a parameter or a method elsewhere in the file doesn't hide a builtin" {
  by_kind = "def f(kind):\n global a\n a = b = 1\n globals()[kind] += 1\n"
  expect found_in(by_kind + "def render(page, globals): pass") == "b == 1"

  from_file = "def f(path):\n a = 0\n with open(path): g(); a = 1\n"
  expect found_in(from_file + "class Box:\n def open(self): pass") == "a == 1"
}

test "a name that another scope binds makes no difference to a routine" {
  start = "import sys\nfrom fractions import Fraction\ndef f(n, more):\n global a\n a = b = 1\n "
  (name, line) = each(
    ("globals", "globals()[n] = 2"),
    ("exec", "exec(n)"),
    ("eval", "eval(n)"),
    ("open", "with open(n): g(); b = 2"),
    ("sys", "if n: b = 2; sys.exit()"),
    ("Fraction", "b = Fraction(n, 3)"),
    ("list", "b = list(n); c = b; b += more"),
    ("len", "len(n); c = more + n"),
    ("KeyError", "try: raise KeyError\n except LookupError: b = 2"),
  )
  elsewhere = each(
    "def other({name}): pass",
    "def other(): {name} = 1",
    "def other(): import mine as {name}",
    "def other():\n def {name}(): pass",
    "class Other:\n def {name}(self): pass",
    "class Other: {name} = 1",
    "other = lambda {name}: 1",
  )
  expect found_in("{start}{line}\n{elsewhere}") == found_in(start + line)
}

test "a builtin is only hidden where Python would find another name first" {
  body = "def f():\n  global a\n  a = b = 1\n  vars()\n"
  expect found_in("vars = vars\n" + body) == "b == 1"
  expect found_in("if n:\n def vars(): pass\n" + body) == "b == 1"
  expect found_in("def vars(): pass\n" + body) == "a == 1, b == 1"
  expect found_in("vars = []\n" + body.replace("vars()", "g(vars)")) == "a == 1, b == 1"
  expect found_in(body + "  vars = g") == "a == 1, b == 1"
  expect found_in("def f():\n a = 0\n with open(n): g(); a = 1\ndef h():\n global open; open = g")
    == ""
}

test "it makes no difference what a comprehension's variable is called" {
  start = "global a\na = b = n\nrows = "
  comprehension = each(
    "[X.size for X in items]",
    "\{X[0] for _, X in items}",
    "\{1: len(X) for *X, _ in items}",
    "(X() for X in items)",
    "[1 for X in items if 0 in X]",
    "[y for X in items for y in X]",
    "[[X.size for y in items] for X in items]",
  )
  expect found(start + comprehension.replace("X", each("a", "b", "n", "vars", "f")))
    == found(start + comprehension)
}

test "a comprehension's first iterable is the routine's own" {
  expect found("a = n\nrows = [a for a in a]") == ""
}

test "a global can be assigned through its module" {
  source =
    "import sys\ndef f(kind):\n global a\n a = b = 1\n setattr(sys.modules[__name__], kind, 2)"
  expect found_in(source) == "b == 1"
}

test "a global loses its equations in a file that gets hold of its own namespace" {
  imports =
    "import builtins, importlib, inspect, sys, __main__\nfrom sys import modules as loaded\n"
  namespace = each(
    "globals()",
    "builtins.globals()",
    "sys.modules[__name__].__dict__",
    "loaded['__main__'].__dict__",
    "__main__.__dict__",
    "__import__(__name__).__dict__",
    "importlib.import_module(__name__).__dict__",
    "inspect.getmodule(g).__dict__",
    "g.__globals__",
    "sys._getframe().f_globals",
    "inspect.currentframe().f_back.f_back.f_locals",
  )
  routine = "def f():\n global a\n a = b = 1\n g()\n"
  expect found_in(imports + routine + "def g(): {namespace}['a'] = 2") == "b == 1"
  expect found_in(imports + routine + "def g(): sys.stats['a'] = 2") == "a == 1, b == 1"
}

test "except Exception doesn't catch a raise of something that isn't one" {
  handled =
    "a = 0\ntry:\n try: g()\n except KeyboardInterrupt: a = 1; raise\nexcept Exception: pass"
  expect found(handled).starts_with("a == 1 | ")

  halted = "def f():\n a = 0\n try: raise Halt\n except Exception: a = 1\n"
  expect found_in(halted + "class Halt(BaseException): pass") == "a == 0 | a == 1"
}

test "a raise is caught under another name for its class, or by the name of a base" {
  expect found("a = 0\ntry: raise IOError\nexcept IOError: a = 1") == "a == 1"
  expect found("class Torn(ValueError): pass\na = 0\ntry: raise Torn\nexcept ValueError: a = 1")
    == "a == 1"
}

test "a builtin exception isn't caught by a handler for another one" {
  expect found("a = 0\ntry: raise KeyError\nexcept ValueError: a = 2\nexcept KeyError: a = 1")
    == "a == 1"
}

test "making an exception may raise another one" {
  raised = each(
    "OSError(2, 'x')",
    "OSError(*items)",
    "OSError(g())",
    "OSError(code=2)",
    "OSError from n",
    "UnicodeDecodeError",
    "Spoiled",
  )
  handlers = "except (FileNotFoundError, TypeError): a = 1\nexcept: a = 2"
  expect found("a = 0\ntry: raise {raised}\n{handlers}") == ""
}

test "no path goes on past an assert of False or zero, and it isn't an exit" {
  failure = "assert " + each("False", "0", "0.0", "0j", "0x0", "(False)") + each("", ", 'why'")
  expect found("a = 0\nif n: a = 1; {failure}; return\nreturn") == "a == 0"
  expect found("a = 0\nwith suppress(E): a = 1; {failure}; a = 2") == "a == 1"
  expect found("a = 0\ntry: a = 1; {failure}; a = 2\nexcept KeyError: a += 2") == "a == 3"
  expect found("a = 0\ntry: a = 1; {failure}; a = 2\nfinally: return") == "a == 1"
}

test "any other assert may pass or fail, and teaches no equation" {
  other = "assert " + each("True", "1", "None", "''", "not True", "a == n", "n, False")
  expect found("a = 0\n{other}\nb = 1") == "a == 0, b == 1"
  expect found("a = 0\ntry: {other}; a = 1\nexcept AssertionError: pass") == ""
}
