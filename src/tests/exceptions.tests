// What may raise, which handler gets it, and which raises are exits.
import ../main { run }
import ./helpers { found, found_in }

with main

test "a handler starts from wherever the body may have raised" {
  expect found("a = b = 0\ntry: g(); a = 1; g(); b = 1\nexcept E: b = a") == "b == a"
  expect found("a = b = 0\ntry: a = 1; g(); b = 1\nexcept E: pass") == "a == 1"
  expect found("a = 0\ntry: g()\nexcept E: pass\nelse: a = 1; g(); a = 0") == "a == 0"
  expect found("a = 0\ntry:\n try: a = 1; g()\n except E: a = 0\n else: a = 0\nexcept F: pass")
    == ""
  expect found("a = 0\ntry:\n try: a = 1; g()\n except: a = 0\n else: a = 0\nexcept F: pass")
    == "a == 0"
  expect found("try: g(); e = 0\nexcept E as e: e = 0") == ""
}

test "arithmetic can raise too, but only some exceptions" {
  body = "a = 0\ntry: a = 1; b = n + 1; a = 0\nexcept "
  expect found(body + each("TypeError", "(KeyError, NameError)", "Exception", "ERRORS") + ": pass")
    == ""
  expect found(body + "ValueError: pass") == "a == 0, b == n + 1"
}

test "a finally block runs on each way out, and keeps them apart" {
  expect found("a = 0\ntry:\n if n: return\n a = 5\nfinally: a += 1") == "a == 1 | a == 6"
  expect found(
    "a = b = 0\nwhile n:\n try:\n  a += 1\n  if n: continue\n  if n: break\n finally: b += 1"
  ) == "b == a"
  expect found("a = 0\ntry: g(); a = 1\nfinally: return") == ""
}

test "a raise is an exit unless it's caught" {
  expect found("a = 0\ntry:\n if n: raise E\n a = 5\nfinally: a += 1") == "a == 1 | a == 6"
  expect found("a = 0\ntry: raise KeyError(1)\nexcept LookupError: a = 1") == "a == 1"
  expect found("a = 0\ntry: raise Spoiled()\nexcept Spoiled: a = 1") == "a == 1"
  expect found("a = 0\ntry: raise Spoiled()\nexcept KeyError: a = 1") == "a == 0 | a == 1"
  expect found("import sys\na = 0\ntry: sys.exit(1)\nexcept Exception: a = 1") == "a == 0 | a == 1"
}

test "a with may swallow an exception, unless it opens a file" {
  expect found("a = 0\nwith suppress(E): g(); a = 1") == ""
  expect found("a = 0\nwith open(n) as file: g(); a = 1") == "a == 1"
  expect found("open = suppress(E)\na = 0\nwith open(n): g(); a = 1") == ""
  expect found("a = 0\nwith open(n) as a: pass") == ""
}

test "several except* clauses may run" {
  expect found("a = b = 0\ntry: g(); a = 1\nexcept* E: a += 1\nexcept* F: b += 1") == ""
}

test "what's left of an exception group is raised after the except* clauses have run" {
  group = "a = b = 0\ntry: raise ExceptionGroup('', [E(), F()])\n"
  expect found(group + "except* E: a += 1; b += 1") == "b == a | b == a"
  expect found(group + "except* E: raise G\nexcept* F: a += 1; b += 1")
    == "b == a | b == a | b == a"
}

test "arithmetic on what's surely a number doesn't raise" {
  start = "a = b = 0\nfor item in items:\n try: "
  end = "\n except Exception: pass"
  expect found(start + "g(); a += 1; b += 1" + end) == "b == a"
  expect found(start + "size = g(); a += size; b += size" + end) == "b == a"
  expect found(start + "\n  a += 1\n  if a > 9 and not b: pass\n  b += 1" + end) == "b == a"
  expect found(start + "a += 1; c = b + item; b += 1" + end) == ""
  expect found(start + "a += 1; c = b + None; b += 1" + end) == ""
  expect found(start + "a += 1; c = 1 / b; b += 1" + end) == ""
  expect found(start + "\n  if n: c = 0\n  a += 1; d = c; b += 1" + end) == ""
}

test "except Exception doesn't catch a raise of something that isn't one" {
  handled =
    "a = 0\ntry:\n try: g()\n except KeyboardInterrupt: a = 1; raise\nexcept Exception: pass"
  expect found(handled).starts_with("a == 1 | ")

  halted = "def f():\n a = 0\n try: raise Halt\n except Exception: a = 1\n"
  expect found_in(halted + "class Halt(BaseException): pass") == "a == 0 | a == 1"
}

test "a raise is caught under another name for its class, or by the name of a base" {
  expect found("a = 0\ntry: raise IOError\nexcept IOError: a = 1") == "a == 1"
  expect found("class Torn(ValueError): pass\na = 0\ntry: raise Torn\nexcept ValueError: a = 1")
    == "a == 1"
}

test "a builtin exception isn't caught by a handler for another one" {
  expect found("a = 0\ntry: raise KeyError\nexcept ValueError: a = 2\nexcept KeyError: a = 1")
    == "a == 1"
}

test "making an exception may raise another one" {
  raised = each(
    "OSError(2, 'x')",
    "OSError(*items)",
    "OSError(g())",
    "OSError(code=2)",
    "OSError from n",
    "UnicodeDecodeError",
    "Spoiled",
  )
  handlers = "except (FileNotFoundError, TypeError): a = 1\nexcept: a = 2"
  expect found("a = 0\ntry: raise {raised}\n{handlers}") == ""
}

test "an annotation at the top level may raise" {
  source = "a = 0\ntry:\n a: Count = 1\n a = 0\nexcept NameError: pass"
  expect run(source, ["-e", "a == 0"]) == 1
}

test "an annotation can raise just where Python evaluates it" {
  (annotation, may_raise) =
    each(("Count", true), ("kinds.Count", true), ("g()", true), ("int", false), ("'Count'", false))
  statement = each("b: {annotation} = 1", "b: {annotation}", "(b): {annotation} = 1")
  body = "a = 0\ntry:\n a = 1\n {statement}\n a = 0\nexcept Exception: pass"
  expect run(body, ["-e", "a == 0"]) == if may_raise { 1 } else { 0 }
  expect run("def f():\n " + body.replace("\n", "\n "), ["-e", "a == 0"]) == 0
}

test "sys.exit in a loop goes through the finally block" {
  source = """
    import sys

    def close(pending):
        counted = 0
        try:
            while pending:
                pending -= 1
                if is_forged():
                    sys.exit(1)
                counted += 1
        finally:
            sheets = 2 * counted
        return sheets
    """
  expect run(source) == 0
  expect Stdout.out == """
    close, line 3
      at the raise on line 9
        old(pending) == pending + counted + 1
        2*old(pending) == 2*pending + sheets + 2
      at the return on line 13
        old(pending) == pending + counted
        2*old(pending) == 2*pending + sheets

    """
}
