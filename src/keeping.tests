import ./report { Request, report }
import ./syntax { Python }

// The report on a method with this body, in a class whose counters are a, b and c.
fn report_on(body: Str, kept: [Str], method: Str = "f") -> List<Text> {
  source = "class C:\n def {method}(self, n, totals):\n  "
    + body.replace("\n", "\n  ")
    + "\n def clear(self): self.a = self.b = self.c = 0\nfrom collections import Counter"
  equations = kept.map(text => Expectation.parse(text))
  request = Request {
    routines: ["C.{method}"],
    expectations: [],
    kept: equations,
    with_kept_fields: Python.parse_script_with(
      source,
      equations.flat_map(each => copy each.names),
    ).routines,
  }

  report(Python.parse_script(source), request).text.lines().map(line => "{line.trim()}")
}

// For each verdict, "kept" or else what its drift ends as.
fn verdicts(body: Str, kept: [Str], method: Str = "f") -> List<Text> {
  report_on(body, kept, method).filter_map(line => {
    if line.starts_with("kept: ") { return "kept" }
    "{try line.strip_prefix("on this path, ")}"
  })
}

const balance = "self.a == self.b + self.c"

test "a drift's amount leaves out what was taken to be true" {
  expect verdicts("self.b = 0", [balance]) == ["left - right ends as old(self.b)"]
  expect verdicts("self.a = 2 * self.a + 1; self.b *= 2; self.c *= 2", [balance])
    == ["the left side ends 1 more than the right"]
}

test "every equation whose counters have values is taken to be true" {
  body = "self.a += self.c"
  expect verdicts(body, ["self.a == self.b"]) == ["left - right ends as self.c"]
  expect verdicts(body, ["self.a == self.b", "self.c == 0"]) == ["kept"]
  expect verdicts("self.a += n", ["self.a == self.b", "2 * n == 1"])
    == ["the left side ends 1/2 more than the right"]
  expect verdicts("self.a += n; m = 0", ["self.a == self.b", "n == m", "m == 0"])[0]
    == "left - right ends as n"
}

test "none is in __init__, or if a counter has no value on entry" {
  expect verdicts("self.a += 1; self.b += 1", [balance]) == ["kept"]
  expect verdicts("self.a = self.b = 0", [balance], "__init__") == ["left - right ends as -self.c"]
  expect verdicts("if n: m = self.a", ["m == self.a"]) == ["no value is given to m"]
}

test "a field that's never mentioned is followed like any other, but isn't printed" {
  expect verdicts("self.a += 1; self.b += 1; self.clear()", ["self.a == self.c"])
    == ["left - right ends as -<self.c from line 3> + <self.a from line 3>"]
  expect verdicts("self.a += 1; self.b += 1; n.c = 5", [balance])
    == ["left - right ends as old(self.a) - old(self.b) - <self.c from line 3>"]

  lines = report_on(`totals = Counter(); totals["a"] += 0`, [`totals["b"] == totals["c"]`])
  expect lines[2..4] == [`totals["a"] == 0`, `kept: totals["b"] == totals["c"]`]
}

test "a counter that's taken to have a value can't make += raise" {
  body = "try: check(n); self.a += 1; self.b += 1\nexcept Exception: self.a += 1; self.c += 1"
  expect verdicts(body, [balance]) == ["kept"]
  expect verdicts(body.replace("self.b += 1", "self.b += 1 + n - n"), [balance])
    == ["the left side ends 1 more than the right"]
}

test "an equation isn't kept if it names a possible list" {
  expect verdicts("self.a = 0; self.a = []; self.b = self.a", ["self.a == self.b"])
    == ["self.a may be a list, a string or the like"]
}

test "an assignment to a computed key assigns each of that holder's keys" {
  assignment = each(
    "totals[n] += 1",
    "totals[n.kind] = 0",
    "totals[n]: int = 1",
    "m, totals[f'\{n}'] = 1, 2",
    "for totals[n] in g(): pass",
    "del totals[n]",
  )
  expect verdicts(assignment, [`totals["a"] == 0`, `totals["b"] == 0`]) == [
    `left - right ends as <totals["a"] from line 3>`,
    `left - right ends as <totals["b"] from line 3>`,
  ]
}

test "an annotation makes no difference to what an assignment does" {
  target = each("m", "self.a", "n.a", "n.inner.a", "totals['a']", "totals[n]", "n[g(self)]")
  value = each("1", "n", "g(self, totals)")
  kept = [balance, `totals["a"] == 0`]
  start = "self.b += 0; totals['a'] += 0\n"
  expect verdicts("{start}{target}: int = {value}", kept)
    == verdicts("{start}{target} = {value}", kept)
}

test "a routine that only makes a key unknown in another way isn't checked" {
  other = each("n[g()] += 1", "totals = g()", "g(totals)", "m = totals[n]", "totals[n]: int")
  expect verdicts("self.a += 0; {other}", [balance, `totals["a"] == 0`]) == ["kept"]
  expect verdicts("self.a += 0; totals[n] += 1", [balance, "totals.a == 0"]) == ["kept"]
}

test "a length that's read twice in a with is still one value" {
  expect verdicts("with totals: self.a += len(n); self.b += len(n)", [balance]) == ["kept"]
}
