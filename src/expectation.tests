import ./findings { examine }

const source = """
  def tally(ballots, spare):
      received = counted = rejected = pages = 0
      for ballot in ballots:
          received += 1
          pages += 2
          spare -= 1
          if ballot: counted += 1
          else: rejected += 1
  """

fn is_accepted(text: Str) -> Bool {
  findings = examine(Python.parse_script(source, []).readings[1].routine)
  gap = Expectation.parse(text).gap_in(findings.lowered.variables)
    else panic("it has those counters")
  findings.exits[0].equations.implies(gap.numerator)
}

test "an equation is accepted however it's arranged" {
  expect is_accepted(
    each(
      "received == counted + rejected",
      "rejected + counted = received",
      " 0==received-(counted+rejected) ",
      "-counted == rejected - received",
      "received / 3 == (counted + rejected) * (1/3)",
      "0.1 * received + 5 == counted / 10 + 5 + rejected * 0.1",
      "pages - received == counted + rejected",
      "old(spare) - spare + received == pages",
      "counted + counted == 2 * counted",
      "1 == 1",
    )
  )
}

test "one that doesn't follow isn't" {
  expect not is_accepted(
    each(
      "received == counted",
      "received == counted + rejected + 1e-300",
      "received == counted + rejected + 1e-400",
      "received == counted + 1.00000000000000000001 * rejected",
      "received / 3 == (counted + rejected) * 0.3333333333333333",
      "old(spare) == spare",
      "1 == 2",
    )
  )
}

test "only a linear equation is read" {
  text = each(
    "",
    "a",
    "a <= b",
    "a != b",
    "a == b == c",
    "a ==",
    "a * b == 1",
    "a / 0 == 1",
    "a == 1e999",
    "a == 1e-1001",
    "a.b.c == 1",
    "a[b] == 1",
    "a[0] == 1",
    "old(a).b == 1",
    "f(a) == 1",
    "(a := 1) == 1",
  )
  expect Expectation.parse(text) fails Unreadable { .. }
}

// Each term goes on either side, and the whole is a multiple of each of two known equations.
test "any combination of the discovered equations is accepted" (p: i8, q: i8, is_left: [Bool; 4]) {
  terms = [
    ("received", Int(p) + 2 * Int(q)),
    ("counted", -Int(p)),
    ("rejected", -Int(p)),
    ("pages", -Int(q)),
  ]
  var left = "0", right = "0"
  for i, (name, times) in terms {
    if is_left[i] {
      left.add(" + {times} * {name} / 7")
    } else {
      right.add(" - {name} / 7 * {times}")
    }
  }

  expect is_accepted("{left} == {right}")
  expect not is_accepted("{left} == {right} + counted")
}
