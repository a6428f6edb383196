import ./form { whole }

fn parse(source: [u8]) -> Script { Python.parse_script(source, []) }

fn top_level(source: Str) -> List<Kind> {
  parse(source).readings[0].routine.body.map(statement => statement.kind)
}

fn number(numerator: Int, denominator: Int) -> Expression {
  :number(Number { numerator: whole(numerator), denominator: whole(denominator) })
}

test "+= is an assignment, and a decimal is an exact fraction" {
  sum: Expression =
    :arithmetic(:variable("x"), [Operation { operator: :add, operand: number(1, 10) }])
  origin: Origin = :sum([:variable("x"), :known(:number)])
  expect top_level("x += 0.1") == [:assign([:variable("x", origin)], sum)]
}

test "a := that may be skipped gives its name an unknown value" {
  origin: Origin = :either([:variable("x"), :known(:number)])
  expect top_level("a and (x := 1)") == [:assign([], :opaque([:bind("x", :unknown, origin)]))]
}

test "functions, methods and nested functions are routines" {
  source = """
    class Center:
        def tally(self, received):
            def inner(): hidden = 1
            counted = received - SPOILED
    """
  routines = parse(source).readings.map(each => each.routine)
  expect routines.map(routine => routine.name) == ["<script>", "Center.tally", "Center.tally.inner"]
  expect routines[1].names.map(name => name.text)
    == ["self", "received", "inner", "counted", "SPOILED"]
  expect routines[1].names.map(name => name.is_input) == [true, true, false, false, true]
}

test "a file's own encoding and line endings are respected" {
  source = concat(["# coding: latin-1\r\nre", [0xe7], "us = 1\r\n"])
  expect parse(source).lines == ["# coding: latin-1", "reçus = 1"]
}

test "what Python wouldn't run is refused" {
  expect parse("x = 1\nx +") fails Unreadable { line: 2, message: "invalid syntax" }
  expect parse("break") fails Unreadable { line: 1, message: "'break' outside loop" }
  expect parse(concat(["x = 1\n\n\ny = '", [0xff], "'"])) fails Unreadable { .. }
  expect parse(concat(["x = 1", [0]])) fails Unreadable { .. }
  expect parse("x = " + "-".repeat(100_000) + "1") fails Unreadable { .. }
}

fn nested_ifs(depth: Size) -> Text {
  var source = ""
  for level in 0..depth { source.add("{" ".repeat(level)}if n:\n") }
  source + " ".repeat(depth) + "a = 1"
}

test "what's nested too deeply to pass to Stet is refused" {
  expect parse(nested_ifs(80)) succeeds
  expect parse(nested_ifs(97)) fails Unreadable { message: "it's nested too deeply", .. }

  for depth in 115..135 {
    sum = "(1 + ".repeat(depth) + "n" + ")".repeat(depth)
    _ = parse("a = {sum}") catch e { expect e.message == "it's nested too deeply" }
    _ = Python.parse_equation("a == {sum}") catch e { expect e.message == "it's nested too deeply" }
  }
}

test "a long sum isn't deep" {
  expect parse("a = n" + " + n".repeat(1500)) succeeds
  expect Python.parse_equation("a == n" + " + old(n)".repeat(1500)) succeeds
}
