// Wraps a few lines of Python in a function, and reads the report on it.
import ../answer { answer }
import ../expectation { Expectation }
import ../request { Request }
import ../syntax { Python }

// A compound statement, such as a def or a class. Its body is indented by one space.
pub fn block(header: Str, body: Str) -> Text { "{header}:\n " + body.replace("\n", "\n ") + "\n" }

// The function f, whose body starts on line 2.
pub fn function(parameters: Str, body: Str) -> Text { block("def f({parameters})", body) }

// What the command would print with these options.
pub fn report_on(
  source: Str,
  routines: List<Text> = [],
  expected: List<Text> = [],
  kept: List<Text> = [],
  skips_raises: Bool = false,
) -> Text {
  request = Request {
    routines,
    expectations: expected.map(text => Expectation.parse(text)),
    kept: kept.map(text => Expectation.parse(text)),
    skips_raises,
  }

  answer(Python.parse_script(source, request.kept_names()), request).text
}

// A report's lines below its exits: the equations, the verdicts and the drifts.
pub fn below_exits(printed: Str) -> List<Text> {
  printed.lines().filter_map(line => "{try line.strip_prefix("    ")}")
}

// For each of a report's verdicts, "holds" or "kept", or else what its drift ends as.
pub fn verdicts_in(printed: Str) -> List<Text> {
  below_exits(printed).filter_map(line => {
    if line.starts_with("holds: ") { return "holds" }
    if line.starts_with("kept: ") { return "kept" }
    "{try line.strip_prefix("  on this path, ")}"
  })
}

// The equations at each exit of a routine, with a bar between one exit and the next.
pub fn found_in(source: Str, routine: Str = "f") -> Text {
  report_on(source, [routine])
    .split_text("\n  at the ")[1..]
    .map(exit => below_exits(exit).filter(line => line != "no equations").join(", "))
    .join(" | ")
}

// The same, for the body of a function in which a and b are locals.
pub fn found(body: Str) -> Text { found_in(function("n, items", body)) }

// The same, where a and b are parameters, and so may hold fields. The file may have more after it.
pub fn found_for_holders(body: Str, elsewhere: Str = "") -> Text {
  found_in(function("a, b, n", body) + elsewhere)
}
