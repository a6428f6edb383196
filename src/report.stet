// The text that the command prints.
import ./expectation { Expectation }
import ./explain { explain, explain_object }
import ./findings { Findings, ReachedExit, examine }
import ./lower { Exit }
import ./notation { equation_text }
import ./syntax { Routine, Script }

// With no routines named, it's about all of them.
pub data Request {
  routines: List<Text>,
  expectations: List<Expectation>,
  skips_raises: Bool = false,
}

pub data Report { text: Text, is_all_established: Bool }

pub data BadRequest { message: Text }

type Writer {
  source: [Text],
  text: Text = "",
  check_count: Int = 0,
  failed_count: Int = 0,
  skipped_count: Int = 0,
}

pub fn report(script: Script, request: Request) -> Report {
  examined = examine_chosen(script, request)
  for expectation in request.expectations { refuse_if_unchecked(expectation, examined) }

  var writer = Writer { source: script.lines }
  for (routine, findings) in examined { writer.section(routine, findings, request.expectations) }
  if examined.is_empty() { writer.line(0, "no routines") }
  writer.summary()
  Report { text: writer.text, is_all_established: writer.failed_count == 0 }
}

fn examine_chosen(script: Script, request: Request) -> List<(Routine, Findings)> {
  names = request.routines
  for name in names {
    if not script.routines.any(routine => routine.name == name) {
      fail BadRequest { message: "there's no routine named {name}" }
    }
  }

  var examined = List<(Routine, Findings)>()
  for routine in script.routines {
    if not names.is_empty() and not names.has(routine.name) { continue }
    var findings = examine(routine)
    if request.skips_raises { findings.skip_raises() }
    examined.push((routine, findings))
  }

  // A file's top level is often nothing but imports, definitions and calls.
  if names.is_empty() and functions_check_all(examined, request.expectations) {
    examined.retain(((routine, findings)) => not routine.is_top_level or findings.does_arithmetic())
  }

  examined
}

fn functions_check_all(examined: [(Routine, Findings)], expectations: [Expectation]) -> Bool {
  expectations.all(expectation => {
    examined.any(
      ((routine, findings)) => not routine.is_top_level and can_check(findings, expectation)
    )
  })
}

fn can_check(findings: Findings, expectation: Expectation) -> Bool {
  expectation.missing_from(findings.lowered.variables).is_empty() and not findings.exits.is_empty()
}

// A misspelled counter mustn't look like success.
fn refuse_if_unchecked(expectation: Expectation, examined: [(Routine, Findings)]) {
  var nowhere = copy expectation.names
  for (_, findings) in examined {
    if can_check(findings, expectation) { return }
    missing = expectation.missing_from(findings.lowered.variables)
    nowhere.retain(name => missing.has(name))
  }

  reason = match nowhere.first() {
    some(name) => "no routine has a counter named {name}"
    none => "no routine has all of its counters and an exit to check"
  }

  fail BadRequest { message: "can't check `{expectation.text}`: {reason}" }
}

fn Writer.line(edit self, depth: Size, text: Str) { @text.add("{"  ".repeat(depth)}{text}\n") }

fn Writer.section(edit self, routine: Routine, findings: Findings, expectations: [Expectation]) {
  if not @text.is_empty() { @line(0, "") }
  @line(0, "{routine.name}, line {routine.line}")
  for expectation in expectations {
    // A routine with none of the counters has nothing to do with the equation.
    missing = expectation.missing_from(findings.lowered.variables)
    if 0 < missing.size < expectation.names.size {
      @skipped_count += 1
      @line(1, "not checked, as it has no counter {missing[0]}: {expectation.text}")
    }
  }

  if findings.exits.is_empty() { @line(1, "no exit is reached") }
  for reached in findings.exits {
    @equations(findings, reached)
    for expectation in expectations { @verdict(findings, reached, expectation) }
  }
}

fn Writer.equations(edit self, findings: Findings, reached: ReachedExit) {
  proved require findings.exits.has(reached)

  @line(1, exit_title(reached.exit))
  rows = findings.equations_at(reached)
  if rows.is_empty() { @line(2, "no equations") }
  for row in rows { @line(2, equation_text(row, findings.lowered.variables)) }
}

fn exit_title(exit: Exit) -> Text {
  match exit.ending {
    :by_return => "at the return on line {exit.line}"
    :by_raise => "at the raise on line {exit.line}"
    :at_end => "at the end, after line {exit.line}"
  }
}

fn Writer.verdict(edit self, findings: Findings, reached: ReachedExit, expectation: Expectation) {
  proved require findings.exits.has(reached)

  variables = findings.lowered.variables
  match findings.judge(reached, expectation) {
    :lacks_counter => return
    :holds => @line(2, "holds: {expectation.text}")
    :drifts(gap, path) => @refusal(expectation, explain(path, gap, variables, @source))
    :names_object(object, gap, path) =>
      @refusal(expectation, explain_object(path, gap, variables.label(object), @source))
  }

  @check_count += 1
}

fn Writer.refusal(edit self, expectation: Expectation, explanation: [Text]) {
  @failed_count += 1
  @line(2, "NOT ESTABLISHED: {expectation.text}")
  for line in explanation { @line(3, line) }
}

fn Writer.summary(edit self) {
  if @check_count == 0 { return }
  checks = @check_count.with_noun("check", "checks")
  @line(0, "")
  skipped = if @skipped_count == 0 { "" } else { ", and {@skipped_count} more couldn't be made" }
  if @failed_count == 0 {
    @line(0, "{@check_count.with_commas()} of {checks} passed{skipped}")
  } else {
    @line(0, "{@failed_count.with_commas()} of {checks} failed{skipped}")
  }
}
