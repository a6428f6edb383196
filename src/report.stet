// The text that the command prints.
import ./equations { Equations }
import ./expectation { Expectation }
import ./explain { explain, explain_object }
import ./findings { Findings, ReachedExit, Verdict, examine }
import ./keeping { Keeping, are_contradictory, assigns_counter_of }
import ./lower { Exit, lower }
import ./notation { equation_text }
import ./syntax { Routine, Script }
import ./variables { Variables }

// With no routines named, it's about all of them.
pub data Request {
  routines: List<Text>,
  expectations: List<Expectation>,
  skips_raises: Bool = false,
  kept: List<Expectation> = [],
  // If there are equations to keep, these are the script's routines again, with those equations'
  // fields.
  with_kept_fields: List<Routine> = [],
}

pub data Report { text: Text, is_all_established: Bool }

pub data BadRequest { message: Text }

type Writer {
  source: [Text],
  first_line: Int = 1,  // That of the routine whose section is being written.
  text: Text = "",
  check_count: Int = 0,
  failed_count: Int = 0,
  skipped_count: Int = 0,
}

// `kept` has the equations to keep whose counters or fields the routine assigns. If there are any,
// it has a `keeping`.
data Examined {
  routine: Routine,
  findings: Findings,
  expectations: List<Expectation>,
  kept: List<Expectation> = [],
  assigned_fields: List<Text> = [],
  keeping: Keeping? = none,
}

table Promise | met: Str | broken: Str {
  expected    | "holds"  | "NOT ESTABLISHED"
  kept        | "kept"   | "NOT KEPT"
}

pub fn report(script: Script, request: Request) -> Report {
  refuse_if_meaningless(request)
  examined = examine_chosen(script, request)
  for expectation in request.expectations { refuse_if_unchecked(expectation, examined) }
  if not request.kept.is_empty()
      and not examined.any(each => each.kept.any(kept => each.checks_keeping(kept))) {
    fail BadRequest {
      message: "no equation to keep is checked: no routine assigns one of its counters, and has them all and an exit",
    }
  }

  var writer = Writer { source: script.lines }
  for each in examined { writer.section(each) }
  if examined.is_empty() { writer.line(0, "no routines") }
  writer.summary()
  Report { text: writer.text, is_all_established: writer.failed_count == 0 }
}

// Refuses equations to keep that could make no sense in any routine.
fn refuse_if_meaningless(request: Request) {
  if request.kept.first_where(each => each.names.any(name => name.starts_with("old(")))
      is some(kept) {
    fail BadRequest {
      message: "can't keep `{kept.text}`: it has to be true on entry too, so it can't use old",
    }
  }

  if are_contradictory(request.kept) {
    fail BadRequest { message: "the equations to keep contradict each other" }
  }

  var nowhere = Set.of(request.kept.flat_map(each => copy each.names))
  for routine in request.with_kept_fields {
    if not routine.names.any(name => nowhere.has(name.text)) { continue }
    variables = lower(routine).variables
    nowhere.retain(name => variables.find_counter(name) is none)
  }

  for kept in request.kept {
    name = kept.names.first_where(each => nowhere.has(each)) else continue
    fail BadRequest { message: "can't keep `{kept.text}`: no routine has a counter named {name}" }
  }
}

fn examine_chosen(script: Script, request: Request) -> List<Examined> {
  names = request.routines
  for name in names {
    if not script.routines.any(routine => routine.name == name) {
      fail BadRequest { message: "there's no routine named {name}" }
    }
  }

  var examined = List<Examined>()
  for position, routine in script.routines {
    if not names.is_empty() and not names.has(routine.name) { continue }
    var each = Examined { routine, findings: examine(routine), expectations: request.expectations }
    if request.skips_raises { each.findings.skip_raises() }
    if not request.kept.is_empty() {
      each.prepare_to_keep(request.with_kept_fields[position], request.kept)
    }

    examined.push(each)
  }

  // A file's top level is often nothing but imports, definitions and calls.
  if names.is_empty() and functions_check_all(examined, request.expectations) {
    top = examined.find_where(each => each.routine.is_top_level)
      else panic("a file has a top level")
    if examined[top].findings.does_arithmetic() { return examined }
    if not examined[top].assigned_fields.is_empty()
        or examined[top].kept.any(kept => is_only_kept_at_top_level(examined, kept)) {
      examined[top].expectations = []  // Without --keep, they wouldn't be checked there.
    } else {
      _ = examined.remove(top)
    }
  }

  examined
}

fn Examined.prepare_to_keep(edit self, with_fields: Routine, equations: [Expectation]) {
  @assigned_fields = with_fields.assigned_fields
  @kept = equations.filter(each => @assigns_field_of(each) or assigns_counter_of(with_fields, each))
  if not @kept.is_empty() { @keeping = Keeping(with_fields, equations) }
}

fn Examined.assigns_field_of(self, kept: Expectation) -> Bool {
  @assigned_fields.any(field => kept.names.has(field))
}

fn Examined.checks_keeping(self, kept: Expectation) -> Bool {
  @keeping is some(keeping)
    and @kept.any(each => each.text == kept.text)
    and kept.missing_from(keeping.lowered.variables).is_empty()
    and not @findings.exits.is_empty()
}

fn is_only_kept_at_top_level(examined: [Examined], kept: Expectation) -> Bool {
  examined.all(each => each.checks_keeping(kept) == each.routine.is_top_level)
}

fn functions_check_all(examined: [Examined], expectations: [Expectation]) -> Bool {
  expectations.all(expectation => {
    examined.any(each => not each.routine.is_top_level and can_check(each.findings, expectation))
  })
}

fn can_check(findings: Findings, expectation: Expectation) -> Bool {
  expectation.missing_from(findings.lowered.variables).is_empty() and not findings.exits.is_empty()
}

// A misspelled counter mustn't look like success.
fn refuse_if_unchecked(expectation: Expectation, examined: [Examined]) {
  var nowhere = copy expectation.names
  for each in examined {
    if can_check(each.findings, expectation) { return }
    missing = expectation.missing_from(each.findings.lowered.variables)
    nowhere.retain(name => missing.has(name))
  }

  reason = match nowhere.first() {
    some(name) => "no routine has a counter named {name}"
    none => "no routine has all of its counters and an exit to check"
  }

  fail BadRequest { message: "can't check `{expectation.text}`: {reason}" }
}

fn Writer.line(edit self, depth: Size, text: Str) { @text.add("{"  ".repeat(depth)}{text}\n") }

fn Writer.section(edit self, examined: Examined) {
  findings = examined.findings
  @first_line = examined.routine.line
  if not @text.is_empty() { @line(0, "") }
  @line(0, "{examined.routine.name}, line {examined.routine.line}")
  for expectation in examined.expectations {
    @skip_if_lacking(expectation, findings.lowered.variables)
  }

  if examined.keeping is some(keeping) {
    for kept in examined.kept {
      if examined.assigns_field_of(kept) {
        @skip_unless_checkable(kept, keeping.lowered.variables, findings)
      } else {
        @skip_if_lacking(kept, keeping.lowered.variables)
      }
    }
  }

  if findings.exits.is_empty() { @line(1, "no exit is reached") }
  for reached in findings.exits {
    @equations(findings, reached)
    for expectation in examined.expectations {
      verdict = findings.judge(reached, expectation)
      @verdict(:expected, expectation, verdict, findings.lowered.variables, Equations.empty())
    }

    keeping = examined.keeping else continue
    for kept in examined.kept {
      verdict = keeping.judge(keeping.exit_like(reached.exit), kept)
      @verdict(:kept, kept, verdict, keeping.lowered.variables, keeping.start)
    }
  }
}

fn Writer.skip_if_lacking(edit self, expectation: Expectation, variables: Variables) {
  // A routine with none of the counters has nothing to do with the equation.
  missing = expectation.missing_from(variables)
  if 0 < missing.size < expectation.names.size {
    @skip(expectation, "it has no counter {missing[0]}")
  }
}

fn Writer.skip_unless_checkable(
  edit self,
  kept: Expectation,
  variables: Variables,
  findings: Findings,
) {
  if kept.missing_from(variables).first() is some(name) {
    @skip(kept, "it has no counter {name}")
  } else if findings.exits.is_empty() {
    @skip(kept, "no exit is reached")
  }
}

fn Writer.skip(edit self, expectation: Expectation, reason: Str) {
  @skipped_count += 1
  @line(1, "not checked, as {reason}: {expectation.text}")
}

fn Writer.equations(edit self, findings: Findings, reached: ReachedExit) {
  proved require findings.exits.has(reached)

  @line(1, exit_title(reached.exit))
  rows = findings.equations_at(reached)
  if rows.is_empty() { @line(2, "no equations") }
  for row in rows { @line(2, equation_text(row, findings.lowered.variables)) }
}

fn exit_title(exit: Exit) -> Text {
  match exit.ending {
    :by_return => "at the return on line {exit.line}"
    :by_raise => "at the raise on line {exit.line}"
    :at_end => "at the end, after line {exit.line}"
  }
}

fn Writer.verdict(
  edit self,
  promise: Promise,
  expectation: Expectation,
  verdict: Verdict,
  variables: Variables,
  start: Equations,
) {
  match verdict {
    :lacks_counter => return
    :holds => @line(2, "{promise.met}: {expectation.text}")
    :drifts(gap, path) =>
      @refusal(promise, expectation, explain(start, path, gap, variables, @source, @first_line))
    :names_object(object, gap, path) =>
      @refusal(promise, expectation, explain_object(path, gap, variables.label(object), @source))
  }

  @check_count += 1
}

fn Writer.refusal(edit self, promise: Promise, expectation: Expectation, explanation: [Text]) {
  @failed_count += 1
  @line(2, "{promise.broken}: {expectation.text}")
  for line in explanation { @line(3, line) }
}

fn Writer.summary(edit self) {
  if @check_count == 0 { return }
  checks = @check_count.with_noun("check", "checks")
  @line(0, "")
  skipped = if @skipped_count == 0 { "" } else { ", and {@skipped_count} more couldn't be made" }
  if @failed_count == 0 {
    @line(0, "{@check_count.with_commas()} of {checks} passed{skipped}")
  } else {
    @line(0, "{@failed_count.with_commas()} of {checks} failed{skipped}")
  }
}
