// The text that the command prints.
import ./checks { Check, Examined }
import ./equations { Equations }
import ./expectation { Expectation }
import ./explain { explain, explain_object }
import ./findings { Findings, ReachedExit, Verdict }
import ./lower { Exit }
import ./notation { equation_text }
import ./variables { Variables }

pub data Report { text: Text, is_all_established: Bool }

type Writer {
  source: [Text],
  first_line: Int = 1,  // That of the routine whose section is being written.
  text: Text = "",
  check_count: Int = 0,
  failed_count: Int = 0,
  skipped_count: Int = 0,
}

table Promise | met: Str | broken: Str {
  expected    | "holds"  | "NOT ESTABLISHED"
  kept        | "kept"   | "NOT KEPT"
}

pub fn report(source: [Text], examined: [Examined]) -> Report {
  var writer = Writer { source }
  for each in examined { writer.section(each) }
  if examined.is_empty() { writer.line(0, "no routines") }
  writer.summary()
  Report { text: writer.text, is_all_established: writer.failed_count == 0 }
}

fn Writer.line(edit self, depth: Size, text: Str) { @text.add("{"  ".repeat(depth)}{text}\n") }

fn Writer.section(edit self, examined: Examined) {
  findings = examined.findings
  @first_line = examined.line
  if not @text.is_empty() { @line(0, "") }
  @line(0, "{examined.name}, line {examined.line}")
  for check in examined.expected { @mention_obstacle(check) }
  for check in examined.kept { @mention_obstacle(check) }
  if findings.exits.is_empty() { @line(1, "no exit is reached") }
  for reached in findings.exits {
    @equations(findings, reached)
    for check in examined.expected {
      verdict = findings.judge(reached, check.equation)
      @verdict(:expected, check.equation, verdict, findings.lowered.variables, Equations.empty())
    }

    keeping = examined.keeping else continue
    for check in examined.kept {
      verdict = keeping.judge(keeping.exit_like(reached.exit), check.equation)
      @verdict(:kept, check.equation, verdict, keeping.lowered.variables, keeping.start)
    }
  }
}

fn Writer.mention_obstacle(edit self, check: Check) {
  obstacle = check.obstacle_to_mention() else return
  reason = match obstacle {
    :lacks_some(name) | :lacks_all(name) => "it has no counter {name}"
    :no_exit => "no exit is reached"
  }

  @skipped_count += 1
  @line(1, "not checked, as {reason}: {check.equation.text}")
}

fn Writer.equations(edit self, findings: Findings, reached: ReachedExit) {
  proved require findings.exits.has(reached)

  @line(1, exit_title(reached.exit))
  rows = findings.equations_at(reached)
  if rows.is_empty() { @line(2, "no equations") }
  for row in rows { @line(2, equation_text(row, findings.lowered.variables)) }
}

fn exit_title(exit: Exit) -> Text {
  match exit.ending {
    :by_return => "at the return on line {exit.line}"
    :by_raise => "at the raise on line {exit.line}"
    :at_end => "at the end, after line {exit.line}"
  }
}

fn Writer.verdict(
  edit self,
  promise: Promise,
  expectation: Expectation,
  verdict: Verdict,
  variables: Variables,
  start: Equations,
) {
  match verdict {
    :lacks_counter => return
    :holds => @line(2, "{promise.met}: {expectation.text}")
    :drifts(gap, path) =>
      @refusal(promise, expectation, explain(start, path, gap, variables, @source, @first_line))
    :names_object(object, gap, path) =>
      @refusal(promise, expectation, explain_object(path, gap, variables.label(object), @source))
  }

  @check_count += 1
}

fn Writer.refusal(edit self, promise: Promise, expectation: Expectation, explanation: [Text]) {
  @failed_count += 1
  @line(2, "{promise.broken}: {expectation.text}")
  for line in explanation { @line(3, line) }
}

fn Writer.summary(edit self) {
  if @check_count == 0 { return }
  checks = @check_count.with_noun("check", "checks")
  @line(0, "")
  skipped = if @skipped_count == 0 { "" } else { ", and {@skipped_count} more couldn't be made" }
  if @failed_count == 0 {
    @line(0, "{@check_count.with_commas()} of {checks} passed{skipped}")
  } else {
    @line(0, "{@failed_count.with_commas()} of {checks} failed{skipped}")
  }
}
