// The text that the command prints.
import ./findings { Findings, examine }
import ./lower { Exit }
import ./notation { equation_text }
import ./syntax { Routine, Script }

pub data NoSuchRoutine { name: Text }

// Reports on the routines that have the name `only`, or on all of them.
pub fn report(script: Script, only: Str?) -> Text {
  var sections = List<Text>()
  for routine in script.routines {
    if only is some(name) and name != routine.name { continue }
    findings = examine(routine)

    // A file's top level is often nothing but imports and definitions.
    if only is none and routine.is_top_level and not findings.does_arithmetic() { continue }
    sections.push(section(routine, findings))
  }

  if not sections.is_empty() { return sections.join("\n") }
  if only is some(name) { fail NoSuchRoutine { name } }
  "no routines\n"
}

fn section(routine: Routine, findings: Findings) -> Text {
  variables = findings.lowered.variables
  var text = "{routine.name}, line {routine.line}\n"
  if findings.exits.is_empty() { text.add("  no exit is reached\n") }
  for reached in findings.exits {
    text.add("  {exit_title(reached.exit)}\n")
    rows = findings.equations_at(reached)
    if rows.is_empty() { text.add("    no equations\n") }
    for row in rows {
      text.add("    {equation_text(row, each => variables.label(each))}\n")
    }
  }

  text
}

fn exit_title(exit: Exit) -> Text {
  match exit.ending {
    :by_return => "at the return on line {exit.line}"
    :at_end => "at the end, after line {exit.line}"
  }
}
