// Answers a request, or refuses one that makes no sense or would check nothing. A misspelled
// counter or routine mustn't look like success.
import ./checks { Examined, can_check }
import ./expectation { Expectation }
import ./keeping { are_contradictory }
import ./lower { lower }
import ./report { Report, report }
import ./request { Request }
import ./selection { examine_chosen }
import ./syntax { Script }

pub data BadRequest { message: Text }

// The script has to have been parsed with the request's `kept_names`.
pub fn answer(script: Script, request: Request) -> Report {
  refuse_senseless_keeping(request.kept)
  refuse_unknown_kept_counters(script, request)
  refuse_unknown_routines(script, request.routines)

  examined = examine_chosen(script, request)
  for expectation in request.expectations { refuse_if_unchecked(expectation, examined) }
  if not request.kept.is_empty() { refuse_if_none_kept(examined) }
  report(script.lines, examined)
}

fn refuse_senseless_keeping(equations: [Expectation]) {
  if equations.first_where(each => each.names.any(name => name.starts_with("old("))) is some(kept) {
    fail BadRequest {
      message: "can't keep `{kept.text}`: it has to be true on entry too, so it can't use old",
    }
  }

  if are_contradictory(equations) {
    fail BadRequest { message: "the equations to keep contradict each other" }
  }
}

// Any routine in the file may have the counter, even one that isn't chosen.
fn refuse_unknown_kept_counters(script: Script, request: Request) {
  var nowhere = Set.of(request.kept_names())
  for reading in script.readings {
    for_keeping = reading.for_keeping else continue
    if not for_keeping.routine.names.any(name => nowhere.has(name.text)) { continue }
    variables = lower(for_keeping.routine).variables
    nowhere.retain(name => variables.find_counter(name) is none)
  }

  for kept in request.kept {
    name = kept.names.first_where(each => nowhere.has(each)) else continue
    fail BadRequest { message: "can't keep `{kept.text}`: no routine has a counter named {name}" }
  }
}

fn refuse_unknown_routines(script: Script, names: [Text]) {
  for name in names {
    if not script.readings.any(each => each.routine.name == name) {
      fail BadRequest { message: "there's no routine named {name}" }
    }
  }
}

fn refuse_if_unchecked(expectation: Expectation, examined: [Examined]) {
  var nowhere = copy expectation.names
  for each in examined {
    if can_check(each.expected, expectation) { return }
    missing = expectation.missing_from(each.findings.lowered.variables)
    nowhere.retain(name => missing.has(name))
  }

  reason = match nowhere.first() {
    some(name) => "no routine has a counter named {name}"
    none => "no routine has all of its counters and an exit to check"
  }

  fail BadRequest { message: "can't check `{expectation.text}`: {reason}" }
}

// One that's checked nowhere is allowed, as it may only be there to be taken as true on entry.
fn refuse_if_none_kept(examined: [Examined]) {
  if not examined.any(each => each.kept.any(check => check.can_be_made())) {
    fail BadRequest {
      message: "no equation to keep is checked: no routine assigns one of its counters, and has them all and an exit",
    }
  }
}
