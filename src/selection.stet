// Which routines the report is about.
import ./checks { Examined, can_check }
import ./request { Request }
import ./syntax { Script }

pub fn examine_chosen(script: Script, request: Request) -> List<Examined> {
  if not request.routines.is_empty() {
    return script.readings.filter_map(each => {
      if request.routines.has(each.routine.name) { Examined(each, request) } else { none }
    })
  }

  var examined = script.readings.map(each => Examined(each, request))
  match listing_of(top_level: examined[0], functions: examined[1..], request: request) {
    :in_full => {}
    :only_for_keeping => examined[0].expected = []
    :left_out => _ = examined.remove(0)
  }

  examined
}

// A top level that's only listed for --keep gets no verdicts of --expect, since those have to be
// the same without it.
type Listing = in_full | only_for_keeping | left_out

// A file's top level is often nothing but imports, definitions and calls, so it needs a reason to
// be listed.
fn listing_of(top_level: Examined, functions: [Examined], request: Request) -> Listing {
  require top_level.is_top_level

  if top_level.findings.does_arithmetic() or not check_all_expected(functions, request) {
    :in_full
  } else if top_level.kept.any(each => each.is_owed) or is_only_keeper(top_level, functions) {
    :only_for_keeping
  } else {
    :left_out
  }
}

fn check_all_expected(functions: [Examined], request: Request) -> Bool {
  request.expectations.all(equation => functions.any(each => can_check(each.expected, equation)))
}

// Whether there's an equation to keep that only the top level can check.
fn is_only_keeper(top_level: Examined, functions: [Examined]) -> Bool {
  top_level.kept.any(check => {
    check.can_be_made() and not functions.any(each => can_check(each.kept, check.equation))
  })
}
