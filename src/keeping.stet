// Whether a routine leaves equations true, if it found them so.
import ./equations { Equations }
import ./expectation { Expectation }
import ./findings { Verdict, refusal }
import ./flow { Run, unit_is_kept }
import ./form { State, unit }
import ./lower { Exit, Lowered, lower }
import ./syntax { Name, Routine }
import ./variables { Variables }

// `start` says just what the equations that are taken to be true on entry do.
pub type Keeping {
  pub readonly lowered: Lowered,
  pub readonly taken: List<Expectation>,
  pub readonly start: Equations,
}
  claim says_just(@start, @taken, @lowered.variables)

spec fn are_true(equations: [Expectation], variables: Variables, state: State) -> Bool {
  every each in equations { each.is_true_in(variables, state) }
}

spec fn says_just(system: Equations, equations: [Expectation], variables: Variables) -> Bool {
  every state: State {
    if state.of(unit) != 0 {
      system.hold_in(state) == are_true(equations, variables, state)
    }
  }
}

// The equations as one system, or none if they contradict each other.
fn system_of(equations: [Expectation], variables: Variables) -> Equations? {
  claim if result is some(system) { says_just(system, equations, variables) }
  claim every state: State {
    if result is none and state.of(unit) != 0 { not are_true(equations, variables, state) }
  }

  var system = Equations.empty()
  for at, each in equations {
    invariant says_just(system, equations[..at], variables)

    gap = each.gap_in(variables) else panic("each of their counters has a variable")
    system = try system.and_zero(gap.numerator)
  }

  system
}

// Whether no values at all satisfy them, whichever routines have their counters.
pub fn are_contradictory(equations: [Expectation]) -> Bool {
  names = Set.of(equations.flat_map(each => copy each.names)).map(text => Name {
    text,
    is_field: false,
    is_input: true,
    is_unset_on_entry: false,
    is_shared: false,
    seems_object: false,
    is_measured: false,
    on_entry: :number,
    after_call: :number,
  })

  system_of(equations, Variables(names)) is none
}

// The equations mustn't contradict each other.
pub fn Keeping.new(routine: Routine, equations: [Expectation]) -> Keeping {
  claim every each in result.taken {
    equations.has(each) and result.lowered.variables.are_inputs(each.names)
  }

  claim if is_constructor(routine) {
    result.taken.is_empty()
  } else {
    every each in equations {
      if result.lowered.variables.are_inputs(each.names) { result.taken.has(each) }
    }
  }

  offered = equations.filter(_ => not is_constructor(routine))
  lowered = lower(routine, offered.map(each => copy each.names))
  taken = offered.filter(each => lowered.variables.are_inputs(each.names))
  start = system_of(taken, lowered.variables) else panic("contradictions were refused")
  Keeping { lowered, taken, start }
}

fn is_constructor(routine: Routine) -> Bool {
  routine.name == "__init__" or routine.name.ends_with(".__init__")
}

// The exit that stands for one which was found without the equations' own fields.
pub fn Keeping.exit_like(self, other: Exit) -> Exit {
  claim @lowered.exits.has(result) and result.line == other.line and result.ending == other.ending

  @lowered.exits.first_where(each => each.line == other.line and each.ending == other.ending)
    else panic("a routine's exits don't depend on its fields")
}

pub fn Keeping.judge(self, exit: Exit, kept: Expectation) -> Verdict {
  claim (result is :lacks_counter)
    == any name in kept.names { @lowered.variables.find_counter(name) is none }

  // It's kept only if every run that starts from what was taken to be true ends with it true.
  claim every run: Run {
    if result is :holds
        and @lowered.flow.leads_to(exit.node, run)
        and are_true(@taken, @lowered.variables, run.start) {
      kept.is_true_in(@lowered.variables, run.state())
    }
  } by {
    unit_is_kept(@lowered.flow, run)
  }

  // Otherwise there's a path from such a start to this exit, and a true reason.
  claim if result is :drifts(gap, _) | :names_object(_, gap, _) {
    kept.gap_in(@lowered.variables) == gap and result.is_justified(@lowered.flow, @start, exit)
  }

  gap = kept.gap_in(@lowered.variables) else return :lacks_counter
  refusal(@lowered, @start, exit, gap) else :holds
}
