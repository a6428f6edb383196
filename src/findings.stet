// What holds at each exit of a routine.
import ./discover { discover }
import ./drift { find_drift, is_drift, never_drifts }
import ./equations { Equations, are_zero, follows_from }
import ./expectation { Expectation }
import ./flow { Edge, Flow, Run }
import ./form { Form, State, Variable, unit }
import ./linear { Linear }
import ./lower { Exit, Lowered, lower }
import ./syntax { Routine }

pub data ReachedExit { exit: Exit, equations: Equations }

// Its equations are true on every path to it, and any other that is follows from them.
spec fn ReachedExit.is_exact(self, flow: Flow) -> Bool {
  (every run: Run {
    if flow.has_run(run) and run.node() == @exit.node { @equations.hold_in(run.state()) }
  })
    and every form: Form {
      if flow.always_balances(@exit.node, form) { @equations.entails(form) }
    }
}

pub type Findings { pub readonly lowered: Lowered, pub readonly exits: List<ReachedExit> }
  claim every reached in @exits { reached.is_exact(@lowered.flow) }

pub fn examine(routine: Routine) -> Findings {
  // No exit that a path reaches is left out.
  claim every exit in result.lowered.exits {
    every run: Run {
      if result.lowered.flow.has_run(run) and run.node() == exit.node {
        result.exits.any(reached => reached.exit == exit)
      }
    }
  }

  lowered = lower(routine)
  found = discover(lowered.flow)
  exits = lowered.exits.filter_map(exit => ReachedExit { exit, equations: try found[exit.node] })
  Findings { lowered, exits }
}

pub fn Findings.skip_raises(edit self) {
  claim @exits == (old @exits).filter(each => each.exit.ending is :by_return | :at_end)

  @exits.retain(each => each.exit.ending is not :by_raise)
}

// The exit's equations between the routine's own names, which are the ones to print.
pub fn Findings.equations_at(self, reached: ReachedExit) -> List<Form> {
  proved require @exits.has(reached)

  // Each is true on every path, and has nothing in it but the routine's names.
  claim every row in result {
    @lowered.flow.always_balances(reached.exit.node, row)
      and row.is_below(@lowered.variables.first_temporary())
  }

  // Any equation between those names follows from them just if it's true on every path.
  claim every form: Form {
    if form.is_below(@lowered.variables.first_temporary()) {
      follows_from(result, form) == @lowered.flow.always_balances(reached.exit.node, form)
    }
  }

  reached.equations.rows_below(@lowered.variables.first_temporary())
}

pub type Verdict =
  | lacks_counter
  | holds
  | drifts(gap: Linear, path: List<Edge>)
  // Its sides would be equal as numbers, but the path gives this counter a list or the like.
  | names_object(object: Variable, gap: Linear, path: List<Edge>)

pub fn Findings.judge(self, reached: ReachedExit, expected: Expectation) -> Verdict {
  proved require @exits.has(reached)
  claim (result is :lacks_counter)
    == any name in expected.names { @lowered.variables.find_counter(name) is none }

  // It's accepted just if its sides are equal for all values that satisfy the printed equations.
  claim if result is not :lacks_counter {
    (result is :holds) == every state: State {
      if state.of(unit) != 0 and are_zero(@equations_at(reached), state) {
        expected.is_true_in(@lowered.variables, state)
      }
    }
  }

  // Nobody is told that an equation holds when some path breaks it.
  claim every run: Run {
    if result is :holds and @lowered.flow.leads_to(reached.exit.node, run) {
      expected.is_true_in(@lowered.variables, run.state())
    }
  }

  // A refusal comes with a path to this exit, and a true reason.
  claim if result is :drifts(gap, _) | :names_object(_, gap, _) {
    expected.gap_in(@lowered.variables) == gap
      and result.is_justified(@lowered.flow, Equations.empty(), reached.exit)
  }

  gap = expected.gap_in(@lowered.variables) else return :lacks_counter
  if reached.equations.implies(gap.numerator) { return :holds }
  refusal(@lowered, Equations.empty(), reached.exit, gap) else no_drift_found()
}

// The path leads from the entry to the exit. Either the sides can differ on it, or else the
// equation names a possible object, and no path makes them differ as numbers.
pub spec fn Verdict.is_justified(self, flow: Flow, start: Equations, exit: Exit) -> Bool {
  match self {
    :lacks_counter | :holds => false
    :drifts(gap, path) => {
      end = if object_in(gap, exit) is none { exit.node } else { exit.arrival }
      flow.has_path(path, end) and is_drift(flow, start, end, gap.numerator, path)
    }
    :names_object(object, gap, path) => flow.has_path(path, exit.arrival)
      and gap.numerator.mentions(object)
      and exit.objects.has(object)
      and never_drifts(flow, start, exit.arrival, gap.numerator)
  }
}

fn object_in(gap: Linear, exit: Exit) -> Variable? {
  exit.objects.first_where(each => gap.numerator.mentions(each))
}

// Why the gap may not be zero at the exit, or none if it always is.
pub fn refusal(lowered: Lowered, start: Equations, exit: Exit, gap: Linear) -> Verdict? {
  claim if result is none { never_drifts(lowered.flow, start, exit.node, gap.numerator) }
  claim if result is some(verdict) {
    verdict.is_justified(lowered.flow, start, exit)
      and verdict is :drifts(shown, _) | :names_object(_, shown, _)
      and shown == gap
  }

  object = object_in(gap, exit)
    else return :drifts(gap, try find_drift(lowered.flow, start, exit.node, gap.numerator))

  // Up to the arrival, an object is followed as if it were a number.
  if find_drift(lowered.flow, start, exit.arrival, gap.numerator) is some(path) {
    return :drifts(gap, path)
  }

  path = lowered.sorts.path_to_object(lowered.flow, exit.arrival, object)
    else panic("an object at an exit was given on some path to it")
  :names_object(object, gap, path)
}

// Each caller has to prove that it never gets here.
fn no_drift_found() -> never {
  proved require false

  panic("an equation that doesn't follow fails on some path")
}

// Saving a length doesn't count, unless that leads to an equation.
pub fn Findings.does_arithmetic(self) -> Bool {
  variables = @lowered.variables
  @lowered.flow.edges.any(
    edge => edge.action is :assign(_, value) and not variables.is_just_lengths(value)
  ) or @exits.any(each => not each.equations.rows_below(variables.first_temporary()).is_empty())
}
