// What holds at each exit of a routine.
import ./discover { discover }
import ./equations { Equations }
import ./flow { Run }
import ./form { Form }
import ./lower { Exit, Lowered, lower }
import ./syntax { Routine }

pub data ReachedExit { exit: Exit, equations: Equations }

pub data Findings { lowered: Lowered, exits: List<ReachedExit> }

pub fn examine(routine: Routine) -> Findings {
  claim every reached in result.exits {
    every run: Run {
      if result.lowered.flow.has_run(run) and run.node() == reached.exit.node {
        reached.equations.hold_in(run.state())
      }
    }
  }

  // No exit that a path reaches is left out.
  claim every exit in result.lowered.exits {
    every run: Run {
      if result.lowered.flow.has_run(run) and run.node() == exit.node {
        result.exits.any(reached => reached.exit == exit)
      }
    }
  }

  lowered = lower(routine)
  found = discover(lowered.flow)
  exits = lowered.exits.filter_map(exit => ReachedExit { exit, equations: try found[exit.node] })
  Findings { lowered, exits }
}

// The exit's equations between the routine's own names.
pub fn Findings.equations_at(self, reached: ReachedExit) -> List<Form> {
  reached.equations.rows.filter(row => row.pivot() < @lowered.variables.first_temporary())
}

pub fn Findings.does_arithmetic(self) -> Bool {
  @lowered.flow.edges.any(edge => edge.action is :assign(_, _))
}
