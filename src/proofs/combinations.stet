// Each candidate is a combination of the rows that were kept and the trials that failed. The failed
// trials' errors have different pivots, so some state gives those errors any values that we like.
part of equations

spec fn is_by_pivot(failed: Map<Variable, Trial>) -> Bool {
  every pivot: Variable {
    if failed.get(pivot) is some(trial) {
      not trial.error.is_zero() and trial.error.pivot() == pivot
    }
  }
}

spec fn are_explained(failed: Map<Variable, Trial>, state: State, cause: State) -> Bool {
  every pivot: Variable {
    if failed.get(pivot) is some(trial) { trial.is_explained(state, cause) }
  }
}

spec fn accounts(rows: [Form], failed: Map<Variable, Trial>, state: State, cause: State) -> Bool {
  are_explained(failed, state, cause) and every row in rows { row.at(state) == 0 }
}

spec fn is_covered(trial: Trial, rows: [Form], failed: Map<Variable, Trial>) -> Bool {
  every state: State {
    every cause: State {
      if accounts(rows, failed, state, cause) { trial.is_explained(state, cause) }
    }
  }
}

spec fn covers_more(
  rows: [Form],
  failed: Map<Variable, Trial>,
  old_rows: [Form],
  old_failed: Map<Variable, Trial>,
  added: Trial,
) -> Bool {
  every state: State {
    every cause: State {
      if accounts(rows, failed, state, cause) {
        accounts(old_rows, old_failed, state, cause) and added.is_explained(state, cause)
      }
    }
  }
}

spec fn stands_in(trial: Trial, original: Trial, failed: Map<Variable, Trial>) -> Bool {
  every state: State {
    every cause: State {
      if are_explained(failed, state, cause) and trial.is_explained(state, cause) {
        original.is_explained(state, cause)
      }
    }
  }
}

// Solves for each failed trial's pivot in turn, as far as `limit`.
spec fn cause_below(limit: Int, failed: Map<Variable, Trial>, state: State) -> Cause {
  decreases max(limit, 0)

  pivot = Variable.of(limit - 1) else return Cause { state, scale: 1 }
  cause = cause_below(limit - 1, failed, state)
  trial = failed.get(pivot) else return cause
  lead = weight(trial.error.terms, pivot)
  excess = trial.error.at(cause.state) - cause.scale * trial.row.at(state)
  Cause { state: adjusted(cause.state, lead, pivot, excess), scale: lead * cause.scale }
}

spec fn Cause.fits(self, trial: Trial, state: State) -> Bool {
  trial.error.at(@state) == @scale * trial.row.at(state)
}

proof fn cause_fits(limit: Int, failed: Map<Variable, Trial>, state: State, pivot: Variable) {
  require is_by_pivot(failed), 0 <= limit <= (1 << 56) + 1
  decreases limit
  claim cause_below(limit, failed, state).scale != 0
  claim if pivot < limit and failed.get(pivot) is some(trial) {
    cause_below(limit, failed, state).fits(trial, state)
  }

  if Variable.of(limit - 1) is some(highest) {
    cause_fits(limit - 1, failed, state, pivot)
    if failed.get(highest) is some(solved) {
      lead = weight(solved.error.terms, highest)
      prove lead != 0
      cause = cause_below(limit - 1, failed, state)
      excess = solved.error.at(cause.state) - cause.scale * solved.row.at(state)
      if pivot < limit and failed.get(pivot) is some(trial) {
        last_is_highest(trial.error.terms)
        weight_is_coefficient(trial.error.terms, highest)
        adjusted_total(trial.error.terms, cause.state, lead, highest, excess)
      }
    }
  }
}

proof fn failures_have_a_cause(
  candidates: [Trial],
  rows: [Form],
  failed: Map<Variable, Trial>,
  state: State,
) {
  require is_by_pivot(failed), every row in rows { row.at(state) == 0 }
  require every candidate in candidates { is_covered(candidate, rows, failed) }
  claim errors_explain(candidates, state)

  limit = (1 << 56) + 1
  cause = cause_below(limit, failed, state)
  scaled = state.times(cause.scale)
  cause_fits(limit, failed, state, unit)
  prove every row in rows { row.at(scaled) == 0 } by { multiplied_total(row, state, cause.scale) }
  prove every pivot: Variable {
    if failed.get(pivot) is some(trial) { trial.is_explained(scaled, cause.state) }
  } by {
    cause_fits(limit, failed, state, pivot)
  }
}
