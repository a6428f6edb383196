// A system of linear equations that all hold together, and what follows from it.
part proofs/combinations, proofs/equations

import big { Integer }
import ./form {
  Form, State, Term, Variable, adjusted, adjusted_total, combine, multiplied_total, last_is_highest,
  total, unit, weight, weight_is_coefficient, whole,
}
import ./linear { Linear }

// Each row is a form that comes to zero. They're in echelon form, so each gives its pivot in terms
// of lower variables, and they can't contradict each other.
pub type Equations { pub readonly rows: List<Form> }
  where every row in rows { not row.terms.is_empty() and row.pivot() != unit },
    every i in 1..rows.size { rows[i - 1].pivot() < rows[i].pivot() }

pub spec fn are_zero(rows: [Form], state: State) -> Bool {
  every row in rows { row.at(state) == 0 }
}

pub spec fn Equations.hold_in(self, state: State) -> Bool { are_zero(@rows, state) }

pub spec fn follows_from(rows: [Form], form: Form) -> Bool {
  every state: State {
    if state.of(unit) != 0 and are_zero(rows, state) { form.at(state) == 0 }
  }
}

pub spec fn Equations.entails(self, form: Form) -> Bool { follows_from(@rows, form) }

pub fn Equations.empty() -> Equations { Equations { rows: [] } }

// What's left of `scale` times a form, once the equations have been taken out of it.
pub data Remainder { form: Form, scale: Integer }

fn Equations.row_for(self, pivot: Variable) -> read Form? {
  claim if result is some(found) { @rows.has(found) and found.pivot() == pivot }
  claim if result is none {
    every each in @rows { each.pivot() != pivot }
  } by {
    pivots_ascend(@rows)
  }

  row = try @rows.get(@rows.partition_point(each => each.pivot() < pivot))
  if row.pivot() == pivot { row } else { none }
}

pub fn Equations.remainder(self, form: Form) -> Remainder {
  claim result.scale.value() != 0
  claim has_no_pivot(result.form.terms, @rows)
  claim every state: State {
    if @hold_in(state) {
      result.form.at(state) == result.scale.value() * form.at(state)
    }
  }

  var left = copy form, scale = whole(1)
  while left.terms.last_where(each => @row_for(each.variable) is not none) is some(term) {
    invariant scale.value() != 0
    invariant every state: State {
      if @hold_in(state) { left.at(state) == scale.value() * form.at(state) }
    }

    row = @row_for(term.variable) else panic("the term was chosen for having a row")
    lead = row.coefficient(term.variable)
    left = combine(lead, left, term.coefficient.neg(), row)
    scale = scale.mul(lead)
  }

  Remainder { form: left, scale }
}

// Whether `form` comes to zero wherever these equations hold.
pub fn Equations.implies(self, form: Form) -> Bool {
  // The claim is about what the form comes to, so it can't matter how an equation was arranged.
  claim result == @entails(form) by { remainder_decides(self, form, @remainder(form)) }
  claim if result {
    every state: State {
      if @hold_in(state) { form.at(state) == 0 }
    }
  }

  @remainder(form).form.is_zero()
}

// These equations and one more, or none if it contradicts them.
pub fn Equations.and_zero(self, form: Form) -> Equations? {
  claim every state: State {
    if state.of(unit) != 0 {
      (result is some(more) and more.hold_in(state)) == (@hold_in(state) and form.at(state) == 0)
    }
  }

  row = @remainder(form).form
  if row.is_zero() { return self }
  if row.is_constant() { return none }

  var rows = copy @rows
  rows.insert(rows.partition_point(each => each.pivot() < row.pivot()), row)
  Equations { rows }
}

// The same amount wherever these equations hold, in terms of the variables that they leave free.
pub fn Equations.simplify(self, amount: Linear) -> Linear {
  claim every state: State {
    if @hold_in(state) {
      result.comes_to(state, amount.numerator.at(state), amount.denominator.value())
    }
  }

  rest = @remainder(amount.numerator)
  Linear(rest.form, rest.scale.mul(amount.denominator))
}

// The rows that are only about variables below the limit. They say all that's known of those.
pub fn Equations.rows_below(self, limit: Variable) -> List<Form> {
  claim every row in result { @rows.has(row) and row.is_below(limit) }
  claim every form: Form {
    if form.is_below(limit) { follows_from(result, form) == @entails(form) }
  } by {
    low_rows_decide(@rows, result, limit, form)
  }

  @rows.filter(row => row.pivot() < limit)
}

// An equation, and how far it is from holding. The two are always scaled and added together.
pub data Trial { row: Form, error: Form }

// The row is as far from zero in one state as the error is in another.
pub spec fn Trial.is_explained(self, state: State, cause: State) -> Bool {
  @row.at(state) == @error.at(cause)
}

// Values for the variables in some errors. They're multiplied by `scale`, so that they're whole.
pub spec data Cause { state: State, scale: Int }

pub spec fn Cause.explains(self, trials: [Trial], state: State) -> Bool {
  @scale != 0 and every trial in trials { trial.is_explained(state.times(@scale), @state) }
}

pub spec fn errors_explain(trials: [Trial], state: State) -> Bool {
  any cause: Cause { cause.explains(trials, state) }
}

// Returns all the combinations of the candidates' rows that have no error. The rows have to be in
// echelon form. If none mentions another's pivot, no row of the result does, so the same equations
// are always written the same way.
pub fn combinations_without_error(take candidates: List<Trial>) -> Equations {
  // None is missed: where the result holds, the errors explain all that the candidates come to.
  claim every state: State {
    if result.hold_in(state) { errors_explain(old candidates, state) }
  }

  var rows = List<Form>(), failed = Map<Variable, Trial>()
  for at, candidate in take candidates {
    invariant is_by_pivot(failed)
      and every done in (old candidates)[..at] { is_covered(done, rows, failed) }

    spec earlier = (rows, failed)
    trial = candidate.reduced(failed)
    spec added = trial
    if trial.error.is_zero() {
      rows.push(trial.row.in_lowest_terms())
    } else {
      failed[trial.error.pivot()] = trial
    }

    prove covers_more(rows, failed, earlier.0, earlier.1, added)
  }

  prove every state: State {
    if every row in rows { row.at(state) == 0 } { errors_explain(old candidates, state) }
  } by {
    failures_have_a_cause(old candidates, rows, failed, state)
  }

  Equations { rows }
}

// Cancels as much of the error as the failed trials can.
fn Trial.reduced(take self, failed: Map<Variable, Trial>) -> Trial {
  proved require is_by_pivot(failed)
  claim result.error.is_zero() or not failed.has(result.error.pivot())
  claim stands_in(result, old self, failed)

  var trial = self
  while not trial.error.is_zero() and failed.get(trial.error.pivot()) is some(earlier) {
    trial = trial.cancel_pivot(earlier)
  }

  trial
}

fn Trial.cancel_pivot(self, other: Trial) -> Trial {
  proved require not @error.is_zero()
    and not other.error.is_zero()
    and @error.pivot() == other.error.pivot()
  claim every state: State {
    every cause: State {
      if result.is_explained(state, cause) and other.is_explained(state, cause) {
        @is_explained(state, cause)
      }
    }
  }

  proof weight_is_coefficient(other.error.terms, other.error.pivot())
  own_times = other.error.coefficient(@error.pivot())
  prove own_times.value() != 0
  other_times = @error.coefficient(@error.pivot()).neg()
  row = combine(own_times, @row, other_times, other.row)
  error = combine(own_times, @error, other_times, other.error)

  // Without this, the coefficients would double in length with each cancellation.
  factor = row.common_factor(error.common_factor())
  Trial { row: row.divided_by(factor), error: error.divided_by(factor) }
}
