// A remainder that isn't zero has a counterexample. Choose values that make it nonzero, and then
// solve each row in turn for its pivot, which neither the remainder nor an earlier row mentions.
part of equations

spec fn is_echelon(rows: [Form]) -> Bool {
  (every row in rows { not row.terms.is_empty() and row.pivot() != unit })
    and every i in 1..rows.size { rows[i - 1].pivot() < rows[i].pivot() }
}

pub spec fn has_no_pivot(terms: [Term], rows: [Form]) -> Bool {
  every row in rows {
    every term in terms { not row.terms.is_empty() and term.variable != row.pivot() }
  }
}

proof fn pivots_ascend(rows: [Form]) {
  require is_echelon(rows)
  claim every j in 0..rows.size {
    every i in 0..j { rows[i].pivot() < rows[j].pivot() }
  }

  if rows.size > 0 { pivots_ascend(rows[..rows.size - 1]) }
}

spec fn solved_for(row: Form, state: State) -> State {
  require not row.terms.is_empty()

  adjusted(state, weight(row.terms, row.pivot()), row.pivot(), row.at(state))
}

proof fn solving_satisfies(row: Form, state: State) {
  require not row.terms.is_empty(), row.pivot() != unit, state.of(unit) != 0
  claim row.at(solved_for(row, state)) == 0 and solved_for(row, state).of(unit) != 0

  weight_is_coefficient(row.terms, row.pivot())
  adjusted_total(row.terms, state, weight(row.terms, row.pivot()), row.pivot(), row.at(state))
}

proof fn solving_spares(other: Form, row: Form, state: State) {
  require not row.terms.is_empty(), every term in other.terms { term.variable != row.pivot() }
  claim (other.at(solved_for(row, state)) == 0) == (other.at(state) == 0)

  weight_is_coefficient(row.terms, row.pivot())
  weight_is_coefficient(other.terms, row.pivot())
  adjusted_total(other.terms, state, weight(row.terms, row.pivot()), row.pivot(), row.at(state))
}

spec fn breaks(state: State, rows: [Form], form: Form) -> Bool {
  state.of(unit) != 0 and form.at(state) != 0 and every row in rows { row.at(state) == 0 }
}

proof fn solving_last_breaks(rows: [Form], form: Form, state: State) {
  require is_echelon(rows), rows.size > 0, breaks(state, rows[..rows.size - 1], form)
  require every term in form.terms { term.variable != rows[rows.size - 1].pivot() }
  claim breaks(solved_for(rows[rows.size - 1], state), rows, form)

  row = rows[rows.size - 1]
  pivots_ascend(rows)
  solving_satisfies(row, state)
  solving_spares(form, row, state)
  prove every each in rows[..rows.size - 1] { each.at(solved_for(row, state)) == 0 } by {
    // An earlier row stays solved, since all its variables are below this pivot.
    last_is_highest(each.terms)
    solving_spares(each, row, state)
  }
}

pub spec fn counterexample(rows: [Form], form: Form) -> State {
  require is_echelon(rows), not form.terms.is_empty()

  if rows.last() is some(row) {
    return solved_for(row, counterexample(rows[..rows.size - 1], form))
  }

  zeros = State { values: [1] }
  if form.at(zeros) != 0 { zeros } else { adjusted(zeros, 1, form.pivot(), -1) }
}

pub proof fn counterexample_breaks(rows: [Form], form: Form) {
  require is_echelon(rows), not form.terms.is_empty(), has_no_pivot(form.terms, rows)
  claim breaks(counterexample(rows, form), rows, form)

  if rows.last() is some(row) {
    earlier = rows[..rows.size - 1]
    counterexample_breaks(earlier, form)
    solving_last_breaks(rows, form, counterexample(earlier, form))
  } else {
    weight_is_coefficient(form.terms, form.pivot())
    adjusted_total(form.terms, State { values: [1] }, 1, form.pivot(), -1)
  }
}

proof fn remainder_decides(known: Equations, form: Form, remainder: Remainder) {
  require remainder.scale.value() != 0, has_no_pivot(remainder.form.terms, known.rows)
  require every state: State {
    if known.hold_in(state) {
      remainder.form.at(state) == remainder.scale.value() * form.at(state)
    }
  }

  claim remainder.form.terms.is_empty() == known.entails(form)

  if not remainder.form.terms.is_empty() { counterexample_breaks(known.rows, remainder.form) }
}

// Solves each row in turn for its pivot. That only scales a form which mentions no pivot.
pub spec fn solution(rows: [Form], start: State) -> Cause {
  require is_echelon(rows)

  row = rows.last() else return Cause { state: start, scale: 1 }
  earlier = solution(rows[..rows.size - 1], start)
  Cause {
    state: solved_for(row, earlier.state),
    scale: weight(row.terms, row.pivot()) * earlier.scale,
  }
}

pub proof fn solution_satisfies(rows: [Form], start: State) {
  require is_echelon(rows)
  claim solution(rows, start).scale != 0
  claim every row in rows { row.at(solution(rows, start).state) == 0 }

  if rows.last() is some(row) {
    earlier = rows[..rows.size - 1]
    state = solution(earlier, start).state
    solution_satisfies(earlier, start)
    pivots_ascend(rows)
    weight_is_coefficient(row.terms, row.pivot())
    adjusted_total(row.terms, state, weight(row.terms, row.pivot()), row.pivot(), row.at(state))
    prove every each in earlier { each.at(solved_for(row, state)) == 0 } by {
      last_is_highest(each.terms)
      solving_spares(each, row, state)
    }
  }
}

pub proof fn solution_scales(rows: [Form], start: State, form: Form) {
  require is_echelon(rows), has_no_pivot(form.terms, rows)
  claim form.at(solution(rows, start).state) == solution(rows, start).scale * form.at(start)

  if rows.last() is some(row) {
    state = solution(rows[..rows.size - 1], start).state
    solution_scales(rows[..rows.size - 1], start, form)
    weight_is_coefficient(form.terms, row.pivot())
    adjusted_total(form.terms, state, weight(row.terms, row.pivot()), row.pivot(), row.at(state))
  }
}

// Solves each row whose pivot isn't below the limit, which only scales the variables that are.
spec fn solved_above(limit: Variable, rows: [Form], state: State) -> State {
  require is_echelon(rows)

  row = rows.last() else return state
  if row.pivot() < limit {
    state
  } else {
    solved_for(row, solved_above(limit, rows[..rows.size - 1], state))
  }
}

proof fn solved_above_breaks(limit: Variable, rows: [Form], form: Form, state: State) {
  require is_echelon(rows), form.is_below(limit), state.of(unit) != 0, form.at(state) != 0
  require every row in rows {
    if row.pivot() < limit { row.at(state) == 0 }
  }

  claim breaks(solved_above(limit, rows, state), rows, form)

  pivots_ascend(rows)
  if rows.last() is some(row) and row.pivot() >= limit {
    earlier = rows[..rows.size - 1]
    solved_above_breaks(limit, earlier, form, state)
    solving_last_breaks(rows, form, solved_above(limit, earlier, state))
  }
}

proof fn low_rows_decide(rows: [Form], low: [Form], limit: Variable, form: Form) {
  require is_echelon(rows), form.is_below(limit), every row in low { rows.has(row) }
  require every row in rows {
    if row.pivot() < limit { low.has(row) }
  }

  claim follows_from(low, form) == follows_from(rows, form)

  prove every state: State {
    if breaks(state, low, form) { not follows_from(rows, form) }
  } by {
    solved_above_breaks(limit, rows, form, state)
  }
}
