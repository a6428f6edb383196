// No equation is ever dropped that holds on every path. The entry has none to drop, and narrowing
// keeps each combination that the edge doesn't break.
part of discover

// What a form comes to after some actions. A proof can't build a Form, so this stands in for one.
spec type Measure = plain(Form) | after(Action, Measure)

spec fn Measure.at(self, state: State) -> Int {
  match self {
    :plain(form) => form.at(state)
    :after(action, later) => later.at(action.outcome(state))
  }
}

spec fn is_always_zero(flow: Flow, node: Node, measure: Measure) -> Bool {
  every run: Run {
    if flow.leads_to(node, run) { measure.at(run.state()) == 0 }
  }
}

spec fn misses_nothing(flow: Flow, node: Node, rows: [Form]) -> Bool {
  every measure: Measure {
    every state: State {
      if is_always_zero(flow, node, measure) and are_zero(rows, state) { measure.at(state) == 0 }
    }
  }
}

spec fn is_complete(flow: Flow, found: [Equations?]) -> Bool {
  every node: Node {
    if found.get(node) is some(some(known)) { misses_nothing(flow, node, known.rows) }
  }
}

proof fn nothing_is_missed(flow: Flow, found: [Equations?], node: Node, form: Form) {
  require is_complete(flow, found)
  claim if found.get(node) is some(some(known)) and flow.always_balances(node, form) {
    known.entails(form)
  }

  prove every state: State { Measure.plain(form).at(state) == form.at(state) }
}

proof fn outcome_is_linear(action: Action, state: State, p: Int, a: State, q: Int, b: State) {
  require is_mix(state, p, a, q, b)
  claim is_mix(action.outcome(state), p, action.outcome(a), q, action.outcome(b))

  if action is :assign(_, value) { mixed_total(value.numerator.terms, state, p, a, q, b) }
}

proof fn measure_is_linear(measure: Measure, state: State, p: Int, a: State, q: Int, b: State) {
  require is_mix(state, p, a, q, b)
  claim measure.at(state) == p * measure.at(a) + q * measure.at(b)

  match measure {
    :plain(form) => mixed_total(form.terms, state, p, a, q, b)
    :after(action, later) => {
      outcome_is_linear(action, state, p, a, q, b)
      measure_is_linear(later, action.outcome(state), p, action.outcome(a), q, action.outcome(b))
    }
  }
}

// Any state is the difference of two that a run may start from.
proof fn nothing_holds_on_entry(flow: Flow) {
  claim misses_nothing(flow, entry, [])

  prove every measure: Measure {
    every state: State {
      if is_always_zero(flow, entry, measure) { measure.at(state) == 0 }
    }
  } by {
    other = State { values: [if state.of(unit) == 1 { 2 } else { 1 }] }
    prove flow.leads_to(entry, Run { start: other, moves: [] })
    prove flow.leads_to(entry, Run { start: mixed(1, state, -1, other), moves: [] })
    measure_is_linear(measure, mixed(1, state, -1, other), 1, state, -1, other)
  }
}

proof fn zero_before_edge(flow: Flow, edge: Edge, measure: Measure) {
  require flow.edges.has(edge), is_always_zero(flow, edge.to, measure)
  claim is_always_zero(flow, edge.from, :after(edge.action, measure))
  claim if edge.action is not :assign(_, _) { is_always_zero(flow, edge.from, measure) }

  prove every run: Run {
    if flow.leads_to(edge.from, run) { measure.at(edge.action.outcome(run.state())) == 0 }
  } by {
    edge_can_be_taken(flow, run, edge)
  }

  prove every run: Run {
    if flow.leads_to(edge.from, run) and edge.action is not :assign(_, _) {
      measure.at(run.state()) == 0
    }
  } by {
    run_goes_on(flow, run, edge, run.state())
  }
}

spec fn lists_all(variables: [Variable], form: Form) -> Bool {
  every term in form.terms { variables.has(term.variable) }
}

spec fn lists_related(variables: [Variable], before: Equations, action: Action) -> Bool {
  (every row in before.rows { lists_all(variables, row) })
    and if action is :assign(target, value) {
      variables.has(target) and lists_all(variables, value.numerator)
    } else {
      true
    }
}

// If the related variables are all zero, the earlier equations hold and the action changes nothing.
proof fn zero_without_related(
  flow: Flow,
  edge: Edge,
  before: Equations,
  variables: [Variable],
  measure: Measure,
  state: State,
) {
  require flow.edges.has(edge),
    misses_nothing(flow, edge.from, before.rows),
    lists_related(variables, before, edge.action)
  require is_always_zero(flow, edge.to, measure), every each in variables { state.of(each) == 0 }
  claim measure.at(state) == 0

  prove every row in before.rows { row.at(state) == 0 } by { zero_total(row.terms, state) }

  zero_before_edge(flow, edge, measure)
  if edge.action is :assign(_, value) {
    zero_total(value.numerator.terms, state)
    prove Measure.after(edge.action, measure).at(state) == 0
    measure_is_linear(measure, edge.action.outcome(state), edge.action.scale(), state, 0, state)
  }
}

proof fn others_are_free(
  flow: Flow,
  edge: Edge,
  before: Equations,
  variables: [Variable],
  forms: [Form],
) {
  require flow.edges.has(edge),
    misses_nothing(flow, edge.from, before.rows),
    lists_related(variables, before, edge.action)
  require forms.size == variables.size,
    every i in 0..forms.size {
      every state: State { forms[i].at(state) == state.of(variables[i]) }
    }

  claim misses_nothing(flow, edge.to, forms)

  prove every measure: Measure {
    every state: State {
      if is_always_zero(flow, edge.to, measure) and are_zero(forms, state) {
        measure.at(state) == 0
      }
    }
  } by {
    zero_without_related(flow, edge, before, variables, measure, state)
  }
}

// Wherever the earlier equations hold, the trial's error is what its row comes to after the action.
spec fn is_trial_of(trial: Trial, row: Form, before: Equations, action: Action) -> Bool {
  has_no_pivot(trial.error.terms, before.rows)
    and (every state: State {
      if trial.row.at(state) == 0 { row.at(state) == 0 }
    })
    and every state: State {
      if before.hold_in(state) { trial.is_explained(action.outcome(state), state) }
    }
}

// No candidate tells the state from one that the edge leads to, so no true equation does.
proof fn zero_where_explained(
  flow: Flow,
  edge: Edge,
  before: Equations,
  candidates: [Form],
  trials: [Trial],
  measure: Measure,
  state: State,
  cause: Cause,
) {
  require is_narrowing(flow, edge, before, candidates, trials)
  require is_always_zero(flow, edge.to, measure), cause.explains(trials, state)
  claim measure.at(state) == 0

  solved = solution(before.rows, cause.state)
  solution_satisfies(before.rows, cause.state)
  prove are_zero(before.rows, solved.state) and before.hold_in(solved.state)
  reached = edge.action.outcome(solved.state)
  zero_before_edge(flow, edge, measure)
  prove Measure.after(edge.action, measure).at(solved.state) == 0

  scale = solved.scale * cause.scale
  apart = mixed(scale, state, -1, reached)
  prove every i in 0..candidates.size { candidates[i].at(apart) == 0 } by {
    solution_scales(before.rows, cause.state, trials[i].error)
    multiplied_total(trials[i].row, state, cause.scale)
    mixed_total(trials[i].row.terms, apart, scale, state, -1, reached)
    prove trials[i].row.at(reached) == trials[i].error.at(solved.state)
    prove trials[i].row.at(apart) == 0
  }

  prove measure.at(apart) == 0 and scale != 0
  measure_is_linear(measure, apart, scale, state, -1, reached)
}

spec fn is_narrowing(
  flow: Flow,
  edge: Edge,
  before: Equations,
  candidates: [Form],
  trials: [Trial],
) -> Bool {
  flow.edges.has(edge)
    and misses_nothing(flow, edge.from, before.rows)
    and misses_nothing(flow, edge.to, candidates)
    and trials.size == candidates.size
    and every i in 0..trials.size { is_trial_of(trials[i], candidates[i], before, edge.action) }
}

proof fn narrowing_misses_nothing(
  flow: Flow,
  edge: Edge,
  before: Equations,
  candidates: [Form],
  trials: [Trial],
  kept: Equations,
) {
  require is_narrowing(flow, edge, before, candidates, trials)
  require every state: State {
    if kept.hold_in(state) { errors_explain(trials, state) }
  }

  claim misses_nothing(flow, edge.to, kept.rows)

  prove every measure: Measure {
    every state: State {
      if is_always_zero(flow, edge.to, measure) and are_zero(kept.rows, state) {
        measure.at(state) == 0
      }
    }
  } by {
    prove every cause: Cause {
      if cause.explains(trials, state) { measure.at(state) == 0 }
    } by {
      zero_where_explained(flow, edge, before, candidates, trials, measure, state, cause)
    }
  }
}
