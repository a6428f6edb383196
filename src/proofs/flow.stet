part of flow

proof fn substitution_looks_ahead(form: Form, variable: Variable, value: Linear, needed: Form) {
  require every state: State {
    needed.at(state)
      == value.denominator.value() * form.at(state) + weight(form.terms, variable) * (
        value.numerator.at(state) - value.denominator.value() * state.of(variable)
      )
  }

  claim every before: State {
    every after: State {
      if Action.assign(variable, value).allows(before, after) and needed.at(before) == 0 {
        form.at(after) == 0
      }
    }
  } by {
    change_one(form.terms, before, after, variable)
  }
}

// What the values have to be multiplied by, to stay whole through the action.
pub spec fn Action.scale(self) -> Int {
  if self is :assign(_, value) { value.denominator.value() } else { 1 }
}

// One state that the action may lead to, in which an unknown value is what `anything` held.
pub spec fn Action.outcome(self, state: State) -> State {
  match self {
    :skip => state.times(1)
    :forget(variable) => adjusted(state, 1, variable, state.of(variable) - state.of(anything))
    :assign(variable, value) =>
      adjusted(state, @scale(), variable, @scale() * state.of(variable) - value.numerator.at(state))
  }
}

proof fn outcome_total(action: Action, form: Form, state: State) {
  claim form.at(action.outcome(state))
    == action.scale() * form.at(state) + match action {
      :skip => 0
      :forget(variable) => weight(form.terms, variable) * (state.of(anything) - state.of(variable))
      :assign(variable, value) => weight(form.terms, variable)
        * (value.numerator.at(state) - action.scale() * state.of(variable))
    }

  match action {
    :skip => multiplied_total(form, state, 1)
    :forget(variable) =>
      adjusted_total(form.terms, state, 1, variable, state.of(variable) - state.of(anything))
    :assign(variable, value) => {
      amount = action.scale() * state.of(variable) - value.numerator.at(state)
      adjusted_total(form.terms, state, action.scale(), variable, amount)
    }
  }
}

pub spec fn Run.then(self, edge: Edge, after: State) -> Run {
  Run { start: @start, moves: @moves + [Move { edge, after }] }
}

pub proof fn run_goes_on(flow: Flow, run: Run, edge: Edge, after: State) {
  require flow.has_run(run),
    flow.edges.has(edge),
    edge.from == run.node(),
    edge.action.allows(run.state(), after)
  claim flow.has_run(run.then(edge, after))
  claim run.then(edge, after).node() == edge.to and run.then(edge, after).state() == after
  claim run.then(edge, after).path() == run.path() + [edge]
}

// The same run, with its fractions written over another denominator.
pub spec fn Run.times(self, scale: Int) -> Run {
  decreases @moves.size
  claim result.start == @start.times(scale)

  move = @moves.last() else return Run { start: @start.times(scale), moves: [] }
  Run { start: @start, moves: @moves[..@moves.size - 1] }.times(scale)
    .then(move.edge, move.after.times(scale))
}

proof fn action_scales(action: Action, before: State, after: State, scale: Int) {
  require action.allows(before, after)
  claim action.allows(before.times(scale), after.times(scale))

  if action is :assign(_, value) { multiplied_total(value.numerator, before, scale) }
}

proof fn run_scales(flow: Flow, run: Run, scale: Int) {
  require flow.has_run(run)
  decreases run.moves.size
  claim flow.has_run(run.times(scale)) and run.times(scale).path() == run.path()
  claim run.times(scale).node() == run.node()
    and run.times(scale).state() == run.state().times(scale)

  if run.moves.last() is some(move) {
    earlier = Run { start: run.start, moves: run.moves[..run.moves.size - 1] }
    run_scales(flow, earlier, scale)
    action_scales(move.edge.action, earlier.state(), move.after, scale)
  }
}

pub spec fn Run.along(self, edge: Edge) -> Run {
  @times(edge.action.scale()).then(edge, edge.action.outcome(@state()))
}

proof fn outcome_is_allowed(action: Action, state: State) {
  claim action.allows(state.times(action.scale()), action.outcome(state))
  claim if action.target() != unit and state.of(unit) != 0 { action.outcome(state).of(unit) != 0 }

  if action is :assign(_, value) { multiplied_total(value.numerator, state, action.scale()) }
}

// A run can take any edge from where it is.
pub proof fn edge_can_be_taken(flow: Flow, run: Run, edge: Edge) {
  require flow.leads_to(edge.from, run), flow.edges.has(edge)
  claim flow.leads_to(edge.to, run.along(edge)) and run.along(edge).path() == run.path() + [edge]
  claim run.along(edge).state() == edge.action.outcome(run.state())

  run_scales(flow, run, edge.action.scale())
  outcome_is_allowed(edge.action, run.state())
}

pub proof fn unit_is_kept(flow: Flow, run: Run) {
  decreases run.moves.size
  claim if flow.has_run(run) { run.start.of(unit) == run.state().of(unit) }

  if run.moves.size > 0 {
    unit_is_kept(flow, Run { start: run.start, moves: run.moves[..run.moves.size - 1] })
  }
}
