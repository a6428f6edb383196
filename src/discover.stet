// Finds every linear equation that holds at each node of a flow, on all paths to it. This is Karr's
// analysis: a node starts with all that its first edge allows, and loses what another edge breaks.
part proofs/completeness, proofs/discover

import ./equations {
  Cause, Equations, Trial, are_zero, combinations_without_error, errors_explain, has_no_pivot,
  solution, solution_satisfies, solution_scales,
}
import ./flow { Action, Edge, Flow, Node, Run, edge_can_be_taken, entry, run_goes_on }
import ./form {
  Form, State, Variable, is_mix, mixed, mixed_total, multiplied_total, unit, zero_total,
}

// Returns the equations at each node, or none for a node that no path reaches.
pub fn discover(flow: Flow) -> List<Equations?> {
  // Wherever a path leads, with any inputs and any unknown values, the equations there are true.
  claim every run: Run {
    if flow.has_run(run) {
      result.get(run.node()) is some(some(known)) and known.hold_in(run.state())
    }
  } by {
    holds_on_run(flow, result, run)
  }

  // No equation is missed: one that's true on every path to a node follows from those found there.
  claim every node: Node {
    every form: Form {
      if result.get(node) is some(some(known)) and flow.always_balances(node, form) {
        known.entails(form)
      }
    }
  } by {
    nothing_is_missed(flow, result, node, form)
  }

  // A variable that may hold anything is in no equation.
  claim every edge in flow.edges {
    if edge.action is :forget(variable) and result[edge.from] is not none {
      result[edge.to] is some(known) and known.rows.all(row => not row.mentions(variable))
    }
  }

  var found = List<Equations?>.filled(flow.node_count, none)
  found[entry] = Equations.empty()
  proof nothing_holds_on_entry(flow)

  // Each change reaches a new node or leaves one with fewer equations, so this ends.
  loop {
    // Nothing has been dropped that holds on every path.
    invariant is_complete(flow, found)

    var is_finished = true
    for at, edge in flow.edges {
      invariant if is_finished {
        every done in flow.edges[..at] { is_sound(found, done) and is_settled(found, done) }
      }

      if not is_settled(found, edge) {
        found[edge.to] = narrowed(proof_only(flow), found, edge)
        is_finished = false
      }
    }

    if is_finished { return found }
  }
}

// Whether all the equations at the edge's end follow from those at its start.
fn is_settled(found: [Equations?], edge: Edge) -> Bool {
  claim if result { is_sound(found, edge) }

  before = found[edge.from] else return true
  after = found[edge.to] else return false
  after.rows.all(row => establishes(before, edge.action, row))
}

fn establishes(before: Equations, action: Action, row: Form) -> Bool {
  claim if result { carries(before, action, row) }

  if action is :forget(variable) {
    not row.mentions(variable) and before.implies(row)
  } else {
    before.implies(action.needs(row))
  }
}

// What still holds at the edge's end, now that it's known to be reached by this edge.
fn narrowed(flow: ProofOnly<Flow>, found: [Equations?], edge: Edge) -> Equations {
  proved require flow.edges.has(edge) and is_complete(flow, found)
  claim misses_nothing(flow, edge.to, result.rows)

  before = found[edge.from] else panic("an edge from an unreached node is settled")
  candidates = match found[edge.to] {
    some(after) => after.rows
    none => first_candidates(flow, before, edge)
  }

  trials = candidates.map(row => trial_of(row, before, edge.action))
  spec tried = trials
  kept = combinations_without_error(trials)
  proof narrowing_misses_nothing(flow, edge, before, candidates, tried, kept)
  kept
}

fn trial_of(row: Form, before: Equations, action: Action) -> Trial {
  claim is_trial_of(result, row, before, action)

  error = before.remainder(action.needs(row))
  Trial { row: row.times(error.scale), error: error.form }
}

fn first_candidates(flow: ProofOnly<Flow>, before: Equations, edge: Edge) -> List<Form> {
  proved require flow.edges.has(edge) and misses_nothing(flow, edge.from, before.rows)
  claim misses_nothing(flow, edge.to, result)

  variables = related_variables(before, edge.action)
  forms = variables.map(variable => Form.of(variable))
  proof others_are_free(flow, edge, before, variables, forms)
  forms
}

// The only variables that an equation after the action can mention, in order.
fn related_variables(before: Equations, action: Action) -> List<Variable> {
  claim lists_related(result, before, action)

  var variables: List<Variable> = [unit]
  for at, row in before.rows {
    invariant variables.has(unit) and every done in before.rows[..at] { lists_all(variables, done) }

    variables.append(row.variables())
  }

  if action is :assign(variable, value) {
    variables.push(variable)
    variables.append(value.numerator.variables())
  }

  spec unsorted = variables
  variables.sort()
  variables.dedup()
  prove every each in unsorted { variables.has(each) }
  variables
}
