// Finds every linear equation that holds at each node of a flow, on all paths to it. This is Karr's
// analysis: a node starts with all that its first edge allows, and loses what another edge breaks.
part proofs/discover

import ./equations { Equations, combinations_without_error }
import ./flow { Action, Edge, Flow, Run, entry }
import ./form { Form, State, Variable, unit }

// Returns the equations at each node, or none for a node that no path reaches.
pub fn discover(flow: Flow) -> List<Equations?> {
  // Wherever a path leads, with any inputs and any unknown values, the equations there are true.
  claim every run: Run {
    if flow.has_run(run) {
      result.get(run.node()) is some(some(known)) and known.hold_in(run.state())
    }
  } by {
    holds_on_run(flow, result, run)
  }

  // A variable that may hold anything is in no equation.
  claim every edge in flow.edges {
    if edge.action is :forget(variable) and result[edge.from] is not none {
      result[edge.to] is some(known) and known.rows.all(row => not row.mentions(variable))
    }
  }

  var found = List<Equations?>.filled(flow.node_count, none)
  found[entry] = Equations.empty()

  // Each change reaches a new node or leaves one with fewer equations, so this ends.
  loop {
    var is_finished = true
    for at, edge in flow.edges {
      invariant if is_finished {
        every done in flow.edges[..at] { is_sound(found, done) and is_settled(found, done) }
      }

      if not is_settled(found, edge) {
        found[edge.to] = narrowed(found, edge)
        is_finished = false
      }
    }

    if is_finished { return found }
  }
}

// Whether all the equations at the edge's end follow from those at its start.
fn is_settled(found: [Equations?], edge: Edge) -> Bool {
  claim if result { is_sound(found, edge) }

  before = found[edge.from] else return true
  after = found[edge.to] else return false
  after.rows.all(row => establishes(before, edge.action, row))
}

fn establishes(before: Equations, action: Action, row: Form) -> Bool {
  claim if result { carries(before, action, row) }

  if action is :forget(variable) {
    not row.mentions(variable) and before.implies(row)
  } else {
    before.implies(action.needs(row))
  }
}

// What still holds at the edge's end, now that it's known to be reached by this edge.
fn narrowed(found: [Equations?], edge: Edge) -> Equations {
  before = found[edge.from] else panic("an edge from an unreached node is settled")
  candidates = match found[edge.to] {
    some(after) => after.rows
    none => related_variables(before, edge.action).map(variable => Form.of(variable))
  }

  combinations_without_error(candidates, row => before.remainder(edge.action.needs(row)))
}

// The only variables that an equation after the action can mention, in order.
fn related_variables(before: Equations, action: Action) -> List<Variable> {
  var variables: List<Variable> = [unit]
  for row in before.rows { variables.append(row.variables()) }
  if action is :assign(variable, value) {
    variables.push(variable)
    variables.append(value.numerator.variables())
  }

  variables.sort()
  variables.dedup()
  variables
}
