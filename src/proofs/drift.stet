// A lead at the entry gives a run that breaks the gap. If there's none once every lead has been
// followed, then by induction each run keeps all the leads at zero, and the gap is one of them.
part of drift

// If `earlier` isn't zero, the action can leave `later` other than zero.
spec fn can_break(earlier: Form, action: Action, later: Form) -> Bool {
  (action is :forget(variable) and later.mentions(variable))
    or every state: State { earlier.at(state) == later.at(action.outcome(state)) }
}

// If `earlier` is zero, the action has to leave `later` at zero.
spec fn guards(earlier: Form, action: Action, later: Form) -> Bool {
  every before: State {
    every after: State {
      if before.of(unit) != 0 and earlier.at(before) == 0 and action.allows(before, after) {
        later.at(after) == 0
      }
    }
  }
}

proof fn needed_guards(needed: Form, action: Action, form: Form) {
  require every state: State { needed.at(state) == form.at(action.outcome(state)) }
  claim if action is :forget(variable) and not form.mentions(variable) {
    guards(needed, action, form)
  }

  if action is :forget(variable) and not form.mentions(variable) {
    prove every before: State {
      every after: State {
        if action.allows(before, after) { form.at(after) == needed.at(before) }
      }
    } by {
      change_one(form.terms, before, after, variable)
      change_one(form.terms, before, action.outcome(before), variable)
    }
  }
}

spec fn is_linked(lead: Lead, leads: [Lead], flow: Flow, end: Node, gap: Form) -> Bool {
  onward = lead.onward else return lead.node == end and lead.form == gap
  flow.edges.get(onward.edge) is some(edge)
    and leads.get(onward.lead) is some(later)
    and edge.from == lead.node
    and edge.to == later.node
    and can_break(lead.form, edge.action, later.form)
}

spec fn are_linked(leads: [Lead], flow: Flow, end: Node, gap: Form) -> Bool {
  leads.size > 0 and leads[0].node == end and leads[0].form == gap and every lead in leads {
    not lead.form.is_zero() and is_linked(lead, leads, flow, end, gap)
  }
}

spec fn run_breaking(run: Run, edge: Edge, later: Form) -> Run {
  if edge.action is :forget(variable) and later.mentions(variable) {
    change = if later.at(run.state()) == 0 { 1 } else { 0 }
    run.then(edge, adjusted(run.state(), 1, variable, change))
  } else {
    run.along(edge)
  }
}

proof fn drift_goes_on(flow: Flow, run: Run, edge: Edge, earlier: Form, later: Form, path: [Edge]) {
  require flow.edges.has(edge), can_break(earlier, edge.action, later)
  require shows_drift(flow, edge.from, earlier, path, run)
  claim shows_drift(flow, edge.to, later, path + [edge], run_breaking(run, edge, later))

  if edge.action is :forget(variable) and later.mentions(variable) {
    change = if later.at(run.state()) == 0 { 1 } else { 0 }
    weight_is_coefficient(later.terms, variable)
    adjusted_total(later.terms, run.state(), 1, variable, change)
    run_goes_on(flow, run, edge, adjusted(run.state(), 1, variable, change))
  } else {
    edge_can_be_taken(flow, run, edge)
  }
}

// The run's first values are at most written over another denominator.
proof fn start_still_holds(start: Equations, run: Run, edge: Edge, later: Form) {
  require start.hold_in(run.start)
  claim start.hold_in(run_breaking(run, edge, later).start)

  prove every row in start.rows { row.at(run.start.times(edge.action.scale())) == 0 } by {
    multiplied_total(row, run.start, edge.action.scale())
  }
}

spec fn lists_incoming(incoming: [List<Size>], edges: [Edge], count: Int) -> Bool {
  0 <= count <= edges.size
    and (every node, indexes in incoming {
      every index in indexes { index < count and edges[index].to == node }
    })
    and every index in 0..count {
      incoming.get(edges[index].to) is some(indexes) and indexes.any(each => each == index)
    }
}

spec fn Span.is_zero_in(self, state: State) -> Bool {
  every pivot: Variable {
    if @forms.get(pivot) is some(form) { form.at(state) == 0 }
  }
}

spec fn are_zero_at(leads: [Lead], node: Int, state: State) -> Bool {
  every lead in leads { lead.node != node or lead.form.at(state) == 0 }
}

// A node's span has nothing but combinations of its leads.
spec fn are_spanned(leads: [Lead], spans: [Span]) -> Bool {
  every node, span in spans {
    every state: State {
      if are_zero_at(leads, node, state) { span.is_zero_in(state) }
    }
  }
}

// The edge can't break the form without breaking a lead at its start.
spec fn is_followed(leads: [Lead], edge: Edge, form: Form) -> Bool {
  every before: State {
    every after: State {
      if before.of(unit) != 0
          and are_zero_at(leads, edge.from, before)
          and edge.action.allows(before, after) {
        form.at(after) == 0
      }
    }
  }
}

spec fn are_followed(leads: [Lead], count: Int, flow: Flow, start: Equations) -> Bool {
  count <= leads.size and every i in 0..count {
    (leads[i].node != entry or start.entails(leads[i].form)) and every edge in flow.edges {
      if edge.to == leads[i].node { is_followed(leads, edge, leads[i].form) }
    }
  }
}

proof fn more_leads_say_more(
  earlier: [Lead],
  leads: [Lead],
  count: Int,
  flow: Flow,
  start: Equations,
) {
  require earlier.is_prefix_of(leads), are_followed(earlier, count, flow, start)
  claim every node: Node {
    every state: State {
      if are_zero_at(leads, node, state) { are_zero_at(earlier, node, state) }
    }
  }

  claim every edge: Edge {
    every form: Form {
      if is_followed(earlier, edge, form) { is_followed(leads, edge, form) }
    }
  }

  claim are_followed(leads, count, flow, start)
}

proof fn leads_stay_zero(leads: [Lead], flow: Flow, start: Equations, run: Run) {
  require are_followed(leads, leads.size, flow, start),
    flow.leads_to(run.node(), run),
    start.hold_in(run.start)
  decreases run.moves.size
  claim are_zero_at(leads, run.node(), run.state())

  if run.moves.size > 0 {
    leads_stay_zero(leads, flow, start, Run {
      start: run.start,
      moves: run.moves[..run.moves.size - 1],
    })
  }
}

spec fn are_values_before(values: Map<Variable, Linear>, path: [Edge], position: Int) -> Bool {
  0 <= position <= path.size and every history: History {
    every variable: Variable {
      if history.follows(path) {
        is_given(values, variable, history.states[0], history.states[position])
      }
    }
  }
}

proof fn assignment_gives(
  assigned: Linear,
  variable: Variable,
  value: Linear,
  path: [Edge],
  position: Int,
) {
  require 0 <= position < path.size, path[position].action == :assign(variable, value)
  require is_amount_before(assigned, value, path, position)
  claim every history: History {
    if history.follows(path) {
      assigned.comes_to(history.states[0], history.states[position + 1].of(variable), 1)
    }
  } by {
    after = history.states[position + 1]
    cancel(
      value.denominator.value(),
      assigned.numerator.at(history.states[0]),
      after.of(variable) * assigned.denominator.value(),
    )
  }
}
