// Finds a path on which an equation fails, and follows the gap between its sides along that path.
part proofs/drift

import ./equations { Equations, counterexample, counterexample_breaks, has_no_pivot }
import ./flow { Action, Edge, Flow, Node, Run, anything, edge_can_be_taken, entry, run_goes_on }
import ./form {
  Form, State, Variable, adjusted, adjusted_total, change_one, combine, multiplied_total, unit,
  weight_is_coefficient,
}
import ./linear { Linear, cancel, is_given }

// If `form` isn't zero at `node`, the gap isn't zero at the end of the path that leads on from
// there.
data Lead { node: Node, form: Form, onward: Onward? }
data Onward { edge: Size, lead: Size }

// The path goes from the entry to `end`, and some values along it leave a gap there, though they
// satisfy `start` on entry.
pub spec fn is_drift(flow: Flow, start: Equations, end: Node, gap: Form, path: [Edge]) -> Bool {
  any run: Run {
    shows_drift(flow, end, gap, path, run) and start.hold_in(run.start)
  }
}

spec fn shows_drift(flow: Flow, end: Node, gap: Form, path: [Edge], run: Run) -> Bool {
  flow.leads_to(end, run) and run.path() == path and gap.at(run.state()) != 0
}

// No run that satisfies `start` on entry leaves a gap at `end`.
pub spec fn never_drifts(flow: Flow, start: Equations, end: Node, gap: Form) -> Bool {
  every run: Run {
    if flow.leads_to(end, run) and start.hold_in(run.start) { gap.at(run.state()) == 0 }
  }
}

// Returns a shortest path from the entry to `end` on which `gap` may not come to zero, if there is
// one. The equations in `start` are taken to hold on entry.
//
// It searches backward. A node's leads are kept independent, since a path that breaks a combination
// of forms also breaks one of them. So a node has at most one for each variable, and the search
// ends.
pub fn find_drift(flow: Flow, start: Equations, end: Node, gap: Form) -> List<Edge>? {
  claim if result is some(path) {
    flow.has_path(path, end) and is_drift(flow, start, end, gap, path)
  }

  claim if result is none { never_drifts(flow, start, end, gap) }

  incoming = incoming_edges(flow)
  var spans = List.filled(flow.node_count, Span {})
  if not spans[end].extend(gap) { return none }

  var leads: List<Lead> = [Lead { node: end, form: gap, onward: none }], next = 0
  while next < leads.size {
    // Each lead can break the gap, and those before `next` have been followed back along every
    // edge.
    invariant 0 <= next <= leads.size
      and are_linked(leads, flow, end, gap)
      and are_spanned(leads, spans)
    invariant are_followed(leads, next, flow, start)

    if leads[next].node == entry and not start.implies(leads[next].form) {
      return path_from(leads, next, flow, start)
    }

    spec lead = leads[next]
    for at, index in incoming[leads[next].node] {
      invariant next < leads.size and leads[next] == lead
      invariant are_linked(leads, flow, end, gap) and are_spanned(leads, spans)
      invariant every done in incoming[lead.node][..at] {
        is_followed(leads, flow.edges[done], lead.form)
      }

      edge = flow.edges[index]
      form = lead_before(edge.action, leads[next].form)
      spec earlier = leads
      spec needed = form
      if spans[edge.from].extend(form) {
        leads.push(Lead { node: edge.from, form, onward: Onward { edge: index, lead: next } })
      }

      proof more_leads_say_more(earlier, leads, next, flow, start)
      prove every state: State {
        if are_zero_at(leads, edge.from, state) { needed.at(state) == 0 }
      }

      prove is_followed(leads, edge, lead.form)
    }

    next += 1
  }

  prove every run: Run {
    if flow.leads_to(end, run) and start.hold_in(run.start) { gap.at(run.state()) == 0 }
  } by {
    leads_stay_zero(leads, flow, start, run)
  }

  none
}

// The positions of the edges that lead to each node.
pub fn incoming_edges(flow: Flow) -> List<List<Size>> {
  claim lists_incoming(result, flow.edges, flow.edges.size)

  var incoming = List.filled(flow.node_count, List<Size>())
  for index, edge in flow.edges { incoming[edge.to].push(index) }

  incoming
}

fn lead_before(action: Action, form: Form) -> Form {
  claim can_break(result, action, form) and guards(result, action, form)

  // An unknown value can break it whatever came before, just as 1 = 0 is always broken.
  if action is :forget(variable) and form.mentions(variable) { return Form.of(unit) }
  needed = action.needs(form)
  proof needed_guards(needed, action, form)
  needed
}

fn path_from(leads: [Lead], first: Size, flow: Flow, start: Equations) -> List<Edge> {
  proved require first < leads.size and leads[first].node == entry
  proved require are_linked(leads, flow, leads[0].node, leads[0].form)
    and not start.entails(leads[first].form)
  claim flow.has_path(result, leads[0].node)
    and is_drift(flow, start, leads[0].node, leads[0].form, result)

  var path = List<Edge>(), at = first
  rest = start.remainder(leads[first].form).form
  spec var run = Run { start: counterexample(start.rows, rest), moves: [] }
  proof counterexample_breaks(start.rows, rest)
  while leads[at].onward is some(onward) {
    invariant at < leads.size and shows_drift(flow, leads[at].node, leads[at].form, path, run)
    invariant flow.has_path(path, leads[at].node)

    proof drift_goes_on(
      flow,
      run,
      flow.edges[onward.edge],
      leads[at].form,
      leads[onward.lead].form,
      path,
    )
    proof start_still_holds(start, run, flow.edges[onward.edge], leads[onward.lead].form)
    spec run = run_breaking(run, flow.edges[onward.edge], leads[onward.lead].form)
    path.push(flow.edges[onward.edge])
    at = onward.lead
  }

  path
}

// All the combinations of some forms, which are kept by their pivots.
type Span { forms: Map<Variable, Form> = Map() }
  claim every pivot, form in @forms { not form.is_zero() and form.pivot() == pivot }

// Returns false if the form was in the span already.
fn Span.extend(edit self, take form: Form) -> Bool {
  claim if result { not (old form).is_zero() }
  claim every state: State {
    if (old self).is_zero_in(state) {
      @is_zero_in(state) == ((old form).at(state) == 0) and (result or @is_zero_in(state))
    }
  }

  while not form.is_zero() {
    invariant every state: State {
      if @is_zero_in(state) { (form.at(state) == 0) == ((old form).at(state) == 0) }
    }

    pivot = form.pivot()
    known = @forms.get(pivot) else {
      @forms[pivot] = form
      return true
    }

    proof weight_is_coefficient(known.terms, pivot)
    form = combine(known.coefficient(pivot), form, form.coefficient(pivot).neg(), known)
      .in_lowest_terms()
  }

  false
}

// Stands for the value that the path's edge at this position gives, if that edge forgets a
// variable.
pub fn unknown_at(position: Size) -> Variable { anything - 1 - position }

pub fn position_of_unknown(variable: Variable) -> Int { anything - 1 - variable }

// These are the values before, between and after the path's edges. The first state also has each
// unknown value that's to come, under `unknown_at`, which is beyond any routine's own variables.
spec data History { states: List<State> }

spec fn History.follows(self, path: [Edge]) -> Bool {
  @states.size == path.size + 1 and every position, edge in path {
    edge.action.allows(@states[position], @states[position + 1])
      and if edge.action is :forget(variable) {
        @states[position + 1].of(variable) == @states[0].of(anything - 1 - position)
      } else {
        true
      }
  }
}

// The amount, in terms of the first state, is what the gap comes to before the edge at this
// position.
spec fn is_amount_before(amount: Linear, gap: Linear, path: [Edge], position: Int) -> Bool {
  0 <= position <= path.size and every history: History {
    if history.follows(path) {
      amount.comes_to(
        history.states[0],
        gap.numerator.at(history.states[position]),
        gap.denominator.value(),
      )
    }
  }
}

// Returns the gap after each edge of the path. In those, a routine's variable stands for what it
// held on entry, and `unknown_at` gives the others.
pub fn gaps_along(path: [Edge], gap: Linear) -> List<Linear> {
  claim result.size == path.size
  claim every position, amount in result { is_amount_before(amount, gap, path, position + 1) }

  var values = Map<Variable, Linear>(), gaps = List<Linear>()
  for position in 0..path.size {
    invariant gaps.size == position and are_values_before(values, path, position)

    take_edge(edit values, path, position)
    gaps.push(gap.given(values))
  }

  gaps
}

// The same gaps for a path that satisfies `start` on entry, without what that makes zero.
pub fn gaps_from(start: Equations, path: [Edge], gap: Linear) -> List<Linear> {
  claim result.size == path.size
  claim every position, amount in result {
    every history: History {
      if history.follows(path) and start.hold_in(history.states[0]) {
        amount.comes_to(
          history.states[0],
          gap.numerator.at(history.states[position + 1]),
          gap.denominator.value(),
        )
      }
    }
  }

  gaps_along(path, gap).map(amount => start.simplify(amount))
}

fn take_edge(edit values: Map<Variable, Linear>, path: [Edge], position: Size) {
  proved require are_values_before(values, path, position)
  claim are_values_before(values, path, position + 1)

  match path[position].action {
    :skip => {}
    :assign(variable, value) => {
      assigned = value.given(values)
      prove is_amount_before(assigned, value, path, position)
      proof assignment_gives(assigned, variable, value, path, position)
      values[variable] = assigned
    }
    :forget(variable) => values[variable] = Linear.of(unknown_at(position))
  }
}

// Says for each edge of the path whether it changes one of the gap's variables, or one that's
// passed on to them later.
pub fn edges_that_matter(path: [Edge], gap: Form) -> List<Bool> {
  var matters = List.filled(path.size, false), needed = Set.of(gap.variables())
  for position, edge in reverse path {
    target = edge.action.target() else continue
    if not needed.has(target) { continue }
    matters[position] = true
    if not gap.mentions(target) { _ = needed.swap_remove(target) }
    if edge.action is :assign(_, value) { needed.extend(value.numerator.variables()) }
  }

  matters
}
