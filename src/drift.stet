// Finds a path on which an equation fails, and follows the gap between its sides along that path.
import ./flow { Edge, Flow, Node, anything, entry }
import ./form { Form, Variable, combine, unit }
import ./linear { Linear }

// If `form` isn't zero at `node`, the gap isn't zero at the end of the path that leads on from
// there.
data Lead { node: Node, form: Form, onward: Onward? }
data Onward { edge: Size, lead: Size }

// Returns a shortest path from the entry to `end` on which `gap` may not come to zero, if there is
// one.
//
// It searches backward. A node's leads are kept independent, since a path that breaks a combination
// of forms also breaks one of them. So a node has at most one for each variable, and the search
// ends.
pub fn find_drift(flow: Flow, end: Node, gap: Form) -> List<Edge>? {
  var incoming = List.filled(flow.node_count, List<Size>())
  for index, edge in flow.edges { incoming[edge.to].push(index) }

  var spans = List.filled(flow.node_count, Span {})
  if not spans[end].extend(gap) { return none }

  var leads: List<Lead> = [Lead { node: end, form: gap, onward: none }], next = 0
  while next < leads.size {
    if leads[next].node == entry { return path_from(leads, next, flow) }
    for index in incoming[leads[next].node] {
      edge = flow.edges[index]
      var form = edge.action.needs(leads[next].form)

      // An unknown value can break it whatever came before, just as 1 = 0 is always broken.
      if form.mentions(anything) { form = Form.of(unit) }
      if spans[edge.from].extend(form) {
        leads.push(Lead { node: edge.from, form, onward: Onward { edge: index, lead: next } })
      }
    }

    next += 1
  }

  none
}

fn path_from(leads: [Lead], start: Size, flow: Flow) -> List<Edge> {
  var path = List<Edge>(), at = start
  while leads[at].onward is some(onward) {
    path.push(flow.edges[onward.edge])
    at = onward.lead
  }

  path
}

// All the combinations of some forms, which are kept by their pivots.
type Span { forms: Map<Variable, Form> = Map() }

// Returns false if the form was in the span already.
fn Span.extend(edit self, take form: Form) -> Bool {
  while not form.is_zero() {
    pivot = form.pivot()
    known = @forms.get(pivot) else {
      @forms[pivot] = form
      return true
    }

    form = combine(known.coefficient(pivot), form, form.coefficient(pivot).neg(), known)
      .in_lowest_terms()
  }

  false
}

// Stands for the value that the path's edge at this position gives, if that edge forgets a
// variable.
pub fn unknown_at(position: Size) -> Variable { anything - 1 - position }

pub fn position_of_unknown(variable: Variable) -> Int { anything - 1 - variable }

// Returns the gap after each edge of the path. In those, a routine's variable stands for what it
// held on entry, and `unknown_at` gives the others.
pub fn gaps_along(path: [Edge], gap: Linear) -> List<Linear> {
  var values = Map<Variable, Linear>(), gaps = List<Linear>()
  for position, edge in path {
    match edge.action {
      :skip => {}
      :assign(variable, value) => values[variable] = value.given(values)
      :forget(variable) => values[variable] = Linear.of(unknown_at(position))
    }

    gaps.push(gap.given(values))
  }

  gaps
}

// Says for each edge of the path whether it changes one of the gap's variables, or one that's
// passed on to them later.
pub fn edges_that_matter(path: [Edge], gap: Form) -> List<Bool> {
  var matters = List.filled(path.size, false), needed = Set.of(gap.variables())
  for position, edge in reverse path {
    target = edge.action.target() else continue
    if not needed.has(target) { continue }
    matters[position] = true
    if not gap.mentions(target) { _ = needed.swap_remove(target) }
    if edge.action is :assign(_, value) { needed.extend(value.numerator.variables()) }
  }

  matters
}
