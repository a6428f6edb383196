import big { Integer }
import ./discover { discover }
import ./form { whole }
import ./samples { Small, SmallEdge, SmallNode, flow_of, form_of, linear_of }

// The search and the discovery share no reasoning, so each checks the other.
test "there's a drift exactly if the equation doesn't follow" (
  edges: List<SmallEdge>,
  node: SmallNode,
  terms: [Small; 4],
) {
  flow = flow_of(edges)
  end = node + 3
  known = discover(flow)[end] else return
  for gap in [linear_of(terms)] + known.rows.map(row => Linear(row, whole(1))) {
    drift = find_drift(flow, Equations.empty(), end, gap.numerator)
    expect (drift is none) == known.implies(gap.numerator)
    path = drift else continue
    expect path[0].from == entry and path[path.size - 1].to == end
    expect every i in 1..path.size { path[i - 1].to == path[i].from }
    expect path.all(edge => flow.edges.has(edge))
    expect not gaps_along(path, gap)[path.size - 1].numerator.is_zero()
  }
}

// The model gives the third variable its value on the way in, and has the discovery decide.
test "taking an equation to be true is like assigning one of its variables" (
  edges: List<SmallEdge>,
  node: SmallNode,
  given: [Small; 3],
  terms: [Small; 4],
) {
  var flow = flow_of(edges)
  for edit edge in flow.edges[..3] { edge.action = :skip }
  start = Equations.empty().and_zero(form_of([given[0], given[1], given[2], -1]))
    else panic("one equation with a variable in it is no contradiction")
  var model = copy flow
  model.edges[0].action = :assign(3, linear_of(given))

  known = discover(model)[node + 3] else return
  for gap in [linear_of(terms)] + known.rows.map(row => Linear(row, whole(1))) {
    drift = find_drift(flow, start, node + 3, gap.numerator)
    expect (drift is none) == known.implies(gap.numerator)
    path = drift else continue
    expect gaps_from(start, path, gap) == gaps_along([model.edges[0]] + path[1..], gap)
  }
}

// Tries every way to go on from `path` that has fewer than `limit` edges in all.
fn has_shorter_drift(flow: Flow, path: [Edge], end: Node, gap: Linear, limit: Int) -> Bool {
  if path.size >= limit { return false }
  node = path.last()?.to else entry
  if node == end and not gaps_along(path, gap)[path.size - 1].numerator.is_zero() { return true }
  flow.edges.any(
    edge => edge.from == node and has_shorter_drift(flow, path + [edge], end, gap, limit)
  )
}

test "no path with fewer steps breaks the equation" (edges: [SmallEdge; 7]) {
  flow = flow_of(edges)
  for end in 3..7 {
    // Each of these holds on the way in, so it takes some edges to break it.
    for gap in [linear_of([-1, 1]), linear_of([0, -2, 1]), linear_of([0, 1, 1, -1])] {
      path = find_drift(flow, Equations.empty(), end, gap.numerator) else continue
      expect has_shorter_drift(flow, [], end, gap, path.size + 1)
      expect not has_shorter_drift(flow, [], end, gap, path.size)
    }
  }
}

test "two unknown values don't cancel" {
  edges: List<Edge> = [
    Edge { from: 0, to: 1, action: :forget(1) },
    Edge { from: 1, to: 2, action: :forget(2) },
  ]
  expect find_drift(Flow { node_count: 3, edges }, Equations.empty(), 2, form_of([0, 1, -1]))
    == edges
  expect gaps_along(edges, linear_of([0, 1, -1]))[1]
    == Linear.of(unknown_at(0)).minus(Linear.of(unknown_at(1)))
}

test "a drift that takes several turns of a loop is found" {
  edges: List<SmallEdge> = [
    SmallEdge { from: 0, to: 1, action: :assign(1, [-1, 0, 1, 0], 1) },
    SmallEdge { from: 1, to: 2, action: :assign(2, [-1, 0, 0, 1], 1) },
    SmallEdge { from: 2, to: 0, action: :assign(3, [3, 0, 0, 0], 2) },
  ]
  path = find_drift(flow_of(edges), Equations.empty(), 3, form_of([-1, 1]))
    else panic("the first variable changes")
  expect path.size == 3 + 3 * 3
  expect gaps_along(path, linear_of([-1, 1])).last() == linear_of([-3], 2)
}

// The model runs the path on plain numbers, over one denominator, with 7 for each unknown value.
test "the gap is what running the path gives" (edges: List<SmallEdge>, terms: [Small; 4]) {
  path = flow_of(edges).edges
  gaps = gaps_along(path, linear_of(terms))
  var values: List<Integer> = [1, 0, 0, 0].map(n => whole(n))
  for position, edge in path {
    if edge.action is :forget(variable) { values[variable] = values[0].mul_int(7) }
    if edge.action is :assign(variable, value) {
      assigned = dot(value.numerator, each => values[each])
      for edit each in values { each = each.mul(value.denominator) }
      values[variable] = assigned
    }

    real = dot(form_of(terms), each => values[each])
    shown = dot(gaps[position].numerator, each => whole(if each == unit { 1 } else { 7 }))

    // The first three edges give the variables their values.
    if position >= 2 {
      expect real.mul(gaps[position].denominator) == shown.mul(values[0])
    }
  }
}

fn dot(form: Form, value_of: fn(Variable) -> Integer) -> Integer {
  var sum = whole(0)
  for term in form.terms { sum = sum.add(term.coefficient.mul(value_of(term.variable))) }
  sum
}
