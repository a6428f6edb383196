import big { Integer }
import ./form { whole }
import ./samples { SmallAction, SmallEdge, flow_of, form_of, linear_of }

test "a loop keeps what all its branches keep" {
  edges: List<Edge> = [
    Edge { from: 0, to: 1, action: :assign(1, linear_of([0])) },
    Edge { from: 1, to: 2, action: :assign(2, linear_of([0])) },
    Edge { from: 2, to: 3, action: :assign(3, linear_of([0])) },
    Edge { from: 3, to: 4, action: :assign(1, linear_of([1, 1])) },
    Edge { from: 4, to: 3, action: :assign(2, linear_of([1, 0, 1])) },
    Edge { from: 4, to: 3, action: :assign(3, linear_of([1, 0, 0, 2], 2)) },
    Edge { from: 3, to: 5, action: :forget(2) },
  ]

  found = discover(Flow { node_count: 7, edges })
  expect found[3]?.rows == [form_of([0, -1, 1, 2])]
  expect found[5] == Equations.empty()
  expect found[6] is none
}

// The model works from the other side: it runs the edges on actual states, and keeps each state
// that isn't a mix of those it has. A state is three numerators, after their common denominator.
type Values = List<Integer>

fn rank(states: [Values]) -> Int {
  var rows = copy states, count = 0
  for column in 0..4 {
    at = rows.find_where(row => not row[column].is_zero()) else continue
    pivot = rows.remove(at)
    rows = rows.map(
      row => [0, 1, 2, 3].map(i => row[i].mul(pivot[column]).sub(pivot[i].mul(row[column])))
    )
    count += 1
  }

  count
}

fn outcomes(state: Values, action: SmallAction) -> List<Values> {
  match action {
    :skip => [state]
    :forget(variable) => [0, 1].map(value => {
      var next = copy state
      next[variable] = state[0].mul_int(value)
      next
    })
    :assign(variable, terms, denominator) => {
      var next = state.map(value => value.mul_int(denominator))
      next[variable] = whole(0)
      for i, term in terms { next[variable] = next[variable].add(state[i].mul_int(term)) }
      [next]
    }
  }
}

fn visit(edit reached: [List<Values>], edges: [SmallEdge], node: Int, state: Values) {
  if rank(reached[node] + [state]) == reached[node].size { return }
  reached[node].push(state)
  for edge in edges {
    if edge.from != node { continue }
    for next in outcomes(state, edge.action) { visit(edit reached, edges, edge.to, next) }
  }
}

fn satisfies(state: Values, row: Form) -> Bool {
  var sum = whole(0)
  for term in row.terms { sum = sum.add(term.coefficient.mul(state[term.variable])) }
  sum.is_zero()
}

test "it finds all the equations that the reachable states satisfy, and no others" (
  edges: List<SmallEdge>,
) {
  var reached = List.filled(4, List<Values>())
  visit(edit reached, edges, 0, [1, 1, 2, 3].map(n => whole(n)))
  found = discover(flow_of(edges))
  for node, states in reached {
    expect (found[node + 3] is none) == states.is_empty()
    known = found[node + 3] else continue
    expect known.rows.size == 4 - states.size
    expect known.rows.all(row => states.all(state => satisfies(state, row)))
  }
}
