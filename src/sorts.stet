// Follows, line by line, which names may hold a list, a string or another object. The flow treats
// those as numbers, which is true to any number that they're added to, but not to the objects
// themselves: their sums depend on the order, and `+=` changes every name for a list.
import ./drift { incoming_edges }
import ./flow { Edge, Flow, Node, entry }
import ./form { Variable }
import ./syntax { Origin, Sort }
import ./variables { Variables }

// Where the value that an edge gives to a name comes from. The origin's names are read between two
// nodes, which may be before other targets of the same statement are changed.
pub data Giving { origin: Origin, read_at: [Node; 2] }

// By the node that the edge leads to, which no other edge does.
pub type Givings = Map<Node, Giving>

// At each node that's reached, there's a sort for each name, which allows for every path there.
pub type Sorts { variables: Variables, givings: Givings, at_nodes: List<List<Sort>?> }

pub fn Sorts.new(flow: Flow, take givings: Givings, take variables: Variables) -> Sorts {
  var at_nodes = List<List<Sort>?>.filled(flow.node_count, none)
  at_nodes[entry] = variables.sorts_on_entry()
  var sorts = Sorts { variables, givings, at_nodes }
  loop {
    var is_finished = true
    for edge in flow.edges {
      var after = sorts.after(edge) else continue
      if sorts.at_nodes[edge.to] is some(known) {
        for position, sort in known { after[position] = later(after[position], sort) }
        if after == known { continue }
      }

      sorts.at_nodes[edge.to] = after
      is_finished = false
    }

    if is_finished { return sorts }
  }
}

fn later(a: Sort, b: Sort) -> Sort {
  if Int(a) > Int(b) { a } else { b }
}

fn Sorts.after(self, edge: Edge) -> List<Sort>? {
  var sorts = copy (try @at_nodes[edge.from])
  giving = @givings.get(edge.to) else return sorts
  sort = @sort_of(giving.origin, giving.read_at)

  // Whatever has gone into a number was one. An object stays one until it's given something else.
  if sort is :number and edge.action is :assign(_, value) {
    for position in value.numerator.variables().filter_map(each => @variables.position(each)) {
      if sorts[position] is :unknown { sorts[position] = :number }
    }
  }

  target = @variables.position(try edge.action.target()) else panic("only a name has a giving")
  sorts[target] = sort
  sorts
}

fn Sorts.sort_at(self, node: Node, variable: Variable) -> Sort? {
  (try @at_nodes[node])[try @variables.position(variable)]
}

fn Sorts.sort_of(self, origin: Origin, read_at: [Node]) -> Sort {
  parts = match origin {
    :known(sort) => return sort
    :variable(name) => read_at.filter_map(node => @sort_at(node, @variables.named(name)))
    :sum(origins) | :either(origins) => origins.map(each => @sort_of(each, read_at))
  }

  if origin is :sum(_) and parts.has(:number) { return :number }
  parts.max_by(sort => Int(sort)) else panic("an origin has parts, and is read before it's given")
}

// The counters that may hold an object there.
pub fn Sorts.objects_at(self, node: Node) -> List<Variable> {
  @variables
    .those(_ => true)
    .filter(each => @sort_at(node, each) == :object and not @variables.objects.has(each))
}

// Whether the edge may give an object that has cancelled out of its value, as in `rows *= 0`.
pub fn Sorts.disguises_object(self, edge: Edge) -> Bool {
  edge.action is :assign(target, value)
    and @sort_at(edge.to, target) == :object
    and value.numerator.variables().all(each => @variables.position(each) is none)
}

// A point in a search backward. The path up to it has to make `wanted` true, if that's still
// needed.
data Lead { node: Node, wanted: Holding? }

// From the lead, this edge goes to the node of the step at this position. The first step has none.
data Step { lead: Lead, onward: (Edge, Size)? }

spec fn lead_to(steps: [Step], flow: Flow, end: Node) -> Bool {
  every step in steps {
    match step.onward {
      none => step.lead.node == end
      some((edge, next)) => flow.edges.has(edge)
        and edge.from == step.lead.node
        and steps.get(next) is some(later)
        and edge.to == later.lead.node
    }
  }
}

// The variable holds an object when the path is at the node.
data Holding { variable: Variable, node: Node }

// A shortest path from the entry to `end` that leaves an object in a variable, if there is one.
pub fn Sorts.path_to_object(self, flow: Flow, end: Node, variable: Variable) -> List<Edge>? {
  claim if result is some(path) { flow.has_path(path, end) }

  incoming = incoming_edges(flow)
  first = Lead { node: end, wanted: Holding { variable, node: end } }
  var steps: List<Step> = [Step { lead: first, onward: none }], seen = Set.of([first]), next = 0
  while next < steps.size {
    // From each step so far, the flow's edges lead on to the end.
    invariant 0 <= next and lead_to(steps, flow, end)

    lead = copy steps[next].lead
    if lead.node == entry {
      return path_from(steps, next, proof_only(flow), proof_only(end))
    }

    for index in incoming[lead.node] {
      edge = flow.edges[index]
      for wanted in @wanted_before(edge, lead.wanted) {
        earlier = Lead { node: edge.from, wanted }
        if seen.has(earlier) { continue }
        seen.add(earlier)
        steps.push(Step { lead: earlier, onward: (edge, next) })
      }
    }

    next += 1
  }

  none
}

fn path_from(
  steps: [Step],
  start: Size,
  flow: ProofOnly<Flow>,
  end: ProofOnly<Node>,
) -> List<Edge> {
  proved require start < steps.size
    and steps[start].lead.node == entry
    and lead_to(steps, flow, end)
  claim flow.has_path(result, end)

  var path = List<Edge>(), at = start
  while steps[at].onward is some((edge, next)) {
    invariant at < steps.size and flow.has_path(path, steps[at].lead.node)

    path.push(edge)
    at = next
  }

  path
}

// Any one of these is enough for a path that goes on by this edge.
fn Sorts.wanted_before(self, edge: Edge, wanted: Holding?) -> List<Holding?> {
  holding = wanted else return [none]
  if holding.node != edge.to { return [holding] }
  if @givings.get(edge.to) is some(giving) and edge.action.target() == holding.variable {
    return @causes(giving.origin, giving.read_at)
  }

  @holdings(holding.variable, [edge.from])
}

// Each reason why a value may be an object. None says that it plainly is one.
fn Sorts.causes(self, origin: Origin, read_at: [Node]) -> List<Holding?> {
  if @sort_of(origin, read_at) is not :object { return [] }
  match origin {
    :known(_) => [none]
    :variable(name) => @holdings(@variables.named(name), read_at)
    :sum(origins) | :either(origins) => origins.flat_map(each => @causes(each, read_at))
  }
}

fn Sorts.holdings(self, variable: Variable, nodes: [Node]) -> List<Holding?> {
  nodes
    .filter(node => @sort_at(node, variable) == :object)
    .map(node => some(Holding { variable, node }))
}
