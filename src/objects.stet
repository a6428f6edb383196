// Tells counters from lists, strings and other objects. `both = early + late` looks like a sum, but
// if those are lists, it stops being true at `both.append(x)`.
import graph
import ./flow { Edge }
import ./form { Variable, unit }
import ./variables { Variables }

// Names that are assigned from each other hold the same kind of value. They're objects if one of
// them seems to be, unless one is given a number, as by `x = 0`, `x += 1` or `x += len(rows)`. The
// variables in `non_numbers` link no names: any kind of name may start from None, as in
// `rows = total = None`, and names that share a list all seem to be objects already.
pub fn find_objects(
  edges: [Edge],
  variables: Variables,
  non_numbers: Set<Variable>,
) -> Set<Variable> {
  var links = Map<Variable, List<Variable>>(), numbers = List<Variable>()
  for edge in edges {
    :assign(target, value) = edge.action else continue
    if variables.is_just_lengths(value) { continue }  // `rows = len(rows)` is no sign of a counter.
    if value.numerator.is_zero()
        or value.numerator.mentions(unit)
        or not variables.lengths_in(value).is_empty() {
      numbers.push(target)
    }

    for source in value.numerator.variables() {
      if non_numbers.has(source) { continue }
      links.get_or_insert(target, []).push(source)
      links.get_or_insert(source, []).push(target)
    }
  }

  suspects = variables.those(name => name.seems_object)
  linked_to(suspects, links).difference(linked_to(numbers, links))
}

fn linked_to(starts: [Variable], links: Map<Variable, List<Variable>>) -> Set<Variable> {
  graph.reachable(starts, variable => links.get(variable) else [])
}

pub fn forget_objects(edit edges: [Edge], objects: Set<Variable>) {
  for edit edge in edges {
    if edge.action.target() is some(target) and objects.has(target) {
      edge.action = :forget(target)
    }
  }
}
