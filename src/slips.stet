// Arithmetic only raises if a name is unset or isn't a number. Without knowing where that can't be,
// `counted += 1` and `received += 1` in a `try` would always seem able to part company.
import ./flow { Edge, Flow, entry }
import ./form { Variable, unit }
import ./sorts { Sorts }
import ./variables { Variables }

// The edges that are only taken if one of some variables isn't a number, by their positions.
pub type Slips = Map<Size, List<Variable>>

// On entry, `known` names have values, which are numbers unless they may be lists or the like.
pub fn remove_impossible_slips(
  edit flow: Flow,
  slips: Slips,
  sorts: Sorts,
  variables: Variables,
  known: [Text],
) {
  on_entry = Set.of(variables.those(name => known.has(name.text) and name.on_entry is not :object))
  numbers = sure_numbers(flow, slips, sorts, variables, on_entry)
  var kept = List<Edge>()
  for index, edge in flow.edges {
    if numbers[edge.from] is some(sure) and is_possible(slips, index, sure) { kept.push(edge) }
  }

  flow.edges = kept
}

fn is_possible(slips: Slips, index: Size, sure: Set<Variable>) -> Bool {
  suspects = slips.get(index) else return true
  suspects.any(variable => not sure.has(variable))
}

// The variables that hold a number at each node, on every path to it.
fn sure_numbers(
  flow: Flow,
  slips: Slips,
  sorts: Sorts,
  variables: Variables,
  take on_entry: Set<Variable>,
) -> List<Set<Variable>?> {
  var numbers = List<Set<Variable>?>.filled(flow.node_count, none)
  numbers[entry] = on_entry
  loop {
    var is_finished = true
    for index, edge in flow.edges {
      before = numbers[edge.from] else continue
      if not is_possible(slips, index, before) { continue }
      var sure = numbers_after(edge, before, sorts, variables)
      if numbers[edge.to] is some(known) {
        if sure.has_all(known) { continue }
        sure = sure.intersection(known)
      }

      numbers[edge.to] = sure
      is_finished = false
    }

    if is_finished { return numbers }
  }
}

fn numbers_after(
  edge: Edge,
  take sure: Set<Variable>,
  sorts: Sorts,
  variables: Variables,
) -> Set<Variable> {
  target = edge.action.target() else return sure
  if edge.action is :assign(_, value) { sure.extend(variables.lengths_in(value)) }

  // Whatever was added to a number without raising is a number too. But a field that has only been
  // read may still refuse to be assigned.
  if edge.action is :assign(_, value)
      and not sorts.disguises_object(edge)
      and (value.numerator.is_zero()
        or value.numerator.terms.any(term => term.variable == unit or sure.has(term.variable))) {
    sure.extend(
      value.numerator.variables().filter(each => variables.name_of(each)?.is_field != true)
    )
    sure.add(target)
  } else {
    _ = sure.swap_remove(target)
  }

  sure
}
