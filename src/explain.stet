// Shows a drift as the lines of the script that lead to it, with the gap after each.
import unicode
import ./drift { edges_that_matter, gaps_from, position_of_unknown }
import ./equations { Equations }
import ./flow { Edge, Event }
import ./form { Variable, unit }
import ./linear { Linear }
import ./notation { linear_text }
import ./variables { Variables }

// Its amount is the gap after the path's edge at this position.
data Row { line: Int, note: Text, position: Size }

// The gap is the equation's left side minus its right, and the path is one on which it isn't zero.
// The equations in `start` hold on entry, which is at `first_line`.
pub fn explain(
  start: Equations,
  found: [Edge],
  gap: Linear,
  variables: Variables,
  source: [Text],
  first_line: Int,
) -> List<Text> {
  path = without_unseen_resizes(found, variables)
  gaps = gaps_from(start, path, gap)
  labels = Labels(path, variables, first_line)
  rows = table_of(rows_of(path, gap), source, position => {
    if unset_in(gaps[position], variables).is_empty() { labels.text(gaps[position]) } else { "" }
  })

  [headline(gaps[gaps.size - 1], labels)] + rows
}

// A change of size makes no second value unless the length was read before it. So after
// `batch = load(); check(batch)`, the length is still named after the line that gave `batch`.
fn without_unseen_resizes(path: [Edge], variables: Variables) -> List<Edge> {
  var shown = copy path, seen = Set<Variable>()
  for position, edge in path {
    if edge.action is :assign(_, value) { seen.extend(variables.lengths_in(value)) }
    :forget(length) = edge.action else continue
    name = variables.measured_by(length) else continue
    is_given = position > 0 and path[position - 1].action.target() == variables.named(name.text)
    if not is_given and not seen.has(length) { shown[position].action = :skip }
    _ = seen.swap_remove(length)
  }

  shown
}

// The path is one that gives a list or the like to a counter, so it has no amounts.
pub fn explain_object(path: [Edge], gap: Linear, counter: Str, source: [Text]) -> List<Text> {
  ["on this path, {counter} may be a list, a string or the like"]
    + table_of(rows_of(path, gap), source, _ => "")
}

fn table_of(rows: [Row], source: [Text], amount_after: fn(Size) -> Text) -> List<Text> {
  if rows.is_empty() { return [] }
  var cells: List<List<Text>> = [["line", "code", "way", "left - right"]], shown = ""
  for row in rows {
    amount = amount_after(row.position)
    code = source[row.line - 1].trim().replace("\t", " ")
    cells.push(["{row.line}", code, row.note, if amount == shown { "" } else { amount }])
    shown = amount
  }

  unicode.format_table(cells, [:right]).lines().map(line => "{line}")
}

// There's a row for each turn that the path takes, and for each other line that affects the gap.
fn rows_of(path: [Edge], gap: Linear) -> List<Row> {
  matters = edges_that_matter(path, gap.numerator)
  var rows = List<Row>()
  for position, edge in path {
    line = edge.line else continue
    if edge.event is some(event) {
      rows.push(Row { line, note: note(event), position })
    } else if matters[position] {
      if rows.last()?.line != line { rows.push(Row { line, note: "", position }) }
      rows[rows.size - 1].position = position
    }
  }

  rows
}

table note(event: Event) -> Str {
  :passes(:condition) => "true"
  :misses(:condition) => "false"
  :passes(:next_item) => "next item"
  :misses(:next_item) => "no more items"
  :passes(:pattern)   => "matches"
  :misses(:pattern)   => "doesn't match"
  :jumps              => ""
  :raises             => "raises"
  :catches            => "catches it"
  :swallows           => "swallows it"
}

// The names in a gap that had no value when they were read.
fn unset_in(gap: Linear, variables: Variables) -> List<Text> {
  gap.numerator.variables().filter_map(each => {
    if variables.measured_by(each) is some(name) and name.is_unset_on_entry { return name.text }

    if variables.name_of(each) is some(name) and not name.is_input { name.text } else { none }
  })
}

fn headline(gap: Linear, labels: Labels) -> Text {
  unset = unset_in(gap, labels.variables)
  if not unset.is_empty() {
    return "on this path, no value is given to {unset.join(", ")}"
  }

  if not gap.numerator.is_constant() {
    return "on this path, left - right ends as {labels.text(gap)}"
  }

  if gap.numerator.coefficient(unit).sign() > 0 {
    "on this path, the left side ends {labels.text(gap)} more than the right"
  } else {
    "on this path, the left side ends {labels.text(gap.negated())} less than the right"
  }
}

// Names the values that a path's gaps are in terms of. `unknowns` is keyed by position in the path.
type Labels { variables: read Variables, first_line: Int, unknowns: Map<Int, Text> }

fn Labels.new(path: [Edge], variables: Variables, first_line: Int) -> Labels {
  var unknowns = Map<Int, Text>(), uses_of = Map<Text, Int>()

  // The first line may give a name a second length.
  for input in variables.those(name => name.is_measured and name.is_input) {
    uses_of.increment(origin_text(variables.length_of(input), variables, first_line))
  }

  for position, edge in path {
    :forget(variable) = edge.action else continue
    line = edge.line else continue
    owner = edge.given_to.first_where(each => not variables.objects.has(each)) else variable
    label = origin_text(owner, variables, line)
    uses_of.increment(label)
    unknowns[position] = if uses_of[label] == 1 {
      "<{label}>"
    } else {
      "<{label}, #{uses_of[label]}>"
    }
  }

  Labels { variables, first_line, unknowns }
}

fn origin_text(variable: Variable, variables: Variables, line: Int) -> Text {
  if variables.measured_by(variable) is some(name) { return "len({name.text}) from line {line}" }
  "{variables.name_of(variable)?.text else "value"} from line {line}"
}

fn Labels.text(self, gap: Linear) -> Text {
  linear_text(gap, variable => match @unknowns.get(position_of_unknown(variable)) {
    some(label) => label
    none if @variables.measured_by(variable) is not none =>
      "<{origin_text(variable, @variables, @first_line)}>"
    none => @variables.label(@variables.on_entry(variable))
  })
}
