// Writes equations as Python would, so that they can be pasted into a script or a command.
import ./form { Form, Term, Variable, unit, whole }

// Puts each term on the side where it's positive. The shorter side comes first, unless it's a
// number.
pub fn equation_text(row: Form, label: fn(Variable) -> Text) -> Text {
  positive = row.terms.filter(term => term.coefficient.sign() > 0)
  negative = row.terms.filter(term => term.coefficient.sign() < 0)
  if negative.size < positive.size and negative.any(term => term.variable != unit) {
    "{side_text(negative, label)} == {side_text(positive, label)}"
  } else {
    "{side_text(positive, label)} == {side_text(negative, label)}"
  }
}

fn side_text(terms: [Term], label: fn(Variable) -> Text) -> Text {
  if terms.is_empty() { return "0" }
  constant_last(terms).map(term => magnitude_text(term, label)).join(" + ")
}

fn constant_last(terms: [Term]) -> List<Term> { terms.sorted_by(term => term.variable == unit) }

fn magnitude_text(term: Term, label: fn(Variable) -> Text) -> Text {
  size = term.coefficient.abs()
  if term.variable == unit {
    "{size}"
  } else if size == whole(1) {
    label(term.variable)
  } else {
    "{size}*{label(term.variable)}"
  }
}
