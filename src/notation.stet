// Writes equations and amounts as Python would, so that they can be pasted into a script or a
// command.
import big { Integer }
import ./form { Form, Term, Variable, exact_quotient, unit, whole }
import ./linear { Linear }

// Puts each term on the side where it's positive. The shorter side comes first, unless it's a
// number.
pub fn equation_text(row: Form, label: fn(Variable) -> Text) -> Text {
  positive = row.terms.filter(term => term.coefficient.sign() > 0)
  negative = row.terms.filter(term => term.coefficient.sign() < 0)
  if negative.size < positive.size and negative.any(term => term.variable != unit) {
    "{side_text(negative, label)} == {side_text(positive, label)}"
  } else {
    "{side_text(positive, label)} == {side_text(negative, label)}"
  }
}

fn side_text(terms: [Term], label: fn(Variable) -> Text) -> Text {
  if terms.is_empty() { return "0" }
  constant_last(terms).map(term => magnitude_text(term, whole(1), label)).join(" + ")
}

fn constant_last(terms: [Term]) -> List<Term> { terms.sorted_by(term => term.variable == unit) }

pub fn linear_text(linear: Linear, label: fn(Variable) -> Text) -> Text {
  if linear.numerator.is_zero() { return "0" }
  var text = ""
  for i, term in constant_last(linear.numerator.terms) {
    is_negative = term.coefficient.sign() < 0
    if i > 0 {
      text.add(if is_negative { " - " } else { " + " })
    } else if is_negative {
      text.add("-")
    }

    text.add(magnitude_text(term, linear.denominator, label))
  }

  text
}

// Writes a term over a denominator, without its sign, as in 2*x/3.
fn magnitude_text(term: Term, denominator: Integer, label: fn(Variable) -> Text) -> Text {
  factor = term.coefficient.magnitude.gcd(denominator.magnitude).to_integer()
  above = exact_quotient(term.coefficient.abs(), factor)
  below = exact_quotient(denominator, factor)
  product = if term.variable == unit {
    "{above}"
  } else if above == whole(1) {
    label(term.variable)
  } else {
    "{above}*{label(term.variable)}"
  }

  if below == whole(1) { product } else { "{product}/{below}" }
}
