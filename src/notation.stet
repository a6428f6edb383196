// Writes equations and amounts as Python would, so that they can be pasted into a script or a
// command.
part proofs/notation

import big { Integer, Nat }
import ./form { Form, State, Term, Variable, exact_quotient, total, unit, whole }
import ./linear { Linear }
import ./variables { Variables }

// How someone reads an equation, given a value for each name. As in a State, every value is
// multiplied by a common denominator, which is `one`. Reading anything else gives none.
spec data Reader { values: SpecMap<List<u8>, Int>, one: Int }

spec fn Reader.equation(self, text: [u8]) -> Bool? {
  words = text.parts(' ')
  at = try words.find_where(word => word == "==")
  (try @sum(words[..at])) == (try @sum(words[at + 1..]))
}

spec fn Reader.sum(self, words: [[u8]]) -> Int? {
  last = try @product(try words.last())
  if words.size == 1 { return last }
  if words[words.size - 2] != "+" { return none }
  (try @sum(words[..words.size - 2])) + last
}

spec fn Reader.product(self, word: [u8]) -> Int? {
  match word.parts('*') {
    [number] if is_number(number) => value_of_digits(number, 10) * @one
    [name] if is_name(name) => @values.get(name)
    [number, name] if is_number(number) and is_name(name) =>
      value_of_digits(number, 10) * (try @values.get(name))
    else => none
  }
}

spec fn is_number(word: [u8]) -> Bool {
  word.size > 0 and every byte in word { '0' <= byte <= '9' }
}

spec fn is_name(word: [u8]) -> Bool {
  not is_number(word) and not word.has(' ') and not word.has('*') and not word.has('=')
}

// The reader has the state's value for each of the terms' names.
spec fn Reader.knows(self, terms: [Term], variables: Variables, state: State) -> Bool {
  @one == state.of(unit) and every term in terms {
    term.variable == unit
      or (is_name(variables.spelling(term.variable))
        and @values.get(variables.spelling(term.variable)) == state.of(term.variable))
  }
}

// Puts each term on the side where it's positive. The shorter side comes first, unless it's a
// number.
pub fn equation_text(row: Form, variables: Variables) -> Text {
  // What's written is true just where the row is zero.
  claim every reader: Reader {
    every state: State {
      if reader.knows(row.terms, variables, state) {
        reader.equation(result) == some(row.at(state) == 0)
      }
    }
  }

  positive = row.terms.filter(term => term.coefficient.sign() > 0)
  negative = row.terms.filter(term => term.coefficient.sign() < 0)
  is_reversed = negative.size < positive.size and negative.any(term => term.variable != unit)
  left_terms = if is_reversed { negative[..] } else { positive[..] }
  right_terms = if is_reversed { positive[..] } else { negative[..] }
  left = side_text(left_terms, variables)
  right = side_text(right_terms, variables)
  text = "{left} == {right}"
  prove every reader: Reader {
    every state: State {
      if reader.knows(row.terms, variables, state) {
        reader.equation(text) == some(row.at(state) == 0)
      }
    }
  } by {
    prove reader.knows(left_terms, variables, state) and reader.knows(right_terms, variables, state)
    signs_split_total(row.terms, state)
    sides_read_back(
      reader,
      text,
      left,
      right,
      unsigned_total(left_terms, state),
      unsigned_total(right_terms, state),
    )
  }

  text
}

fn side_text(terms: [Term], variables: Variables) -> Text {
  claim is_sum_of(result, terms, variables)

  if terms.is_empty() { return "0" }
  ordered = constant_last(terms)
  var text = ""
  for at, term in ordered {
    invariant if at == 0 { text.is_empty() } else { is_sum_of(text, ordered[..at], variables) }

    spec earlier = text
    word = product_text(
      term.coefficient.magnitude,
      if term.variable == unit { none } else { variables.label(term.variable) },
    )
    if at > 0 { text.add(" + ") }
    text.add(word)
    proof sum_grows(text, earlier, word, ordered[..at], term, variables)
  }

  prove every state: State {
    unsigned_total(ordered, state) == unsigned_total(terms, state)
  }

  text
}

fn product_text(times: Nat, name: Text?) -> Text {
  claim result == product_spelling(times.value(), name is not none, name else "")

  shown = name else return times.decimal()
  if times.to_u64() == 1 { shown } else { "{times.decimal()}*{shown}" }
}

fn constant_last(terms: [Term]) -> List<Term> { terms.sorted_by(term => term.variable == unit) }

pub fn linear_text(linear: Linear, label: fn(Variable) -> Text) -> Text {
  if linear.numerator.is_zero() { return "0" }
  var text = ""
  for i, term in constant_last(linear.numerator.terms) {
    is_negative = term.coefficient.sign() < 0
    if i > 0 {
      text.add(if is_negative { " - " } else { " + " })
    } else if is_negative {
      text.add("-")
    }

    text.add(magnitude_text(term, linear.denominator, label))
  }

  text
}

// Writes a term over a denominator, without its sign, as in 2*x/3.
fn magnitude_text(term: Term, denominator: Integer, label: fn(Variable) -> Text) -> Text {
  factor = term.coefficient.magnitude.gcd(denominator.magnitude).to_integer()
  above = exact_quotient(term.coefficient.abs(), factor)
  below = exact_quotient(denominator, factor)
  product =
    product_text(above.magnitude, if term.variable == unit { none } else { label(term.variable) })
  if below == whole(1) { product } else { "{product}/{below}" }
}
