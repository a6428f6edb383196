// An equation reads back a word at a time, since no name or number has a space or a sign in it.
part of notation

spec fn unsigned_total(terms: [Term], state: State) -> Int {
  terms.sum(term => term.coefficient.magnitude.value() * state.of(term.variable))
}

proof fn signs_split_total(terms: [Term], state: State) {
  claim total(terms, state)
    == unsigned_total(terms.filter(term => term.coefficient.sign() > 0), state)
      - unsigned_total(terms.filter(term => term.coefficient.sign() < 0), state)

  if terms.size > 0 { signs_split_total(terms[..terms.size - 1], state) }
}

spec fn product_spelling(times: Int, has_name: Bool, name: [u8]) -> [u8] {
  require times >= 0

  if not has_name {
    decimal(times)
  } else if times == 1 {
    name
  } else {
    decimal(times) + ['*'] + name
  }
}

spec fn Reader.reads_word(self, word: [u8], value: Int) -> Bool {
  not word.has(' ') and not word.has('=') and @product(word) == some(value)
}

spec fn Reader.reads_side(self, text: [u8], value: Int) -> Bool {
  @sum(text.parts(' ')) == some(value) and every word in text.parts(' ') { word != "==" }
}

spec fn is_sum_of(text: [u8], terms: [Term], variables: Variables) -> Bool {
  every reader: Reader {
    every state: State {
      if reader.knows(terms, variables, state) {
        reader.reads_side(text, unsigned_total(terms, state))
      }
    }
  }
}

proof fn product_reads_back(reader: Reader, times: Int, has_name: Bool, name: [u8], value: Int) {
  require times >= 0
  require if has_name {
    is_name(name) and reader.values.get(name) == value
  } else {
    value == reader.one
  }

  claim reader.reads_word(product_spelling(times, has_name, name), times * value)
}

proof fn side_grows(reader: Reader, side: [u8], sum: Int, word: [u8], value: Int) {
  require reader.reads_side(side, sum), reader.reads_word(word, value)
  claim reader.reads_side(side + " + " + word, sum + value)

  words_around(side, "+", word)
}

proof fn words_around(left: [u8], sign: [u8], right: [u8]) {
  require not sign.has(' ')
  claim (left + [' '] + sign + [' '] + right).parts(' ')
    == left.parts(' ') + [sign] + right.parts(' ')
}

proof fn sum_grows(
  text: [u8],
  earlier: [u8],
  word: [u8],
  done: [Term],
  term: Term,
  variables: Variables,
) {
  require word == product_spelling(
    term.coefficient.magnitude.value(),
    term.variable != unit,
    variables.spelling(term.variable),
  )
  require if done.size == 0 {
    text == word
  } else {
    is_sum_of(earlier, done, variables) and text == earlier + " + " + word
  }

  claim is_sum_of(text, done + [term], variables)

  times = term.coefficient.magnitude.value()
  prove every reader: Reader {
    every state: State {
      if reader.knows(done + [term], variables, state) {
        reader.reads_side(text, unsigned_total(done, state) + times * state.of(term.variable))
      }
    }
  } by {
    value = state.of(term.variable)
    product_reads_back(
      reader,
      times,
      term.variable != unit,
      variables.spelling(term.variable),
      value,
    )
    if done.size > 0 {
      side_grows(reader, earlier, unsigned_total(done, state), word, times * value)
    }
  }
}

proof fn sides_read_back(reader: Reader, text: [u8], left: [u8], right: [u8], a: Int, b: Int) {
  require reader.reads_side(left, a), reader.reads_side(right, b), text == left + " == " + right
  claim reader.equation(text) == some(a == b)

  words_around(left, "==", right)
}
