// The harm that a match must never do: tell a member that their request is answered when it doesn't
// follow from the lemma. This says so in terms of what formulas mean, and not of how they look.
import ./matches { Match, Substitution, filled, same }
import ./term { Sequent, Swaps, Term }

pub type Value = u64

// Gives each symbol a value for its arguments' values. Any value but 0 counts as true. A finite
// table can stand for any meaning, since a match involves only finitely many terms.
pub spec data Meaning { entries: List<Entry> }
pub spec data Entry { symbol: Text, arguments: List<Value>, value: Value }

spec fn Meaning.at(self, symbol: Text, arguments: List<Value>) -> Value {
  opaque
  index = @entries.find_where(entry => entry.symbol == symbol and entry.arguments == arguments)
  if index is some(found) { @entries[found].value } else { 0 }
}

spec fn value(meaning: Meaning, variables: [Value], term: Term) -> Value {
  match term {
    :variable(n) => variables.get(n) else 0
    :apply(symbol, arguments) =>
      meaning.at(symbol, arguments.map(argument => value(meaning, variables, argument)))
  }
}

spec fn commutes(meaning: Meaning, symbol: Text, x: Value, y: Value) -> Bool {
  meaning.at(symbol, [x, y]) == meaning.at(symbol, [y, x])
}

spec fn respects(meaning: Meaning, swaps: Swaps) -> Bool {
  every symbol: Text, x: Value, y: Value {
    if swaps.has(symbol) { commutes(meaning, symbol, x, y) }
  }
}

spec fn values(meaning: Meaning, variables: [Value], terms: [Term]) -> [Value] {
  terms.map(term => value(meaning, variables, term))
}

// What the lemma's variables stand for, when the request's stand for `variables`.
spec fn lemma_values(meaning: Meaning, variables: [Value], substitution: [Term]) -> [Value] {
  values(meaning, variables, substitution) + variables[min(substitution.size, variables.size)..]
}

spec fn holds(meaning: Meaning, variables: [Value], sequent: Sequent) -> Bool {
  value(meaning, variables, sequent.conclusion) != 0
    or any assumption in sequent.assumptions { value(meaning, variables, assumption) == 0 }
}

// Whatever the symbols mean, if the declared swaps are valid and the lemma is true, then so is a
// request that it answers.
pub proof fn an_answered_request_follows(
  meaning: Meaning,
  variables: [Value],
  swaps: Swaps,
  lemma: Sequent,
  request: Sequent,
  substitution: Substitution,
) {
  require respects(meaning, swaps)
  require holds(meaning, lemma_values(meaning, variables, substitution), lemma)
  claim if matches.verify(swaps, lemma, request, substitution) is some(found)
      and found.answers_request() {
    holds(meaning, variables, request)
  }

  prove every pattern: Term, target: Term {
    if same(swaps, filled(pattern, substitution), target) {
      value(meaning, lemma_values(meaning, variables, substitution), pattern)
        == value(meaning, variables, target)
    }
  } by {
    filling_keeps_the_value(meaning, variables, pattern, substitution)
    swaps_keep_the_value(meaning, variables, swaps, filled(pattern, substitution), target)
  }
}

proof fn filling_keeps_the_value(
  meaning: Meaning,
  variables: [Value],
  term: Term,
  substitution: [Term],
) {
  claim value(meaning, variables, filled(term, substitution))
    == value(meaning, lemma_values(meaning, variables, substitution), term)

  if term is :apply(_, xs) and filled(term, substitution) is :apply(_, ys) {
    spec inner = lemma_values(meaning, variables, substitution)
    prove every i in 0..xs.size {
      value(meaning, variables, ys[i]) == value(meaning, inner, xs[i])
    } by {
      filling_keeps_the_value(meaning, variables, xs[i], substitution)
    }
  }
}

proof fn swaps_keep_the_value(
  meaning: Meaning,
  variables: [Value],
  swaps: Swaps,
  a: Term,
  b: Term,
) {
  require respects(meaning, swaps)
  claim if same(swaps, a, b) { value(meaning, variables, a) == value(meaning, variables, b) }

  if a is :apply(symbol, xs) and b is :apply(_, ys) and same(swaps, a, b) {
    spec left = values(meaning, variables, xs)
    spec right = values(meaning, variables, ys)
    if every i in 0..xs.size { same(swaps, xs[i], ys[i]) } {
      prove every i in 0..xs.size { left[i] == right[i] } by {
        swaps_keep_the_value(meaning, variables, swaps, xs[i], ys[i])
      }
    } else {
      swaps_keep_the_value(meaning, variables, swaps, xs[0], ys[1])
      swaps_keep_the_value(meaning, variables, swaps, xs[1], ys[0])
      prove commutes(meaning, symbol, left[0], left[1])
    }
  }
}
