// The harm that a match or a derivation must never do: tell a member that their request follows
// from the board when it doesn't. This says so in terms of what formulas mean, and not of how they
// look.
import ./derivation { Step, proves }
import ./matches { Match, Substitution, filled, same }
import ./state { State }
import ./term { Sequent, Swaps, Term }

pub type Value = u64

// Gives each symbol a value for its arguments' values. Any value but 0 counts as true. A finite
// table can stand for any meaning, since a match involves only finitely many terms.
pub spec data Meaning { entries: List<Entry> }
pub spec data Entry { symbol: Text, arguments: List<Value>, value: Value }

spec fn Meaning.at(self, symbol: Text, arguments: List<Value>) -> Value {
  opaque
  index = @entries.find_where(entry => entry.symbol == symbol and entry.arguments == arguments)
  if index is some(found) { @entries[found].value } else { 0 }
}

spec fn value(meaning: Meaning, variables: [Value], term: Term) -> Value {
  match term {
    :variable(n) => variables.get(n) else 0
    :apply(symbol, arguments) =>
      meaning.at(symbol, arguments.map(argument => value(meaning, variables, argument)))
  }
}

spec fn commutes(meaning: Meaning, symbol: Text, x: Value, y: Value) -> Bool {
  meaning.at(symbol, [x, y]) == meaning.at(symbol, [y, x])
}

spec fn respects(meaning: Meaning, swaps: Swaps) -> Bool {
  every symbol: Text, x: Value, y: Value {
    if swaps.has(symbol) { commutes(meaning, symbol, x, y) }
  }
}

spec fn values(meaning: Meaning, variables: [Value], terms: [Term]) -> [Value] {
  terms.map(term => value(meaning, variables, term))
}

// What the lemma's variables stand for, when the request's stand for `variables`.
spec fn lemma_values(meaning: Meaning, variables: [Value], substitution: [Term]) -> [Value] {
  values(meaning, variables, substitution) + variables[min(substitution.size, variables.size)..]
}

spec fn holds(meaning: Meaning, variables: [Value], sequent: Sequent) -> Bool {
  value(meaning, variables, sequent.conclusion) != 0
    or any assumption in sequent.assumptions { value(meaning, variables, assumption) == 0 }
}

// Whatever the symbols mean, if the declared swaps are valid and the lemma is true, then so is a
// request that it answers.
pub proof fn an_answered_request_follows(
  meaning: Meaning,
  variables: [Value],
  swaps: Swaps,
  lemma: Sequent,
  request: Sequent,
  substitution: Substitution,
) {
  require respects(meaning, swaps)
  require holds(meaning, lemma_values(meaning, variables, substitution), lemma)
  claim if matches.verify(swaps, lemma, request, substitution) is some(found)
      and found.answers_request() {
    holds(meaning, variables, request)
  }

  prove every pattern: Term, target: Term {
    if same(swaps, filled(pattern, substitution), target) {
      value(meaning, lemma_values(meaning, variables, substitution), pattern)
        == value(meaning, variables, target)
    }
  } by {
    filling_keeps_the_value(meaning, variables, pattern, substitution)
    swaps_keep_the_value(meaning, variables, swaps, filled(pattern, substitution), target)
  }
}

spec fn has_true_lemmas(meaning: Meaning, state: State) -> Bool {
  every id: Text, variables: [Value] {
    if state.row_on_board(id) is some(lemma) and lemma.kind is :proved {
      holds(meaning, variables, lemma.sequent)
    }
  }
}

// Whatever the symbols mean, if the declared swaps are valid and the lemmas on the board are true,
// then so is a request that has a derivation.
pub proof fn a_derived_request_follows(
  meaning: Meaning,
  variables: [Value],
  state: State,
  swaps: Swaps,
  request: Sequent,
  top: Step,
) {
  require respects(meaning, swaps) and has_true_lemmas(meaning, state)
  claim if derivation.is_derivation(state, swaps, request, top) {
    holds(meaning, variables, request)
  }

  a_goal_follows(meaning, variables, state, swaps, request, request.conclusion, top, 4)
}

proof fn a_goal_follows(
  meaning: Meaning,
  variables: [Value],
  state: State,
  swaps: Swaps,
  request: Sequent,
  goal: Term,
  step: Step,
  levels: Int,
) {
  require respects(meaning, swaps) and has_true_lemmas(meaning, state)
  claim if proves(state, swaps, request, goal, step, levels)
      and every given in request.assumptions { value(meaning, variables, given) != 0 } {
    value(meaning, variables, goal) != 0
  }

  decreases levels

  if proves(state, swaps, request, goal, step, levels)
      and (every given in request.assumptions { value(meaning, variables, given) != 0 })
      and state.row_on_board(step.lemma_id) is some(lemma) {
    spec inner = lemma_values(meaning, variables, step.substitution)
    spec assumptions = lemma.sequent.assumptions
    prove every i in 0..assumptions.size { value(meaning, inner, assumptions[i]) != 0 } by {
      spec needed = filled(assumptions[i], step.substitution)
      filling_keeps_the_value(meaning, variables, assumptions[i], step.substitution)
      if step.premises[i] is some(below) {
        a_goal_follows(meaning, variables, state, swaps, request, needed, below, levels - 1)
      } else {
        prove every given in request.assumptions {
          if same(swaps, needed, given) { value(meaning, variables, needed) != 0 }
        } by {
          swaps_keep_the_value(meaning, variables, swaps, needed, given)
        }
      }
    }

    // So the lemma gives its formula, which is the goal.
    prove holds(meaning, inner, lemma.sequent)
    spec concluded = filled(lemma.sequent.conclusion, step.substitution)
    filling_keeps_the_value(meaning, variables, lemma.sequent.conclusion, step.substitution)
    swaps_keep_the_value(meaning, variables, swaps, concluded, goal)
  }
}

proof fn filling_keeps_the_value(
  meaning: Meaning,
  variables: [Value],
  term: Term,
  substitution: [Term],
) {
  claim value(meaning, variables, filled(term, substitution))
    == value(meaning, lemma_values(meaning, variables, substitution), term)

  if term is :apply(_, xs) and filled(term, substitution) is :apply(_, ys) {
    spec inner = lemma_values(meaning, variables, substitution)
    prove every i in 0..xs.size {
      value(meaning, variables, ys[i]) == value(meaning, inner, xs[i])
    } by {
      filling_keeps_the_value(meaning, variables, xs[i], substitution)
    }
  }
}

proof fn swaps_keep_the_value(
  meaning: Meaning,
  variables: [Value],
  swaps: Swaps,
  a: Term,
  b: Term,
) {
  require respects(meaning, swaps)
  claim if same(swaps, a, b) { value(meaning, variables, a) == value(meaning, variables, b) }

  if a is :apply(symbol, xs) and b is :apply(_, ys) and same(swaps, a, b) {
    spec left = values(meaning, variables, xs)
    spec right = values(meaning, variables, ys)
    if every i in 0..xs.size { same(swaps, xs[i], ys[i]) } {
      prove every i in 0..xs.size { left[i] == right[i] } by {
        swaps_keep_the_value(meaning, variables, swaps, xs[i], ys[i])
      }
    } else {
      swaps_keep_the_value(meaning, variables, swaps, xs[0], ys[1])
      swaps_keep_the_value(meaning, variables, swaps, xs[1], ys[0])
      prove commutes(meaning, symbol, left[0], left[1])
    }
  }
}
