// Decides whether a substitution turns a lemma into a request. This module alone can make a Match,
// so however a substitution was found, it's announced only after `verify` has passed it.
part proofs/matches

import ./term { Sequent, Swaps, Term }

// Item n is what the lemma's variable n is filled with.
pub type Substitution = List<Term>

// `unmet` has the positions of the lemma's assumptions that the request doesn't supply.
pub check Match { pub readonly substitution: Substitution, pub readonly unmet: List<Size> }

// Two terms are the same if one can be made from the other by declared swaps.
pub spec fn same(swaps: Swaps, a: Term, b: Term) -> Bool {
  match a {
    :variable(m) => b is :variable(n) and m == n
    :apply(f, xs) => b is :apply(g, ys)
      and f == g
      and xs.size == ys.size
      and ((every i in 0..xs.size { same(swaps, xs[i], ys[i]) })
        or (xs.size == 2
          and swaps.has(f)
          and same(swaps, xs[0], ys[1])
          and same(swaps, xs[1], ys[0])))
  }
}

pub spec fn filled(term: Term, substitution: [Term]) -> Term {
  match term {
    :variable(n) => if n < substitution.size { substitution[n] } else { term }
    :apply(symbol, arguments) =>
      :apply(symbol, arguments.map(argument => filled(argument, substitution)))
  }
}

pub spec fn supplies(swaps: Swaps, request: Sequent, assumption: Term) -> Bool {
  any given in request.assumptions { same(swaps, assumption, given) }
}

// The substitution turns the lemma's conclusion into the request's.
pub spec fn fits(swaps: Swaps, lemma: Sequent, request: Sequent, substitution: [Term]) -> Bool {
  same(swaps, filled(lemma.conclusion, substitution), request.conclusion)
}

pub spec fn count_unmet(
  swaps: Swaps,
  lemma: Sequent,
  request: Sequent,
  substitution: [Term],
) -> Int {
  lemma.assumptions.count(
    assumption => not supplies(swaps, request, filled(assumption, substitution))
  )
}

pub fn verify(swaps: Swaps, lemma: Sequent, request: Sequent, substitution: [Term]) -> Match? {
  claim (result is not none)
    == same(swaps, filled(lemma.conclusion, substitution), request.conclusion)
  claim if result is some(found) { found.substitution == substitution }
  claim if result is some(found) {
    every i in 0..lemma.assumptions.size {
      found.unmet.has(i) == not supplies(swaps, request, filled(lemma.assumptions[i], substitution))
    }
  }

  claim if result is some(found) {
    every i in found.unmet { i < lemma.assumptions.size }
  }

  claim if result is some(found) {
    found.unmet.size == count_unmet(swaps, lemma, request, substitution)
  }

  if not becomes(swaps, lemma.conclusion, substitution, request.conclusion) { return none }
  var unmet = List<Size>()
  for index, assumption in lemma.assumptions {
    invariant unmet.size == lemma.assumptions[..index].count(
      it => not supplies(swaps, request, filled(it, substitution))
    )

    is_supplied = request.assumptions.any(given => becomes(swaps, assumption, substitution, given))
    if not is_supplied { unmet.push(index) }
  }

  Match { substitution, unmet }
}

pub fn Match.answers_request(self) -> Bool { @unmet.is_empty() }

pub fn fill(term: Term, substitution: [Term]) -> Term {
  claim result == filled(term, substitution)

  match term {
    :variable(number) => substitution[number]
    :apply(symbol, arguments) =>
      :apply(symbol, arguments.map(argument => fill(argument, substitution)))
  }
}

// This never fills the pattern in, since one that repeats a variable would grow a hundredfold.
pub fn becomes(swaps: Swaps, pattern: Term, substitution: [Term], target: Term) -> Bool {
  claim result == same(swaps, filled(pattern, substitution), target)

  match pattern {
    :variable(number) => is_same(swaps, substitution[number], target)
    :apply(f, xs) => {
      :apply(g, ys) = target else return false
      if f != g or xs.size != ys.size { return false }
      for index, x in xs {
        if not becomes(swaps, x, substitution, ys[index]) {
          return xs.size == 2
            and swaps.has(f)
            and becomes(swaps, xs[0], substitution, ys[1])
            and becomes(swaps, xs[1], substitution, ys[0])
        }
      }

      true
    }
  }
}

// Each node of `a` is compared with each node of `b` at most once, however many swaps there are.
fn is_same(swaps: Swaps, a: Term, b: Term) -> Bool {
  claim result == same(swaps, a, b)

  :apply(f, xs) = a else return a == b
  :apply(g, ys) = b else return false
  if f != g or xs.size != ys.size { return false }
  for index, x in xs {
    if not is_same(swaps, x, ys[index]) {
      return xs.size == 2
        and swaps.has(f)
        and is_same(swaps, xs[0], ys[1])
        and is_same(swaps, xs[1], ys[0])
    }
  }

  true
}
