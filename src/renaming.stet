// The harm that a variable's name must never do: decide whether two statements match, or how well.
// The parser numbers a statement's variables, and this says that any other numbering would do.
import ./matches { count_unmet, filled, fits, same, supplies }
import ./term { Sequent, Swaps, Term }

// Variable n of `original` is written `renaming[n]` in `renamed`.
spec fn is_renamed(original: Sequent, renaming: [Term], renamed: Sequent) -> Bool {
  renamed.conclusion == filled(original.conclusion, renaming)
    and renamed.assumptions.size == original.assumptions.size
    and every i in 0..original.assumptions.size {
      renamed.assumptions[i] == filled(original.assumptions[i], renaming)
    }
}

// Does what filling in `first` and then `second` does.
spec fn composed(first: [Term], second: [Term]) -> [Term] {
  first.map(term => filled(term, second)) + second[min(first.size, second.size)..]
}

// A match carries over to the renamed statements, with no more assumptions left. A renaming can be
// undone, so this applies both ways: no match is gained or lost, and the best is as good as before.
pub proof fn renaming_keeps_a_match(
  swaps: Swaps,
  lemma: Sequent,
  request: Sequent,
  substitution: [Term],
  new_lemma: Sequent,
  lemma_undoing: [Term],
  new_request: Sequent,
  request_renaming: [Term],
) {
  require is_renamed(new_lemma, lemma_undoing, lemma)
  require is_renamed(request, request_renaming, new_request)
  require fits(swaps, lemma, request, substitution)

  spec carried = composed(composed(lemma_undoing, substitution), request_renaming)
  claim fits(swaps, new_lemma, new_request, carried)
  claim count_unmet(swaps, new_lemma, new_request, carried)
    <= count_unmet(swaps, lemma, request, substitution)

  prove every pattern: Term, target: Term {
    if same(swaps, filled(filled(pattern, lemma_undoing), substitution), target) {
      same(swaps, filled(pattern, carried), filled(target, request_renaming))
    }
  } by {
    // `carried` does three fillings in turn, and the last of them is done to both sides.
    spec undone = composed(lemma_undoing, substitution)
    filling_twice_composes(pattern, lemma_undoing, substitution)
    filling_twice_composes(pattern, undone, request_renaming)
    matches.filling_keeps_same(swaps, filled(pattern, undone), target, request_renaming)
  }
}

proof fn filling_twice_composes(term: Term, first: [Term], second: [Term]) {
  claim filled(filled(term, first), second) == filled(term, composed(first, second))

  if term is :apply(_, xs) {
    prove every i in 0..xs.size {
      filled(filled(xs[i], first), second) == filled(xs[i], composed(first, second))
    } by {
      filling_twice_composes(xs[i], first, second)
    }
  }
}
