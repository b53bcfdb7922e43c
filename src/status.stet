// Whether a request is still open. That isn't stored, but worked out from the matches that hold
// now, so a request reopens the moment that its lemma or a swap is withdrawn.
import json { Json }
import ./matches { Substitution, filled, same, supplies }
import ./pair { PairKey }
import ./state { State }
import ./term { Sequent, Swaps }

pub type Status = open | answered
pub Status is Json

spec fn answers(
  swaps: Swaps,
  lemma: Sequent,
  request: Sequent,
  substitution: Substitution,
) -> Bool {
  same(swaps, filled(lemma.conclusion, substitution), request.conclusion)
    and every assumption in lemma.assumptions {
      supplies(swaps, request, filled(assumption, substitution))
    }
}

pub spec fn is_saved_answer(state: State, swaps: Swaps, key: PairKey, request: Sequent) -> Bool {
  state.pairs.row(key) is some(pair)
    and pair.saved is some(saved)
    and saved.unmet_count == 0
    and state.row_on_board(key.lemma_id) is some(lemma)
    and lemma.kind is :proved
    and answers(swaps, lemma.sequent, request, saved.substitution)
}

pub fn of_request(state: State, swaps: Swaps, id: Str, request: Sequent) -> Status {
  // A request stays open unless it supplies every assumption of a lemma that's on the board.
  claim if result is :answered {
    any lemma_id: Text, substitution: Substitution {
      state.row_on_board(lemma_id) is some(lemma)
        and lemma.kind is :proved
        and answers(swaps, lemma.sequent, request, substitution)
    }
  }

  // And it's answered once such a match has been saved, for as long as the match holds.
  claim every key: PairKey {
    if key.request_id == id and is_saved_answer(state, swaps, key, request) { result is :answered }
  }

  for row in state.pairs.all_with_key(it => it.answered_request, id) {
    invariant every key: PairKey {
      if key.request_id == id and is_saved_answer(state, swaps, key, request) {
        _rest.rows_left().has(key)
      }
    }

    saved = row.value().saved else panic("only a pair with a match is in this index")
    (lemma_id, substitution) = (row.key().lemma_id, saved.substitution)
    lemma = state.on_board(lemma_id) else continue
    if lemma.kind is :proved and is_answer(swaps, lemma.sequent, request, substitution) {
      return :answered
    }
  }

  :open
}

fn is_answer(swaps: Swaps, lemma: Sequent, request: Sequent, substitution: Substitution) -> Bool {
  claim result == answers(swaps, lemma, request, substitution)

  found = matches.verify(swaps, lemma, request, substitution) else return false
  found.answers_request()
}
