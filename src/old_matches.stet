// A match from before there were mutes has no record of whether it once answered its request, and
// the lists of swaps that would tell are mostly forgotten. A mute mustn't hide the notice that a
// request is open again, so the first start marks each match that may have been an answer.
import server/rules
import ./matches
import ./pair { Pair, PairKey, SavedMatch }
import ./search
import ./state { database, State }
import ./term { Sequent }

const pairs_per_change = 100

// Call this before any route or job runs. After a crash it starts over.
pub fn mark_former_answers() {
  board = database.state()
  if board.has_marked_old_matches { return }
  for keys in possible_answers(board).chunks(pairs_per_change) {
    database.change(rules.no_caller(), (state, tx) => {
      tx.allow_when_full()
      for key in keys { mark(edit state, key) }
    })
  }

  database.change(rules.no_caller(), (state, tx) => {
    tx.allow_when_full()
    state.has_marked_old_matches = true
  })
}

fn possible_answers(state: State) -> List<PairKey> {
  // Ids are in the order of time, and if any list of swaps was kept, so was the last to be
  // replaced. The earliest builds often kept none, and then the swaps may have changed at any time.
  last_change = state.past_swaps.all().reversed().limit(1).keys().first()
  var keys = List<PairKey>()
  for row in state.pairs.all() {
    key = row.key()
    if last_change is some(id) and id < max(key.request_id, key.lemma_id) { continue }
    if row.value().saved?.has_answered() != false { continue }
    request = state.on_board(key.request_id) else continue
    lemma = state.on_board(key.lemma_id) else continue
    if could_answer(lemma.sequent, request.sequent) { keys.push(key) }
  }

  keys
}

// A swap never leaves a match more assumptions, so it's enough to try them all at once.
fn could_answer(lemma: Sequent, request: Sequent) -> Bool {
  if request.assumptions.is_empty() { return lemma.assumptions.is_empty() }
  swaps = request.operators()
  outcome = search.best_substitution(swaps, lemma, request)
  if outcome.gave_up { return true }
  substitution = outcome.substitution else return false
  matches.verify(swaps, lemma, request, substitution)?.answers_request() == true
}

fn mark(edit state: State, key: PairKey) {
  pair = state.pairs.get(key) else panic("nothing else is changing the pairs")
  saved = pair.saved else panic("only a match is marked")
  if pair.is_answer() or not state.is_addressed(key, pair) {
    panic("only a match on the board that leaves an assumption is marked")
  }

  state.pairs.put(key, Pair { ..pair, saved: SavedMatch { ..saved, was_answer: true } })
}
