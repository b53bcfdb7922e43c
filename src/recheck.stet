// When a swap is declared or taken back, each request that uses its symbol is searched again. No
// other can be affected, since a match only ever swaps the arguments of a symbol in the request.
import server/http
import server/jobs
import server/saved_state { Tx }
import ./deriver
import ./matcher
import ./matches { same, supplies }
import ./state { database, State }
import ./term { Sequent, Swaps, Term }
import ./work { Recheck }

const requests_per_change = 100

pub fn add_jobs(edit router: http.Router<Text>) {
  router.background(() => {
    jobs.when_due(database, state => state.rechecks.times(it => it.due), continue_recheck)
  })
}

pub fn replace_swaps(edit state: State, edit tx: Tx, symbols: Swaps) {
  claim every symbol: Text { (state.swaps.row(symbol) is not none) == symbols.has(symbol) }

  // If a symbol is already being rechecked, that starts over.
  claim every symbol: Text {
    state.swaps.row(symbol) == (old state).swaps.row(symbol) or is_at_start(state, symbol)
  }

  // Members may have read their notices under the list that's replaced, so it's remembered.
  claim if (old state).swappable() != symbols {
    any id: Text { state.past_swaps.row(id) == (old state).swappable() }
  }

  declared = state.swappable()
  changed = symbols.difference(declared).union(declared.difference(symbols)).keys()
  if changed.is_empty() { return }

  // With no work left, every notice is up to date, so the lists before this one no longer matter.
  if state.rechecks.size() == 0 and state.searches.size() == 0 and not deriver.has_work(state) {
    state.past_swaps.clear()
  }

  replaced_id = tx.new_id()
  state.past_swaps.insert(replaced_id, declared)
  state.derivation_news.insert(replaced_id, :swaps_changed)

  for done, symbol in changed {
    invariant every other: Text {
      if changed[..done].has(other) {
        (state.swaps.row(other) is not none) == symbols.has(other) and is_at_start(state, other)
      } else {
        state.swaps.row(other) == (old state).swaps.row(other)
      }
    }

    if symbols.has(symbol) {
      state.swaps.insert(symbol, tx.now)
    } else {
      state.swaps.remove(symbol)
    }

    state.rechecks.put(symbol, Recheck { due: tx.now })
  }
}

spec fn is_at_start(state: State, symbol: Text) -> Bool {
  state.rechecks.row(symbol) is some(recheck) and recheck.after is none
}

fn continue_recheck(edit state: State, edit tx: Tx, symbol: Str) {
  progress = state.rechecks.get(symbol) else panic("a recheck that's due is there")
  requests = state.statements.all_with_key(it => it.request_operator, symbol)
  batch = requests.after(progress.after).limit(requests_per_change).to_list()
  for (id, request) in batch { matcher.start_search(edit state, id, request, tx.now) }

  if batch.size < requests_per_change { return state.rechecks.remove(symbol) }
  due = work.next_turn(progress.due, tx.now)
  state.rechecks.put(symbol, Recheck { due, after: batch[batch.size - 1].0 })
}

// Two lists of swaps that agree on a request's operators give it the same matches, with the same
// assumptions left.
pub proof fn other_swaps_change_no_match(
  before: Swaps,
  after: Swaps,
  request: Sequent,
  term: Term,
) {
  require every symbol: Text {
    if request.has_operator(symbol) { before.has(symbol) == after.has(symbol) }
  }

  claim same(before, term, request.conclusion) == same(after, term, request.conclusion)
  claim supplies(before, request, term) == supplies(after, request, term)

  only_its_operators_matter(before, after, term, request.conclusion)
  prove every given in request.assumptions { same(before, term, given) == same(after, term, given) }
}

proof fn only_its_operators_matter(before: Swaps, after: Swaps, a: Term, b: Term) {
  require every symbol: Text {
    if b.has_operator(symbol) { before.has(symbol) == after.has(symbol) }
  }

  claim same(before, a, b) == same(after, a, b)

  if a is :apply(_, xs) and b is :apply(_, ys) {
    prove every i in 0..xs.size, j in 0..ys.size {
      same(before, xs[i], ys[j]) == same(after, xs[i], ys[j])
    } by {
      only_its_operators_matter(before, after, xs[i], ys[j])
    }
  }
}
