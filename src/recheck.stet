// When a swap is declared or taken back, each request that uses its symbol is searched again. No
// other can be affected, since a match only ever swaps the arguments of a symbol in the request.
import server/http
import server/jobs
import server/saved_state { Tx }
import ./matcher
import ./state { database, State }
import ./term { Swaps }
import ./work { Recheck }

const requests_per_change = 100

pub fn add_jobs(edit router: http.Router<Text>) {
  router.background(() => {
    jobs.when_due(database, state => state.rechecks.times(it => it.due), continue_recheck)
  })
}

// Call this when the list `replaced` gives way to one that differs in the symbols `changed`. If one
// of those is already being rechecked, that starts over.
pub fn start(edit state: State, edit tx: Tx, replaced: Swaps, changed: Set<Text>) {
  if changed.is_empty() { return }
  if state.rechecks.size() == 0 and state.searches.size() == 0 {
    state.interim_swaps.clear()  // Every notice is up to date.
  } else {
    state.interim_swaps.insert(tx.new_id(), replaced)
  }

  for symbol in changed { state.rechecks.put(symbol, Recheck { due: tx.now }) }
}

fn continue_recheck(edit state: State, edit tx: Tx, symbol: Str) {
  progress = state.rechecks.get(symbol) else panic("a recheck that's due is there")
  requests = state.statements.all_with_key(it => it.request_operator, symbol)
  batch = requests.after(progress.after).limit(requests_per_change).to_list()
  for (id, request) in batch { matcher.start_search(edit state, id, request, tx.now) }

  if batch.size < requests_per_change { return state.rechecks.remove(symbol) }
  due = work.next_turn(progress.due, tx.now)
  state.rechecks.put(symbol, Recheck { due, after: batch[batch.size - 1].0 })
}
