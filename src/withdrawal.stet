// Takes a statement off the board. Its matches stop being shown at once, and since there may be any
// number of them, their rows are removed and their endings announced in the background.
import server/http
import server/jobs
import server/saved_state { Tx }
import ./ending
import ./pair { PairKey }
import ./state { database, State }
import ./work { Cleanup }

const pairs_per_change = 100

pub fn add_jobs(edit router: http.Router<Text>) {
  router.background(() => {
    jobs.when_due(database, state => state.cleanups.times(it => it.due), continue_cleanup)
  })
}

pub fn withdraw(edit state: State, id: Str, now: Moment) {
  state.statements.remove(id)
  state.searches.remove(id)
  state.endings.remove(id)
  state.cleanups.insert(id, Cleanup { due: now })
}

fn continue_cleanup(edit state: State, edit tx: Tx, id: Str) {
  cleanup = state.cleanups.get(id) else panic("a cleanup that's due is there")
  batch = state.pairs.all_with_key(it => it.statement, id).limit(pairs_per_change).keys()
  for key in batch { remove_pair(edit state, edit tx, key) }
  if batch.size < pairs_per_change { return state.cleanups.remove(id) }
  state.cleanups.put(id, Cleanup { due: work.next_turn(cleanup.due, tx.now) })
}

fn remove_pair(edit state: State, edit tx: Tx, key: PairKey) {
  // The request's author hears if the pair had a match, and not if it was only undecided.
  claim if (old state).pairs.row(key)?.saved is not none
      and state.statements.row(key.request_id) is not none {
    state.endings.row(key.request_id) is some(notice) and Tx.new_id returned notice.id
  } else {
    identical(state.endings, old state.endings)
  }

  if state.pairs.get(key)?.saved is not none {
    ending.announce(edit state, edit tx, key.request_id)
  }

  state.pairs.remove(key)
}
