// Takes a statement off the board. Its matches stop being shown at once, and since there may be any
// number of them, their rows are removed in the background.
import server/http
import server/jobs
import server/saved_state { Tx }
import ./state { database, State }
import ./work { Cleanup }

const pairs_per_change = 100

pub fn add_jobs(edit router: http.Router<Text>) {
  router.background(() => {
    jobs.when_due(database, state => state.cleanups.times(it => it.due), continue_cleanup)
  })
}

pub fn withdraw(edit state: State, id: Str, now: Moment) {
  state.statements.remove(id)
  state.searches.remove(id)
  state.cleanups.insert(id, Cleanup { due: now })
}

fn continue_cleanup(edit state: State, edit tx: Tx, id: Str) {
  cleanup = state.cleanups.get(id) else panic("a cleanup that's due is there")
  removed = state.pairs.remove_range_by(it => it.statement, :exactly(id), limit: pairs_per_change)
  if removed.size < pairs_per_change { return state.cleanups.remove(id) }
  state.cleanups.put(id, Cleanup { due: work.next_turn(cleanup.due, tx.now) })
}
