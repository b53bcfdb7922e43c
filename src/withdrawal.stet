// Takes statements off the board. A statement's matches stop being shown at once, and since there
// may be any number of them, their rows are removed and their endings announced in the background.
import server/http
import server/jobs
import server/saved_state { Tx }
import ./ending
import ./pair { PairKey }
import ./state { database, State }
import ./work { Cleanup, Removal }

const pairs_per_change = 100

// A statement may have hundreds of index keys, and a full server gives a change little memory.
const statements_per_change = 10

pub fn add_jobs(edit router: http.Router<Text>) {
  router.background(() => {
    jobs.when_due(database, state => state.cleanups.times(it => it.due), continue_cleanup)
  })

  router.background(() => {
    jobs.when_due(database, state => state.removals.times(it => it.due), continue_removal)
  })
}

pub fn withdraw(edit state: State, id: Str, now: Moment) {
  state.statements.remove(id)
  state.searches.remove(id)
  state.endings.remove(id)
  state.cleanups.insert(id, Cleanup { due: now })
}

// A member may have more than one change can remove, so this only hides them, and a job does the
// rest.
pub fn withdraw_all_by(edit state: State, author_id: Str, now: Moment) {
  claim every id: Text {
    state.row_on_board(id)
      == if (old state).statements.row(id)?.author_id == author_id {
        none
      } else {
        (old state).row_on_board(id)
      }
  }

  state.removals.insert(author_id, Removal { due: now })
}

fn continue_removal(edit state: State, edit tx: Tx, author_id: Str) {
  removal = state.removals.get(author_id) else panic("a removal that's due is there")
  batch =
    state.statements.all_with_key(it => it.author, author_id).limit(statements_per_change).keys()
  for id in batch { withdraw(edit state, id, tx.now) }
  if state.statements.count_by(it => it.author, author_id) == 0 {
    return state.removals.remove(author_id)
  }

  state.removals.put(author_id, Removal { due: work.next_turn(removal.due, tx.now) })
}

fn continue_cleanup(edit state: State, edit tx: Tx, id: Str) {
  cleanup = state.cleanups.get(id) else panic("a cleanup that's due is there")
  batch = state.pairs.all_with_key(it => it.statement, id).limit(pairs_per_change).keys()
  for key in batch { remove_pair(edit state, edit tx, key) }
  if batch.size < pairs_per_change { return state.cleanups.remove(id) }
  state.cleanups.put(id, Cleanup { due: work.next_turn(cleanup.due, tx.now) })
}

fn remove_pair(edit state: State, edit tx: Tx, key: PairKey) {
  // The request's author hears if the pair had a match, and not if it was only undecided.
  claim if (old state).pairs.row(key)?.saved is not none
      and state.statements.row(key.request_id) is not none {
    state.endings.row(key.request_id) is some(notice) and Tx.new_id returned notice.id
  } else {
    identical(state.endings, old state.endings)
  }

  if state.pairs.get(key)?.saved is not none {
    ending.announce(edit state, edit tx, key.request_id)
  }

  state.pairs.remove(key)
}
