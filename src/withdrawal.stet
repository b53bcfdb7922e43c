// Takes statements off the board. Their matches stop being shown at once. There may be any number
// of them, so the change removes the first few rows and announces those endings, and jobs do the
// rest.
import server/http
import server/jobs
import server/saved_state { Tx }
import ./derivation_inquiry
import ./derivation_news
import ./ending
import ./pair { PairKey }
import ./state { database, State }
import ./work { Cleanup, Removal }

const pairs_per_change = 100
const mutes_per_change = 100

// A statement may have hundreds of index keys, and a full server gives a change little memory.
const statements_per_change = 10

// A change gets about a second, and a row takes time to remove for each of its symbols. So each
// change has one budget, and starts on no more statements or matches once that's spent. It may
// overrun by one match, of about 5,000 symbols at most, and one derivation, of about 100,000.
const symbols_per_change = 50_000

type Budget { symbols_left: Int = symbols_per_change }

fn Budget.spend(edit self, symbol_count: Int) { @symbols_left -= symbol_count }

fn Budget.is_spent(self) -> Bool { @symbols_left <= 0 }

pub fn add_jobs(edit router: http.Router<Text>) {
  router.background(() => {
    jobs.when_due(database, state => state.cleanups.times(it => it.due), continue_cleanup)
  })

  router.background(() => {
    jobs.when_due(database, state => state.removals.times(it => it.due), continue_removal)
  })
}

pub fn withdraw(edit state: State, edit tx: Tx, id: Str) {
  var budget = Budget {}
  withdraw_within(edit state, edit tx, id, edit budget)
}

fn withdraw_within(edit state: State, edit tx: Tx, id: Str, edit budget: Budget) {
  derived_count =
    state.derivation_findings.read(id, finding => finding.notice?.top?.symbol_count() else 0)
  if state.statements.get(id) is some(lemma) and lemma.kind is :proved {
    state.derivation_news.put(id, :withdrawn(derivation_news.topic_of_lemma(lemma)))
  }

  state.statements.remove(id)
  state.searches.remove(id)
  state.endings.remove(id)
  state.derivation_findings.remove(id)
  state.cleanups.insert(id, Cleanup { due: tx.now })
  remove_some_pairs(edit state, edit tx, id, edit budget)
  budget.spend(derived_count else 0)
}

// A member may have more rows than one change can remove, so it's the removal that hides them.
pub fn withdraw_all_by(edit state: State, edit tx: Tx, author_id: Str) {
  claim every id: Text {
    if (old state).statements.row(id)?.author_id == author_id {
      state.row_on_board(id) is none
    } else {
      state.row_on_board(id) == (old state).row_on_board(id)
    }
  }

  state.removals.insert(author_id, Removal { due: tx.now })
  withdraw_some_by(edit state, edit tx, author_id)
}

fn continue_removal(edit state: State, edit tx: Tx, author_id: Str) {
  removal = state.removals.get(author_id) else panic("a removal that's due is there")
  withdraw_some_by(edit state, edit tx, author_id)
  for key in state.mutes.all().under(author_id).limit(mutes_per_change).keys() {
    state.mutes.remove(key)
  }

  if state.statements.count_by(it => it.author, author_id) == 0
      and state.mutes.count_under(author_id) == 0 {
    return state.removals.remove(author_id)
  }

  state.removals.put(author_id, Removal { due: work.next_turn(removal.due, tx.now) })
}

fn withdraw_some_by(edit state: State, edit tx: Tx, author_id: Str) {
  claim has_only_ended_matches(old state, state)
  claim every id: Text {
    identical(state.statements.row(id), (old state).statements.row(id))
      or ((old state).statements.row(id)?.author_id == author_id
        and state.statements.row(id) is none
        and state.endings.row(id) is none
        and state.cleanups.row(id) is not none)
  }

  claim every id: Text {
    identical(state.derivation_findings.row(id), (old state).derivation_findings.row(id))
      or (state.derivation_findings.row(id) is none and state.statements.row(id) is none)
  }

  rows = state.statements.all_with_key(it => it.author, author_id)
  var budget = Budget {}
  for id in rows.limit(statements_per_change).keys() {
    if budget.is_spent() { break }
    withdraw_within(edit state, edit tx, id, edit budget)
  }
}

fn continue_cleanup(edit state: State, edit tx: Tx, id: Str) {
  cleanup = state.cleanups.get(id) else panic("a cleanup that's due is there")
  if state.statements.has(id) { panic("only a withdrawn statement is cleaned up") }
  var budget = Budget {}
  remove_some_pairs(edit state, edit tx, id, edit budget)
  for key in state.mutes.all_with_key(it => it.lemma, id).limit(mutes_per_change).keys() {
    state.mutes.remove(key)
  }

  if state.pairs.count_by(it => it.statement, id) == 0
      and state.mutes.count_by(it => it.lemma, id) == 0 {
    return state.cleanups.remove(id)
  }

  state.cleanups.put(id, Cleanup { due: work.next_turn(cleanup.due, tx.now) })
}

fn remove_some_pairs(edit state: State, edit tx: Tx, id: Str, edit budget: Budget) {
  claim has_only_ended_matches(old state, state)

  rows = state.pairs.all_with_key(it => it.statement, id)
  for key in rows.limit(pairs_per_change).keys() {
    if budget.is_spent() { break }
    budget.spend(state.pairs.read(key, pair => pair.symbol_count()) else panic("it was listed"))
    remove_pair(edit state, edit tx, key)
  }
}

fn remove_pair(edit state: State, edit tx: Tx, key: PairKey) {
  // The request's author hears if the pair had a match, and not if it was only undecided.
  claim if (old state).pairs.row(key)?.saved is not none
      and state.statements.row(key.request_id) is not none {
    state.endings.row(key.request_id) is some(notice) and Tx.new_id returned notice.id
  } else {
    identical(state.endings, old state.endings)
  }

  if state.pairs.get(key)?.saved is some(saved) {
    ending.announce(edit state, edit tx, key.request_id)
    if saved.unmet_count == 0 { derivation_inquiry.open(edit state, key.request_id, tx.now) }
  }

  state.pairs.remove(key)
}

// No pair was added or edited, and each match that went has left a notice for its request's author.
spec fn has_only_ended_matches(before: State, after: State) -> Bool {
  (every key: PairKey {
    identical(after.pairs.row(key), before.pairs.row(key))
      or (after.pairs.row(key) is none
        and (before.pairs.row(key)?.saved is none
          or after.statements.row(key.request_id) is none
          or after.endings.row(key.request_id) is not none))
  })
    and every id: Text {
      identical(after.endings.row(id), before.endings.row(id))
        or after.endings.row(id)?.author_id == after.statements.row(id)?.author_id
    }
}
