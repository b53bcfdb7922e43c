// Background work that's still to do. It's saved in the change that calls for it, so a crash can't
// lose it.
import server/store

// A statement that's being compared with those of the other kind. `shapes` are the index keys that
// are left, and `after` is the last statement that was compared under the first of them.
pub data Search { due: Moment, shapes: List<Text>, after: Text? = none }

pub data SearchIndexes { due: store.Due }

pub SearchIndexes is store.Indexes<Text, Search> {
  fn add_keys(edit self, _id: Text, search: Search) { @due.add(search.due) }
}

// A symbol whose requests are being sent for a new search. `after` is the last that was sent.
pub data Recheck { due: Moment, after: Text? = none }

pub data RecheckIndexes { due: store.Due }

pub RecheckIndexes is store.Indexes<Text, Recheck> {
  fn add_keys(edit self, _symbol: Text, recheck: Recheck) { @due.add(recheck.due) }
}

// A withdrawn statement whose matches and mutes are being removed.
pub data Cleanup { due: Moment }

pub data CleanupIndexes { due: store.Due }

pub CleanupIndexes is store.Indexes<Text, Cleanup> {
  fn add_keys(edit self, _id: Text, cleanup: Cleanup) { @due.add(cleanup.due) }
}

// A removed member whose statements are off the board, and whose rows are being removed.
pub data Removal { due: Moment }

pub data RemovalIndexes { due: store.Due }

pub RemovalIndexes is store.Indexes<Text, Removal> {
  fn add_keys(edit self, _author_id: Text, removal: Removal) { @due.add(removal.due) }
}

// Unfinished work goes to the back of the line, so that a long job doesn't hold up the others.
pub fn next_turn(due: Moment, now: Moment) -> Moment { max(due + 1ms, now) }
