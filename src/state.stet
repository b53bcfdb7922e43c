// The stored data. Every change to it has to pass the rules in src/rules.
part rules/follow_ups, rules/notices, rules/permissions

import server/saved_state { Tx }
import server/store { InMemory, Table }
import ./derivation_finding { DerivationFinding, DerivationFindingIndexes }
import ./derivation_inquiry { DerivationInquiry, DerivationInquiryIndexes }
import ./derivation_news { DerivationNews }
import ./ending { Ending, EndingIndexes }
import ./mute { Mute, MuteIndexes, MuteKey }
import ./pair { Pair, PairIndexes, PairKey }
import ./statement { Kind, Statement, StatementIndexes }
import ./term { Swaps }
import ./work {
  Cleanup, CleanupIndexes, Recheck, RecheckIndexes, Removal, RemovalIndexes, Search, SearchIndexes,
}

pub type State {
  // Each name that's invited and hasn't joined yet, and the SHA-256 of its code.
  pub invitations: Table<Text, [u8; 32]> = Table(),

  // A hash of the password that the settings last gave each maintainer, by their id. server/members
  // has its own, but compares a password with that only in a login.
  pub maintainer_passwords: Table<Text, Text> = Table(),

  // A removed member's rows stay here for a moment, so go by `on_board` or `is_on_board`.
  pub statements: Table<Text, Statement, InMemory, StatementIndexes> = Table(),

  // Each symbol whose two arguments may be swapped, and when it was declared.
  pub swaps: Table<Text, Moment> = Table(),

  // The latest lists of swaps to be replaced, each under an id from the moment that it was. Members
  // may have read their notices under these.
  pub past_swaps: Table<Text, Swaps> = Table(),

  pub pairs: Table<PairKey, Pair, InMemory, PairIndexes> = Table(),
  pub endings: Table<Text, Ending, InMemory, EndingIndexes> = Table(),
  pub searches: Table<Text, Search, InMemory, SearchIndexes> = Table(),
  pub rechecks: Table<Text, Recheck, InMemory, RecheckIndexes> = Table(),
  pub cleanups: Table<Text, Cleanup, InMemory, CleanupIndexes> = Table(),
  pub removals: Table<Text, Removal, InMemory, RemovalIndexes> = Table(),

  // These two are under the id of a request.
  pub derivation_findings: Table<Text, DerivationFinding, InMemory, DerivationFindingIndexes> =
    Table(),
  pub derivation_inquiries: Table<Text, DerivationInquiry, InMemory, DerivationInquiryIndexes> =
    Table(),

  // Each is under the id of its lemma, or of the list of swaps that was replaced.
  pub derivation_news: Table<Text, DerivationNews> = Table(),

  // A row stays for a moment after its lemma or its member has gone.
  pub mutes: Table<MuteKey, Mute, InMemory, MuteIndexes> = Table(),
  pub has_marked_old_matches: Bool = false,
}

// A table is saved under the name that it first had, or else old data wouldn't open.
pub State is store.Tables {
  // At first this kept only the lists that came and went while searches were under way.
  past_swaps as "interim_swaps"

  derivation_news as "news"
  derivation_inquiries as "inquiries"
  derivation_findings as "findings"
}

pub const database = saved_state.Database<State>.new()

pub fn State.swappable(self) -> Swaps { Set.of(@swaps.all().keys()) }

// Returns the statement unless it has been withdrawn, by itself or with the rest of its author's.
pub fn State.on_board(self, id: Str) -> Statement? {
  claim result == @row_on_board(id)

  statement = try @statements.get(id)
  if @is_on_board(statement) { statement } else { none }
}

// Asks the same of a row that has just been read from `statements`, without copying it.
pub fn State.is_on_board(self, row: Statement) -> Bool { not @removals.has(row.author_id) }

pub spec fn State.row_on_board(self, id: Str) -> Statement? {
  if @statements.row(id) is some(statement) and @removals.row(statement.author_id) is none {
    statement
  } else {
    none
  }
}

// Whether a match that leaves no assumption is saved for the request. It may no longer hold.
pub fn State.has_answer(self, request_id: Str) -> Bool {
  @pairs.count_by(it => it.answered_request, request_id) > 0
}

pub fn State.is_addressed(self, key: PairKey, pair: Pair) -> Bool {
  @is_by(key.request_id, :wanted, pair.request_author_id)
    and @is_by(key.lemma_id, :proved, pair.lemma_author_id)
}

fn State.is_by(self, id: Str, kind: Kind, author_id: Str) -> Bool {
  @statements.get(id) is some(statement)
    and statement.kind == kind
    and statement.author_id == author_id
}

pub const maintainer_role = 1

pub State is saved_state.Stored {
  keeps_members = true

  // A rule that's followed by `proved require` is proved of every route and job. All are checked at
  // each change too.
  fn rules(before: State, after: State, edit tx: Tx) {
    // A new table won't compile until it's listed here, which is the time to give it rules.
    State {
      invitations: _,
      maintainer_passwords: _,
      statements: _,
      swaps: _,
      past_swaps: _,
      pairs: _,
      endings: _,
      searches: _,
      rechecks: _,
      cleanups: _,
      removals: _,
      derivation_findings: _,
      derivation_inquiries: _,
      derivation_news: _,
      mutes: _,
      has_marked_old_matches: _,
    } = after

    permissions_for_statements(before, after, edit tx)
    permissions_for_swaps(before, after, edit tx)
    permissions_for_members(before, after, edit tx)
    permissions_for_mutes(before, after, edit tx)

    follow_ups_for_matches(before, after, edit tx)
    follow_ups_for_derivations(before, after, edit tx)

    notices_of_matches(before, after, edit tx)
    notices_of_endings(before, after, edit tx)
    notices_of_derivations(before, after, edit tx)

    // Stet leaves those functions' proofs to each route and job only if this has such a line too.
    proved require true
  }
}
