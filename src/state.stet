// The stored data, and the rules that every change to it follows.
import server/saved_state { Tx }
import server/store { InMemory, Table }
import ./derivation_finding { DerivationFinding, DerivationFindingIndexes }
import ./derivation_inquiry { DerivationInquiry, DerivationInquiryIndexes }
import ./derivation_news { DerivationNews }
import ./ending { Ending, EndingIndexes }
import ./mute { Mute, MuteIndexes, MuteKey }
import ./pair { Pair, PairIndexes, PairKey }
import ./statement { Kind, Statement, StatementIndexes }
import ./term { Swaps }
import ./work {
  Cleanup, CleanupIndexes, Recheck, RecheckIndexes, Removal, RemovalIndexes, Search, SearchIndexes,
}

pub type State {
  // Each name that's invited and hasn't joined yet, and the SHA-256 of its code.
  pub invitations: Table<Text, [u8; 32]> = Table(),

  // A hash of the password that the settings last gave each maintainer, by their id. server/members
  // has its own, but compares a password with that only in a login.
  pub maintainer_passwords: Table<Text, Text> = Table(),

  // A removed member's rows stay here for a moment, so show a statement by way of `on_board`.
  pub statements: Table<Text, Statement, InMemory, StatementIndexes> = Table(),

  // Each symbol whose two arguments may be swapped, and when it was declared.
  pub swaps: Table<Text, Moment> = Table(),

  // The latest lists of swaps to be replaced, each under an id from the moment that it was. Members
  // may have read their notices under these.
  pub past_swaps: Table<Text, Swaps> = Table(),

  pub pairs: Table<PairKey, Pair, InMemory, PairIndexes> = Table(),
  pub endings: Table<Text, Ending, InMemory, EndingIndexes> = Table(),
  pub searches: Table<Text, Search, InMemory, SearchIndexes> = Table(),
  pub rechecks: Table<Text, Recheck, InMemory, RecheckIndexes> = Table(),
  pub cleanups: Table<Text, Cleanup, InMemory, CleanupIndexes> = Table(),
  pub removals: Table<Text, Removal, InMemory, RemovalIndexes> = Table(),

  // These two are under the id of a request.
  pub derivation_findings: Table<Text, DerivationFinding, InMemory, DerivationFindingIndexes> =
    Table(),
  pub derivation_inquiries: Table<Text, DerivationInquiry, InMemory, DerivationInquiryIndexes> =
    Table(),

  // Each is under the id of its lemma, or of the list of swaps that was replaced.
  pub derivation_news: Table<Text, DerivationNews> = Table(),

  // A row stays for a moment after its lemma or its member has gone.
  pub mutes: Table<MuteKey, Mute, InMemory, MuteIndexes> = Table(),
  pub has_marked_old_matches: Bool = false,
}

// A table is saved under the name that it first had, or else old data wouldn't open.
pub State is store.Tables {
  // At first this kept only the lists that came and went while searches were under way.
  past_swaps as "interim_swaps"

  derivation_news as "news"
  derivation_inquiries as "inquiries"
  derivation_findings as "findings"
}

pub const database = saved_state.Database<State>.new()

pub fn State.swappable(self) -> Swaps { Set.of(@swaps.all().keys()) }

// Returns the statement unless it has been withdrawn, by itself or with the rest of its author's.
pub fn State.on_board(self, id: Str) -> Statement? {
  claim result == @row_on_board(id)

  statement = try @statements.get(id)
  if @removals.has(statement.author_id) { none } else { statement }
}

pub spec fn State.row_on_board(self, id: Str) -> Statement? {
  if @statements.row(id) is some(statement) and @removals.row(statement.author_id) is none {
    statement
  } else {
    none
  }
}

// Whether a match that leaves no assumption is saved for the request. It may no longer hold.
pub fn State.has_answer(self, request_id: Str) -> Bool {
  @pairs.count_by(it => it.answered_request, request_id) > 0
}

pub fn State.is_addressed(self, key: PairKey, pair: Pair) -> Bool {
  @is_by(key.request_id, :wanted, pair.request_author_id)
    and @is_by(key.lemma_id, :proved, pair.lemma_author_id)
}

fn State.is_by(self, id: Str, kind: Kind, author_id: Str) -> Bool {
  @statements.get(id) is some(statement)
    and statement.kind == kind
    and statement.author_id == author_id
}

pub const maintainer_role = 1
const max_statements_per_member = 10_000

pub State is saved_state.Stored {
  keeps_members = true

  fn rules(before: State, after: State, edit tx: Tx) {
    // A new table won't compile until it's listed here.
    State {
      invitations,
      maintainer_passwords: _,
      statements,
      swaps,
      pairs,
      endings,
      derivation_findings: findings,
      past_swaps: _,
      searches,
      rechecks,
      cleanups,
      removals,
      derivation_inquiries: inquiries,
      derivation_news: news,
      mutes,
      has_marked_old_matches: _,
    } = after

    // Readers see the name and not the id, so both have to be the member's.
    own_name = statements.all_new_values(
      before.statements,
      row => (row.author_id, row.author_name),
      ((id, name)) => id == tx.user_id and tx.members.get(id)?.name == name,
    )
    kept_own_name = tx.keeps_rule("a member posts only in their own name", own_name)
    proved require kept_own_name

    may_withdraw = tx.role >= maintainer_role or statements.all_old_rows(before.statements, row => {
      row.author_id == tx.user_id or before.removals.has(row.author_id)
    })

    kept_may_withdraw =
      tx.keeps_rule("only its author or a maintainer withdraws a statement", may_withdraw)
    proved require kept_may_withdraw

    removed_by_maintainer = removals.all_changes(before.removals, (_, was, _) => {
      was is not none or tx.role >= maintainer_role
    })

    kept_removed_by_maintainer =
      tx.keeps_rule("only a maintainer removes a member", removed_by_maintainer)
    proved require kept_removed_by_maintainer

    stays_withdrawn = removals.all_changes(before.removals, (id, _, now) => {
      now is not none or statements.count_by(it => it.author, id) == 0
    })

    kept_stays_withdrawn =
      tx.keeps_rule("a removed member's statements never come back", stays_withdrawn)
    proved require kept_stays_withdrawn

    // A match is about the statements as they were posted.
    never_edited =
      statements.all_changes(before.statements, (_, was, now) => was is none or now is none)
    kept_never_edited = tx.keeps_rule("a statement is never edited", never_edited)
    proved require kept_never_edited

    within_quota = statements.all_new_values(
      before.statements,
      row => row.author_id,
      id => statements.count_by(it => it.author, id) <= max_statements_per_member,
    )
    tx.guard_rule(
      "a member has at most 10,000 statements",
      within_quota,
      message: "You have too many statements.",
    )

    by_maintainer = swaps.all_changes(before.swaps, (_, _, _) => tx.role >= maintainer_role)
    kept_by_maintainer = tx.keeps_rule("only a maintainer changes the swaps", by_maintainer)
    proved require kept_by_maintainer

    invited_by_maintainer = invitations.all_changes(before.invitations, (_, _, now) => {
      now is none or tx.role >= maintainer_role
    })

    kept_invited_by_maintainer = tx.keeps_rule("only a maintainer invites", invited_by_maintainer)
    proved require kept_invited_by_maintainer

    search_follows =
      statements.all_changes(before.statements, (id, _, now) => now is none or searches.has(id))
    kept_search_follows = tx.keeps_rule("a new statement is searched", search_follows)
    proved require kept_search_follows

    recheck_follows = swaps.all_changes(before.swaps, (symbol, _, _) => rechecks.has(symbol))
    kept_recheck_follows = tx.keeps_rule("a changed swap is rechecked", recheck_follows)
    proved require kept_recheck_follows

    rightly_addressed = pairs.all_changes(before.pairs, (key, _, now) => {
      after.is_addressed(key, now else return true)
    })

    kept_rightly_addressed =
      tx.keeps_rule("a notice goes to the authors of a request and a lemma", rightly_addressed)
    proved require kept_rightly_addressed

    cleanup_follows = statements.all_changes(before.statements, (id, _, now) => {
      now is not none or (cleanups.has(id) and not endings.has(id))
    })

    kept_cleanup_follows = tx.keeps_rule("a withdrawn statement is cleaned up", cleanup_follows)
    proved require kept_cleanup_follows

    ending_follows = pairs.all_changes(before.pairs, (key, was, now) => {
      has_ended = was?.saved is not none and now?.saved is none
      not has_ended or not statements.has(key.request_id) or endings.has(key.request_id)
    })

    kept_ending_follows = tx.keeps_rule("a match that ends leaves a notice", ending_follows)
    proved require kept_ending_follows

    // This is none for both if the request was withdrawn.
    ending_addressed = endings.all_changes(before.endings, (id, _, now) => {
      now?.author_id == statements.get(id)?.author_id
    })

    kept_ending_addressed =
      tx.keeps_rule("an ending is kept for the author of its request", ending_addressed)
    proved require kept_ending_addressed

    finding_addressed = findings.all_changes(before.derivation_findings, (id, _, now) => {
      now is none or now?.author_id == statements.get(id)?.author_id
    })
      and statements.all_changes(before.statements, (id, _, now) => {
        now is not none or not findings.has(id)
      })

    kept_finding_addressed =
      tx.keeps_rule("a derivation is kept for the author of its request", finding_addressed)
    proved require kept_finding_addressed

    only_while_open = pairs.all_changes(before.pairs, (key, _, now) => {
      now?.is_answer() != true or not findings.has(key.request_id)
    })
      and findings.all_changes(before.derivation_findings, (id, _, now) => {
        now is none or not after.has_answer(id)
      })

    kept_only_while_open = tx.keeps_rule("an answered request has no derivation", only_while_open)
    proved require kept_only_while_open

    notice_stays = findings.all_changes(before.derivation_findings, (id, was, now) => {
      has_gone = was?.notice is not none and now?.notice is none
      not has_gone or not statements.has(id) or after.has_answer(id)
    })

    tx.guard_rule("a derivation that ends leaves a notice", notice_stays)

    deriving_follows = searches.all_changes(before.searches, (id, _, now) => {
      now is not none or not statements.has(id) or inquiries.has(id) or news.has(id)
    })

    kept_deriving_follows =
      tx.keeps_rule("derivations are looked for after matches", deriving_follows)
    proved require kept_deriving_follows

    inquiry_follows = pairs.all_changes(before.pairs, (key, was, now) => {
      has_reopened = was?.is_answer() == true and now?.is_answer() != true
      not has_reopened or not statements.has(key.request_id) or inquiries.has(key.request_id)
    })

    kept_inquiry_follows = tx.keeps_rule("a request that reopens is searched", inquiry_follows)
    proved require kept_inquiry_follows

    news_follows = statements.all_changes(before.statements, (id, was, _) => {
      was?.kind != :proved or news.has(id)
    }) and swaps.all_changes(before.swaps, (_, _, _) => news.size() > 0)

    kept_news_follows = tx.keeps_rule("a withdrawn lemma or a changed swap is news", news_follows)
    proved require kept_news_follows

    own_mutes = mutes.all_changes(before.mutes, ((member_id, lemma_id), _, now) => {
      is_left_over = before.removals.has(member_id) or not statements.has(lemma_id)
      member_id == tx.user_id or (now is none and is_left_over)
    })

    kept_own_mutes = tx.keeps_rule("only a member changes their own mutes", own_mutes)
    proved require kept_own_mutes

    answer_remembered = pairs.all_changes(before.pairs, (_, was, now) => {
      was?.saved?.has_answered() != true or now?.saved?.has_answered() != false
    })

    tx.guard_rule("a match that has been an answer gets past a mute", answer_remembered)
  }
}
