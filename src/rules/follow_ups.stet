// The rules on which background work a change has to save with it, so that no crash can lose that.
part of state

fn follow_ups_for_matches(before: State, after: State, edit tx: Tx) {
  State { statements, swaps, endings, searches, rechecks, cleanups, .. } = after

  search_follows =
    statements.all_changes(before.statements, (id, _, now) => now is none or searches.has(id))
  kept_search_follows = tx.keeps_rule("a new statement is searched", search_follows)
  proved require kept_search_follows

  recheck_follows = swaps.all_changes(before.swaps, (symbol, _, _) => rechecks.has(symbol))
  kept_recheck_follows = tx.keeps_rule("a changed swap is rechecked", recheck_follows)
  proved require kept_recheck_follows

  cleanup_follows = statements.all_changes(before.statements, (id, _, now) => {
    now is not none or (cleanups.has(id) and not endings.has(id))
  })

  kept_cleanup_follows = tx.keeps_rule("a withdrawn statement is cleaned up", cleanup_follows)
  proved require kept_cleanup_follows
}

fn follow_ups_for_derivations(before: State, after: State, edit tx: Tx) {
  State {
    statements,
    swaps,
    pairs,
    searches,
    derivation_inquiries: inquiries,
    derivation_news: news,
    ..,
  } = after

  deriving_follows = searches.all_changes(before.searches, (id, _, now) => {
    now is not none or not statements.has(id) or inquiries.has(id) or news.has(id)
  })

  kept_deriving_follows =
    tx.keeps_rule("derivations are looked for after matches", deriving_follows)
  proved require kept_deriving_follows

  inquiry_follows = pairs.all_changes(before.pairs, (key, was, now) => {
    has_reopened = was?.is_answer() == true and now?.is_answer() != true
    not has_reopened or not statements.has(key.request_id) or inquiries.has(key.request_id)
  })

  kept_inquiry_follows = tx.keeps_rule("a request that reopens is searched", inquiry_follows)
  proved require kept_inquiry_follows

  news_follows = statements.all_changes(before.statements, (id, was, _) => {
    was?.kind != :proved or news.has(id)
  }) and swaps.all_changes(before.swaps, (_, _, _) => news.size() > 0)

  kept_news_follows = tx.keeps_rule("a withdrawn lemma or a changed swap is news", news_follows)
  proved require kept_news_follows
}
