// The rules on who may do what.
part of state

const max_statements_per_member = 10_000

fn permissions_for_statements(before: State, after: State, edit tx: Tx) {
  State { statements, .. } = after

  // Readers see the name and not the id, so both have to be the member's.
  own_name = statements.all_new_values(
    before.statements,
    row => (row.author_id, row.author_name),
    ((id, name)) => id == tx.user_id and tx.members.get(id)?.name == name,
  )
  kept_own_name = tx.keeps_rule("a member posts only in their own name", own_name)
  proved require kept_own_name

  may_withdraw = tx.role >= maintainer_role or statements.all_old_rows(before.statements, row => {
    row.author_id == tx.user_id or before.removals.has(row.author_id)
  })

  kept_may_withdraw =
    tx.keeps_rule("only its author or a maintainer withdraws a statement", may_withdraw)
  proved require kept_may_withdraw

  // A match is about the statements as they were posted.
  never_edited =
    statements.all_changes(before.statements, (_, was, now) => was is none or now is none)
  kept_never_edited = tx.keeps_rule("a statement is never edited", never_edited)
  proved require kept_never_edited

  // This can't be proved, since an honest post may break it. It's how that post is refused.
  within_quota = statements.all_new_values(
    before.statements,
    row => row.author_id,
    id => statements.count_by(it => it.author, id) <= max_statements_per_member,
  )
  tx.guard_rule(
    "a member has at most 10,000 statements",
    within_quota,
    message: "You have too many statements.",
  )
}

fn permissions_for_swaps(before: State, after: State, edit tx: Tx) {
  State { swaps, .. } = after

  by_maintainer = swaps.all_changes(before.swaps, (_, _, _) => tx.role >= maintainer_role)
  kept_by_maintainer = tx.keeps_rule("only a maintainer changes the swaps", by_maintainer)
  proved require kept_by_maintainer
}

fn permissions_for_members(before: State, after: State, edit tx: Tx) {
  State { invitations, statements, removals, .. } = after

  invited_by_maintainer = invitations.all_changes(before.invitations, (_, _, now) => {
    now is none or tx.role >= maintainer_role
  })

  kept_invited_by_maintainer = tx.keeps_rule("only a maintainer invites", invited_by_maintainer)
  proved require kept_invited_by_maintainer

  removed_by_maintainer = removals.all_changes(before.removals, (_, was, _) => {
    was is not none or tx.role >= maintainer_role
  })

  kept_removed_by_maintainer =
    tx.keeps_rule("only a maintainer removes a member", removed_by_maintainer)
  proved require kept_removed_by_maintainer

  stays_withdrawn = removals.all_changes(before.removals, (id, _, now) => {
    now is not none or statements.count_by(it => it.author, id) == 0
  })

  kept_stays_withdrawn =
    tx.keeps_rule("a removed member's statements never come back", stays_withdrawn)
  proved require kept_stays_withdrawn
}

fn permissions_for_mutes(before: State, after: State, edit tx: Tx) {
  State { statements, mutes, .. } = after

  own_mutes = mutes.all_changes(before.mutes, ((member_id, lemma_id), _, now) => {
    is_left_over = before.removals.has(member_id) or not statements.has(lemma_id)
    member_id == tx.user_id or (now is none and is_left_over)
  })

  kept_own_mutes = tx.keeps_rule("only a member changes their own mutes", own_mutes)
  proved require kept_own_mutes
}
