// The rules on which notices have to be kept, and for whom.
part of state

fn notices_of_matches(before: State, after: State, edit tx: Tx) {
  State { pairs, .. } = after

  rightly_addressed = pairs.all_changes(before.pairs, (key, _, now) => {
    after.is_addressed(key, now else return true)
  })

  kept_rightly_addressed =
    tx.keeps_rule("a notice goes to the authors of a request and a lemma", rightly_addressed)
  proved require kept_rightly_addressed

  // This is only checked at run time. `matcher.compare` claims it of one comparison, but no proof
  // carries that through a change that makes many.
  answer_remembered = pairs.all_changes(before.pairs, (_, was, now) => {
    was?.saved?.has_answered() != true or now?.saved?.has_answered() != false
  })

  tx.guard_rule("a match that has been an answer gets past a mute", answer_remembered)
}

fn notices_of_endings(before: State, after: State, edit tx: Tx) {
  State { statements, pairs, endings, .. } = after

  ending_follows = pairs.all_changes(before.pairs, (key, was, now) => {
    has_ended = was?.saved is not none and now?.saved is none
    not has_ended or not statements.has(key.request_id) or endings.has(key.request_id)
  })

  kept_ending_follows = tx.keeps_rule("a match that ends leaves a notice", ending_follows)
  proved require kept_ending_follows

  // This is none for both if the request was withdrawn.
  ending_addressed = endings.all_changes(before.endings, (id, _, now) => {
    now?.author_id == statements.get(id)?.author_id
  })

  kept_ending_addressed =
    tx.keeps_rule("an ending is kept for the author of its request", ending_addressed)
  proved require kept_ending_addressed
}

fn notices_of_derivations(before: State, after: State, edit tx: Tx) {
  State { statements, pairs, derivation_findings: findings, .. } = after

  finding_addressed = findings.all_changes(before.derivation_findings, (id, _, now) => {
    now is none or now?.author_id == statements.get(id)?.author_id
  })
    and statements.all_changes(before.statements, (id, _, now) => {
      now is not none or not findings.has(id)
    })

  kept_finding_addressed =
    tx.keeps_rule("a derivation is kept for the author of its request", finding_addressed)
  proved require kept_finding_addressed

  only_while_open = pairs.all_changes(before.pairs, (key, _, now) => {
    now?.is_answer() != true or not findings.has(key.request_id)
  })
    and findings.all_changes(before.derivation_findings, (id, _, now) => {
      now is none or not after.has_answer(id)
    })

  kept_only_while_open = tx.keeps_rule("an answered request has no derivation", only_while_open)
  proved require kept_only_while_open

  // This is only checked at run time. No proof shows that the answer for which `matcher.compare`
  // drops a notice is still counted by `has_answer` when the change ends.
  notice_stays = findings.all_changes(before.derivation_findings, (id, was, now) => {
    has_gone = was?.notice is not none and now?.notice is none
    not has_gone or not statements.has(id) or after.has_answer(id)
  })

  tx.guard_rule("a derivation that ends leaves a notice", notice_stays)
}
