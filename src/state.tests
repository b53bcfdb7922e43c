// These tests break each rule in `State.rules` on purpose. The routes never do, so nothing else
// would notice if a rule were weakened or removed.
import server/members { Member }
import ./derivation_finding { DerivationNotice }
import ./fixtures
import ./pair { SavedMatch }

fn statement_by(author: Member, kind: Kind = :wanted) -> Statement {
  Statement { ..fixtures.statement(kind, "p", author.id), author_name: author.name }
}

// These save the background work that has to follow, so that a test breaks only the rule it's
// about.
fn State.post(edit self, id: Str, statement: Statement) {
  @statements.put(id, statement)
  @searches.put(id, Search { due: Moment.epoch(), shapes: [] })
}

fn State.withdraw(edit self, id: Str) {
  @statements.remove(id)
  @cleanups.put(id, Cleanup { due: Moment.epoch() })
}

fn State.declare(edit self, symbol: Str) {
  @swaps.insert(symbol, Moment.epoch())
  @rechecks.put(symbol, Recheck { due: Moment.epoch() })
  @derivation_news.put("n", :swaps_changed)
}

fn State.inquire(edit self) {
  @derivation_inquiries.put("0", DerivationInquiry { rank: 0, since: Moment.epoch() })
}

// Emmy is the maintainer.
data Club { ann: Member, bo: Member, emmy: Member, accounts: members.Members }

fn join(edit tx: Tx, name: Str) -> Member {
  members.add_account(edit tx, name, members.no_password(), database).to_member()
}

fn Club.new() -> Club {
  var tx = saved_state.fake_tx("", Moment.epoch())
  (ann, bo, emmy) = (join(edit tx, "ann"), join(edit tx, "bo"), join(edit tx, "emmy"))
  Club { ann, bo, emmy: Member { ..emmy, role: maintainer_role }, accounts: tx.members }
}

// Returns whether the rules let the member make this edit, when Ann has the statement "0".
fn Club.allows(self, member: Member, make_edit: fn(edit State)) -> Bool {
  @allows_after(_ => {}, member, make_edit)
}

fn Club.allows_after(
  self,
  set_up: fn(edit State),
  member: Member,
  make_edit: fn(edit State),
) -> Bool {
  var before = State {}
  before.statements.insert("0", statement_by(@ann))
  set_up(edit before)
  var after = copy before, tx = saved_state.fake_tx(member.id, Moment.epoch(), member.role)
  tx.members = copy @accounts
  make_edit(edit after)
  saved_state.run_rules(before, after, edit tx)
  tx.broken_rule is none
}

test "only its author or a maintainer withdraws a statement" {
  club = Club()
  expect club.allows(club.ann, state => state.withdraw("0"))
  expect not club.allows(club.bo, state => state.withdraw("0"))
  expect club.allows(club.emmy, state => state.withdraw("0"))
}

fn State.remove_member(edit self, member: Member) {
  @removals.put(member.id, Removal { due: Moment.epoch() })
}

test "only a maintainer removes a member, and then any job may withdraw just their statements" {
  club = Club()
  expect club.allows(club.emmy, state => state.remove_member(club.ann))
  expect not club.allows(club.bo, state => state.remove_member(club.ann))

  nobody = Member { id: "", name: "", role: 0 }
  expect club.allows_after(it => it.remove_member(club.ann), nobody, it => it.withdraw("0"))
  expect not club.allows_after(it => it.remove_member(club.bo), nobody, it => it.withdraw("0"))
}

test "a removed member's statements never come back" {
  (club, is_withdrawn) = (Club(), each(false, true))
  allowed = club.allows_after(it => it.remove_member(club.ann), club.emmy, state => {
    if is_withdrawn { state.withdraw("0") }
    state.removals.remove(club.ann.id)
  })

  expect allowed == is_withdrawn
}

fn Club.may_post(self, member: Member, signed_as: Member) -> Bool {
  @allows(member, state => state.post("1", statement_by(signed_as)))
}

test "a member posts only in their own name" {
  club = Club()
  expect club.may_post(club.bo, signed_as: club.bo)
  expect not club.may_post(club.bo, signed_as: club.ann)
  expect not club.may_post(club.emmy, signed_as: club.ann)
  expect not club.may_post(club.bo, signed_as: Member { ..club.bo, name: "ann" })
  expect not club.may_post(club.bo, signed_as: Member { ..club.ann, name: "bo" })

  // A background job's change is made for nobody.
  nobody = Member { id: "", name: "ann", role: 0 }
  expect not club.may_post(nobody, signed_as: nobody)
}

test "a statement is never edited" {
  club = Club()
  edited = statement_by(club.ann, :proved)
  expect not club.allows(club.ann, state => state.post("0", edited))
}

test "a member has at most 10,000 statements" {
  (club, count) = (Club(), each(10_000, 10_001))
  statement = statement_by(club.ann)
  allowed = club.allows(club.ann, state => for i in 1..count { state.post("{i}", statement) })
  expect allowed == (count == 10_000)
}

test "only a maintainer changes the swaps" {
  club = Club()
  expect club.allows(club.emmy, state => state.declare("+"))
  expect not club.allows(club.ann, state => state.declare("+"))
}

test "only a maintainer invites" {
  club = Club()
  expect club.allows(club.emmy, state => state.invitations.put("cy", [0; 32]))
  expect not club.allows(club.ann, state => state.invitations.put("cy", [0; 32]))
  expect not club.allows_after(
    state => state.invitations.put("cy", [0; 32]),
    club.ann,
    state => state.invitations.put("cy", [1; 32]),
  )
}

test "a new statement or a changed swap is saved with its search" {
  club = Club()
  expect not club.allows(club.bo, state => state.statements.insert("1", statement_by(club.bo)))
  expect not club.allows(club.emmy, state => {
    state.declare("+")
    state.rechecks.remove("+")
  })
}

// Bo posts the lemma "1", and a match is saved.
fn Club.may_save(self, request_id: Str, requester: Member, lemma_id: Str, prover: Member) -> Bool {
  saved = SavedMatch { substitution: [], unmet_count: 0, id: "m", found_at: Moment.epoch() }
  @allows(@bo, state => {
    state.post("1", statement_by(@bo, :proved))
    state.pairs.insert(
      PairKey { request_id, lemma_id },
      Pair {
        request_author_id: requester.id,
        lemma_author_id: prover.id,
        saved,
        is_undecided: false,
      },
    )
  })
}

test "a notice goes to the authors of a request and a lemma" {
  club = Club()
  Club { ann, bo, emmy, .. } = club
  expect club.may_save("0", ann, "1", bo)
  expect not club.may_save("0", emmy, "1", bo) and not club.may_save("0", ann, "1", emmy)
  expect not club.may_save("0", ann, "0", ann) and not club.may_save("1", bo, "1", bo)
}

fn State.tell(edit self, member: Member, request_id: Str = "0") {
  @endings.put(request_id, Ending { author_id: member.id, id: "e" })
}

test "a withdrawn statement is cleaned up, and its ending goes at once" {
  club = Club()
  expect not club.allows(club.ann, state => state.statements.remove("0"))
  expect not club.allows_after(it => it.tell(club.ann), club.ann, state => state.withdraw("0"))
  expect club.allows_after(it => it.tell(club.ann), club.ann, state => {
    state.withdraw("0")
    state.endings.remove("0")
  })
}

test "a match that ends leaves a notice" {
  (club, is_told, stays_undecided) = (Club(), each(false, true), each(false, true))
  key = PairKey { request_id: "0", lemma_id: "1" }
  undecided = Pair {
    request_author_id: club.ann.id,
    lemma_author_id: club.bo.id,
    saved: none,
    is_undecided: true,
  }

  saved = SavedMatch { substitution: [], unmet_count: 0, id: "m", found_at: Moment.epoch() }
  allowed = club.allows_after(
    state => {
      state.post("1", statement_by(club.bo, :proved))
      state.pairs.put(key, Pair { ..undecided, saved })
    },
    club.bo,
    state => {
      if stays_undecided { state.pairs.put(key, undecided) } else { state.pairs.remove(key) }
      state.inquire()
      if is_told { state.tell(club.ann) }
    },
  )
  expect allowed == is_told
}

test "an ending is kept for the author of its request" {
  club = Club()
  expect club.allows(club.bo, state => state.tell(club.ann))
  expect not club.allows(club.bo, state => state.tell(club.bo))
  expect not club.allows(club.bo, state => state.tell(club.ann, request_id: "1"))
  expect not club.allows_after(it => it.tell(club.ann), club.ann, it => it.endings.remove("0"))
}

fn State.find(
  edit self,
  member: Member,
  notice: DerivationNotice? = DerivationNotice { id: "d", top: none },
) {
  @derivation_findings.put("0", DerivationFinding {
    author_id: member.id,
    notice,
    gave_up: false,
    topics: [],
  })
}

test "a derivation is kept for the author of its request" {
  club = Club()
  expect club.allows(club.bo, state => state.find(club.ann))
  expect not club.allows(club.bo, state => state.find(club.bo))
  expect not club.allows_after(it => it.find(club.ann), club.ann, state => state.withdraw("0"))
  expect club.allows_after(it => it.find(club.ann), club.ann, state => {
    state.withdraw("0")
    state.derivation_findings.remove("0")
  })
}

const answer_key = PairKey { request_id: "0", lemma_id: "1" }

// Bo posts the lemma "1", which answers Ann's request.
fn State.answer(edit self, club: Club) {
  @post("1", statement_by(club.bo, :proved))
  saved = SavedMatch { substitution: [], unmet_count: 0, id: "m", found_at: Moment.epoch() }
  (request_author_id, lemma_author_id) = (club.ann.id, club.bo.id)
  @pairs.put(answer_key, Pair { request_author_id, lemma_author_id, saved, is_undecided: false })
}

test "an answered request has no derivation" {
  club = Club()
  expect not club.allows_after(it => it.answer(club), club.bo, state => state.find(club.ann))
  expect not club.allows_after(it => it.find(club.ann), club.bo, state => state.answer(club))
  expect club.allows_after(it => it.find(club.ann), club.bo, state => {
    state.answer(club)
    state.derivation_findings.remove("0")
  })
}

test "a derivation that ends leaves a notice" {
  club = Club()
  expect not club.allows_after(
    it => it.find(club.ann),
    club.bo,
    it => it.derivation_findings.remove("0"),
  )
  expect not club.allows_after(it => it.find(club.ann), club.bo, it => it.find(club.ann, none))
}

test "whatever may change a derivation is saved with the work that follows" {
  (club, follows) = (Club(), each(false, true))
  start_search = Search { due: Moment.epoch(), shapes: [] }
  expect follows == club.allows_after(it => it.searches.put("0", start_search), club.bo, state => {
    state.searches.remove("0")
    if follows { state.inquire() }
  })

  expect follows == club.allows_after(it => it.answer(club), club.bo, state => {
    state.pairs.remove(answer_key)
    state.tell(club.ann)
    if follows { state.inquire() }
  })

  expect follows == club.allows_after(it => it.answer(club), club.bo, state => {
    state.withdraw("1")
    if follows { state.derivation_news.put("1", :withdrawn(0)) }
  })

  expect follows == club.allows(club.emmy, state => {
    state.declare("+")
    if not follows { state.derivation_news.clear() }
  })
}

test "only a member changes their own mutes" {
  club = Club()
  key: MuteKey = (club.bo.id, "0")
  member = each(club.ann, club.bo, club.emmy)
  is_own = member.id == club.bo.id
  expect is_own == club.allows(member, state => state.mutes.put(key, Mute {}))
  expect is_own
    == club.allows_after(it => it.mutes.put(key, Mute {}), member, it => it.mutes.remove(key))
}

test "a job may clear just the mutes of a removed member or of a withdrawn lemma" {
  (club, nobody) = (Club(), Member { id: "", name: "", role: 0 })
  (removed, lemma_id) = (each(club.bo, club.emmy), each("0", "withdrawn"))
  key: MuteKey = (club.bo.id, lemma_id)
  allowed = club.allows_after(
    state => {
      state.mutes.put(key, Mute {})
      state.remove_member(removed)
    },
    nobody,
    state => state.mutes.remove(key),
  )
  expect allowed == (removed.id == club.bo.id or lemma_id == "withdrawn")
  expect not club.allows_after(
    state => state.remove_member(removed),
    nobody,
    state => state.mutes.put(key, Mute {}),
  )
}

test "a match that has been an answer gets past a mute" {
  (club, was_answer) = (Club(), each(false, true))
  allowed = club.allows_after(it => it.answer(club), club.bo, state => {
    saved = SavedMatch {
      substitution: [],
      unmet_count: 1,
      id: "n",
      found_at: Moment.epoch(),
      was_answer,
    }

    _ = state.pairs.update(answer_key, pair => { pair.saved = saved })
    state.inquire()
  })

  expect allowed == was_answer
}
