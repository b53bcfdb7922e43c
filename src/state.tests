// These tests break each rule in `State.rules` on purpose. The routes never do, so nothing else
// would notice if a rule were weakened or removed.
import ./pair { SavedMatch }
import ./parser

fn statement_by(author: Str) -> Statement {
  Statement {
    author_id: author,
    author_name: author,
    kind: :wanted,
    title: "a",
    note: "",
    sequent: parser.parse("p", []).sequent,
    variable_names: [],
    posted_at: Moment.epoch(),
  }
}

// Returns whether the rules let `user_id` make this edit, when Ann has the statement "0".
fn is_allowed(user_id: Str, role: Int = 0, make_edit: fn(edit State)) -> Bool {
  var before = State {}
  before.statements.insert("0", statement_by("ann"))
  var after = copy before, tx = saved_state.fake_tx(user_id, Moment.epoch(), role)
  make_edit(edit after)
  saved_state.run_rules(before, after, edit tx)
  tx.broken_rule is none
}

test "only its author or a maintainer withdraws a statement" {
  expect is_allowed("ann", state => state.statements.remove("0"))
  expect not is_allowed("bo", state => state.statements.remove("0"))
  expect is_allowed("emmy", maintainer_role, state => state.statements.remove("0"))
}

test "a member posts only in their own name" {
  expect not is_allowed(
    "emmy",
    maintainer_role,
    state => state.statements.insert("1", statement_by("ann")),
  )
  expect is_allowed("bo", state => state.statements.insert("1", statement_by("bo")))
  expect not is_allowed("bo", state => state.statements.insert("1", statement_by("ann")))
}

test "a statement is never edited" {
  edited = Statement { ..statement_by("ann"), kind: :proved }
  expect not is_allowed("ann", state => state.statements.put("0", edited))
}

test "a member has at most 10,000 statements" {
  count = each(10_000, 10_001)
  statement = statement_by("ann")
  allowed =
    is_allowed("ann", state => for i in 1..count { state.statements.insert("{i}", statement) })
  expect allowed == (count == 10_000)
}

test "only a maintainer changes the swaps" {
  expect is_allowed("emmy", maintainer_role, state => state.swaps.insert("+", Moment.epoch()))
  expect not is_allowed("ann", state => state.swaps.insert("+", Moment.epoch()))
}

// Bo posts the lemma "1", and a match is saved.
fn may_save(request_id: Str, request_author_id: Str, lemma_id: Str, lemma_author_id: Str) -> Bool {
  saved = SavedMatch { substitution: [], unmet_count: 0, id: "m", found_at: Moment.epoch() }
  is_allowed("bo", state => {
    state.statements.insert("1", Statement { ..statement_by("bo"), kind: :proved })
    state.pairs.insert(
      PairKey { request_id, lemma_id },
      Pair { request_author_id, lemma_author_id, saved, is_undecided: false },
    )
  })
}

test "a notice goes to the authors of a request and a lemma" {
  expect may_save("0", "ann", "1", "bo")
  expect not may_save("0", "cy", "1", "bo") and not may_save("0", "ann", "1", "cy")
  expect not may_save("0", "ann", "0", "ann") and not may_save("1", "bo", "1", "bo")
}
