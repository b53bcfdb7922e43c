import random { Rng }
import ./derivation { Step }
import ./derivation_finding { DerivationFinding, DerivationNotice }
import ./fixtures
import ./matches { Substitution }
import ./mute { Mute }
import ./pair { Pair, SavedMatch }
import ./statement { Kind }
import ./term { Term }

// A scene would need more members than it's quick to sign up.
test "a cleanup goes on until every mute of its lemma is cleared" {
  var state = State {}, tx = saved_state.fake_tx("", Moment.epoch())
  for n in 0..=mutes_per_change { state.mutes.put(("m{n}", "withdrawn"), Mute {}) }
  state.mutes.put(("m0", "other"), Mute {})
  state.cleanups.put("withdrawn", Cleanup { due: Moment.epoch() })
  while state.cleanups.has("withdrawn") { continue_cleanup(edit state, edit tx, "withdrawn") }
  expect state.mutes.size() == 1 and state.mutes.has(("m0", "other"))
}

// A board whose matches and derivations are only there for their sizes, which are in symbols.
type Heavy {
  rng: Rng,
  state: State = State {},
  match_sizes: Map<PairKey, Int> = Map(),
  derivation_sizes: Map<Text, Int> = Map(),
}

// Twenty values of 255 symbols are about the most that the limits allow.
fn Heavy.any_substitution(edit self) -> Substitution {
  argument_count = if @rng.below(4) == 0 { @rng.below(255) } else { 254 }
  value = Term.apply("g", List.filled(argument_count, Term.variable(0)))
  List.filled(if @rng.below(4) == 0 { @rng.below(20) } else { 20 }, value)
}

fn size_of(substitution: Substitution) -> Int { substitution.sum(value => value.symbol_count()) }

fn Heavy.post(edit self, author_id: Str, kind: Kind) -> Text {
  id = @state.statements.size().zero_pad(3)
  @state.statements.insert(id, fixtures.statement(kind, "p", author_id))
  id
}

fn Heavy.add_match(edit self, key: PairKey) {
  substitution = @any_substitution()
  @match_sizes[key] = size_of(substitution)
  saved = SavedMatch { substitution, unmet_count: 0, id: "", found_at: Moment.epoch() }
  pair = Pair { request_author_id: "ann", lemma_author_id: "bob", saved, is_undecided: false }
  @state.pairs.insert(key, pair)
}

fn Heavy.add_derivation(edit self, request_id: Str) {
  leaf = Step { lemma_id: "", substitution: @any_substitution(), premises: [] }
  top = Step { ..leaf, premises: List.filled(@rng.below(20), some(leaf)) }
  @derivation_sizes[request_id] = top.count() * size_of(leaf.substitution)
  finding = DerivationFinding {
    author_id: "bob",
    notice: DerivationNotice { id: "", top },
    gave_up: false,
    topics: [],
  }

  @state.derivation_findings.insert(request_id, finding)
}

// Bob has a few lemmas that each match many of Ann's requests, or the other way round, and some
// requests with derivations.
fn Heavy.new(seed: u64) -> Heavy {
  var board = Heavy { rng: random.new(seed) }
  lemma_count = 1 + board.rng.below(12)
  requests = List.filled_by(48 / lemma_count, _ => board.post("ann", :wanted))
  for _ in 0..lemma_count {
    if board.rng.below(4) == 0 { board.add_derivation(board.post("bob", :wanted)) }
    lemma_id = board.post("bob", :proved)
    for request_id in requests { board.add_match(PairKey { request_id, lemma_id }) }
  }

  board
}

// A change is stopped after a second, which was about 2,500,000 symbols when it was measured. No
// row can be dropped in parts, so the largest isn't counted, and the budget of 50,000 may be
// overrun by one match.
fn Heavy.expect_short(edit self, change: fn(edit State, edit Tx)) {
  var tx = saved_state.fake_tx("", Moment.epoch())
  change(edit @state, edit tx)
  dropped = @match_sizes.filter((key, _) => not @state.pairs.has(key)).values()
    + @derivation_sizes.filter((id, _) => not @state.derivation_findings.has(id)).values()
  expect dropped.sum() - (dropped.max() else 0) <= 55_100
  @match_sizes.retain((key, _) => @state.pairs.has(key))
  @derivation_sizes.retain((id, _) => @state.derivation_findings.has(id))
}

test "however large the matches are, each change of a withdrawal is short, and none is left" (
  seed: u64,
) {
  var board = Heavy(seed)
  if board.rng.below(2) == 0 {
    id = board.rng.choice(board.state.statements.all().keys()) else panic("it has statements")
    board.expect_short((state, tx) => withdraw(edit state, edit tx, id))
  }

  board.expect_short((state, tx) => withdraw_all_by(edit state, edit tx, "bob"))
  while board.state.removals.has("bob") {
    board.expect_short((state, tx) => continue_removal(edit state, edit tx, "bob"))
  }

  while board.state.cleanups.all().keys() is [id, ..] {
    board.expect_short((state, tx) => continue_cleanup(edit state, edit tx, id))
  }

  expect board.state.pairs.size() == 0 and board.state.derivation_findings.size() == 0
  expect board.state.endings.all().keys() == board.state.statements.all().keys()
}
