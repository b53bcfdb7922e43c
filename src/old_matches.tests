// Plays the old builds' part on a State, with what each of them recorded of the swaps.
import random { Rng }
import ./fixtures
import ./statement { Kind }
import ./term { Swaps }

const lemma_texts: List<Text> = [
  "p(?a) if q(?a + 0)",
  "p(?a) if q(?a * 0); q(?a + 0)",
  "?b if r(?a - 0)",
  "p(?a * ?b) if r(?a)",
]

const request_texts: List<Text> = [
  "p(1) if q(0 + 1)",
  "p(1) if q(0 + 1); q(0 * 1); r(0 - 1)",
  "p(1 * 2) if r(2)",
  "p(1)",
]

type OldBoard {
  rng: Rng,
  state: State = State {},
  swaps: Swaps = Set(),
  id_count: Int = 0,
  once_answers: Set<PairKey> = Set(),
}

fn OldBoard.new_id(edit self) -> Text {
  @id_count += 1
  @id_count.zero_pad(3)
}

fn OldBoard.post(edit self, kind: Kind, texts: [Text]) {
  statement = fixtures.statement(kind, texts[@rng.below(texts.size)])
  @state.statements.insert(@new_id(), statement)
}

// Every build forgot the earlier lists if no search was under way. The earliest then forgot the one
// that was being replaced, too.
fn OldBoard.change_swaps(edit self, is_early_build: Bool) {
  is_quiet = @rng.below(3) > 0
  if is_quiet { @state.past_swaps.clear() }
  if not (is_quiet and is_early_build) { @state.past_swaps.insert(@new_id(), @swaps) }
  symbol = (["+", "*", "-"])[@rng.below(3)]
  if not @swaps.swap_remove(symbol) { @swaps.add(symbol) }
}

fn OldBoard.compare_all(edit self) {
  statements = @state.statements.all().to_list()
  for (request_id, request) in statements.filter(it => it.1.kind is :wanted) {
    for (lemma_id, lemma) in statements.filter(it => it.1.kind is :proved) {
      substitution =
        search.best_substitution(@swaps, lemma.sequent, request.sequent).substitution else continue
      found = matches.verify(@swaps, lemma.sequent, request.sequent, substitution)
        else panic("it's wrong")
      key = PairKey { request_id, lemma_id }
      if found.answers_request() { @once_answers.add(key) }
      saved = SavedMatch {
        substitution,
        unmet_count: found.unmet.size,
        id: "",
        found_at: Moment.epoch(),
      }

      @state.pairs.put(key, Pair {
        request_author_id: "bob",
        lemma_author_id: "bob",
        saved,
        is_undecided: false,
      })
    }
  }
}

test "whichever builds wrote the data, every match that was ever an answer gets past a mute" (
  seed: u64,
) {
  var board = OldBoard { rng: random.new(seed) }
  upgrade_at = board.rng.below(24)
  for turn in 0..12 {
    match board.rng.below(4) {
      0 => board.post(:proved, lemma_texts)
      1 => board.post(:wanted, request_texts)
      else => board.change_swaps(is_early_build: turn < upgrade_at)
    }

    board.compare_all()
  }

  for key in possible_answers(board.state) { mark(edit board.state, key) }
  for row in board.state.pairs.all() {
    has_answered = row.value().saved?.has_answered() == true
    expect has_answered or not board.once_answers.has(row.key())

    // No list of swaps helps a request that supplies nothing, so a mute still hides its matches.
    request = board.state.statements.get(row.key().request_id) else panic("it's on the board")
    expect not (has_answered and request.sequent.assumptions.is_empty())
  }
}
