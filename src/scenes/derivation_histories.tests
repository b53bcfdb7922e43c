// Generated histories of derivations, checked against the slow model.
import server/scenarios { set_disk_fault, wait }
import ../derivation_model { Library }
import ../model { Sample }
import ./support/clients { with_server }
import ./support/model_board { Board }
import ./support/pollers { Pollers }
import ./support/replies { Derived, Step }

// Posts the library with one lemma missing, and with a second copy of its request.
fn Board.post_library(edit self) -> Library {
  library = derivation_model.any_library(edit @rng)
  @declare(model.any_swaps(edit @rng))
  @post("wanted", library.request)
  for lemma in library.lemmas[1..] { @post("proved", lemma) }
  @post("wanted", library.request)
  library
}

// Gives a request a derivation or takes it away, or else answers or reopens it, more often than
// not.
fn Board.change_library(edit self, library: Library) {
  posted = @lemmas.map((_, it) => it.statement.sample)
  missing = library.lemmas.filter(lemma => not posted.has(lemma))
  answer = Sample { conclusion: library.request.conclusion, assumptions: [] }
  match @rng.below(12) {
    0..=3 => for lemma in missing { @post("proved", lemma) }
    4 => @post("proved", library.lemmas[@rng.below(library.lemmas.size)])
    5 => @post("wanted", library.request)
    6 => @post("proved", answer)
    7 | 8 => @declare(model.any_swaps(edit @rng))
    9 => @withdraw_any()
    else => if @rng.choice(@lemmas.keys()) is some(id) { @withdraw(id) }
  }

  for id, lemma in copy @lemmas {
    if lemma.statement.sample == answer and @rng.below(2) == 0 { @withdraw(id) }
  }
}

test "members who poll hear of each derivation that comes or goes, through crashes" (seed: u64)
    with scenarios {
  set_time_limit(2m)
  with_server(() => {
    var board = Board(seed, is_large: false), pollers = Pollers(board)
    library = board.post_library()
    for _ in 0..3 {
      set_disk_fault(:slow(100ms))
      for _ in 0..=board.rng.below(4) {
        swaps_before = board.swaps
        board.change_library(library)
        wait(100ms * board.rng.below(5))
        if board.rng.below(5) == 0 { board.crash() }
        pollers.poll_some(edit board)
        if board.swaps != swaps_before and board.rng.below(2) == 0 { board.declare(swaps_before) }
      }

      pollers.expect_to_catch_up(board)
    }
  })
}

fn Step.lemma_ids(self) -> List<Text> {
  [@lemma.id] + @premises.filter_map(it => it).flat_map(below => below.lemma_ids())
}

test "a new derivation has the fewest steps, and one that holds is kept" (seed: u64)
    with scenarios {
  set_time_limit(2m)
  with_server(() => {
    var board = Board(seed, is_large: false), known = Map<Text, Derived?>()
    library = derivation_model.any_library(edit board.rng)
    board.post("wanted", library.request)
    var lemmas = copy library.lemmas
    for _ in 0..lemmas.size + 6 {
      swaps_before = board.swaps
      match board.rng.below(6) {
        0 => board.declare(model.any_swaps(edit board.rng))
        1 => board.withdraw_any()
        else => board.post("proved", lemmas.pop() else library.lemmas[0])
      }

      wait(5s)
      for id, request in board.requests {
        (earlier, now) = (known.get(id) else none, board.derivation_of(id))
        if now is some(derived) and derived.id != earlier?.id {
          expect board.expect_true_derivation(request.author, derived) == board.fewest_steps(id)
        }

        if earlier is some(kept)
            and kept.step.lemma_ids().all(it => board.lemmas.has(it))
            and swaps_before.all(it => board.swaps.has(it))
            and not board.expected_matches().any(it => it.0 == id and it.2 == 0) {
          expect now == kept
        }

        known[id] = now
      }
    }
  })
}
