// Generated histories, checked against the slow models.
import server/scenarios { set_disk_fault, wait }
import ../derivation_model { Library }
import ../model { Formula, Sample }
import ./support/clients { mute, unmute, with_server }
import ./support/model_board { Board, applied, sample_about }
import ./support/pollers { Pollers }
import ./support/replies { Derived, Step }

test "after any history, the notices and statuses are the model's" (seed: u64, is_large: Bool)
    with scenarios {
  set_time_limit(2m)
  with_server(() => {
    var board = Board(seed, is_large)
    for _ in 0..20 { board.take_any_step() }
    wait(5s)
    board.expect_the_model()
  })
}

test "members who poll all along hear of every match, through crashes and changes of mind" (
  seed: u64,
  is_large: Bool,
) with scenarios {
  set_time_limit(2m)
  with_server(() => {
    var board = Board(seed, is_large), pollers = Pollers(board)
    for _ in 0..10 { board.take_any_step() }

    // On a slow disk, polls and crashes come while the background work is unfinished.
    set_disk_fault(:slow(100ms))
    for _ in 0..20 {
      swaps_before = board.swaps
      board.take_any_step()
      if board.rng.below(8) == 0 { board.crash() }
      pollers.poll_some(edit board, one_in: 3)
      if board.swaps != swaps_before and board.rng.below(2) == 0 { board.declare(swaps_before) }
    }

    pollers.expect_to_catch_up(board)
  })
}

test "members who poll hear of each match that ends, however it ends" (seed: u64) with scenarios {
  set_time_limit(2m)
  with_server(() => {
    var board = Board(seed, is_large: false), pollers = Pollers(board)
    board.declare(["f", "g"])
    for topic in copy board.topics {
      for _ in 0..2 {
        board.post("proved", topic.lemma())
        board.post("wanted", topic.any_request(edit board.rng))
      }
    }

    pollers.expect_to_catch_up(board)
    set_disk_fault(:slow(100ms))
    for _ in 0..8 {
      if board.rng.below(2) == 0 {
        board.declare(model.any_swaps(edit board.rng))
      } else {
        board.withdraw_any()
      }

      if board.rng.below(4) == 0 { board.crash() }
      pollers.poll_some(edit board)
    }

    pollers.expect_to_catch_up(board)
  })
}

// Posts the library with one lemma missing, and with a second copy of its request.
fn Board.post_library(edit self) -> Library {
  library = derivation_model.any_library(edit @rng)
  @declare(model.any_swaps(edit @rng))
  @post("wanted", library.request)
  for lemma in library.lemmas[1..] { @post("proved", lemma) }
  @post("wanted", library.request)
  library
}

// Gives a request a derivation or takes it away, or else answers or reopens it, more often than
// not.
fn Board.change_library(edit self, library: Library) {
  posted = @lemmas.map((_, it) => it.statement.sample)
  missing = library.lemmas.filter(lemma => not posted.has(lemma))
  answer = Sample { conclusion: library.request.conclusion, assumptions: [] }
  match @rng.below(12) {
    0..=3 => for lemma in missing { @post("proved", lemma) }
    4 => @post("proved", library.lemmas[@rng.below(library.lemmas.size)])
    5 => @post("wanted", library.request)
    6 => @post("proved", answer)
    7 | 8 => @declare(model.any_swaps(edit @rng))
    9 => @withdraw_any()
    else => if @rng.choice(@lemmas.keys()) is some(id) { @withdraw(id) }
  }

  for id, lemma in copy @lemmas {
    if lemma.statement.sample == answer and @rng.below(2) == 0 { @withdraw(id) }
  }
}

test "members who poll hear of each derivation that comes or goes, through crashes" (seed: u64)
    with scenarios {
  set_time_limit(2m)
  with_server(() => {
    var board = Board(seed, is_large: false), pollers = Pollers(board)
    library = board.post_library()
    for _ in 0..3 {
      set_disk_fault(:slow(100ms))
      for _ in 0..=board.rng.below(4) {
        swaps_before = board.swaps
        board.change_library(library)
        wait(100ms * board.rng.below(5))
        if board.rng.below(5) == 0 { board.crash() }
        pollers.poll_some(edit board)
        if board.swaps != swaps_before and board.rng.below(2) == 0 { board.declare(swaps_before) }
      }

      pollers.expect_to_catch_up(board)
    }
  })
}

fn Step.lemma_ids(self) -> List<Text> {
  [@lemma.id] + @premises.filter_map(it => it).flat_map(below => below.lemma_ids())
}

test "a new derivation has the fewest steps, and one that holds is kept" (seed: u64)
    with scenarios {
  set_time_limit(2m)
  with_server(() => {
    var board = Board(seed, is_large: false), known = Map<Text, Derived?>()
    library = derivation_model.any_library(edit board.rng)
    board.post("wanted", library.request)
    var lemmas = copy library.lemmas
    for _ in 0..lemmas.size + 6 {
      swaps_before = board.swaps
      match board.rng.below(6) {
        0 => board.declare(model.any_swaps(edit board.rng))
        1 => board.withdraw_any()
        else => board.post("proved", lemmas.pop() else library.lemmas[0])
      }

      wait(5s)
      for id, request in board.requests {
        (earlier, now) = (known.get(id) else none, board.derivation_of(id))
        if now is some(derived) and derived.id != earlier?.id {
          expect board.expect_true_derivation(request.author, derived) == board.fewest_steps(id)
        }

        if earlier is some(kept)
            and kept.step.lemma_ids().all(it => board.lemmas.has(it))
            and swaps_before.all(it => board.swaps.has(it))
            and not board.expected_matches().any(it => it.0 == id and it.2 == 0) {
          expect now == kept
        }

        known[id] = now
      }
    }
  })
}

test "members know which assumptions remain, however the swaps are traded" (seed: u64)
    with scenarios {
  set_time_limit(2m)
  with_server(() => {
    var board = Board(seed, is_large: false), pollers = Pollers(board)
    var operators: List<Text> = ["+", "*", "=", "f"]
    (x, zero) = (Formula.unknown(0), applied("0"))
    board.post("proved", sample_about(operators, x, zero))
    for count in 2..=4 {
      board.post("wanted", sample_about(operators[..count], zero, x))
    }

    // On a slow disk, a list may be replaced before any request has been searched under it.
    for _ in 0..4 {
      set_disk_fault(:slow(100ms))
      for _ in 0..=board.rng.below(3) {
        board.rng.shuffle(edit operators)
        board.declare(copy operators[..1 + board.rng.below(2)])
        pollers.poll_some(edit board, limit: 200)
      }

      pollers.expect_to_catch_up(board)
    }
  })
}

// Posts statements whose matches go from answers to open and back as `+` and `*` are swapped.
fn Board.post_near_answers(edit self) {
  operators: List<Text> = ["+", "*"]
  (x, zero) = (Formula.unknown(0), applied("0"))
  for count in 1..=2 {
    @post("proved", sample_about(operators[..count], x, zero))
    @post("wanted", sample_about(operators[..count], zero, x))
  }
}

// Three times in four, an author mutes each lemma, and otherwise unmutes it.
fn Board.choose_mutes(edit self, author: Size) {
  for id in @lemmas.keys() {
    if @rng.below(4) == 0 {
      expect unmute(@authors[author], id).status() == 204
      _ = @mutes.swap_remove((author, id))
    } else {
      expect mute(@authors[author], id).status() == 204
      @mutes.add((author, id))
    }
  }
}

fn Board.take_step_among_mutes(edit self) {
  match @rng.below(8) {
    0..=2 => {
      var operators: List<Text> = ["+", "*", "f", "g"]
      @rng.shuffle(edit operators)
      @declare(copy operators[..@rng.below(5)])
    }
    3 => @choose_mutes(Size(@rng.below(@authors.size)))
    4 => @withdraw_any()
    else => @take_any_step()
  }
}

fn Board.with_mutes(seed: u64) -> Board {
  var board = Board(seed, is_large: false)
  board.post_near_answers()
  for _ in 0..6 { board.take_any_step() }
  for author in 0..board.authors.size { board.choose_mutes(author) }
  board
}

test "whatever members mute, each one's notices are the model's" (seed: u64) with scenarios {
  set_time_limit(2m)
  with_server(() => {
    var board = Board.with_mutes(seed)
    wait(5s)
    for turn in 1..=12 {
      board.take_step_among_mutes()
      wait(5s)
      if turn % 4 == 0 { board.expect_the_model() }
    }
  })
}

test "members who poll know which matches answer their requests, whatever they mute" (seed: u64)
    with scenarios {
  set_time_limit(2m)
  with_server(() => {
    var board = Board.with_mutes(seed), pollers = Pollers(board)
    for _ in 0..4 {
      set_disk_fault(:slow(100ms))
      for _ in 0..=board.rng.below(4) {
        board.take_step_among_mutes()
        wait(100ms * board.rng.below(5))
        if board.rng.below(6) == 0 { board.crash() }
        pollers.poll_some(edit board)
      }

      pollers.expect_to_learn_answers(board)
    }
  })
}

// Which kind of statement there are many of.
type Crowd = lemmas | requests

// Posts 130 statements of one kind, and then on a slow disk one of the other, which matches them
// all if `+` is declared. A change compares only 100 pairs, or sends 100 requests for a new search.
fn Board.post_crowd(edit self, crowd: Crowd) {
  (x, y, zero) = (Formula.unknown(0), Formula.unknown(1), applied("0"))
  request = Sample { conclusion: applied("+", [zero, applied("1")]), assumptions: [] }

  // These fall under three of the request's shapes, and the first needs the swap.
  conclusions: List<Formula> = [applied("+", [x, zero]), applied("+", [x, y]), x]
  lemmas = conclusions.map(conclusion => Sample { conclusion, assumptions: [] })
  for n in 0..130 {
    match crowd {
      :lemmas => @post("proved", lemmas[max(n % 20 - 17, 0)])
      :requests => @post("wanted", request)
    }
  }

  wait(5s)
  set_disk_fault(:slow(100ms))
  match crowd {
    :lemmas => @post("wanted", request)
    :requests => @post("proved", lemmas[0])
  }
}

fn Board.crash_while_searching(edit self, edit pollers: Pollers) {
  for _ in 0..3 {
    wait(120ms)
    @crash()
    pollers.poll_all(self)
  }
}

test "a search, a recheck or a cleanup that takes several changes goes on after each crash"
    with scenarios {
  set_time_limit(2m)
  crowd = each(Crowd.all)
  with_server(() => {
    var board = Board(1, is_large: false), pollers = Pollers(board)
    board.declare(["+"])
    board.post_crowd(crowd)
    board.crash_while_searching(edit pollers)
    pollers.expect_to_catch_up(board)

    board.declare([])
    pollers.expect_to_catch_up(board)
    set_disk_fault(:slow(100ms))
    board.declare(["+"])
    board.crash_while_searching(edit pollers)
    pollers.expect_to_catch_up(board)
    expect board.expected_matches().size == 130

    set_disk_fault(:slow(100ms))
    board.withdraw(board.lemmas.keys()[0])
    board.crash_while_searching(edit pollers)
    pollers.expect_to_catch_up(board)
  })
}

test "no match is lost if a swap is restored at any stage of its recheck" with scenarios {
  set_time_limit(2m)
  (crowd, pause) = (each(Crowd.all), each(0ms, 150ms, 250ms, 450ms))
  with_server(() => {
    var board = Board(1, is_large: false), pollers = Pollers(board)
    board.declare(["+"])
    board.post_crowd(crowd)
    wait(5s)
    board.post("proved", Sample { conclusion: :unknown(0), assumptions: [] })
    wait(20s)

    // The latest notices need no swap, so polling takes members past those that are hidden.
    board.declare([])
    wait(pause)
    pollers.poll_all(board)
    board.declare(["+"])
    pollers.expect_to_catch_up(board)
  })
}
