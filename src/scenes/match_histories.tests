// Generated histories of matches and their endings, checked against the slow model.
import server/scenarios { set_disk_fault, wait }
import ../model { Formula }
import ./support/clients { with_server }
import ./support/model_board { Board, applied, sample_about }
import ./support/pollers { Pollers }

test "after any history, the notices and statuses are the model's" (seed: u64, is_large: Bool)
    with scenarios {
  set_time_limit(2m)
  with_server(() => {
    var board = Board(seed, is_large)
    for _ in 0..20 { board.take_any_step() }
    wait(5s)
    board.expect_the_model()
  })
}

test "members who poll all along hear of every match, through crashes and changes of mind" (
  seed: u64,
  is_large: Bool,
) with scenarios {
  set_time_limit(2m)
  with_server(() => {
    var board = Board(seed, is_large), pollers = Pollers(board)
    for _ in 0..10 { board.take_any_step() }

    // On a slow disk, polls and crashes come while the background work is unfinished.
    set_disk_fault(:slow(100ms))
    for _ in 0..20 {
      swaps_before = board.swaps
      board.take_any_step()
      if board.rng.below(8) == 0 { board.crash() }
      pollers.poll_some(edit board, one_in: 3)
      if board.swaps != swaps_before and board.rng.below(2) == 0 { board.declare(swaps_before) }
    }

    pollers.expect_to_catch_up(board)
  })
}

test "members who poll hear of each match that ends, however it ends" (seed: u64) with scenarios {
  set_time_limit(2m)
  with_server(() => {
    var board = Board(seed, is_large: false), pollers = Pollers(board)
    board.declare(["f", "g"])
    for topic in copy board.topics {
      for _ in 0..2 {
        board.post("proved", topic.lemma())
        board.post("wanted", topic.any_request(edit board.rng))
      }
    }

    pollers.expect_to_catch_up(board)
    set_disk_fault(:slow(100ms))
    for _ in 0..8 {
      if board.rng.below(2) == 0 {
        board.declare(model.any_swaps(edit board.rng))
      } else {
        board.withdraw_any()
      }

      if board.rng.below(4) == 0 { board.crash() }
      pollers.poll_some(edit board)
    }

    pollers.expect_to_catch_up(board)
  })
}

test "members know which assumptions remain, however the swaps are traded" (seed: u64)
    with scenarios {
  set_time_limit(2m)
  with_server(() => {
    var board = Board(seed, is_large: false), pollers = Pollers(board)
    var operators: List<Text> = ["+", "*", "=", "f"]
    (x, zero) = (Formula.unknown(0), applied("0"))
    board.post("proved", sample_about(operators, x, zero))
    for count in 2..=4 {
      board.post("wanted", sample_about(operators[..count], zero, x))
    }

    // On a slow disk, a list may be replaced before any request has been searched under it.
    for _ in 0..4 {
      set_disk_fault(:slow(100ms))
      for _ in 0..=board.rng.below(3) {
        board.rng.shuffle(edit operators)
        board.declare(copy operators[..1 + board.rng.below(2)])
        pollers.poll_some(edit board, limit: 200)
      }

      pollers.expect_to_catch_up(board)
    }
  })
}
