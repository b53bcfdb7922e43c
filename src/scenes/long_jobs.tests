// Searches, rechecks and cleanups that take more than one change to the store.
import server/scenarios { set_disk_fault, stored_rows, wait }
import ../model { Formula, Sample }
import ./support/clients { matches_of, offer, sign_up, want, with_server }
import ./support/model_board { Board, applied }
import ./support/pollers { Pollers }

test "a search or a cleanup that takes several changes misses nothing" with scenarios {
  with_server(() => {
    ann = sign_up("ann")
    for n in 0..150 { _ = want(ann, "p({n})") }
    wait(5s)
    lemma = offer(ann, "p(?n)")
    expect matches_of(ann, lemma).int_at("items.size") == 150

    _ = ann.delete("/statements/{lemma}")
    expect matches_of(ann, lemma).status() == 404
    expect stored_rows("pairs").is_empty() and stored_rows("cleanups").is_empty()
  })
}

// Which kind of statement there are many of.
type Crowd = lemmas | requests

// Posts 130 statements of one kind, and then on a slow disk one of the other, which matches them
// all if `+` is declared. A change compares only 100 pairs, or sends 100 requests for a new search.
fn Board.post_crowd(edit self, crowd: Crowd) {
  (x, y, zero) = (Formula.unknown(0), Formula.unknown(1), applied("0"))
  request = Sample { conclusion: applied("+", [zero, applied("1")]), assumptions: [] }

  // These fall under three of the request's shapes, and the first needs the swap.
  conclusions: List<Formula> = [applied("+", [x, zero]), applied("+", [x, y]), x]
  lemmas = conclusions.map(conclusion => Sample { conclusion, assumptions: [] })
  for n in 0..130 {
    match crowd {
      :lemmas => @post("proved", lemmas[max(n % 20 - 17, 0)])
      :requests => @post("wanted", request)
    }
  }

  wait(5s)
  set_disk_fault(:slow(100ms))
  match crowd {
    :lemmas => @post("wanted", request)
    :requests => @post("proved", lemmas[0])
  }
}

fn Board.crash_while_searching(edit self, edit pollers: Pollers) {
  for _ in 0..3 {
    wait(120ms)
    @crash()
    pollers.poll_all(self)
  }
}

test "a search, a recheck or a cleanup that takes several changes goes on after each crash"
    with scenarios {
  set_time_limit(2m)
  crowd = each(Crowd.all)
  with_server(() => {
    var board = Board(1, is_large: false), pollers = Pollers(board)
    board.declare(["+"])
    board.post_crowd(crowd)
    board.crash_while_searching(edit pollers)
    pollers.expect_to_catch_up(board)

    board.declare([])
    pollers.expect_to_catch_up(board)
    set_disk_fault(:slow(100ms))
    board.declare(["+"])
    board.crash_while_searching(edit pollers)
    pollers.expect_to_catch_up(board)
    expect board.expected_matches().size == 130

    set_disk_fault(:slow(100ms))
    board.withdraw(board.lemmas.keys()[0])
    board.crash_while_searching(edit pollers)
    pollers.expect_to_catch_up(board)
  })
}

test "no match is lost if a swap is restored at any stage of its recheck" with scenarios {
  set_time_limit(2m)
  (crowd, pause) = (each(Crowd.all), each(0ms, 150ms, 250ms, 450ms))
  with_server(() => {
    var board = Board(1, is_large: false), pollers = Pollers(board)
    board.declare(["+"])
    board.post_crowd(crowd)
    wait(5s)
    board.post("proved", Sample { conclusion: :unknown(0), assumptions: [] })
    wait(20s)

    // The latest notices need no swap, so polling takes members past those that are hidden.
    board.declare([])
    wait(pause)
    pollers.poll_all(board)
    board.declare(["+"])
    pollers.expect_to_catch_up(board)
  })
}
