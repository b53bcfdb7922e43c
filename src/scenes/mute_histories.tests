// Generated histories in which members mute and unmute lemmas, checked against the slow model.
import server/scenarios { set_disk_fault, wait }
import ../model { Formula }
import ./support/clients { mute, unmute, with_server }
import ./support/model_board { Board, applied, sample_about }
import ./support/pollers { Pollers }

// Posts statements whose matches go from answers to open and back as `+` and `*` are swapped.
fn Board.post_near_answers(edit self) {
  operators: List<Text> = ["+", "*"]
  (x, zero) = (Formula.unknown(0), applied("0"))
  for count in 1..=2 {
    @post("proved", sample_about(operators[..count], x, zero))
    @post("wanted", sample_about(operators[..count], zero, x))
  }
}

// Three times in four, an author mutes each lemma, and otherwise unmutes it.
fn Board.choose_mutes(edit self, author: Size) {
  for id in @lemmas.keys() {
    if @rng.below(4) == 0 {
      expect unmute(@authors[author], id).status() == 204
      _ = @mutes.swap_remove((author, id))
    } else {
      expect mute(@authors[author], id).status() == 204
      @mutes.add((author, id))
    }
  }
}

fn Board.take_step_among_mutes(edit self) {
  match @rng.below(8) {
    0..=2 => {
      var operators: List<Text> = ["+", "*", "f", "g"]
      @rng.shuffle(edit operators)
      @declare(copy operators[..@rng.below(5)])
    }
    3 => @choose_mutes(Size(@rng.below(@authors.size)))
    4 => @withdraw_any()
    else => @take_any_step()
  }
}

fn Board.with_mutes(seed: u64) -> Board {
  var board = Board(seed, is_large: false)
  board.post_near_answers()
  for _ in 0..6 { board.take_any_step() }
  for author in 0..board.authors.size { board.choose_mutes(author) }
  board
}

test "whatever members mute, each one's notices are the model's" (seed: u64) with scenarios {
  set_time_limit(2m)
  with_server(() => {
    var board = Board.with_mutes(seed)
    wait(5s)
    for turn in 1..=12 {
      board.take_step_among_mutes()
      wait(5s)
      if turn % 4 == 0 { board.expect_the_model() }
    }
  })
}

test "members who poll know which matches answer their requests, whatever they mute" (seed: u64)
    with scenarios {
  set_time_limit(2m)
  with_server(() => {
    var board = Board.with_mutes(seed), pollers = Pollers(board)
    for _ in 0..4 {
      set_disk_fault(:slow(100ms))
      for _ in 0..=board.rng.below(4) {
        board.take_step_among_mutes()
        wait(100ms * board.rng.below(5))
        if board.rng.below(6) == 0 { board.crash() }
        pollers.poll_some(edit board)
      }

      pollers.expect_to_learn_answers(board)
    }
  })
}
