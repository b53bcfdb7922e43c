// Follows the members of a generated history as they poll, and checks all that they hear.
import server/scenarios { set_disk_fault, wait }
import ./model_board { Board }
import ./replies { Ending, Item, Notice, PairIds, endings_in, matches_in, read_all }

// A member who only ever asks for what's new, and keeps all that they've been told.
type Poller {
  author: Size,
  heard: List<Item> = [],
  relied_on: Set<PairIds> = Set(),  // The matches of their requests that they know, and that hold.
  mistaken_in: Set<PairIds> = Set(),  // Those that have ended, with no word since.
  ended_count: Size = 0,  // How much of the board's `ended` those two take in.
}

fn Poller.poll(edit self, board: Board, limit: Int) {
  for pair in board.ended[@ended_count..] {
    if @relied_on.swap_remove(pair) { @mistaken_in.add(pair) }
  }

  @ended_count = board.ended.size
  for item in read_all(board.authors[@author], "/notices", limit, after: @last_id()) {
    expect @last_id() < item.id()
    match item {
      :matched(notice) => @hear_match(board, notice)
      :match_ended(ending) => @hear_ending(board, ending)
      :derivation(derived) => _ = board.expect_true_derivation(@author, derived)
      :derivation_ended(ending) => {
        expect board.requests[ending.request.id].author == @author
        expect ending.request.status == "open" and ending.request.derivation != "found"
      }
    }

    @heard.push(item)
  }
}

fn Poller.last_id(self) -> Text { @heard.last()?.id() else "" }

// A notice is true when it's read, and only a change of the swaps can bring another on its pair.
fn Poller.hear_match(edit self, board: Board, notice: Notice) {
  board.expect_true(notice)
  expect board.concerns(@author, notice.summary())
  (request, lemma) = (board.requests[notice.request.id], board.lemmas[notice.lemma.id])
  expect @heard.count(item => item is :matched(earlier) and earlier.pair() == notice.pair())
    <= min(request.declarations_since, lemma.declarations_since)

  _ = @mistaken_in.swap_remove(notice.pair())
  if request.author == @author { @relied_on.add(notice.pair()) }
}

// Nobody hears of more endings than there have been.
fn Poller.hear_ending(edit self, board: Board, ending: Ending) {
  board.expect_true_ending(@author, ending)
  expect endings_in(@heard).count(earlier => earlier.request.id == ending.request.id)
    < board.ended.count(pair => pair.0 == ending.request.id)

  @mistaken_in.retain(pair => pair.0 != ending.request.id)
}

fn Poller.expect_up_to_date(self, board: Board) {
  heard = matches_in(@heard)
  for notice in matches_in(read_all(board.authors[@author], "/notices")) {
    latest = heard.last_where(earlier => earlier.pair() == notice.pair())
    expect latest?.id == notice.id and latest?.substitution == notice.substitution
    expect latest?.remaining_assumptions == notice.remaining_assumptions
  }

  expect @mistaken_in.filter(pair => board.requests.has(pair.0)).is_empty()
  for id, request in board.requests {
    if request.author == @author { @expect_to_know_derivation(board, id) }
  }
}

// Being answered ends a derivation in silence, but the answer or its end is then the last word.
fn Poller.expect_to_know_derivation(self, board: Board, request_id: Str) {
  last_word = @heard.last_where(item => match item {
    :matched(notice) => notice.request.id == request_id and notice.remaining_assumptions.is_empty()
    else => item.derived_request() == request_id
  })

  believed = if last_word is some(:derivation(derived)) { some(derived.id) } else { none }
  actual = board.derivation_of(request_id)?.id
  if believed == actual { return }
  expect actual is none and board.once_answered.has(request_id)
  expect @heard.any(item => item.match_request() == request_id and item.id() > (believed else ""))
}

// They've heard of each answer to their requests, and of the end of each that they heard of.
fn Poller.expect_to_know_answers(self, board: Board) {
  answers = board.expected_matches().filter(it => it.2 == 0).map(it => (it.0, it.1))
  heard = matches_in(@heard)
  for pair in answers + heard.map(notice => notice.pair()) {
    if board.requests.get(pair.0)?.author != @author { continue }
    latest = heard.last_where(notice => notice.pair() == pair) else panic("an answer was missed")
    if answers.has(pair) {
      expect latest.remaining_assumptions.is_empty()
    } else if latest.remaining_assumptions.is_empty() {
      expect endings_in(@heard).any(ending => ending.request.id == pair.0 and ending.id > latest.id)
    }
  }
}

// A poller for each of the board's authors.
pub type Pollers { members: List<Poller> }

pub fn Pollers.new(board: Board) -> Pollers {
  Pollers { members: List.filled_by(board.authors.size, author => Poller { author }) }
}

pub fn Pollers.poll_all(edit self, board: Board) {
  for edit poller in @members { poller.poll(board, limit: 200) }
}

// Each member polls one time in `one_in`, with pages of 1 to 4 notices unless there's a `limit`.
pub fn Pollers.poll_some(edit self, edit board: Board, one_in: Int = 2, limit: Int? = none) {
  for edit poller in @members {
    page_size = limit else (1 + board.rng.below(4))
    if board.rng.below(one_in) == 0 { poller.poll(board, page_size) }
  }
}

// Lets the background work finish, and expects that everyone has then heard of every match, and
// of the end of each that they relied on.
pub fn Pollers.expect_to_catch_up(edit self, board: Board) {
  finish_background_work()
  board.expect_the_model()
  @poll_all(board)
  for poller in @members { poller.expect_up_to_date(board) }
}

// Asks less of them, since a mute may leave out any match but an answer.
pub fn Pollers.expect_to_learn_answers(edit self, board: Board) {
  finish_background_work()
  @poll_all(board)
  for poller in @members { poller.expect_to_know_answers(board) }
}

fn finish_background_work() {
  set_disk_fault(:ok)
  wait(10s)
}
