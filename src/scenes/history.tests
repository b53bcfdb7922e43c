// Plays generated histories on the real server, and compares what members are told with the model.
// The model never sees the order of events, and matches without the names of the variables.
import json { Json }
import random { Rng }
import server/scenarios { TestClient, kill, power_loss, set_disk_fault, start, wait }
import ./support/clients {
  declare, draft, ids_in, log_in, mute, remove, sign_up, unmute, with_server,
}
import ../derivation_model { Library }
import ../large_samples { Theme }
import ../model { Formula, Sample }
import ../reading { Named }

// The parts of the replies that a member reads.
data Shown is Json {
  id: Text,
  formula: Text,
  assumptions: List<Text>,
  status: Text?,
  derivation: Text?,
  is_searching: Bool,
}

data Notice {
  id: Text,
  request: Shown,
  lemma: Shown,
  substitution: Map<Text, Text>,
  remaining_assumptions: List<Text>,
}

data Ending { id: Text, request: Shown }

data Derived { id: Text, request: Shown, step: Step }
data Step { goal: Text, lemma: Shown, substitution: Map<Text, Text>, premises: List<Step?> }

type Item = matched(Notice) | match_ended(Ending) | derivation(Derived) | derivation_ended(Ending)

Item is Json {
  tag = :member("kind")
  matched as "match"
}

fn Item.id(self) -> Text {
  match self {
    :matched(notice) => notice.id
    :match_ended(ending) | :derivation_ended(ending) => ending.id
    :derivation(derived) => derived.id
  }
}

fn matches_in(items: [Item]) -> List<Notice> {
  items.filter_map(item => if item is :matched(notice) { some(notice) } else { none })
}

fn endings_in(items: [Item]) -> List<Ending> {
  items.filter_map(item => if item is :match_ended(ending) { some(ending) } else { none })
}

// Returns the id of its request, if it's a `derivation` or a `derivation_ended`.
fn Item.derived_request(self) -> Text? {
  match self {
    :derivation(derived) => derived.request.id
    :derivation_ended(ending) => ending.request.id
    :matched(_) | :match_ended(_) => none
  }
}

// Returns the id of its request, if it's a `match` or a `match_ended`.
fn Item.match_request(self) -> Text? {
  match self {
    :matched(notice) => notice.request.id
    :match_ended(ending) => ending.request.id
    :derivation(_) | :derivation_ended(_) => none
  }
}

data Page is Json { items: List<Item>, next: Text? }

fn read_all(member: TestClient, path: Str, limit: Int = 200, after: Str = "") -> List<Item> {
  var items = List<Item>(), from: Text = ""
  loop {
    page = json.decode<Page>(member.get("{path}?limit={limit}&after={after}&from={from}").body)
    expect page.items.size == limit or (page.items.size < limit and page.next is none)
    items.extend(page.items)
    from = page.next else return items
  }
}

// A request's id and a lemma's.
type PairIds = (Text, Text)

fn Notice.pair(self) -> PairIds { (@request.id, @lemma.id) }

// A request's id and a lemma's, and the number of assumptions that remain.
type Summary = (Text, Text, Int)

fn Notice.summary(self) -> Summary { (@request.id, @lemma.id, @remaining_assumptions.size) }

// Small statements match by chance more often, and large ones reach further.
type Topic = small(Sample) | large(Theme)

fn Topic.lemma(self) -> Sample {
  match self {
    :small(lemma) => lemma
    :large(theme) => theme.lemma
  }
}

fn Topic.any_request(self, edit rng: Rng) -> Sample {
  match self {
    :small(lemma) => model.request_near(edit rng, lemma)
    :large(theme) => theme.any_request(edit rng)
  }
}

data Posted { author: Size, statement: Named, declarations_since: Int = 0 }

// What's on the board, as the members who put it there know it.
type Board {
  rng: Rng,
  topics: List<Topic>,
  maintainer: TestClient,
  authors: List<TestClient>,
  swaps: List<Text> = [],
  lemmas: Map<Text, Posted> = Map(),
  requests: Map<Text, Posted> = Map(),
  ended: List<PairIds> = [],  // A pair is added each time that it stops matching.
  once_answered: Set<Text> = Set(),
  mutes: Set<(Size, Text)> = Set(),      // Each is an author and a lemma's id.
  former_answers: Set<PairIds> = Set(),  // These left no assumption, and have matched ever since.
}

const author_names: List<Text> = ["ann", "bo", "cy"]

fn Board.new(seed: u64, is_large: Bool) -> Board {
  var rng = random.new(seed), topics = List<Topic>()
  for _ in 0..3 {
    topics.push(
      if is_large {
        :large(large_samples.any_theme(edit rng))
      } else {
        :small(model.any_lemma(edit rng))
      }
    )
  }

  authors = author_names.map(name => sign_up(name))
  Board { rng, topics, maintainer: log_in("emmy"), authors }
}

fn Board.post(edit self, kind: Str, sample: Sample) {
  (author, names) = (Size(@rng.below(@authors.size)), model.any_names(edit @rng))
  body =
    draft(kind, sample.conclusion.written(names), sample.assumptions.map(it => it.written(names)))
  id = @authors[author].post("/statements", body).text_at("id")
  edit posts = if kind == "proved" { @lemmas } else { @requests }
  posts[id] = Posted { author, statement: Named { sample, names } }
}

fn Board.declare(edit self, swaps: List<Text>) {
  expect declare(@maintainer, swaps).status() == 200
  @note_answers()
  before = @matching_pairs()
  @swaps = swaps
  @note_what_ended(before)
  for _, edit posted in @requests { posted.declarations_since += 1 }
  for _, edit posted in @lemmas { posted.declarations_since += 1 }
}

// Withdraws a statement, or now and then all of an author's, who is removed and invited again.
fn Board.withdraw_any(edit self) {
  if @rng.below(5) == 0 {
    author = Size(@rng.below(@authors.size))
    expect remove(@maintainer, author_names[author]).status() == 204
    @forget((_, posted) => posted.author == author)
    @mutes.retain(it => it.0 != author)
    @authors[author] = sign_up(author_names[author])
    return
  }

  ids = if @rng.below(2) == 0 { @lemmas.keys() } else { @requests.keys() }
  id = @rng.choice(ids) else return
  @withdraw(id)
}

fn Board.withdraw(edit self, id: Str) {
  expect @maintainer.delete("/statements/{id}").status() == 204
  @forget((other, _) => other == id)
}

// Call this once the statements have been withdrawn from the server.
fn Board.forget(edit self, is_gone: fn(Text, Posted) -> Bool) {
  @note_answers()
  before = @matching_pairs()
  @lemmas.retain((id, posted) => not is_gone(id, posted))
  @requests.retain((id, posted) => not is_gone(id, posted))
  @note_what_ended(before)
}

fn Board.matching_pairs(self) -> Set<PairIds> {
  Set.of(@expected_matches().map(((request_id, lemma_id, _)) => (request_id, lemma_id)))
}

fn Board.note_what_ended(edit self, before: Set<PairIds>) {
  matching = @matching_pairs()
  @ended.extend(before.difference(matching).keys())
  @former_answers = @former_answers.intersection(matching)
}

// Call this before any match can end.
fn Board.note_answers(edit self) {
  answers = @expected_matches().filter(it => it.2 == 0)
  @once_answered.extend(answers.map(it => it.0))
  @former_answers.extend(answers.map(it => (it.0, it.1)))
}

fn Board.take_any_step(edit self) {
  topic = @topics[@rng.below(@topics.size)]
  match @rng.below(10) {
    0..=2 => @post("proved", topic.lemma())
    3..=5 => @post("wanted", topic.any_request(edit @rng))
    6 | 7 => {
      swaps = match topic {
        :small(_) => model.any_swaps(edit @rng)
        :large(_) => large_samples.any_swaps(edit @rng)
      }

      @declare(swaps)
    }
    8 => @withdraw_any()
    else => wait(1s)
  }
}

fn Board.expected_matches(self) -> List<Summary> {
  var matches = List<Summary>()
  for request_id, request in @requests {
    for lemma_id, lemma in @lemmas {
      (general, special) = (lemma.statement.sample, request.statement.sample)
      unmet_count = model.fewest_unmet_by_lining_up(@swaps, general, special) else continue
      matches.push((request_id, lemma_id, unmet_count))
    }
  }

  matches.sorted()
}

fn Board.concerns(self, author: Size, summary: Summary) -> Bool {
  @requests[summary.0].author == author or @lemmas[summary.1].author == author
}

// A mute leaves out each match of its lemma, except one that answers its request or did.
fn Board.is_told(self, author: Size, summary: Summary) -> Bool {
  (request_id, lemma_id, unmet_count) = summary
  is_exception = unmet_count == 0 or @former_answers.has((request_id, lemma_id))
  @concerns(author, summary) and (is_exception or not @mutes.has((author, lemma_id)))
}

fn Board.expect_true(self, notice: Notice) {
  (lemma, request) = (@lemmas[notice.lemma.id].statement, @requests[notice.request.id].statement)
  lemma.expect_shown_as(notice.lemma.formula, notice.lemma.assumptions)
  request.expect_shown_as(notice.request.formula, notice.request.assumptions)
  reading.expect_true_match(
    @swaps, lemma, request, notice.substitution, notice.remaining_assumptions,
  )
}

// An ending is only for the author of a request that's on the board, and that has lost a match.
fn Board.expect_true_ending(self, author: Size, ending: Ending) {
  request = @requests[ending.request.id]
  expect request.author == author and @ended.any(pair => pair.0 == ending.request.id)
  request.statement.expect_shown_as(ending.request.formula, ending.request.assumptions)
}

// A derivation is only for the author of an open request. Returns its number of steps.
fn Board.expect_true_derivation(self, author: Size, derived: Derived) -> Int {
  request = @requests[derived.request.id]
  expect request.author == author and derived.request.status == "open"
  reading.expect_true_derivation(@swaps, request.statement, @with_lemmas(derived.step))
}

fn Board.with_lemmas(self, step: Step) -> reading.Step {
  lemma = @lemmas[step.lemma.id].statement
  lemma.expect_shown_as(step.lemma.formula, step.lemma.assumptions)
  premises = step.premises.map(premise => premise.map(below => @with_lemmas(below)))
  reading.Step { goal: step.goal, lemma, substitution: step.substitution, premises }
}

fn Board.fewest_steps(self, request_id: Str) -> Int? {
  lemmas = @lemmas.map((_, posted) => posted.statement.sample)
  derivation_model.fewest_steps(@swaps, lemmas, @requests[request_id].statement.sample)
}

fn Board.derivation_of(self, request_id: Str) -> Derived? {
  reply = @maintainer.get("/statements/{request_id}/derivation")
  if reply.status() == 404 { return none }
  :derivation(derived) = json.decode<Item>(reply.body) else panic("it's of another kind")
  derived
}

// The request's verdict, its derivation and its author's list all agree with the model.
fn Board.expect_derivation(self, request: Shown) {
  (author, derived) = (@requests[request.id].author, @derivation_of(request.id))
  listed = read_all(@authors[author], "/notices").filter(it => it.derived_request() == request.id)
  if request.status == "answered" {
    expect request.derivation is none and derived is none and listed.is_empty()
  } else if @fewest_steps(request.id) is some(fewest) {
    found = derived else panic("a derivation was missed")
    expect request.derivation == "found" and listed == [Item.derivation(found)]
    expect @expect_true_derivation(author, found) >= fewest
  } else {
    expect request.derivation == "none" and derived is none
    expect listed is [] | [:derivation_ended(_)]
  }
}

// Call this once the background work is done.
fn Board.expect_the_model(self) {
  listing = @maintainer.get("/statements?limit=200")
  expect listing.int_at("items.size") == @requests.size + @lemmas.size

  expected = @expected_matches()
  for id, _ in @requests {
    is_answered = expected.any(it => it.0 == id and it.2 == 0)
    shown = json.decode<Shown>(@maintainer.get("/statements/{id}").body)
    expect not shown.is_searching and shown.status == if is_answered { "answered" } else { "open" }
    @expect_derivation(shown)
  }

  for id in @requests.keys() + @lemmas.keys() {
    listed = read_all(@maintainer, "/statements/{id}/matches")
    expect endings_in(listed).is_empty()
    expect matches_in(listed).map(it => it.summary()).sorted()
      == expected.filter(it => it.0 == id or it.1 == id)
  }

  for index, author in @authors {
    items = read_all(author, "/notices")
    (notices, endings) = (matches_in(items), endings_in(items))
    expect notices.map(it => it.summary()).sorted() == expected.filter(it => @is_told(index, it))
    for notice in notices { @expect_true(notice) }
    expect ids_in(author.get("/mutes"))
      == @lemmas.keys().filter(id => @mutes.has((index, id))).reversed()

    expect Set.of(endings.map(it => it.request.id)).size == endings.size
    for ending in endings {
      @expect_true_ending(index, ending)
      expect ending.request
        == json.decode<Shown>(author.get("/statements/{ending.request.id}").body)
    }
  }
}

test "after any history, the notices and statuses are the model's" (seed: u64, is_large: Bool)
    with scenarios {
  set_time_limit(2m)
  with_server(() => {
    var board = Board(seed, is_large)
    for _ in 0..20 { board.take_any_step() }
    wait(5s)
    board.expect_the_model()
  })
}

// A member who only ever asks for what's new, and keeps all that they've been told.
type Poller {
  author: Size,
  heard: List<Item> = [],
  relied_on: Set<PairIds> = Set(),  // The matches of their requests that they know, and that hold.
  mistaken_in: Set<PairIds> = Set(),  // Those that have ended, with no word since.
  ended_count: Size = 0,  // How much of the board's `ended` those two take in.
}

fn Poller.poll(edit self, board: Board, limit: Int) {
  for pair in board.ended[@ended_count..] {
    if @relied_on.swap_remove(pair) { @mistaken_in.add(pair) }
  }

  @ended_count = board.ended.size
  for item in read_all(board.authors[@author], "/notices", limit, after: @last_id()) {
    expect @last_id() < item.id()
    match item {
      :matched(notice) => @hear_match(board, notice)
      :match_ended(ending) => @hear_ending(board, ending)
      :derivation(derived) => _ = board.expect_true_derivation(@author, derived)
      :derivation_ended(ending) => {
        expect board.requests[ending.request.id].author == @author
        expect ending.request.status == "open" and ending.request.derivation != "found"
      }
    }

    @heard.push(item)
  }
}

fn Poller.last_id(self) -> Text { @heard.last()?.id() else "" }

// A notice is true when it's read, and only a change of the swaps can bring another on its pair.
fn Poller.hear_match(edit self, board: Board, notice: Notice) {
  board.expect_true(notice)
  expect board.concerns(@author, notice.summary())
  (request, lemma) = (board.requests[notice.request.id], board.lemmas[notice.lemma.id])
  expect @heard.count(item => item is :matched(earlier) and earlier.pair() == notice.pair())
    <= min(request.declarations_since, lemma.declarations_since)

  _ = @mistaken_in.swap_remove(notice.pair())
  if request.author == @author { @relied_on.add(notice.pair()) }
}

// Nobody hears of more endings than there have been.
fn Poller.hear_ending(edit self, board: Board, ending: Ending) {
  board.expect_true_ending(@author, ending)
  expect endings_in(@heard).count(earlier => earlier.request.id == ending.request.id)
    < board.ended.count(pair => pair.0 == ending.request.id)

  @mistaken_in.retain(pair => pair.0 != ending.request.id)
}

fn Poller.expect_up_to_date(self, board: Board) {
  heard = matches_in(@heard)
  for notice in matches_in(read_all(board.authors[@author], "/notices")) {
    latest = heard.last_where(earlier => earlier.pair() == notice.pair())
    expect latest?.id == notice.id and latest?.substitution == notice.substitution
    expect latest?.remaining_assumptions == notice.remaining_assumptions
  }

  expect @mistaken_in.filter(pair => board.requests.has(pair.0)).is_empty()
  for id, request in board.requests {
    if request.author == @author { @expect_to_know_derivation(board, id) }
  }
}

// Being answered ends a derivation in silence, but the answer or its end is then the last word.
fn Poller.expect_to_know_derivation(self, board: Board, request_id: Str) {
  last_word = @heard.last_where(item => match item {
    :matched(notice) => notice.request.id == request_id and notice.remaining_assumptions.is_empty()
    else => item.derived_request() == request_id
  })

  believed = if last_word is some(:derivation(derived)) { some(derived.id) } else { none }
  actual = board.derivation_of(request_id)?.id
  if believed == actual { return }
  expect actual is none and board.once_answered.has(request_id)
  expect @heard.any(item => item.match_request() == request_id and item.id() > (believed else ""))
}

// A poller for each of the board's authors.
type Pollers { members: List<Poller> }

fn Pollers.new(board: Board) -> Pollers {
  Pollers { members: List.filled_by(board.authors.size, author => Poller { author }) }
}

fn Pollers.poll_all(edit self, board: Board) {
  for edit poller in @members { poller.poll(board, limit: 200) }
}

// Each member polls one time in `one_in`, with pages of 1 to 4 notices unless there's a `limit`.
fn Pollers.poll_some(edit self, edit board: Board, one_in: Int = 2, limit: Int? = none) {
  for edit poller in @members {
    page_size = limit else (1 + board.rng.below(4))
    if board.rng.below(one_in) == 0 { poller.poll(board, page_size) }
  }
}

// Lets the background work finish, and expects that everyone has then heard of every match, and
// of the end of each that they relied on.
fn Pollers.expect_to_catch_up(edit self, board: Board) {
  finish_background_work()
  board.expect_the_model()
  @poll_all(board)
  for poller in @members { poller.expect_up_to_date(board) }
}

// Asks less of them, since a mute may leave out any match but an answer.
fn Pollers.expect_to_learn_answers(edit self, board: Board) {
  finish_background_work()
  @poll_all(board)
  for poller in @members { poller.expect_to_know_answers(board) }
}

fn finish_background_work() {
  set_disk_fault(:ok)
  wait(10s)
}

fn crash(edit rng: Rng) {
  if rng.below(2) == 0 { kill() } else { power_loss() }
  start([])
}

test "members who poll all along hear of every match, through crashes and changes of mind" (
  seed: u64,
  is_large: Bool,
) with scenarios {
  set_time_limit(2m)
  with_server(() => {
    var board = Board(seed, is_large), pollers = Pollers(board)
    for _ in 0..10 { board.take_any_step() }

    // On a slow disk, polls and crashes come while the background work is unfinished.
    set_disk_fault(:slow(100ms))
    for _ in 0..20 {
      swaps_before = board.swaps
      board.take_any_step()
      if board.rng.below(8) == 0 { crash(edit board.rng) }
      pollers.poll_some(edit board, one_in: 3)
      if board.swaps != swaps_before and board.rng.below(2) == 0 { board.declare(swaps_before) }
    }

    pollers.expect_to_catch_up(board)
  })
}

test "members who poll hear of each match that ends, however it ends" (seed: u64) with scenarios {
  set_time_limit(2m)
  with_server(() => {
    var board = Board(seed, is_large: false), pollers = Pollers(board)
    board.declare(["f", "g"])
    for topic in copy board.topics {
      for _ in 0..2 {
        board.post("proved", topic.lemma())
        board.post("wanted", topic.any_request(edit board.rng))
      }
    }

    pollers.expect_to_catch_up(board)
    set_disk_fault(:slow(100ms))
    for _ in 0..8 {
      if board.rng.below(2) == 0 {
        board.declare(model.any_swaps(edit board.rng))
      } else {
        board.withdraw_any()
      }

      if board.rng.below(4) == 0 { crash(edit board.rng) }
      pollers.poll_some(edit board)
    }

    pollers.expect_to_catch_up(board)
  })
}

// Posts the library with one lemma missing, and with a second copy of its request.
fn Board.post_library(edit self) -> Library {
  library = derivation_model.any_library(edit @rng)
  @declare(model.any_swaps(edit @rng))
  @post("wanted", library.request)
  for lemma in library.lemmas[1..] { @post("proved", lemma) }
  @post("wanted", library.request)
  library
}

// Gives a request a derivation or takes it away, or else answers or reopens it, more often than
// not.
fn Board.change_library(edit self, library: Library) {
  posted = @lemmas.map((_, it) => it.statement.sample)
  missing = library.lemmas.filter(lemma => not posted.has(lemma))
  answer = Sample { conclusion: library.request.conclusion, assumptions: [] }
  match @rng.below(12) {
    0..=3 => for lemma in missing { @post("proved", lemma) }
    4 => @post("proved", library.lemmas[@rng.below(library.lemmas.size)])
    5 => @post("wanted", library.request)
    6 => @post("proved", answer)
    7 | 8 => @declare(model.any_swaps(edit @rng))
    9 => @withdraw_any()
    else => if @rng.choice(@lemmas.keys()) is some(id) { @withdraw(id) }
  }

  for id, lemma in copy @lemmas {
    if lemma.statement.sample == answer and @rng.below(2) == 0 { @withdraw(id) }
  }
}

test "members who poll hear of each derivation that comes or goes, through crashes" (seed: u64)
    with scenarios {
  set_time_limit(2m)
  with_server(() => {
    var board = Board(seed, is_large: false), pollers = Pollers(board)
    library = board.post_library()
    for _ in 0..3 {
      set_disk_fault(:slow(100ms))
      for _ in 0..=board.rng.below(4) {
        swaps_before = board.swaps
        board.change_library(library)
        wait(100ms * board.rng.below(5))
        if board.rng.below(5) == 0 { crash(edit board.rng) }
        pollers.poll_some(edit board)
        if board.swaps != swaps_before and board.rng.below(2) == 0 { board.declare(swaps_before) }
      }

      pollers.expect_to_catch_up(board)
    }
  })
}

fn Step.lemma_ids(self) -> List<Text> {
  [@lemma.id] + @premises.filter_map(it => it).flat_map(below => below.lemma_ids())
}

test "a new derivation has the fewest steps, and one that holds is kept" (seed: u64)
    with scenarios {
  set_time_limit(2m)
  with_server(() => {
    var board = Board(seed, is_large: false), known = Map<Text, Derived?>()
    library = derivation_model.any_library(edit board.rng)
    board.post("wanted", library.request)
    var lemmas = copy library.lemmas
    for _ in 0..lemmas.size + 6 {
      swaps_before = board.swaps
      match board.rng.below(6) {
        0 => board.declare(model.any_swaps(edit board.rng))
        1 => board.withdraw_any()
        else => board.post("proved", lemmas.pop() else library.lemmas[0])
      }

      wait(5s)
      for id, request in board.requests {
        (earlier, now) = (known.get(id) else none, board.derivation_of(id))
        if now is some(derived) and derived.id != earlier?.id {
          expect board.expect_true_derivation(request.author, derived) == board.fewest_steps(id)
        }

        if earlier is some(kept)
            and kept.step.lemma_ids().all(it => board.lemmas.has(it))
            and swaps_before.all(it => board.swaps.has(it))
            and not board.expected_matches().any(it => it.0 == id and it.2 == 0) {
          expect now == kept
        }

        known[id] = now
      }
    }
  })
}

fn applied(symbol: Str, arguments: List<Formula> = []) -> Formula { :call(symbol, arguments) }

// Each assumption has an operator of its own, and so is met or not by one swap.
fn sample_about(operators: [Text], left: Formula, right: Formula) -> Sample {
  assumptions = operators.map(operator => applied(operator, [left, right]))
  Sample { conclusion: applied("p", [Formula.unknown(0)]), assumptions }
}

test "members know which assumptions remain, however the swaps are traded" (seed: u64)
    with scenarios {
  set_time_limit(2m)
  with_server(() => {
    var board = Board(seed, is_large: false), pollers = Pollers(board)
    var operators: List<Text> = ["+", "*", "=", "f"]
    (x, zero) = (Formula.unknown(0), applied("0"))
    board.post("proved", sample_about(operators, x, zero))
    for count in 2..=4 {
      board.post("wanted", sample_about(operators[..count], zero, x))
    }

    // On a slow disk, a list may be replaced before any request has been searched under it.
    for _ in 0..4 {
      set_disk_fault(:slow(100ms))
      for _ in 0..=board.rng.below(3) {
        board.rng.shuffle(edit operators)
        board.declare(copy operators[..1 + board.rng.below(2)])
        pollers.poll_some(edit board, limit: 200)
      }

      pollers.expect_to_catch_up(board)
    }
  })
}

// Posts statements whose matches go from answers to open and back as `+` and `*` are swapped.
fn Board.post_near_answers(edit self) {
  operators: List<Text> = ["+", "*"]
  (x, zero) = (Formula.unknown(0), applied("0"))
  for count in 1..=2 {
    @post("proved", sample_about(operators[..count], x, zero))
    @post("wanted", sample_about(operators[..count], zero, x))
  }
}

// Three times in four, an author mutes each lemma, and otherwise unmutes it.
fn Board.choose_mutes(edit self, author: Size) {
  for id in @lemmas.keys() {
    if @rng.below(4) == 0 {
      expect unmute(@authors[author], id).status() == 204
      _ = @mutes.swap_remove((author, id))
    } else {
      expect mute(@authors[author], id).status() == 204
      @mutes.add((author, id))
    }
  }
}

fn Board.take_step_among_mutes(edit self) {
  match @rng.below(8) {
    0..=2 => {
      var operators: List<Text> = ["+", "*", "f", "g"]
      @rng.shuffle(edit operators)
      @declare(copy operators[..@rng.below(5)])
    }
    3 => @choose_mutes(Size(@rng.below(@authors.size)))
    4 => @withdraw_any()
    else => @take_any_step()
  }
}

fn Board.with_mutes(seed: u64) -> Board {
  var board = Board(seed, is_large: false)
  board.post_near_answers()
  for _ in 0..6 { board.take_any_step() }
  for author in 0..board.authors.size { board.choose_mutes(author) }
  board
}

test "whatever members mute, each one's notices are the model's" (seed: u64) with scenarios {
  set_time_limit(2m)
  with_server(() => {
    var board = Board.with_mutes(seed)
    wait(5s)
    for turn in 1..=12 {
      board.take_step_among_mutes()
      wait(5s)
      if turn % 4 == 0 { board.expect_the_model() }
    }
  })
}

// They've heard of each answer to their requests, and of the end of each that they heard of.
fn Poller.expect_to_know_answers(self, board: Board) {
  answers = board.expected_matches().filter(it => it.2 == 0).map(it => (it.0, it.1))
  heard = matches_in(@heard)
  for pair in answers + heard.map(notice => notice.pair()) {
    if board.requests.get(pair.0)?.author != @author { continue }
    latest = heard.last_where(notice => notice.pair() == pair) else panic("an answer was missed")
    if answers.has(pair) {
      expect latest.remaining_assumptions.is_empty()
    } else if latest.remaining_assumptions.is_empty() {
      expect endings_in(@heard).any(ending => ending.request.id == pair.0 and ending.id > latest.id)
    }
  }
}

test "members who poll know which matches answer their requests, whatever they mute" (seed: u64)
    with scenarios {
  set_time_limit(2m)
  with_server(() => {
    var board = Board.with_mutes(seed), pollers = Pollers(board)
    for _ in 0..4 {
      set_disk_fault(:slow(100ms))
      for _ in 0..=board.rng.below(4) {
        board.take_step_among_mutes()
        wait(100ms * board.rng.below(5))
        if board.rng.below(6) == 0 { crash(edit board.rng) }
        pollers.poll_some(edit board)
      }

      pollers.expect_to_learn_answers(board)
    }
  })
}

// Which kind of statement there are many of.
type Crowd = lemmas | requests

// Posts 130 statements of one kind, and then on a slow disk one of the other, which matches them
// all if `+` is declared. A change compares only 100 pairs, or sends 100 requests for a new search.
fn Board.post_crowd(edit self, crowd: Crowd) {
  (x, y, zero) = (Formula.unknown(0), Formula.unknown(1), applied("0"))
  request = Sample { conclusion: applied("+", [zero, applied("1")]), assumptions: [] }

  // These fall under three of the request's shapes, and the first needs the swap.
  conclusions: List<Formula> = [applied("+", [x, zero]), applied("+", [x, y]), x]
  lemmas = conclusions.map(conclusion => Sample { conclusion, assumptions: [] })
  for n in 0..130 {
    match crowd {
      :lemmas => @post("proved", lemmas[max(n % 20 - 17, 0)])
      :requests => @post("wanted", request)
    }
  }

  wait(5s)
  set_disk_fault(:slow(100ms))
  match crowd {
    :lemmas => @post("wanted", request)
    :requests => @post("proved", lemmas[0])
  }
}

fn Board.crash_while_searching(edit self, edit pollers: Pollers) {
  for _ in 0..3 {
    wait(120ms)
    crash(edit @rng)
    pollers.poll_all(self)
  }
}

test "a search, a recheck or a cleanup that takes several changes goes on after each crash"
    with scenarios {
  set_time_limit(2m)
  crowd = each(Crowd.all)
  with_server(() => {
    var board = Board(1, is_large: false), pollers = Pollers(board)
    board.declare(["+"])
    board.post_crowd(crowd)
    board.crash_while_searching(edit pollers)
    pollers.expect_to_catch_up(board)

    board.declare([])
    pollers.expect_to_catch_up(board)
    set_disk_fault(:slow(100ms))
    board.declare(["+"])
    board.crash_while_searching(edit pollers)
    pollers.expect_to_catch_up(board)
    expect board.expected_matches().size == 130

    set_disk_fault(:slow(100ms))
    board.withdraw(board.lemmas.keys()[0])
    board.crash_while_searching(edit pollers)
    pollers.expect_to_catch_up(board)
  })
}

test "no match is lost if a swap is restored at any stage of its recheck" with scenarios {
  set_time_limit(2m)
  (crowd, pause) = (each(Crowd.all), each(0ms, 150ms, 250ms, 450ms))
  with_server(() => {
    var board = Board(1, is_large: false), pollers = Pollers(board)
    board.declare(["+"])
    board.post_crowd(crowd)
    wait(5s)
    board.post("proved", Sample { conclusion: :unknown(0), assumptions: [] })
    wait(20s)

    // The latest notices need no swap, so polling takes members past those that are hidden.
    board.declare([])
    wait(pause)
    pollers.poll_all(board)
    board.declare(["+"])
    pollers.expect_to_catch_up(board)
  })
}
