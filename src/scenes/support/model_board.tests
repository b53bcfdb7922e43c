// Plays generated histories on the real server, and compares what members are told with the slow
// models. Those never see the order of events, and match without the names of the variables.
import json
import random { Rng }
import server/scenarios { TestClient, kill, power_loss, start, wait }
import ../../derivation_model
import ../../large_samples { Theme }
import ../../model { Formula, Sample }
import ../../reading { Named }
import ./clients { declare, draft, ids_in, log_in, remove, sign_up }
import ./replies {
  Derived, Ending, Item, Notice, PairIds, Shown, Step, Summary, endings_in, matches_in, read_all,
}

// Small statements match by chance more often, and large ones reach further.
pub type Topic = small(Sample) | large(Theme)

pub fn Topic.lemma(self) -> Sample {
  match self {
    :small(lemma) => lemma
    :large(theme) => theme.lemma
  }
}

pub fn Topic.any_request(self, edit rng: Rng) -> Sample {
  match self {
    :small(lemma) => model.request_near(edit rng, lemma)
    :large(theme) => theme.any_request(edit rng)
  }
}

pub data Posted { author: Size, statement: Named, declarations_since: Int = 0 }

// What's on the board, as the members who put it there know it.
pub data Board {
  rng: Rng,
  topics: List<Topic>,
  maintainer: TestClient,
  authors: List<TestClient>,
  swaps: List<Text> = [],
  lemmas: Map<Text, Posted> = Map(),
  requests: Map<Text, Posted> = Map(),
  ended: List<PairIds> = [],  // A pair is added each time that it stops matching.
  once_answered: Set<Text> = Set(),
  mutes: Set<(Size, Text)> = Set(),      // Each is an author and a lemma's id.
  former_answers: Set<PairIds> = Set(),  // These left no assumption, and have matched ever since.
}

const author_names: List<Text> = ["ann", "bo", "cy"]

pub fn Board.new(seed: u64, is_large: Bool) -> Board {
  var rng = random.new(seed), topics = List<Topic>()
  for _ in 0..3 {
    topics.push(
      if is_large {
        :large(large_samples.any_theme(edit rng))
      } else {
        :small(model.any_lemma(edit rng))
      }
    )
  }

  authors = author_names.map(name => sign_up(name))
  Board { rng, topics, maintainer: log_in("emmy"), authors }
}

pub fn Board.post(edit self, kind: Str, sample: Sample) {
  (author, names) = (Size(@rng.below(@authors.size)), model.any_names(edit @rng))
  body =
    draft(kind, sample.conclusion.written(names), sample.assumptions.map(it => it.written(names)))
  id = @authors[author].post("/statements", body).text_at("id")
  edit posts = if kind == "proved" { @lemmas } else { @requests }
  posts[id] = Posted { author, statement: Named { sample, names } }
}

pub fn Board.declare(edit self, swaps: List<Text>) {
  expect declare(@maintainer, swaps).status() == 200
  @note_answers()
  before = @matching_pairs()
  @swaps = swaps
  @note_what_ended(before)
  for _, edit posted in @requests { posted.declarations_since += 1 }
  for _, edit posted in @lemmas { posted.declarations_since += 1 }
}

// Withdraws a statement, or now and then all of an author's, who is removed and invited again.
pub fn Board.withdraw_any(edit self) {
  if @rng.below(5) == 0 {
    author = Size(@rng.below(@authors.size))
    expect remove(@maintainer, author_names[author]).status() == 204
    @forget((_, posted) => posted.author == author)
    @mutes.retain(it => it.0 != author)
    @authors[author] = sign_up(author_names[author])
    return
  }

  ids = if @rng.below(2) == 0 { @lemmas.keys() } else { @requests.keys() }
  id = @rng.choice(ids) else return
  @withdraw(id)
}

pub fn Board.withdraw(edit self, id: Str) {
  expect @maintainer.delete("/statements/{id}").status() == 204
  @forget((other, _) => other == id)
}

// Call this once the statements have been withdrawn from the server.
fn Board.forget(edit self, is_gone: fn(Text, Posted) -> Bool) {
  @note_answers()
  before = @matching_pairs()
  @lemmas.retain((id, posted) => not is_gone(id, posted))
  @requests.retain((id, posted) => not is_gone(id, posted))
  @note_what_ended(before)
}

pub fn Board.crash(edit self) {
  if @rng.below(2) == 0 { kill() } else { power_loss() }
  start([])
}

fn Board.matching_pairs(self) -> Set<PairIds> {
  Set.of(@expected_matches().map(((request_id, lemma_id, _)) => (request_id, lemma_id)))
}

fn Board.note_what_ended(edit self, before: Set<PairIds>) {
  matching = @matching_pairs()
  @ended.extend(before.difference(matching).keys())
  @former_answers = @former_answers.intersection(matching)
}

// Call this before any match can end.
fn Board.note_answers(edit self) {
  answers = @expected_matches().filter(it => it.2 == 0)
  @once_answered.extend(answers.map(it => it.0))
  @former_answers.extend(answers.map(it => (it.0, it.1)))
}

pub fn Board.take_any_step(edit self) {
  topic = @topics[@rng.below(@topics.size)]
  match @rng.below(10) {
    0..=2 => @post("proved", topic.lemma())
    3..=5 => @post("wanted", topic.any_request(edit @rng))
    6 | 7 => {
      swaps = match topic {
        :small(_) => model.any_swaps(edit @rng)
        :large(_) => large_samples.any_swaps(edit @rng)
      }

      @declare(swaps)
    }
    8 => @withdraw_any()
    else => wait(1s)
  }
}

pub fn Board.expected_matches(self) -> List<Summary> {
  var matches = List<Summary>()
  for request_id, request in @requests {
    for lemma_id, lemma in @lemmas {
      (general, special) = (lemma.statement.sample, request.statement.sample)
      unmet_count = model.fewest_unmet_by_lining_up(@swaps, general, special) else continue
      matches.push((request_id, lemma_id, unmet_count))
    }
  }

  matches.sorted()
}

pub fn Board.concerns(self, author: Size, summary: Summary) -> Bool {
  @requests[summary.0].author == author or @lemmas[summary.1].author == author
}

// A mute leaves out each match of its lemma, except one that answers its request or did.
fn Board.is_told(self, author: Size, summary: Summary) -> Bool {
  (request_id, lemma_id, unmet_count) = summary
  is_exception = unmet_count == 0 or @former_answers.has((request_id, lemma_id))
  @concerns(author, summary) and (is_exception or not @mutes.has((author, lemma_id)))
}

pub fn Board.expect_true(self, notice: Notice) {
  (lemma, request) = (@lemmas[notice.lemma.id].statement, @requests[notice.request.id].statement)
  lemma.expect_shown_as(notice.lemma.formula, notice.lemma.assumptions)
  request.expect_shown_as(notice.request.formula, notice.request.assumptions)
  reading.expect_true_match(
    @swaps, lemma, request, notice.substitution, notice.remaining_assumptions,
  )
}

// An ending is only for the author of a request that's on the board, and that has lost a match.
pub fn Board.expect_true_ending(self, author: Size, ending: Ending) {
  request = @requests[ending.request.id]
  expect request.author == author and @ended.any(pair => pair.0 == ending.request.id)
  request.statement.expect_shown_as(ending.request.formula, ending.request.assumptions)
}

// A derivation is only for the author of an open request. Returns its number of steps.
pub fn Board.expect_true_derivation(self, author: Size, derived: Derived) -> Int {
  request = @requests[derived.request.id]
  expect request.author == author and derived.request.status == "open"
  reading.expect_true_derivation(@swaps, request.statement, @with_lemmas(derived.step))
}

fn Board.with_lemmas(self, step: Step) -> reading.Step {
  lemma = @lemmas[step.lemma.id].statement
  lemma.expect_shown_as(step.lemma.formula, step.lemma.assumptions)
  premises = step.premises.map(premise => premise.map(below => @with_lemmas(below)))
  reading.Step { goal: step.goal, lemma, substitution: step.substitution, premises }
}

pub fn Board.fewest_steps(self, request_id: Str) -> Int? {
  lemmas = @lemmas.map((_, posted) => posted.statement.sample)
  derivation_model.fewest_steps(@swaps, lemmas, @requests[request_id].statement.sample)
}

pub fn Board.derivation_of(self, request_id: Str) -> Derived? {
  reply = @maintainer.get("/statements/{request_id}/derivation")
  if reply.status() == 404 { return none }
  :derivation(derived) = json.decode<Item>(reply.body) else panic("it's of another kind")
  derived
}

// The request's verdict, its derivation and its author's list all agree with the model.
fn Board.expect_derivation(self, request: Shown) {
  (author, derived) = (@requests[request.id].author, @derivation_of(request.id))
  listed = read_all(@authors[author], "/notices").filter(it => it.derived_request() == request.id)
  if request.status == "answered" {
    expect request.derivation is none and derived is none and listed.is_empty()
  } else if @fewest_steps(request.id) is some(fewest) {
    found = derived else panic("a derivation was missed")
    expect request.derivation == "found" and listed == [Item.derivation(found)]
    expect @expect_true_derivation(author, found) >= fewest
  } else {
    expect request.derivation == "none" and derived is none
    expect listed is [] | [:derivation_ended(_)]
  }
}

// Call this once the background work is done.
pub fn Board.expect_the_model(self) {
  listing = @maintainer.get("/statements?limit=200")
  expect listing.int_at("items.size") == @requests.size + @lemmas.size

  expected = @expected_matches()
  for id, _ in @requests {
    is_answered = expected.any(it => it.0 == id and it.2 == 0)
    shown = json.decode<Shown>(@maintainer.get("/statements/{id}").body)
    expect not shown.is_searching and shown.status == if is_answered { "answered" } else { "open" }
    @expect_derivation(shown)
  }

  for id in @requests.keys() + @lemmas.keys() {
    listed = read_all(@maintainer, "/statements/{id}/matches")
    expect endings_in(listed).is_empty()
    expect matches_in(listed).map(it => it.summary()).sorted()
      == expected.filter(it => it.0 == id or it.1 == id)
  }

  for index, author in @authors {
    items = read_all(author, "/notices")
    (notices, endings) = (matches_in(items), endings_in(items))
    expect notices.map(it => it.summary()).sorted() == expected.filter(it => @is_told(index, it))
    for notice in notices { @expect_true(notice) }
    expect ids_in(author.get("/mutes"))
      == @lemmas.keys().filter(id => @mutes.has((index, id))).reversed()

    expect Set.of(endings.map(it => it.request.id)).size == endings.size
    for ending in endings {
      @expect_true_ending(index, ending)
      expect ending.request
        == json.decode<Shown>(author.get("/statements/{ending.request.id}").body)
    }
  }
}

pub fn applied(symbol: Str, arguments: List<Formula> = []) -> Formula { :call(symbol, arguments) }

// Each assumption has an operator of its own, and so is met or not by one swap.
pub fn sample_about(operators: [Text], left: Formula, right: Formula) -> Sample {
  assumptions = operators.map(operator => applied(operator, [left, right]))
  Sample { conclusion: applied("p", [Formula.unknown(0)]), assumptions }
}
