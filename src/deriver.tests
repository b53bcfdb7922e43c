// The board may change between a search and the change that saves its report. These tests pick the
// moment, which a scene can't.
import ./fixtures { board_with }
import ./pair { Pair }
import ./recheck

// The request "r" is waiting to be searched.
fn board_wanting(request: Str, lemmas: List<Text>) -> State {
  var state = board_with(lemmas)
  state.statements.insert("r", fixtures.request(request))
  derivation_inquiry.open(edit state, "r", Moment.epoch())
  state
}

fn save(edit state: State, reports: [(Text, Report?)]) {
  var tx = saved_state.fake_tx("", Moment.epoch())
  save_reports(edit state, edit tx, reports)
}

test "a derivation that ends during its search isn't announced, and the search is repeated" {
  var state = board_wanting("p", ["p if q", "q"])
  reports = next_reports(state)
  state.statements.remove("1")
  save(edit state, reports)
  expect not state.derivation_findings.has("r") and state.derivation_inquiries.has("r")
}

test "a lemma that's posted during a search has the request searched again" {
  var state = board_wanting("p", ["p if q"])
  reports = next_reports(state)
  (missing, unrelated) = (fixtures.lemma("q"), fixtures.lemma("other"))
  save(edit state, reports)
  expect concerned_by(state, [DerivationNews.posted(derivation_news.topic_of_lemma(missing))])
    == ["r"]
  expect concerned_by(state, [DerivationNews.posted(derivation_news.topic_of_lemma(unrelated))])
    .is_empty()
}

test "the news of a withdrawal isn't cleared with that of the lemma's posting" {
  var state = State {}
  state.derivation_news.put("0", :withdrawn(1))
  clear_news(edit state, [("0", DerivationNews.posted(1))])
  expect state.derivation_news.has("0")
}

test "a derivation that a swap has hidden stays hidden until the news has been spread" {
  var state = board_wanting("p", ["p if q(1 + 2)", "q(2 + 1)"])
  var tx = saved_state.fake_tx("", Moment.epoch())
  recheck.replace_swaps(edit state, edit tx, Set.of<Text>(["+"]))
  save_reports(edit state, edit tx, next_reports(state))
  expect to_search(state, state.swappable(), "r") is none
  for symbols in ["*", "+", "+ *"] {
    state.rechecks.clear()
    recheck.replace_swaps(edit state, edit tx, Set.of<Text>(symbols.words().map(it => it)))
  }

  expect to_search(state, state.swappable(), "r") is not none
}

test "a single step is a derivation only if the search for matches gave up on it" {
  var state = board_wanting("p", ["p"])
  is_undecided = each(false, true)
  if is_undecided {
    state.pairs.put(
      PairKey { request_id: "r", lemma_id: "0" },
      Pair { request_author_id: "bob", lemma_author_id: "bob", saved: none, is_undecided },
    )
  }

  save(edit state, next_reports(state))
  expect state.derivation_findings.has("r") == is_undecided
    and state.searches.has("r") != is_undecided
}

test "a new request is searched before those that a lemma may help, and the hardest go last" {
  var state = State {}
  for id in ["hard", "easy", "new"] {
    state.statements.insert(id, fixtures.request("p"))
    if id != "new" {
      state.derivation_findings.put(id, DerivationFinding {
        author_id: "bob",
        notice: none,
        gave_up: id == "hard",
        topics: [],
      })
    }

    derivation_inquiry.open(edit state, id, Moment.epoch())
  }

  expect next_reports(state).map(it => it.0) == ["new", "easy", "hard"]
}
