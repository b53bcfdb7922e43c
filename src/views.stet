// What clients are sent. These have types of their own, so that a field that's added to a stored
// row isn't sent by accident.
import json { Json }
import server/http
import server/store
import ./derivation { Step }
import ./derivation_finding { DerivationFinding, Verdict }
import ./ending { Ending }
import ./matches { Substitution, count_unmet, fits }
import ./pair { Pair, PairKey }
import ./printer { print }
import ./state { State }
import ./statement { Kind, Statement }
import ./status { Status }
import ./term { Swaps, Term }

pub data Page<Item: Owned> { items: List<Item>, next: Text? }
pub Page<Item: Json> is Json { writes_null = true }

pub fn page<Item: Owned>(take rows: store.Page<Item>) -> Page<Item> {
  Page { items: rows.items, next: rows.next }
}

pub type PageSize = Int where 1 <= it <= 200
pub data Paging is http.Query { from: Text = "", limit: PageSize = 50 }

pub data StatementView is Json {
  id: Text,
  author: Text,
  kind: Kind,
  title: Text,
  note: Text,
  formula: Text,
  assumptions: List<Text>,
  posted_at: Moment,
  status: Status?,       // Only a request has one.
  derivation: Verdict?,  // Only an open request has one.
  is_searching: Bool,    // It's waiting for its search for matches, or for a derivation.
  undecided_count: Int,  // The statements that the search gave up comparing it with.
}

pub fn statement(state: State, swaps: Swaps, id: Str, stored: Statement) -> StatementView {
  standing: Status? = match stored.kind {
    :wanted => status.of_request(state, swaps, id, stored.sequent)
    :proved => none
  }

  progress = if standing == :open {
    some(derivation_finding.of_open_request(state, swaps, id, stored.sequent))
  } else {
    none
  }

  StatementView {
    id,
    author: stored.author_name,
    kind: stored.kind,
    title: stored.title,
    note: stored.note,
    formula: print(stored.sequent.conclusion, stored.variable_names),
    assumptions: stored.sequent.assumptions.map(term => print(term, stored.variable_names)),
    posted_at: stored.posted_at,
    status: standing,
    derivation: progress?.verdict,
    is_searching: state.searches.has(id) or progress?.is_final == false,
    undecided_count: state.pairs.count_by(it => it.undecided, id),
  }
}

pub type NoticeView =
  | matched(MatchView)
  | match_ended(EndingView)
  | derivation(DerivationView)
  | derivation_ended(EndingView)

pub NoticeView is Json {
  tag = :member("kind")
  matched as "match"
}

pub fn NoticeView.id(self) -> Str {
  match self {
    :matched(view) => view.id
    :match_ended(view) | :derivation_ended(view) => view.id
    :derivation(view) => view.id
  }
}

pub data EndingView { id: Text, request: StatementView }

pub fn ended_match(state: State, swaps: Swaps, request_id: Str, ending: Ending) -> EndingView {
  request = state.statements.get(request_id) else panic("an ending is withdrawn with its request")
  EndingView { id: ending.id, request: statement(state, swaps, request_id, request) }
}

pub data MatchView {
  id: Text,
  found_at: Moment,
  request: StatementView,
  lemma: StatementView,
  substitution: Map<Text, Text>,
  remaining_assumptions: List<Text>,
}

// Returns none if the match no longer holds, as when one of its statements has been withdrawn.
pub fn standing_match(state: State, swaps: Swaps, key: PairKey, pair: Pair) -> MatchView? {
  claim if pair.saved is some(saved)
      and state.row_on_board(key.request_id) is some(request)
      and state.row_on_board(key.lemma_id) is some(lemma)
      and fits(swaps, lemma.sequent, request.sequent, saved.substitution) {
    result is some(shown)
      and shown.id == saved.id
      and shown.request.id == key.request_id
      and shown.lemma.id == key.lemma_id
      and shown.remaining_assumptions.size
        == count_unmet(swaps, lemma.sequent, request.sequent, saved.substitution)
  } else {
    result is none
  }

  saved = try pair.saved
  request = try state.on_board(key.request_id)
  lemma = try state.on_board(key.lemma_id)
  found = try matches.verify(swaps, lemma.sequent, request.sequent, saved.substitution)

  // A variable of the lemma that's left open gets an underscore, which nobody's own can start with.
  names = request.variable_names + lemma.variable_names.map(name => "_{name}")
  MatchView {
    id: saved.id,
    found_at: saved.found_at,
    request: statement(state, swaps, key.request_id, request),
    lemma: statement(state, swaps, key.lemma_id, lemma),
    substitution: written(lemma, found.substitution, names),
    remaining_assumptions: found.unmet.map(index => {
      print(matches.fill(lemma.sequent.assumptions[index], found.substitution), names)
    }),
  }
}

// Returns none if the match no longer holds, or if the member's mute leaves it out.
pub fn match_notice(
  state: State,
  swaps: Swaps,
  member_id: Str,
  key: PairKey,
  pair: Pair,
) -> MatchView? {
  // Only the member's own mute of that very lemma leaves out a match, and never one that answers
  // its request, or did.
  claim if state.mutes.row((member_id, key.lemma_id)) is not none
      and pair.saved is some(saved)
      and saved.unmet_count > 0
      and not saved.was_answer {
    result is none
  } else {
    result == standing_match(state, swaps, key, pair)
  }

  // If this match is what makes a request answered, that's heard whatever is muted.
  claim if state.row_on_board(key.request_id) is some(request)
      and state.pairs.row(key) == pair
      and status.is_saved_answer(state, swaps, key, request.sequent) {
    result is not none
  }

  if state.mutes.has((member_id, key.lemma_id)) and pair.saved?.has_answered() != true {
    return none
  }

  standing_match(state, swaps, key, pair)
}

// `names` are those of the variables in the substitution's values.
fn written(lemma: Statement, substitution: Substitution, names: [Text]) -> Map<Text, Text> {
  var values = Map<Text, Text>()
  for number, name in lemma.variable_names {
    values["?{name}"] = print(substitution[number], names)
  }

  values
}

pub data DerivationView { id: Text, request: StatementView, step: StepView }

// Each premise is a `StepView?`, but a route can't reply with a type that contains itself.
pub data StepView is Json {
  goal: Text,
  lemma: StatementView,
  substitution: Map<Text, Text>,
  premises: List<json.RawJson>,
}

// Returns none while a derivation that has vanished is waiting for the next search.
pub fn derivation_notice(
  state: State,
  swaps: Swaps,
  request_id: Str,
  found: DerivationFinding,
) -> NoticeView? {
  notice = try found.notice
  if notice.top is not none {
    return :derivation(try standing_derivation(state, swaps, request_id, found))
  }

  request = statement(state, swaps, request_id, try state.on_board(request_id))
  :derivation_ended(EndingView { id: notice.id, request })
}

// Returns none if there's no derivation, or if it no longer holds.
pub fn standing_derivation(
  state: State,
  swaps: Swaps,
  request_id: Str,
  found: DerivationFinding,
) -> DerivationView? {
  claim if state.row_on_board(request_id) is some(request)
      and found.stands(state, swaps, request.sequent) {
    result is some(shown) and shown.id == found.notice?.id and shown.request.id == request_id
  } else {
    result is none
  }

  notice = try found.notice
  top = try notice.top
  request = try state.on_board(request_id)
  if not found.holds(state, swaps, request.sequent) { return none }
  DerivationView {
    id: notice.id,
    request: statement(state, swaps, request_id, request),
    step: step_view(state, swaps, request.sequent.conclusion, top, request.variable_names),
  }
}

// allow(may-not-terminate): each call goes down a level of the derivation
fn step_view(state: State, swaps: Swaps, goal: Term, step: Step, names: [Text]) -> StepView {
  lemma = state.on_board(step.lemma_id) else panic("a derivation that holds has all its lemmas")
  StepView {
    goal: print(goal, names),
    lemma: statement(state, swaps, step.lemma_id, lemma),
    substitution: written(lemma, step.substitution, names),
    premises: List.filled_by(step.premises.size, index => {
      json.encode_raw(step.premises[index].map(below => {
        needed = matches.fill(lemma.sequent.assumptions[index], step.substitution)
        step_view(state, swaps, needed, below, names)
      }))
    }),
  }
}
