// Keeps each open request's derivation up to date. A search can take a fifth of a second, so it
// reads a copy of the board while members go on posting, and a short change saves what it found.
//
// Whatever happens to the board during a search leaves news. Only this task clears the news, and
// never while it's searching, so a finding that's outdated by the time it's saved is noticed next.
import cores
import tasks
import server/http
import server/rules
import server/saved_state { Tx }
import server/store
import ./derivation { Step }
import ./derivation_finding { DerivationFinding, DerivationNotice }
import ./derivation_inquiry
import ./derivation_news { DerivationNews, Topic }
import ./derivation_search { max_work }
import ./matcher
import ./pair { PairKey }
import ./state { database, State }
import ./statement { Statement, listing }
import ./term { Swaps }

const inquiries_per_change = 500
const findings_per_change = 100
const work_per_change = max_work / 10

// On a busy board, this lets one change deal with many posts.
const pause = 10ms

pub fn add_jobs(edit router: http.Router<Text>) {
  router.background(() => {
    inquire_about_old_requests()
    while store.on_sync.wait_until(forever, () => has_work(database.state())) {
      spread_news()
      search_some()
      if tasks.sleep(pause) is :canceled { return }
    }
  })
}

pub fn has_work(state: State) -> Bool {
  state.derivation_news.size() > 0 or state.derivation_inquiries.size() > 0
}

// Returns the request if it's for this task to search. One that's being matched, or that has an
// answer saved, gets an inquiry when that ends.
fn to_search(state: State, swaps: Swaps, id: Str) -> Statement? {
  if state.searches.has(id) or state.has_answer(id) { return none }

  request = try state.on_board(id)
  is_derived =
    state.derivation_findings.read(id, finding => finding.holds(state, swaps, request.sequent))
  if request.kind is :proved or is_derived == true { none } else { request }
}

// Requests from before there were derivations have no finding, and no inquiry either.
fn inquire_about_old_requests() {
  board = database.state()
  ids = cores.compute(() => never_searched(board)) else return
  inquire_about(ids, clearing: [])
}

fn never_searched(state: State) -> List<Text> {
  swaps = state.swappable()
  var ids = state.statements.all_with_key(it => it.listing, listing(none, :wanted)).keys()
  ids.retain(id => not state.derivation_findings.has(id) and needs_inquiry(state, swaps, id))
  ids
}

fn needs_inquiry(state: State, swaps: Swaps, id: Str) -> Bool {
  not state.derivation_inquiries.has(id) and to_search(state, swaps, id) is not none
}

fn spread_news() {
  board = database.state()
  items = board.derivation_news.all().to_list()
  if items.is_empty() { return }
  ids = cores.compute(() => concerned_by(board, items.map(item => item.1))) else return
  inquire_about(ids, clearing: items)
}

fn concerned_by(state: State, items: [DerivationNews]) -> List<Text> {
  swaps = state.swappable()
  var ids = List<Text>()
  for row in state.derivation_findings.all() {
    if items.any(item => item.concerns(row.value())) and needs_inquiry(state, swaps, row.key()) {
      ids.push(row.key())
    }
  }

  ids
}

// The news is cleared along with the last of the requests, so after a crash it's spread again.
fn inquire_about(ids: [Text], clearing: [(Text, DerivationNews)]) {
  if ids.is_empty() and clearing.is_empty() { return }
  for start in 0..max(ids.size, 1) by inquiries_per_change {
    end = min(start + inquiries_per_change, ids.size)
    database.change(rules.no_caller(), (state, tx) => {
      for id in ids[start..end] { derivation_inquiry.open(edit state, id, tx.now) }
      if end == ids.size { clear_news(edit state, clearing) }
    })
  }
}

// A lemma that was posted may have been withdrawn since, and that's news again.
fn clear_news(edit state: State, items: [(Text, DerivationNews)]) {
  for (key, item) in items {
    if state.derivation_news.get(key) == item { state.derivation_news.remove(key) }
  }
}

// What a search found, on the board as it was when the search began.
data Report { top: Step?, gave_up: Bool, topics: List<Topic> }

fn search_some() {
  board = database.state()
  if board.derivation_inquiries.size() == 0 { return }
  reports = cores.compute(() => next_reports(board)) else return
  database.change(rules.no_caller(), (state, tx) => save_reports(edit state, edit tx, reports))
}

fn save_reports(edit state: State, edit tx: Tx, reports: [(Text, Report?)]) {
  swaps = state.swappable()
  for (id, report) in reports {
    // This may start a search for matches, but never ends one.
    invariant every request_id: Text {
      (old state).searches.row(request_id) is none or state.searches.row(request_id) is not none
    }

    save_report(edit state, edit tx, swaps, id, report)
  }
}

// A request has no report if it needed no search.
fn next_reports(state: State) -> List<(Text, Report?)> {
  swaps = state.swappable()
  var reports = List<(Text, Report?)>(), work = 0
  for id in state.derivation_inquiries.all_by(it => it.turn).limit(findings_per_change).keys() {
    if work >= work_per_change { break }
    request = to_search(state, swaps, id) else {
      reports.push((id, none))
      continue
    }

    outcome = derivation_search.shortest(state, swaps, request.sequent)
    if outcome.top is some(top)
        and not derivation.is_derivation(state, swaps, request.sequent, top) {
      panic("the search only proposes true derivations")
    }

    work += outcome.work
    topics = Set.of(outcome.shapes.map(shape => derivation_news.topic_of(shape))).keys().sorted()
    reports.push((id, Report { top: outcome.top, gave_up: outcome.gave_up, topics }))
  }

  reports
}

// Saves the report, unless the board has changed so much that the inquiry has to stay.
fn save_report(edit state: State, edit tx: Tx, swaps: Swaps, id: Str, reported: Report?) {
  // A derivation is kept, with its notice, for as long as it holds.
  claim if (old state).row_on_board(id) is some(request)
      and (old state).derivation_findings.row(id) is some(earlier)
      and earlier.stands(old state, swaps, request.sequent) {
    identical(state.derivation_findings, old state.derivation_findings)
  }

  // A notice that changes gets a new id, and there's no ending unless there was a derivation.
  spec was = (old state).derivation_findings.row(id)?.notice
  claim state.derivation_findings.row(id)?.notice == was
    or (state.derivation_findings.row(id)?.notice is some(notice)
      and Tx.new_id returned notice.id
      and (notice.top is not none or was?.top is not none))

  claim state.derivation_findings.differs_only_at(old state.derivation_findings, id)

  request = to_search(state, swaps, id) else return state.derivation_inquiries.remove(id)
  report = reported else return
  if report.top is some(top) {
    if not derivation.is_derivation(state, swaps, request.sequent, top) { return }

    // A single step is an answer that the search for matches hasn't reached, unless that gave up.
    key = PairKey { request_id: id, lemma_id: top.lemma_id }
    if top.count() == 1 and state.pairs.get(key)?.is_undecided != true {
      return matcher.start_search(edit state, id, request, tx.now)
    }
  }

  // Any derivation that was saved has ended, or there would have been no search.
  earlier = state.derivation_findings.get(id)
  notice = if report.top is not none or earlier?.has_derivation() == true {
    some(DerivationNotice { id: tx.new_id(), top: report.top })
  } else {
    earlier?.notice
  }

  finding = DerivationFinding {
    author_id: request.author_id,
    notice,
    gave_up: report.gave_up,
    topics: report.topics,
  }

  if earlier != finding { state.derivation_findings.put(id, finding) }
  state.derivation_inquiries.remove(id)
}
