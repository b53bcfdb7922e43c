// Compares each new statement with those already on the board. One lemma may match any number of
// requests, so this is done in the background, a short change at a time.
import server/http
import server/jobs
import server/saved_state { Tx }
import ./derivation_inquiry
import ./derivation_news
import ./ending
import ./matches { Match, Substitution, count_unmet, fits }
import ./pair { Pair, PairKey, SavedMatch }
import ./search
import ./state { database, State }
import ./statement { Statement }
import ./term { Sequent, Swaps }
import ./work { Search }

const comparisons_per_change = 100

pub fn add_jobs(edit router: http.Router<Text>) {
  router.background(() => {
    jobs.when_due(database, state => state.searches.times(it => it.due), continue_search)
  })
}

pub fn start_search(edit state: State, id: Str, statement: Statement, now: Moment) {
  // An unfinished search starts over, since the pairs behind it were compared under other swaps.
  claim state.searches.row(id) is some(started)
    and started.shapes == statement.shapes()
    and started.after is none

  state.searches.put(id, Search { due: now, shapes: statement.shapes() })
}

fn continue_search(edit state: State, edit tx: Tx, id: Str) {
  var progress = state.searches.get(id) else panic("a search that's due is there")
  statement = state.statements.get(id) else panic("a search ends when its statement is withdrawn")
  swaps = state.swappable()
  var comparisons = 0, work_done = 0
  while comparisons < comparisons_per_change and work_done < search.max_work_per_search {
    invariant every request_id: Text {
      state.derivation_findings.row(request_id) is none
        or identical(
          state.derivation_findings.row(request_id),
          (old state).derivation_findings.row(request_id),
        )
    }

    shape = progress.shapes.first() else return finish_search(edit state, id, statement, tx.now)
    candidates =
      state.statements.all_with_key(it => it.shape, (statement.kind.opposite().name, shape))
    [(other_id, other)] = candidates.after(progress.after).limit(1).to_list() else {
      _ = progress.shapes.remove(0)
      progress.after = none
      continue
    }

    (key, request, lemma) = match statement.kind {
      :wanted => (PairKey { request_id: id, lemma_id: other_id }, statement, other)
      :proved => (PairKey { request_id: other_id, lemma_id: id }, other, statement)
    }

    // A match with a statement that's off the board would only end again.
    if state.is_on_board(request) and state.is_on_board(lemma) {
      work_done += compare(edit state, edit tx, swaps, key, request, lemma)
    }

    comparisons += 1
    progress.after = other_id
  }

  progress.due = work.next_turn(progress.due, tx.now)
  state.searches.put(id, progress)
}

// Derivations are looked for next, so that they never hold up a match.
fn finish_search(edit state: State, id: Str, statement: Statement, now: Moment) {
  state.searches.remove(id)
  match statement.kind {
    :wanted => derivation_inquiry.open(edit state, id, now)
    :proved => state.derivation_news.put(id, :posted(derivation_news.topic_of_lemma(statement)))
  }
}

spec fn is_true(saved: SavedMatch, swaps: Swaps, lemma: Sequent, request: Sequent) -> Bool {
  fits(swaps, lemma, request, saved.substitution)
    and saved.unmet_count == count_unmet(swaps, lemma, request, saved.substitution)
}

spec fn is_best(saved: SavedMatch, swaps: Swaps, lemma: Sequent, request: Sequent) -> Bool {
  every other: Substitution {
    if fits(swaps, lemma, request, other) {
      saved.unmet_count <= count_unmet(swaps, lemma, request, other)
    }
  }
}

// Under each list of swaps that was replaced since the match was saved, it held, and left the very
// assumptions that it leaves now.
spec fn has_stood(
  state: State,
  saved: SavedMatch,
  swaps: Swaps,
  lemma: Sequent,
  request: Sequent,
) -> Bool {
  every id: Text {
    if id > saved.id and state.past_swaps.row(id) is some(past) {
      matches.verify(past, lemma, request, saved.substitution)?.unmet
        == matches.verify(swaps, lemma, request, saved.substitution)?.unmet
    }
  }
}

// Brings the pair's row up to date, and returns the work that the search took.
fn compare(
  edit state: State,
  edit tx: Tx,
  swaps: Swaps,
  key: PairKey,
  request: Statement,
  lemma: Statement,
) -> Int {
  claim if state.pairs.row(key)?.saved is some(saved) {
    is_true(saved, swaps, lemma.sequent, request.sequent)
  }

  // If the lemma fits, the pair is left with its best match, or else is listed as undecided.
  claim every other: Substitution {
    if fits(swaps, lemma.sequent, request.sequent, other) {
      state.pairs.row(key) is some(row)
        and (row.is_undecided
          or (row.saved is some(saved)
            and saved.unmet_count <= count_unmet(swaps, lemma.sequent, request.sequent, other)))
    }
  }

  claim if state.pairs.row(key)?.is_undecided == true { result >= search.max_work_per_search }

  // Comparing a pair again brings no second notice, if its match has stood and is still the best.
  claim if (old state).pairs.row(key)?.saved is some(saved)
      and is_true(saved, swaps, lemma.sequent, request.sequent)
      and is_best(saved, swaps, lemma.sequent, request.sequent)
      and has_stood(old state, saved, swaps, lemma.sequent, request.sequent) {
    state.pairs.row(key)?.saved == saved
  }

  // Any other match gets a new notice, so that a member who polls isn't left with an outdated one.
  claim if state.pairs.row(key)?.saved is some(saved) {
    Tx.new_id returned saved.id
      or ((old state).pairs.row(key)?.saved == saved
        and has_stood(old state, saved, swaps, lemma.sequent, request.sequent))
  }

  // A match that has been an answer is remembered as one for as long as it lasts, and a new one
  // isn't.
  claim if state.pairs.row(key)?.saved is some(saved) {
    match (old state).pairs.row(key)?.saved {
      some(earlier) => if earlier.has_answered() { saved.has_answered() }
      none => not saved.was_answer
    }
  }

  // The request's author hears if a saved match has ended, but not if it has only changed.
  claim if (old state).pairs.row(key)?.saved is not none
      and state.pairs.row(key)?.saved is none
      and state.statements.row(key.request_id) is not none {
    state.endings.row(key.request_id) is some(notice) and Tx.new_id returned notice.id
  } else {
    identical(state.endings, old state.endings)
  }

  // A derivation's notice goes just when its request is answered.
  claim if state.pairs.row(key)?.is_answer() == true {
    state.derivation_findings.row(key.request_id) is none
  } else {
    identical(state.derivation_findings, old state.derivation_findings)
  }

  claim if (old state).pairs.row(key)?.is_answer() == true
      and state.pairs.row(key)?.is_answer() != true
      and state.statements.row(key.request_id) is not none {
    state.derivation_inquiries.row(key.request_id) is not none
  }

  claim every id: Text {
    if (old state).derivation_inquiries.row(id) is not none {
      state.derivation_inquiries.row(id) is not none
    }
  }

  claim state.derivation_findings.differs_only_at(old state.derivation_findings, key.request_id)
  claim state.endings.differs_only_at(old state.endings, key.request_id)
  claim state.pairs.differs_only_at(old state.pairs, key)

  outcome = search.best_substitution(swaps, lemma.sequent, request.sequent)
  earlier = state.pairs.get(key)
  best = best_match(
    swaps,
    lemma.sequent,
    request.sequent,
    earlier?.saved?.substitution,
    outcome.substitution,
  )
  saved = if best is some(found) {
    some(to_save(state, edit tx, lemma.sequent, request.sequent, found, earlier?.saved))
  } else {
    none
  }

  pair = Pair {
    request_author_id: request.author_id,
    lemma_author_id: lemma.author_id,
    saved,
    is_undecided: outcome.gave_up and best?.answers_request() != true,
  }

  if earlier?.saved is not none and pair.saved is none {
    ending.announce(edit state, edit tx, key.request_id)
  }

  // Only an open request has a derivation.
  if pair.is_answer() {
    state.derivation_findings.remove(key.request_id)
  } else if earlier?.is_answer() == true {
    derivation_inquiry.open(edit state, key.request_id, tx.now)
  }

  if pair.saved is none and not pair.is_undecided {
    state.pairs.remove(key)
  } else if earlier != pair {
    state.pairs.put(key, pair)
  }

  outcome.work
}

// An earlier substitution is kept for as long as it holds and the search finds none that's better.
fn best_match(
  swaps: Swaps,
  lemma: Sequent,
  request: Sequent,
  earlier: Substitution?,
  proposed: Substitution?,
) -> Match? {
  kept = if earlier is some(substitution) {
    matches.verify(swaps, lemma, request, substitution)
  } else {
    none
  }

  substitution = proposed else return kept
  found = matches.verify(swaps, lemma, request, substitution)
    else panic("the search only proposes true matches")
  if kept is some(standing) and standing.unmet.size <= found.unmet.size { standing } else { found }
}

// A new id is a new notice. A pair may be compared many times, so it gets one only if the match has
// changed.
fn to_save(
  state: State,
  edit tx: Tx,
  lemma: Sequent,
  request: Sequent,
  found: Match,
  earlier: SavedMatch?,
) -> SavedMatch {
  unmet_count = found.unmet.size
  if earlier is some(saved)
      and saved.substitution == found.substitution
      and saved.unmet_count == unmet_count
      and was_always_shown(state, saved.id, lemma, request, found) {
    return saved
  }

  SavedMatch {
    substitution: found.substitution,
    unmet_count,
    id: tx.new_id(),
    found_at: tx.now,
    was_answer: earlier is some(replaced) and was_ever_answer(state, replaced, lemma, request),
  }
}

// A list of swaps may have met its assumptions, and been replaced before the search came to it.
fn was_ever_answer(state: State, saved: SavedMatch, lemma: Sequent, request: Sequent) -> Bool {
  if saved.has_answered() { return true }
  for row in state.past_swaps.all().after(saved.id) {
    shown = matches.verify(row.value(), lemma, request, saved.substitution)
    if shown?.answers_request() == true { return true }
  }

  false
}

// A notice is shown under the swaps of the moment, so an earlier list may have hidden it, or left
// other assumptions. A member who polled back then has moved past its id.
fn was_always_shown(
  state: State,
  notice_id: Str,
  lemma: Sequent,
  request: Sequent,
  found: Match,
) -> Bool {
  claim result == every id: Text {
    if id > notice_id and state.past_swaps.row(id) is some(past) {
      matches.verify(past, lemma, request, found.substitution)?.unmet == found.unmet
    }
  }

  for row in state.past_swaps.all().after(notice_id) {
    shown = matches.verify(row.value(), lemma, request, found.substitution)
    if shown?.unmet != found.unmet { return false }
  }

  true
}
