// What's stored about a request and a lemma that match, or that the search gave up on.
import server/store
import ./matches { Substitution }

pub data PairKey { request_id: Text, lemma_id: Text }
pub PairKey is Ordered

pub fn PairKey.other_than(self, id: Str) -> Str {
  if @request_id == id { @lemma_id } else { @request_id }
}

// This was verified under the swaps of its day, so it's verified again before it's shown.
pub data SavedMatch {
  substitution: Substitution,
  unmet_count: Size,
  id: Text,
  found_at: Moment,
  was_answer: Bool = false,  // It left no assumption under one of its earlier ids.
}

// Its notice may be the only word that its request is answered, or is open again.
pub fn SavedMatch.has_answered(self) -> Bool { @unmet_count == 0 or @was_answer }

pub data Pair {
  request_author_id: Text,
  lemma_author_id: Text,
  saved: SavedMatch?,
  is_undecided: Bool,
}

pub fn Pair.is_answer(self) -> Bool { @saved?.unmet_count == 0 }

pub fn Pair.symbol_count(self) -> Int {
  saved = @saved else return 0
  saved.substitution.sum(value => value.symbol_count())
}

// A member's notices are the matches in their `inbox`, so none can reach just one of the authors.
pub data PairIndexes {
  statement: store.Index<Text>,
  undecided: store.Index<Text>,
  answered_request: store.Index<Text>,
  inbox: store.Index<(Text, Text)>,
}

pub PairIndexes is store.Indexes<PairKey, Pair> {
  fn add_keys(edit self, key: PairKey, pair: Pair) {
    claim every id: Text {
      @answered_request.has(id)
        == ((old @answered_request).has(id)
          or (id == key.request_id and pair.saved is some(saved) and saved.unmet_count == 0))
    }

    // A match is in the inboxes of its two authors, and in nobody else's.
    claim every entry: (Text, Text) {
      @inbox.has(entry)
        == ((old @inbox).has(entry)
          or (pair.saved is some(saved)
            and entry.1 == saved.id
            and (entry.0 == pair.request_author_id or entry.0 == pair.lemma_author_id)))
    }

    for id in [key.request_id, key.lemma_id] {
      @statement.add(id)
      if pair.is_undecided { @undecided.add(id) }
    }

    saved = pair.saved else return
    if saved.unmet_count == 0 { @answered_request.add(key.request_id) }
    @inbox.add((pair.request_author_id, saved.id))
    if pair.lemma_author_id != pair.request_author_id {
      @inbox.add((pair.lemma_author_id, saved.id))
    }
  }
}
