// The parts of the server's replies that a member reads.
import json { Json }
import server/scenarios { TestClient }

pub data Shown is Json {
  id: Text,
  formula: Text,
  assumptions: List<Text>,
  status: Text?,
  derivation: Text?,
  is_searching: Bool,
}

pub data Notice {
  id: Text,
  request: Shown,
  lemma: Shown,
  substitution: Map<Text, Text>,
  remaining_assumptions: List<Text>,
}

pub data Ending { id: Text, request: Shown }

pub data Derived { id: Text, request: Shown, step: Step }
pub data Step { goal: Text, lemma: Shown, substitution: Map<Text, Text>, premises: List<Step?> }

pub type Item =
  | matched(Notice)
  | match_ended(Ending)
  | derivation(Derived)
  | derivation_ended(Ending)

pub Item is Json {
  tag = :member("kind")
  matched as "match"
}

pub fn Item.id(self) -> Text {
  match self {
    :matched(notice) => notice.id
    :match_ended(ending) | :derivation_ended(ending) => ending.id
    :derivation(derived) => derived.id
  }
}

pub fn matches_in(items: [Item]) -> List<Notice> {
  items.filter_map(item => if item is :matched(notice) { some(notice) } else { none })
}

pub fn endings_in(items: [Item]) -> List<Ending> {
  items.filter_map(item => if item is :match_ended(ending) { some(ending) } else { none })
}

// Returns the id of its request, if it's a `derivation` or a `derivation_ended`.
pub fn Item.derived_request(self) -> Text? {
  match self {
    :derivation(derived) => derived.request.id
    :derivation_ended(ending) => ending.request.id
    :matched(_) | :match_ended(_) => none
  }
}

// Returns the id of its request, if it's a `match` or a `match_ended`.
pub fn Item.match_request(self) -> Text? {
  match self {
    :matched(notice) => notice.request.id
    :match_ended(ending) => ending.request.id
    :derivation(_) | :derivation_ended(_) => none
  }
}

data Page is Json { items: List<Item>, next: Text? }

pub fn read_all(member: TestClient, path: Str, limit: Int = 200, after: Str = "") -> List<Item> {
  var items = List<Item>(), from: Text = ""
  loop {
    page = json.decode<Page>(member.get("{path}?limit={limit}&after={after}&from={from}").body)
    expect page.items.size == limit or (page.items.size < limit and page.next is none)
    items.extend(page.items)
    from = page.next else return items
  }
}

// A request's id and a lemma's.
pub type PairIds = (Text, Text)

pub fn Notice.pair(self) -> PairIds { (@request.id, @lemma.id) }

// A request's id and a lemma's, and the number of assumptions that remain.
pub type Summary = (Text, Text, Int)

pub fn Notice.summary(self) -> Summary { (@request.id, @lemma.id, @remaining_assumptions.size) }
