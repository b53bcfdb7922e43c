// What clients are sent. These have types of their own, so that a field that's added to a stored
// row isn't sent by accident.
import json { Json }
import server/store
import ./printer { print }
import ./statement { Kind, Statement }

pub data Page<Item: Owned> { items: List<Item>, next: Text? }
pub Page<Item: Json> is Json { writes_null = true }

pub fn page<Item: Owned>(take rows: store.Page<Item>) -> Page<Item> {
  Page { items: rows.items, next: rows.next }
}

pub type PageSize = Int where 1 <= it <= 200

pub data StatementView is Json {
  id: Text,
  author: Text,
  kind: Kind,
  title: Text,
  note: Text,
  formula: Text,
  assumptions: List<Text>,
  posted_at: Moment,
}

pub fn statement(id: Str, stored: Statement) -> StatementView {
  StatementView {
    id,
    author: stored.author_name,
    kind: stored.kind,
    title: stored.title,
    note: stored.note,
    formula: print(stored.sequent.conclusion, stored.variable_names),
    assumptions: stored.sequent.assumptions.map(term => print(term, stored.variable_names)),
    posted_at: stored.posted_at,
  }
}
