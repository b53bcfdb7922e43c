// A statement on the board, as it's stored.
import json { Json }
import server/store

pub type Kind = wanted | proved
pub Kind is Json

pub type Title = Text where 1 <= it.char_count() <= 200

pub data Statement {
  author_id: Text,
  author_name: Text,
  kind: Kind,
  title: Title,
  posted_at: Moment,
}

pub data StatementIndexes { author: store.Index<Text> }

pub StatementIndexes is store.Indexes<Text, Statement> {
  fn add_keys(edit self, _id: Text, statement: Statement) { @author.add(statement.author_id) }
}
