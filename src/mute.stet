// A member has muted a lemma. The key says it all, so the row is empty.
import server/store

// The member's id, and then the lemma's.
pub type MuteKey = (Text, Text)

pub data Mute {}

pub data MuteIndexes { lemma: store.Index<Text> }

pub MuteIndexes is store.Indexes<MuteKey, Mute> {
  fn add_keys(edit self, key: MuteKey, _mute: Mute) { @lemma.add(key.1) }
}
