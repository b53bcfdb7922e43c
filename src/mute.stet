// A member has muted a lemma. The key says it all, so the row is empty.

// The member's id, and then the lemma's.
pub type MuteKey = (Text, Text)

pub data Mute {}
