// A change to the board that may give a request a derivation, or end one. It stays until the
// requests that it concerns have been sent for a new search.
import crc
import ./derivation_finding { DerivationFinding }
import ./statement { Statement }

// A short hash of a shape. If two shapes share one, that only costs a search that wasn't needed.
pub type Topic = u16

pub fn topic_of(shape: Str) -> Topic { u16.wrap(crc.crc32(0, shape)) }

pub fn topic_of_lemma(lemma: Statement) -> Topic { topic_of(lemma.shapes()[0]) }

pub type DerivationNews = posted(Topic) | withdrawn(Topic) | swaps_changed

pub fn DerivationNews.concerns(self, finding: DerivationFinding) -> Bool {
  match self {
    :posted(topic) => finding.depends_on(topic)
    :withdrawn(topic) => (finding.has_derivation() or finding.gave_up) and finding.depends_on(topic)
    :swaps_changed => true
  }
}
