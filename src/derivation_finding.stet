// What the latest search for a derivation found. It's stored under the id of its request, for as
// long as that's open.
import json { Json }
import server/http
import server/store
import ./derivation { Step, derives }
import ./derivation_news { Topic }
import ./state { State }
import ./term { Sequent, Swaps }

// `top` was checked on the board of its day, so it's checked again before it's shown. If it's none,
// this is the notice that a derivation has ended.
pub data DerivationNotice { id: Text, top: Step? }

pub data DerivationFinding {
  author_id: Text,
  notice: DerivationNotice?,
  gave_up: Bool,
  topics: List<Topic>,  // Only a lemma with one of these could change it. They're sorted.
}

pub data DerivationFindingIndexes { inbox: store.Index<(Text, Text)> }

pub DerivationFindingIndexes is store.Indexes<Text, DerivationFinding> {
  fn add_keys(edit self, _request_id: Text, finding: DerivationFinding) {
    if finding.notice is some(notice) { @inbox.add((finding.author_id, notice.id)) }
  }
}

// It may no longer hold.
pub fn DerivationFinding.has_derivation(self) -> Bool {
  @notice is some(notice) and notice.top is not none
}

pub fn DerivationFinding.depends_on(self, topic: Topic) -> Bool {
  @topics.get(@topics.partition_point(other => other < topic)) == topic
}

// Its derivation holds now, and has done ever since it was announced. If a list of swaps hid it
// even briefly, a member who polled back then may have moved past its id.
pub spec fn DerivationFinding.stands(self, state: State, swaps: Swaps, request: Sequent) -> Bool {
  @notice is some(notice)
    and notice.top is some(top)
    and derives(state, swaps, request, top)
    and every id: Text {
      if id > notice.id and state.past_swaps.row(id) is some(past) {
        derives(state, past, request, top)
      }
    }
}

pub fn DerivationFinding.holds(self, state: State, swaps: Swaps, request: Sequent) -> Bool {
  claim result == @stands(state, swaps, request)

  notice = @notice else return false
  top = notice.top else return false
  for row in state.past_swaps.all().after(notice.id) {
    if not derivation.is_derivation(state, row.value(), request, top) { return false }
  }

  derivation.is_derivation(state, swaps, request, top)
}

pub type Verdict = found | underived | undecided
pub Verdict is Json { underived as "none" }
pub Verdict is http.Query { underived as "none" }

// A verdict `is_final` unless the request is waiting to be searched.
pub data Progress { verdict: Verdict, is_final: Bool }

pub fn of_open_request(state: State, swaps: Swaps, id: Str, request: Sequent) -> Progress {
  claim (result.verdict is :found)
    == (state.derivation_findings.row(id) is some(finding)
      and finding.stands(state, swaps, request))

  progress = state.derivation_findings.read(id, finding => {
    if finding.holds(state, swaps, request) { return Progress { verdict: :found, is_final: true } }
    if finding.has_derivation() { return Progress { verdict: :underived, is_final: false } }
    is_outdated = state.derivation_inquiries.has(id)
      or state.derivation_news.all().any(row => row.value().concerns(finding))
    Progress {
      verdict: if finding.gave_up { :undecided } else { :underived },
      is_final: not is_outdated,
    }
  })

  progress else Progress { verdict: :underived, is_final: false }
}
