// A request that's waiting to be searched for a derivation.
import server/store
import ./state { State }

// Inquiries go in the order of their ranks, and then of their times.
pub data DerivationInquiry { rank: Int, since: Moment }

pub data DerivationInquiryIndexes { turn: store.Index<(Int, Moment)> }

pub DerivationInquiryIndexes is store.Indexes<Text, DerivationInquiry> {
  fn add_keys(edit self, _request_id: Text, inquiry: DerivationInquiry) {
    @turn.add((inquiry.rank, inquiry.since))
  }
}

// One lemma may send thousands of requests for another search, most of them in vain. So those go
// behind any whose author is waiting, and the ones that took all the work allowed go last.
pub fn open(edit state: State, request_id: Str, now: Moment) {
  if state.derivation_inquiries.has(request_id) or not state.statements.has(request_id) { return }
  rank = state.derivation_findings.read(request_id, finding => {
    if finding.has_derivation() { 0 } else if finding.gave_up { 2 } else { 1 }
  })

  state.derivation_inquiries.insert(request_id, DerivationInquiry { rank: rank else 0, since: now })
}
