// The notice that a match has ended. It's stored under the id of the match's request, so a request
// has at most one.
import server/saved_state { Tx }
import server/store
import ./state { State }

pub data Ending { author_id: Text, id: Text }

pub data EndingIndexes { inbox: store.Index<(Text, Text)> }

pub EndingIndexes is store.Indexes<Text, Ending> {
  fn add_keys(edit self, _request_id: Text, ending: Ending) {
    @inbox.add((ending.author_id, ending.id))
  }
}

// Call this in the change that drops a saved match. Nobody is told if its request was withdrawn.
pub fn announce(edit state: State, edit tx: Tx, request_id: Str) {
  request = state.statements.get(request_id) else return
  state.endings.put(request_id, Ending { author_id: request.author_id, id: tx.new_id() })
}
