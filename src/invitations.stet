// An invitation lets whoever has its code make one account, under exactly the name that it's for.
import error
import sha256 { sha256 }
import server/members
import server/saved_state { Tx }
import ./state { database, State }

// Fails as joining would if the name is invalid or taken.
pub fn issue(edit state: State, tx: Tx, name: Str, code: Str) {
  // Only server/members knows which names are valid, and which spellings are one name.
  var trial = copy tx

  // allow(lost-edit): the account is only made to see what would happen
  _ = members.add_account(edit trial, name, members.no_password(), database)

  // A code that was left for "Ann" would let "ann" back in after her removal.
  for invited in state.invitations.all().keys() {
    if trial.members.any_by_name(invited) is not none { state.invitations.remove(invited) }
  }

  state.invitations.put(name, sha256(code))
}

pub fn check(state: State, name: Str, code: Str) {
  claim succeeds == (state.invitations.row(name) == sha256(code))

  if state.invitations.get(name) != sha256(code) {
    fail error.forbidden("joining takes the code of an invitation for exactly that name")
  }
}

pub fn use_up(edit state: State, name: Str, code: Str) {
  claim succeeds == ((old state).invitations.row(name) == sha256(code))
  claim if succeeds { state.invitations.row(name) is none }

  check(state, name, code)
  state.invitations.remove(name)
}
