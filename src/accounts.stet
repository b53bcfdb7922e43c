// Inviting and removing members, joining, logging in and logging out.
import codec
import error
import json { Json }
import server/account
import server/http { Anyone, Created, NoLimit, Reply, Request, Response, SignedIn, Staff }
import server/members
import server/saved_state { Draft }
import server/verbs { Verbs }
import ./invitations
import ./state { database }
import ./withdrawal

pub fn add_routes(edit router: http.Router<Text>) {
  router.write("POST /invitations", invite)
  router.write("DELETE /members/:name", remove)
  router.write("POST /logout", log_out)

  // These hash a password, so they get a longer time limit.
  router.with(members.slow, group => {
    group.write("POST /join", join)
    group.write("POST /login", log_in)
  })
}

data Invitee is Json { name: Text }
data InvitationView is Json { name: Text, code: Text }

fn invite(maintainer: Staff<Text>, request: Request, invitee: Invitee) -> Response {
  code = codec.hex(Random.bytes(32))
  database.write(request, maintainer, (state, tx) => {
    invitations.issue(edit state, tx, invitee.name, code)
    tx.mark_response_secret()
    Created(InvitationView { name: invitee.name, code }).respond()
  })
}

// `as_staff` refuses to remove a maintainer. `by_name` would miss a name that's an email address.
fn remove(maintainer: Staff<Text>, request: Request, name: Str) -> Response {
  database.write(request, maintainer, (state, tx) => {
    member = error.found(tx.members.any_by_name(name))
    members.remove_account(edit tx, member.id, members.as_staff(maintainer), database)
    withdrawal.withdraw_all_by(edit state, edit tx, member.id)
    http.empty(204)
  })
}

// server/members limits these two itself.
fn join(_: Anyone<NoLimit>, request: Request) -> Response {
  name = account.text_in(request, "name")
  code = account.text_in(request, "code") catch error.Error { status: 400, .. } { "" }

  // This comes first, so that a stranger can't learn which names are taken, or have a password
  // hashed.
  invitations.check(database.state(), name, code)
  login = members.Login(name, account.password_in(request))
  members.sign_up_and_log_in(request, login, database, (Draft { state, .. }, member) => {
    invitations.use_up(edit state, member.name, code)
    member.to_member().to_response()
  }) catch e {
    // If the name has just been taken, it may be that another request used this code first.
    if e.status == 409 { invitations.check(database.state(), name, code) }
    fail e
  }
}

fn log_in(_: Anyone<NoLimit>, request: Request) -> Response {
  members.log_in_by_name(request, database)
}

fn log_out(caller: SignedIn<Text>, request: Request) -> Response {
  members.log_out(request, caller, database)
}
