// Changing passwords. A member changes their own, and that ends all of their sessions.
import error
import server/account
import server/http { Request, Response, SignedIn }
import server/members
import server/verbs { Verbs }
import ./state { database, maintainer_role }

pub fn add_routes(edit router: http.Router<Text>) {
  router.with(members.slow, group => group.write("POST /password", change))
}

fn change(caller: SignedIn<Text>, request: Request) -> Response {
  claim if caller.role >= maintainer_role { members.new_password never called }

  if caller.role >= maintainer_role {
    fail error.forbidden("a maintainer's password is set by MAINTAINER_PASSWORD")
  }

  (given, chosen) = (account.password_in(request), account.password_in(request, "new_password"))
  members.new_password(request, caller, given, chosen, database, (_, member) => {
    member.to_response()
  })
}
