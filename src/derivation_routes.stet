// The route that shows a request's derivation.
import error
import server/http { Request, SignedIn }
import server/verbs { Verbs }
import ./state { database }
import ./views { NoticeView }

pub fn add_routes(edit router: http.Router<Text>) {
  router.read("GET /statements/:id/derivation", show)
}

fn show(_: SignedIn<Text>, request: Request, id: Str) -> NoticeView {
  database.read(request, state => {
    found = error.found(state.derivation_findings.get(id))
    :derivation(error.found(views.standing_derivation(state, state.swappable(), id, found)))
  })
}
