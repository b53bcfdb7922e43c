// The routes for a member's own mutes.
import error
import server/http { Request, Response, SignedIn }
import server/verbs { Verbs }
import ./mute { Mute }
import ./state { database, State }
import ./views { Page, Paging, StatementView }

// The log shows a write's `:id`, and a mute is private, so this parameter has another name.
pub fn add_routes(edit router: http.Router<Text>) {
  router.read("GET /mutes", list)
  router.write("PUT /mutes/:lemma_id", mute_lemma)
  router.write("DELETE /mutes/:lemma_id", unmute_lemma)
}

fn list(caller: SignedIn<Text>, request: Request, paging: Paging) -> Page<StatementView> {
  database.read(request, state => {
    swaps = state.swappable()
    rows = state.mutes.all().under(caller.id)
    views.page(rows.reversed().page(paging.from, paging.limit, ((_, lemma_id), _) => {
      views.statement(state, swaps, lemma_id, try state.on_board(lemma_id))
    }))
  })
}

fn mute_lemma(caller: SignedIn<Text>, request: Request, lemma_id: Str) -> Response {
  database.write(request, caller, (state, tx) => {
    check_lemma(state, lemma_id)
    state.mutes.put((tx.user_id, lemma_id), Mute {})
    http.empty(204)
  })
}

fn unmute_lemma(caller: SignedIn<Text>, request: Request, lemma_id: Str) -> Response {
  database.write(request, caller, (state, tx) => {
    check_lemma(state, lemma_id)
    state.mutes.remove((tx.user_id, lemma_id))
    http.empty(204)
  })
}

fn check_lemma(state: State, id: Str) {
  if error.found(state.on_board(id)).kind is :wanted {
    fail error.bad_request("only a lemma can be muted, and this is a request")
  }
}
