// The routes that show what a statement was compared with: its matches and its undecided pairs.
import error
import server/http { Request, SignedIn }
import server/verbs { Verbs }
import ./state { database }
import ./views { NoticeView, Page, Paging, StatementView }

pub fn add_routes(edit router: http.Router<Text>) {
  router.read("GET /statements/:id/matches", list_matches)
  router.read("GET /statements/:id/undecided", list_undecided)
}

fn list_matches(_: SignedIn<Text>, request: Request, id: Str, paging: Paging) -> Page<NoticeView> {
  database.read(request, state => {
    if state.on_board(id) is none { fail error.not_found() }
    swaps = state.swappable()
    rows = state.pairs.all_with_key(it => it.statement, id)
    views.page(rows.page(paging.from, paging.limit, (key, pair) => {
      some(NoticeView.matched(try views.standing_match(state, swaps, key, pair)))
    }))
  })
}

// Lists the statements that may match this one, or match it better than was announced.
fn list_undecided(
  _: SignedIn<Text>,
  request: Request,
  id: Str,
  paging: Paging,
) -> Page<StatementView> {
  database.read(request, state => {
    if state.on_board(id) is none { fail error.not_found() }
    swaps = state.swappable()
    rows = state.pairs.all_with_key(it => it.undecided, id)
    views.page(rows.page(paging.from, paging.limit, (key, _) => {
      other_id = key.other_than(id)
      views.statement(state, swaps, other_id, try state.on_board(other_id))
    }))
  })
}
