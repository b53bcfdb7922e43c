// The routes that show matches, by statement and as each member's notices.
import error
import server/http { Request, SignedIn }
import server/verbs { Verbs }
import ./state { database }
import ./views { NoticeView, Page, PageSize, StatementView }

pub fn add_routes(edit router: http.Router<Text>) {
  router.read("GET /statements/:id/matches", list_matches)
  router.read("GET /statements/:id/undecided", list_undecided)
  router.read("GET /notices", list_notices)
}

data Paging is http.Query { from: Text = "", limit: PageSize = 50 }

fn list_matches(_: SignedIn<Text>, request: Request, id: Str, paging: Paging) -> Page<NoticeView> {
  database.read(request, state => {
    if not state.statements.has(id) { fail error.not_found() }
    swaps = state.swappable()
    rows = state.pairs.all_with_key(it => it.statement, id)
    views.page(rows.page(paging.from, paging.limit, (key, pair) => {
      some(NoticeView.matched(try views.standing_match(state, swaps, key, pair)))
    }))
  })
}

// Lists the statements that may match this one, or match it better than was announced.
fn list_undecided(
  _: SignedIn<Text>,
  request: Request,
  id: Str,
  paging: Paging,
) -> Page<StatementView> {
  database.read(request, state => {
    if not state.statements.has(id) { fail error.not_found() }
    swaps = state.swappable()
    rows = state.pairs.all_with_key(it => it.undecided, id)
    views.page(rows.page(paging.from, paging.limit, (key, _) => {
      other_id = key.other_than(id)
      views.statement(state, swaps, other_id, try state.statements.get(other_id))
    }))
  })
}

const id_digits = ascii_set("0123456789abcdef")

// Notices are in the order of their ids, and other text, such as "null", may sort after them all.
type NoticeId = Text where it.size == 32 and it.skip(0, id_digits) == 32, "isn't a notice's id"

// `after` is the last notice that the caller has seen.
data Polling is http.Query { after: NoticeId?, from: Text = "", limit: PageSize = 50 }

fn list_notices(caller: SignedIn<Text>, request: Request, polling: Polling) -> Page<NoticeView> {
  database.read(request, state => {
    swaps = state.swappable()
    inbox = state.pairs.all_by(it => it.inbox).under(caller.id)
    rows = inbox.after((caller.id, polling.after else ""))
    views.page(rows.page(polling.from, polling.limit, (key, pair) => {
      some(NoticeView.matched(try views.standing_match(state, swaps, key, pair)))
    }))
  })
}
