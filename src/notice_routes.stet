// The route that a member polls for their notices of every kind.
import server/http { Request, SignedIn }
import server/store
import server/verbs { Verbs }
import ./state { database }
import ./views { NoticeView, Page, PageSize }

pub fn add_routes(edit router: http.Router<Text>) { router.read("GET /notices", list) }

const id_digits = ascii_set("0123456789abcdef")

// Notices are in the order of their ids, and other text, such as "null", may sort after them all.
type NoticeId = Text where it.size == 32 and it.skip(0, id_digits) == 32, "isn't a notice's id"

// `after` is the last notice that the caller has seen.
data Polling is http.Query { after: NoticeId?, from: Text = "", limit: PageSize = 50 }

// A page's cursor is this and the id of its last notice.
const cursor_prefix = "past-"

// Returns the id that the page starts after. As in any list, an unknown cursor gives the first
// page.
fn Polling.start(self) -> Text {
  cursor = NoticeId.of(@from.strip_prefix(cursor_prefix) else "")
  max(@after else "", cursor else "")
}

fn list(caller: SignedIn<Text>, request: Request, polling: Polling) -> Page<NoticeView> {
  database.read(request, state => {
    (swaps, start) = (state.swappable(), polling.start())
    pairs = state.pairs.all_by(it => it.inbox).under(caller.id).after((caller.id, start))
    matches = pairs.page("", polling.limit, (key, pair) => {
      some(NoticeView.matched(try views.match_notice(state, swaps, caller.id, key, pair)))
    })

    endings = state.endings.all_by(it => it.inbox).under(caller.id).after((caller.id, start))
    ended = endings.page("", polling.limit, (request_id, ending) => {
      some(NoticeView.match_ended(views.ended_match(state, swaps, request_id, ending)))
    })

    // A member has to hear of every derivation, so a mute leaves none out.
    findings =
      state.derivation_findings.all_by(it => it.inbox).under(caller.id).after((caller.id, start))
    derived = findings.page("", polling.limit, (request_id, found) => {
      views.derivation_notice(state, swaps, request_id, found)
    })

    merged([matches, ended, derived], polling.limit)
  })
}

// Makes the first page of all the notices from the first page of each kind. It stops where any of
// those stops short, since a member who read past that would skip the rest of that kind.
fn merged(take pages: List<store.Page<NoticeView>>, limit: PageSize) -> Page<NoticeView> {
  var notices = List<NoticeView>(), stops = List<Text>()
  for page in take pages {
    if page.next is not none { stops.push(page.items[page.items.size - 1].id()) }
    notices.append(take page.items)
  }

  notices.sort_by(notice => notice.id())
  if notices.size > limit { stops.push(notices[limit - 1].id()) }
  stop = stops.min() else return Page { items: notices, next: none }
  notices.retain(notice => notice.id() <= stop)
  Page { items: notices, next: "{cursor_prefix}{stop}" }
}
