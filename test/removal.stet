// Removes a member who has a thousand of the largest matches from the built server.
import exec
import json { Json }
import tasks
import web
import ./board { call_of, post, when_searched }

data Request { id: Text, status: Text }
data Notice { id: Text, kind: Text, request: Request }
data Notices is Json { items: List<Notice> }

// Polls until a poll is empty.
fn notices_after(api: web.Client, last_seen: Str) -> List<Notice> {
  var notices = List<Notice>()
  loop {
    after: Text = notices.last()?.id else last_seen
    page = api.get_json<Notices>("/notices?limit=200&after={after}").items
    if page.is_empty() { return notices }
    notices.append(page)
  }
}

fn status_of(api: web.Client, path: Url) -> u16? { api.send(path, web.Request {}).status() }

// Each of a lemma's twenty variables is filled with this.
fn longest_assumption() -> Text {
  name = "n".repeat(64)
  var tower = copy name
  for _ in 1..63 { tower = call_of(name, [tower]) }
  call_of("g", List.filled(4, tower))
}

fn main() {
  var server = board.start()
  emmy = board.log_in()
  (ann, bob) = (board.sign_up(emmy, "ann"), board.sign_up(emmy, "bob"))
  lemmas = List.filled_by(10, _ => post(bob, "proved", "p(?n)", List.filled_by(20, i => "?x{i}")))
  requests = List.filled_by(100, n => post(ann, "wanted", "p({n})", [longest_assumption()]))
  for id in lemmas + requests { _ = when_searched(ann, id) }
  matches = notices_after(ann, "")
  if matches.size != 1_000 { panic("a match is missing") }

  _ = emmy.request("/members/bob", web.Request { method: "DELETE" })
  if status_of(bob, "/notices") != 401 { panic("a removed member's token works") }
  for id in lemmas {
    if status_of(ann, "/statements/{id}") != 404 { panic("a removed member's lemma is shown") }
  }

  _ = exec.stop(server, :kill, 0s)
  server = board.start()
  for id in requests { _ = when_searched(ann, id) }
  endings = notices_after(ann, matches[999].id)
  if endings.map(it => it.request.id).sorted() != requests
      or endings.any(it => it.kind != "match_ended" or it.request.status != "open") {
    panic("there should be one ending for each request")
  }

  _ = exec.stop(server, :term, 10s)
}
