// Runs nearly 10,000 requests, each with the matches of five muted lemmas, through the built
// server.
import exec
import json { Json }
import tasks
import web
import ./board { kinds_in, post, when_searched }

data Notice { id: Text }
data Notices is Json { items: List<Notice> }

fn count_notices(api: web.Client) -> Int {
  var count = 0, after: Text = ""
  loop {
    notices = api.get_json<Notices>("/notices?limit=200&after={after}").items
    after = notices.last()?.id else return count
    count += notices.size
  }
}

fn main() {
  server = board.start()
  api = board.log_in()
  _ = tasks.map_index(9, task => {
    for n in 0..1_110 { _ = post(api, "wanted", "g({task}, {n}) = 0") }
  })

  lemmas = List.filled_by(5, n => post(api, "proved", "?a = ?b", ["p{n}(?a, ?b)"]))
  for id in lemmas {
    _ = api.request("/mutes/{id}", web.Request { method: "PUT" })
    _ = when_searched(api, id)
  }

  if kinds_in(api, "/mutes").size != 5 { panic("a mute isn't listed") }
  if not kinds_in(api, "/notices").is_empty() { panic("a muted notice is listed") }

  _ = post(api, "proved", "q")
  _ = when_searched(api, post(api, "wanted", "q"))
  if kinds_in(api, "/notices?limit=1") != ["match"] { panic("muted notices held up another") }

  _ = api.request("/mutes/{lemmas[0]}", web.Request { method: "DELETE" })
  if count_notices(api) != 9_991 { panic("the notices didn't come back") }
  _ = exec.stop(server, :term, 10s)
}
