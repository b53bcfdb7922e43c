// Runs the largest inputs through the built server, with real sockets and files.
import exec
import json { Json }
import tasks
import unix
import web
import ./board { call_of, kinds_in, post, start, when_searched }

data Swaps is Json { operators: List<Text> }
data Notice is Json { substitution: Map<Text, Text>, remaining_assumptions: List<Text> }
data Notices is Json { items: List<Notice> }

// Each of these comparisons runs until the search gives up.
fn check_hard_pairs(api: web.Client) {
  for _ in 0..100 {
    _ = post(api, "wanted", call_of("f", List.filled(33, "0 + 1")))
  }

  sums = List.filled_by(30, i => "?a{i} + ?b{i}") + ["?x + ?y", "?y + ?z", "?z + ?x"]
  lemma = post(api, "proved", call_of("f", sums))
  if when_searched(api, lemma).undecided_count != 100 { panic("a hard pair was dropped") }
}

// A request has an index key for each path of four symbols, so this has the most and the longest.
fn widest_formula(tag: Str) -> Text {
  var formula = call_of("c".repeat(64), List.filled_by(253, i => "{tag}_{i}".pad_end(64, 'n')))
  for _ in 0..2 { formula = call_of("d".repeat(64), [formula]) }
  formula
}

// A member's 10,000 statements may have more index keys than one change to the store can remove.
// This needs an empty board, and leaves one.
fn check_largest_removal(api: web.Client) {
  eve = board.sign_up(api, "eve")
  _ = tasks.map_index(9, task => {
    for n in 0..1_111 { _ = post(eve, "wanted", widest_formula("n{task}_{n}")) }
  })

  request = post(api, "wanted", "q")
  _ = when_searched(api, post(eve, "proved", "q"))
  _ = api.request("/members/eve", web.Request { method: "DELETE" })
  if kinds_in(api, "/statements") != ["wanted"] { panic("a removed member's statement is listed") }

  // Her lemma is the last of her statements to be cleaned up.
  for _ in 0..1_200 {
    if kinds_in(api, "/notices") == ["match_ended"] {
      _ = api.request("/statements/{request}", web.Request { method: "DELETE" })
      return
    }

    _ = tasks.sleep(100ms)
  }

  panic("the ending wasn't announced")
}

fn main() {
  var server = start()
  api = board.log_in()

  check_largest_removal(api)

  swaps = Swaps { operators: List.filled_by(999, i => "f{i.zero_pad(63)}") + ["+"] }
  _ = api.request("/swaps", web.Request { method: "PUT", body: :json(json.encode(swaps)) })

  // The longest request, filled into a lemma as often as it can be, makes the largest notice.
  longest = call_of("g", List.filled(255, "n".repeat(64)))
  _ = post(api, "wanted", longest)
  lemma = post(api, "proved", "?p", [call_of("h", List.filled(254, "?p"))])

  _ = exec.stop(server, :kill, 0s)
  server = start()
  _ = when_searched(api, lemma)
  [notice] = api.get_json<Notices>("/notices").items else panic("there should be one notice")
  if notice.substitution.get("?p") != longest { panic("the substitution is wrong") }
  if notice.remaining_assumptions != [call_of("h", List.filled(254, longest))] {
    panic("the remaining assumption is wrong")
  }

  check_hard_pairs(api)

  // On Windows, :term is a kill.
  stopped = exec.stop(server, :term, 10s)
  if stopped is not :exited(0) and Process.system() is not :windows {
    panic("the server didn't stop cleanly")
  }
}
