// Runs the largest derivation and a large library through the built server.
import exec
import json { Json }
import tasks
import web
import ./board { Statement, call_of, kinds_in, post, when_searched }

data Statements is Json { items: List<Statement> }
data Step { substitution: Map<Text, Text>, premises: List<Step?> }
data Derivation is Json { step: Step }

fn expect_verdict(api: web.Client, id: Str, verdict: Str) {
  if when_searched(api, id).derivation != verdict { panic("a request isn't `{verdict}`") }
}

// Each of nineteen steps fills twenty variables with the longest assumption.
fn check_largest_derivation(api: web.Client) {
  longest = call_of("g", List.filled(254, "n".repeat(64)))
  _ = post(api, "proved", "top", List.filled(19, "leaf"))
  _ = post(api, "proved", "leaf", List.filled_by(20, i => "?a{i}"))
  requests = List.filled_by(12, _ => post(api, "wanted", "top", [longest]))
  for id in requests { expect_verdict(api, id, "found") }

  top = api.get_json<Derivation>("/statements/{requests[0]}/derivation").step
  if top.premises.count(step => step?.substitution.get("?a19") == longest) != 19 {
    panic("the derivation is wrong")
  }

  if not kinds_in(api, "/notices?limit=200").has("derivation") { panic("a notice is missing") }
  for id in requests {
    _ = api.request("/statements/{id}", web.Request { method: "DELETE" })
  }
}

// With 3,000 lemmas and 3,000 open requests, one more lemma derives them all. Another request's
// search goes on until it gives up.
fn check_large_library(api: web.Client) {
  _ = tasks.map_index(6, task => {
    for n in task * 500..(task + 1) * 500 {
      _ = post(api, "proved", "0 < f{n}(?a)", ["positive(?a)"])
      _ = post(api, "wanted", "0 < f{n}(pi)")
    }
  })

  for n in 0..100 {
    _ = post(api, "proved", "endless(?a)", ["endless(f{n}(?a))"])
  }

  expect_verdict(api, post(api, "wanted", "endless(0)"), "undecided")

  _ = post(api, "proved", "positive(pi)")
  for _ in 0..600 {
    if api.get_json<Statements>("/statements?derivation=none").items.is_empty() { return }
    _ = tasks.sleep(100ms)
  }

  panic("a derivation was missed")
}

fn main() {
  server = board.start()
  api = board.log_in()
  check_largest_derivation(api)
  check_large_library(api)
  _ = exec.stop(server, :term, 10s)
}
