// The cases that derivations were asked for with. They run in order, on one server.
import server/scenarios { Reply, TestClient, kill, start, wait }
import ./clients { column_of, ids_in, log_in, maintainer_settings, offer, sign_up, want }
import ./main

type Scene { emmy: TestClient, ann: TestClient, bob: TestClient, eve: TestClient, after: Text = "" }

// Lets the searches finish, and expects ann's poll to give notices of just these kinds.
fn Scene.poll(edit self, kinds: List<Text>) -> Reply {
  wait(5s)
  page = @ann.get("/notices?after={@after}")
  expect column_of(page, "kind") == kinds
  if ids_in(page).last() is some(last) { @after = last }
  page
}

fn Scene.verdict(self, id: Str) -> Text {
  shown = @ann.get("/statements/{id}")
  expect shown.text_at("status") == "open" and shown.json_at("is_searching") == "false"
  verdict = shown.text_at("derivation")
  expect @derivation(id).status() == if verdict == "found" { 200 } else { 404 }
  verdict
}

fn Scene.derivation(self, id: Str) -> Reply { @bob.get("/statements/{id}/derivation") }

// Returns the goals from the top down, with "null" for each assumption that the request supplies.
fn Scene.goals(self, id: Str) -> List<Text> { goals_at(@derivation(id), "step") }

fn goals_at(reply: Reply, path: Str) -> List<Text> {
  if reply.json_at(path) == "null" { return ["null"] }
  var goals: List<Text> = [reply.text_at("{path}.goal")]
  for index in 0..reply.int_at("{path}.premises.size") {
    goals.append(goals_at(reply, "{path}.premises.{index}"))
  }

  goals
}

// Returns the id of the request.
fn Scene.the_missing_lemma_is_posted(edit self) -> Text {
  _ = (offer(@bob, "?a / ?a = 1", ["?a != 0"]), offer(@bob, "?a != 0", ["0 < ?a"]))
  request = want(@ann, "pi / pi = 1")
  _ = @poll(["match"])
  expect @verdict(request) == "none"

  missing = offer(@eve, "0 < pi")
  kill()
  start([])
  news = @poll(["derivation"])
  expect news.json_at("items.0") == @derivation(request).body
  expect news.json_at("items.0.request") == @ann.get("/statements/{request}").body
  expect @verdict(request) == "found" and @goals(request) == ["pi / pi = 1", "pi != 0", "0 < pi"]
  for step in ["items.0.step", "items.0.step.premises.0"] {
    expect news.json_at("{step}.substitution") == `{"?a":"pi"}`
  }

  last = "items.0.step.premises.0.premises.0"
  expect news.json_at("{last}.substitution") == `{}` and news.json_at("{last}.premises") == "[]"
  expect news.json_at("{last}.lemma") == @ann.get("/statements/{missing}").body

  matches = @ann.get("/statements/{request}/matches")
  expect column_of(matches, "remaining_assumptions.0") == ["pi != 0"]
  expect column_of(@bob.get("/notices"), "kind") == ["match"]
  expect ids_in(@eve.get("/notices")).is_empty()
  request
}

fn Scene.a_circle_proves_nothing(edit self) {
  assuming = want(@ann, "?x / ?x = 1", ["0 < ?x"])
  _ = @poll(["match", "derivation"])
  expect @goals(assuming) == ["?x / ?x = 1", "?x != 0", "null"]

  bare = want(@ann, "?x / ?x = 1")
  _ = @poll(["match"])
  expect @verdict(bare) == "none"

  _ = offer(@bob, "0 < ?a", ["?a != 0"])
  _ = @poll([])
  expect @verdict(bare) == "none" and ids_in(@ann.get("/statements?derivation=none")) == [bare]
  expect @ann.get("/statements?derivation=maybe").status() == 400
}

test "derivations come and go as the cases say" with scenarios {
  set_time_limit(2m)
  scenarios.run(main.main, settings: maintainer_settings, () => {
    var scene = Scene {
      emmy: log_in("emmy"),
      ann: sign_up("ann"),
      bob: sign_up("bob"),
      eve: sign_up("eve"),
    }

    _ = scene.the_missing_lemma_is_posted()
    scene.a_circle_proves_nothing()
  })
}
