// One long scene, in which Ann's requests gain and lose derivations. Each part builds on the board
// that those before it left. derivations.tests has scenes that stand alone.
import server/scenarios { Reply, TestClient, kill, start, wait }
import ./support/clients {
  Inbox, column_of, declare, ids_in, log_in, offer, remove, sign_up, want, with_server,
}

// The inbox is Ann's.
type Scene { emmy: TestClient, ann: TestClient, bob: TestClient, eve: TestClient, inbox: Inbox }

fn Scene.verdict(self, id: Str) -> Text {
  shown = @ann.get("/statements/{id}")
  expect shown.text_at("status") == "open" and shown.json_at("is_searching") == "false"
  verdict = shown.text_at("derivation")
  expect @derivation(id).status() == if verdict == "found" { 200 } else { 404 }
  verdict
}

fn Scene.derivation(self, id: Str) -> Reply { @bob.get("/statements/{id}/derivation") }

// Returns the goals from the top down, with "null" for each assumption that the request supplies.
fn Scene.goals(self, id: Str) -> List<Text> { goals_at(@derivation(id), "step") }

fn goals_at(reply: Reply, path: Str) -> List<Text> {
  if reply.json_at(path) == "null" { return ["null"] }
  var goals: List<Text> = [reply.text_at("{path}.goal")]
  for index in 0..reply.int_at("{path}.premises.size") {
    goals.append(goals_at(reply, "{path}.premises.{index}"))
  }

  goals
}

// Returns the id of the request.
fn Scene.the_missing_lemma_is_posted(edit self) -> Text {
  _ = (offer(@bob, "?a / ?a = 1", ["?a != 0"]), offer(@bob, "?a != 0", ["0 < ?a"]))
  request = want(@ann, "pi / pi = 1")
  _ = @inbox.expect_kinds(["match"])
  expect @verdict(request) == "none"

  missing = offer(@eve, "0 < pi")
  kill()
  start([])
  news = @inbox.expect_kinds(["derivation"])
  expect news.json_at("items.0") == @derivation(request).body
  expect news.json_at("items.0.request") == @ann.get("/statements/{request}").body
  expect @verdict(request) == "found" and @goals(request) == ["pi / pi = 1", "pi != 0", "0 < pi"]
  for step in ["items.0.step", "items.0.step.premises.0"] {
    expect news.json_at("{step}.substitution") == `{"?a":"pi"}`
  }

  last = "items.0.step.premises.0.premises.0"
  expect news.json_at("{last}.substitution") == `{}` and news.json_at("{last}.premises") == "[]"
  expect news.json_at("{last}.lemma") == @ann.get("/statements/{missing}").body

  matches = @ann.get("/statements/{request}/matches")
  expect column_of(matches, "remaining_assumptions.0") == ["pi != 0"]
  expect column_of(@bob.get("/notices"), "kind") == ["match"]
  expect ids_in(@eve.get("/notices")).is_empty()
  request
}

fn Scene.a_circle_proves_nothing(edit self) {
  assuming = want(@ann, "?x / ?x = 1", ["0 < ?x"])
  _ = @inbox.expect_kinds(["match", "derivation"])
  expect @goals(assuming) == ["?x / ?x = 1", "?x != 0", "null"]

  bare = want(@ann, "?x / ?x = 1")
  _ = @inbox.expect_kinds(["match"])
  expect @verdict(bare) == "none"

  _ = offer(@bob, "0 < ?a", ["?a != 0"])
  _ = @inbox.expect_kinds([])
  expect @verdict(bare) == "none" and ids_in(@ann.get("/statements?derivation=none")) == [bare]
  expect @ann.get("/statements?derivation=maybe").status() == 400
}

// Returns the ids of the request's notices of the two kinds in ann's whole list.
fn Scene.listed(self, request: Str) -> List<Text> {
  page = @ann.get("/notices")
  (kinds, requests) = (column_of(page, "kind"), column_of(page, "request.id"))
  var ids = List<Text>()
  for index, id in ids_in(page) {
    if kinds[index].starts_with("derivation") and requests[index] == request { ids.push(id) }
  }

  ids
}

fn Scene.withdraw(self, id: Str) { expect @bob.delete("/statements/{id}").status() == 204 }

fn Scene.a_lemma_goes(edit self, request: Str) {
  bobs = offer(@bob, "0 < pi")
  _ = @inbox.expect_kinds([])

  expect remove(@emmy, "eve").status() == 204
  news = @inbox.expect_kinds(["derivation"])
  expect news.text_at("items.0.request.id") == request and @listed(request) == ids_in(news)
  expect news.text_at("items.0.step.premises.0.premises.0.lemma.id") == bobs

  @withdraw(bobs)
  ending = @inbox.expect_kinds(["derivation_ended"])
  expect @verdict(request) == "none" and @listed(request) == ids_in(ending)
  (id, shown) = (ending.text_at("items.0.id"), @ann.get("/statements/{request}").body)
  expect ending.json_at("items.0")
    == "\{\"kind\":\"derivation_ended\",\"id\":\"{id}\",\"request\":{shown}}"
}

// Returns the id of the first request.
fn Scene.a_shorter_one_turns_up(edit self) -> Text {
  _ = (offer(@bob, "nat(0)"), offer(@bob, "nat(s(?n))", ["nat(?n)"]))
  three = want(@ann, "nat(s(s(s(0))))")
  notice = @inbox.expect_kinds(["match", "derivation"]).text_at("items.1.id")
  four = want(@ann, "nat(s(s(s(s(0)))))")
  _ = @inbox.expect_kinds(["match"])
  expect @goals(three).size == 4 and @verdict(four) == "none"

  _ = offer(@bob, "nat(s(0))")
  expect @inbox.expect_kinds(["derivation"]).text_at("items.0.request.id") == four
    and @goals(four).size == 4
  expect @listed(three) == [notice] and @goals(three).size == 4
  three
}

fn Scene.a_request_is_answered_and_reopens(edit self, request: Str) {
  answer = offer(@bob, "nat(s(s(s(0))))")
  _ = @inbox.expect_kinds(["match"])
  shown = @ann.get("/statements/{request}")
  expect shown.text_at("status") == "answered" and not shown.contains("derivation")
  expect @derivation(request).status() == 404 and @listed(request).is_empty()

  @withdraw(answer)
  _ = @inbox.expect_kinds(["match_ended", "derivation"])
  expect @goals(request).size == 3
}

fn Scene.a_swap_comes_and_goes(edit self) {
  _ = (offer(@bob, "pos(?a + ?b)", ["big(?a)"]), offer(@bob, "big(9)"))
  request = want(@ann, "pos(1 + 9)")
  _ = @inbox.expect_kinds(["match"])
  expect @verdict(request) == "none"

  _ = declare(@emmy, ["+"])
  expect @inbox.expect_kinds(["derivation"]).json_at("items.0.step.substitution")
    == `{"?a":"9","?b":"1"}`
  matches = @ann.get("/statements/{request}/matches")
  expect column_of(matches, "remaining_assumptions.0") == ["big(1)"]

  _ = declare(@emmy, [])
  expect @inbox.expect_kinds(["derivation_ended"]).text_at("items.0.request.id") == request
}

fn Scene.no_value_is_guessed(edit self) {
  _ = (offer(@bob, "1 < 2"), offer(@bob, "2 < 3"), offer(@bob, "?a < ?c", ["?a < ?b", "?b < ?c"]))
  supplying = want(@ann, "?x < 2", ["?x < 1"])
  expect @inbox.expect_kinds(["match", "derivation"]).text_at("items.1.step.substitution.?b") == "1"
  expect @goals(supplying) == ["?x < 2", "null", "1 < 2"]

  guessing = want(@ann, "1 < 3")
  _ = @inbox.expect_kinds(["match"])
  expect @verdict(guessing) == "none"
}

fn Scene.twenty_steps_are_the_most(edit self) {
  _ = offer(@bob, "v(?a)")
  for count in [19, 20] {
    _ = offer(@bob, "w{count}", List.filled_by(count, i => "v({i + 1})"))
  }

  longest = want(@ann, "w19")
  _ = @inbox.expect_kinds(["match", "derivation"])
  too_long = want(@ann, "w20")
  _ = @inbox.expect_kinds(["match"])
  expect @goals(longest).size == 20 and @verdict(too_long) == "none"

  expect @ann.delete("/statements/{longest}").status() == 204
  expect @listed(longest).is_empty()
  _ = @inbox.expect_kinds([])
}

test "derivations come and go as the lemmas and the swaps do" with scenarios {
  set_time_limit(2m)
  with_server(() => {
    (emmy, ann, bob, eve) = (log_in("emmy"), sign_up("ann"), sign_up("bob"), sign_up("eve"))
    var scene = Scene { emmy, ann, bob, eve, inbox: Inbox { member: ann } }
    division = scene.the_missing_lemma_is_posted()
    scene.a_circle_proves_nothing()
    scene.a_lemma_goes(division)
    three = scene.a_shorter_one_turns_up()
    scene.a_request_is_answered_and_reopens(three)
    scene.a_swap_comes_and_goes()
    scene.no_value_is_guessed()
    scene.twenty_steps_are_the_most()
  })
}
