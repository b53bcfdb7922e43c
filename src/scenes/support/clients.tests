// Starts the real server on a simulated network, disk and clock, and does what its members do.
import json
import server/scenarios { Reply, TestClient, anonymous, as_user, wait }
import ../../main

pub const maintainer_settings: List<Text> = [
  "MAINTAINER_NAME=emmy",
  "MAINTAINER_PASSWORD=emmy password",
]

pub fn with_server(scene: fn()) {
  scenarios.run(main.main, settings: maintainer_settings, scene)
}

pub fn sign_up(name: Str) -> TestClient {
  code = invite(log_in("emmy"), name).text_at("code")
  form = "name={name}&password={name}+password&code={code}"
  as_user(name).with_login(anonymous().post("/join", form, :form))
}

pub fn log_in(name: Str) -> TestClient { as_user(name).with_login(try_logging_in(name)) }

pub fn try_logging_in(name: Str, password: Str? = none) -> Reply {
  body = json.object().put("name", name).put("password", password else "{name} password")
  anonymous().post("/login", body.finish())
}

pub fn change_password(member: TestClient, password: Str, new_password: Str) -> Reply {
  body = json.object().put("password", password).put("new_password", new_password)
  member.post("/password", body.finish())
}

pub fn invite(member: TestClient, name: Str) -> Reply {
  member.post("/invitations", json.object().put("name", name).finish())
}

pub fn join(name: Str, code: Str?, password: Str? = none) -> Reply {
  var body = json.object().put("name", name).put("password", password else "{name} password")
  if code is some(sent) { body = body.put("code", sent) }
  anonymous().post("/join", body.finish())
}

pub fn remove(member: TestClient, name: Str) -> Reply {
  member.delete("/members/{name.percent_encode()}")
}

pub fn draft(kind: Str, formula: Str, assumptions: List<Text> = [], title: Str = "a fact") -> Text {
  json.object()
    .put("kind", kind)
    .put("title", title)
    .put("formula", formula)
    .put("assumptions", assumptions)
    .finish()
}

// Returns one field of each item on a page of a list.
pub fn column_of(page: Reply, field: Str) -> List<Text> {
  List.filled_by(Size(page.int_at("items.size")), i => page.text_at("items.{i}.{field}"))
}

pub fn ids_in(page: Reply) -> List<Text> { column_of(page, "id") }

// These post a wanted and a proved statement, and return its id.
pub fn want(member: TestClient, formula: Str, assumptions: List<Text> = []) -> Text {
  member.post("/statements", draft("wanted", formula, assumptions)).text_at("id")
}

pub fn offer(member: TestClient, formula: Str, assumptions: List<Text> = []) -> Text {
  member.post("/statements", draft("proved", formula, assumptions)).text_at("id")
}

pub fn declare(member: TestClient, operators: List<Text>) -> Reply {
  member.put("/swaps", json.object().put("operators", operators).finish())
}

pub fn mute(member: TestClient, id: Str) -> Reply { member.put("/mutes/{id}", "") }

pub fn unmute(member: TestClient, id: Str) -> Reply { member.delete("/mutes/{id}") }

// These three let the background work finish first.
pub fn notices_of(member: TestClient, after: Str = "", limit: Int = 200) -> Reply {
  wait(5s)
  member.get("/notices?limit={limit}&after={after}")
}

pub fn matches_of(member: TestClient, id: Str) -> Reply {
  wait(5s)
  member.get("/statements/{id}/matches?limit=200")
}

pub fn status_of(member: TestClient, id: Str) -> Text {
  wait(5s)
  shown = member.get("/statements/{id}")
  expect shown.json_at("is_searching") == "false"
  shown.text_at("status")
}

// Expects a poll to say just that a match of this open request has ended, and returns its id.
pub fn ending_in(poll: Reply, request: Str) -> Text {
  expect column_of(poll, "kind") == ["match_ended"]
  expect poll.text_at("items.0.request.id") == request
  expect poll.text_at("items.0.request.status") == "open"
  poll.text_at("items.0.id")
}

// A member's notices, read by polling. `last_seen` is the id that the next poll passes as `after`.
pub data Inbox { member: TestClient, last_seen: Text = "" }

pub fn Inbox.poll(edit self, limit: Int = 200) -> Reply {
  page = notices_of(@member, after: @last_seen, limit)
  if ids_in(page).last() is some(id) { @last_seen = id }
  page
}

// Polls, and expects notices of just these kinds.
pub fn Inbox.expect_kinds(edit self, kinds: List<Text>) -> Reply {
  page = @poll()
  expect column_of(page, "kind") == kinds
  page
}

// Three variables can't all differ if there are only two values, but the search finds that out
// again under each way of swapping the thirty sums before them.
pub fn hard_formula(sum: fn(Int) -> Text, ending: Str) -> Text {
  "f({List.filled_by(30, i => sum(i)).join(", ")}, {ending})"
}
