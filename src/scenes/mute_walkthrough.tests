// One long scene, in which Ann mutes a lemma that fits every equation, and later unmutes it. Each
// part builds on the board that those before it left. mutes.tests has scenes that stand alone.
import server/scenarios { Reply, TestClient, anonymous, kill, start, wait }
import ./support/clients {
  Inbox, column_of, declare, ids_in, log_in, mute, offer, remove, sign_up, unmute, want,
  with_server,
}

// Returns one field of each notice after that id, through all the pages.
fn listed(member: TestClient, field: Str, after: Str = "") -> List<Text> {
  wait(5s)
  var column = List<Text>(), from: Text = ""
  loop {
    page = member.get("/notices?limit=200&after={after}&from={from}")
    column.append(column_of(page, field))
    if page.json_at("next") == "null" { return column }
    from = page.text_at("next")
  }
}

// The inbox is Ann's, and `a` and `b` are the ids of the two lemmas.
type Scene { emmy: TestClient, ann: TestClient, bob: TestClient, inbox: Inbox, a: Text, b: Text }

fn Scene.mute_hides_old_notices(edit self) {
  request = want(@ann, "pi / pi = 1")
  expect column_of(@inbox.poll(), "kind") == ["match", "match"]
  for _ in 0..2 { expect mute(@ann, @a).status() == 204 }
  expect listed(@ann, "lemma.id") == [@b] and ids_in(@ann.get("/mutes")) == [@a]
  for other in [@bob, @emmy] { expect ids_in(other.get("/mutes")).is_empty() }
  expect listed(@bob, "lemma.id").sorted() == [@a, @b]
  expect column_of(@ann.get("/statements/{request}/matches"), "lemma.id") == [@a, @b]
}

fn Scene.mute_lasts_through_a_crash(edit self, eve: TestClient) {
  _ = (want(@ann, "f(1) = 2"), want(eve, "f(2) = 3"))
  kill()
  start([])
  expect ids_in(@inbox.poll()).is_empty() and listed(eve, "lemma.id") == [@a]
}

fn Scene.expect_match_with_a(edit self, remaining: Str, status: Str) {
  page = @inbox.poll()
  expect column_of(page, "lemma.id") == [@a] and page.text_at("items.0.request.status") == status
  expect page.json_at("items.0.remaining_assumptions") == remaining
}

fn Scene.answer_is_heard(edit self) {
  _ = want(@ann, "?x = 0", ["?x <= 0", "0 <= ?x"])
  @expect_match_with_a("[]", "answered")
}

fn Scene.reopening_is_heard(edit self) {
  _ = declare(@emmy, ["+"])
  _ = want(@ann, "?x + 1 = ?y", ["?x + 1 <= ?y", "?y <= 1 + ?x"])
  @expect_match_with_a("[]", "answered")
  _ = declare(@emmy, [])
  @expect_match_with_a(`["?y <= ?x + 1"]`, "open")
}

fn Scene.hidden_notices_take_no_room(edit self) {
  for n in 1..=300 { _ = want(@ann, "g({n}) = 0") }
  request = want(@ann, "2 / 2 = 1")
  page = @inbox.poll(limit: 1)
  expect column_of(page, "lemma.id") == [@b] and column_of(page, "request.id") == [request]
  expect page.json_at("next") == "null" and ids_in(@inbox.poll()).is_empty()
}

fn Scene.unmuting_brings_them_back(self) {
  for _ in 0..2 { expect unmute(@ann, @a).status() == 204 }
  expect ids_in(@ann.get("/mutes")).is_empty()
  lemmas = listed(@ann, "lemma.id")
  expect lemmas.count(it => it == @a) == 305 and lemmas.count(it => it == @b) == 2

  // Bob also has the one for Eve's request.
  (bobs, authors) = (listed(@bob, "id"), listed(@bob, "request.author"))
  var shared = List<Text>()
  for index, id in bobs {
    if authors[index] == "ann" { shared.push(id) }
  }

  expect listed(@ann, "id") == shared
}

fn Scene.refusals_and_removal(self, eve: TestClient) {
  request = ids_in(@ann.get("/statements?mine=true"))[0]
  for (member, id, status) in [
    (@ann, request, 400),
    (@ann, "0".repeat(32), 404),
    (anonymous(), @a, 401),
  ] {
    expect mute(member, id).status() == status and unmute(member, id).status() == status
  }

  expect anonymous().get("/mutes").status() == 401
  _ = (mute(eve, @b), mute(eve, @a))
  expect ids_in(eve.get("/mutes")) == [@b, @a]
  _ = remove(@emmy, "eve")
  expect ids_in(sign_up("eve").get("/mutes")).is_empty()
}

fn Scene.endings_are_heard(self) {
  _ = (mute(@ann, @a), @bob.delete("/statements/{@a}"))
  expect ids_in(@ann.get("/mutes")).is_empty() and mute(@ann, @a).status() == 404
  expect listed(@ann, "kind", after: @inbox.last_seen) == List.filled<Text>(305, "match_ended")
}

test "a member mutes a lemma that fits everything, and still hears all that she needs to"
    with scenarios {
  set_time_limit(2m)
  with_server(() => {
    (ann, bob, eve) = (sign_up("ann"), sign_up("bob"), sign_up("eve"))
    a = offer(bob, "?a = ?b", ["?a <= ?b", "?b <= ?a"])
    b = offer(bob, "?a / ?a = 1", ["?a != 0"])
    var scene = Scene { emmy: log_in("emmy"), ann, bob, inbox: Inbox { member: ann }, a, b }
    scene.mute_hides_old_notices()
    scene.mute_lasts_through_a_crash(eve)
    scene.answer_is_heard()
    scene.reopening_is_heard()
    scene.hidden_notices_take_no_room()
    scene.unmuting_brings_them_back()
    scene.refusals_and_removal(eve)
    scene.endings_are_heard()
  })
}
