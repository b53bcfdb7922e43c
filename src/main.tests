// These tests run the real server on a simulated network, disk and clock.
import tasks
import server/access_test { Customer }
import server/request_search
import server/scenarios {
  Reply, TestClient, anonymous, as_user, kill, power_loss, set_disk_fault, start, stored_rows, wait,
}
import ./scenes/support/clients {
  change_password, column_of, declare, draft, hard_formula, ids_in, invite, join, log_in,
  notices_of, offer, remove, sign_up, try_logging_in, want, with_server,
}

test "a statement is saved once for each idempotency key, and colleagues can read it"
    with scenarios {
  with_server(() => {
    (ann, bo) = (sign_up("ann").with_header("idempotency-key", "k"), sign_up("bo"))
    id = want(ann, "(?n/?n)=1", ["?n≠0"])
    expect want(ann, "(?n/?n)=1", ["?n≠0"]) == id

    shown = bo.get("/statements/{id}")
    expect shown.text_at("author") == "ann" and shown.text_at("formula") == "?n / ?n = 1"
    expect shown.json_at("assumptions") == `["?n != 0"]`
    expect anonymous().get("/statements/{id}").status() == 401
  })
}

test "the deepest formula survives a crash" with scenarios {
  with_server(() => {
    ann = sign_up("ann")
    deepest = "?a" + " + 1".repeat(63)
    id = want(ann, deepest, [deepest])
    kill()
    start([])
    expect ann.get("/statements/{id}").text_at("assumptions.0") == deepest
  })
}

test "a bad formula is refused, and the reply says where" with scenarios {
  with_server(() => {
    ann = sign_up("ann")
    refusal = ann.post("/statements", draft("wanted", "p", ["q", "(1 + 2"]))
    expect refusal.status() == 400 and refusal.text_at("field") == "assumptions[1]"
    expect refusal.contains("at character 7: expected a closing parenthesis")
    expect ann.post("/statements", draft("wanted", "p", List.filled(21, "q"))).status() == 400
    expect ids_in(ann.get("/statements")).is_empty()
  })
}

test "a variable with a dot or a superscript is refused, and so answers no false request"
    with scenarios {
  with_server(() => {
    bob = sign_up("bob")
    for (lemma, field, column) in [
      (draft("proved", "?s ∩ ?sᶜ = empty"), "formula", 8),
      (draft("proved", "0 <= ?l.length"), "formula", 8),
      (draft("proved", "?p.1 = ?p.1"), "formula", 3),
      (draft("proved", "p(?A)", ["det(?Aᵀ) = 1"]), "assumptions[0]", 7),
    ] {
      refusal = bob.post("/statements", lemma)
      expect refusal.status() == 400 and refusal.text_at("error") == "bad_formula"
      expect refusal.text_at("field") == field and refusal.contains("at character {column}:")
      expect refusal.contains("write a function instead")
    }

    allowed = "q(?xᵢ, ?x₁, ?x', Nat.zero, ℝˣ, 1.5)"
    expect bob.post("/statements", draft("proved", allowed)).text_at("formula") == allowed
  })
}

test "the board is listed newest first, by kind or by author, in pages" with scenarios {
  with_server(() => {
    (ann, bo) = (sign_up("ann"), sign_up("bo"))
    (p, q, r) = (want(ann, "p"), offer(ann, "q"), want(bo, "r"))
    expect ids_in(ann.get("/statements?kind=wanted")) == [r, p]
    expect ids_in(ann.get("/statements?mine=true")) == [q, p]
    expect ids_in(ann.get("/statements?mine=true&kind=proved")) == [q]

    first = ann.get("/statements?limit=2")
    expect ids_in(first) == [r, q]
    expect ids_in(ann.get("/statements?from={first.text_at("next")}")) == [p]
  })
}

test "only its author or a maintainer can withdraw a statement, and only once" with scenarios {
  with_server(() => {
    (ann, bo) = (sign_up("ann"), sign_up("bo"))
    path = "/statements/{want(ann, "p")}"
    expect bo.delete(path).status() == 403
    statuses = simulate(only: [], () => tasks.map_index(2, _ => ann.delete(path).status()))
    expect statuses.sorted() == [204, 404]
    expect bo.get(path).status() == 404
    expect log_in("emmy").delete("/statements/{offer(bo, "?anything")}").status() == 204
  })
}

test "only a maintainer declares swaps, and each list replaces the last" with scenarios {
  with_server(() => {
    (emmy, ann) = (log_in("emmy"), sign_up("ann"))
    expect declare(ann, ["+"]).status() == 403
    expect declare(emmy, ["gcd", "∧", "&&", "-"]).json_at("operators") == `["&&","-","gcd"]`
    expect declare(emmy, ["gcd", "+"]).status() == 200
    for bad in ["", "?f", "!", "1", "f(x)", "a".repeat(65)] {
      expect declare(emmy, ["*", bad]).text_at("field") == "operators[1]"
    }

    expect ann.get("/swaps").json_at("operators") == `["+","gcd"]`
  })
}

// Lets the background work finish first.
fn matches_of(member: TestClient, id: Str) -> Reply {
  wait(5s)
  member.get("/statements/{id}/matches?limit=200")
}

test "a lemma is matched with a request, whichever is posted first" with scenarios {
  with_server(() => {
    (ann, bo) = (sign_up("ann"), sign_up("bo"))
    _ = declare(log_in("emmy"), ["*"])
    earlier = want(ann, "(?x + 1) * ?y / ?y = ?x + 1")
    lemma = offer(bo, "?a * ?b / ?a = ?b", ["?a != 0"])
    wait(5s)
    later = want(ann, "2 * 3 / 2 = 3", ["2 != 0"])
    unmatched = want(ann, "2 * 3 / 2 = 2")

    found = matches_of(ann, lemma)
    expect found.int_at("items.size") == 2 and found.text_at("items.0.kind") == "match"
    expect found.text_at("items.0.request.id") == earlier
    expect found.json_at("items.0.substitution") == `{"?a":"?y","?b":"?x + 1"}`
    expect found.json_at("items.0.remaining_assumptions") == `["?y != 0"]`
    expect matches_of(bo, later).json_at("items.0.remaining_assumptions") == "[]"
    expect ids_in(matches_of(bo, unmatched)).is_empty()
  })
}

test "a variable that's left open isn't confused with the request's own" with scenarios {
  with_server(() => {
    ann = sign_up("ann")
    _ = offer(ann, "?a < ?c", ["?a < ?b", "?b < ?c"])
    found = matches_of(ann, want(ann, "?b < 9"))
    expect found.json_at("items.0.substitution") == `{"?a":"?b","?c":"9","?b":"?_b"}`
    expect found.json_at("items.0.remaining_assumptions") == `["?b < ?_b","?_b < 9"]`
  })
}

test "a search or a cleanup that takes several changes misses nothing" with scenarios {
  with_server(() => {
    ann = sign_up("ann")
    for n in 0..150 { _ = want(ann, "p({n})") }
    wait(5s)
    lemma = offer(ann, "p(?n)")
    expect matches_of(ann, lemma).int_at("items.size") == 150

    _ = ann.delete("/statements/{lemma}")
    expect matches_of(ann, lemma).status() == 404
    expect stored_rows("pairs").is_empty() and stored_rows("cleanups").is_empty()
  })
}

test "both authors get one notice, and nobody else does" with scenarios {
  with_server(() => {
    (ann, bo, cy) = (sign_up("ann"), sign_up("bo"), sign_up("cy"))
    _ = (want(ann, "p(1)"), offer(bo, "p(?n)", ["q(?n)"]), want(cy, "q(1)"))
    first = notices_of(ann)
    expect ids_in(first).size == 1 and notices_of(bo).body == first.body
    expect first.text_at("items.0.kind") == "match"
    expect first.json_at("items.0.substitution") == `{"?n":"1"}`
    expect first.json_at("items.0.remaining_assumptions") == `["q(1)"]`
    expect ids_in(notices_of(cy)).is_empty()

    // Bo is both authors of this match.
    own = want(bo, "p(2)")
    news = notices_of(bo, after: first.text_at("items.0.id"))
    expect ids_in(news).size == 1 and news.text_at("items.0.request.id") == own
    expect ids_in(notices_of(ann, after: first.text_at("items.0.id"))).is_empty()

    second_page = bo.get("/notices?from={bo.get("/notices?limit=1").text_at("next")}")
    expect ids_in(second_page) == ids_in(news)
  })
}

test "a poll after something that isn't an id is refused, and not told that nothing is new"
    with scenarios {
  with_server(() => {
    ann = sign_up("ann")
    _ = (want(ann, "p(1)"), offer(ann, "p(?n)"))
    refusal = notices_of(ann, after: "undefined")
    expect refusal.status() == 400 and refusal.text_at("field") == "after"
  })
}

test "`after` takes an id or nothing, and no other text" with scenarios {
  with_server(() => {
    ann = sign_up("ann")
    _ = (want(ann, "p(1)"), want(ann, "p(2)"), offer(ann, "p(?n)"))
    [first, second] = ids_in(notices_of(ann)) else panic("not two")
    cursor = ann.get("/notices?limit=1").text_at("next")
    garbled: List<Text> = [first.upper_ascii(), first[1..], "{first} ", "\"{first}\""]
    for after in garbled + [cursor, "null", "1", "z".repeat(32), "é".repeat(16)] {
      expect ann.get("/notices?after={after.percent_encode()}").text_at("field") == "after"
    }

    expect ids_in(ann.get("/notices?after={first}")) == [second]
    expect ids_in(ann.get("/notices?after=")) == [first, second]
  })
}

fn status_of(member: TestClient, id: Str) -> Text {
  wait(5s)
  shown = member.get("/statements/{id}")
  expect shown.json_at("is_searching") == "false"
  shown.text_at("status")
}

test "a request stays open until it supplies every assumption of some lemma" with scenarios {
  with_server(() => {
    (ann, bo) = (sign_up("ann"), sign_up("bo"))
    _ = offer(bo, "?a / ?a = 1", ["?a != 0", "real(?a)"])
    partly = want(ann, "?x / ?x = 1", ["real(?x)", "?y != 0"])
    fully = want(ann, "?x / ?x = 1", ["real(?x)", "0 < ?x", "?x != 0"])
    expect status_of(ann, partly) == "open" and status_of(ann, fully) == "answered"
    expect ids_in(bo.get("/statements?status=open")) == [partly]
    expect ids_in(bo.get("/statements?status=answered")) == [fully]

    stronger = offer(bo, "?a / ?a = 1", ["real(?a)"])
    expect status_of(ann, partly) == "answered"

    expect bo.delete("/statements/{stronger}").status() == 204
    expect ann.get("/statements/{partly}").text_at("status") == "open"
    expect not ann.get("/notices").contains(stronger)
  })
}

test "a letter that's typed in two ways is one variable, and so answers no false request"
    with scenarios {
  with_server(() => {
    (ann, eve) = (sign_up("ann"), sign_up("eve"))
    posted = eve.post("/statements", draft("proved", "?\u{b5} <= ?\u{3bc}"))
    expect posted.text_at("formula") == "?\u{3bc} <= ?\u{3bc}"
    _ = offer(eve, "?\u{2126} = ?\u{3a9}")
    for id in [want(ann, "1 <= 0"), want(ann, "1 = 0")] {
      expect status_of(ann, id) == "open" and ids_in(matches_of(ann, id)).is_empty()
    }

    request = want(ann, "2 <= 2")
    expect status_of(ann, request) == "answered"
    expect matches_of(ann, request).json_at("items.0.substitution") == "\{\"?\u{3bc}\":\"2\"}"
  })
}

test "a sign is its letter in assumptions too, but not in a constant, and look-alikes differ"
    with scenarios {
  with_server(() => {
    (ann, eve) = (sign_up("ann"), sign_up("eve"))
    _ = offer(eve, "k(?\u{212a})", ["j(?K)"])
    request = want(ann, "k(1)", ["j(2)"])
    expect status_of(ann, request) == "open"
    expect matches_of(ann, request).json_at("items.0.remaining_assumptions") == `["j(1)"]`

    _ = (offer(eve, "two(?\u{3c6}, ?\u{3d5})"), offer(eve, "m(\u{b5})"))
    expect status_of(ann, want(ann, "two(1, 2)")) == "answered"
    expect status_of(ann, want(ann, "m(\u{b5})")) == "answered"
    expect ids_in(matches_of(ann, want(ann, "m(\u{3bc})"))).is_empty()
  })
}

test "a swap that's declared later finds new matches, and one that's taken back ends them"
    with scenarios {
  with_server(() => {
    (emmy, ann) = (log_in("emmy"), sign_up("ann"))
    _ = offer(emmy, "?a + 0 = ?a")
    requests = List.filled_by(120, n => want(ann, "0 + {n + 1} = {n + 1}"))
    expect ids_in(notices_of(ann)).is_empty()

    _ = declare(emmy, ["+"])
    announced = ids_in(notices_of(ann))
    expect announced.size == 120 and status_of(ann, requests[119]) == "answered"

    // This has every request searched again, and changes no match.
    _ = declare(emmy, ["+", "="])
    expect ids_in(notices_of(ann)) == announced

    _ = declare(emmy, [])
    expect ids_in(ann.get("/notices")).is_empty()
    expect ids_in(ann.get("/statements?status=answered")).is_empty()
    wait(5s)
    expect stored_rows("pairs").is_empty()
  })
}

test "authors hear again when a swap meets an assumption, or no longer does" with scenarios {
  with_server(() => {
    (emmy, ann) = (log_in("emmy"), sign_up("ann"))
    _ = offer(emmy, "p(?a)", ["?a != 0"])
    request = want(ann, "p(1)", ["0 != 1"])
    first = notices_of(ann).text_at("items.0.id")

    _ = declare(emmy, ["!="])
    second = notices_of(ann, after: first)
    expect second.json_at("items.0.remaining_assumptions") == "[]"
    expect status_of(ann, request) == "answered" and ids_in(notices_of(ann)).size == 1

    _ = declare(emmy, [])
    third = notices_of(ann, after: second.text_at("items.0.id"))
    expect third.json_at("items.0.remaining_assumptions") == `["1 != 0"]`
    expect third.text_at("items.0.request.status") == "open"
  })
}

test "authors hear again when a swap changes which assumption remains" with scenarios {
  with_server(() => {
    (emmy, ann) = (log_in("emmy"), sign_up("ann"))
    _ = declare(emmy, ["+"])
    _ = offer(emmy, "p(?a)", ["0 < ?a + 1", "?a * 2 != 0"])
    _ = want(ann, "p(x)", ["0 < 1 + x", "2 * x != 0"])
    first = notices_of(ann)
    expect first.json_at("items.0.remaining_assumptions") == `["x * 2 != 0"]`

    _ = declare(emmy, ["*"])
    news = notices_of(ann, after: first.text_at("items.0.id"))
    expect ids_in(news).size == 1 and ids_in(notices_of(emmy)) == ids_in(news)
    expect news.json_at("items.0.remaining_assumptions") == `["0 < x + 1"]`
  })
}

// Expects a poll to say just that a match of this open request has ended, and returns its id.
fn ending_in(poll: Reply, request: Str) -> Text {
  expect column_of(poll, "kind") == ["match_ended"]
  expect poll.text_at("items.0.request.id") == request
  expect poll.text_at("items.0.request.status") == "open"
  poll.text_at("items.0.id")
}

test "a member who polls hears each time that a lemma is withdrawn, even after a crash"
    with scenarios {
  with_server(() => {
    (ann, bob) = (sign_up("ann"), sign_up("bob"))
    (first, second) = (offer(bob, "?a + 0 = ?a"), offer(bob, "7 + ?z = 7", ["zero(?z)"]))
    request = want(ann, "7 + 0 = 7")
    expect column_of(notices_of(ann), "kind") == ["match", "match"]
    expect status_of(ann, request) == "answered"
    last_match = ids_in(notices_of(ann))[1]

    expect bob.delete("/statements/{first}").status() == 204
    kill()
    start([])
    ending = ending_in(notices_of(ann, after: last_match), request)
    expect ids_in(notices_of(bob, after: last_match)).is_empty()
    expect column_of(matches_of(ann, request), "lemma.id") == [second]

    expect bob.delete("/statements/{second}").status() == 204
    later = ending_in(notices_of(ann, after: ending), request)
    shown = ann.get("/statements/{request}").body
    expect notices_of(ann).json_at("items")
      == "[\{\"kind\":\"match_ended\",\"id\":\"{later}\",\"request\":{shown}}]"

    expect ann.delete("/statements/{request}").status() == 204
    expect ids_in(ann.get("/notices")).is_empty() and ids_in(notices_of(ann)).is_empty()
  })
}

test "the first endings come with the withdrawal, and the rest follow through a crash"
    with scenarios {
  is_removed = each(false, true)
  with_server(() => {
    (emmy, ann) = (log_in("emmy"), sign_up("ann"))
    requests = List.filled_by(200, n => want(ann, "p({n})"))
    lemma = offer(sign_up("eve"), "p(?n)")
    last_match = ids_in(notices_of(ann))[199]

    set_disk_fault(:slow(100ms))
    reply = if is_removed { remove(emmy, "eve") } else { emmy.delete("/statements/{lemma}") }
    expect reply.status() == 204
    expect ids_in(ann.get("/notices?limit=200&after={last_match}")).size == 100
    power_loss()
    start([])
    expect column_of(notices_of(ann, after: last_match), "request.id") == requests
  })
}

test "a member who polls hears that a swap has ended a match, and that it's back" with scenarios {
  with_server(() => {
    (emmy, ann, bob) = (log_in("emmy"), sign_up("ann"), sign_up("bob"))
    _ = declare(emmy, ["*"])
    _ = offer(bob, "?a * 1 = ?a")
    request = want(ann, "1 * 2 = 2")
    expect status_of(ann, request) == "answered"
    first = notices_of(ann).text_at("items.0.id")

    _ = declare(emmy, [])
    ending = ending_in(notices_of(ann, after: first), request)

    _ = declare(emmy, ["*"])
    news = notices_of(ann, after: ending)
    expect column_of(news, "kind") == ["match"]
    expect news.json_at("items.0.substitution") == `{"?a":"2"}`
    expect ids_in(notices_of(ann)) == [ending] + ids_in(news)
    expect notices_of(ann).text_at("items.0.request.status") == "answered"
  })
}

test "a page that's cut short by large matches skips neither them nor the endings after them"
    with scenarios {
  with_server(() => {
    (ann, bob) = (sign_up("ann"), sign_up("bob"))
    _ = want(ann, "g({List.filled(250, "n".repeat(64)).join(", ")}) = 0")
    for _ in 0..2 {
      _ = offer(bob, "?p = 0", ["h({List.filled(250, "?p").join(", ")})"])
    }

    (request, lemma) = (want(ann, "q"), offer(bob, "q"))
    wait(5s)
    _ = bob.delete("/statements/{lemma}")

    first = notices_of(ann)
    expect column_of(first, "kind") == ["match"]
    rest = ann.get("/notices?from={first.text_at("next")}")
    expect column_of(rest, "kind") == ["match", "match_ended"] and rest.json_at("next") == "null"
    expect rest.text_at("items.1.request.id") == request
    expect ids_in(ann.get("/notices?from=null")) == ids_in(first)
    expect ids_in(ann.get("/notices?from={first.text_at("next")}&after={ids_in(rest)[0]}"))
      == [ids_in(rest)[1]]
  })
}

test "a removed member's account and statements go at once, and the name may be invited again"
    with scenarios {
  with_server(() => {
    (emmy, ann) = (log_in("emmy"), sign_up("ann"))
    code = invite(emmy, "eve").text_at("code")
    eve = as_user("eve").with_login(join("eve", code))
    request = want(ann, "r(5)")
    posted = [offer(eve, "r(?a)"), offer(eve, "r(5)"), want(eve, "r(6)")]
    [_, last_match] = ids_in(notices_of(ann)) else panic("not two")

    expect remove(emmy, "eve").status() == 204
    for id in posted { expect ann.get("/statements/{id}").status() == 404 }
    expect eve.get("/notices").status() == 401 and try_logging_in("eve").status() == 401
    expect join("eve", code).status() == 403
    _ = ending_in(notices_of(ann, after: last_match), request)

    expect remove(emmy, "eve").status() == 404 and remove(emmy, "emmy").status() == 403
    expect remove(ann, "emmy").status() == 403
    new_eve = sign_up("eve")
    expect ids_in(new_eve.get("/statements?mine=true")).is_empty()
    expect ids_in(notices_of(new_eve)).is_empty() and eve.get("/notices").status() == 401
  })
}

test "a removed member's statements are gone before their rows are, and a crash brings none back"
    with scenarios {
  set_time_limit(2m)
  with_server(() => {
    (emmy, ann, eve) = (log_in("emmy"), sign_up("ann"), sign_up("eve"))
    _ = declare(emmy, ["+"])
    for n in 0..150 { _ = want(eve, "filler({n})") }
    gone = [
      offer(eve, "p(?n)"),
      want(eve, "q(1)"),
      offer(eve, hard_formula(i => "?a{i} + ?b{i}", "?x + ?y, ?y + ?z, ?z + ?x")),
    ]
    (request, lemma) = (want(ann, "p(1)"), offer(ann, "q(?n)"))
    hard = want(ann, hard_formula(_ => "0 + 1", "0 + 1, 0 + 1, 0 + 1"))
    expect ids_in(notices_of(ann)).size == 2
    expect ids_in(ann.get("/statements/{hard}/undecided")) == [gone[2]]

    set_disk_fault(:slow(100ms))
    expect remove(emmy, "eve").status() == 204
    power_loss()
    start([])
    later = want(ann, "p(2)")
    expect ids_in(ann.get("/statements")) == [later, hard, lemma, request]
    expect ids_in(ann.get("/statements?status=answered")).is_empty()
    expect ids_in(ann.get("/statements/{hard}/undecided")).is_empty()
    expect ids_in(ann.get("/statements/{lemma}/matches")).is_empty()
    expect ids_in(ann.get("/notices")).is_empty()
    for id in gone {
      for list in ["", "/matches", "/undecided"] {
        expect ann.get("/statements/{id}{list}").status() == 404
      }
    }

    expect emmy.delete("/statements/{gone[0]}").status() == 404

    // Neither a request that came too late to be matched nor an undecided one has lost a match.
    set_disk_fault(:ok)
    _ = ending_in(notices_of(ann), request)
    expect stored_rows("statements").size == 4
    for table in ["pairs", "removals", "cleanups"] { expect stored_rows(table).is_empty() }
  })
}

// Reads a member's notices while a list of swaps is in force, and restores the list before it. The
// slow disk keeps the requests from being searched in between.
fn notices_during(member: TestClient, interim: List<Text>, restored: List<Text>) -> Reply {
  emmy = log_in("emmy")
  wait(5s)
  set_disk_fault(:slow(100ms))
  expect declare(emmy, interim).status() == 200
  notices = member.get("/notices")
  expect declare(emmy, restored).status() == 200
  set_disk_fault(:ok)
  notices
}

test "a member who polls while a swap is briefly withdrawn still hears of its matches"
    with scenarios {
  with_server(() => {
    ann = sign_up("ann")
    _ = declare(log_in("emmy"), ["+"])
    _ = (offer(ann, "?a + 0 = ?a"), offer(ann, "p(?a + ?b)"))
    for n in 1..=10 { _ = want(ann, "0 + {n} = {n}") }
    wait(5s)
    _ = want(ann, "p(1 + 2)")

    [unaffected] = ids_in(notices_during(ann, interim: [], restored: ["+"])) else panic("not one")
    expect ids_in(notices_of(ann, after: unaffected)).size == 10
    expect ids_in(notices_of(ann))[0] == unaffected

    // A change on a quiet board forgets every list but the one that it replaces.
    expect stored_rows("interim_swaps").size == 2
    _ = declare(log_in("emmy"), ["+", "*"])
    expect stored_rows("interim_swaps").size == 1
  })
}

test "a member who polls while a swap is briefly declared hears that assumptions remain after all"
    with scenarios {
  with_server(() => {
    ann = sign_up("ann")
    _ = offer(ann, "p(?a)", ["?a != 0"])
    for n in 1..=10 { _ = want(ann, "p({n})", ["0 != {n}"]) }

    too_good = notices_during(ann, interim: ["!="], restored: [])
    expect too_good.json_at("items.9.remaining_assumptions") == "[]"
    corrected = notices_of(ann, after: too_good.text_at("items.9.id"))
    expect ids_in(corrected).size == 10
    expect corrected.int_at("items.9.remaining_assumptions.size") == 1
  })
}

test "a pair that's too hard is listed as undecided, and holds up no other" with scenarios {
  with_server(() => {
    (emmy, ann) = (log_in("emmy"), sign_up("ann"))
    _ = declare(emmy, ["+"])
    hard = offer(emmy, hard_formula(i => "?a{i} + ?b{i}", "?x + ?y, ?y + ?z, ?z + ?x"))
    easy = offer(emmy, hard_formula(i => "?a{i} + ?b{i}", "?x, ?y, ?z"), ["q"])
    request = want(ann, hard_formula(_ => "0 + 1", "0 + 1, 0 + 1, 0 + 1"))

    notices = notices_of(ann)
    expect ids_in(notices).size == 1 and notices.text_at("items.0.lemma.id") == easy
    expect notices.int_at("items.0.request.undecided_count") == 1
    expect status_of(ann, request) == "open"
    expect ids_in(ann.get("/statements/{request}/undecided")) == [hard]
    expect ids_in(ann.get("/statements/{hard}/undecided")) == [request]

    _ = declare(emmy, [])
    wait(5s)
    expect ids_in(ann.get("/statements/{request}/undecided")).is_empty()
  })
}

fn links(name: Str, order: [Int]) -> List<Text> { order.map(i => "?{name}{i} < ?{name}{i + 1}") }

test "a lemma answers the very same statement, with its assumptions in another order"
    with scenarios {
  with_server(() => {
    (ann, eve) = (sign_up("ann"), sign_up("eve"))
    _ = offer(eve, "?x0 < ?x11", links("x", [2, 5, 7, 9, 0, 8, 10, 6, 1, 4, 3]))
    request = want(ann, "?x0 < ?x11", links("x", [5, 6, 3, 8, 7, 10, 4, 9, 2, 0, 1]))
    expect status_of(ann, request) == "answered"
    found = matches_of(ann, request)
    expect found.int_at("items.size") == 1 and found.int_at("items.0.request.undecided_count") == 0
    expect found.json_at("items.0.remaining_assumptions") == "[]"
    for i in 0..=11 {
      expect found.text_at("items.0.substitution.?x{i}") == "?x{i}"
    }
  })
}

test "a chain of twenty links is answered, and stays open if one is missing" with scenarios {
  with_server(() => {
    (ann, eve) = (sign_up("ann"), sign_up("eve"))
    _ = offer(eve, "far(?x0, ?x20)", links("x", List.filled_by(20, k => 7 * k % 20)))
    given = links("y", List.filled_by(20, k => 3 * k % 20))
    request = want(ann, "far(?y0, ?y20)", given)
    expect status_of(ann, request) == "answered"
    expect ann.get("/statements/{request}").int_at("undecided_count") == 0
    expect status_of(ann, want(ann, "far(?y0, ?y20)", copy given[1..])) == "open"
  })
}

// The even-numbered posts are requests, and the odd ones are lemmas that match them all.
fn post_number(member: TestClient, n: Int) -> Reply {
  body = if n % 2 == 0 { draft("wanted", "p({n})") } else { draft("proved", "p(?x{n})") }
  member.with_header("idempotency-key", "key-{n}").post("/statements", body)
}

test "whatever fails while members post at once, each match is announced once" with scenarios {
  set_time_limit(2m)
  with_server(() => {
    authors = [sign_up("ann"), sign_up("bo")]
    replies = simulate(() => {
      sent = tasks.map_index(4, n => post_number(authors[n % 2], n))
      wait(1s)
      sent
    })

    for reply in replies {
      if reply.end is :status(201) {
        expect authors[0].get("/statements/{reply.text_at("id")}").status() == 200
      }
    }

    // A client that got no reply can't tell if its statement was saved, so it tries again.
    for n in 0..4 { expect post_number(authors[n % 2], n).status() == 201 }
    wait(2m)  // A background step that failed is retried within a minute.
    for author in authors { expect ids_in(notices_of(author)).size == 4 }
  })
}

fn set_up_customer(name: Str) -> Customer {
  changed = change_password(sign_up(name), "{name} password", "{name} password")
  (owner, spare) = (as_user(name).with_login(changed), log_in(name))
  _ = owner.post("/statements", draft("wanted", "{name}(1)", title: "{name} wants"))
  _ = owner.post("/statements", draft("proved", "{name}(?n)", title: "{name} proves"))
  _ = owner.post("/statements", draft("wanted", "{name}(0, 0)", title: "{name} derives"))
  _ = owner.post(
    "/statements",
    draft("proved", "{name}(?n, 0)", ["{name}(2)"], title: "{name} links"),
  )
  emmy = log_in("emmy")
  _ = declare(emmy, ["+"])
  Customer {
    people: [owner],
    staff: [emmy],
    staff_only: ["PUT /swaps", "POST /invitations", "DELETE /members/*"],
    leavers: [(spare, spare.new_request("POST", "/logout", ""))],
  }
}

test "no route lets one member act as another" with scenarios {
  set_time_limit(5m)
  access_test.run(with_server, set_up_customer, [
    :shared_reply("GET /statements"),
    :shared("GET /statements/:id/*"),
    :shared_input("POST /join", "code"),  // A code works for whoever holds it.

    // Anyone's lemma may be muted, and is then listed. mutes.tests checks whose list it's on.
    :shared_input("PUT /mutes/:lemma_id", "lemma_id"),
    :shared_input("DELETE /mutes/:lemma_id", "lemma_id"),
    :shared_reply("GET /mutes"),
  ])
}

test "no sequence of requests breaks a rule" (seed: request_search.Seed) with scenarios {
  request_search.run(with_server, seed, set_up_customer)
}
