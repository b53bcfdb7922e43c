// These tests run the real server on a simulated network, disk and clock.
import tasks
import server/scenarios {
  Reply, TestClient, kill, power_loss, set_disk_fault, start, stored_rows, wait,
}
import ./scenes/support/clients {
  column_of, declare, draft, ending_in, hard_formula, ids_in, log_in, matches_of, notices_of, offer,
  remove, sign_up, status_of, want, with_server,
}

test "only a maintainer declares swaps, and each list replaces the last" with scenarios {
  with_server(() => {
    (emmy, ann) = (log_in("emmy"), sign_up("ann"))
    expect declare(ann, ["+"]).status() == 403
    expect declare(emmy, ["gcd", "∧", "&&", "-"]).json_at("operators") == `["&&","-","gcd"]`
    expect declare(emmy, ["gcd", "+"]).status() == 200
    for bad in ["", "?f", "!", "1", "f(x)", "a".repeat(65)] {
      expect declare(emmy, ["*", bad]).text_at("field") == "operators[1]"
    }

    expect ann.get("/swaps").json_at("operators") == `["+","gcd"]`
  })
}

test "a lemma is matched with a request, whichever is posted first" with scenarios {
  with_server(() => {
    (ann, bo) = (sign_up("ann"), sign_up("bo"))
    _ = declare(log_in("emmy"), ["*"])
    earlier = want(ann, "(?x + 1) * ?y / ?y = ?x + 1")
    lemma = offer(bo, "?a * ?b / ?a = ?b", ["?a != 0"])
    wait(5s)
    later = want(ann, "2 * 3 / 2 = 3", ["2 != 0"])
    unmatched = want(ann, "2 * 3 / 2 = 2")

    found = matches_of(ann, lemma)
    expect found.int_at("items.size") == 2 and found.text_at("items.0.kind") == "match"
    expect found.text_at("items.0.request.id") == earlier
    expect found.json_at("items.0.substitution") == `{"?a":"?y","?b":"?x + 1"}`
    expect found.json_at("items.0.remaining_assumptions") == `["?y != 0"]`
    expect matches_of(bo, later).json_at("items.0.remaining_assumptions") == "[]"
    expect ids_in(matches_of(bo, unmatched)).is_empty()
  })
}

test "a variable that's left open isn't confused with the request's own" with scenarios {
  with_server(() => {
    ann = sign_up("ann")
    _ = offer(ann, "?a < ?c", ["?a < ?b", "?b < ?c"])
    found = matches_of(ann, want(ann, "?b < 9"))
    expect found.json_at("items.0.substitution") == `{"?a":"?b","?c":"9","?b":"?_b"}`
    expect found.json_at("items.0.remaining_assumptions") == `["?b < ?_b","?_b < 9"]`
  })
}

test "a search or a cleanup that takes several changes misses nothing" with scenarios {
  with_server(() => {
    ann = sign_up("ann")
    for n in 0..150 { _ = want(ann, "p({n})") }
    wait(5s)
    lemma = offer(ann, "p(?n)")
    expect matches_of(ann, lemma).int_at("items.size") == 150

    _ = ann.delete("/statements/{lemma}")
    expect matches_of(ann, lemma).status() == 404
    expect stored_rows("pairs").is_empty() and stored_rows("cleanups").is_empty()
  })
}

test "both authors get one notice, and nobody else does" with scenarios {
  with_server(() => {
    (ann, bo, cy) = (sign_up("ann"), sign_up("bo"), sign_up("cy"))
    _ = (want(ann, "p(1)"), offer(bo, "p(?n)", ["q(?n)"]), want(cy, "q(1)"))
    first = notices_of(ann)
    expect ids_in(first).size == 1 and notices_of(bo).body == first.body
    expect first.text_at("items.0.kind") == "match"
    expect first.json_at("items.0.substitution") == `{"?n":"1"}`
    expect first.json_at("items.0.remaining_assumptions") == `["q(1)"]`
    expect ids_in(notices_of(cy)).is_empty()

    // Bo is both authors of this match.
    own = want(bo, "p(2)")
    news = notices_of(bo, after: first.text_at("items.0.id"))
    expect ids_in(news).size == 1 and news.text_at("items.0.request.id") == own
    expect ids_in(notices_of(ann, after: first.text_at("items.0.id"))).is_empty()

    second_page = bo.get("/notices?from={bo.get("/notices?limit=1").text_at("next")}")
    expect ids_in(second_page) == ids_in(news)
  })
}

test "a poll after something that isn't an id is refused, and not told that nothing is new"
    with scenarios {
  with_server(() => {
    ann = sign_up("ann")
    _ = (want(ann, "p(1)"), offer(ann, "p(?n)"))
    refusal = notices_of(ann, after: "undefined")
    expect refusal.status() == 400 and refusal.text_at("field") == "after"
  })
}

test "`after` takes an id or nothing, and no other text" with scenarios {
  with_server(() => {
    ann = sign_up("ann")
    _ = (want(ann, "p(1)"), want(ann, "p(2)"), offer(ann, "p(?n)"))
    [first, second] = ids_in(notices_of(ann)) else panic("not two")
    cursor = ann.get("/notices?limit=1").text_at("next")
    garbled: List<Text> = [first.upper_ascii(), first[1..], "{first} ", "\"{first}\""]
    for after in garbled + [cursor, "null", "1", "z".repeat(32), "é".repeat(16)] {
      expect ann.get("/notices?after={after.percent_encode()}").text_at("field") == "after"
    }

    expect ids_in(ann.get("/notices?after={first}")) == [second]
    expect ids_in(ann.get("/notices?after=")) == [first, second]
  })
}

test "a request stays open until it supplies every assumption of some lemma" with scenarios {
  with_server(() => {
    (ann, bo) = (sign_up("ann"), sign_up("bo"))
    _ = offer(bo, "?a / ?a = 1", ["?a != 0", "real(?a)"])
    partly = want(ann, "?x / ?x = 1", ["real(?x)", "?y != 0"])
    fully = want(ann, "?x / ?x = 1", ["real(?x)", "0 < ?x", "?x != 0"])
    expect status_of(ann, partly) == "open" and status_of(ann, fully) == "answered"
    expect ids_in(bo.get("/statements?status=open")) == [partly]
    expect ids_in(bo.get("/statements?status=answered")) == [fully]

    stronger = offer(bo, "?a / ?a = 1", ["real(?a)"])
    expect status_of(ann, partly) == "answered"

    expect bo.delete("/statements/{stronger}").status() == 204
    expect ann.get("/statements/{partly}").text_at("status") == "open"
    expect not ann.get("/notices").contains(stronger)
  })
}

test "a swap that's declared later finds new matches, and one that's taken back ends them"
    with scenarios {
  with_server(() => {
    (emmy, ann) = (log_in("emmy"), sign_up("ann"))
    _ = offer(emmy, "?a + 0 = ?a")
    requests = List.filled_by(120, n => want(ann, "0 + {n + 1} = {n + 1}"))
    expect ids_in(notices_of(ann)).is_empty()

    _ = declare(emmy, ["+"])
    announced = ids_in(notices_of(ann))
    expect announced.size == 120 and status_of(ann, requests[119]) == "answered"

    // This has every request searched again, and changes no match.
    _ = declare(emmy, ["+", "="])
    expect ids_in(notices_of(ann)) == announced

    _ = declare(emmy, [])
    expect ids_in(ann.get("/notices")).is_empty()
    expect ids_in(ann.get("/statements?status=answered")).is_empty()
    wait(5s)
    expect stored_rows("pairs").is_empty()
  })
}

test "authors hear again when a swap meets an assumption, or no longer does" with scenarios {
  with_server(() => {
    (emmy, ann) = (log_in("emmy"), sign_up("ann"))
    _ = offer(emmy, "p(?a)", ["?a != 0"])
    request = want(ann, "p(1)", ["0 != 1"])
    first = notices_of(ann).text_at("items.0.id")

    _ = declare(emmy, ["!="])
    second = notices_of(ann, after: first)
    expect second.json_at("items.0.remaining_assumptions") == "[]"
    expect status_of(ann, request) == "answered" and ids_in(notices_of(ann)).size == 1

    _ = declare(emmy, [])
    third = notices_of(ann, after: second.text_at("items.0.id"))
    expect third.json_at("items.0.remaining_assumptions") == `["1 != 0"]`
    expect third.text_at("items.0.request.status") == "open"
  })
}

test "authors hear again when a swap changes which assumption remains" with scenarios {
  with_server(() => {
    (emmy, ann) = (log_in("emmy"), sign_up("ann"))
    _ = declare(emmy, ["+"])
    _ = offer(emmy, "p(?a)", ["0 < ?a + 1", "?a * 2 != 0"])
    _ = want(ann, "p(x)", ["0 < 1 + x", "2 * x != 0"])
    first = notices_of(ann)
    expect first.json_at("items.0.remaining_assumptions") == `["x * 2 != 0"]`

    _ = declare(emmy, ["*"])
    news = notices_of(ann, after: first.text_at("items.0.id"))
    expect ids_in(news).size == 1 and ids_in(notices_of(emmy)) == ids_in(news)
    expect news.json_at("items.0.remaining_assumptions") == `["0 < x + 1"]`
  })
}

test "a member who polls hears each time that a lemma is withdrawn, even after a crash"
    with scenarios {
  with_server(() => {
    (ann, bob) = (sign_up("ann"), sign_up("bob"))
    (first, second) = (offer(bob, "?a + 0 = ?a"), offer(bob, "7 + ?z = 7", ["zero(?z)"]))
    request = want(ann, "7 + 0 = 7")
    expect column_of(notices_of(ann), "kind") == ["match", "match"]
    expect status_of(ann, request) == "answered"
    last_match = ids_in(notices_of(ann))[1]

    expect bob.delete("/statements/{first}").status() == 204
    kill()
    start([])
    ending = ending_in(notices_of(ann, after: last_match), request)
    expect ids_in(notices_of(bob, after: last_match)).is_empty()
    expect column_of(matches_of(ann, request), "lemma.id") == [second]

    expect bob.delete("/statements/{second}").status() == 204
    later = ending_in(notices_of(ann, after: ending), request)
    shown = ann.get("/statements/{request}").body
    expect notices_of(ann).json_at("items")
      == "[\{\"kind\":\"match_ended\",\"id\":\"{later}\",\"request\":{shown}}]"

    expect ann.delete("/statements/{request}").status() == 204
    expect ids_in(ann.get("/notices")).is_empty() and ids_in(notices_of(ann)).is_empty()
  })
}

test "the first endings come with the withdrawal, and the rest follow through a crash"
    with scenarios {
  is_removed = each(false, true)
  with_server(() => {
    (emmy, ann) = (log_in("emmy"), sign_up("ann"))
    requests = List.filled_by(200, n => want(ann, "p({n})"))
    lemma = offer(sign_up("eve"), "p(?n)")
    last_match = ids_in(notices_of(ann))[199]

    set_disk_fault(:slow(100ms))
    reply = if is_removed { remove(emmy, "eve") } else { emmy.delete("/statements/{lemma}") }
    expect reply.status() == 204
    expect ids_in(ann.get("/notices?limit=200&after={last_match}")).size == 100
    power_loss()
    start([])
    expect column_of(notices_of(ann, after: last_match), "request.id") == requests
  })
}

test "a member who polls hears that a swap has ended a match, and that it's back" with scenarios {
  with_server(() => {
    (emmy, ann, bob) = (log_in("emmy"), sign_up("ann"), sign_up("bob"))
    _ = declare(emmy, ["*"])
    _ = offer(bob, "?a * 1 = ?a")
    request = want(ann, "1 * 2 = 2")
    expect status_of(ann, request) == "answered"
    first = notices_of(ann).text_at("items.0.id")

    _ = declare(emmy, [])
    ending = ending_in(notices_of(ann, after: first), request)

    _ = declare(emmy, ["*"])
    news = notices_of(ann, after: ending)
    expect column_of(news, "kind") == ["match"]
    expect news.json_at("items.0.substitution") == `{"?a":"2"}`
    expect ids_in(notices_of(ann)) == [ending] + ids_in(news)
    expect notices_of(ann).text_at("items.0.request.status") == "answered"
  })
}

test "a page that's cut short by large matches skips neither them nor the endings after them"
    with scenarios {
  with_server(() => {
    (ann, bob) = (sign_up("ann"), sign_up("bob"))
    _ = want(ann, "g({List.filled(250, "n".repeat(64)).join(", ")}) = 0")
    for _ in 0..2 {
      _ = offer(bob, "?p = 0", ["h({List.filled(250, "?p").join(", ")})"])
    }

    (request, lemma) = (want(ann, "q"), offer(bob, "q"))
    wait(5s)
    _ = bob.delete("/statements/{lemma}")

    first = notices_of(ann)
    expect column_of(first, "kind") == ["match"]
    rest = ann.get("/notices?from={first.text_at("next")}")
    expect column_of(rest, "kind") == ["match", "match_ended"] and rest.json_at("next") == "null"
    expect rest.text_at("items.1.request.id") == request
    expect ids_in(ann.get("/notices?from=null")) == ids_in(first)
    expect ids_in(ann.get("/notices?from={first.text_at("next")}&after={ids_in(rest)[0]}"))
      == [ids_in(rest)[1]]
  })
}

// Reads a member's notices while a list of swaps is in force, and restores the list before it. The
// slow disk keeps the requests from being searched in between.
fn notices_during(member: TestClient, interim: List<Text>, restored: List<Text>) -> Reply {
  emmy = log_in("emmy")
  wait(5s)
  set_disk_fault(:slow(100ms))
  expect declare(emmy, interim).status() == 200
  notices = member.get("/notices")
  expect declare(emmy, restored).status() == 200
  set_disk_fault(:ok)
  notices
}

test "a member who polls while a swap is briefly withdrawn still hears of its matches"
    with scenarios {
  with_server(() => {
    ann = sign_up("ann")
    _ = declare(log_in("emmy"), ["+"])
    _ = (offer(ann, "?a + 0 = ?a"), offer(ann, "p(?a + ?b)"))
    for n in 1..=10 { _ = want(ann, "0 + {n} = {n}") }
    wait(5s)
    _ = want(ann, "p(1 + 2)")

    [unaffected] = ids_in(notices_during(ann, interim: [], restored: ["+"])) else panic("not one")
    expect ids_in(notices_of(ann, after: unaffected)).size == 10
    expect ids_in(notices_of(ann))[0] == unaffected

    // A change on a quiet board forgets every list but the one that it replaces.
    expect stored_rows("interim_swaps").size == 2
    _ = declare(log_in("emmy"), ["+", "*"])
    expect stored_rows("interim_swaps").size == 1
  })
}

test "a member who polls while a swap is briefly declared hears that assumptions remain after all"
    with scenarios {
  with_server(() => {
    ann = sign_up("ann")
    _ = offer(ann, "p(?a)", ["?a != 0"])
    for n in 1..=10 { _ = want(ann, "p({n})", ["0 != {n}"]) }

    too_good = notices_during(ann, interim: ["!="], restored: [])
    expect too_good.json_at("items.9.remaining_assumptions") == "[]"
    corrected = notices_of(ann, after: too_good.text_at("items.9.id"))
    expect ids_in(corrected).size == 10
    expect corrected.int_at("items.9.remaining_assumptions.size") == 1
  })
}

test "a pair that's too hard is listed as undecided, and holds up no other" with scenarios {
  with_server(() => {
    (emmy, ann) = (log_in("emmy"), sign_up("ann"))
    _ = declare(emmy, ["+"])
    hard = offer(emmy, hard_formula(i => "?a{i} + ?b{i}", "?x + ?y, ?y + ?z, ?z + ?x"))
    easy = offer(emmy, hard_formula(i => "?a{i} + ?b{i}", "?x, ?y, ?z"), ["q"])
    request = want(ann, hard_formula(_ => "0 + 1", "0 + 1, 0 + 1, 0 + 1"))

    notices = notices_of(ann)
    expect ids_in(notices).size == 1 and notices.text_at("items.0.lemma.id") == easy
    expect notices.int_at("items.0.request.undecided_count") == 1
    expect status_of(ann, request) == "open"
    expect ids_in(ann.get("/statements/{request}/undecided")) == [hard]
    expect ids_in(ann.get("/statements/{hard}/undecided")) == [request]

    _ = declare(emmy, [])
    wait(5s)
    expect ids_in(ann.get("/statements/{request}/undecided")).is_empty()
  })
}

fn links(name: Str, order: [Int]) -> List<Text> { order.map(i => "?{name}{i} < ?{name}{i + 1}") }

test "a lemma answers the very same statement, with its assumptions in another order"
    with scenarios {
  with_server(() => {
    (ann, eve) = (sign_up("ann"), sign_up("eve"))
    _ = offer(eve, "?x0 < ?x11", links("x", [2, 5, 7, 9, 0, 8, 10, 6, 1, 4, 3]))
    request = want(ann, "?x0 < ?x11", links("x", [5, 6, 3, 8, 7, 10, 4, 9, 2, 0, 1]))
    expect status_of(ann, request) == "answered"
    found = matches_of(ann, request)
    expect found.int_at("items.size") == 1 and found.int_at("items.0.request.undecided_count") == 0
    expect found.json_at("items.0.remaining_assumptions") == "[]"
    for i in 0..=11 {
      expect found.text_at("items.0.substitution.?x{i}") == "?x{i}"
    }
  })
}

test "a chain of twenty links is answered, and stays open if one is missing" with scenarios {
  with_server(() => {
    (ann, eve) = (sign_up("ann"), sign_up("eve"))
    _ = offer(eve, "far(?x0, ?x20)", links("x", List.filled_by(20, k => 7 * k % 20)))
    given = links("y", List.filled_by(20, k => 3 * k % 20))
    request = want(ann, "far(?y0, ?y20)", given)
    expect status_of(ann, request) == "answered"
    expect ann.get("/statements/{request}").int_at("undecided_count") == 0
    expect status_of(ann, want(ann, "far(?y0, ?y20)", copy given[1..])) == "open"
  })
}

// The even-numbered posts are requests, and the odd ones are lemmas that match them all.
fn post_number(member: TestClient, n: Int) -> Reply {
  body = if n % 2 == 0 { draft("wanted", "p({n})") } else { draft("proved", "p(?x{n})") }
  member.with_header("idempotency-key", "key-{n}").post("/statements", body)
}

test "whatever fails while members post at once, each match is announced once" with scenarios {
  set_time_limit(2m)
  with_server(() => {
    authors = [sign_up("ann"), sign_up("bo")]
    replies = simulate(() => {
      sent = tasks.map_index(4, n => post_number(authors[n % 2], n))
      wait(1s)
      sent
    })

    for reply in replies {
      if reply.end is :status(201) {
        expect authors[0].get("/statements/{reply.text_at("id")}").status() == 200
      }
    }

    // A client that got no reply can't tell if its statement was saved, so it tries again.
    for n in 0..4 { expect post_number(authors[n % 2], n).status() == 201 }
    wait(2m)  // A background step that failed is retried within a minute.
    for author in authors { expect ids_in(notices_of(author)).size == 4 }
  })
}
