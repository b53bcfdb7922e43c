// What members see of derivations, on the real server.
import tasks
import server/scenarios {
  Reply, TestClient, becomes_true, kill, power_loss, set_disk_fault, start, stored_rows, wait,
}
import ./support/clients {
  column_of, declare, draft, hard_formula, ids_in, log_in, notices_of, offer, remove, sign_up, want,
  with_server,
}

// Lets the background work finish first.
fn verdict_of(member: TestClient, id: Str) -> Text {
  wait(5s)
  shown = member.get("/statements/{id}")
  expect shown.json_at("is_searching") == "false" and shown.text_at("status") == "open"
  shown.text_at("derivation")
}

test "a derivation is found whichever statement is posted last" with scenarios {
  last = each(0..4)
  with_server(() => {
    ann = sign_up("ann")
    var request: Text = ""
    for turn in 1..=4 {
      wait(1s)
      match (last + turn) % 4 {
        0 => request = want(ann, "pi / pi = 1")
        1 => _ = offer(ann, "?a / ?a = 1", ["?a != 0"])
        2 => _ = offer(ann, "?a != 0", ["0 < ?a"])
        else => _ = offer(ann, "0 < pi")
      }
    }

    expect verdict_of(ann, request) == "found"
  })
}

test "a new request is searching until it has its derivation" with scenarios {
  with_server(() => {
    ann = sign_up("ann")
    _ = (offer(ann, "p", ["q"]), offer(ann, "q"))
    set_disk_fault(:slow(100ms))
    path = "/statements/{want(ann, "p")}"
    expect becomes_true(5s, () => {
      shown = ann.get(path)
      is_found = shown.text_at("derivation") == "found"
      expect shown.json_at("is_searching") == "{not is_found}"
      is_found
    })
  })
}

test "a request that reopens is searched again" with scenarios {
  with_server(() => {
    ann = sign_up("ann")
    _ = (offer(ann, "p", ["q"]), offer(ann, "q"))
    (answer, request) = (offer(ann, "p"), want(ann, "p"))
    wait(5s)
    _ = ann.delete("/statements/{answer}")
    expect verdict_of(ann, request) == "found"
  })
}

test "the board is listed by derivation, together with the other filters" with scenarios {
  with_server(() => {
    (ann, bob) = (sign_up("ann"), sign_up("bob"))
    _ = (offer(bob, "p(?a)", ["q(?a)"]), offer(bob, "q(1)"))
    (found, answered) = (want(ann, "p(1)"), want(ann, "q(1)"))
    (anns, bobs) = (want(ann, "p(2)"), want(bob, "p(3)"))
    wait(5s)
    expect ids_in(ann.get("/statements?derivation=found")) == [found]
    expect ids_in(ann.get("/statements?derivation=none&status=open")) == [bobs, anns]
    expect ids_in(ann.get("/statements?derivation=none&mine=true")) == [anns]
    for filter in ["undecided", "none&kind=proved", "none&status=answered"] {
      expect ids_in(ann.get("/statements?derivation={filter}")).is_empty()
    }

    first = ann.get("/statements?derivation=none&limit=1")
    expect ids_in(ann.get("/statements?derivation=none&from={first.text_at("next")}")) == [anns]
    expect ann.get("/statements?derivation=underived").status() == 400
    expect not ann.get("/statements/{answered}").contains("derivation")
    expect not ann.get("/statements?kind=proved").contains("derivation")
  })
}

test "one lemma gives a derivation to more requests than one change takes" with scenarios {
  set_time_limit(2m)
  with_server(() => {
    ann = sign_up("ann")
    _ = offer(ann, "p(?n)", ["q(?n)"])
    for n in 0..520 { _ = want(ann, "p({n})") }
    wait(5s)
    _ = offer(ann, "q(?n)")
    wait(5s)
    expect ids_in(ann.get("/statements?derivation=none")).is_empty()
  })
}

// How the derivation of `p(1 + 2)` ends.
type Loss = withdrawal | removal | swap

test "a derivation vanishes at once, and its end is heard after a power failure" with scenarios {
  loss = each(Loss.all)
  with_server(() => {
    (emmy, ann, eve) = (log_in("emmy"), sign_up("ann"), sign_up("eve"))
    _ = (declare(emmy, ["+"]), offer(ann, "p(?a)", ["q(?a)"]))

    // A removal gets to the lemma's row only after these.
    for n in 0..30 { _ = want(eve, "filler({n})") }
    (lemma, request) = (offer(eve, "q(2 + 1)"), want(ann, "p(1 + 2)"))
    [_, derived] = ids_in(notices_of(ann)) else panic("not two")

    set_disk_fault(:slow(100ms))
    _ = match loss {
      :withdrawal => eve.delete("/statements/{lemma}")
      :removal => remove(emmy, "eve")
      :swap => declare(emmy, [])
    }

    shown = ann.get("/statements/{request}")
    expect shown.text_at("derivation") == "none" and shown.json_at("is_searching") == "true"
    expect ann.get("/statements/{request}/derivation").status() == 404
    expect column_of(ann.get("/notices"), "kind") == ["match"]
    power_loss()
    start([])
    expect column_of(notices_of(ann, after: derived), "kind") == ["derivation_ended"]

    set_disk_fault(:ok)
    expect ann.delete("/statements/{request}").status() == 204
    _ = remove(emmy, "eve")
    expect ids_in(notices_of(ann)).is_empty()
    for table in ["findings", "inquiries", "news"] { expect stored_rows(table).is_empty() }
  })
}

test "a member who polls while a swap is briefly withdrawn still hears of its derivation"
    with scenarios {
  with_server(() => {
    (emmy, ann) = (log_in("emmy"), sign_up("ann"))
    _ = (declare(emmy, ["+"]), offer(ann, "p(?a)", ["q(?a + 0)"]), offer(ann, "q(0 + 1)"))
    request = want(ann, "p(1)")
    wait(5s)
    _ = want(ann, "p(2)")
    wait(5s)

    set_disk_fault(:slow(100ms))
    _ = declare(emmy, [])
    [_, later_match] = ids_in(ann.get("/notices")) else panic("not two")
    _ = (declare(emmy, ["+"]), declare(emmy, ["+", "*"]))
    news = notices_of(ann, after: later_match)
    expect column_of(news, "kind") == ["derivation"] and column_of(news, "request.id") == [request]
  })
}

test "a request that's about to be answered gets no derivation in the meantime" with scenarios {
  set_time_limit(2m)
  with_server(() => {
    ann = sign_up("ann")
    for n in 0..400 { _ = want(ann, "p({n})") }
    (_, lemma) = (offer(ann, "p(last)", ["q"]), offer(ann, "q"))
    path = "/statements/{want(ann, "p(last)")}"
    wait(5s)

    // The withdrawal has the request searched before the answer's own search has reached it.
    set_disk_fault(:slow(100ms))
    _ = offer(ann, "p(?n)")
    _ = ann.delete("/statements/{lemma}")
    expect becomes_true(1m, () => {
      expect ann.get("{path}/derivation").status() == 404
      ann.get(path).text_at("status") == "answered"
    })
  })
}

test "a search that gives up is undecided, holds up no other, and is tried again" with scenarios {
  set_time_limit(2m)
  with_server(() => {
    (emmy, ann) = (log_in("emmy"), sign_up("ann"))
    _ = (declare(emmy, ["+"]), offer(ann, "easy", ["q"]), offer(ann, "q"))
    hard = offer(ann, hard_formula(i => "?a{i} + ?b{i}", "?x + ?y, ?y + ?z, ?z + ?x"))
    _ = offer(ann, "p", [hard_formula(_ => "0 + 1", "0 + 1, 0 + 1, 0 + 1")])
    (request, easy) = (want(ann, "p"), want(ann, "easy"))
    expect verdict_of(ann, request) == "undecided" and verdict_of(ann, easy) == "found"
    expect ids_in(ann.get("/statements?derivation=undecided")) == [request]
    expect ann.get("/statements/{request}/derivation").status() == 404
    expect column_of(notices_of(ann), "kind").count(it => it != "match") == 1

    _ = ann.delete("/statements/{hard}")
    expect verdict_of(ann, request) == "none"
  })
}

test "the deepest derivation survives a crash" with scenarios {
  with_server(() => {
    ann = sign_up("ann")
    for n in 0..3 { _ = offer(ann, "p{n}(?a)", ["p{n + 1}(?a)"]) }
    deepest = "?x" + " + 1".repeat(63)
    _ = offer(ann, "p3(?a)", ["?b"])
    request = want(ann, "p0(0)", [deepest])
    expect verdict_of(ann, request) == "found"
    kill()
    start([])
    last = "step.premises.0.premises.0.premises.0"
    expect ann.get("/statements/{request}/derivation").text_at("{last}.substitution.?b") == deepest
  })
}

// The first post is the request, and the others are the lemmas that derive it.
fn post_number(member: TestClient, n: Int) -> Reply {
  bodies = [draft("wanted", "p"), draft("proved", "p", ["q"]), draft("proved", "q")]
  member.with_header("idempotency-key", "key-{n}").post("/statements", bodies[n])
}

test "whatever fails while members post at once, the derivation is announced once" with scenarios {
  set_time_limit(2m)
  with_server(() => {
    authors = [sign_up("ann"), sign_up("bob"), sign_up("eve")]
    simulate(() => {
      _ = tasks.map_index(3, n => post_number(authors[n], n))
      wait(1s)
    })

    // A client that got no reply can't tell if its statement was saved, so it tries again.
    for n in 0..3 { expect post_number(authors[n], n).status() == 201 }
    wait(2m)  // Background work that failed is retried within a minute.
    expect column_of(notices_of(authors[0]), "kind").sorted() == ["derivation", "match"]
  })
}
