// What members see of mutes, on the real server.
import server/scenarios {
  Reply, TestClient, checkpoint, power_loss, set_disk_fault, start, stored_rows, wait,
}
import ./support/clients {
  column_of, declare, ids_in, log_in, mute, notices_of, offer, remove, sign_up, unmute, want,
  with_server,
}

test "mutes are listed as the board is, in pages, and last through a power failure" with scenarios {
  with_server(() => {
    (ann, bob) = (sign_up("ann"), sign_up("bob"))
    (p, q, r) = (offer(bob, "p"), offer(ann, "q"), offer(bob, "r"))
    for id in [q, r, p, q] { expect mute(ann, id).status() == 204 }
    power_loss()
    start([])
    expect ann.get("/mutes").body == ann.get("/statements").body

    first = ann.get("/mutes?limit=2")
    expect ids_in(first) == [r, q]
    expect ids_in(ann.get("/mutes?from={first.text_at("next")}")) == [p]
    expect ann.get("/mutes?limit=201").status() == 400

    for _ in 0..2 { expect unmute(ann, q).status() == 204 }
    expect bob.delete("/statements/{r}").status() == 204
    expect ids_in(ann.get("/mutes")) == [p]
    expect mute(ann, r).status() == 404 and unmute(ann, r).status() == 404
  })
}

test "nobody else sees or changes my mutes, by my cursor or by the log" with scenarios {
  with_server(() => {
    (emmy, ann, bob) = (log_in("emmy"), sign_up("ann"), sign_up("bob"))
    (p, q) = (offer(bob, "p"), offer(bob, "q"))
    since = checkpoint()
    _ = (mute(ann, p), mute(ann, q))
    cursor = ann.get("/mutes?limit=1").text_at("next")
    for other in [emmy, bob] {
      expect ids_in(other.get("/mutes")).is_empty()
      expect ids_in(other.get("/mutes?from={cursor}")).is_empty()
      expect unmute(other, p).status() == 204
    }

    expect ids_in(ann.get("/mutes")) == [q, p]
    expect since.was_logged("/mutes/") and not since.was_logged(p)
  })
}

test "a removed member's mutes are all cleared, and so are others' mutes of their lemmas"
    with scenarios {
  set_time_limit(2m)
  with_server(() => {
    (emmy, ann, eve) = (log_in("emmy"), sign_up("ann"), sign_up("eve"))
    lemmas = List.filled_by(150, n => offer(ann, "p({n})"))
    for id in lemmas { _ = mute(eve, id) }
    _ = (mute(ann, lemmas[0]), mute(ann, offer(eve, "q")))

    set_disk_fault(:slow(100ms))
    expect remove(emmy, "eve").status() == 204
    expect ids_in(ann.get("/mutes")) == [lemmas[0]]
    power_loss()
    start([])
    expect ids_in(sign_up("eve").get("/mutes")).is_empty()
    wait(5s)
    expect ids_in(ann.get("/mutes")) == [lemmas[0]] and stored_rows("mutes").size == 1
    for table in ["removals", "cleanups"] { expect stored_rows(table).is_empty() }
  })
}

test "a lemma's author may mute it, and then hears only of the requests that it answers"
    with scenarios {
  with_server(() => {
    (ann, bob) = (sign_up("ann"), sign_up("bob"))
    _ = mute(bob, offer(bob, "p(?a)", ["q(?a)"]))
    (open, answered) = (want(ann, "p(1)"), want(ann, "p(2)", ["q(2)"]))
    expect column_of(notices_of(bob), "request.id") == [answered]
    expect column_of(notices_of(ann), "request.id") == [open, answered]
  })
}

test "a muted lemma's derivation is still heard of, when it comes and when it goes" with scenarios {
  with_server(() => {
    (ann, bob) = (sign_up("ann"), sign_up("bob"))
    (top, below) = (offer(bob, "p", ["q"]), offer(bob, "q"))
    _ = (mute(ann, top), mute(ann, below), want(ann, "p"))
    derived = notices_of(ann)
    expect column_of(derived, "kind") == ["derivation"]
    expect derived.text_at("items.0.step.premises.0.lemma.id") == below

    _ = bob.delete("/statements/{below}")
    expect column_of(notices_of(ann, after: ids_in(derived)[0]), "kind") == ["derivation_ended"]
  })
}

test "a request that a muted lemma answered is heard to be open, however its match changes"
    with scenarios {
  with_server(() => {
    (emmy, ann) = (log_in("emmy"), sign_up("ann"))
    _ = declare(emmy, ["+", "*"])
    lemma = offer(emmy, "p(?a + ?b)", ["q(?a)", "r(?a * ?b)"])
    _ = want(ann, "p(1 + 2)", ["q(2)", "r(1 * 2)"])
    answer = notices_of(ann)
    expect column_of(answer, "request.status") == ["answered"]

    // She polls only after the second change, which has another substitution too.
    for swaps in [["+"], ["-"]] {
      _ = declare(emmy, swaps.map(it => it))
      wait(5s)
    }

    _ = mute(ann, lemma)
    power_loss()
    start([])
    news = notices_of(ann, after: ids_in(answer)[0])
    expect column_of(news, "request.status") == ["open"]
    expect news.json_at("items.0.remaining_assumptions") == `["q(1)"]`
  })
}

test "a match that was briefly shown with no assumption left is corrected in spite of a mute"
    with scenarios {
  with_server(() => {
    (emmy, ann) = (log_in("emmy"), sign_up("ann"))
    lemma = offer(emmy, "p(?a)", ["?a != 0"])
    for n in 1..=10 { _ = want(ann, "p({n})", ["0 != {n}"]) }
    wait(5s)

    // The slow disk keeps the requests from being searched in between.
    set_disk_fault(:slow(100ms))
    _ = declare(emmy, ["!="])
    too_good = ann.get("/notices")
    _ = (declare(emmy, []), mute(ann, lemma))
    expect too_good.json_at("items.9.remaining_assumptions") == "[]"
    expect ids_in(notices_of(ann, after: ids_in(too_good)[9])).size == 10
  })
}

test "a match that changes without ever answering its request stays muted" with scenarios {
  with_server(() => {
    (emmy, ann) = (log_in("emmy"), sign_up("ann"))
    _ = mute(ann, offer(emmy, "p(?a)", ["?a != 0", "q"]))
    _ = want(ann, "p(1)", ["0 != 1"])
    first = notices_of(emmy).text_at("items.0.id")
    _ = declare(emmy, ["!="])
    expect ids_in(notices_of(emmy, after: first)).size == 1 and ids_in(notices_of(ann)).is_empty()
  })
}
