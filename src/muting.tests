// What members see of mutes, on the real server.
import server/scenarios {
  Reply, TestClient, checkpoint, power_loss, set_disk_fault, start, stored_rows, wait,
}
import ./clients { ids_in, log_in, maintainer_settings, mute, offer, remove, sign_up, unmute }
import ./main

fn with_server(scenario: fn()) {
  scenarios.run(main.main, settings: maintainer_settings, scenario)
}

test "mutes are listed as the board is, in pages, and last through a power failure" with scenarios {
  with_server(() => {
    (ann, bob) = (sign_up("ann"), sign_up("bob"))
    (p, q, r) = (offer(bob, "p"), offer(ann, "q"), offer(bob, "r"))
    for id in [q, r, p, q] { expect mute(ann, id).status() == 204 }
    power_loss()
    start([])
    expect ann.get("/mutes").body == ann.get("/statements").body

    first = ann.get("/mutes?limit=2")
    expect ids_in(first) == [r, q]
    expect ids_in(ann.get("/mutes?from={first.text_at("next")}")) == [p]
    expect ann.get("/mutes?limit=201").status() == 400

    for _ in 0..2 { expect unmute(ann, q).status() == 204 }
    expect bob.delete("/statements/{r}").status() == 204
    expect ids_in(ann.get("/mutes")) == [p]
    expect mute(ann, r).status() == 404 and unmute(ann, r).status() == 404
  })
}

test "nobody else sees or changes my mutes, by my cursor or by the log" with scenarios {
  with_server(() => {
    (emmy, ann, bob) = (log_in("emmy"), sign_up("ann"), sign_up("bob"))
    (p, q) = (offer(bob, "p"), offer(bob, "q"))
    since = checkpoint()
    _ = (mute(ann, p), mute(ann, q))
    cursor = ann.get("/mutes?limit=1").text_at("next")
    for other in [emmy, bob] {
      expect ids_in(other.get("/mutes")).is_empty()
      expect ids_in(other.get("/mutes?from={cursor}")).is_empty()
      expect unmute(other, p).status() == 204
    }

    expect ids_in(ann.get("/mutes")) == [q, p]
    expect since.was_logged("/mutes/") and not since.was_logged(p)
  })
}

test "a removed member's mutes are all cleared, and so are others' mutes of their lemmas"
    with scenarios {
  set_time_limit(2m)
  with_server(() => {
    (emmy, ann, eve) = (log_in("emmy"), sign_up("ann"), sign_up("eve"))
    lemmas = List.filled_by(150, n => offer(ann, "p({n})"))
    for id in lemmas { _ = mute(eve, id) }
    _ = (mute(ann, lemmas[0]), mute(ann, offer(eve, "q")))

    set_disk_fault(:slow(100ms))
    expect remove(emmy, "eve").status() == 204
    expect ids_in(ann.get("/mutes")) == [lemmas[0]]
    power_loss()
    start([])
    expect ids_in(sign_up("eve").get("/mutes")).is_empty()
    wait(5s)
    expect ids_in(ann.get("/mutes")) == [lemmas[0]] and stored_rows("mutes").size == 1
    for table in ["removals", "cleanups"] { expect stored_rows(table).is_empty() }
  })
}
