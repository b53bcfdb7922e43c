// What members see of derivations, on the real server.
import server/scenarios { TestClient, becomes_true, set_disk_fault, wait }
import ./clients { ids_in, maintainer_settings, offer, sign_up, want }
import ./main

fn with_server(scenario: fn()) {
  scenarios.run(main.main, settings: maintainer_settings, scenario)
}

// Lets the background work finish first.
fn verdict_of(member: TestClient, id: Str) -> Text {
  wait(5s)
  shown = member.get("/statements/{id}")
  expect shown.json_at("is_searching") == "false" and shown.text_at("status") == "open"
  shown.text_at("derivation")
}

test "a derivation is found whichever statement is posted last" with scenarios {
  last = each(0..4)
  with_server(() => {
    ann = sign_up("ann")
    var request: Text = ""
    for turn in 1..=4 {
      wait(1s)
      match (last + turn) % 4 {
        0 => request = want(ann, "pi / pi = 1")
        1 => _ = offer(ann, "?a / ?a = 1", ["?a != 0"])
        2 => _ = offer(ann, "?a != 0", ["0 < ?a"])
        else => _ = offer(ann, "0 < pi")
      }
    }

    expect verdict_of(ann, request) == "found"
  })
}

test "a new request is searching until it has its derivation" with scenarios {
  with_server(() => {
    ann = sign_up("ann")
    _ = (offer(ann, "p", ["q"]), offer(ann, "q"))
    set_disk_fault(:slow(100ms))
    path = "/statements/{want(ann, "p")}"
    expect becomes_true(5s, () => {
      shown = ann.get(path)
      is_found = shown.text_at("derivation") == "found"
      expect shown.json_at("is_searching") == "{not is_found}"
      is_found
    })
  })
}

test "a request that reopens is searched again" with scenarios {
  with_server(() => {
    ann = sign_up("ann")
    _ = (offer(ann, "p", ["q"]), offer(ann, "q"))
    (answer, request) = (offer(ann, "p"), want(ann, "p"))
    wait(5s)
    _ = ann.delete("/statements/{answer}")
    expect verdict_of(ann, request) == "found"
  })
}

test "the board is listed by derivation, together with the other filters" with scenarios {
  with_server(() => {
    (ann, bob) = (sign_up("ann"), sign_up("bob"))
    _ = (offer(bob, "p(?a)", ["q(?a)"]), offer(bob, "q(1)"))
    (found, answered) = (want(ann, "p(1)"), want(ann, "q(1)"))
    (anns, bobs) = (want(ann, "p(2)"), want(bob, "p(3)"))
    wait(5s)
    expect ids_in(ann.get("/statements?derivation=found")) == [found]
    expect ids_in(ann.get("/statements?derivation=none&status=open")) == [bobs, anns]
    expect ids_in(ann.get("/statements?derivation=none&mine=true")) == [anns]
    for filter in ["undecided", "none&kind=proved", "none&status=answered"] {
      expect ids_in(ann.get("/statements?derivation={filter}")).is_empty()
    }

    first = ann.get("/statements?derivation=none&limit=1")
    expect ids_in(ann.get("/statements?derivation=none&from={first.text_at("next")}")) == [anns]
    expect ann.get("/statements?derivation=underived").status() == 400
    expect not ann.get("/statements/{answered}").contains("derivation")
    expect not ann.get("/statements?kind=proved").contains("derivation")
  })
}

test "one lemma gives a derivation to more requests than one change takes" with scenarios {
  set_time_limit(2m)
  with_server(() => {
    ann = sign_up("ann")
    _ = offer(ann, "p(?n)", ["q(?n)"])
    for n in 0..520 { _ = want(ann, "p({n})") }
    wait(5s)
    _ = offer(ann, "q(?n)")
    wait(5s)
    expect ids_in(ann.get("/statements?derivation=none")).is_empty()
  })
}
