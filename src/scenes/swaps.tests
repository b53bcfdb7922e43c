// Declaring swaps, and what that does to the matches that are already on the board.
import server/scenarios { Reply, TestClient, set_disk_fault, stored_rows, wait }
import ./support/clients {
  declare, ids_in, log_in, notices_of, offer, sign_up, status_of, want, with_server,
}

test "only a maintainer declares swaps, and each list replaces the last" with scenarios {
  with_server(() => {
    (emmy, ann) = (log_in("emmy"), sign_up("ann"))
    expect declare(ann, ["+"]).status() == 403
    expect declare(emmy, ["gcd", "∧", "&&", "-"]).json_at("operators") == `["&&","-","gcd"]`
    expect declare(emmy, ["gcd", "+"]).status() == 200
    for bad in ["", "?f", "!", "1", "f(x)", "a".repeat(65)] {
      expect declare(emmy, ["*", bad]).text_at("field") == "operators[1]"
    }

    expect ann.get("/swaps").json_at("operators") == `["+","gcd"]`
  })
}

test "a swap that's declared later finds new matches, and one that's taken back ends them"
    with scenarios {
  with_server(() => {
    (emmy, ann) = (log_in("emmy"), sign_up("ann"))
    _ = offer(emmy, "?a + 0 = ?a")
    requests = List.filled_by(120, n => want(ann, "0 + {n + 1} = {n + 1}"))
    expect ids_in(notices_of(ann)).is_empty()

    _ = declare(emmy, ["+"])
    announced = ids_in(notices_of(ann))
    expect announced.size == 120 and status_of(ann, requests[119]) == "answered"

    // This has every request searched again, and changes no match.
    _ = declare(emmy, ["+", "="])
    expect ids_in(notices_of(ann)) == announced

    _ = declare(emmy, [])
    expect ids_in(ann.get("/notices")).is_empty()
    expect ids_in(ann.get("/statements?status=answered")).is_empty()
    wait(5s)
    expect stored_rows("pairs").is_empty()
  })
}

test "authors hear again when a swap meets an assumption, or no longer does" with scenarios {
  with_server(() => {
    (emmy, ann) = (log_in("emmy"), sign_up("ann"))
    _ = offer(emmy, "p(?a)", ["?a != 0"])
    request = want(ann, "p(1)", ["0 != 1"])
    first = notices_of(ann).text_at("items.0.id")

    _ = declare(emmy, ["!="])
    second = notices_of(ann, after: first)
    expect second.json_at("items.0.remaining_assumptions") == "[]"
    expect status_of(ann, request) == "answered" and ids_in(notices_of(ann)).size == 1

    _ = declare(emmy, [])
    third = notices_of(ann, after: second.text_at("items.0.id"))
    expect third.json_at("items.0.remaining_assumptions") == `["1 != 0"]`
    expect third.text_at("items.0.request.status") == "open"
  })
}

test "authors hear again when a swap changes which assumption remains" with scenarios {
  with_server(() => {
    (emmy, ann) = (log_in("emmy"), sign_up("ann"))
    _ = declare(emmy, ["+"])
    _ = offer(emmy, "p(?a)", ["0 < ?a + 1", "?a * 2 != 0"])
    _ = want(ann, "p(x)", ["0 < 1 + x", "2 * x != 0"])
    first = notices_of(ann)
    expect first.json_at("items.0.remaining_assumptions") == `["x * 2 != 0"]`

    _ = declare(emmy, ["*"])
    news = notices_of(ann, after: first.text_at("items.0.id"))
    expect ids_in(news).size == 1 and ids_in(notices_of(emmy)) == ids_in(news)
    expect news.json_at("items.0.remaining_assumptions") == `["0 < x + 1"]`
  })
}

// Reads a member's notices while a list of swaps is in force, and restores the list before it. The
// slow disk keeps the requests from being searched in between.
fn notices_during(member: TestClient, interim: List<Text>, restored: List<Text>) -> Reply {
  emmy = log_in("emmy")
  wait(5s)
  set_disk_fault(:slow(100ms))
  expect declare(emmy, interim).status() == 200
  notices = member.get("/notices")
  expect declare(emmy, restored).status() == 200
  set_disk_fault(:ok)
  notices
}

test "a member who polls while a swap is briefly withdrawn still hears of its matches"
    with scenarios {
  with_server(() => {
    ann = sign_up("ann")
    _ = declare(log_in("emmy"), ["+"])
    _ = (offer(ann, "?a + 0 = ?a"), offer(ann, "p(?a + ?b)"))
    for n in 1..=10 { _ = want(ann, "0 + {n} = {n}") }
    wait(5s)
    _ = want(ann, "p(1 + 2)")

    [unaffected] = ids_in(notices_during(ann, interim: [], restored: ["+"])) else panic("not one")
    expect ids_in(notices_of(ann, after: unaffected)).size == 10
    expect ids_in(notices_of(ann))[0] == unaffected

    // A change on a quiet board forgets every list but the one that it replaces.
    expect stored_rows("interim_swaps").size == 2
    _ = declare(log_in("emmy"), ["+", "*"])
    expect stored_rows("interim_swaps").size == 1
  })
}

test "a member who polls while a swap is briefly declared hears that assumptions remain after all"
    with scenarios {
  with_server(() => {
    ann = sign_up("ann")
    _ = offer(ann, "p(?a)", ["?a != 0"])
    for n in 1..=10 { _ = want(ann, "p({n})", ["0 != {n}"]) }

    too_good = notices_during(ann, interim: ["!="], restored: [])
    expect too_good.json_at("items.9.remaining_assumptions") == "[]"
    corrected = notices_of(ann, after: too_good.text_at("items.9.id"))
    expect ids_in(corrected).size == 10
    expect corrected.int_at("items.9.remaining_assumptions.size") == 1
  })
}

test "a list of more than 1,000 operators is refused, and changes nothing" with scenarios {
  with_server(() => {
    emmy = log_in("emmy")
    expect declare(emmy, ["-"]).status() == 200
    refusal = declare(emmy, List.filled_by(1_001, n => "f{n}"))
    expect refusal.status() == 400 and refusal.text_at("field") == "operators"
    expect emmy.get("/swaps").json_at("operators") == `["-"]`
    expect declare(emmy, []).json_at("operators") == "[]"
  })
}
