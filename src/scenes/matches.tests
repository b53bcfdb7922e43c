// Which lemmas match a request, and when that answers it.
import server/scenarios { wait }
import ./support/clients {
  declare, ids_in, log_in, matches_of, offer, sign_up, status_of, want, with_server,
}

test "a lemma is matched with a request, whichever is posted first" with scenarios {
  with_server(() => {
    (ann, bo) = (sign_up("ann"), sign_up("bo"))
    _ = declare(log_in("emmy"), ["*"])
    earlier = want(ann, "(?x + 1) * ?y / ?y = ?x + 1")
    lemma = offer(bo, "?a * ?b / ?a = ?b", ["?a != 0"])
    wait(5s)
    later = want(ann, "2 * 3 / 2 = 3", ["2 != 0"])
    unmatched = want(ann, "2 * 3 / 2 = 2")

    found = matches_of(ann, lemma)
    expect found.int_at("items.size") == 2 and found.text_at("items.0.kind") == "match"
    expect found.text_at("items.0.request.id") == earlier
    expect found.json_at("items.0.substitution") == `{"?a":"?y","?b":"?x + 1"}`
    expect found.json_at("items.0.remaining_assumptions") == `["?y != 0"]`
    expect matches_of(bo, later).json_at("items.0.remaining_assumptions") == "[]"
    expect ids_in(matches_of(bo, unmatched)).is_empty()
  })
}

test "a variable that's left open isn't confused with the request's own" with scenarios {
  with_server(() => {
    ann = sign_up("ann")
    _ = offer(ann, "?a < ?c", ["?a < ?b", "?b < ?c"])
    found = matches_of(ann, want(ann, "?b < 9"))
    expect found.json_at("items.0.substitution") == `{"?a":"?b","?c":"9","?b":"?_b"}`
    expect found.json_at("items.0.remaining_assumptions") == `["?b < ?_b","?_b < 9"]`
  })
}

test "a request stays open until it supplies every assumption of some lemma" with scenarios {
  with_server(() => {
    (ann, bo) = (sign_up("ann"), sign_up("bo"))
    _ = offer(bo, "?a / ?a = 1", ["?a != 0", "real(?a)"])
    partly = want(ann, "?x / ?x = 1", ["real(?x)", "?y != 0"])
    fully = want(ann, "?x / ?x = 1", ["real(?x)", "0 < ?x", "?x != 0"])
    expect status_of(ann, partly) == "open" and status_of(ann, fully) == "answered"
    expect ids_in(bo.get("/statements?status=open")) == [partly]
    expect ids_in(bo.get("/statements?status=answered")) == [fully]

    stronger = offer(bo, "?a / ?a = 1", ["real(?a)"])
    expect status_of(ann, partly) == "answered"

    expect bo.delete("/statements/{stronger}").status() == 204
    expect ann.get("/statements/{partly}").text_at("status") == "open"
    expect not ann.get("/notices").contains(stronger)
  })
}

test "symbols have no built-in meaning" with scenarios {
  with_server(() => {
    (ann, bob) = (sign_up("ann"), sign_up("bob"))
    for lemma in ["s(1)", "1 < 2", "u -> v"] { _ = offer(bob, lemma) }
    for id in [want(ann, "s(1.0)"), want(ann, "2 > 1"), want(ann, "v", ["u"])] {
      expect status_of(ann, id) == "open" and ids_in(matches_of(ann, id)).is_empty()
      expect ann.get("/statements/{id}").text_at("derivation") == "none"
    }
  })
}
