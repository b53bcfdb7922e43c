// What goes when a maintainer removes a member.
import tasks
import server/scenarios { as_user, power_loss, set_disk_fault, start, stored_rows, wait }
import ./support/clients {
  declare, draft, ending_in, hard_formula, ids_in, invite, join, log_in, notices_of, offer, remove,
  sign_up, try_logging_in, want, with_server,
}

test "a removed member's account and statements go at once, and the name may be invited again"
    with scenarios {
  with_server(() => {
    (emmy, ann) = (log_in("emmy"), sign_up("ann"))
    code = invite(emmy, "eve").text_at("code")
    eve = as_user("eve").with_login(join("eve", code))
    request = want(ann, "r(5)")
    posted = [offer(eve, "r(?a)"), offer(eve, "r(5)"), want(eve, "r(6)")]
    [_, last_match] = ids_in(notices_of(ann)) else panic("not two")

    expect remove(emmy, "eve").status() == 204
    for id in posted { expect ann.get("/statements/{id}").status() == 404 }
    expect eve.get("/notices").status() == 401 and try_logging_in("eve").status() == 401
    expect join("eve", code).status() == 403
    _ = ending_in(notices_of(ann, after: last_match), request)

    expect remove(emmy, "eve").status() == 404 and remove(emmy, "emmy").status() == 403
    expect remove(ann, "emmy").status() == 403
    new_eve = sign_up("eve")
    expect ids_in(new_eve.get("/statements?mine=true")).is_empty()
    expect ids_in(notices_of(new_eve)).is_empty() and eve.get("/notices").status() == 401
  })
}

test "a removed member's statements are gone before their rows are, and a crash brings none back"
    with scenarios {
  set_time_limit(2m)
  with_server(() => {
    (emmy, ann, eve) = (log_in("emmy"), sign_up("ann"), sign_up("eve"))
    _ = declare(emmy, ["+"])
    for n in 0..150 { _ = want(eve, "filler({n})") }
    gone = [
      offer(eve, "p(?n)"),
      want(eve, "q(1)"),
      offer(eve, hard_formula(i => "?a{i} + ?b{i}", "?x + ?y, ?y + ?z, ?z + ?x")),
    ]
    (request, lemma) = (want(ann, "p(1)"), offer(ann, "q(?n)"))
    hard = want(ann, hard_formula(_ => "0 + 1", "0 + 1, 0 + 1, 0 + 1"))
    expect ids_in(notices_of(ann)).size == 2
    expect ids_in(ann.get("/statements/{hard}/undecided")) == [gone[2]]

    set_disk_fault(:slow(100ms))
    expect remove(emmy, "eve").status() == 204
    power_loss()
    start([])
    later = want(ann, "p(2)")
    expect ids_in(ann.get("/statements")) == [later, hard, lemma, request]
    expect ids_in(ann.get("/statements?status=answered")).is_empty()
    expect ids_in(ann.get("/statements/{hard}/undecided")).is_empty()
    expect ids_in(ann.get("/statements/{lemma}/matches")).is_empty()
    expect ids_in(ann.get("/notices")).is_empty()
    for id in gone {
      for list in ["", "/matches", "/undecided"] {
        expect ann.get("/statements/{id}{list}").status() == 404
      }
    }

    expect emmy.delete("/statements/{gone[0]}").status() == 404

    // Neither a request that came too late to be matched nor an undecided one has lost a match.
    set_disk_fault(:ok)
    _ = ending_in(notices_of(ann), request)
    expect stored_rows("statements").size == 4
    for table in ["pairs", "removals", "cleanups"] { expect stored_rows(table).is_empty() }
  })
}

test "no code from before a removal lets the member back in, under any spelling" with scenarios {
  names: List<Text> = each(
    ["zoé", "ZOÉ"],
    ["zoe\u{301}", "zoé"],
    ["al@example.org", "AL@example.org"],
    ["50% a?#", "50% A?#"],
  )
  with_server(() => {
    emmy = log_in("emmy")
    codes = names.map(name => invite(emmy, name).text_at("code"))
    expect join(names[1], codes[1]).text_at("name") == names[1]
    expect remove(emmy, names[0]).status() == 204
    for name in names {
      for code in codes { expect join(name, code).status() == 403 }
    }
  })
}

test "whatever fails, a member who posts while being removed is left with all or nothing"
    with scenarios {
  set_time_limit(2m)
  with_server(() => {
    (emmy, eve) = (log_in("emmy"), sign_up("eve"))
    earlier = offer(eve, "p")
    replies = simulate(() => tasks.map_index(3, n => {
      if n == 1 { remove(emmy, "eve") } else { eve.post("/statements", draft("proved", "p")) }
    }))

    wait(2m)
    is_member = eve.get("/notices").status() == 200
    expect not (is_member and replies[1].end is :status(204))
    expect (emmy.get("/statements/{earlier}").status() == 200) == is_member
    expect is_member or emmy.get("/statements").json_at("items") == "[]"
  })
}
