// How a member hears that a match has ended.
import server/scenarios { kill, power_loss, set_disk_fault, start }
import ./support/clients {
  Inbox, column_of, declare, ending_in, ids_in, log_in, matches_of, notices_of, offer, remove,
  sign_up, status_of, want, with_server,
}

test "a member who polls hears each time that a lemma is withdrawn, even after a crash"
    with scenarios {
  with_server(() => {
    (ann, bob) = (sign_up("ann"), sign_up("bob"))
    (first, second) = (offer(bob, "?a + 0 = ?a"), offer(bob, "7 + ?z = 7", ["zero(?z)"]))
    request = want(ann, "7 + 0 = 7")
    expect column_of(notices_of(ann), "kind") == ["match", "match"]
    expect status_of(ann, request) == "answered"
    last_match = ids_in(notices_of(ann))[1]

    expect bob.delete("/statements/{first}").status() == 204
    kill()
    start([])
    ending = ending_in(notices_of(ann, after: last_match), request)
    expect ids_in(notices_of(bob, after: last_match)).is_empty()
    expect column_of(matches_of(ann, request), "lemma.id") == [second]

    expect bob.delete("/statements/{second}").status() == 204
    later = ending_in(notices_of(ann, after: ending), request)
    shown = ann.get("/statements/{request}").body
    expect notices_of(ann).json_at("items")
      == "[\{\"kind\":\"match_ended\",\"id\":\"{later}\",\"request\":{shown}}]"

    expect ann.delete("/statements/{request}").status() == 204
    expect ids_in(ann.get("/notices")).is_empty() and ids_in(notices_of(ann)).is_empty()
  })
}

test "the first endings come with the withdrawal, and the rest follow through a crash"
    with scenarios {
  is_removed = each(false, true)
  with_server(() => {
    (emmy, ann) = (log_in("emmy"), sign_up("ann"))
    requests = List.filled_by(200, n => want(ann, "p({n})"))
    lemma = offer(sign_up("eve"), "p(?n)")
    last_match = ids_in(notices_of(ann))[199]

    set_disk_fault(:slow(100ms))
    reply = if is_removed { remove(emmy, "eve") } else { emmy.delete("/statements/{lemma}") }
    expect reply.status() == 204
    expect ids_in(ann.get("/notices?limit=200&after={last_match}")).size == 100
    power_loss()
    start([])
    expect column_of(notices_of(ann, after: last_match), "request.id") == requests
  })
}

test "a member who polls hears that a swap has ended a match, and that it's back" with scenarios {
  with_server(() => {
    (emmy, ann, bob) = (log_in("emmy"), sign_up("ann"), sign_up("bob"))
    _ = declare(emmy, ["*"])
    _ = offer(bob, "?a * 1 = ?a")
    request = want(ann, "1 * 2 = 2")
    expect status_of(ann, request) == "answered"
    first = notices_of(ann).text_at("items.0.id")

    _ = declare(emmy, [])
    ending = ending_in(notices_of(ann, after: first), request)

    _ = declare(emmy, ["*"])
    news = notices_of(ann, after: ending)
    expect column_of(news, "kind") == ["match"]
    expect news.json_at("items.0.substitution") == `{"?a":"2"}`
    expect ids_in(notices_of(ann)) == [ending] + ids_in(news)
    expect notices_of(ann).text_at("items.0.request.status") == "answered"
  })
}

test "a request that two copies of a lemma answer is open again only when both have gone"
    with scenarios {
  with_server(() => {
    emmy = log_in("emmy")
    var inboxes = [Inbox { member: sign_up("ann") }, Inbox { member: sign_up("bob") }]
    requests = inboxes.map(inbox => want(inbox.member, "r(1)"))
    for edit inbox in inboxes { _ = inbox.expect_kinds([]) }

    lemmas = List.filled_by(2, _ => offer(emmy, "r(?n)"))
    for edit inbox in inboxes {
      expect column_of(inbox.expect_kinds(["match", "match"]), "lemma.id").sorted() == lemmas
    }

    expect ids_in(notices_of(emmy)).size == 4
    expect emmy.delete("/statements/{lemmas[0]}").status() == 204
    for edit inbox in inboxes {
      expect inbox.expect_kinds(["match_ended"]).text_at("items.0.request.status") == "answered"
    }

    expect ids_in(notices_of(emmy)).size == 2
    expect emmy.delete("/statements/{lemmas[1]}").status() == 204
    for index, edit inbox in inboxes { _ = ending_in(inbox.poll(), requests[index]) }
  })
}
