// Who gets a notice of a match, and how a member polls and pages through theirs.
import tasks
import server/scenarios { Reply, TestClient, wait }
import ./support/clients { column_of, draft, ids_in, notices_of, offer, sign_up, want, with_server }

test "both authors get one notice, and nobody else does" with scenarios {
  with_server(() => {
    (ann, bo, cy) = (sign_up("ann"), sign_up("bo"), sign_up("cy"))
    _ = (want(ann, "p(1)"), offer(bo, "p(?n)", ["q(?n)"]), want(cy, "q(1)"))
    first = notices_of(ann)
    expect ids_in(first).size == 1 and notices_of(bo).body == first.body
    expect first.text_at("items.0.kind") == "match"
    expect first.json_at("items.0.substitution") == `{"?n":"1"}`
    expect first.json_at("items.0.remaining_assumptions") == `["q(1)"]`
    expect ids_in(notices_of(cy)).is_empty()

    // Bo is both authors of this match.
    own = want(bo, "p(2)")
    news = notices_of(bo, after: first.text_at("items.0.id"))
    expect ids_in(news).size == 1 and news.text_at("items.0.request.id") == own
    expect ids_in(notices_of(ann, after: first.text_at("items.0.id"))).is_empty()

    second_page = bo.get("/notices?from={bo.get("/notices?limit=1").text_at("next")}")
    expect ids_in(second_page) == ids_in(news)
  })
}

test "a poll after something that isn't an id is refused, and not told that nothing is new"
    with scenarios {
  with_server(() => {
    ann = sign_up("ann")
    _ = (want(ann, "p(1)"), offer(ann, "p(?n)"))
    refusal = notices_of(ann, after: "undefined")
    expect refusal.status() == 400 and refusal.text_at("field") == "after"
  })
}

test "`after` takes an id or nothing, and no other text" with scenarios {
  with_server(() => {
    ann = sign_up("ann")
    _ = (want(ann, "p(1)"), want(ann, "p(2)"), offer(ann, "p(?n)"))
    [first, second] = ids_in(notices_of(ann)) else panic("not two")
    cursor = ann.get("/notices?limit=1").text_at("next")
    garbled: List<Text> = [first.upper_ascii(), first[1..], "{first} ", "\"{first}\""]
    for after in garbled + [cursor, "null", "1", "z".repeat(32), "é".repeat(16)] {
      expect ann.get("/notices?after={after.percent_encode()}").text_at("field") == "after"
    }

    expect ids_in(ann.get("/notices?after={first}")) == [second]
    expect ids_in(ann.get("/notices?after=")) == [first, second]
  })
}

test "a page that's cut short by large matches skips neither them nor the endings after them"
    with scenarios {
  with_server(() => {
    (ann, bob) = (sign_up("ann"), sign_up("bob"))
    _ = want(ann, "g({List.filled(250, "n".repeat(64)).join(", ")}) = 0")
    for _ in 0..2 {
      _ = offer(bob, "?p = 0", ["h({List.filled(250, "?p").join(", ")})"])
    }

    (request, lemma) = (want(ann, "q"), offer(bob, "q"))
    wait(5s)
    _ = bob.delete("/statements/{lemma}")

    first = notices_of(ann)
    expect column_of(first, "kind") == ["match"]
    rest = ann.get("/notices?from={first.text_at("next")}")
    expect column_of(rest, "kind") == ["match", "match_ended"] and rest.json_at("next") == "null"
    expect rest.text_at("items.1.request.id") == request
    expect ids_in(ann.get("/notices?from=null")) == ids_in(first)
    expect ids_in(ann.get("/notices?from={first.text_at("next")}&after={ids_in(rest)[0]}"))
      == [ids_in(rest)[1]]
  })
}

// The even-numbered posts are requests, and the odd ones are lemmas that match them all.
fn post_number(member: TestClient, n: Int) -> Reply {
  body = if n % 2 == 0 { draft("wanted", "p({n})") } else { draft("proved", "p(?x{n})") }
  member.with_header("idempotency-key", "key-{n}").post("/statements", body)
}

test "whatever fails while members post at once, each match is announced once" with scenarios {
  set_time_limit(2m)
  with_server(() => {
    authors = [sign_up("ann"), sign_up("bo")]
    replies = simulate(() => {
      sent = tasks.map_index(4, n => post_number(authors[n % 2], n))
      wait(1s)
      sent
    })

    for reply in replies {
      if reply.end is :status(201) {
        expect authors[0].get("/statements/{reply.text_at("id")}").status() == 200
      }
    }

    // A client that got no reply can't tell if its statement was saved, so it tries again.
    for n in 0..4 { expect post_number(authors[n % 2], n).status() == 201 }
    wait(2m)  // A background step that failed is retried within a minute.
    for author in authors { expect ids_in(notices_of(author)).size == 4 }
  })
}
