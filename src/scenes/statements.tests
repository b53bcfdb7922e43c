// Posting, listing and withdrawing statements.
import json
import tasks
import server/scenarios { anonymous }
import ./support/clients { draft, ids_in, log_in, offer, sign_up, want, with_server }

test "a statement is saved once for each idempotency key, and colleagues can read it"
    with scenarios {
  with_server(() => {
    (ann, bo) = (sign_up("ann").with_header("idempotency-key", "k"), sign_up("bo"))
    id = want(ann, "(?n/?n)=1", ["?n≠0"])
    expect want(ann, "(?n/?n)=1", ["?n≠0"]) == id

    shown = bo.get("/statements/{id}")
    expect shown.text_at("author") == "ann" and shown.text_at("formula") == "?n / ?n = 1"
    expect shown.json_at("assumptions") == `["?n != 0"]`
    expect anonymous().get("/statements/{id}").status() == 401
  })
}

test "the board is listed newest first, by kind or by author, in pages" with scenarios {
  with_server(() => {
    (ann, bo) = (sign_up("ann"), sign_up("bo"))
    (p, q, r) = (want(ann, "p"), offer(ann, "q"), want(bo, "r"))
    expect ids_in(ann.get("/statements?kind=wanted")) == [r, p]
    expect ids_in(ann.get("/statements?mine=true")) == [q, p]
    expect ids_in(ann.get("/statements?mine=true&kind=proved")) == [q]

    first = ann.get("/statements?limit=2")
    expect ids_in(first) == [r, q]
    expect ids_in(ann.get("/statements?from={first.text_at("next")}")) == [p]
  })
}

test "only its author or a maintainer can withdraw a statement, and only once" with scenarios {
  with_server(() => {
    (ann, bo) = (sign_up("ann"), sign_up("bo"))
    path = "/statements/{want(ann, "p")}"
    expect bo.delete(path).status() == 403
    statuses = simulate(only: [], () => tasks.map_index(2, _ => ann.delete(path).status()))
    expect statuses.sorted() == [204, 404]
    expect bo.get(path).status() == 404
    expect log_in("emmy").delete("/statements/{offer(bo, "?anything")}").status() == 204
  })
}

fn draft_with_texts(title_length: Size, note_length: Size) -> Text {
  json.object()
    .put("kind", "wanted")
    .put("title", "é".repeat(title_length))
    .put("note", "é".repeat(note_length))
    .put("formula", "a")
    .finish()
}

test "a title has 1 to 200 characters and a note up to 2,000, and neither can be edited"
    with scenarios {
  with_server(() => {
    (ann, bob) = (sign_up("ann"), sign_up("bob"))
    for (title_length, note_length, field) in [
      (0, 0, "title"),
      (201, 0, "title"),
      (1, 2_001, "note"),
    ] {
      refusal = ann.post("/statements", draft_with_texts(title_length, note_length))
      expect refusal.status() == 400 and refusal.text_at("field") == field
    }

    posted = ann.post("/statements", draft_with_texts(200, 2_000))
    expect posted.status() == 201
    listed = bob.get("/statements")
    expect ids_in(listed) == [posted.text_at("id")]
    expect listed.text_at("items.0.title") == "é".repeat(200)
    expect listed.text_at("items.0.note") == "é".repeat(2_000)
    expect ann.put("/statements/{posted.text_at("id")}", draft("wanted", "b")).status() == 405
  })
}

test "a bad filter is refused, and one that nothing can pass gives an empty list" with scenarios {
  with_server(() => {
    ann = sign_up("ann")
    _ = (want(ann, "p"), offer(ann, "q"))
    for query in ["limit=0", "limit=201", "kind=lemma", "status=closed"] {
      expect ann.get("/statements?{query}").status() == 400
    }

    page = ann.get("/statements?kind=proved&status=open")
    expect page.status() == 200 and ids_in(page).is_empty() and page.json_at("next") == "null"
  })
}
