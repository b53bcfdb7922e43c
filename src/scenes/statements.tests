// Posting, listing and withdrawing statements.
import tasks
import server/scenarios { anonymous }
import ./support/clients { ids_in, log_in, offer, sign_up, want, with_server }

test "a statement is saved once for each idempotency key, and colleagues can read it"
    with scenarios {
  with_server(() => {
    (ann, bo) = (sign_up("ann").with_header("idempotency-key", "k"), sign_up("bo"))
    id = want(ann, "(?n/?n)=1", ["?n≠0"])
    expect want(ann, "(?n/?n)=1", ["?n≠0"]) == id

    shown = bo.get("/statements/{id}")
    expect shown.text_at("author") == "ann" and shown.text_at("formula") == "?n / ?n = 1"
    expect shown.json_at("assumptions") == `["?n != 0"]`
    expect anonymous().get("/statements/{id}").status() == 401
  })
}

test "the board is listed newest first, by kind or by author, in pages" with scenarios {
  with_server(() => {
    (ann, bo) = (sign_up("ann"), sign_up("bo"))
    (p, q, r) = (want(ann, "p"), offer(ann, "q"), want(bo, "r"))
    expect ids_in(ann.get("/statements?kind=wanted")) == [r, p]
    expect ids_in(ann.get("/statements?mine=true")) == [q, p]
    expect ids_in(ann.get("/statements?mine=true&kind=proved")) == [q]

    first = ann.get("/statements?limit=2")
    expect ids_in(first) == [r, q]
    expect ids_in(ann.get("/statements?from={first.text_at("next")}")) == [p]
  })
}

test "only its author or a maintainer can withdraw a statement, and only once" with scenarios {
  with_server(() => {
    (ann, bo) = (sign_up("ann"), sign_up("bo"))
    path = "/statements/{want(ann, "p")}"
    expect bo.delete(path).status() == 403
    statuses = simulate(only: [], () => tasks.map_index(2, _ => ann.delete(path).status()))
    expect statuses.sorted() == [204, 404]
    expect bo.get(path).status() == 404
    expect log_in("emmy").delete("/statements/{offer(bo, "?anything")}").status() == 204
  })
}
