// Pairs on which the first search gives up. The second answers some, and the rest are undecided.
import server/scenarios { wait }
import ./support/clients {
  declare, hard_formula, ids_in, log_in, matches_of, notices_of, offer, sign_up, status_of, want,
  with_server,
}

test "a pair that's too hard is listed as undecided, and holds up no other" with scenarios {
  with_server(() => {
    (emmy, ann) = (log_in("emmy"), sign_up("ann"))
    _ = declare(emmy, ["+"])
    hard = offer(emmy, hard_formula(i => "?a{i} + ?b{i}", "?x + ?y, ?y + ?z, ?z + ?x"))
    easy = offer(emmy, hard_formula(i => "?a{i} + ?b{i}", "?x, ?y, ?z"), ["q"])
    request = want(ann, hard_formula(_ => "0 + 1", "0 + 1, 0 + 1, 0 + 1"))

    notices = notices_of(ann)
    expect ids_in(notices).size == 1 and notices.text_at("items.0.lemma.id") == easy
    expect notices.int_at("items.0.request.undecided_count") == 1
    expect status_of(ann, request) == "open"
    expect ids_in(ann.get("/statements/{request}/undecided")) == [hard]
    expect ids_in(ann.get("/statements/{hard}/undecided")) == [request]

    _ = declare(emmy, [])
    wait(5s)
    expect ids_in(ann.get("/statements/{request}/undecided")).is_empty()
  })
}

fn links(name: Str, order: [Int]) -> List<Text> { order.map(i => "?{name}{i} < ?{name}{i + 1}") }

test "a lemma answers the very same statement, with its assumptions in another order"
    with scenarios {
  with_server(() => {
    (ann, eve) = (sign_up("ann"), sign_up("eve"))
    _ = offer(eve, "?x0 < ?x11", links("x", [2, 5, 7, 9, 0, 8, 10, 6, 1, 4, 3]))
    request = want(ann, "?x0 < ?x11", links("x", [5, 6, 3, 8, 7, 10, 4, 9, 2, 0, 1]))
    expect status_of(ann, request) == "answered"
    found = matches_of(ann, request)
    expect found.int_at("items.size") == 1 and found.int_at("items.0.request.undecided_count") == 0
    expect found.json_at("items.0.remaining_assumptions") == "[]"
    for i in 0..=11 {
      expect found.text_at("items.0.substitution.?x{i}") == "?x{i}"
    }
  })
}

test "a chain of twenty links is answered, and stays open if one is missing" with scenarios {
  with_server(() => {
    (ann, eve) = (sign_up("ann"), sign_up("eve"))
    _ = offer(eve, "far(?x0, ?x20)", links("x", List.filled_by(20, k => 7 * k % 20)))
    given = links("y", List.filled_by(20, k => 3 * k % 20))
    request = want(ann, "far(?y0, ?y20)", given)
    expect status_of(ann, request) == "answered"
    expect ann.get("/statements/{request}").int_at("undecided_count") == 0
    expect status_of(ann, want(ann, "far(?y0, ?y20)", copy given[1..])) == "open"
  })
}
