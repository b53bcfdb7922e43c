// Which formulas the board takes, and how it reads the names in them.
import server/scenarios { kill, start }
import ./support/clients { draft, ids_in, matches_of, offer, sign_up, status_of, want, with_server }

test "the deepest formula survives a crash" with scenarios {
  with_server(() => {
    ann = sign_up("ann")
    deepest = "?a" + " + 1".repeat(63)
    id = want(ann, deepest, [deepest])
    kill()
    start([])
    expect ann.get("/statements/{id}").text_at("assumptions.0") == deepest
  })
}

test "a bad formula is refused, and the reply says where" with scenarios {
  with_server(() => {
    ann = sign_up("ann")
    refusal = ann.post("/statements", draft("wanted", "p", ["q", "(1 + 2"]))
    expect refusal.status() == 400 and refusal.text_at("field") == "assumptions[1]"
    expect refusal.contains("at character 7: expected a closing parenthesis")
    expect ann.post("/statements", draft("wanted", "p", List.filled(21, "q"))).status() == 400
    expect ids_in(ann.get("/statements")).is_empty()
  })
}

test "a variable with a dot or a superscript is refused, and so answers no false request"
    with scenarios {
  with_server(() => {
    bob = sign_up("bob")
    for (lemma, field, column) in [
      (draft("proved", "?s ∩ ?sᶜ = empty"), "formula", 8),
      (draft("proved", "0 <= ?l.length"), "formula", 8),
      (draft("proved", "?p.1 = ?p.1"), "formula", 3),
      (draft("proved", "p(?A)", ["det(?Aᵀ) = 1"]), "assumptions[0]", 7),
    ] {
      refusal = bob.post("/statements", lemma)
      expect refusal.status() == 400 and refusal.text_at("error") == "bad_formula"
      expect refusal.text_at("field") == field and refusal.contains("at character {column}:")
      expect refusal.contains("write a function instead")
    }

    allowed = "q(?xᵢ, ?x₁, ?x', Nat.zero, ℝˣ, 1.5)"
    expect bob.post("/statements", draft("proved", allowed)).text_at("formula") == allowed
  })
}

test "a letter that's typed in two ways is one variable, and so answers no false request"
    with scenarios {
  with_server(() => {
    (ann, eve) = (sign_up("ann"), sign_up("eve"))
    posted = eve.post("/statements", draft("proved", "?\u{b5} <= ?\u{3bc}"))
    expect posted.text_at("formula") == "?\u{3bc} <= ?\u{3bc}"
    _ = offer(eve, "?\u{2126} = ?\u{3a9}")
    for id in [want(ann, "1 <= 0"), want(ann, "1 = 0")] {
      expect status_of(ann, id) == "open" and ids_in(matches_of(ann, id)).is_empty()
    }

    request = want(ann, "2 <= 2")
    expect status_of(ann, request) == "answered"
    expect matches_of(ann, request).json_at("items.0.substitution") == "\{\"?\u{3bc}\":\"2\"}"
  })
}

test "a sign is its letter in assumptions too, but not in a constant, and look-alikes differ"
    with scenarios {
  with_server(() => {
    (ann, eve) = (sign_up("ann"), sign_up("eve"))
    _ = offer(eve, "k(?\u{212a})", ["j(?K)"])
    request = want(ann, "k(1)", ["j(2)"])
    expect status_of(ann, request) == "open"
    expect matches_of(ann, request).json_at("items.0.remaining_assumptions") == `["j(1)"]`

    _ = (offer(eve, "two(?\u{3c6}, ?\u{3d5})"), offer(eve, "m(\u{b5})"))
    expect status_of(ann, want(ann, "two(1, 2)")) == "answered"
    expect status_of(ann, want(ann, "m(\u{b5})")) == "answered"
    expect ids_in(matches_of(ann, want(ann, "m(\u{3bc})"))).is_empty()
  })
}
