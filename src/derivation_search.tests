import random
import ./derivation_model { Library }
import ./fixtures { board_with, sequent, text_of }
import ./model

// Returns the number of steps that are found, and expects them to pass the check.
fn steps_to(request: Str, lemmas: List<Text>, symbols: List<Text> = []) -> Int? {
  (state, swaps) = (board_with(lemmas), Set.of(symbols))
  outcome = shortest(state, swaps, sequent(request))
  expect not outcome.gave_up
  top = try outcome.top
  expect derivation.is_derivation(state, swaps, sequent(request), top)
  top.count()
}

test "the fewest steps are chosen, and not the fewest levels" {
  wide_and_deep: List<Text> = ["p if a; a; a; a", "a", "p if b", "b if c", "c if a"]
  expect steps_to("p", wide_and_deep) == 4
  expect steps_to("p", wide_and_deep + ["p if a; a"]) == 3
}

test "a goal near the bottom takes a longer way if the shortest has too many levels" {
  lemmas: List<Text> = ["p if q; r", "r if q", "q if b", "b if a", "a", "q if a; a; a"]
  expect steps_to("p", lemmas) == 1 + 3 + (1 + 4)
}

test "lemmas that lead in a circle prove nothing" {
  expect steps_to("p", ["p if q", "q if p", "?a if ?a"]) is none
  expect steps_to("p if p", ["p if q", "q if p"]) == 2
}

test "any substitution may be used, but a request's variables are never filled in" {
  lemmas: List<Text> = ["pos(?a + ?b) if big(?a)", "big(9)"]
  expect steps_to("pos(1 + 9)", lemmas) is none and steps_to("pos(1 + 9)", lemmas, ["+"]) == 2
  expect steps_to("pos(?x + 1)", lemmas, ["+"]) is none
}

test "a value comes from whichever assumption the request supplies, and is never guessed" {
  lemmas: List<Text> = ["1 < 2", "2 < 3", "?a < ?c if ?a < ?b; ?b < ?c"]
  expect steps_to("?x < 2 if ?x < 0; ?x < 1", lemmas) == 2
  expect steps_to("1 < ?x if 3 < ?x", lemmas) is none
  expect steps_to("1 < ?x if 2 < ?x", lemmas) == 2
  expect steps_to("1 < 3", lemmas) is none
}

test "a derivation has at most 4 levels and 20 steps" {
  counting: List<Text> = ["nat(0)", "nat(s(?n)) if nat(?n)"]
  expect steps_to("nat(s(s(s(0))))", counting) == 4
  expect steps_to("nat(s(s(s(s(0)))))", counting) is none

  shared: List<Text> = ["a", "b if a; a; a; a; a", "p if b; b; b; a", "q if b; b; b; a; a"]
  expect steps_to("p", shared) == 20 and steps_to("q", shared) is none
}

test "no goal is larger or deeper than a posted formula may be" {
  lemmas: List<Text> = ["p(?a) if q(s(?a))", "q(?a)"]
  expect steps_to("p(f({List.filled(253, "0").join(", ")}))", lemmas) == 2
  expect steps_to("p(f({List.filled(254, "0").join(", ")}))", lemmas) is none
  expect steps_to("p(0{" + 1".repeat(61)})", lemmas) == 2
  expect steps_to("p(0{" + 1".repeat(62)})", lemmas) is none
}

test "a search that runs out of work says so, and keeps what it has found" {
  growing = List.filled_by(30, n => "p(?a) if p(f{n}(?a))")
  state = board_with(growing + ["p(0) if q; q; q; q; q", "q"])
  for (request, count) in [("p(0)", some(6)), ("p(1)", none)] {
    outcome = shortest(state, Set(), sequent(request), work_limit: 100_000)
    expect outcome.gave_up and outcome.work < 110_000
    expect outcome.top?.count() == count
  }
}

test "the search finds just as few steps as the model" (seed: u64) {
  var rng = random.new(seed)
  swaps = model.any_swaps(edit rng)
  Library { lemmas, request } = derivation_model.any_library(edit rng)
  expect steps_to(text_of(request), lemmas.map(it => text_of(it)), swaps)
    == derivation_model.fewest_steps(swaps, lemmas, request)
}

test "a lemma under a shape that the search didn't look at changes nothing" (seed: u64) {
  var rng = random.new(seed)
  swaps = Set.of(model.any_swaps(edit rng))
  Library { lemmas, request } = derivation_model.any_library(edit rng)
  whole = board_with(lemmas.map(it => text_of(it)))
  for (id, lemma) in whole.statements.all().to_list() {
    var without = copy whole
    without.statements.remove(id)
    outcome = shortest(without, swaps, sequent(text_of(request)))
    if not outcome.shapes.has(lemma.shapes()[0]) {
      expect shortest(whole, swaps, sequent(text_of(request))) == outcome
    }
  }
}

const everyday: List<Text> = [
  "?a / ?a = 1 if ?a != 0",
  "?a != 0 if 0 < ?a",
  "?a != ?b if ?a < ?b",
  "?a != ?b if ?b != ?a",
  "?a * ?b != 0 if ?a != 0; ?b != 0",
  "?a = ?b if ?b = ?a",
  "?a = ?c if ?a = ?b; ?b = ?c",
  "?a = ?b if ?a <= ?b; ?b <= ?a",
  "?a = ?b if ?a - ?b = 0",
  "?a = ?b if exp(?a) = exp(?b)",
  "?a + ?b = ?c + ?d if ?a = ?c; ?b = ?d",
  "?a <= ?b if ?a < ?b",
  "?a <= ?b if ?a = ?b",
  "?a <= ?b if 0 <= ?b - ?a",
  "?a <= ?c if ?a <= ?b; ?b <= ?c",
  "?a < ?c if ?a < ?b; ?b < ?c",
  "?a < ?b if ?a <= ?b; ?a != ?b",
  "?a < ?b if -?b < -?a",
  "0 < ?a + ?b if 0 < ?a; 0 <= ?b",
  "0 < ?a * ?b if 0 < ?a; 0 < ?b",
  "0 < exp(?a)",
  "0 < pi",
  "?p if ?q; ?q -> ?p",
  "?p if !!?p",
  "?p if ?p && ?q",
  "?p if false",
]

test "the search doesn't give up on an everyday library, even with twenty assumptions" {
  request = each(
    "pi * exp(?x) / (exp(?x) * pi) = 1",
    "?a + ?b * ?c = ?d + ?e if ?a < ?b; ?b < ?c; ?c <= ?d; ?d = ?e; ?a = ?f; 0 < ?a; p -> q",
    "(?x + 1) * (?y + 2) < ?x * ?y + 3 if 0 < ?x; ?x < ?y; ?y <= 9; ?y = ?z",
    "?x0 < ?y if {List.filled_by(20, n => "?x{n} < ?x{n + 1}").join(";")}",
  )
  count = steps_to(request, everyday, ["+", "*", "=", "!=", "&&"])
  expect (count is not none) == request.starts_with("pi")
}

test "a lemma is tried as it was written before any swap is made" {
  state = board_with(["p(?c, ?d) if q(?d)", "q(?a + ?b) if r(?a)", "r(?a)"])
  request = sequent("p(?x, ?y + ?x)")
  top = shortest(state, Set.of<Text>(["+"]), request).top else panic("there's none")
  expect derivation.is_derivation(state, Set(), request, top)
}
