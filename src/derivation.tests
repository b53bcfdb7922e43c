import ./fixtures { board_with, sequent }
import ./statement { Statement }
import ./work { Removal }

fn step(lemma: Int, values: List<Text> = [], premises: List<Step?> = []) -> Step {
  Step { lemma_id: "{lemma}", substitution: values.map(it => sequent(it).conclusion), premises }
}

fn passes(state: State, request: Str, top: Step, swaps: List<Text> = []) -> Bool {
  is_derivation(state, Set.of(swaps), sequent(request), top)
}

const division: List<Text> = ["?a / ?a = 1 if ?a != 0", "?a != 0 if 0 < ?a", "0 < pi"]

fn division_of(value: Text, last: Step?) -> Step { step(0, [value], [step(1, [value], [last])]) }

test "each assumption is supplied by the request, or is the goal of a step below" {
  state = board_with(division)
  expect passes(state, "pi / pi = 1", division_of("pi", step(2)))
  expect passes(state, "?x / ?x = 1 if 0 < ?x", division_of("?x", none))
  expect not passes(state, "?x / ?x = 1", division_of("?x", none))
  expect not passes(state, "e / e = 1", division_of("e", step(2)))
  expect not passes(state, "?x / ?x = 1", division_of("pi", step(2)))
  expect not passes(state, "pi / pi = 1", step(0, ["pi"]))
}

test "every step needs a lemma that's on the board" {
  var state = board_with(division)
  id = "{each(0..3)}"
  posted = state.statements.get(id) else panic("it's missing")
  match each(0..3) {
    0 => state.statements.remove(id)
    1 => state.statements.put(id, Statement { ..posted, kind: :wanted })
    else => {
      state.statements.put(id, Statement { ..posted, author_id: "eve" })
      state.removals.put("eve", Removal { due: Moment.epoch() })
    }
  }

  expect not passes(state, "pi / pi = 1", division_of("pi", step(2)))
}

test "a step may make only the declared swaps" {
  (state, swap) = (board_with(division), each("=", "<", "+"))
  expect passes(state, "1 = pi / pi", division_of("pi", step(2)), [swap]) == (swap == "=")
  expect passes(state, "e / e = 1 if e < 0", division_of("e", none), [swap]) == (swap == "<")
}

test "no value is guessed" {
  state = board_with(["?a < ?c if ?a < ?b; ?b < ?c", "1 < 2", "2 < 3"])
  expect passes(state, "1 < 3 if 1 < 2", step(0, ["1", "3", "2"], [none, step(2)]))
  expect not passes(state, "1 < 3", step(0, ["1", "3", "2"], [step(1), step(2)]))
}

test "a derivation has at most 4 levels" {
  (state, levels) = (board_with(["p", "p if p"]), each(4, 5))
  var top = step(0)
  for _ in 1..levels { top = step(1, [], [top]) }
  expect passes(state, "p", top) == (levels == 4)
}

test "a derivation has at most 20 steps, and a goal that's needed twice counts twice" {
  count = each(19, 20)
  state = board_with(["p", "q if {List.filled(count, "p").join(";")}"])
  expect passes(state, "q", step(1, [], List.filled(count, some(step(0))))) == (count == 19)
}

test "no goal is larger or deeper than a posted formula may be" {
  state = board_with(["p(?a) if q(s(?a))", "q(?a)"])
  (value, fits) = each(
    ("f({List.filled(253, "0").join(", ")})", true),
    ("f({List.filled(254, "0").join(", ")})", false),
    ("0" + " + 1".repeat(61), true),
    ("0" + " + 1".repeat(62), false),
  )
  expect passes(state, "p({value})", step(0, [value], [step(1, ["s({value})"])])) == fits
}
