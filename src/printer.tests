import random
import ./large_samples
import ./model { Formula }
import ./parser
import ./reading

fn reprinted(formula: Str) -> Text {
  parsed = parser.parse(formula, [])
  print(parsed.sequent.conclusion, parsed.variable_names)
}

test "only the parentheses that matter are kept" {
  expect reprinted("((?a+?b))*(c)≤gcd(?a,(1))") == "(?a + ?b) * c <= gcd(?a, 1)"
  expect reprinted("(a-b)-(c-d)") == "a - b - (c - d)"
  expect reprinted("(-a)^(b^c)") == "(-a) ^ b ^ c"
  expect reprinted("(¬a) = (b = c)") == "(!a) = (b = c)"
}

// Each step puts a formula on a stack, or combines those on top of it.
type Step = variable(Bool) | constant | infix(Infix) | prefix(Prefix) | call

fn fully_parenthesized(steps: [Step]) -> Text {
  var stack = List<Text>()
  for step in steps.first_items(60) {
    formula: Text = match step {
      :variable(is_x) => if is_x { "?x" } else { "?y" }
      :constant => "1.5"
      :infix(infix) => "({stack.pop() else "a"} {infix.alias} {stack.pop() else "b"})"
      :prefix(prefix) => "({prefix.alias}{stack.pop() else "a"})"
      :call => "f({stack.pop() else "a"}, {stack.pop() else "b"})"
    }

    stack.push(formula)
  }

  stack.pop() else "a"
}

test "what's printed reads back as the same term" (steps: List<Step>) {
  formula = fully_parenthesized(steps)
  expect parser.parse(reprinted(formula), []) == parser.parse(formula, [])
}

test "any two operators, nested either way, read back the same" {
  for outer in Infix.all {
    for inner in Infix.all {
      (o, i) = (outer.symbol, inner.symbol)
      for formula in [
        "(a {i} b) {o} c",
        "a {o} (b {i} c)",
        "(a {i} (!b)) {o} (-c)",
        "(a {i} (-b)) {o} (!c)",
      ] {
        expect parser.parse(reprinted(formula), []) == parser.parse(formula, [])
      }
    }
  }
}

test "a member reads what's printed as the formula that was posted" (seed: u64) {
  var rng = random.new(seed)
  theme = large_samples.any_theme(edit rng)
  (posted, names) = (theme.any_request(edit rng).conclusion, model.any_names(edit rng))
  expect reading.formula_in(reprinted(posted.written(names)), names) == posted
}

test "a member reads any two operators, nested either way, as they were posted" {
  (a, b) = (Formula.call("a", []), Formula.call("b", []))
  for inner in applications_to(a, b) {
    for posted in applications_to(inner, b) + applications_to(a, inner) {
      expect reading.formula_in(reprinted(posted.written()), []) == posted
    }
  }
}

// Applies each operator in README.md's table. A prefix is given just the first operand.
fn applications_to(left: Formula, right: Formula) -> List<Formula> {
  model.levels.flat_map(((form, symbols)) => symbols.map(symbol => {
    Formula.call(symbol, if form is :prefix { [left] } else { [left, right] })
  }))
}
