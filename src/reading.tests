// Reads a notice as a member would, from its text and README.md's table of operators, and checks it
// against the statements as they were posted. It shares no code with the parser or the printer.
import ./derivation_model { could_be_posted }
import ./model { Form, Formula, Sample, levels }

// Variable n is written `names[n]`. This splits the text at its loosest operator.
pub fn formula_in(text: Str, names: [Text]) -> Formula {
  for (form, symbols) in levels {
    if form is :prefix {
      operand = text.strip_prefix(symbols[0]) else continue
      return :call(symbols[0], [formula_in(operand, names)])
    }

    found = outside_parentheses(text, symbols.map(symbol => " {symbol} "))
    (at, separator) =
      (if form is :to_the_left { found.last() } else { found.first() }) else continue
    expect form is not :unchained or found.size == 1
    (left, right) = (text[..at], text[at + separator.size..])
    return :call(separator.trim(), [formula_in(left, names), formula_in(right, names)])
  }

  if text.strip_prefix("?") is some(name) {
    return :unknown(names.find(name) else panic("nobody posted the variable {name}"))
  }

  (name, opened) = text.cut('(')
  rest = opened else return :call(name, [])
  inside = rest.strip_suffix(")") else panic("{text} isn't closed")
  if name.is_empty() { return formula_in(inside, names) }
  var arguments = List<Formula>(), start = 0
  for (at, separator) in outside_parentheses(inside, [", "]) {
    arguments.push(formula_in(inside[start..at], names))
    start = at + separator.size
  }

  :call(name, arguments + [formula_in(inside[start..], names)])
}

// Returns each position that has one of the separators, and isn't inside any parentheses.
fn outside_parentheses(text: Str, separators: [Text]) -> List<(Int, Text)> {
  var found = List<(Int, Text)>(), depth = 0
  for at, byte in text.bytes {
    if byte == '(' { depth += 1 }
    if byte == ')' { depth -= 1 }
    if depth == 0 and separators.first_where(it => text.bytes[at..].starts_with(it)) is some(it) {
      found.push((at, it))
    }
  }

  found
}

// A statement with the names that its author gave to its variables.
pub data Named { sample: Sample, names: List<Text> }

pub fn Named.expect_shown_as(self, formula: Str, assumptions: [Text]) {
  expect formula_in(formula, @names) == @sample.conclusion
  expect assumptions.map(it => formula_in(it, @names)) == @sample.assumptions
}

// Filling the substitution into the lemma has to give the request. The assumptions that remain have
// to be the lemma's, filled in likewise, without those that the request has.
pub fn expect_true_match(
  swaps: [Text],
  lemma: Named,
  request: Named,
  substitution: Map<Text, Text>,
  remaining: [Text],
) {
  parts = ([lemma.sample.conclusion] + lemma.sample.assumptions).flat_map(it => it.parts())
  variables = parts.filter(it => it is :unknown(_)).map(it => it.written(lemma.names))
  expect Set.of(substitution.keys()) == Set.of(variables)

  names = request.names + lemma.names.map(name => "_{name}")
  values = lemma.names.map(name => formula_in(substitution.get("?{name}") else "unused", names))
  expect lemma.sample.conclusion.with_values(values).written(names, swaps)
    == request.sample.conclusion.written(names, swaps)

  given = request.sample.assumptions.map(it => it.written(names, swaps))
  needed = lemma.sample.assumptions.map(it => it.with_values(values))
  expect remaining.map(it => formula_in(it, names))
    == needed.filter(it => not given.has(it.written(names, swaps)))
}

// A step of a derivation, with its lemma as that was posted.
pub data Step { goal: Text, lemma: Named, substitution: Map<Text, Text>, premises: List<Step?> }

// Returns the number of steps.
pub fn expect_true_derivation(swaps: [Text], request: Named, top: Step) -> Int {
  count = expect_true_step(swaps, request, request.sample.conclusion, top, level: 1)
  expect count <= 20
  count
}

fn expect_true_step(swaps: [Text], request: Named, goal: Formula, step: Step, level: Int) -> Int {
  expect level <= 4 and could_be_posted(goal) and formula_in(step.goal, request.names) == goal
  lemma = step.lemma.sample
  expect step.premises.size == lemma.assumptions.size

  values = step.lemma.names.map(name => {
    formula_in(step.substitution.get("?{name}") else "unused", request.names)
  })

  expect lemma.conclusion.with_values(values).written(request.names, swaps)
    == goal.written(request.names, swaps)

  given = request.sample.assumptions.map(it => it.written(request.names, swaps))
  var count = 1, fixed = lemma.conclusion.parts()
  for index, assumption in lemma.assumptions {
    needed = assumption.with_values(values)
    if step.premises[index] is some(below) {
      count += expect_true_step(swaps, request, needed, below, level + 1)
    } else {
      expect given.has(needed.written(request.names, swaps))
      fixed.append(assumption.parts())
    }
  }

  variables = fixed.filter(it => it is :unknown(_)).map(it => it.written(step.lemma.names))
  expect Set.of(step.substitution.keys()) == Set.of(variables)
  count
}

test "a formula is read as README.md says" {
  expect formula_in("!-?a ^ 2 ^ b - c - f(d, (e + 1) * 2) = 0 -> p -> q", ["a"]).written(["a"])
    == "((!((((-(?a ^ (2 ^ b))) - c) - f(d, ((e + 1) * 2))) = 0)) -> (p -> q))"
}
