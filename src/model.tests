// A slow, plain version of matching, written from SPEC.md, and small statements to try it on. It
// shares no code with the parser, the search or the check.
import random { Rng }

pub type Formula = unknown(Int) | call(Text, List<Formula>)
pub data Sample { conclusion: Formula, assumptions: List<Formula> }

// A small sample has the variables 0 to 2, and a large one may have all of these.
pub const usual_names: List<Text> = ["x", "y", "z", "u", "v", "w", "m", "n"]

// README.md's operators, from the loosest to the tightest.
pub type Form = prefix | unchained | to_the_left | to_the_right

pub const levels: List<(Form, List<Text>)> = [
  (:unchained, ["<->"]),
  (:to_the_right, ["->"]),
  (:to_the_right, ["||"]),
  (:to_the_right, ["&&"]),
  (:prefix, ["!"]),
  (:unchained, ["=", "!=", "<", "<=", ">", ">=", "|", "∈", "⊆"]),
  (:to_the_left, ["+", "-", "∪"]),
  (:to_the_left, ["*", "/", "%", "∩", "∘"]),
  (:prefix, ["-"]),
  (:to_the_right, ["^"]),
]

// Sorts the arguments of each symbol in `swaps`, so formulas that differ by those get one text.
pub fn Formula.written(self, names: [Text] = usual_names, swaps: [Text] = []) -> Text {
  match self {
    :unknown(number) => "?{names[number]}"
    :call(symbol, arguments) => {
      var parts = arguments.map(argument => argument.written(names, swaps))
      if parts.size == 2 and swaps.has(symbol) { parts.sort() }
      is_operator = levels.any(((_, symbols)) => symbols.has(symbol))
      match parts {
        [] => symbol
        [operand] if is_operator => "({symbol}{operand})"
        [left, right] if is_operator => "({left} {symbol} {right})"
        else => "{symbol}({parts.join(", ")})"
      }
    }
  }
}

pub fn Formula.with_values(self, values: [Formula]) -> Formula {
  match self {
    :unknown(number) => values[number]
    :call(symbol, arguments) => :call(symbol, arguments.map(it => it.with_values(values)))
  }
}

pub fn Formula.parts(self) -> List<Formula> {
  var parts: List<Formula> = [self]
  if self is :call(_, arguments) {
    for argument in arguments { parts.append(argument.parts()) }
  }

  parts
}

pub fn Formula.depth(self) -> Int {
  :call(_, arguments) = self else return 1
  1 + (arguments.map(argument => argument.depth()).max() else 0)
}

// Fills a small lemma's variables with the request's parts in every way. Returns the fewest
// assumptions that are left unmet, or none if no way gives the request's conclusion.
pub fn fewest_unmet(swaps: [Text], lemma: Sample, request: Sample) -> Int? {
  wanted = request.conclusion.written(usual_names, swaps)
  given = request.assumptions.map(it => it.written(usual_names, swaps))
  var parts = List<Formula>(), counts = List<Int>()
  for formula in [request.conclusion] + request.assumptions {
    for part in formula.parts() { parts.push_unique(part) }
  }

  for x in parts {
    for y in parts {
      for z in parts {
        if lemma.conclusion.with_values([x, y, z]).written(usual_names, swaps) != wanted {
          continue
        }

        needed = lemma.assumptions.map(it => it.with_values([x, y, z]).written(usual_names, swaps))
        counts.push(needed.count(it => not given.has(it)))
      }
    }
  }

  counts.min()
}

// Gives the same answer for samples of any size, by lining up the two formulas in every way.
pub fn fewest_unmet_by_lining_up(swaps: [Text], lemma: Sample, request: Sample) -> Int? {
  ways = line_up(swaps, lemma.conclusion, request.conclusion, List.filled(usual_names.size, none))
  ways.map(values => fewest_left(swaps, lemma.assumptions, request.assumptions, values)).min()
}

// What each variable stands for so far, written with its swappable arguments sorted.
pub type Values = List<Text?>

// Returns every way to add to `values` so that the pattern becomes the target.
pub fn line_up(swaps: [Text], pattern: Formula, target: Formula, values: Values) -> List<Values> {
  match pattern {
    :unknown(number) => {
      var extended = copy values
      extended[number] = target.written(usual_names, swaps)
      if values[number] is none or values == extended { [extended] } else { [] }
    }
    :call(symbol, patterns) => {
      :call(other, targets) = target else return []
      if symbol != other or patterns.size != targets.size { return [] }
      var orders: List<List<Formula>> = [targets]
      if targets.size == 2 and swaps.has(symbol) { orders.push(targets.reversed()) }

      var found = Set<Values>()
      for order in orders {
        var ways: List<Values> = [values]
        for index, argument in patterns {
          ways = ways.flat_map(way => line_up(swaps, argument, order[index], way))
        }

        found.extend(ways)
      }

      found.keys()
    }
  }
}

// Each assumption is either left unmet, or lined up with one that's given.
fn fewest_left(swaps: [Text], needed: [Formula], given: [Formula], values: Values) -> Int {
  first = needed.first() else return 0
  var fewest = 1 + fewest_left(swaps, needed[1..], given, values)
  for way in Set.of(given.flat_map(target => line_up(swaps, first, target, values))) {
    fewest = min(fewest, fewest_left(swaps, needed[1..], given, way))
  }

  fewest
}

test "the two models agree on small samples" (seed: u64) {
  var rng = random.new(seed)
  (swaps, lemma) = (any_swaps(edit rng), any_lemma(edit rng))
  request = request_near(edit rng, lemma)
  expect fewest_unmet_by_lining_up(swaps, lemma, request) == fewest_unmet(swaps, lemma, request)
}

pub fn any_formula(edit rng: Rng, depth: Int) -> Formula {
  pick = rng.below(if depth == 0 { 4 } else { 12 })
  if pick < 3 { return :unknown(pick) }
  if pick == 3 { return :call("c", []) }
  var arguments: List<Formula> = [any_formula(edit rng, depth - 1)]
  if pick > 4 { arguments.push(any_formula(edit rng, depth - 1)) }
  :call(if pick < 9 { "f" } else { "g" }, arguments)
}

pub fn any_lemma(edit rng: Rng) -> Sample {
  var assumptions = List<Formula>()
  for _ in 0..rng.below(4) { assumptions.push(any_formula(edit rng, 1)) }
  Sample { conclusion: any_formula(edit rng, 1 + rng.below(3)), assumptions }
}

// Returns a special case of the lemma, with some arguments swapped and now and then a part changed,
// so that it often matches and often just fails to.
pub fn request_near(edit rng: Rng, lemma: Sample) -> Sample {
  var values = List<Formula>(), assumptions = List<Formula>()
  for _ in 0..3 { values.push(any_formula(edit rng, rng.below(2))) }
  for assumption in reverse lemma.assumptions {
    for _ in 0..rng.below(3) {
      assumptions.push(disturbed(edit rng, assumption.with_values(values)))
    }
  }

  Sample { conclusion: disturbed(edit rng, lemma.conclusion.with_values(values)), assumptions }
}

fn disturbed(edit rng: Rng, formula: Formula) -> Formula {
  if rng.below(25) == 0 { return any_formula(edit rng, 0) }
  :call(symbol, arguments) = formula else return formula
  var changed = List<Formula>()
  for argument in arguments { changed.push(disturbed(edit rng, argument)) }
  if rng.below(3) == 0 { changed.reverse() }
  :call(symbol, changed)
}

pub fn any_swaps(edit rng: Rng) -> List<Text> {
  var swaps = List<Text>()
  for symbol in ["f", "g"] {
    if rng.below(3) > 0 { swaps.push(symbol) }
  }

  swaps
}

// Returns other names for the variables, which may be the usual ones in another order.
pub fn any_names(edit rng: Rng) -> List<Text> {
  var names = usual_names + ["c", "f", "α'", "x₁", "xᵢ", "x_", "X"]
  rng.shuffle(edit names)
  names
}
