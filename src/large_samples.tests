// Generates statements of up to a couple of hundred symbols, with every operator, functions of up
// to four arguments, and eight variables. Many are far deeper than the index's paths.
import random { Rng }
import ./model { Formula, Sample, levels, usual_names }

data Symbol { name: Text, arity: Size }

// Requests often have these symbols' arguments the other way round, and they're often declared.
const commuting: List<Text> = ["+", "*", "=", "f"]

// `f` has several arities, `-` has two, and `x` is also the name of a variable.
const constants: List<Text> = ["0", "1", "1.0", "x", "f"]

fn every_symbol() -> List<Symbol> {
  var symbols = List<Symbol>()
  for (form, names) in levels {
    for name in names {
      symbols.push(Symbol { name, arity: if form is :prefix { 1 } else { 2 } })
    }
  }

  for arity in 1..=4 {
    for name in ["f", "g"] { symbols.push(Symbol { name, arity }) }
  }

  symbols
}

fn one_of<T: Copy>(edit rng: Rng, items: [T]) -> T { items[rng.below(items.size)] }

// Each theme uses only a few symbols, so that its formulas can be lined up in several ways.
data Vocabulary { symbols: List<Symbol>, constants: List<Text>, variable_count: Int }

fn any_vocabulary(edit rng: Rng) -> Vocabulary {
  var symbols = List<Symbol>(), some_constants = List<Text>()
  for _ in 0..=rng.below(3) {
    symbols.push(Symbol { name: one_of(edit rng, commuting), arity: 2 })
  }

  for _ in 0..rng.below(6) { symbols.push(one_of(edit rng, every_symbol())) }
  for _ in 0..=rng.below(3) { some_constants.push(one_of(edit rng, constants)) }
  Vocabulary { symbols, constants: some_constants, variable_count: 1 + rng.below(usual_names.size) }
}

// Returns a formula of at most `size` symbols.
fn Vocabulary.any_formula(self, edit rng: Rng, size: Int) -> Formula {
  Symbol { name, arity } = one_of(edit rng, @symbols)
  if size <= arity {
    if rng.below(4) == 0 { return :call(one_of(edit rng, @constants), []) }
    return :unknown(rng.below(@variable_count))
  }

  var arguments = List<Formula>(), spare = size - 1 - arity
  for index in 0..arity {
    // A lopsided split makes a deep formula.
    extra = if index == arity - 1 { spare } else { rng.below(spare + 1) * rng.below(2) }
    arguments.push(@any_formula(edit rng, 1 + extra))
    spare -= extra
  }

  rng.shuffle(edit arguments)
  :call(name, arguments)
}

// A lemma, and the symbols from which requests near it are made.
pub type Theme { pub readonly lemma: Sample, vocabulary: Vocabulary }

pub fn any_theme(edit rng: Rng) -> Theme {
  vocabulary = any_vocabulary(edit rng)
  conclusion = vocabulary.any_formula(edit rng, 1 + rng.below(one_of(edit rng, [12, 50, 50])))
  var assumptions = List<Formula>()
  for _ in 0..rng.below(6) {
    assumptions.push(vocabulary.any_formula(edit rng, 2 + rng.below(7)))
  }

  Theme { lemma: Sample { conclusion, assumptions }, vocabulary }
}

// Returns a special case of the lemma, which often has a flaw in one place. Some of its assumptions
// are decoys, which fit the lemma's under other values.
pub fn Theme.any_request(self, edit rng: Rng) -> Sample {
  var values = List<Formula>(), assumptions = List<Formula>()
  for _ in usual_names {
    values.push(@vocabulary.any_formula(edit rng, 1 + rng.below(7)))
  }

  conclusion = @disturbed(edit rng, @lemma.conclusion.with_values(values))
  var decoy_values = copy values, size = conclusion.parts().size
  rng.shuffle(edit decoy_values)
  for needed in @lemma.assumptions {
    for (filling, odds) in [(values, 7), (decoy_values, 3)] {
      given = @disturbed(edit rng, needed.with_values(filling))
      if rng.below(8) >= odds or size + given.parts().size > 256 { continue }
      size += given.parts().size
      assumptions.push(given)
    }
  }

  rng.shuffle(edit assumptions)
  Sample { conclusion, assumptions }
}

fn Theme.disturbed(self, edit rng: Rng, formula: Formula) -> Formula {
  swapped = with_swaps(edit rng, formula)
  if rng.below(4) == 0 { @flawed(edit rng, swapped) } else { swapped }
}

fn with_swaps(edit rng: Rng, formula: Formula) -> Formula {
  :call(symbol, arguments) = formula else return formula
  var changed = List<Formula>()
  for argument in arguments { changed.push(with_swaps(edit rng, argument)) }
  if changed.size == 2 and commuting.has(symbol) and rng.below(3) == 0 { changed.reverse() }
  :call(symbol, changed)
}

// Replaces one part, or reverses, regroups or drops its arguments. No flaw adds a symbol.
fn Theme.flawed(self, edit rng: Rng, formula: Formula) -> Formula {
  :call(symbol, arguments) = formula else return @vocabulary.any_formula(edit rng, 1)
  if not arguments.is_empty() and rng.below(5) > 0 {
    index = rng.below(arguments.size)
    var changed = copy arguments
    changed[index] = @flawed(edit rng, arguments[index])
    return :call(symbol, changed)
  }

  match (rng.below(4), arguments) {
    (0, [:call(inner, [a, b]), c]) => :call(inner, [a, :call(symbol, [b, c])])
    (1, [_, ..]) if symbol == "f" => :call(symbol, copy arguments[1..])
    (2, _) => @vocabulary.any_formula(edit rng, 1)
    else => :call(symbol, arguments.reversed())
  }
}

pub fn any_swaps(edit rng: Rng) -> List<Text> {
  var swaps = List<Text>()
  for symbol in every_symbol() {
    odds = if commuting.has(symbol.name) { 6 } else { 2 }
    if symbol.arity == 2 and rng.below(8) < odds { swaps.push(symbol.name) }
  }

  swaps
}

test "the samples have answers, partial matches and misses, even among the deep and the long" {
  var rng = random.new(1), counts = List<Int?>()
  for _ in 0..1_000 {
    (swaps, theme) = (any_swaps(edit rng), any_theme(edit rng))
    request = theme.any_request(edit rng)
    if theme.lemma.conclusion.depth() >= 10 and request.conclusion.parts().size >= 60 {
      counts.push(model.fewest_unmet_by_lining_up(swaps, theme.lemma, request))
    }
  }

  for outcome in [none, some(0), some(1)] { expect counts.count(it => it == outcome) >= 10 }
}
