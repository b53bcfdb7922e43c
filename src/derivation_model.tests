// A slow, plain version of derivations, written from README.md, and small libraries to try it on.
// It shares no code with the search or the check.
import random { Rng }
import ./model { Formula, Sample, Values, line_up, usual_names }
import ./reading

// Returns the number of steps in the shortest derivation, if there's any.
pub fn fewest_steps(swaps: [Text], lemmas: [Sample], request: Sample) -> Int? {
  var model = Model { swaps, lemmas, given: request.assumptions }
  count = try model.fewest_to(request.conclusion, levels: 4)
  if count <= 20 { count } else { none }
}

// `known` has the answer for each goal and number of levels that has been worked out.
type Model {
  swaps: [Text],
  lemmas: [Sample],
  given: [Formula],
  known: Map<(Text, Int), Int?> = Map(),
}

fn Model.fewest_to(edit self, goal: Formula, levels: Int) -> Int? {
  if levels == 0 or not could_be_posted(goal) { return none }
  key = (goal.written(usual_names, @swaps), levels)
  if @known.get(key) is some(answer) { return answer }

  var counts = List<Int>()
  for lemma in copy @lemmas {
    for values in fillings(@swaps, lemma, @given, goal) {
      needed = lemma.assumptions.map(it => it.with_values(values))
      if @fewest_to_all(needed, levels - 1) is some(below) { counts.push(1 + below) }
    }
  }

  @known[key] = counts.min()
  counts.min()
}

fn Model.fewest_to_all(edit self, needed: [Formula], levels: Int) -> Int? {
  supplied = @given.map(it => it.written(usual_names, @swaps))
  var total = 0
  for goal in needed {
    if not supplied.has(goal.written(usual_names, @swaps)) { total += try @fewest_to(goal, levels) }
  }

  total
}

pub fn could_be_posted(formula: Formula) -> Bool {
  formula.parts().size <= 256 and formula.depth() <= 64
}

// Lines up the lemma's formula with the goal, and any of its assumptions with any that are given.
// Returns the ways that leave no variable without a value.
fn fillings(swaps: [Text], lemma: Sample, given: [Formula], goal: Formula) -> List<List<Formula>> {
  var ways = line_up(swaps, lemma.conclusion, goal, List.filled(usual_names.size, none))
  for assumption in lemma.assumptions {
    more = ways.flat_map(way => given.flat_map(it => line_up(swaps, assumption, it, way)))
    ways = Set.of(ways + more).keys()
  }

  parts = ([lemma.conclusion] + lemma.assumptions).flat_map(it => it.parts())
  ways.retain(way => parts.all(part => part is not :unknown(_) or has_value(way, part)))
  ways.map(way => way.map(text => reading.formula_in(text else "unused", usual_names)))
}

fn has_value(values: Values, part: Formula) -> Bool {
  part is :unknown(number) and values[number] is not none
}

// A few lemmas that lead to one another, and a request that they often derive.
pub data Library { lemmas: List<Sample>, request: Sample }

pub fn any_library(edit rng: Rng) -> Library {
  var request = Sample { conclusion: any_fact(edit rng, 2), assumptions: [] }
  for _ in 0..rng.below(3) { request.assumptions.push(any_fact(edit rng, 1)) }

  var lemmas = List<Sample>()
  for _ in 0..=rng.below(2) {
    add_lemmas_for(edit rng, edit lemmas, request, request.conclusion, 3 + rng.below(3))
  }

  for _ in 0..=rng.below(2) {
    lemmas.push(Sample { conclusion: any_fact(edit rng, 1), assumptions: [any_fact(edit rng, 1)] })
  }

  rng.shuffle(edit lemmas)
  Library { lemmas, request }
}

fn any_fact(edit rng: Rng, depth: Int) -> Formula {
  :call("p{rng.below(12)}", [model.any_formula(edit rng, depth)])
}

// Adds a lemma that gives the goal, perhaps with swaps, and then lemmas for what that one assumes.
fn add_lemmas_for(
  edit rng: Rng,
  edit lemmas: List<Sample>,
  request: Sample,
  goal: Formula,
  levels: Int,
) {
  var values = List<Formula>(), assumptions = List<Formula>()
  conclusion = generalized(edit rng, edit values, goal)
  if rng.below(3) == 0 and rng.choice(request.assumptions) is some(given) {
    assumptions.push(generalized(edit rng, edit values, given))
  }

  if values.size > 3 { return }
  for _ in 0..if levels == 1 { 0 } else { 1 + rng.below(3) / 2 } {
    // Its variables are those that have a value so far, and now and then one that has none.
    own = List.filled_by(3, n => {
      if n < values.size or rng.below(20) == 0 { Formula.unknown(n) } else { :call("c", []) }
    })

    assumption = any_fact(edit rng, 1).with_values(own)
    assumptions.push(assumption)
    below = assumption.with_values(values + List.filled(3, Formula.call("c", [])))
    add_lemmas_for(edit rng, edit lemmas, request, below, max(levels - 1 - rng.below(2), 1))
  }

  rng.shuffle(edit assumptions)
  lemmas.push(Sample { conclusion, assumptions })
}

// Puts variables in place of some of the arguments, and adds what they stand for to `values`.
fn generalized(edit rng: Rng, edit values: List<Formula>, formula: Formula) -> Formula {
  :call(symbol, arguments) = formula else return variable_for(edit values, formula)
  var changed = List<Formula>()
  for argument in arguments {
    changed.push(
      if rng.below(3) == 0 {
        variable_for(edit values, argument)
      } else {
        generalized(edit rng, edit values, argument)
      }
    )
  }

  if rng.below(2) == 0 { changed.reverse() }
  :call(symbol, changed)
}

fn variable_for(edit values: List<Formula>, value: Formula) -> Formula {
  values.push_unique(value)
  :unknown(values.find(value) else panic("it was just added"))
}

test "the libraries have short derivations and long ones, and some that need a swap" {
  var rng = random.new(1), counts = List<Int?>(), swapped_count = 0
  for _ in 0..200 {
    Library { lemmas, request } = any_library(edit rng)
    count = fewest_steps(["f", "g"], lemmas, request)
    counts.push(count)
    if count != fewest_steps([], lemmas, request) { swapped_count += 1 }
  }

  for outcome in [none, some(2), some(3), some(4), some(5)] {
    expect counts.count(it => it == outcome) >= 8
  }

  expect swapped_count >= 30
}
