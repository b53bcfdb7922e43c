import random { Rng }
import ./fixtures { assuming, sequent, text_of }
import ./large_samples
import ./matches
import ./model { Sample }
import ./printer

const usual_swaps = Set.of<Text>(["+", "*", "="])

// Returns the values of the lemma's variables and the number of unmet assumptions, as in "1, 2; 0".
fn found(lemma: Sequent, request: Sequent) -> Text? {
  outcome = best_substitution(usual_swaps, lemma, request)
  expect not outcome.gave_up
  substitution = try outcome.substitution
  verified = matches.verify(usual_swaps, lemma, request, substitution) else panic("it's wrong")
  names = List.filled_by(20, number => "v{number}")
  "{substitution.map(term => printer.print(term, names)).join(", ")}; {verified.unmet.size}"
}

test "a lemma's variables are filled in, and a request's never are" {
  expect found(sequent("?a - ?a < ?b"), sequent("f(?x) - f(?x) < 1")) == "f(?v0), 1; 0"
  expect found(sequent("?a - ?a < 1"), sequent("?a - ?b < 1")) is none
  expect found(sequent("p(0)"), sequent("p(?x)")) is none
  expect found(sequent("p(?x)"), sequent("p(f(?x))")) == "f(?v0); 0"
}

test "declared swaps are made at any depth, even inside a variable's value" {
  expect found(sequent("?a * 1 = ?a"), sequent("2 + 3 = 1 * (3 + 2)")) == "2 + 3; 0"
  expect found(sequent("?a - 0 = ?a"), sequent("0 - 2 = 2")) is none
}

test "the swaps that meet the most assumptions are chosen" {
  lemma = sequent("p(?a + ?b) if 0 < ?a; q(?b)")
  expect found(lemma, sequent("p(1 + 2)")) == "1, 2; 2"
  expect found(lemma, sequent("p(1 + 2) if 0 < 2")) == "2, 1; 1"
  expect found(lemma, sequent("p(1 + 2) if 0 < 1; 0 < 2; q(1)")) == "2, 1; 0"
}

test "a variable that's only in assumptions is taken from the request's, or left open" {
  transitivity = sequent("?a < ?c if ?a < ?b; ?b < ?c")
  expect found(transitivity, sequent("1 < 4 if 1 < 2; 1 < 3; 3 < 4")) == "1, 4, 3; 0"
  expect found(transitivity, sequent("1 < 4 if 1 < 2; 3 < 4")) == "1, 4, 2; 1"
  expect found(transitivity, sequent("?x < ?y")) == "?v0, ?v1, ?v4; 2"
}

fn sum_of(count: Size, term: fn(Int) -> Text) -> Text {
  List.filled_by(count, i => term(i)).join(" + ")
}

test "forty independent swaps don't make the search give up" {
  (general, special) = (sum_of(40, i => "?a{i} * ?b{i}"), sum_of(40, i => "x{i} * y{i}"))
  expect found(sequent("{general} = 0"), sequent("{special} = 1")) is none
  expect found(sequent("{general} = 0 if q(?a0)"), sequent("{special} = 0"))?.ends_with("; 1")
    == true

  chosen = sequent("{general} = {sum_of(40, i => "?a{i}")}")
  expect found(chosen, sequent("{special} = {sum_of(40, i => "y{i}")}"))?.starts_with("y0, x0, y1")
    == true
}

test "a search that runs out of work says so" {
  outcome = best_substitution(usual_swaps, sequent("?a + ?b"), sequent("1 + 2"), work_limit: 7)
  expect outcome.gave_up and outcome.substitution is none
}

fn parsed(sample: Sample, names: [Text] = model.usual_names) -> Sequent {
  sequent(text_of(sample, names))
}

fn fewest_found(symbols: [Text], lemma: Sample, request: Sample) -> Int? {
  swaps = Set.of(symbols)
  outcome = best_substitution(swaps, parsed(lemma), parsed(request))
  expect not outcome.gave_up
  verified = matches.verify(swaps, parsed(lemma), parsed(request), try outcome.substitution)
  (verified else panic("it's wrong")).unmet.size
}

test "the search finds just what trying every substitution finds" (seed: u64) {
  var rng = random.new(seed)
  (swaps, lemma) = (model.any_swaps(edit rng), model.any_lemma(edit rng))
  request = model.request_near(edit rng, lemma)
  expect fewest_found(swaps, lemma, request) == model.fewest_unmet(swaps, lemma, request)
}

test "the second search finds an answer just when lining the statements up does" (seed: u64) {
  var rng = random.new(seed)
  (symbols, theme) = (large_samples.any_swaps(edit rng), large_samples.any_theme(edit rng))
  sample = theme.any_request(edit rng)
  (swaps, lemma, request) = (Set.of(symbols), parsed(theme.lemma), parsed(sample))
  (patterns, targets) = (Graph(swaps, lemma), Graph(swaps, request))
  problem = Problem { swaps, patterns, targets }
  (answer, _) = find_answer(problem, lemma, request, max_work_per_search)
  expect (answer is not none)
    == (model.fewest_unmet_by_lining_up(symbols, theme.lemma, sample) == 0)
  values = answer else return
  expect matches.verify(swaps, lemma, request, values)?.answers_request() == true
}

test "on large statements, the search finds just what lining them up finds" (seed: u64) {
  var rng = random.new(seed)
  (swaps, theme) = (large_samples.any_swaps(edit rng), large_samples.any_theme(edit rng))
  request = theme.any_request(edit rng)
  expect fewest_found(swaps, theme.lemma, request)
    == model.fewest_unmet_by_lining_up(swaps, theme.lemma, request)
}

test "renaming variables doesn't change what the search is given" (seed: u64) {
  var rng = random.new(seed)
  theme = large_samples.any_theme(edit rng)
  for sample in [model.any_lemma(edit rng), theme.lemma, theme.any_request(edit rng)] {
    expect parsed(sample, model.any_names(edit rng)) == parsed(sample)
  }
}

test "the samples have answers, partial matches and misses" {
  var rng = random.new(1), counts = List<Int?>()
  for _ in 0..100 {
    lemma = model.any_lemma(edit rng)
    counts.push(model.fewest_unmet(["f"], lemma, model.request_near(edit rng, lemma)))
  }

  for outcome in [none, some(0), some(1)] { expect counts.count(it => it == outcome) >= 15 }
}

// Writes a form such as "A < B" with the names of two points of a chain.
fn between(form: Str, a: Str, b: Str) -> Text { form.replace("A", a).replace("B", b) }

// Point i is linked to point i + 1 by form i, and the links are in any order.
fn any_chain(edit rng: Rng, forms: [Text], points: [Text]) -> List<Text> {
  var links = List.filled_by(forms.size, i => between(forms[i], points[i], points[i + 1]))
  rng.shuffle(edit links)
  links
}

fn any_points(edit rng: Rng, forms: [Text]) -> List<Text> {
  var points = List.filled_by(21, i => between(forms[rng.below(forms.size)], "{i}", ""))
  rng.shuffle(edit points)
  points
}

const link_forms: List<Text> = ["A < B", "B ⊆ A", "r(?order, A, B)", "f(A) - 1 <= f(B) / 2"]

// `=` and `+` are swapped. A formula needn't name either end of its chain.
const chain_formulas: List<(Text, Text)> = [
  ("A < B", "A < B"),
  ("A = B", "B = A"),
  ("p(A + B)", "p(B + A)"),
  ("p(B)", "p(B)"),
  ("q", "q"),
]

test "a chain of up to twenty links is answered, in any order and under any names" (seed: u64) {
  set_time_limit(2m)
  var rng = random.new(seed)
  length = if rng.below(2) == 0 { 20 } else { 1 + rng.below(20) }
  (first, mixed_count) = (rng.below(link_forms.size), if rng.below(4) == 0 { 3 } else { 1 })
  forms = List.filled_by(length, _ => link_forms[(first + rng.below(mixed_count)) % 4])
  (general, special) = chain_formulas[rng.below(chain_formulas.size)]
  (a, b) = if rng.below(2) == 0 { (0, length) } else { (rng.below(length), rng.below(length)) }
  (xs, ys) = (any_points(edit rng, ["?xA"]), any_points(edit rng, ["?xA", "?yA", "A"]))

  lemma = sequent(assuming(between(general, xs[a], xs[b]), any_chain(edit rng, forms, xs)))
  request = sequent(assuming(between(special, ys[a], ys[b]), any_chain(edit rng, forms, ys)))
  outcome = best_substitution(usual_swaps, lemma, request)
  answer = outcome.substitution else panic("it was missed")
  expect not outcome.gave_up
  expect matches.verify(usual_swaps, lemma, request, answer)?.answers_request() == true
}
