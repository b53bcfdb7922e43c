import random
import ./large_samples
import ./model
import ./parser

fn tree(formula: Str) -> Term { parser.parse(formula, []).sequent.conclusion }

test "shapes leave out variables, and the order of arguments" {
  expect all(tree("?a + 0 = ?a")) == ["", "=/2 ", "=/2 +/2 ", "=/2 +/2 0/0 "]
  expect longest(tree("?b = 0 + ?b")) == "=/2 +/2 0/0 "
  expect longest(tree("?p")) == ""
  expect longest(tree("f(f(f(f(f(a)))))")) == "f/1 f/1 f/1 f/1 "
}

test "the index never hides a match" (seed: u64) {
  var rng = random.new(seed)
  lemma = model.any_lemma(edit rng)
  request = model.request_near(edit rng, lemma)
  if model.fewest_unmet(["f", "g"], lemma, request) is not none {
    expect all(tree(request.conclusion.written())).has(longest(tree(lemma.conclusion.written())))
  }
}

test "the index never hides a match of large statements" (seed: u64) {
  var rng = random.new(seed)
  (swaps, theme) = (large_samples.any_swaps(edit rng), large_samples.any_theme(edit rng))
  (lemma, request) = (theme.lemma, theme.any_request(edit rng))
  if model.fewest_unmet_by_lining_up(swaps, lemma, request) is not none {
    expect all(tree(request.conclusion.written())).has(longest(tree(lemma.conclusion.written())))
  }
}
