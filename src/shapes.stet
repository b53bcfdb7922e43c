// The keys by which formulas are indexed, so that a statement is only compared with likely
// partners.
//
// A shape is a path of symbols down from the top of a formula, such as "=/2 +/2 0/0 ". It doesn't
// say which argument each step takes, so no swap changes it. Filling in variables only adds shapes,
// so a request has every shape of each lemma that matches it.
import ./matches { filled, same }
import ./term { Swaps, Term }

const max_path_length = 4

// Includes "", which is the only shape of a lone variable.
pub fn all(term: Term) -> List<Text> {
  claim every shape: Text { result.has(shape) == has_shape(term, shape) }

  var shapes = Set.of<Text>([""])
  add_paths(edit shapes, "", term, max_path_length)
  shapes.keys()
}

// Any one of a lemma's shapes would do as its key, and the longest tends to be the rarest.
pub fn longest(term: Term) -> Text {
  claim has_shape(term, result)

  all(term).max_by(shape => shape.size) else panic("every term has the empty shape")
}

fn add_paths(edit shapes: Set<Text>, above: Str, term: Term, length_left: Int) {
  claim every shape: Text {
    shapes.has(shape) == ((old shapes).has(shape) or has_path(term, above, length_left, shape))
  }

  if length_left > 0 and term is :apply(symbol, arguments) {
    path = "{above}{symbol}/{arguments.size} "
    shapes.add(path)
    for argument in arguments { add_paths(edit shapes, path, argument, length_left - 1) }
  }
}

pub spec fn has_shape(term: Term, shape: [u8]) -> Bool {
  shape.size == 0 or has_path(term, [], max_path_length, shape)
}

spec fn path_to(above: [u8], symbol: [u8], arity: Int) -> [u8] {
  above + symbol + "/" + signed_decimal(arity) + " "
}

spec fn has_path(term: Term, above: [u8], length_left: Int, shape: [u8]) -> Bool {
  :apply(symbol, arguments) = term else return false
  path = path_to(above, symbol, arguments.size)
  length_left > 0
    and (shape == path
      or any i in 0..arguments.size { has_path(arguments[i], path, length_left - 1, shape) })
}

// A request has every shape of a lemma that matches it.
pub proof fn a_match_keeps_shapes(
  swaps: Swaps,
  lemma: Term,
  request: Term,
  substitution: [Term],
  shape: [u8],
) {
  require same(swaps, filled(lemma, substitution), request)
  claim if has_shape(lemma, shape) { has_shape(request, shape) }

  a_match_keeps_paths(swaps, lemma, request, substitution, [], max_path_length, shape)
}

proof fn a_match_keeps_paths(
  swaps: Swaps,
  lemma: Term,
  request: Term,
  substitution: [Term],
  above: [u8],
  length_left: Int,
  shape: [u8],
) {
  claim if same(swaps, filled(lemma, substitution), request)
      and has_path(lemma, above, length_left, shape) {
    has_path(request, above, length_left, shape)
  }

  if lemma is :apply(symbol, xs) and request is :apply(_, ys) and xs.size == ys.size {
    spec path = path_to(above, symbol, xs.size)
    prove every i in 0..xs.size, j in 0..ys.size {
      if same(swaps, filled(xs[i], substitution), ys[j])
          and has_path(xs[i], path, length_left - 1, shape) {
        has_path(ys[j], path, length_left - 1, shape)
      }
    } by {
      a_match_keeps_paths(swaps, xs[i], ys[j], substitution, path, length_left - 1, shape)
    }
  }
}
