// The keys by which formulas are indexed, so that a statement is only compared with likely
// partners.
//
// A shape is a path of symbols down from the top of a formula, such as "=/2 +/2 0/0 ". It doesn't
// say which argument each step takes, so no swap changes it. Filling in variables only adds shapes,
// so a request has every shape of each lemma that matches it.
import ./term { Term }

const max_path_length = 4

// Includes "", which is the only shape of a lone variable.
pub fn all(term: Term) -> List<Text> {
  var shapes = Set.of<Text>([""])
  add_paths(edit shapes, "", term, max_path_length)
  shapes.keys()
}

// Any one of a lemma's shapes would do as its key, and the longest tends to be the rarest.
pub fn longest(term: Term) -> Text {
  all(term).max_by(shape => shape.size) else panic("every term has the empty shape")
}

fn add_paths(edit shapes: Set<Text>, above: Str, term: Term, length_left: Int) {
  if length_left > 0 and term is :apply(symbol, arguments) {
    path = "{above}{symbol}/{arguments.size} "
    shapes.add(path)
    for argument in arguments { add_paths(edit shapes, path, argument, length_left - 1) }
  }
}
