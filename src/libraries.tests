// Boards for the tests that need no server.
import ./parser
import ./state { State }
import ./statement { Statement }
import ./term { Sequent }

// Reads a statement such as "p if q; r", whose assumptions are q and r.
pub fn parsed(text: Str) -> parser.Parsed {
  (conclusion, assumed) = text.cut_text(" if ")
  var assumptions = List<Text>()
  if assumed is some(listed) {
    for assumption in listed.split(';') { assumptions.push(assumption) }
  }

  parser.parse(conclusion, assumptions)
}

pub fn sequent(text: Str) -> Sequent { parsed(text).sequent }

pub fn lemma(text: Str) -> Statement {
  read = parsed(text)
  Statement {
    author_id: "bob",
    author_name: "bob",
    kind: :proved,
    title: "a fact",
    note: "",
    sequent: read.sequent,
    variable_names: read.variable_names,
    posted_at: Moment.epoch(),
  }
}

// Each lemma's id is its position.
pub fn board_with(lemmas: [Text]) -> State {
  var state = State {}
  for index, text in lemmas { state.statements.insert("{index}", lemma(text)) }
  state
}
