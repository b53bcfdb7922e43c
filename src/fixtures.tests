// Statements and boards for the tests that need no server. A statement is written as
// "p if q; r", whose assumptions are q and r.
import ./model { Sample, usual_names }
import ./parser
import ./state { State }
import ./statement { Kind, Statement }
import ./term { Sequent }

pub fn assuming(conclusion: Str, assumptions: [Text]) -> Text {
  if assumptions.is_empty() { conclusion } else { "{conclusion} if {assumptions.join(";")}" }
}

pub fn text_of(sample: Sample, names: [Text] = usual_names) -> Text {
  assuming(sample.conclusion.written(names), sample.assumptions.map(it => it.written(names)))
}

fn parsed(text: Str) -> parser.Parsed {
  (conclusion, assumed) = text.cut_text(" if ")
  var assumptions = List<Text>()
  if assumed is some(listed) {
    for assumption in listed.split(';') { assumptions.push(assumption) }
  }

  parser.parse(conclusion, assumptions)
}

pub fn sequent(text: Str) -> Sequent { parsed(text).sequent }

pub fn statement(kind: Kind, text: Str, author_id: Str = "bob") -> Statement {
  read = parsed(text)
  Statement {
    author_id,
    author_name: "bob",
    kind,
    title: "a fact",
    note: "",
    sequent: read.sequent,
    variable_names: read.variable_names,
    posted_at: Moment.epoch(),
  }
}

pub fn lemma(text: Str, author_id: Str = "bob") -> Statement { statement(:proved, text, author_id) }

pub fn request(text: Str, author_id: Str = "bob") -> Statement {
  statement(:wanted, text, author_id)
}

// Each lemma's id is its position.
pub fn board_with(lemmas: [Text]) -> State {
  var state = State {}
  for index, text in lemmas { state.statements.insert("{index}", lemma(text)) }
  state
}
