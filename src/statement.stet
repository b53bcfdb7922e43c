// A statement on the board, as it's stored.
import json { Json }
import server/store
import ./matches { Substitution, filled, same }
import ./shapes
import ./term { Sequent, Swaps }

pub type Kind = wanted | proved
pub Kind is Json

pub fn Kind.opposite(self) -> Kind {
  if self is :wanted { :proved } else { :wanted }
}

pub type Title = Text where 1 <= it.char_count() <= 200
pub type Note = Text where it.char_count() <= 2_000

pub data Statement {
  author_id: Text,
  author_name: Text,
  kind: Kind,
  title: Title,
  note: Note,
  sequent: Sequent,
  variable_names: List<Text>,  // These are only for showing it.
  posted_at: Moment,
}

// A lemma can match a request only if they share one of these.
pub fn Statement.shapes(self) -> List<Text> {
  match @kind {
    :wanted => shapes.all(@sequent.conclusion)
    :proved => [shapes.longest(@sequent.conclusion)]
  }
}

// So whichever of a matching pair is searched for, one of its shapes is a key of the other.
pub proof fn a_matching_pair_shares_a_shape(
  swaps: Swaps,
  lemma: Statement,
  request: Statement,
  substitution: Substitution,
) {
  require lemma.kind is :proved and request.kind is :wanted
  require same(swaps, filled(lemma.sequent.conclusion, substitution), request.sequent.conclusion)
  claim lemma.shapes() is [shape] and request.shapes().has(shape)

  prove every shape: Text {
    if shapes.has_shape(lemma.sequent.conclusion, shape) {
      shapes.has_shape(request.sequent.conclusion, shape)
    }
  } by {
    shapes.a_match_keeps_shapes(
      swaps, lemma.sequent.conclusion, request.sequent.conclusion, substitution, shape,
    )
  }
}

pub data StatementIndexes {
  shape: store.Index<(Text, Text)>,
  request_operator: store.Index<Text>,
  author: store.Index<Text>,
  listing: store.Index<(Text, Text)>,
}

pub StatementIndexes is store.Indexes<Text, Statement> {
  fn add_keys(edit self, _id: Text, statement: Statement) {
    // A search among one kind of statement never meets the other kind.
    claim every key: (Text, Text) {
      if @shape.has(key) { (old @shape).has(key) or key.0 == statement.kind.name }
    }

    // A search can find it by each of its shapes, and a recheck by each of a request's operators.
    claim every shape in statement.shapes() { @shape.has((statement.kind.name, shape)) }
    claim if statement.kind is :wanted {
      every symbol: Text {
        if statement.sequent.has_operator(symbol) { @request_operator.has(symbol) }
      }
    }

    // Removing a member withdraws their statements, and nobody else's.
    claim every id: Text {
      @author.has(id) == ((old @author).has(id) or id == statement.author_id)
    }

    for shape in statement.shapes() {
      invariant every key: (Text, Text) {
        if @shape.has(key) { (old @shape).has(key) or key.0 == statement.kind.name }
      }

      @shape.add((statement.kind.name, shape))
    }

    if statement.kind is :wanted {
      operators = statement.sequent.operators().keys()
      for done, symbol in operators {
        invariant every i in 0..done { @request_operator.has(operators[i]) }

        @request_operator.add(symbol)
      }
    }

    @author.add(statement.author_id)
    @listing.add(listing(none, none))
    @listing.add(listing(none, statement.kind))
    @listing.add(listing(statement.author_id, none))
    @listing.add(listing(statement.author_id, statement.kind))
  }
}

// The index key of the statements by one author and of one kind. None stands for any.
pub fn listing(author_id: Str?, kind: Kind?) -> (Text, Text) {
  (author_id else "", kind?.name else "")
}
