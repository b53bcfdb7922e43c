// The routes for posting, reading and withdrawing statements. Every member may read the whole
// board.
import error
import json { Json }
import server/http { Created, Reply, Request, Response, SignedIn }
import server/verbs { Verbs }
import ./derivation_finding { Verdict }
import ./matcher
import ./parser { SyntaxError }
import ./state { database, maintainer_role }
import ./statement { Kind, Note, Statement, Title, listing }
import ./status { Status }
import ./views { Page, PageSize, StatementView }
import ./withdrawal

pub fn add_routes(edit router: http.Router<Text>) {
  router.write("POST /statements", post)
  router.read("GET /statements", list)
  router.read("GET /statements/:id", show)
  router.write("DELETE /statements/:id", withdraw)
}

type Assumptions = List<Text> where it.size <= 20

data NewStatement is Json {
  kind: Kind,
  title: Title,
  note: Note = "",
  formula: Text,
  assumptions: Assumptions = [],
}

fn post(caller: SignedIn<Text>, request: Request, new: NewStatement) -> Response {
  parsed = parser.parse(new.formula, new.assumptions) catch e { fail bad_formula(e) }
  database.write(request, caller, (state, tx) => {
    author = tx.members.get(tx.user_id) else panic("a signed-in caller is a member")
    id = tx.new_id()
    statement = Statement {
      author_id: tx.user_id,
      author_name: author.name,
      kind: new.kind,
      title: new.title,
      note: new.note,
      sequent: parsed.sequent,
      variable_names: parsed.variable_names,
      posted_at: tx.now,
    }

    state.statements.insert(id, statement)
    matcher.start_search(edit state, id, statement, tx.now)
    Created(views.statement(state, state.swappable(), id, statement)).respond()
  })
}

fn bad_formula(e: SyntaxError) -> error.Error {
  field: Text = if e.assumption is some(index) { "assumptions[{index}]" } else { "formula" }
  refusal = error.bad_request("at character {e.column}: {e.problem.message}", code: "bad_formula")
  error.with_field(refusal, field)
}

data Filter is http.Query {
  kind: Kind?,
  status: Status?,
  derivation: Verdict?,
  mine: Bool = false,
  from: Text = "",
  limit: PageSize = 50,
}

fn Filter.listing(self, caller_id: Str) -> (Text, Text) {
  is_for_requests = @status is not none or @derivation is not none
  kind: Kind? = if @kind is none and is_for_requests { :wanted } else { @kind }
  listing(if @mine { some(caller_id) } else { none }, kind)
}

fn Filter.passes(self, view: StatementView) -> Bool {
  (@status is none or @status == view.status)
    and (@derivation is none or @derivation == view.derivation)
}

fn list(caller: SignedIn<Text>, request: Request, filter: Filter) -> Page<StatementView> {
  database.read(request, state => {
    swaps = state.swappable()
    rows = state.statements.all_with_key(it => it.listing, filter.listing(caller.id))
    views.page(rows.reversed().page(filter.from, filter.limit, (id, statement) => {
      if not state.is_on_board(statement) { return none }
      view = views.statement(state, swaps, id, statement)
      if filter.passes(view) { some(view) } else { none }
    }))
  })
}

fn show(_: SignedIn<Text>, request: Request, id: Str) -> StatementView {
  database.read(request, state => {
    views.statement(state, state.swappable(), id, error.found(state.on_board(id)))
  })
}

// A false lemma could answer every request on the board, so a maintainer may withdraw anyone's.
fn withdraw(caller: SignedIn<Text>, request: Request, id: Str) -> Response {
  database.write(request, caller, (state, tx) => {
    statement = error.found(state.on_board(id))
    if statement.author_id != tx.user_id and tx.role < maintainer_role {
      fail error.forbidden("only its author or a maintainer can withdraw a statement")
    }

    withdrawal.withdraw(edit state, edit tx, id)
    http.empty(204)
  })
}
