// The routes for posting and reading statements. Every member may read the whole board.
import json { Json }
import server/http { Created, Reply, Request, Response, SignedIn }
import server/verbs { Verbs }
import ./state { database }
import ./statement { Kind, Statement, Title }

pub fn add_routes(edit router: http.Router<Text>) { router.write("POST /statements", post) }

data NewStatement is Json { kind: Kind, title: Title }

data StatementView is Json { id: Text, author: Text, kind: Kind, title: Text, posted_at: Moment }

fn view(id: Str, statement: Statement) -> StatementView {
  StatementView {
    id,
    author: statement.author_name,
    kind: statement.kind,
    title: statement.title,
    posted_at: statement.posted_at,
  }
}

fn post(caller: SignedIn<Text>, request: Request, new: NewStatement) -> Response {
  database.write(request, caller, (state, tx) => {
    author = tx.members.get(tx.user_id) else panic("a signed-in caller is a member")
    id = tx.new_id()
    statement = Statement {
      author_id: tx.user_id,
      author_name: author.name,
      kind: new.kind,
      title: new.title,
      posted_at: tx.now,
    }

    state.statements.insert(id, statement)
    Created(view(id, statement)).respond()
  })
}
