// The routes for the operators whose two arguments may be swapped.
import error
import json { Json }
import server/http { Request, Response, SignedIn, Staff }
import server/verbs { Verbs }
import ./parser
import ./recheck
import ./state { database, State }

pub fn add_routes(edit router: http.Router<Text>) {
  router.read("GET /swaps", show)
  router.write("PUT /swaps", declare)
}

data SwapsView is Json { operators: List<Text> }

fn view(state: State) -> SwapsView { SwapsView { operators: state.swaps.all().keys() } }

fn show(_: SignedIn<Text>, request: Request) -> SwapsView { database.read(request, view) }

type Operators = List<Text> where it.size <= 1_000
data Declaration is Json { operators: Operators }

// The list replaces the one before it, so a mistaken declaration can be taken back.
fn declare(maintainer: Staff<Text>, request: Request, declaration: Declaration) -> Response {
  var symbols = Set<Text>()
  for index, written in declaration.operators {
    symbol = parser.parse_operator(written)
    symbols.add(
      error.check_field("operators[{index}]", symbol, "isn't an infix operator or a name")
    )
  }

  database.write(request, maintainer, (state, tx) => {
    recheck.replace_swaps(edit state, edit tx, symbols)
    http.json_of(200, view(state))
  })
}
