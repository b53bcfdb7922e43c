// What the scripts do with the built server. Each is given the program's path in PROGRAM, a free
// port in PORT, and that port's address in URL.
import exec
import json { Json }
import settings
import tasks
import web

data Login is Json { name: Text, password: Text }
data Session is Json { token: Text }
data Invitee is Json { name: Text }
data Invitation is Json { code: Text }
data Joining is Json { name: Text, password: Text, code: Text }
data Draft is Json { kind: Text, title: Text, note: Text, formula: Text, assumptions: List<Text> }
pub data Statement is Json { id: Text, derivation: Text?, is_searching: Bool, undecided_count: Int }
data Heading is Json { kind: Text }
data Headings is Json { items: List<Heading> }

const maintainer = Login { name: "emmy", password: "a long password" }

// Starts the server, and waits until it says that it's ready.
pub fn start() -> exec.Child {
  program = settings.program("PROGRAM") else panic("PROGRAM isn't set")
  options = exec.Start {
    output: :pipe,
    error: :inherit,
    overrides: exec.any_environment(),
    env: [
      exec.Variable { name: "MAINTAINER_NAME", value: maintainer.name },
      exec.Variable { name: "MAINTAINER_PASSWORD", value: maintainer.password },
    ],
  }

  :started(server) = exec.start(program, options) else panic("the server didn't start")
  if Exec.stream(server, :output)?.next() is none { panic("the server didn't start") }
  server
}

// Returns the maintainer's client.
pub fn log_in() -> web.Client { begin_session("/login", json.encode(maintainer)) }

// Has the maintainer invite a member, and returns that member's client.
pub fn sign_up(api: web.Client, name: Str) -> web.Client {
  code = api.post_json<Invitation>("/invitations", json.encode(Invitee { name })).code
  begin_session("/join", json.encode(Joining { name, password: "another password", code }))
}

fn begin_session(path: Url, body: json.Whole) -> web.Client {
  url = settings.url("URL") else panic("URL isn't set")
  var api = web.Client { site: web.site(url) }
  token = api.post_json<Session>(path, body).token
  api.auth = web.bearer_from_secret(copy token, url)
  api
}

pub fn post(api: web.Client, kind: Str, formula: Str, assumptions: List<Text> = []) -> Text {
  draft = Draft { kind, title: "é".repeat(200), note: "é".repeat(2_000), formula, assumptions }
  api.post_json<Statement>("/statements", json.encode(draft)).id
}

pub fn when_searched(api: web.Client, id: Str) -> Statement {
  for _ in 0..600 {
    statement = api.get_json<Statement>("/statements/{id}")
    if not statement.is_searching { return statement }
    _ = tasks.sleep(100ms)
  }

  panic("the search didn't end")
}

pub fn call_of(name: Str, arguments: [Text]) -> Text { "{name}({arguments.join(", ")})" }

pub fn kinds_in(api: web.Client, path: Url) -> List<Text> {
  api.get_json<Headings>(path).items.map(item => item.kind)
}
