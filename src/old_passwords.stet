// Old data has no record of what MAINTAINER_PASSWORD was, and server/members compares a password
// with its own hash only while it answers a request. So the first start sends itself an empty one,
// on a spare port of the loopback address, before the board's own port is open.
import net
import queue { Queue }
import streams
import tasks
import server/auth
import server/http { Anyone, NoLimit, Request, Response }
import server/members { Login }
import server/verbs { Verbs }
import ./state { database }

// Carries the answer from the server's task to the one that stops it.
shared port Answers = Queue<Bool> { handle }

fn answers(take request: queue.Request<Bool>) -> queue.Response<Bool> { Answers.handle(request) }

// Returns false if it can't tell, so that a leaked password is never kept by mistake.
pub fn is_current(login: Login) -> Bool {
  with Answers = Queue<Bool>.new(1) {
    (_, answer) = tasks.race(
      () => serve(login) catch e { Log.line("can't check the maintainer's password: {e}") },
      () => queue.pop(answers),
    )

    answer is :ok(true)
  }
}

fn serve(login: Login) {
  http.serve(
    "127.0.0.1",
    0,
    http.Config {},
    auth.no_sign_in,
    routes: router => add_routes(edit router, login),
    store: database.upkeep(),
  )
}

fn add_routes(edit router: http.Router<()>, login: Login) {
  router.with(members.slow, group => {
    group.write("POST /", (_: Anyone<NoLimit>, request: Request) => try_out(request, login))
  })

  router.on_ready(port => {
    _ = queue.put(answers, tasks.limit_waits(10s, () => ask(port) catch _ { false }))
  })
}

// Returns whether the server at that port says that the password is right.
fn ask(port: Int) -> Bool {
  connection = net.connect("127.0.0.1", net.Port.of(port) else panic("it's listening there"))
  connection.add("POST / HTTP/1.1\r\nhost: localhost\r\ncontent-length: 0\r\n\r\n")
  var lines = streams.LineReader.new(1_000)
  connection.next_line(edit lines) and lines.line().starts_with("HTTP/1.1 409 ")
}

// Refuses the right password with 409, since another session could end the maintainer's oldest.
fn try_out(request: Request, login: Login) -> Response {
  members.log_in(request, login, database, (_, _) => http.empty(409))
}
