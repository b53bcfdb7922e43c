// These tests run the real server on a simulated network, disk and clock.
import server/access_test { Customer }
import server/request_search
import server/scenarios { TestClient, anonymous, as_user, kill, start, stored_rows }

fn with_server(scenario: fn()) { scenarios.run(main, scenario) }

fn enter(path: Str, name: Str) -> TestClient {
  as_user(name).with_login(anonymous().post(path, "name={name}&password={name}+password", :form))
}

fn sign_up(name: Str) -> TestClient { enter("/join", name) }
fn log_in(name: Str) -> TestClient { enter("/login", name) }

test "a statement is saved once for each idempotency key, and survives a crash" with scenarios {
  with_server(() => {
    ann = sign_up("ann").with_header("idempotency-key", "k")
    for _ in 0..2 {
      expect ann.post("/statements", `{"kind":"wanted","title":"a"}`).text_at("author") == "ann"
    }

    kill()
    start([])
    expect stored_rows("statements").size == 1
  })
}

fn set_up_customer(name: Str) -> Customer {
  (owner, spare) = (sign_up(name), log_in(name))
  Customer { people: [owner], leavers: [(spare, spare.new_request("POST", "/logout", ""))] }
}

test "no route lets one member act as another" with scenarios {
  set_time_limit(5m)
  access_test.run(with_server, set_up_customer)
}

test "no sequence of requests breaks a rule" (seed: request_search.Seed) with scenarios {
  request_search.run(with_server, seed, set_up_customer)
}
