// Logging in and out.
import server/scenarios { anonymous }
import ./support/clients { log_in, sign_up, with_server }

test "logging out ends just that session" with scenarios {
  with_server(() => {
    (first, second) = (sign_up("ann"), log_in("ann"))
    expect second.post("/logout", "").status() == 204
    expect second.get("/notices").status() == 401 and second.post("/logout", "").status() == 401
    expect first.get("/notices").status() == 200
  })
}

test "the health check needs no session" with scenarios {
  with_server(() => { expect anonymous().get("/healthz").status() == 200 })
}
