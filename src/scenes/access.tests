// Who may call what. These two tests find a new route by themselves.
import server/access_test { Customer }
import server/request_search
import server/scenarios { as_user }
import ./support/clients { change_password, declare, draft, log_in, sign_up, with_server }

fn set_up_customer(name: Str) -> Customer {
  changed = change_password(sign_up(name), "{name} password", "{name} password")
  (owner, spare) = (as_user(name).with_login(changed), log_in(name))
  _ = owner.post("/statements", draft("wanted", "{name}(1)", title: "{name} wants"))
  _ = owner.post("/statements", draft("proved", "{name}(?n)", title: "{name} proves"))
  _ = owner.post("/statements", draft("wanted", "{name}(0, 0)", title: "{name} derives"))
  _ = owner.post(
    "/statements",
    draft("proved", "{name}(?n, 0)", ["{name}(2)"], title: "{name} links"),
  )
  emmy = log_in("emmy")
  _ = declare(emmy, ["+"])
  Customer {
    people: [owner],
    staff: [emmy],
    staff_only: ["PUT /swaps", "POST /invitations", "DELETE /members/*"],
    leavers: [(spare, spare.new_request("POST", "/logout", ""))],
  }
}

test "no route lets one member act as another" with scenarios {
  set_time_limit(5m)
  access_test.run(with_server, set_up_customer, [
    :shared_reply("GET /statements"),
    :shared("GET /statements/:id/*"),
    :shared_input("POST /join", "code"),  // A code works for whoever holds it.

    // Anyone's lemma may be muted, and is then listed. mutes.tests checks whose list it's on.
    :shared_input("PUT /mutes/:lemma_id", "lemma_id"),
    :shared_input("DELETE /mutes/:lemma_id", "lemma_id"),
    :shared_reply("GET /mutes"),
  ])
}

test "no sequence of requests breaks a rule" (seed: request_search.Seed) with scenarios {
  request_search.run(with_server, seed, set_up_customer)
}
