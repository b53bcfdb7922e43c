// Tests who gets onto the board, on the real server.
import json
import server/scenarios { Reply, anonymous }
import ./clients { invite, join, log_in, maintainer_settings }
import ./main

fn with_server(scenario: fn()) {
  scenarios.run(main.main, settings: maintainer_settings, scenario)
}

test "a stranger can't join, and a member joins with the latest code for their name"
    with scenarios {
  with_server(() => {
    expect join("ann", code: none).status() == 403
    expect join("еmmy", code: none).status() == 403

    emmy = log_in("emmy")
    (first, second) = (invite(emmy, "ann"), invite(emmy, "ann"))
    expect first.status() == 201 and second.status() == 201
    code = second.text_at("code")
    expect join("ann", first.text_at("code")).status() == 403
    expect join("bob", code).status() == 403
    expect join("ann", code, password: "x").status() == 400
    expect join("ann", code).text_at("name") == "ann"

    expect invite(emmy, "ann").status() == 409
    expect invite(log_in("ann"), "bob").status() == 403
  })
}
