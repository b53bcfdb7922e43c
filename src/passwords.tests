// Tests changing passwords, on the real server.
import server/scenarios { TestClient, anonymous, as_user, kill, start, wait }
import ./clients {
  change_password, declare, ids_in, log_in, maintainer_settings, mute, offer, sign_up,
  try_logging_in, want,
}
import ./main

fn with_server(scenario: fn()) {
  scenarios.run(main.main, settings: maintainer_settings, scenario)
}

fn is_let_in(member: TestClient) -> Bool {
  status = member.get("/swaps").status()
  expect status is 200 | 401
  status == 200
}

test "a new password ends a member's sessions, and they keep all that's theirs" with scenarios {
  with_server(() => {
    (emmy, ann) = (log_in("emmy"), sign_up("ann"))
    second = log_in("ann")
    _ = (want(ann, "p(1)"), offer(emmy, "p(?n)"), mute(ann, offer(emmy, "?p", ["q"])))
    wait(5s)
    lists: List<Text> = ["/statements?mine=true", "/notices", "/mutes"]
    hers = lists.map(path => ids_in(ann.get(path)))
    expect hers.all(ids => ids.size == 1)

    expect change_password(anonymous(), "ann password", "a better one").status() == 401
    expect change_password(ann, "a wrong guess", "a better one").status() == 403
    expect change_password(ann, "ann password", "x").status() == 400
    expect is_let_in(ann) and is_let_in(second)

    changed = change_password(ann, "ann password", "a better one")
    expect changed.status() == 200 and changed.text_at("name") == "ann"
    kill()
    start([])
    renewed = as_user("ann").with_login(changed)
    expect not is_let_in(ann) and not is_let_in(second) and is_let_in(renewed)
    expect try_logging_in("ann").status() == 401
    expect try_logging_in("ann", "a better one").status() == 200
    expect lists.map(path => ids_in(renewed.get(path))) == hers

    expect change_password(emmy, "emmy password", "a better one").status() == 403
    expect is_let_in(emmy)
  })
}

test "the settings change a maintainer's password, and nobody else's" with scenarios {
  with_server(() => {
    (emmy, ann) = (log_in("emmy"), sign_up("ann"))
    start([])
    expect is_let_in(emmy)

    start(["MAINTAINER_PASSWORD=x"])
    expect is_let_in(emmy) and try_logging_in("emmy").status() == 200

    start(["MAINTAINER_PASSWORD=a better one"])
    expect not is_let_in(emmy) and try_logging_in("emmy").status() == 401
    expect declare(as_user("emmy").with_login(try_logging_in("emmy", "a better one")), []).status()
      == 200
    expect is_let_in(ann)

    start(["MAINTAINER_NAME=ann", "MAINTAINER_PASSWORD=a third password"])
    expect try_logging_in("ann", "a third password").status() == 401
    expect is_let_in(ann) and declare(log_in("ann"), []).status() == 403
  })
}
