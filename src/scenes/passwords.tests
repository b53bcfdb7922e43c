// Tests changing passwords, on the real server.
import random { Rng }
import tasks
import server/scenarios { Reply, TestClient, anonymous, as_user, kill, power_loss, start, wait }
import ./support/clients {
  change_password, declare, ids_in, log_in, mute, offer, sign_up, try_logging_in, want, with_server,
}

fn is_let_in(member: TestClient) -> Bool {
  status = member.get("/swaps").status()
  expect status is 200 | 401
  status == 200
}

test "a new password ends a member's sessions, and they keep all that's theirs" with scenarios {
  with_server(() => {
    (emmy, ann) = (log_in("emmy"), sign_up("ann"))
    second = log_in("ann")
    _ = (want(ann, "p(1)"), offer(emmy, "p(?n)"), mute(ann, offer(emmy, "?p", ["q"])))
    wait(5s)
    lists: List<Text> = ["/statements?mine=true", "/notices", "/mutes"]
    hers = lists.map(path => ids_in(ann.get(path)))
    expect hers.all(ids => ids.size == 1)

    expect change_password(anonymous(), "ann password", "a better one").status() == 401
    expect change_password(ann, "a wrong guess", "a better one").status() == 403
    expect change_password(ann, "ann password", "x").status() == 400
    expect is_let_in(ann) and is_let_in(second)

    changed = change_password(ann, "ann password", "a better one")
    expect changed.status() == 200 and changed.text_at("name") == "ann"
    kill()
    start([])
    renewed = as_user("ann").with_login(changed)
    expect not is_let_in(ann) and not is_let_in(second) and is_let_in(renewed)
    expect try_logging_in("ann").status() == 401
    expect try_logging_in("ann", "a better one").status() == 200
    expect lists.map(path => ids_in(renewed.get(path))) == hers

    expect change_password(emmy, "emmy password", "a better one").status() == 403
    expect is_let_in(emmy)
  })
}

test "the settings change a maintainer's password, and nobody else's" with scenarios {
  with_server(() => {
    (emmy, ann) = (log_in("emmy"), sign_up("ann"))
    start([])
    expect is_let_in(emmy)

    start(["MAINTAINER_PASSWORD=x"])
    expect is_let_in(emmy) and try_logging_in("emmy").status() == 200

    start(["MAINTAINER_PASSWORD=a better one"])
    expect not is_let_in(emmy) and try_logging_in("emmy").status() == 401
    expect declare(as_user("emmy").with_login(try_logging_in("emmy", "a better one")), []).status()
      == 200
    expect is_let_in(ann)

    start(["MAINTAINER_NAME=ann", "MAINTAINER_PASSWORD=a third password"])
    expect try_logging_in("ann", "a third password").status() == 401
    expect is_let_in(ann) and declare(log_in("ann"), []).status() == 403
  })
}

const good_passwords: List<Text> = ["emmy password", "ann password", "a better one", "pass phrasé"]
const bad_passwords: List<Text> = ["x", "", "password"]

// `tokens` are those that were given out since the password last changed.
data Account { password: Text, is_maintainer: Bool, tokens: List<TestClient> = [] }

// Who should be let in, by rule 14 in NOTES.md. `ended` has every other token.
type Keys { rng: Rng, accounts: Map<Text, Account>, ended: List<TestClient> = [] }

fn Keys.any_of(edit self, choices: [Text]) -> Text { choices[@rng.below(choices.size)] }

fn Keys.any_password(edit self) -> Text { @any_of(good_passwords + good_passwords + bad_passwords) }

fn Keys.replace_password(edit self, name: Str, password: Str) {
  @ended.append(replace(edit @accounts[name].tokens, []))
  @accounts[name].password = password
}

fn Keys.keep_token(edit self, name: Str, reply: Reply) -> TestClient {
  member = as_user(name).with_login(reply)
  @accounts[name].tokens.push(member)
  member
}

fn Keys.try_changing(edit self) {
  name = @any_of(@accounts.keys())
  account = @accounts[name]
  member = @keep_token(name, try_logging_in(name, account.password))
  given = if @rng.below(4) == 0 { @any_of(good_passwords) } else { account.password }
  is_refused = account.is_maintainer or given != account.password
  chosen = if is_refused { @any_of(good_passwords) } else { @any_password() }
  reply = change_password(member, given, chosen)
  expected = if is_refused { 403 } else if bad_passwords.has(chosen) { 400 } else { 200 }
  expect reply.status() == expected
  if expected != 200 { return }

  @replace_password(name, chosen)
  _ = @keep_token(name, reply)
}

fn Keys.restart(edit self) {
  (written, password) = (@any_of(["emmy", "EMMY", "ann", "sofia"]), @any_password())
  power_loss()
  start(["MAINTAINER_NAME={written}", "MAINTAINER_PASSWORD={password}"])
  if bad_passwords.has(password) { return }

  name = written.lower_ascii()
  account = @accounts.get_or_insert(name, Account { password, is_maintainer: true })
  if account.is_maintainer and account.password != password { @replace_password(name, password) }
}

fn Keys.expect_just_the_latest(edit self) {
  for member in @ended { expect not is_let_in(member) }
  for name, account in copy @accounts {
    for member in account.tokens { expect is_let_in(member) }
    guess = @any_of(good_passwords)
    expect try_logging_in(name, guess).status() == if guess == account.password { 200 } else { 401 }
    member = @keep_token(name, try_logging_in(name, account.password))
    expect declare(member, []).status() == if account.is_maintainer { 200 } else { 403 }
  }
}

test "after any history, just the latest passwords and the tokens since them work" (seed: u64)
    with scenarios {
  set_time_limit(2m)
  with_server(() => {
    var keys = Keys { rng: random.new(seed), accounts: Map() }
    for name in ["emmy", "ann", "bob"] {
      is_maintainer = name == "emmy"
      tokens = [if is_maintainer { log_in(name) } else { sign_up(name) }]
      keys.accounts[name] = Account { password: "{name} password", is_maintainer, tokens }
    }

    for _ in 0..3 {
      for _ in 0..2 {
        if keys.rng.below(2) == 0 { keys.try_changing() } else { keys.restart() }
      }

      keys.expect_just_the_latest()
    }
  })
}

test "whatever fails, a thief who logs in during a change is left with nothing" with scenarios {
  set_time_limit(2m)
  with_server(() => {
    ann = sign_up("ann")
    replies = simulate(() => tasks.map_index(2, n => {
      if n == 0 {
        change_password(ann, "ann password", "a better one")
      } else {
        try_logging_in("ann")
      }
    }))

    wait(2m)
    has_changed = try_logging_in("ann", "a better one").status() == 200
    expect has_changed or replies[0].end is not :status(200)
    expect is_let_in(ann) != has_changed
    expect try_logging_in("ann").status() == if has_changed { 401 } else { 200 }
    if replies[1].end is :status(200) {
      expect is_let_in(as_user("thief").with_login(replies[1])) != has_changed
    }
  })
}

test "of two changes at once, just one is made" with scenarios {
  with_server(() => {
    sessions = [sign_up("ann"), log_in("ann")]
    replies = simulate(only: [], () => {
      tasks.map_index(2, n => change_password(sessions[n], "ann password", "choice number {n}"))
    })

    expect replies.count(reply => reply.status() == 200) == 1
    for n, reply in replies {
      expect (try_logging_in("ann", "choice number {n}").status() == 200) == (reply.status() == 200)
    }
  })
}

test "whatever fails as it starts, a server lets nobody in by a maintainer's old password"
    with scenarios {
  set_time_limit(2m)
  with_server(() => {
    emmy = log_in("emmy")
    simulate(() => start(["MAINTAINER_PASSWORD=a better one"]))
    expect not is_let_in(emmy) and try_logging_in("emmy").status() == 401
    expect try_logging_in("emmy", "a better one").status() == 200
  })
}
