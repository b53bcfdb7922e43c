// Starts the server on data that earlier versions wrote.
import json
import server/auth
import server/http
import server/members
import server/rules
import server/saved_state { Tx }
import server/scenarios { kill, run_command, start, wait }
import server/store
import server/verbs { Verbs }
import ./support/clients {
  column_of, declare, ids_in, log_in, maintainer_settings, matches_of, mute, status_of,
  try_logging_in, want,
}
import ../fixtures
import ../main as server
import ../matches { Substitution }
import ../pair { PairKey }
import ../search
import ../statement { Statement }
import ../term { Swaps }

data OldMatch { substitution: Substitution, unmet_count: Size, id: Text, found_at: Moment }

data OldPair {
  request_author_id: Text,
  lemma_author_id: Text,
  saved: OldMatch?,
  is_undecided: Bool,
}

type OldState {
  statements: store.Table<Text, Statement> = store.Table(),
  interim_swaps: store.Table<Text, Swaps> = store.Table(),
  pairs: store.Table<PairKey, OldPair> = store.Table(),
}

OldState is store.Tables

OldState is saved_state.Stored {
  keeps_members = true

  fn rules(_before: OldState, _after: OldState, edit _tx: Tx) {}
}

const old_database = saved_state.Database<OldState>.new()

fn save_old_board() {
  with saved_state.Store = old_database.open() {
    old_database.change(rules.no_caller(), (state, tx) => {
      for text in ["?a / ?a = 1 if ?a != 0", "pi != 0"] {
        state.statements.insert(tx.new_id(), fixtures.lemma(text))
      }

      for text in ["pi / pi = 1", "e / e = 1"] {
        state.statements.insert(tx.new_id(), fixtures.request(text))
      }
    })

    old_database.close()
  }
}

// Saves the request, and its match with the lemma, which leaves one assumption.
fn OldState.want(edit self, edit tx: Tx, lemma_id: Str, text: Str) {
  lemma = @statements.get(lemma_id) else panic("the lemma is posted first")
  request = fixtures.request(text, lemma.author_id)
  key = PairKey { request_id: tx.new_id(), lemma_id }
  substitution = search.best_substitution(Set(), lemma.sequent, request.sequent).substitution
    else panic("they match")
  @statements.insert(key.request_id, request)
  @pairs.insert(key, OldPair {
    request_author_id: lemma.author_id,
    lemma_author_id: lemma.author_id,
    saved: OldMatch { substitution, unmet_count: 1, id: tx.new_id(), found_at: tx.now },
    is_undecided: false,
  })
}

// Only the first request was answered while `+` was swapped. The last came after that.
fn save_old_matches() {
  with saved_state.Store = old_database.open() {
    members.add_admin_from_env("MAINTAINER_NAME", "MAINTAINER_PASSWORD", old_database, 1)
    old_database.change(rules.no_caller(), (state, tx) => {
      emmy = tx.members.any_by_name("emmy") else panic("she has just been added")
      lemma_id = tx.new_id()
      state.statements.insert(lemma_id, fixtures.lemma("p(?a + ?b) if q(?a)", emmy.id))
      for text in ["p(1 + 2) if q(2)", "p(3 + 4) if q(5)", "p(5 + 6)"] {
        state.want(edit tx, lemma_id, text)
      }

      state.interim_swaps.insert(tx.new_id(), Set.of<Text>(["+"]))
      state.want(edit tx, lemma_id, "p(7 + 8) if q(8)")
    })

    old_database.close()
  }
}

// The earliest builds kept no record of a change of swaps, unless searches were under way.
fn save_unrecorded_reopening() {
  with saved_state.Store = old_database.open() {
    members.add_admin_from_env("MAINTAINER_NAME", "MAINTAINER_PASSWORD", old_database, 1)
    old_database.change(rules.no_caller(), (state, tx) => {
      emmy = tx.members.any_by_name("emmy") else panic("she has just been added")
      lemma_id = tx.new_id()
      state.statements.insert(lemma_id, fixtures.lemma("?a = ?b if ?a <= ?b; ?b <= ?a", emmy.id))
      state.want(edit tx, lemma_id, "?x + 1 = ?y if ?x + 1 <= ?y; ?y <= 1 + ?x")
    })

    old_database.close()
  }
}

// The parser used to keep the micro sign and the letter mu apart.
fn save_twin_letters() {
  with saved_state.Store = old_database.open() {
    members.add_admin_from_env("MAINTAINER_NAME", "MAINTAINER_PASSWORD", old_database, 1)
    old_database.change(rules.no_caller(), (state, tx) => {
      emmy = tx.members.any_by_name("emmy") else panic("she has just been added")
      lemma = fixtures.lemma("two(?a, ?b)", emmy.id)
      state.statements.insert(tx.new_id(), Statement {
        ..lemma,
        variable_names: ["\u{b5}", "\u{3bc}"],
      })
    })

    old_database.close()
  }
}

// Makes the maintainer, and lets them log in.
fn serve_old_logins() {
  with saved_state.Store = old_database.open() {
    members.add_admin_from_env("MAINTAINER_NAME", "MAINTAINER_PASSWORD", old_database, 1)
    http.serve(
      "127.0.0.1",
      8090,
      http.Config {},
      auth.no_sign_in,
      routes: router => router.with(members.slow, group => {
        group.write("POST /login", (_: http.Anyone<http.NoLimit>, request: http.Request) => {
          members.log_in_by_name(request, old_database)
        })
      }),
      store: old_database.upkeep(),
    )
  }
}

fn main() -> u8 {
  if Env.get("BUILD") == "old" {
    serve_old_logins()
    return 0
  }

  [command] = Env.args() else return server.main()
  match command {
    "old" => save_old_board()
    "old-matches" => save_old_matches()
    "twin-letters" => save_twin_letters()
    else => save_unrecorded_reopening()
  }

  0
}

test "requests from before there were derivations are searched for one" with scenarios {
  scenarios.run(main, autostart: false, settings: maintainer_settings, () => {
    expect run_command("old").exit_code == 0
    start([])
    wait(5s)
    requests = log_in("emmy").get("/statements?kind=wanted")
    expect column_of(requests, "derivation") == ["none", "found"]
    expect column_of(requests, "is_searching") == ["false", "false"]
  })
}

test "a mute hides the matches from before there were mutes, unless they may have been answers"
    with scenarios {
  scenarios.run(main, autostart: false, settings: maintainer_settings, () => {
    expect run_command("old-matches").exit_code == 0
    start([])
    emmy = log_in("emmy")
    expect ids_in(emmy.get("/notices")).size == 4
    _ = mute(emmy, ids_in(emmy.get("/statements?kind=proved"))[0])
    expect column_of(emmy.get("/notices"), "request.formula") == ["p(1 + 2)"]

    // Only the first start has to guess.
    _ = declare(emmy, ["*"])
    kill()
    start([])
    expect column_of(emmy.get("/notices"), "request.formula") == ["p(1 + 2)"]
  })
}

test "a mute hides no reopening, even from a build that kept no record of its swaps"
    with scenarios {
  scenarios.run(main, autostart: false, settings: maintainer_settings, () => {
    expect run_command("unrecorded-reopening").exit_code == 0
    start([])
    emmy = log_in("emmy")
    _ = mute(emmy, ids_in(emmy.get("/statements?kind=proved"))[0])
    poll = emmy.get("/notices")
    expect column_of(poll, "request.status") == ["open"]
    expect poll.json_at("items.0.remaining_assumptions") == `["?y <= ?x + 1"]`
  })
}

test "a lemma from before signs were read as letters keeps its two variables" with scenarios {
  scenarios.run(main, autostart: false, settings: maintainer_settings, () => {
    expect run_command("twin-letters").exit_code == 0
    start(["BUILD=old"])
    emmy = log_in("emmy")
    start(["BUILD=new"])
    expect column_of(emmy.get("/statements"), "formula") == ["two(?\u{b5}, ?\u{3bc})"]

    request = want(emmy, "two(1, 2)")
    expect status_of(emmy, request) == "answered"
    expect matches_of(emmy, request).json_at("items.0.substitution")
      == json.object().put("?\u{b5}", "1").put("?\u{3bc}", "2").finish()
  })
}

test "on old data too, a maintainer's sessions end just when the setting is a new password"
    with scenarios {
  (first, later) =
    (each("emmy password", "x", "a better one"), each("emmy password", "a better one"))
  scenarios.run(main, settings: maintainer_settings + ["BUILD=old"], () => {
    // These are as many as a member may have, so one more would end the first.
    sessions = List.filled_by(20, _ => log_in("emmy"))
    var has_changed = false
    for setting in [first, later] {
      start(["BUILD=new", "MAINTAINER_PASSWORD={setting}"])
      has_changed = has_changed or setting == "a better one"
      for emmy in sessions {
        expect emmy.get("/swaps").status() == if has_changed { 401 } else { 200 }
      }
    }

    for password in ["emmy password", "a better one"] {
      expect try_logging_in("emmy", password).status() == if password == later { 200 } else { 401 }
    }
  })
}

test "whatever fails as it starts on old data, a server keeps no leaked password" with scenarios {
  set_time_limit(2m)
  scenarios.run(main, settings: maintainer_settings + ["BUILD=old"], () => {
    emmy = log_in("emmy")
    simulate(() => start(["BUILD=new", "MAINTAINER_PASSWORD=a better one"]))
    expect emmy.get("/swaps").status() == 401 and try_logging_in("emmy").status() == 401
    expect try_logging_in("emmy", "a better one").status() == 200
  })
}
