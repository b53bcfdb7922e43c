// Starts the real server on data from before there were derivations.
import server/rules
import server/saved_state { Tx }
import server/scenarios { run_command, start, wait }
import server/store
import ./clients { column_of, log_in, maintainer_settings }
import ./libraries
import ./main as server
import ./statement { Statement }

type OldState { statements: store.Table<Text, Statement> = store.Table() }
OldState is store.Tables

OldState is saved_state.Stored {
  keeps_members = true

  fn rules(_before: OldState, _after: OldState, edit _tx: Tx) {}
}

const old_database = saved_state.Database<OldState>.new()

fn save_old_board() {
  with saved_state.Store = old_database.open() {
    old_database.change(rules.no_caller(), (state, tx) => {
      for text in ["?a / ?a = 1 if ?a != 0", "pi != 0"] {
        state.statements.insert(tx.new_id(), libraries.lemma(text))
      }

      for text in ["pi / pi = 1", "e / e = 1"] {
        state.statements.insert(tx.new_id(), Statement { ..libraries.lemma(text), kind: :wanted })
      }
    })

    old_database.close()
  }
}

fn main() -> u8 {
  if Env.args().is_empty() { return server.main() }
  save_old_board()
  0
}

test "requests from before there were derivations are searched for one" with scenarios {
  scenarios.run(main, autostart: false, settings: maintainer_settings, () => {
    expect run_command("old").exit_code == 0
    start([])
    wait(5s)
    requests = log_in("emmy").get("/statements?kind=wanted")
    expect column_of(requests, "derivation") == ["none", "found"]
    expect column_of(requests, "is_searching") == ["false", "false"]
  })
}
