// Changing passwords. A member changes their own, and the settings change a maintainer's. Either
// ends all of that account's sessions.
import error
import settings
import server/account
import server/http { Request, Response, SignedIn }
import server/members
import server/rules
import server/verbs { Verbs }
import ./old_passwords
import ./state { database, maintainer_role }

pub fn add_routes(edit router: http.Router<Text>) {
  router.with(members.slow, group => group.write("POST /password", change))
}

fn change(caller: SignedIn<Text>, request: Request) -> Response {
  claim if caller.role >= maintainer_role { members.new_password never called }

  if caller.role >= maintainer_role {
    fail error.forbidden("a maintainer's password is set by MAINTAINER_PASSWORD")
  }

  (given, chosen) = (account.password_in(request), account.password_in(request, "new_password"))
  members.new_password(request, caller, given, chosen, database, (_, member) => {
    member.to_response()
  })
}

// Call this before any route runs, so that the old password never gets a turn.
pub fn follow_settings() {
  name = settings.text("MAINTAINER_NAME") else return
  maintainer = database.members().any_by_name(name) else return
  if maintainer.role < maintainer_role { return }

  last = database.state().maintainer_passwords.get(maintainer.id)
  hash = hash_if_new(last) else return
  setting = settings.secret("MAINTAINER_PASSWORD") else panic("it has just been hashed")
  password = members.hash_password(setting.expose(), database)

  // With no session to end, it makes no difference whether the password is new.
  is_unchanged = last is none
    and database.members().has_session(maintainer.id)
    and old_passwords.is_current(members.Login(name, account.Password(setting.expose())))

  database.change(rules.no_caller(), (state, tx) => {
    tx.allow_when_full()
    state.maintainer_passwords.put(maintainer.id, hash)
    if is_unchanged { return }
    members.set_password(edit tx, maintainer.id, password, members.allowed_by_app(), database)
  })
}

// Returns none if the setting matches the last hash, or isn't a valid password.
fn hash_if_new(last: Str?) -> Text? {
  allowed = account.PasswordRules {}
  {
    known = last else return account.hash_env_password("MAINTAINER_PASSWORD", allowed)
    account.hash_env_password_if_changed("MAINTAINER_PASSWORD", allowed, known)
  } catch error.Error(e) {
    if e.status != 500 { fail e }  // A bad setting is a 500, and a shortage of memory is a 503.
    Log.line("the maintainer keeps their password: {e}")
    none
  }
}
