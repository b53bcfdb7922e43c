// The Wanted Lemmas Board: members post statements that they want or have proved.
//
// What keeps each of the rules in NOTES.md:
// 1. A substitution is real. Only `matches.verify` makes a Match, and a notice is written from one.
// 2. A request stays open. Those are the claims on `status.of_request`, and meaning.stet has the
//    reason.
// 3. Renaming changes nothing. The parser numbers the variables, matching never sees a name, and
//    renaming.stet shows that the numbers don't matter either.
// 4. Both authors hear, once. rules/follow_ups.stet has a search saved with each statement, the
//    claims on `matcher.compare` say what it finds, and one row is both notices.
//    Only `views.match_notice` leaves one out, for a mute. scenes/match_histories.tests checks the
//    rest.
// 5 and 6. Who may do what. rules/permissions.stet says that, and every route and job is proved to
//    keep it.
// 7. An ending is heard. rules/notices.stet has a notice saved in the change that drops a match,
//    and the claims on `matcher.compare` and `withdrawal.remove_pair` say that it has a new id.
// 8. Joining takes an invitation. rules/permissions.stet lets only a maintainer issue one,
//    `accounts.join` uses it up in the change that makes the account, and package.stet rules out
//    other sign-ups. A member's name is never left with a code, under any spelling.
//    scenes/admission.tests and scenes/removal.tests check that.
// 9. A derivation is real. `views.standing_derivation` shows one only if `derivation.is_derivation`
//    passes it on the board of the moment, and meaning.stet has the reason.
// 10. A derivation that comes or goes is heard. rules/follow_ups.stet has news or an inquiry saved
//    with whatever may change one, and the claims on `deriver.save_report` say that its notice has
//    a new id. scenes/derivation_histories.tests checks that the news reaches every request that it
//    concerns.
// 11. Mutes are private. rules/permissions.stet lets only their member change them, and the claims
//    on `views.match_notice` say that nobody else's matter. scenes/mutes.tests checks who sees
//    them.
// 12. A mute hides no answer or reopening. `views.match_notice` shows a match that is or was an
//    answer, `matcher.compare` remembers that it was, and old_matches.stet does so for old data.
// 13. A member can always be removed. One row hides all of their statements, and withdrawal.stet
//    limits how many rows and symbols each change drops. withdrawal.tests counts them.
// 14. A replaced password is useless. server/members ends the sessions in the change that saves the
//    new one, and package.stet lets only passwords.stet call it. scenes/passwords.tests has a
//    model.

import cores
import settings
import system
import server/auth
import server/config
import server/http
import server/members
import server/saved_state
import ./accounts
import ./derivation_routes
import ./deriver
import ./match_routes
import ./matcher
import ./mute_routes
import ./notice_routes
import ./old_matches
import ./passwords
import ./recheck
import ./state { database, maintainer_role }
import ./statement_routes
import ./swap_routes
import ./withdrawal

fn add_routes(edit router: http.Router<Text>) {
  accounts.add_routes(edit router)
  passwords.add_routes(edit router)
  statement_routes.add_routes(edit router)
  swap_routes.add_routes(edit router)
  match_routes.add_routes(edit router)
  derivation_routes.add_routes(edit router)
  notice_routes.add_routes(edit router)
  mute_routes.add_routes(edit router)
  matcher.add_jobs(edit router)
  deriver.add_jobs(edit router)
  recheck.add_jobs(edit router)
  withdrawal.add_jobs(edit router)
  router.health("/healthz", () => true)
}

fn sign_in(request: http.SignInRequest) -> auth.SignIn<Text> {
  members.identify_caller(request, database.members())
}

// HOSTS lists the names that the server answers to, and DATA is the folder for its data.
fn main() {
  system.private_file_modes()  // so that this machine's other users can't read what it saves
  host = settings.host("HOST") else "127.0.0.1"
  port = settings.port("PORT") else 8080

  http_config = http.Config {
    max_body: 131_072,  // This has room for the longest statement or list of swaps.
    staff_role: maintainer_role,
    logged_params: ["id"],  // The log shows each write's :id, so it mustn't be a secret.
  }

  // Check the settings first, since opening the data may upgrade it, and that can't be undone.
  http_config.validate(host)
  with saved_state.Store = database.open() {
    members.add_admin_from_env("MAINTAINER_NAME", "MAINTAINER_PASSWORD", database, maintainer_role)
    passwords.follow_settings()
    old_matches.mark_former_answers()
    cores.each(config.core_count(port), _ => {
      http.serve(
        host,
        port,
        http_config,
        sign_in,
        http.coded_errors,
        add_routes,
        store: database.upkeep(),
      )
    })
  }
}
