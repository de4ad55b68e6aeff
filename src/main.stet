// Starts the server, which embeds the built page. Its settings are HOST, PORT, HOSTS, DATA,
// STET_BEHIND_PROXY, ADMIN_EMAIL, ADMIN_PASSWORD and those in mail_settings.stet.

import cores
import settings
import system
import server/backend
import server/built_page
import server/compression
import server/config
import server/earlier_pages
import server/http
import server/members
import server/password_reset
import server/private_rows
import server/saved_state
import ./access
import ./finality
import ./people
import ./privacy
import ./routes
import ./state { database }
import ./verdicts

// A ballot is only looked at for its own voter, to close its vote, or to check a change's rules.
claim never uses private_rows.read_as except [access.own_vote, access.unseal, state.State.rules]
claim never uses access.unseal except [verdicts.close, verdicts.close_collection]

// Otherwise any route could close a copy of the State, and so show an open vote's verdict.
claim never uses verdicts.close except [verdicts.add_routes]
claim never uses verdicts.close_collection except [verdicts.add_routes]

// The same goes for finding out who has voted.
claim never uses state.State.voters except [
  verdicts.close,
  verdicts.close_collection,
  state.State.rules,
]

claim never uses state.State.sealed_ballot except [access.own_vote, access.unseal]

// These three keep track of whose invitations are waiting, and src/people.tests checks how. Any
// other way to send one, or to take someone's access away, could leave a link that still works.
claim never uses password_reset.invite except [people.Invitation.save]
claim never uses members.set_role except [people.set_role, people.Invitation.save]
claim never uses members.disable except [people.set_disabled]

fn main() {
  system.private_file_modes()  // so that this machine's other users can't read what it saves
  host = settings.host("HOST") else "127.0.0.1"
  port = settings.port("PORT") else 8080
  routes.config().validate(host)  // so that a bad setting stops it before it upgrades the data
  var page = built_page.load()
  with saved_state.Store = database.open(state.store_options) {
    // After a deploy, a returning visitor then downloads only what has changed in the scripts.
    earlier_pages.remember(edit page, database.upload_folder().path)
    people.add_first_admin()

    // Up to four cores serve requests. They share what's provided above, and each has its own
    // copy of anything that's created inside this call (stet doc SERVICE.cores).
    cores.each(config.core_count(port), _ => {
      http.serve(
        host,
        port,
        routes.config(),
        routes.identify,
        backend.error_response,
        store: database.upkeep(),
        router => {
          routes.add(edit router)

          router.public_page("GET /*", page)
          router.health("/healthz", () => true)
        },
        order: compression.Gzipped(),
      )
    })
  }
}
