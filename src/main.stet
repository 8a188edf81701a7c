// Starts the server, which embeds the built page. Its settings are HOST, PORT, HOSTS, DATA,
// STET_BEHIND_PROXY, ADMIN_EMAIL, ADMIN_PASSWORD and those in mail_settings.stet.

import cores
import settings
import system
import server/backend
import server/backend_password_reset
import server/built_page
import server/compression
import server/config
import server/earlier_pages
import server/http
import server/members
import server/password_reset
import server/private_rows
import server/saved_state
import ./access
import ./people
import ./privacy  // so that its proofs are part of every release
import ./reset
import ./routes
import ./state { database }

// Only access.document can look at a saved filing's title or text.
claim never uses private_rows.read_as except [access.document]

// A person's row copies whether their account can sign in. Only the calls that keep that row in
// step can change the account.
claim never uses members.disable except [people.set_disabled]
claim never uses members.enable except [people.set_disabled]
claim never uses password_reset.invite except [people.Invitation.save]
claim never uses backend_password_reset.finish except [reset.set_password]
claim never uses members.withdraw_invitation except [people.withdraw]
claim never uses members.remove_account except [people.withdraw]
claim never uses password_reset.invite_by_hand
claim never uses members.delete_account
claim never uses members.set_password

// Each call that gives a role, or disables, enables or withdraws an account, claims that a chief
// with an open case leaves the clerks alone. The lines above and this one rule out any other.
claim never uses members.set_role except [people.give_role]

fn main() {
  system.private_file_modes()  // so that this machine's other users can't read what it saves
  host = settings.host("HOST") else "127.0.0.1"
  port = settings.port("PORT") else 8080
  routes.config().validate(host)  // so that a bad setting stops it before it upgrades the data
  var page = built_page.load()
  with saved_state.Store = database.open(state.store_options) {
    // After a deploy, a returning visitor then downloads only what has changed in the scripts.
    earlier_pages.remember(edit page, database.upload_folder().path)
    people.add_first_admin()

    // Up to four cores serve requests. They share what's provided above, and each has its own
    // copy of anything that's created inside this call (stet doc SERVICE.cores).
    cores.each(config.core_count(port), _ => {
      http.serve(
        host,
        port,
        routes.config(),
        routes.identify,
        backend.error_response,
        store: database.upkeep(),
        router => {
          routes.add(edit router)

          router.public_page("GET /*", page)
          router.health("/healthz", () => true)
        },
        order: compression.Gzipped(),
      )
    })
  }
}
