// Starts the server, which embeds the built page. Its settings are HOST, PORT, HOSTS, DATA,
// STET_BEHIND_PROXY, ADMIN_EMAIL, ADMIN_PASSWORD and those in mail_settings.stet.

import cores
import settings
import system
import server/backend
import server/built_page
import server/compression
import server/config
import server/earlier_pages
import server/http
import server/members
import server/private_rows
import server/saved_state
import ./access
import ./people
import ./privacy
import ./routes
import ./save_notice
import ./state { database }
import ./timetables

// Only these functions can look inside a saved timetable. The rules only pass or refuse a change.
claim never uses private_rows.read_as except [
  access.own_timetable,
  access.fit_with,
  access.week_seen_by,
  access.new_agreed_times,
  state.State.rules,
]

// A partner's view of the week is only for telling them of a save.
claim never uses access.partners_week except [timetables.save]
claim never uses save_notice.send except [timetables.save]

// Dismissing an admin has to demote the invited accounts too, so there's no other way to do it.
claim never uses members.disable except [people.set_disabled]

claim never uses members.set_role except [
  people.set_role,
  people.set_disabled,
  people.InvitedAccount.save,
]

fn main() {
  system.private_file_modes()  // so that this machine's other users can't read what it saves
  host = settings.host("HOST") else "127.0.0.1"
  port = settings.port("PORT") else 8080
  routes.config().validate(host)  // so that a bad setting stops it before it upgrades the data
  var page = built_page.load()
  with saved_state.Store = database.open(state.store_options) {
    // After a deploy, a returning visitor then downloads only what has changed in the scripts.
    earlier_pages.remember(edit page, database.upload_folder().path)
    people.add_first_admin()

    // Up to four cores serve requests. They share what's provided above, and each has its own
    // copy of anything that's created inside this call (stet doc SERVICE.cores).
    cores.each(config.core_count(port), _ => {
      http.serve(
        host,
        port,
        routes.config(),
        routes.identify,
        backend.error_response,
        store: database.upkeep(),
        router => {
          routes.add(edit router)

          router.public_page("GET /*", page)
          router.health("/healthz", () => true)
        },
        order: compression.Gzipped(),
      )
    })
  }
}
