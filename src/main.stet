// Starts the server, which embeds the built page. Its settings are HOST, PORT, HOSTS, DATA,
// STET_BEHIND_PROXY, ADMIN_EMAIL and ADMIN_PASSWORD.

import cores
import settings
import system
import server/backend
import server/built_page
import server/compression
import server/config
import server/earlier_pages
import server/http
import server/members
import server/password_reset
import server/private_rows
import server/saved_state
import ./access
import ./colleagues
import ./promises
import ./pupils
import ./routes
import ./slips
import ./state { database }

// Only these functions can look inside a pupil's marks, a note or a draw.
claim never uses private_rows.read_as except [
  access.sheet,
  access.marks,
  access.squares,
  access.note,
  access.draw,
  access.standing_of,
  access.winners,
  state.State.rules,
]

// Whoever makes a slip could use it. This function is proved to refuse anyone but a teacher, and to
// record who it was.
claim never uses password_reset.invite_by_hand except [slips.make]

// Each function here is proved to refuse anyone but a teacher.
claim never uses members.set_password except [pupils.new_slip]
claim never uses members.remove_account except [pupils.delete_pupil, colleagues.remove]

// Apart from the first teacher's, only an invitation gives anyone a role.
claim never uses members.set_role except [colleagues.invite, colleagues.add_first_teacher]

fn main() {
  system.private_file_modes()  // so that this machine's other users can't read what it saves
  host = settings.host("HOST") else "127.0.0.1"
  port = settings.port("PORT") else 8080
  routes.config().validate(host)  // so that a bad setting stops it before it upgrades the data
  var page = built_page.load()
  with saved_state.Store = database.open(state.store_options) {
    // After a deploy, a returning visitor then downloads only what has changed in the scripts.
    earlier_pages.remember(edit page, database.upload_folder().path)
    colleagues.add_first_teacher()

    // Up to four cores serve requests. They share what's provided above, and each has its own
    // copy of anything that's created inside this call (stet doc SERVICE.cores).
    cores.each(config.core_count(port), _ => {
      http.serve(
        host,
        port,
        routes.config(),
        routes.identify,
        backend.error_response,
        store: database.upkeep(),
        router => {
          routes.add(edit router)

          router.public_page("GET /*", page)
          router.health("/healthz", () => true)
        },
        order: compression.Gzipped(),
      )
    })
  }
}
