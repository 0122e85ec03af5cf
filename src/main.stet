// Starts the server, which embeds the built page. Its settings are HOST, PORT, HOSTS, DATA,
// STET_BEHIND_PROXY, ADMIN_EMAIL, ADMIN_PASSWORD and those in mail_settings.stet.

import cores
import settings
import system
import server/backend
import server/built_page
import server/compression
import server/config
import server/earlier_pages
import server/http
import server/private_rows
import server/rules
import server/saved_state
import ./access
import ./claims
import ./garden
import ./journal
import ./notices
import ./people
import ./plans
import ./privacy
import ./revisions
import ./routes
import ./state { database }
import ./visits

// Only these functions can look inside a private row. This doesn't cover what they return.
claim never uses private_rows.read_as except [
  state.State.rules,
  access.own,
  access.visits_of,
  access.workload_of,
  access.first_plan,
  access.can_see,
  access.status,
]

// The last two answer from other people's visits. privacy.stet proves that these queries give no
// more away. Only staff can revise dates, and `as_seen` asks only for the status that a card shows.
claim never uses access.can_see except [garden.plants, garden.one, visits.coming, state.State.rules]
claim never uses access.status except [garden.plants, garden.one, revisions.revise, claims.as_seen]

// So that a new feature can't go around `notices.send`, which queues an urgent notice's letter.
claim never uses private_rows.Private.new except [
  notices.send,
  notices.mark_read,
  visits.save,
  plans.set_pace,
  journal.record_claim,
]

fn main() {
  system.private_file_modes()  // so that this machine's other users can't read what it saves
  host = settings.host("HOST") else "127.0.0.1"
  port = settings.port("PORT") else 8080
  routes.config().validate(host)  // so that a bad setting stops it before it upgrades the data
  var page = built_page.load()
  with saved_state.Store = database.open(state.store_options) {
    // After a deploy, a returning visitor then downloads only what has changed in the scripts.
    earlier_pages.remember(edit page, database.upload_folder().path)
    people.add_first_admin()
    database.change(rules.no_caller(), (db, _) => claims.date_old_claims(edit db))

    // Up to four cores serve requests. They share what's provided above, and each has its own
    // copy of anything that's created inside this call (stet doc SERVICE.cores).
    cores.each(config.core_count(port), _ => {
      http.serve(
        host,
        port,
        routes.config(),
        routes.identify,
        backend.error_response,
        store: database.upkeep(),
        router => {
          routes.add(edit router)

          router.public_page("GET /*", page)
          router.health("/healthz", () => true)
        },
        order: compression.Gzipped(),
      )
    })
  }
}
