// A service that stacks asset packs into one folder tree for each realm. NOTES.md lists the rules
// that must always hold, and README.md says what checks each of them.

import cores
import settings
import system
import server/attachments
import server/auth
import server/config
import server/http
import server/members
import server/saved_state
import ./accounts
import ./packs
import ./state { database }
import ./keys
import ./pack_entries
import ./realms
import ./releases
import ./browse
import ./preview
import ./privacy
import ./queries
import ./agreement
import ./sweep

pub const store_options = saved_state.Options {
  files: attachments.Options { max_bytes_per_owner: 200 << 30, max_files_per_owner: 500_000 },

  // An activation is one change, so that nobody sees half of it. The largest writes about 400 MB.
  max_change_bytes: 512 << 20,
}

fn add_routes(edit router: http.Router<Text>) {
  accounts.add_routes(edit router)
  packs.add_routes(edit router)
  pack_entries.add_routes(edit router)
  realms.add_routes(edit router)
  releases.add_routes(edit router)
  preview.add_routes(edit router)
  keys.add_routes(edit router)
  browse.add_routes(edit router)
  sweep.add_job(edit router)
  router.health("/healthz", () => true)
}

fn sign_in(request: http.SignInRequest) -> auth.SignIn<Text> {
  members.identify_caller(request, database.members())
}

pub fn main() { serve(store_options) }

pub fn serve(options: saved_state.Options) {
  // Saving a large activation takes steps of over a second, and the store may have any request that
  // writes do one of them. So every route needs more than the usual `cpu`, as slow/busy.py shows.
  claim before http.serve(config: used) { used.cpu >= 5s }

  system.private_file_modes()  // so that this machine's other users can't read what it saves
  host = settings.host("HOST") else "127.0.0.1"
  port = settings.port("PORT") else 8080

  http_config = http.Config { max_body: 65_536, staff_role: accounts.lead_rank, cpu: 5s }

  // Check the settings first, since opening the data may upgrade it, and that can't be undone.
  http_config.validate(host)
  with saved_state.Store = database.open(options) {
    members.add_admin_from_env("LEAD_NAME", "LEAD_PASSWORD", database, accounts.first_lead_rank)
    cores.each(config.core_count(port), _ => {
      http.serve(
        host,
        port,
        http_config,
        sign_in,
        http.coded_errors,
        add_routes,
        store: database.upkeep(),
        order: queries.KnownOnly {},
      )
    })
  }
}
