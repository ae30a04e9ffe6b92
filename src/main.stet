// A service that clears boxes of old records for shredding. NOTES.md lists what must always hold.

import cores
import settings
import system
import server/auth
import server/config
import server/http
import server/members
import server/saved_state
import ./administrator
import ./person { administrator_rank }
import ./routes/accounts
import ./routes/batch_signing
import ./routes/batches
import ./routes/boxes
import ./routes/certificates
import ./routes/departments
import ./routes/files
import ./routes/holds
import ./routes/matters
import ./routes/people
import ./routes/schedules
import ./routes/signing
import ./routes/storerooms
import ./state { database }

// An account is an administrator's from when it's added or never, so nobody gets that rank back.
claim before members.set_role(_, _, rank, _, _) { rank < administrator_rank }

fn add_routes(edit router: http.Router<Text>) {
  accounts.add_routes(edit router)
  people.add_routes(edit router)
  departments.add_routes(edit router)
  schedules.add_routes(edit router)
  matters.add_routes(edit router)
  boxes.add_routes(edit router)
  files.add_routes(edit router)
  holds.add_routes(edit router)
  signing.add_routes(edit router)
  certificates.add_routes(edit router)
  storerooms.add_routes(edit router)
  batches.add_routes(edit router)
  batch_signing.add_routes(edit router)
  router.health("/healthz", () => true)
}

fn sign_in(request: http.SignInRequest) -> auth.SignIn<Text> {
  members.identify_caller(request, database.members())
}

pub fn main() {
  system.private_file_modes()  // so that this machine's other users can't read what it saves
  host = settings.host("HOST") else "127.0.0.1"
  port = settings.port("PORT") else 8080
  http_config = http.Config {
    max_body: 131_072,  // enough to move a full box of files with the longest codes
    staff_role: administrator_rank,
    logged_params: ["code", "id"],
  }

  // Check the settings first, since opening the data may upgrade it, and that can't be undone.
  http_config.validate(host)
  with saved_state.Store = database.open() {
    state.mend_once()
    administrator.install()
    cores.each(config.core_count(port), _ => {
      http.serve(
        host,
        port,
        http_config,
        sign_in,
        http.coded_errors,
        add_routes,
        store: database.upkeep(),
      )
    })
  }
}
