// Starts the built server on data from a version that kept every administrator that it had added.
import exec
import web
import ./built { restore, signed_in, start }

// Both root and ruth are administrators.
const saved = embed "old_data/before_one_administrator/data/"

// Each status is for `GET /people`.
fn check_start(named: Literal?, for_root: u16, for_ruth: u16) {
  server = start(named)
  for (name, status) in [("root", for_root), ("ruth", for_ruth)] {
    if signed_in("/login", name).send("/people", web.Request {}).status() != status {
      panic("the wrong people are administrators")
    }
  }

  _ = exec.stop(server, :kill, 0s)
}

fn main() {
  restore(saved)
  check_start(none, for_root: 200, for_ruth: 200)
  check_start("ruth", for_root: 403, for_ruth: 200)
  check_start("root", for_root: 403, for_ruth: 200)
}
