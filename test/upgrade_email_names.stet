// Starts the built server on data from the last version that couldn't give a role to someone who
// had joined under an email address.
import exec
import web
import ./built { outcome, restore, send, signed_in, start }
import ./records { sign }

// "frank@example.com" has joined, and the box "oscorp" awaits Finance's approval.
const saved = embed "old_data/before_mending/data/"

fn expect_no_role(client: web.Client) {
  if outcome(client.send("/me", web.Request {})) != "403 no_role" { panic("a role wasn't taken") }
}

fn main() {
  restore(saved)
  var server = start()
  (admin, frank) = (signed_in("/login", "root"), signed_in("/login", "frank@example.com"))
  send(admin, "PUT", "/people/frank@example.com", `{"role":{"approver":"finance"}}`)
  sign(frank, "approve", "/boxes/oscorp")
  _ = admin.request("/people/frank@example.com", web.Request { method: "DELETE" })
  expect_no_role(frank)
  _ = exec.stop(server, :kill, 0s)

  // The second start reads whatever the first one wrote.
  server = start()
  expect_no_role(frank)
  _ = exec.stop(server, :kill, 0s)
}
