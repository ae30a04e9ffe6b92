// What the scripts share for running the built server.
import exec
import io
import json { Json }
import random { Rng }
import settings
import web

const password = "a long passphrase"

data Session is Json { token: Text }
pub data Review { status: Text, fingerprint: Text }
pub Review is Json

// Starts the server, and waits until it says that it's ready.
pub fn start(administrator: Literal? = "root") -> exec.Child {
  program = settings.program("PROGRAM") else panic("PROGRAM isn't set")
  var options = exec.Start { output: :pipe, error: :inherit, overrides: exec.any_environment() }
  if administrator is some(name) {
    options.settings = [
      exec.EnvVar { name: "ADMIN_NAME", value: "{name}" },
      exec.EnvVar { name: "ADMIN_PASSWORD", value: password },
    ]
  }

  :started(server) = exec.start(program, options) else panic("the server didn't start")
  if Exec.stream(server, :output)?.next() is none { panic("the server didn't start") }
  server
}

// `path` is /join or /login.
pub fn signed_in(path: Url, name: Str) -> web.Client {
  url = settings.url("URL") else panic("URL isn't set")
  var client = web.Client { site: web.site(url) }
  login = json.object().put("name", name).put("password", password)
  client.auth = web.bearer_from_secret(client.post_json<Session>(path, login.finish()).token, url)
  client
}

// Replaces the server's data with these files.
pub fn restore(saved: [(Str, [u8])]) {
  io.remove_tree("data")
  io.make_folders("data")
  for (name, bytes) in saved { io.save("data/{name}", bytes) }
}

pub fn send(client: web.Client, method: Str, path: Url, body: Str) {
  _ = client.request(path, web.Request { method, body: :bytes("application/json", body) })
}

// `role` is JSON.
pub fn appointed(admin: web.Client, name: Str, role: Str) -> web.Client {
  client = signed_in("/join", name)
  send(admin, "PUT", "/people/{name}", `{"role":` + role + "}")
  client
}

// Few letters make the most readings look alike, and many make the most different words.
pub const alphabets: List<Text> = ["a", "ab", "abcdefghijklmnopqrstuvwxy"]

// `size` bytes, such as "a.b.b.a.".
pub fn dotted(edit rng: Rng, letters: Str, size: Int) -> Text {
  List.filled_by(size / 2, _ => "{Char(letters[rng.below(letters.size)])}.").join("")
}

// Looks at the box, and signs for it.
pub fn sign(client: web.Client, action: Str, box: Str = "b1") {
  fingerprint = client.get_json<Review>("/boxes/{box}").fingerprint
  send(
    client,
    "POST",
    "/boxes/{box}/{action}",
    json.object().put("fingerprint", fingerprint).finish(),
  )
}

data Refusal is Json { error: Text }

// Such as "200" or "409 blocked".
pub fn outcome(sent: web.SendResult) -> Text {
  :response(response) = sent else panic("a request got no reply")
  refusal = json.try_decode<Refusal>(response.lossy_text()) else return "{response.status}"
  "{response.status} {refusal.error}"
}

// The same as `send`, but it returns the outcome.
pub fn try_sending(client: web.Client, method: Str, path: Url, body: Str) -> Text {
  outcome(client.send(path, web.Request { method, body: :bytes("application/json", body) }))
}

// Looks at a box or a batch, tries to sign for it, and returns the outcome. `kind` is "boxes" or
// "batches".
pub fn try_signing(client: web.Client, action: Str, kind: Str, code: Str) -> Text {
  fingerprint = client.get_json<Review>("/{kind}/{code}").fingerprint
  seen = json.object().put("fingerprint", fingerprint).finish()
  try_sending(client, "POST", "/{kind}/{code}/{action}", seen)
}

// It waits for longer than the server gives any request, so that it's the server that decides.
pub fn patient(client: web.Client) -> web.Client { web.Client { ..client, timeout: 2m } }

// Registers the department "finance", the schedule "bills", and the contract "c1".
pub fn open_register(officer: web.Client, contract_title: Str) {
  send(officer, "POST", "/departments", `{"code":"finance","title":"Finance"}`)
  send(
    officer,
    "POST",
    "/schedules",
    `{"code":"bills","title":"Bills","period":{"years":7},"start":"last_date"}`,
  )
  contract = json.object().put("code", "c1").put("title", contract_title).put("kind", "contract")
  send(officer, "POST", "/matters", contract.finish())
}

// Registers a box with one file of the same code, which names "c1" and is old enough to go.
pub fn pack_one(officer: web.Client, box: Str, storeroom: Str, title: Str) {
  placement = json.object().put("code", box).put("storeroom", storeroom)
  send(officer, "POST", "/boxes", placement.finish())
  subjects: List<Text> = ["Rent"]
  description = json.object()
    .put("title", title)
    .put("department", "finance")
    .put("subjects", subjects)
    .put("first_date", "2010-01-01")
    .put("last_date", "2010-12-31")
    .put("schedule", "bills")
    .put("matter", "c1")
  file = json.object().put("code", box).put("box", box).object("description", description)
  send(officer, "POST", "/files", file.finish())
}

data Placed is Json { id: Text }

// Returns the hold's id.
pub fn place(counsel: web.Client, subjects: List<Text>) -> Text {
  scope = json.object().put("subjects", subjects)
  hold = json.object().put("title", "Lawsuit").object("scope", scope)
  counsel.post_json<Placed>("/holds", hold.finish()).id
}
