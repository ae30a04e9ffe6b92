// What the scripts share for running the built server.
import exec
import io
import json { Json }
import settings
import unix
import web

const password = "a long passphrase"

data Session is Json { token: Text }

// Starts the server, and waits until it says that it's ready.
pub fn start(administrator: Literal? = "root", data_folder: Literal = "data") -> exec.Child {
  program = settings.program("PROGRAM") else panic("PROGRAM isn't set")
  var options = exec.Start { output: :pipe, error: :inherit, overrides: exec.any_environment() }
  options.settings = [exec.EnvVar { name: "DATA", value: "{data_folder}" }]
  if administrator is some(name) {
    options.settings += [
      exec.EnvVar { name: "ADMIN_NAME", value: "{name}" },
      exec.EnvVar { name: "ADMIN_PASSWORD", value: password },
    ]
  }

  :started(server) = exec.start(program, options) else panic("the server didn't start")
  if Exec.stream(server, :output)?.next() is none { panic("the server didn't start") }
  server
}

pub fn stop_cleanly(take server: exec.Child) {
  // On Windows, :term is a kill.
  stopped = exec.stop(server, :term, 10s)
  if stopped is not :exited(0) and Process.system() is not :windows {
    panic("the server didn't stop cleanly")
  }
}

// `path` is /join or /login.
pub fn signed_in(path: Url, name: Str) -> web.Client {
  url = settings.url("URL") else panic("URL isn't set")
  var client = web.Client { site: web.site(url) }
  login = json.object().put("name", name).put("password", password)
  client.auth = web.bearer_from_secret(client.post_json<Session>(path, login.finish()).token, url)
  client
}

// Replaces the server's data with these files.
pub fn restore(saved: [(Str, [u8])]) {
  io.remove_tree("data")
  io.make_folders("data")
  for (name, bytes) in saved { io.save("data/{name}", bytes) }
}

pub fn send(client: web.Client, method: Str, path: Url, body: Str) {
  _ = client.request(path, web.Request { method, body: :bytes("application/json", body) })
}

// `role` is JSON.
pub fn appointed(admin: web.Client, name: Str, role: Str) -> web.Client {
  client = signed_in("/join", name)
  send(admin, "PUT", "/people/{name}", `{"role":` + role + "}")
  client
}

data Refusal is Json { error: Text }

// Such as "200" or "409 blocked".
pub fn outcome(sent: web.SendResult) -> Text {
  :response(response) = sent else panic("a request got no reply")
  refusal = json.try_decode<Refusal>(response.lossy_text()) else return "{response.status}"
  "{response.status} {refusal.error}"
}

// The same as `send`, but it returns the outcome.
pub fn try_sending(client: web.Client, method: Str, path: Url, body: Str) -> Text {
  outcome(client.send(path, web.Request { method, body: :bytes("application/json", body) }))
}

// It waits for longer than the server gives any request, so that it's the server that decides.
pub fn patient(client: web.Client) -> web.Client { web.Client { ..client, timeout: 2m } }

// Any call that takes over 10 s fails the script.
pub fn hurried(client: web.Client) -> web.Client { web.Client { ..client, timeout: 10s } }
