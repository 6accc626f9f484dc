// Starting the built server and calling it, for the scripts in test/.
import exec
import json
import settings
import web

// Starts the server, and waits until it says that it's ready.
pub fn start(variables: List<exec.EnvVar> = [], log: exec.Stdio = :inherit) -> exec.Child {
  program = settings.program("PROGRAM") else panic("PROGRAM isn't set")
  options = exec.Start {
    output: :pipe,
    error: log,
    settings: variables,
    overrides: exec.any_environment(),
  }

  :started(server) = exec.start(program, options) else panic("the server didn't start")
  if Exec.stream(server, :output)?.next() is none { panic("the server didn't start") }
  server
}

pub fn stop_cleanly(server: exec.Child) {
  if exec.stop(server, :term, 10s) is not :exited(0) { panic("the server didn't stop cleanly") }
}

pub fn call(client: web.Client, method: Str, path: Url, body: Str = "\{}") -> json.Doc {
  reply = client.request(path, web.Request { method, body: :json(body) })
  json.parse(if reply.body.is_empty() { "\{}".bytes } else { reply.body[..] })
}

// For a request that may be refused. A lost one has no status.
pub fn status_of(client: web.Client, method: Str, path: Url, body: Str) -> u16? {
  client.send(path, web.Request { method, body: :json(body) }).status()
}

pub fn get(client: web.Client, path: Url) -> json.Doc { json.parse(client.get(path).body) }

pub fn join(url: Url, name: Str) -> web.Client { sign_in(url, "/join", name) }

pub fn log_in(url: Url, name: Str) -> web.Client { sign_in(url, "/login", name) }

fn sign_in(url: Url, path: Url, name: Str) -> web.Client {
  guest = web.Client { site: web.site(url) }
  login = json.object().put("name", name).put("password", "a long password").finish()
  token = call(guest, "POST", path, login).at("token").text()
  web.Client { site: web.site(url), auth: web.bearer_from_secret(token, url) }
}
