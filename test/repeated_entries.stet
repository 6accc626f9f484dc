// Replaces a few tiny entries again and again, each time under a new idempotency key. The built
// server has too little memory to keep that many keys.
import exec
import json
import settings
import tasks
import web
import ./support/server { call, join, start }

const example_brief: [u8] = embed "../example/brief.json"
const example_plan: [u8] = embed "../example/plan.json"

const tiny_entry =
  `{"author": "x", "plan": {"rooms": [{"floor": 0, "x": 0, "y": 0, "width": 1, "depth": 1}]}}`

fn main() {
  url = settings.url("URL") else panic("URL isn't set")
  server = start([exec.EnvVar { name: "STET_MEMORY", value: "32M" }], log: :discard)
  (town, ann) = (join(url, "town"), join(url, "ann"))
  strangers = List.filled_by(32, i => join(url, "stranger{i}"))
  terms = json.object()
    .put("title", "School")
    .put("closes_at", "{Clock.now() + 1h}")
    .put("jurors", List<Text>.filled(1, "town"))
    .put("brief", json.decode<json.Tree>(example_brief))
  id = call(town, "POST", "/competitions", terms.finish()).at("id").text()

  _ = tasks.map(strangers, stranger => {
    for i in 0..3_000 {
      headers: [(Str, Str)] = [("idempotency-key", "key-{i}")]
      request = web.Request { method: "PUT", headers, body: :json(tiny_entry) }
      _ = stranger.request("/competitions/{id}/entry", request)
    }
  })

  entry = json.object().put("author", "Ann").put("plan", json.decode<json.Tree>(example_plan))
  _ = call(ann, "PUT", "/competitions/{id}/entry", entry.finish())
  if exec.stop(server, :term, 10s) is not :exited(0) { panic("the server didn't stop cleanly") }
}
