// Replaces a few tiny entries again and again, each time under a new idempotency key. The built
// server has too little memory to keep that many keys.
import exec
import settings
import tasks
import web
import ./support/contest { announce, announcement_of, enter, entry_of, example_brief, example_plan }
import ./support/server { join, start, stop_cleanly }
import /src/plan { Plan, Room }

fn main() {
  url = settings.url("URL") else panic("URL isn't set")
  server = start([exec.EnvVar { name: "STET_MEMORY", value: "32M" }], log: :discard)
  (town, ann) = (join(url, "town"), join(url, "ann"))
  strangers = List.filled_by(32, i => join(url, "stranger{i}"))
  id = announce(town, announcement_of(example_brief(), Clock.now() + 1h))

  tiny_entry = entry_of("x", Plan { rooms: [Room { floor: 0, x: 0, y: 0, width: 1, depth: 1 }] })
  _ = tasks.map(strangers, stranger => {
    for i in 0..3_000 {
      headers: [(Str, Str)] = [("idempotency-key", "key-{i}")]
      request = web.Request { method: "PUT", headers, body: :json(tiny_entry) }
      _ = stranger.request("/competitions/{id}/entry", request)
    }
  })

  _ = enter(ann, id, entry_of("Ann", example_plan()))
  stop_cleanly(server)
}
