// Announcing a competition, and reading its terms.
import json
import time
import server/scenarios { Reply, TestClient, anonymous, kill, start }
import /src/main { with_server }
import /src/samples
import ./support/clients { sign_up }
import ./support/contest { announcement, closing, open_contest }
import ./support/refusals { is_bad_input }

with scenarios

test "every member can read a competition's terms, even after a crash" {
  with_server(() => {
    contest = open_contest()
    ann = sign_up("ann")
    kill()
    start([])
    terms = ann.get(contest.path)
    expect terms.text_at("organizer") == "town" and terms.json_at("jurors") == `["jo","kim","lee"]`
    expect terms.json_at("brief") == json.encode(samples.school_brief())
    expect ann.get("/competitions").text_at("competitions.0.title") == "New school"
    expect ann.get("/competitions/unknown").status() == 404
    expect anonymous().get(contest.path).status() == 401
  })
}

fn announce_titled(town: TestClient, title: Str) -> Reply {
  town.post("/competitions", announcement(["town"]).replace("New school", title))
}

fn titles_on(page: Reply) -> List<Text> {
  List.filled_by(page.int_at("competitions.size"), i => page.text_at("competitions.{i}.title"))
}

test "competitions are listed in the order of their announcements, up to 100 to a page" {
  with_server(() => {
    town = sign_up("town")
    for title in ["C", "A", "B"] { expect announce_titled(town, title).status() == 201 }
    first = town.get("/competitions?limit=2")
    expect titles_on(first) == ["C", "A"]
    last = town.get("/competitions?limit=2&from={first.text_at("next")}")
    expect titles_on(last) == ["B"] and not last.body.contains(`"next"`)
    for limit in [0, 101] {
      expect is_bad_input(town.get("/competitions?limit={limit}"), "limit")
    }
  })
}

test "a title has up to 200 characters, and isn't blank" {
  with_server(() => {
    town = sign_up("town")
    expect announce_titled(town, "é".repeat(200)).status() == 201
    for title in ["é".repeat(201), " "] {
      expect is_bad_input(announce_titled(town, title), "title")
    }
  })
}

test "a competition needs a closing time in the future, and a jury of members" {
  with_server(() => {
    town = sign_up("town")
    _ = sign_up("jo")
    for (body, field) in [
      (announcement(["jo"], closes_at: closing - 15h), "closes_at"),
      (announcement([]), "jurors"),
      (announcement(["jo", "nobody"]), "jurors[1]"),
      (announcement(["jo", "town", "jo"]), "jurors[2]"),
    ] {
      refusal = town.post("/competitions", body)
      expect is_bad_input(refusal, field)
    }
  })
}

test "round_seconds is a whole number up to 30 days, and a day if it's left out" {
  with_server(() => {
    town = sign_up("town")
    for (given, shown) in [(none, 86_400), (some(0), 0), (some(2_592_000), 2_592_000)] {
      id = town.post("/competitions", announcement(["town"], round_seconds: given)).text_at("id")
      expect town.get("/competitions/{id}").int_at("round_seconds") == shown
    }

    for bad in ["-1", "2592001", "1.5", "null", `"5"`] {
      body = announcement(["town"], round_seconds: 12_345).replace("12345", bad)
      refusal = town.post("/competitions", body)
      expect is_bad_input(refusal, "round_seconds")
    }
  })
}

test "a closing time that's in the year 10000 in UTC doesn't get into the list" {
  with_server(() => {
    town = sign_up("town")
    body = announcement(["town"]).replace("{closing}", "9999-12-31T23:59:59-05:00")
    expect town.post("/competitions", body).status() == 400
    expect town.get("/competitions").int_at("competitions.size") == 0
  })
}

test "any future time in RFC 3339 can be a closing time, and is shown that way" (
  closes_at: Moment,
) {
  with_server(() => {
    town = sign_up("town")
    announced = town.post("/competitions", announcement(["town"], closes_at))
    if announced.status() == 201 {
      listed = town.get("/competitions").text_at("competitions.0.closes_at")
      expect time.parse(listed) == closes_at
      expect town.get("/competitions/{announced.text_at("id")}").text_at("closes_at") == listed
    } else {
      expect is_bad_input(announced, "closes_at")
      expect closes_at <= Clock.now() or time.parse("{closes_at}") is none
    }
  })
}

// ## Other names

test "the terms show each requirement's other names" {
  with_server(() => {
    contest = open_contest(brief: samples.brief_with_other_names())
    terms = sign_up("ann").get(contest.path)
    expect [0, 1, 2].map(i => terms.json_at("brief.rooms.{i}.also_called"))
      == [`["studio","salle de classe"]`, `["gym"]`, "[]"]
  })
}

// Announces the brief that has other names, with one piece of its JSON replaced.
fn announce_changed(town: TestClient, piece: Str, replacement: Str) -> Reply {
  body = announcement(["town"], brief: samples.brief_with_other_names())
  town.post("/competitions", body.replace(piece, replacement))
}

test "a requirement has up to 10 other names, which may repeat, but not be another's" {
  with_server(() => {
    town = sign_up("town")
    eleven = List.filled_by(11, i => "hall {i}")
    good: List<List<Text>> = [
      copy eleven[..10],
      ["é".repeat(32)],
      ["gym", "gym", "hall"],
      ["Studio"],
    ]
    for names in good {
      id = announce_changed(town, `["gym"]`, json.encode(names)).text_at("id")
      expect town.get("/competitions/{id}").json_at("brief.rooms.1.also_called")
        == json.encode(names)
    }

    bad: List<(List<Text>, Text)> = [
      (eleven, "brief.rooms[1].also_called"),
      ([""], "brief.rooms[1].also_called[0]"),
      ([" "], "brief.rooms[1].also_called[0]"),
      (["x".repeat(65)], "brief.rooms[1].also_called[0]"),
      (["gym", "é".repeat(33)], "brief.rooms[1].also_called[1]"),
      (["gym", "classroom"], "brief.rooms"),
      (["gym", "kitchen"], "brief.rooms"),
      (["gym", "salle de classe"], "brief.rooms"),
    ]
    for (names, field) in bad {
      refusal = announce_changed(town, `["gym"]`, json.encode(names))
      expect is_bad_input(refusal, field)
    }
  })
}

test "next_to takes only a requirement's own name" {
  with_server(() => {
    refusal = announce_changed(sign_up("town"), `"next_to":["hall"]`, `"next_to":["gym"]`)
    expect is_bad_input(refusal, "brief")
  })
}
