// The lists of who may announce and who may enter.
import json
import runtime
import unicode
import server/scenarios { as_user, day, kill, start, wait }
import /src/main { with_server }
import /src/samples
import ./support/clients { join, log_in, sign_up }
import ./support/contest { Contest, announcement, open_contest }
import ./support/jury { Jury }
import ./support/names { DrawnNames, spelled }
import ./support/refusals { is_refusal }

with scenarios

// ## ORGANIZERS

test "a stranger can't announce on a server that lists its organizers" {
  with_server(() => {
    (town, stranger) = (sign_up("town"), sign_up("stranger"))
    start(["ORGANIZERS=town"])
    refusal = stranger.post("/competitions", announcement(["town"]))
    expect is_refusal(refusal, 403, "may_not_announce")
    expect town.get("/competitions").int_at("competitions.size") == 0
  })
}

// A scene takes "ORGANIZERS=" to unset the variable, so test/run.stet tries the empty value.
test "ORGANIZERS names members as login does, and if it has no name, nobody announces" {
  with_server(() => {
    names = ["Town", "county", "Jö Müller", "ann"]
    clients = names.map(name => sign_up(name))
    for (listed, allowed) in [
      ("town, county", "Town,county"),
      (" COUNTY ,,\u{a0}TOWN\t,", "Town,county"),
      ("JO\u{308} MÜLLER", "Jö Müller"),
      (" , ", ""),
    ] {
      start(["ORGANIZERS={listed}"])
      for i, client in clients {
        expect client.post("/competitions", announcement(["ann"])).status()
          == if allowed.split(',').has(names[i]) { 201 } else { 403 }
      }
    }
  })
}

test "a member who may no longer announce can still enter, and run their own competition" {
  with_server(() => {
    (ann, town, county) = (sign_up("ann"), sign_up("town"), sign_up("county"))
    jurors = ["jo", "kim", "lee"].map(name => sign_up(name))
    body = announcement(["jo", "kim", "lee"], round_seconds: 0)
    first_try = ann.with_header("idempotency-key", "first")
    id = first_try.post("/competitions", body).text_at("id")
    anns = Contest { path: "/competitions/{id}", town: ann, jurors }

    start(["ORGANIZERS=town, county"])
    towns = Contest {
      path: "/competitions/{town.post("/competitions", body).text_at("id")}",
      town,
      jurors,
    }

    expect county.post("/competitions", body).status() == 201
    for refused in [body, announcement(["nobody"])] {
      expect is_refusal(ann.post("/competitions", refused), 403, "may_not_announce")
    }

    expect first_try.post("/competitions", body).text_at("id") == id  // A repeat isn't a new one.
    expect ann.get("/competitions").int_at("competitions.size") == 3

    expect towns.enter(ann, "Ann & Co").status() == 200
    jury = anns.measure("AB")
    jury.cast(1, "A A")
    expect jury.close(1).status() == 204
  })
}

// ## ENTRANTS

// test/run.stet tries the empty value.
test "where ENTRANTS is set, that's the first thing that anyone else's entry is refused for" {
  with_server(() => {
    contest = open_contest(jury: "jo")
    (ann, bo, cy) = (sign_up("ann"), sign_up("bo"), sign_up("cy"))
    start(["ENTRANTS= Ann ,, bo, jo"])
    expect contest.enter(ann, "Ann").status() == 200 and contest.enter(bo, "Bo").status() == 200
    expect is_refusal(contest.enter(contest.jurors[0], "Jo"), 403, "not_eligible")

    unknown = Contest { ..contest, path: "/competitions/unknown" }
    for refusal in [
      contest.enter(cy, "Cy"),
      contest.enter(cy, "Cy", samples.lettered_plan('Q')),
      unknown.enter(cy, "Cy"),
      contest.enter(contest.town, "Town"),
    ] {
      expect is_refusal(refusal, 403, "may_not_enter")
    }

    expect cy.put("{contest.path}/entry", `{"author":"Cy"}`).status() == 400
    expect cy.post("{contest.path}/trial", json.encode(samples.school_plan())).status() == 200

    runtime.simulate_memory_shortage(true)
    expect is_refusal(contest.enter(cy, "Cy"), 403, "may_not_enter")
    runtime.simulate_memory_shortage(false)

    start(["ENTRANTS=,"])
    expect is_refusal(contest.enter(ann, "Ann"), 403, "may_not_enter")

    wait(day)
    expect is_refusal(contest.enter(cy, "Cy"), 403, "may_not_enter")
  })
}

test "an unlisted architect's earlier entry is judged, and can be withdrawn but not replaced" {
  with_server(() => {
    contest = open_contest()
    (ann, cy, dee) = (sign_up("ann"), sign_up("cy"), sign_up("dee"))
    codes = [ann, cy, dee].map(it => contest.enter(it, "Studio").int_at("code"))
    sent = contest.entry_of(cy).body

    start(["ENTRANTS=ann"])
    expect is_refusal(contest.enter(cy, "Other", samples.overlapping_plan()), 403, "may_not_enter")
    expect contest.entry_of(cy).body == sent
    expect contest.withdraw(dee).status() == 204
    expect is_refusal(contest.enter(dee, "Studio"), 403, "may_not_enter")

    wait(day)
    expect Jury { contest, letters: "ACD", codes }.is_in_round(1, "AC")
  })
}

test "with ENTRANTS, strangers can neither take a competition's places nor count its entries" {
  set_time_limit(5m)
  with_server(() => {
    contest = open_contest()
    (ann, bo) = (sign_up("ann"), sign_up("bo"))
    strangers = List.filled_by(1_000, i => {
      if i == 500 { wait(1h) }  // One address may make only 600 accounts at once.
      sign_up("stranger{i}")
    })

    start(["ENTRANTS=ann, bo"])
    refusal = contest.enter(strangers[0], "x")
    expect is_refusal(refusal, 403, "may_not_enter")
    expect contest.enter(ann, "Ann").status() == 200
    for stranger in strangers {
      reply = contest.enter(stranger, "x")
      expect reply.status() == 403 and reply.body == refusal.body
    }

    expect contest.enter(bo, "Bo").status() == 200
  })
}

// ## Starting with either

// Starts the stopped server with these variables, and returns why it exited with 2. If it serves
// instead, it's stopped again.
fn refusal_to_start(variables: Str) -> Text? {
  server = scenarios.start_command(variables)
  if server.wait_for_exit(10s) is some(code) {
    expect code == 2 and not server.stdout().contains("listening")
    return server.stderr()
  }

  server.signal(:term)
  expect server.wait_for_exit(1m) == 0
  none
}

test "the server doesn't start while a listed name has no account" {
  with_server(() => {
    contest = open_contest()
    ann = sign_up("ann")
    code = contest.enter(ann, "Ann").int_at("code")
    kill()
    for (variables, message) in [
      ("ORGANIZERS='town, county'", "ORGANIZERS: no account has the name county"),
      ("ENTRANTS='ann, anne'", "ENTRANTS: no account has the name anne"),
      (
        "ORGANIZERS=town ENTRANTS='ann, Jö Müller'",
        `ENTRANTS: no account has the name "Jö Müller"`,
      ),
      ("ORGANIZERS='town ann'", `ORGANIZERS: no account has the name "town ann"`),
      ("ORGANIZERS=tow", "ORGANIZERS: no account has the name tow"),
      ("ENTRANTS='*'", `ENTRANTS: no account has the name "*"`),
    ] {
      expect refusal_to_start(variables) is some(said) and said.contains(message)
    }

    start(["ORGANIZERS=Town", "ENTRANTS=ann"])
    expect contest.code_of(ann) == code and contest.stage() == "open"
  })
}

test "whatever is listed, the server starts just if each name logs in, and no newcomer is on it" (
  earlier: DrawnNames,
  drawn: DrawnNames,
) {
  with_server(() => {
    contest = open_contest(jury: "kim")
    for parts in earlier { _ = join(spelled(parts)) }
    names = drawn.map(parts => spelled(parts))
    are_taken = names
      .map(name => unicode.trim(name))
      .all(name => { name.is_empty() or log_in(name).status() == 200 })

    kill()
    listed = names.join(",")
    for setting in ["ORGANIZERS", "ENTRANTS"] {
      expect (refusal_to_start("{setting}='{listed},'") is none) == are_taken
    }

    if not are_taken { return }
    start(["ORGANIZERS={listed},", "ENTRANTS={listed},"])
    for joined in (names + ["newcomer"]).map(name => join(name)).filter(it => it.status() == 200) {
      newcomer = as_user("newcomer").with_login(joined)
      expect newcomer.post("/competitions", announcement(["kim"])).status() == 403
      expect contest.enter(newcomer, "Newcomer").status() == 403
    }
  })
}
