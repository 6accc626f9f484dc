// Data that earlier versions saved still opens, and its competitions go on.
import json
import time
import server/scenarios { TestClient, as_user, start, wait }
import /src/main { with_stopped_server }
import /src/samples
import ./support/contest { Contest, announcement }
import ./support/jury { Jury }
import ./support/refusals { is_bad_input, is_refusal }

with scenarios

// A data folder that an earlier version wrote. A scene can't check a real password hash, so its
// members use the sessions that were saved, which `tokens` has by name.
data Saved {
  files: [(Str, [u8])],
  written_at: Moment,
  jury: Str = "jo kim lee",
  tokens: [(Str, Str)],
}

const files_before_round_seconds = embed "../../test/data_before_round_seconds/"
const files_before_waivers = embed "../../test/data_before_waivers/"
const files_before_other_names = embed "../../test/data_before_other_names/"

// This is from before a competition had `round_seconds`, or it took a majority to eliminate. Its
// competitions closed at `written_at`.
const before_round_seconds = Saved {
  files: files_before_round_seconds,
  written_at: Moment.from_seconds(1_799_501_362),
  tokens: [
    ("town", "s_f4f6bc723df0d109a2caa54eb7953316"),
    ("jo", "s_d8e6113099c9d1e1112ae9fd33e13305"),
    ("kim", "s_78fe22efbaade47b988d78b24f2a733a"),
    ("lee", "s_7c987779f84de2cc26d309e1947e0fbc"),
    ("pat", "s_401e056488363b8236b7cb2b91ec9ccb"),
  ],
}

// This is from before a brief had `waivable`, or a fault had `limit` and `actual`.
const before_waivers = Saved {
  files: files_before_waivers,
  written_at: Moment.from_seconds(1_799_504_126),
  tokens: [
    ("town", "s_70b6393a91eff1480e1e03b3a9b4d1c3"),
    ("jo", "s_173dbce4aaf4bd9d7e59c098b568d3b3"),
    ("kim", "s_c95ac991092ea5ab55f33fba35f345a0"),
    ("lee", "s_9647f02c1869abd3c7a4e7255793b472"),
  ],
}

// This is from before a brief had `also_called`.
const before_other_names = Saved {
  files: files_before_other_names,
  written_at: Moment.from_seconds(1_799_507_500),
  jury: "town",
  tokens: [
    ("town", "s_3ad4b2363788ed9190360f664726b047"),
    ("ann", "s_cb1e5e458db468acd7e5dc83f4ebd329"),
  ],
}

// Runs the scene on this data, an hour after it was written.
fn Saved.open(self, scene: fn()) {
  with_stopped_server(() => {
    for (name, contents) in @files { scenarios.write_file("data/{name}", contents) }
    scenarios.move_clock(@written_at + 1h - Clock.now())
    start([])
    scene()
  })
}

fn Saved.member(self, name: Str) -> TestClient {
  (_, token) = @tokens.first_where(it => it.0 == name) else panic("no session was saved")
  as_user(name).with_header("authorization", "Bearer {token}")
}

fn Saved.contest(self, id: Str) -> Contest {
  jurors = @jury.words().map(name => @member(name))
  Contest { path: "/competitions/{id}", town: @member("town"), jurors }
}

// ## From before round_seconds

// Jo has named A, and Kim has named B.
test "a saved round can be closed at once, and is counted by today's rule" {
  before_round_seconds.open(() => {
    contest = before_round_seconds.contest("0664a30f3e35b085dcf4dfe6df770be8")
    jury = Jury { contest, letters: "ABC", codes: [857_836, 501_154, 465_720] }
    (terms, closed_at) = (contest.town.get(contest.path), before_round_seconds.written_at)
    expect terms.int_at("round_seconds") == 0
    expect contest.progress().json_at("round.voted") == `["jo","kim"]`
    expect jury.closable_at() == closed_at and time.parse(terms.text_at("closes_at")) == closed_at

    expect jury.close(1).status() == 204
    expect jury.is_in_round(2, "ABC") and jury.min_against() == 2
    expect closed_at + 1h <= jury.closable_at() <= Clock.now()
  })
}

// D and E went out on one vote each, round 2 was a dead heat, and Jo has named just A in round 3.
test "saved eliminations stand, and so does a saved ballot that would now be too short" {
  before_round_seconds.open(() => {
    contest = before_round_seconds.contest("0664a30f3e58d803edda886921ad61a8")
    jury = Jury { contest, letters: "ABCDE", codes: [236_710, 768_699, 592_184, 683_144, 339_472] }
    expect jury.is_in_round(3, "ABC") and jury.min_against() == 2
    expect is_bad_input(jury.vote(1, 3, "A"), "against")
    expect jury.vote(1, 3, "AB").status() == 204 and jury.vote(2, 3, "BC").status() == 204
    expect jury.listed("ranking", "place") == "A2 B2 C1 D4 E4"
  })
}

// B and C went out on one vote each, and Jo has signed.
test "a saved ranking stands" {
  before_round_seconds.open(() => {
    contest = before_round_seconds.contest("0664a30f3e83d012f58d27b1d8f1cfc2")
    jury = Jury { contest, letters: "ABC", codes: [667_877, 264_067, 296_953] }
    expect jury.listed("ranking", "place") == "A1 B2 C2"
    expect contest.sign(contest.jurors[1]).status() == 204
    expect contest.results().text_at("ranking.0.author") == "Studio A"
  })
}

test "an old account whose name is an email address can be in ORGANIZERS" {
  before_round_seconds.open(() => {
    start(["ORGANIZERS=Pat@Example.com"])
    pat = before_round_seconds.member("pat")
    expect pat.post("/competitions", announcement(["jo"])).status() == 201
  })
}

// ## From before waivers

// The kitchen lacks two kinds of neighbor, and only the first was reported.
test "a saved report keeps its faults" {
  before_waivers.open(() => {
    saved = before_waivers.contest("0664a3b4029d48158703907b72425f2e").exhibit(518_125)
    expect List.filled_by(
      saved.int_at("report.faults.size"),
      i => saved.json_at("report.faults.{i}"),
    )
      == [
        `{"kind":"too_far_from_exit","room":4}`,
        `{"kind":"too_far_from_exit","room":5}`,
        `{"kind":"too_few_rooms","requirement":"classroom"}`,
        `{"kind":"too_large","room":1}`,
        `{"kind":"too_dark","room":1}`,
        `{"kind":"too_small","room":2}`,
        `{"kind":"missing_neighbor","room":2,"neighbor":"classroom"}`,
      ]
  })
}

// A and B are the school, N has a narrow classroom, and Jo has named A in round 1.
test "a saved competition goes on as before, with nothing waivable" {
  before_waivers.open(() => {
    contest = before_waivers.contest("0664a3b4028da86e19695a89c5070e97")
    jury = Jury { contest, letters: "ABN", codes: [157_201, 479_987, 888_041] }
    expect jury.is_in_round(1, "AB") and jury.has_decided([])
    expect jury.seen_by(0).json_at("round.own_ballot") == json.encode(jury.codes_of("A"))
    expect contest.progress().text_at("round.closable_at") == "2027-01-10T14:15:26.015Z"

    terms = contest.town.get(contest.path)
    expect [0, 1, 2].all(i => terms.json_at("brief.rooms.{i}.waivable") == "false")
    expect contest.exhibit(jury.codes[2]).json_at("report.admissible") == "false"
    expect is_refusal(jury.admit(0, "N"), 409, "no_admission")

    expect jury.vote(1, 1, "A").status() == 204 and jury.vote(2, 1, "B").status() == 204
    contest.sign_by_two()
    results = contest.results()
    expect results.int_at("ranking.0.code") == jury.codes[1]
    expect ["ranking.0", "not_passed.0"].all(row => results.json_at("{row}.admitted") == "false")
  })
}

// It has the same three entries.
test "a competition that was saved before closing has no admission vote" {
  before_waivers.open(() => {
    contest = before_waivers.contest("0664a3b402a5185bd2b0db8f793db368")
    jury = Jury { contest, letters: "ABN", codes: [501_725, 662_342, 149_313] }
    expect contest.stage() == "open"
    wait(2h)
    expect jury.is_in_round(1, "AB") and jury.has_decided([])
    expect contest.exhibit(jury.codes[2]).int_at("report.faults.0.actual") == 559_300
  })
}

// ## From before other names

// Ann has entered the school.
test "a saved competition has no other names" {
  before_other_names.open(() => {
    contest = before_other_names.contest("0664a47d584d283ba9cf9fb2c6d83179")
    ann = before_other_names.member("ann")
    terms = ann.get(contest.path)
    expect terms.text_at("stage") == "open"
    expect [0, 1, 2].all(i => terms.json_at("brief.rooms.{i}.also_called") == "[]")

    refusal = contest.enter(ann, "Ann & Co", samples.lettered_plan('Q'))
    expect is_bad_input(refusal, "plan.rooms[1].requirement")
    wait(2h)
    expect contest.entry_of(ann).json_at("report.passed") == "true"
  })
}

// The earlier program made the reports on both entries.
test "a saved admission vote goes on, and a plan's report is as it was" {
  before_other_names.open(() => {
    contest = before_other_names.contest("0664a47d5854f803438a44bb611b3942")
    jury = Jury { contest, letters: "PN", codes: [589_720, 287_073] }
    for at, letter in jury.letters.bytes {
      expect contest.exhibit(jury.codes[at]).json_at("report")
        == contest.trial(samples.lettered_plan(letter)).body
    }

    jury.cast_admissions("N")
    expect jury.is_in_round(1, "PN")
  })
}
