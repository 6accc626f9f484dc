// Trying a plan without entering it.
import json
import server/scenarios
import /src/brief { Requirement }
import /src/main { with_server }
import /src/samples
import ./support/clients { sign_up }
import ./support/contest { open_contest }
import ./support/refusals { is_bad_input }

with scenarios

test "an architect can try a plan" {
  with_server(() => {
    trial = "{open_contest().path}/trial"
    ann = sign_up("ann")
    good = ann.post(trial, json.encode(samples.school_plan()))
    expect good.json_at("passed") == "true" and good.int_at("total_area") == 2_880_000

    bad = ann.post(trial, json.encode(samples.overlapping_plan()))
    expect bad.json_at("passed") == "false"
    expect bad.json_at("faults.0") == `{"kind":"overlap","room":2,"other_room":1}`

    fractional = json.encode(samples.school_plan()).replace(`"width":600`, `"width":600.5`)
    expect is_bad_input(ann.post(trial, fractional), "rooms[2].width")

    signed = json.encode(samples.school_plan()).replace("kitchen", "by Ann")
    expect is_bad_input(ann.post(trial, signed), "rooms[2].requirement")
  })
}

test "the terms show what's waivable, and a trial shows what the jury would have to waive" {
  with_server(() => {
    contest = open_contest(brief: samples.waiving_brief())
    ann = sign_up("ann")
    terms = ann.get(contest.path)
    expect [0, 1, 2].map(i => terms.json_at("brief.rooms.{i}.waivable"))
      == ["true", "true", "false"]

    for (letter, passed, admissible, faults) in [
      ("P", true, false, "[]"),
      ("N", false, true, `[{"kind":"too_small","room":5,"limit":560000,"actual":559300}]`),
      (
        "M",
        false,
        true,
        `[{"kind":"too_few_rooms","requirement":"classroom","limit":2,"actual":1}]`,
      ),
      ("K", false, false, `[{"kind":"too_small","room":2,"limit":200000,"actual":180000}]`),
    ] {
      report = ann.post("{contest.path}/trial", json.encode(samples.lettered_plan(letter[0])))
      expect report.json_at("passed") == "{passed}" and report.json_at("faults") == faults
      expect report.json_at("admissible") == "{admissible}"
    }
  })
}

test "a trial gives the same report whichever names the rooms use" {
  with_server(() => {
    var brief = samples.brief_with_other_names(), plan = samples.lettered_plan('Q')
    if each(false, true) {
      brief.rooms[1] = Requirement { ..brief.rooms[1], also_called: ["gym", "gym", "hall"] }
    }

    contest = open_contest(brief: brief)
    report = contest.trial(plan)
    expect report.json_at("passed") == "true"
    expect report.body == contest.trial(samples.school_plan()).body
    expect [0, 1, 2].map(i => report.json_at("requirements.{i}")) == [
      `{"name":"classroom","is_met":true,"rooms":[4,5],"area":1120000}`,
      `{"name":"hall","is_met":true,"rooms":[1],"area":700000}`,
      `{"name":"kitchen","is_met":true,"rooms":[2],"area":420000}`,
    ]

    plan.rooms[4].requirement = "salle de classe"
    expect contest.trial(plan).body == report.body
  })
}

test "faults use a requirement's own name, and are waived as its own" {
  with_server(() => {
    contest = open_contest(brief: samples.brief_with_other_names())
    var plans = List.filled(3, samples.lettered_plan('Q'))
    plans[0].rooms[5].width = 799
    plans[1].rooms[4].requirement = none
    plans[2].rooms[1].requirement = none
    reports = plans.map(plan => contest.trial(plan))
    expect reports.map(it => it.json_at("admissible")) == ["true", "true", "false"]
    expect reports.map(it => it.json_at("faults")) == [
      `[{"kind":"too_small","room":5,"limit":560000,"actual":559300}]`,
      `[{"kind":"too_few_rooms","requirement":"classroom","limit":2,"actual":1}]`,
      `[{"kind":"too_few_rooms","requirement":"hall","limit":1,"actual":0},`
        + `{"kind":"missing_neighbor","room":2,"neighbor":"hall"}]`,
    ]
  })
}

test "a room's name has to be in its own competition's brief, exactly" {
  with_server(() => {
    (named, plain) = (open_contest(brief: samples.brief_with_other_names()), open_contest("plain"))
    ann = sign_up("ann")
    for (contest, label) in [(named, "Gym"), (named, "gym "), (plain, "gym")] {
      var plan = samples.lettered_plan('Q')
      plan.rooms[1].requirement = label
      (trial, entry) = (contest.trial(plan), contest.enter(ann, "Ann", plan))
      expect is_bad_input(trial, "rooms[1].requirement")
      expect is_bad_input(entry, "plan.rooms[1].requirement")
    }
  })
}
