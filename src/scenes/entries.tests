// Entering, replacing an entry and withdrawing it.
import json
import server/scenarios { day, kill, start, wait }
import /src/main { with_server }
import /src/samples
import ./support/clients { sign_up }
import ./support/contest { open_contest }
import ./support/jury { Jury }
import ./support/refusals { is_bad_input, is_refusal }

with scenarios

test "an entry can be replaced or withdrawn until closing" {
  with_server(() => {
    contest = open_contest()
    (ann, bo) = (sign_up("ann"), sign_up("bo"))
    code = contest.enter(ann, "Draft", samples.overlapping_plan()).int_at("code")
    expect contest.enter(ann, "Ann & Co").int_at("code") == code
    expect contest.enter(bo, "Bo").int_at("code") != code
    expect contest.withdraw(bo).status() == 204 and contest.entry_of(bo).status() == 404

    wait(day)
    expect is_refusal(contest.enter(ann, "Late"), 409, "closed")
    expect is_refusal(contest.enter(bo, "Late"), 409, "closed")
    expect is_refusal(contest.withdraw(ann), 409, "closed")
    expect contest.entry_of(ann).text_at("author") == "Ann & Co"
    expect contest.entry_of(ann).json_at("plan") == json.encode(samples.school_plan())
  })
}

test "an insider's entry is refused, and so is one with a name on the plan" {
  with_server(() => {
    contest = open_contest()
    expect contest.enter(contest.town, "Town").status() == 403
    expect contest.enter(contest.jurors[1], "Kim").status() == 403

    var signed = samples.school_plan()
    signed.rooms[0].requirement = "by Ann"
    expect is_bad_input(contest.enter(sign_up("ann"), "Ann", signed), "plan.rooms[0].requirement")
  })
}

test "an author or a plan that's over its limit is refused, and the earlier entry stays" {
  with_server(() => {
    (contest, ann) = (open_contest(), sign_up("ann"))
    expect contest.enter(ann, "é".repeat(200)).status() == 200
    earlier = contest.entry_of(ann).body
    for author in ["é".repeat(201), " "] {
      expect is_bad_input(contest.enter(ann, author), "author")
    }

    rooms = List<Text>.filled(1_001, `{"floor":0,"x":0,"y":0,"width":1,"depth":1}`).join(",")
    entry = `{"author":"Ann","plan":{"rooms":[` + rooms + "]}}"
    expect is_bad_input(ann.put("{contest.path}/entry", entry), "plan.rooms")
    expect contest.entry_of(ann).body == earlier
  })
}

test "an entry keeps its architect's labels, and is judged under the brief's" {
  with_server(() => {
    contest = open_contest(brief: samples.brief_with_other_names())
    (ann, bo, sent) = (sign_up("ann"), sign_up("bo"), samples.lettered_plan('Q'))
    codes = [contest.enter(ann, "Ann"), contest.enter(bo, "Bo", sent)].map(it => it.int_at("code"))
    kill()
    start([])
    wait(day)
    expect Jury { contest, letters: "PQ", codes }.is_in_round(1, "PQ")

    juror = contest.jurors[0]
    list = juror.get("{contest.path}/reports")
    summaries = [0, 1].map(i => list.json_at("reports.{i}").replace("{codes.sorted()[i]}", ""))
    expect summaries[0] == summaries[1]
    for shown in [contest.entry_of(bo), juror.get("{contest.path}/reports/{codes[1]}")] {
      expect shown.json_at("plan") == json.encode(sent)
      expect not ["gym", "studio"].any(word => shown.json_at("report").contains(word))
    }
  })
}
