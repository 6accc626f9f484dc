// Who may read the reports.
import json
import server/scenarios { day, wait }
import /src/main { with_server }
import /src/samples
import ./support/contest { open_contest }
import ./support/jury { Jury }
import ./support/refusals { is_refusal }

with scenarios

test "only the jurors and the organizer get the reports, and only after closing" {
  with_server(() => {
    contest = open_contest()
    Jury { architects, codes, .. } = contest.enter_plans("ABCO")
    (list, failed) = ("{contest.path}/reports", "{contest.path}/reports/{codes[3]}")
    for insider in [contest.town, contest.jurors[0]] {
      expect [list, failed].all(path => is_refusal(insider.get(path), 409, "sealed"))
    }

    wait(day)
    expect architects.map(it => contest.code_of(it)) == codes
    expect [list, failed].all(path => architects[0].get(path).status() == 403)
    expect contest.town.get(list).int_at("reports.size") == 4

    juror = contest.jurors[2]
    expect juror.get(failed).text_at("report.faults.0.kind") == "overlap"
    expect juror.get(failed).json_at("plan") == json.encode(samples.overlapping_plan())
    first = juror.get("{list}?limit=3")
    last = juror.get("{list}?from={first.text_at("next")}")
    expect List.filled_by(3, i => first.int_at("reports.{i}.code"))
        + [last.int_at("reports.0.code")]
      == codes.sorted()
    expect first.json_at("reports.0.requirements.0")
      == `{"name":"classroom","is_met":true,"count":2,"area":1120000}`
  })
}

test "a jury gets no report from another competition, even with its cursor or its code" {
  with_server(() => {
    contests = List.filled_by(2, i => open_contest("c{i}"))
    codes = List.filled_by(2, i => contests[i].enter_plans("ABCO", prefix: "c{i}").codes.sorted())
    wait(day)
    for (own, other) in [(0, 1), (1, 0)] {
      (juror, list) = (contests[own].jurors[0], "{contests[own].path}/reports")
      others_list = "{contests[other].path}/reports"
      cursor = contests[other].town.get("{others_list}?limit=1").text_at("next")
      for page in [juror.get(list), juror.get("{list}?from={cursor}")] {
        shown = List.filled_by(page.int_at("reports.size"), i => page.int_at("reports.{i}.code"))
        expect shown == codes[own]
      }

      expect juror.get("{list}/{codes[other][0]}").status() == 404
      expect juror.get(others_list).status() == 403
    }
  })
}
