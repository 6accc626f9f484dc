// Signing the ranking, and the results.
import json
import tasks
import server/scenarios { day, kill, start, wait }
import /src/main { with_server }
import /src/samples
import ./support/clients { sign_up }
import ./support/contest { Contest, announcement, open_contest }
import ./support/jury { Jury }
import ./support/refusals { is_refusal }

with scenarios

test "the names are revealed once a majority has signed, and then nothing changes" {
  with_server(() => {
    jury = open_contest().measure("ABCO")
    Jury { contest, architects, codes, .. } = jury
    ([jo, kim, lee], results) =
      (contest.jurors[..], "{contest.path}/results") else panic("there are three jurors")
    expect is_refusal(contest.sign(jo), 409, "no_ranking")
    jury.cast(1, "AC AC AC")

    expect contest.sign(contest.town).status() == 403
    for _ in 0..2 { expect contest.sign(jo).status() == 204 }
    expect [contest.town, jo, architects[1]].all(it => is_refusal(it.get(results), 409, "sealed"))

    expect contest.sign(lee).status() == 204
    revealed = architects[0].get(results)
    expect revealed.json_at("signed_by") == `["jo","lee"]`
    expect revealed.text_at("ranking.0.author") == "Studio B"
      and revealed.text_at("ranking.0.member") == "architectB"
    expect [0, 1, 2].map(i => revealed.int_at("ranking.{i}.place")) == [1, 2, 2]
    expect revealed.text_at("not_passed.0.author") == "Studio O"
    for row in ["ranking.0", "ranking.1", "ranking.2", "not_passed.0"] {
      entrant = codes.find(revealed.int_at("{row}.code")) else panic("the code isn't an entry's")
      expect revealed.text_at("{row}.member") == "architect{Char(jury.letters[entrant])}"
    }

    expect is_refusal(contest.sign(kim), 409, "revealed")
    expect contest.vote(kim, each(1, 2), [codes[1]]).status() == 409
    expect jury.close(2).status() == 409
    expect contest.withdraw(architects[1]).status() == 409
    kill()
    start([])
    expect kim.get(results).body == revealed.body
  })
}

test "half of a jury isn't enough to close a round or to reveal the names" {
  with_server(() => {
    names: List<Text> = ["town", "jo", "kim", "lee"]
    jurors = names.map(name => sign_up(name))
    [town, jo, _, lee] = jurors[..] else panic("there are four jurors")
    id = town.post("/competitions", announcement(names, round_seconds: 0)).text_at("id")
    contest = Contest { path: "/competitions/{id}", town, jurors }
    jury = contest.measure("AB")

    jury.cast(1, "A A")
    expect is_refusal(jury.close(1), 409, "no_quorum")
    expect jury.vote(2, 1, "B").status() == 204 and jury.close(1).status() == 204

    expect contest.sign(lee).status() == 204 and contest.sign(town).status() == 204
    expect is_refusal(contest.results(), 409, "sealed")
    expect contest.sign(jo).status() == 204
    results = contest.results()
    expect [0, 1].map(i => results.text_at("ranking.{i}.member")) == ["architectB", "architectA"]
    expect [0, 1].map(i => results.int_at("ranking.{i}.place")) == [1, 2]
    expect results.json_at("signed_by") == `["town","jo","lee"]`

    trial = jury.architects[0].post("{contest.path}/trial", json.encode(samples.school_plan()))
    expect trial.status() == 200
    expect trial.body == contest.entry_of(jury.architects[0]).json_at("report")
  })
}

test "whatever fails while the jurors sign, the names stay hidden or the signatures are kept" {
  with_server(() => {
    jury = open_contest().measure("ABCO")
    contest = jury.contest
    jury.cast(1, "AC AC AC")
    replies = simulate(() => tasks.map_index(3, i => contest.sign(contest.jurors[i])))

    progress = contest.progress()
    for i, name in ["jo", "kim", "lee"] {
      if replies[i].end is :status(204) { expect progress.json_at("signed_by").contains(name) }
    }

    results = contest.results()
    expect results.status() == if progress.int_at("signed_by.size") == 2 { 200 } else { 409 }
  })
}

test "with one entry that passes, or none, the jury has only to sign" {
  entry_count = each(0, 1)
  with_server(() => {
    contest = open_contest()
    if entry_count == 1 { expect contest.enter(sign_up("ann"), "Ann").status() == 200 }
    wait(day)
    contest.sign_by_two()
    expect contest.results().int_at("ranking.size") == entry_count
  })
}
