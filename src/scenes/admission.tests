// The admission vote.
import json
import tasks
import server/scenarios { kill, start, wait }
import /src/main { with_server }
import ./support/clients { sign_up }
import ./support/contest { Contest, closing, open_contest, waiving_contest }
import ./support/refusals { is_bad_input, is_refusal }

with scenarios

test "the jury admits one of two near misses, which joins round 1" {
  with_server(() => {
    jury = waiving_contest().measure("PNMK")
    contest = jury.contest
    expect contest.stage() == "admission" and not contest.progress().contains("admissions")
    expect contest.progress().json_at("admission.candidates")
      == json.encode(jury.codes_of("NM").sorted())
    expect is_refusal(jury.vote(0, 1, "P"), 409, "wrong_round")
    expect is_refusal(contest.sign(contest.jurors[0]), 409, "no_ranking")
    expect is_refusal(contest.admit(contest.town, jury.codes_of("N")), 403, "not_on_jury")

    summaries = contest.jurors[0].get("{contest.path}/reports")
    for i, code in jury.codes.sorted() {
      admissible = "{jury.codes_of("NM").has(code)}"
      expect summaries.json_at("reports.{i}.admissible") == admissible
      expect contest.exhibit(code).json_at("report.admissible") == admissible
    }

    expect jury.admit(0, "NM").status() == 204
    for refusal in ["K", "P", "NN"].map(it => jury.admit(0, it))
        + [contest.admit(contest.jurors[0], [7])] {
      expect is_bad_input(refusal, "admit")
    }

    expect jury.seen_by(0).json_at("admission.own_ballot") == json.encode(jury.codes_of("NM"))
    expect jury.seen_by(1).json_at("admission.voted") == `["jo"]`
    expect not jury.seen_by(1).contains("ballot")

    expect jury.admit(1, "N").status() == 204 and jury.admit(2, "-").status() == 204
    expect jury.has_decided([("N", 2, true), ("M", 1, false)])
    expect jury.is_in_round(1, "PN") and not contest.progress().contains("candidates")
    expect is_refusal(jury.admit(2, "M"), 409, "no_admission")
  })
}

test "an admitted entry can win, and the results say that it was admitted" {
  with_server(() => {
    jury = waiving_contest().measure("PNMK")
    contest = jury.contest
    measured = contest.exhibit(jury.codes[1])
    jury.cast_admissions("NM N -")
    jury.cast(1, "P P P")
    contest.sign_by_two()
    expect jury.has_decided([("N", 2, true), ("M", 1, false)])

    results = sign_up("stranger").get("{contest.path}/results")
    expect results.int_at("ranking.size") == 2 and results.int_at("not_passed.size") == 2
    expect [0, 1].map(i => results.int_at("ranking.{i}.place")) == [1, 2]
    rows = ["ranking.0", "ranking.1", "not_passed.0", "not_passed.1"]
    expect rows.map(row => results.int_at("{row}.code"))
      == jury.codes_of("NP") + jury.codes_of("MK").sorted()
    expect rows.map(row => results.json_at("{row}.admitted")) == ["true", "false", "false", "false"]

    expect contest.exhibit(jury.codes[1]).body == measured.body
    expect measured.json_at("report.passed") == "false"
      and measured.int_at("report.faults.size") == 1
  })
}

test "an admission ballot can be replaced, and is refused in the same order as a round's" {
  with_server(() => {
    contest = waiving_contest()
    (jo, stranger) = (contest.jurors[0], sign_up("stranger"))
    expect is_refusal(contest.admit(stranger, [100_000]), 403, "not_on_jury")
    expect is_refusal(contest.admit(jo, [100_000, 100_000]), 409, "no_admission")
    expect Contest { ..contest, path: "/competitions/unknown" }.admit(jo, []).status() == 404
    expect is_bad_input(stranger.put("{contest.path}/admission/ballot", "\{}"), "admit")

    jury = contest.measure("PNM")
    expect jury.admit(0, "NM").status() == 204 and jury.admit(0, "-").status() == 204
    expect jury.seen_by(0).json_at("admission.own_ballot") == "[]"
    jury.cast_admissions("M NM -")
    expect jury.has_decided([("N", 1, false), ("M", 2, true)])
  })
}

test "a number that can't be a code is refused first, and only a round's ballot says which" {
  with_server(() => {
    (contest, ann) = (open_contest(), sign_up("ann"))
    expect contest.enter(ann, "Ann").status() == 200
    for sender in [contest.jurors[0], ann] {
      expect is_bad_input(contest.vote(sender, 1, [7]), "against[0]")
      expect is_bad_input(contest.admit(sender, [7]), "admit")
    }
  })
}

test "admitting nobody isn't a dead heat" {
  with_server(() => {
    jury = waiving_contest().measure("ABCN")
    jury.cast_admissions("- - -")
    expect jury.is_in_round(1, "ABC") and jury.min_against() == 1
    jury.cast(1, "A B C")
    expect jury.is_in_round(2, "ABC") and jury.has_decided([("N", 0, false)])
  })
}

test "with no admissible entry, round 1 follows measuring at once" {
  with_server(() => {
    jury = waiving_contest().measure("ABK")
    expect jury.is_in_round(1, "AB") and jury.has_decided([])
    expect is_refusal(jury.admit(0, "-"), 409, "no_admission")
  })
}

test "if no entry passed and the jury admits one or none, signing follows at once" {
  (ballots, places) = each(("N M -", ""), ("N NM -", "N1"))
  with_server(() => {
    jury = waiving_contest().measure("NM")
    jury.cast_admissions(ballots)
    expect jury.contest.stage() == "signing" and jury.listed("ranking", "place") == places
    expect jury.contest.progress().int_at("admissions.size") == 2
  })
}

// ## Closing the vote

test "the organizer closes the admission vote as a round, and absent jurors admit nobody" {
  third_ballot = each("-", "N")
  with_server(() => {
    contest = waiving_contest(jury: "jo kim lee max nia", round_seconds: 5)
    (town, jo) = (contest.town, contest.jurors[0])
    expect is_refusal(contest.close_admission(jo), 403, "not_organizer")
    expect is_refusal(contest.close_admission(town), 409, "no_admission")

    jury = contest.measure("PN")
    closable_at = jury.closable_at("admission")
    expect closing + 5s <= closable_at <= Clock.now() + 5s
    jury.cast_admissions("N N")
    expect is_refusal(contest.close_admission(town), 409, "no_quorum")
    expect jury.admit(2, third_ballot).status() == 204
    expect is_refusal(contest.close_admission(jo), 403, "not_organizer")
    expect is_refusal(contest.close_admission(town), 409, "too_early")

    seen = [0, 1, 2].map(juror => jury.seen_by(juror).body)
    kill()
    start([])
    expect [0, 1, 2].map(juror => jury.seen_by(juror).body) == seen
    expect jury.closable_at("admission") == closable_at
    expect is_refusal(contest.close_admission(town), 409, "too_early")

    // A wait drops any part of a millisecond, and would end too soon.
    wait(closable_at - Clock.now().round_down(1ms) + each(0s, 1h))
    sent = Clock.now()
    expect contest.close_admission(town).status() == 204
    expect is_refusal(contest.close_admission(town), 409, "no_admission")
    if third_ballot == "N" {
      expect jury.has_decided([("N", 3, true)]) and jury.is_in_round(1, "PN")
      expect (sent + 5s).round_down(1ms) <= jury.closable_at() <= Clock.now() + 5s
    } else {
      expect jury.has_decided([("N", 2, false)]) and contest.stage() == "signing"
      expect jury.listed("ranking", "place") == "P1"
    }
  })
}

test "if the last admission ballot and a close come together, just one of them closes the vote" {
  with_server(() => {
    jury = waiving_contest(round_seconds: 0).measure("PN")
    jury.cast_admissions("N -")
    (ballot, close) = simulate(
      only: [],
      () => tasks.all(
        () => jury.admit(2, "N"),
        () => jury.contest.close_admission(jury.contest.town),
      ),
    )
    if ballot.status() == 204 {
      expect is_refusal(close, 409, "no_admission") and jury.has_decided([("N", 2, true)])
    } else {
      expect is_refusal(ballot, 409, "no_admission") and close.status() == 204
      expect jury.has_decided([("N", 1, false)])
    }
  })
}

test "whatever fails while the jurors admit, the vote keeps their ballots or is decided whole" {
  with_server(() => {
    jury = waiving_contest().measure("PN")
    replies = simulate(() => tasks.map_index(3, i => jury.admit(i, "N")))
    if jury.contest.stage() == "admission" {
      expect jury.contest.progress().int_at("admission.voted.size") < 3
      for i, reply in replies {
        if reply.end is :status(204) {
          expect jury.seen_by(i).int_at("admission.own_ballot.0") == jury.codes[1]
        }
      }
    } else {
      expect jury.has_decided([("N", 3, true)]) and jury.is_in_round(1, "PN")
    }
  })
}
