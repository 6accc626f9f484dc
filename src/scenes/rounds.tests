// The voting rounds.
import json
import tasks
import server/scenarios { day, kill, start, wait, wait_for }
import /src/main { with_server }
import ./support/contest { open_contest }
import ./support/refusals { is_bad_input, is_refusal }

with scenarios

// ## Ballots, and how they count

test "a ballot has to be a juror's, for the open round, and against entries that are in it" {
  with_server(() => {
    jury = open_contest().measure("ABCO")
    contest = jury.contest
    expect contest.vote(contest.town, 1, jury.codes_of("A")).status() == 403
    expect contest.vote(jury.architects[1], 1, jury.codes_of("A")).status() == 403
    expect is_refusal(jury.vote(0, 2, "A"), 409, "wrong_round")
    expect is_bad_input(jury.vote(0, 1, "O"), "against")

    expect jury.vote(0, 1, "A").status() == 204
    expect jury.seen_by(0).int_at("round.own_ballot.0") == jury.codes[0]
    seen_by_kim = jury.seen_by(1)
    expect seen_by_kim.json_at("round.voted") == `["jo"]` and not seen_by_kim.contains("ballot")
    expect jury.architects[0].get("{contest.path}/jury").status() == 403
  })
}

test "jurors who vote at the same time eliminate entries until one is left" {
  with_server(() => {
    jury = open_contest().measure("ABCO")
    expect jury.is_in_round(1, "ABC")
    for round, against in [["A", "A", "B"], ["C", "B", "C"]] {
      replies =
        simulate(only: [], () => tasks.map_index(3, i => jury.vote(i, round + 1, against[i])))
      expect replies.all(reply => reply.status() == 204)
    }

    verdict = jury.contest.progress()
    expect verdict.text_at("stage") == "signing" and verdict.int_at("ranking.size") == 3
    expect [0, 1, 2].map(i => verdict.int_at("ranking.{i}.code")) == jury.codes_of("BCA")
  })
}

test "one juror's long ballot doesn't choose the winner, and the next round needs longer ones" {
  with_server(() => {
    jury = open_contest().measure("ABCDEFGHIJ")
    expect jury.min_against() == 1
    jury.cast(1, "BCDEFGH I J")
    expect jury.is_in_round(2, "ABCDEFGHIJ") and jury.min_against() == 5

    expect is_bad_input(jury.vote(1, 2, "ABCI"), "against")
    jury.cast(2, "BCDEFGH ABCIJ ABDIJ")
    expect jury.listed("round.eliminated", "votes") == "A2 B3 C2 D2 I2 J2"
    expect jury.is_in_round(3, "EFGH") and jury.min_against() == 1
  })
}

test "a ballot that's too short leaves the juror's earlier one in place" {
  with_server(() => {
    jury = open_contest().measure("ABC")
    jury.cast(1, "A B C")
    jury.cast(2, "AB")
    expect is_bad_input(jury.vote(0, 2, "C"), "against")
    expect jury.seen_by(0).json_at("round.own_ballot") == json.encode(jury.codes_of("AB"))
  })
}

test "the round after a dead heat decides, or else first place is shared" {
  (ballots, places) = each(("AB BC AC", "A1 B1 C1"), ("AB AB AC", "A3 B2 C1"))
  with_server(() => {
    jury = open_contest().measure("ABC")
    jury.cast(1, "A B C")
    expect jury.min_against() == 2
    jury.cast(2, ballots)
    expect jury.listed("ranking", "place") == places
  })
}

test "the entries with the fewest votes stay, even if a majority names them" {
  with_server(() => {
    jury = open_contest(jury: "jo kim lee max nia").measure("ABC")
    jury.cast(1, "A A B B C")
    expect jury.is_in_round(2, "ABC")
    jury.cast(2, "AB AB BC BC AC")
    expect jury.is_in_round(3, "AC") and jury.listed("round.eliminated", "votes") == "B4"
  })
}

// ## Closing a round

test "the organizer can close a round without an absent juror, but not without a majority" {
  with_server(() => {
    jury = open_contest(round_seconds: 0).measure("ABCO")
    contest = jury.contest
    for _ in 0..2 { jury.cast(1, "A") }
    expect is_refusal(jury.close(1), 409, "no_quorum")

    expect jury.vote(1, 1, "A").status() == 204
    expect contest.close_round(contest.jurors[0], 1).status() == 403
    expect jury.close(1).status() == 204
    expect is_refusal(jury.vote(2, 1, "B"), 409, "wrong_round")
    expect contest.progress().json_at("round.eliminated")
      == `[{"code":` + "{jury.codes[0]}" + `,"round":1,"votes":2}]`
  })
}

test "a round's time runs from its opening, and neither a ballot nor a restart moves it" {
  with_server(() => {
    contest = open_contest(round_seconds: 600)
    jury = contest.enter_plans("ABCO")

    // The server is down at closing, so the measuring ends late.
    kill()
    wait(day)
    started = Clock.now()
    start([])
    wait_for(1m, () => contest.stage() == "voting")
    first = jury.closable_at()
    expect (started + 600s).round_down(1ms) <= first <= Clock.now() + 600s

    wait(1m)
    jury.cast(1, "A B")
    kill()
    start([])
    expect jury.closable_at() == first

    sent = Clock.now()
    expect jury.vote(2, 1, "C").status() == 204
    expect (sent + 600s).round_down(1ms) <= jury.closable_at() <= Clock.now() + 600s
  })
}

test "the organizer can't shut out the juror who would break a tie" {
  with_server(() => {
    jury = open_contest().measure("AB")
    jury.cast(1, "A B")
    expect is_refusal(jury.close(1), 409, "too_early")
    expect jury.vote(2, 1, "B").status() == 204
    expect jury.listed("ranking", "place") == "A1 B2"
  })
}

test "each round can be closed from its own closable_at on, and time alone closes none" {
  with_server(() => {
    jury = open_contest(round_seconds: 5).measure("AB")
    closable_at = jury.closable_at()
    jury.cast(1, "A")
    expect is_refusal(jury.close(1), 409, "no_quorum")
    expect jury.vote(1, 1, "B").status() == 204
    expect is_refusal(jury.close(2), 409, "wrong_round")
    expect jury.contest.close_round(jury.contest.jurors[0], 1).status() == 403
    expect is_refusal(jury.close(1), 409, "too_early")

    kill()
    start([])
    expect jury.closable_at() == closable_at and is_refusal(jury.close(1), 409, "too_early")
    wait(closable_at - Clock.now() + each(0s, 1h))
    expect jury.is_in_round(1, "AB")
    sent = Clock.now()
    expect jury.close(1).status() == 204
    expect (sent + 5s).round_down(1ms) <= jury.closable_at() <= Clock.now() + 5s

    jury.cast(2, "A B")
    expect is_refusal(jury.close(2), 409, "too_early")
    expect jury.vote(2, 2, "B").status() == 204
    expect jury.listed("ranking", "place") == "A1 B2"
  })
}

test "if the last ballot and a close come together, just one of them closes the round" {
  is_closable = each(false, true)
  with_server(() => {
    jury = open_contest(round_seconds: 60).measure("AB")
    jury.cast(1, "A B")
    if is_closable { wait(1m) }
    (ballot, close) =
      simulate(only: [], () => tasks.all(() => jury.vote(2, 1, "B"), () => jury.close(1)))
    if ballot.status() == 204 {
      expect close.status() == 409 and jury.listed("ranking", "place") == "A1 B2"
    } else {
      expect is_closable and close.status() == 204 and jury.is_in_round(2, "AB")
    }
  })
}
