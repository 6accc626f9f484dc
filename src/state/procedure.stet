// The only ways in which the jury's votes may begin, go on and end in a ranking. `State.rules` has
// every change prove that it takes one of them. None of this runs, since the last ballot of a vote
// is counted without ever being saved.
part of state

spec fn State.follows_procedure(self, before: State, member_id: Str, now: Moment) -> Bool {
  every id: Text {
    if @stages.row(id) is some(new)
        and before.stages.row(id) is some(old_stage)
        and new != old_stage {
      match old_stage {
        :open(_) | :measuring(_) =>
          new is :open(_) | :measuring(_) or is_new_admission(new) or is_first_round(new)
        :admission(was) => before.competitions.row(id) is some(competition)
          and (is_admission_vote(competition, member_id, was, new, @admissions.row(id))
            or is_admission_close(competition, member_id, now, was, new, @admissions.row(id)))
        :voting(was) => before.competitions.row(id) is some(competition)
          and (is_round_vote(competition, member_id, was, new)
            or is_round_close(competition, member_id, now, was, new))
        :signing(_) | :revealed(_) => true  // Other rules keep the ranking as it is from here on.
      }
    }
  }
}

spec fn is_new_admission(new: Stage) -> Bool {
  new is :admission(vote) and vote.ballots.is_empty() and not vote.candidates.is_empty()
}

spec fn is_admission_vote(
  competition: Competition,
  member_id: Str,
  was: Admission,
  new: Stage,
  decided: List<Decision>?,
) -> Bool {
  competition.jurors.any(juror => juror.id == member_id) and any ballot: AdmissionBallot {
    ballot.juror_id == member_id
      and was.is_fair(ballot.admit)
      and is_admission_cast(competition, ballot, was, new, decided)
  }
}

// The ballot is added, and if every juror has now voted, the vote is decided.
spec fn is_admission_cast(
  competition: Competition,
  ballot: AdmissionBallot,
  was: Admission,
  new: Stage,
  decided: List<Decision>?,
) -> Bool {
  any voted: Admission {
    is_last = competition.jurors.all(juror => voted.ballots.any(it => it.juror_id == juror.id))
    voted.adds_ballot(was, ballot)
      and if is_last {
        is_admission_decision(competition, voted, new, decided)
      } else {
        new == :admission(voted)
      }
  }
}

spec fn is_admission_close(
  competition: Competition,
  member_id: Str,
  now: Moment,
  was: Admission,
  new: Stage,
  decided: List<Decision>?,
) -> Bool {
  member_id == competition.organizer.id
    and was.ballots.size > competition.jurors.size / 2
    and has_admission_had_its_time(competition, was, now)
    and is_admission_decision(competition, was, new, decided)
}

spec fn has_admission_had_its_time(competition: Competition, vote: Admission, now: Moment) -> Bool {
  now >= vote.opened_at + Duration.from_ms(1_000 * competition.round_seconds)
}

// What follows is a fresh round 1, so the vote can't count as a dead heat.
spec fn is_admission_decision(
  competition: Competition,
  voted: Admission,
  new: Stage,
  decided: List<Decision>?,
) -> Bool {
  decided is some(decisions) and voted.is_decided_as(competition, decisions) and is_first_round(new)
}

spec fn is_first_round(new: Stage) -> Bool {
  any first: Voting {
    first == Voting { remaining: first.remaining, opened_at: first.opened_at }
      and new.comes_after(first)
  }
}

spec fn is_round_vote(competition: Competition, member_id: Str, was: Voting, new: Stage) -> Bool {
  competition.jurors.any(juror => juror.id == member_id) and any ballot: Ballot {
    ballot.juror_id == member_id
      and was.is_fair(ballot.against)
      and is_round_cast(competition, ballot, was, new)
  }
}

// The ballot is added to the round, and if every juror has now voted, the round is counted.
spec fn is_round_cast(competition: Competition, ballot: Ballot, was: Voting, new: Stage) -> Bool {
  any voted: Voting {
    is_last = competition.jurors.all(juror => voted.ballots.any(it => it.juror_id == juror.id))
    voted.adds_ballot(was, ballot)
      and if is_last { is_round_count(voted, new) } else { new.comes_after(voted) }
  }
}

// The organizer has the round counted, once more than half of the jurors have voted and the others
// have had their time.
spec fn is_round_close(
  competition: Competition,
  member_id: Str,
  now: Moment,
  was: Voting,
  new: Stage,
) -> Bool {
  member_id == competition.organizer.id
    and was.ballots.size > competition.jurors.size / 2
    and has_round_had_its_time(competition, was, now)
    and is_round_count(was, new)
}

spec fn has_round_had_its_time(competition: Competition, voting: Voting, now: Moment) -> Bool {
  opening = voting.opened_at else competition.closes_at
  now >= opening + Duration.from_ms(1_000 * competition.round_seconds)
}

spec fn is_round_count(voted: Voting, new: Stage) -> Bool {
  any next: Voting { next.follows_from(voted) and new.comes_after(next) }
}
