// Showing a round, voting in it and closing it: who may, and what's saved. voting.stet counts the
// ballots.
part of state

// Everyone here sees who has voted, but only their own ballot.
pub data OpenRound {
  number: Int,
  remaining: List<Code>,
  min_against: Int,
  closable_at: Moment,
  eliminated: List<Elimination>,
  voted: List<Text>,
  own_ballot: List<Code>?,
}

fn OpenRound.of(voting: Voting, competition: Competition, member_id: Str) -> OpenRound {
  OpenRound {
    number: voting.round,
    remaining: voting.remaining,
    min_against: voting.min_against(),
    closable_at: voting.closable_at(competition),
    eliminated: voting.eliminated,
    voted: competition.juror_names(voting.ballots.map(ballot => ballot.juror_id)),
    own_ballot: voting.ballots.first_where(ballot => ballot.juror_id == member_id)?.against,
  }
}

// The last juror's ballot closes the round.
pub fn State.vote(edit self, tx: Tx, id: Str, round: Int, against: List<Code>) {
  // A juror's fair ballot for the open round is always accepted, and counts as it was sent.
  claim succeeds
    == ((old self).is_juror(id, tx.user_id)
      and (old @stages).row(id) is some(:voting(was))
      and was.round == round
      and was.is_fair(against))
  claim if succeeds {
    @competitions.row(id) is some(terms)
      and (old @stages).row(id) is some(:voting(was))
      and @stages.row(id) is some(new)
      and is_round_cast(terms, Ballot { juror_id: tx.user_id, against }, was, new)
  }

  // Unless it closes the round, it leaves the other ballots alone.
  claim if succeeds
      and (old @stages).row(id) is some(:voting(was))
      and @stages.row(id) is some(:voting(new))
      and new.round == was.round {
    new.ballots.filter(it => it.juror_id != tx.user_id)
      == was.ballots.filter(it => it.juror_id != tx.user_id)
  }

  competition = @competition(id)
  check_may_vote(competition, tx.user_id)
  var voting = @open_round(id, round)
  if not voting.accepts(against) {
    reason = error.bad_request(
      "must name at least min_against but not all of the remaining entries, once each"
    )
    fail error.with_field(reason, "against")
  }

  voting.cast(Ballot { juror_id: tx.user_id, against })
  if competition.jurors.all(juror => voting.has_ballot_of(juror.id)) { voting.close_round(tx.now) }
  @stages.put(id, Stage.after(voting))
}

// This is for when a juror is absent.
pub fn State.close_round(edit self, tx: Tx, id: Str, round: Int) {
  // Once a round has its quorum and has had its time, an absent juror can't hold it up.
  claim succeeds
    == ((old @competitions).row(id) is some(terms)
      and terms.organizer.id == tx.user_id
      and (old @stages).row(id) is some(:voting(was))
      and was.round == round
      and was.ballots.size > terms.jurors.size / 2
      and has_round_had_its_time(terms, was, tx.now))

  competition = @competition(id)
  if competition.organizer.id != tx.user_id {
    fail error.forbidden("only the organizer may close a round", code: "not_organizer")
  }

  var voting = @open_round(id, round)
  check_closable(competition, voting.ballots.size, voting.closable_at(competition), tx.now)
  voting.close_round(tx.now)
  @stages.put(id, Stage.after(voting))
}

// A request names its round, so that one that's late or repeated doesn't count in the next.
fn State.open_round(self, id: Str, round: Int) -> Voting {
  if @stage(id) is :voting(voting) and voting.round == round { return voting }
  fail error.conflict("that round isn't open", code: "wrong_round")
}
