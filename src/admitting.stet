// The admission vote, between the measuring and round 1. It too knows entries only by their codes.
part of state

// Everyone here sees who has voted, but only their own ballot.
pub data OpenAdmission {
  candidates: List<Code>,
  closable_at: Moment,
  voted: List<Text>,
  own_ballot: List<Code>?,
}

fn OpenAdmission.of(vote: Admission, competition: Competition, member_id: Str) -> OpenAdmission {
  OpenAdmission {
    candidates: vote.candidates,
    closable_at: vote.closable_at(competition),
    voted: competition.juror_names(vote.ballots.map(ballot => ballot.juror_id)),
    own_ballot: vote.ballots.first_where(ballot => ballot.juror_id == member_id)?.admit,
  }
}

// The last juror's ballot closes the vote.
pub fn State.vote_on_admission(edit self, tx: Tx, id: Str, admit: List<Code>) {
  competition = @competition(id)
  if not competition.has_juror(tx.user_id) {
    fail error.forbidden("only a juror may vote", code: "not_on_jury")
  }

  var vote = @open_admission(id)
  if not vote.accepts(admit) {
    fail error.with_field(error.bad_request("must name only candidates, once each"), "admit")
  }

  vote.cast(AdmissionBallot { juror_id: tx.user_id, admit })
  if competition.jurors.all(juror => vote.has_ballot_of(juror.id)) {
    @end_admission(id, vote.decide(competition), tx.now)
  } else {
    @stages.put(id, :admission(vote))
  }
}

// This is for when a juror is absent.
pub fn State.close_admission(edit self, tx: Tx, id: Str) {
  competition = @competition(id)
  if competition.organizer.id != tx.user_id {
    fail error.forbidden("only the organizer may close the admission vote", code: "not_organizer")
  }

  vote = @open_admission(id)
  check_closable(competition, vote.ballots.size, vote.closable_at(competition), tx.now)
  @end_admission(id, vote.decide(competition), tx.now)
}

fn State.open_admission(self, id: Str) -> Admission {
  if @stage(id) is :admission(vote) { return vote }
  fail error.conflict("no admission vote is open", code: "no_admission")
}

fn State.end_admission(edit self, id: Str, decisions: List<Decision>, now: Moment) {
  admitted = admitted_codes(decisions)
  first = Voting { remaining: (@passed_codes(id) + admitted).sorted(), opened_at: now }
  @admissions.put(id, decisions)
  @stages.put(id, Stage.after(first))
}

// This is empty until the vote has closed, or if there was none.
fn State.decisions(self, id: Str) -> List<Decision> { @admissions.get(id) else [] }
