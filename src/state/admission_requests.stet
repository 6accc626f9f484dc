// Showing the admission vote, voting in it and closing it: who may, and what's saved.
// admission.stet counts the ballots.
part of state

// Everyone here sees who has voted, but only their own ballot.
pub data OpenAdmission {
  candidates: List<Code>,
  closable_at: Moment,
  voted: List<Text>,
  own_ballot: List<Code>?,
}

fn OpenAdmission.of(vote: Admission, competition: Competition, member_id: Str) -> OpenAdmission {
  OpenAdmission {
    candidates: vote.candidates,
    closable_at: vote.closable_at(competition),
    voted: competition.juror_names(vote.ballots.map(ballot => ballot.juror_id)),
    own_ballot: vote.ballots.first_where(ballot => ballot.juror_id == member_id)?.admit,
  }
}

// The last juror's ballot closes the vote.
pub fn State.vote_on_admission(edit self, tx: Tx, id: Str, admit: List<Code>) {
  // A juror's fair ballot is always accepted while the vote is open, and counts as it was sent.
  claim succeeds
    == ((old self).is_juror(id, tx.user_id)
      and (old @stages).row(id) is some(:admission(was))
      and was.is_fair(admit))
  claim if succeeds {
    @competitions.row(id) is some(terms)
      and (old @stages).row(id) is some(:admission(was))
      and @stages.row(id) is some(new)
      and is_admission_cast(
        terms,
        AdmissionBallot { juror_id: tx.user_id, admit },
        was,
        new,
        @admissions.row(id),
      )
  }

  competition = @competition(id)
  check_may_vote(competition, tx.user_id)
  var vote = @open_admission(id)
  if not vote.accepts(admit) {
    fail error.with_field(error.bad_request("must name only candidates, once each"), "admit")
  }

  vote.cast(AdmissionBallot { juror_id: tx.user_id, admit })
  if competition.jurors.all(juror => vote.has_ballot_of(juror.id)) {
    @end_admission(id, vote.decide(competition), tx.now)
  } else {
    @stages.put(id, :admission(vote))
  }
}

// This is for when a juror is absent.
pub fn State.close_admission(edit self, tx: Tx, id: Str) {
  // Once the vote has its quorum and has had its time, an absent juror can't hold it up.
  claim succeeds
    == ((old @competitions).row(id) is some(terms)
      and terms.organizer.id == tx.user_id
      and (old @stages).row(id) is some(:admission(was))
      and was.ballots.size > terms.jurors.size / 2
      and has_admission_had_its_time(terms, was, tx.now))

  competition = @competition(id)
  if competition.organizer.id != tx.user_id {
    fail error.forbidden("only the organizer may close the admission vote", code: "not_organizer")
  }

  vote = @open_admission(id)
  check_closable(competition, vote.ballots.size, vote.closable_at(competition), tx.now)
  @end_admission(id, vote.decide(competition), tx.now)
}

fn State.open_admission(self, id: Str) -> Admission {
  if @stage(id) is :admission(vote) { return vote }
  fail error.conflict("no admission vote is open", code: "no_admission")
}

fn State.end_admission(edit self, id: Str, decisions: List<Decision>, now: Moment) {
  // If each admissible entry has one decision, round 1 has just those that passed or were admitted.
  claim if (old self).judges_those_let_in() and every code: Code {
    decisions.count(it => it.code == code)
      == if (old self).is_admissible((id, code)) { 1 } else { 0 }
  } {
    @judges_those_let_in()
  }

  admitted = admitted_codes(decisions)
  first = Voting { remaining: (@passed_codes(id) + admitted).sorted(), opened_at: now }
  prove every code: Code {
    if decisions.count(it => it.code == code) == if @is_admissible((id, code)) { 1 } else { 0 } {
      is_in = @has_passed((id, code)) or decisions.any(it => it.code == code and it.admitted)
      first.times_entered(code) == if is_in { 1 } else { 0 }
    }
  }

  @admissions.insert(id, decisions)
  @stages.put(id, Stage.after(first))
}

// This is empty until the vote has closed, or if there was none.
fn State.decisions(self, id: Str) -> List<Decision> { @admissions.get(id) else [] }
