// Counting the jury's vote on which admissible entries go into round 1.
import json { Json }
import ./competition { Code, Competition }

// The entries that one juror wants to let in.
pub data AdmissionBallot { juror_id: Text, admit: List<Code> }

// `candidates` has the admissible entries, in the order of their codes.
pub data Admission {
  candidates: List<Code>,
  opened_at: Moment,
  ballots: List<AdmissionBallot> = [],
}

pub data Decision { code: Code, votes: Int, admitted: Bool }
pub Decision is Json

// From this time on, the organizer may close the vote without waiting for every juror.
pub fn Admission.closable_at(self, competition: Competition) -> Moment {
  @opened_at + Duration.from_seconds(competition.round_seconds)
}

// A ballot names only candidates, once each. It may name none of them, or all.
pub spec fn Admission.is_fair(self, admit: [Code]) -> Bool {
  (every code in admit { @candidates.has(code) }) and every j in 0..admit.size {
    every i in 0..j { admit[i] != admit[j] }
  }
}

pub fn Admission.accepts(self, admit: [Code]) -> Bool {
  claim result == @is_fair(admit)

  Set.of(admit).size == admit.size and admit.all(code => @candidates.has(code))
}

pub spec fn Admission.adds_ballot(self, earlier: Admission, ballot: AdmissionBallot) -> Bool {
  self == Admission { ..earlier, ballots: @ballots }
    and @ballots == earlier.ballots.filter(it => it.juror_id != ballot.juror_id) + [ballot]
}

// A juror may change their mind until the vote closes.
pub fn Admission.cast(edit self, ballot: AdmissionBallot) {
  claim @adds_ballot(old self, ballot)

  @ballots.retain(earlier => earlier.juror_id != ballot.juror_id)
  @ballots.push(ballot)
}

pub fn Admission.has_ballot_of(self, juror_id: Str) -> Bool {
  @ballots.any(ballot => ballot.juror_id == juror_id)
}

// Whether the list has each candidate, with the number of jurors who name it, and admits just those
// that more than half of the whole jury name.
pub spec fn Admission.is_decided_as(self, competition: Competition, decisions: [Decision]) -> Bool {
  decisions.map(it => it.code) == @candidates and every it in decisions {
    it.votes == competition.jurors.count(juror => @is_named_by(juror.id, it.code))
      and it.admitted == (it.votes > competition.jurors.size / 2)
  }
}

spec fn Admission.is_named_by(self, juror_id: Str, code: Code) -> Bool {
  any ballot in @ballots { ballot.juror_id == juror_id and ballot.admit.has(code) }
}

// Unlike in a round, the majority is of the whole jury, so a juror who didn't vote counts as a no.
pub fn Admission.decide(self, competition: Competition) -> List<Decision> {
  claim @is_decided_as(competition, result)
  claim every code: Code {
    result.count(it => it.code == code) == @candidates.count(it => it == code)
  }

  @candidates.map(code => {
    votes = competition.jurors.count(
      juror => @ballots.any(ballot => ballot.juror_id == juror.id and ballot.admit.has(code))
    )
    Decision { code, votes, admitted: competition.is_majority(votes) }
  })
}

pub fn admitted_codes(decisions: [Decision]) -> List<Code> {
  claim every code: Code {
    result.count(it => it == code) <= decisions.count(it => it.code == code)
  }

  claim every code: Code {
    result.has(code) == decisions.any(it => it.code == code and it.admitted)
  }

  decisions.filter(it => it.admitted).map(it => it.code)
}
