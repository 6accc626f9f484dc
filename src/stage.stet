// How far a competition has got. It only moves forward.
import ./admission { Admission }
import ./voting { Place, Voting }

// `signed_by` has jurors' ids.
pub data Verdict { ranking: List<Place>, signed_by: List<Text> = [] }

// `open` holds the time at which it's due to close. `measuring` holds about when it did, which only
// orders the competitions' turns at being measured.
pub type Stage =
  | open(Moment)
  | measuring(Moment)
  | admission(Admission)
  | voting(Voting)
  | signing(Verdict)
  | revealed(Verdict)

pub table Phase | order: Int {
  open          | 0
  measuring     | 1
  admission     | 2
  voting        | 3
  signing       | 4
  revealed      | 5
}

pub fn Stage.phase(self) -> Phase {
  match self {
    :open(_) => :open
    :measuring(_) => :measuring
    :admission(_) => :admission
    :voting(_) => :voting
    :signing(_) => :signing
    :revealed(_) => :revealed
  }
}

pub fn Stage.is_measured(self) -> Bool { self is not :open(_) and self is not :measuring(_) }

pub spec fn Stage.comes_after(self, voting: Voting) -> Bool {
  opaque

  if voting.remaining.size > 1 and voting.dead_heats < 2 {
    return self is :voting(next) and next == voting
  }

  self is :signing(verdict)
    and voting.is_ranked_as(verdict.ranking)
    and verdict.signed_by.is_empty()
}

// The next round, or the signing if there's nothing left to vote on.
pub fn Stage.after(take voting: Voting) -> Stage {
  claim result.comes_after(voting)

  if voting.is_over() { :signing(Verdict { ranking: voting.ranking() }) } else { :voting(voting) }
}
