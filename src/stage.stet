// How far a competition has got. It only moves forward.

// The first two hold the time at which the service takes its next step.
pub type Stage = open(Moment) | measuring(Moment) | voting

pub table Phase | order: Int {
  open          | 0
  measuring     | 1
  voting        | 2
}

pub fn Stage.phase(self) -> Phase {
  match self {
    :open(_) => :open
    :measuring(_) => :measuring
    :voting => :voting
  }
}

pub fn Stage.is_measured(self) -> Bool { self is not :open(_) and self is not :measuring(_) }
