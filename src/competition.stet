// What an organizer announces. None of it changes afterward.
import ./brief { Brief }

pub type Name = Text
  where not it.is_blank() and it.char_count() <= 200, "must have 1 to 200 characters"

pub const max_jurors = 25

// The number that an entry goes by while its author is hidden.
pub type Code = Int where 100_000 <= it <= 999_999

pub type RoundSeconds = Int where 0 <= it <= 2_592_000

// A member's id, and the name that they log in with.
pub data Person { id: Text, name: Text }

// The jury is fixed before anyone can enter. If jurors could be added later, refusing one for
// having entered would tell the organizer who had.
pub data Competition {
  organizer: Person,
  title: Name,
  closes_at: Moment,
  jurors: List<Person>,
  brief: Brief,

  // How long each round lasts before the organizer may close it. The default is for competitions
  // that were saved without it.
  round_seconds: RoundSeconds = 0,
}

pub fn Competition.has_juror(self, member_id: Str) -> Bool {
  @jurors.any(juror => juror.id == member_id)
}

pub fn Competition.is_run_by(self, member_id: Str) -> Bool {
  @organizer.id == member_id or @has_juror(member_id)
}

pub fn Competition.is_majority(self, juror_count: Int) -> Bool { 2 * juror_count > @jurors.size }

// The names of the jurors who have these ids, in the jury's order.
pub fn Competition.juror_names(self, ids: [Text]) -> List<Text> {
  @jurors.filter(juror => ids.has(juror.id)).map(juror => juror.name)
}
