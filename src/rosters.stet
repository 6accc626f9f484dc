// Who may announce a competition and who may enter one, which the operator decides as they start
// the server.
import error
import settings
import system
import unicode
import server/saved_state { Tx }

// `only` has members' names, as the operator typed them.
pub type Roster = anyone | only(List<Text>)

pub data Rosters { organizers: Roster = :anyone, entrants: Roster = :anyone }

pub fn from_environment() -> Rosters {
  Rosters { organizers: roster_in("ORGANIZERS"), entrants: roster_in("ENTRANTS") }
}

// This doesn't use `settings.list`, which takes an empty value for unset, and so would let anyone
// in.
fn roster_in(setting: Literal) -> Roster {
  listed = Env.get(setting) else return :anyone
  :only(listed.split(',').map(name => Text(unicode.trim(name))))
}

// Names are looked up as at login, which also finds an old account whose name has an @.
fn Roster.has_caller(self, tx: Tx) -> Bool {
  :only(names) = self else return true
  names.any(name => tx.members.any_by_name(name)?.id == tx.user_id)
}

pub fn check_may_announce(tx: Tx) {
  if not settings.Given<Rosters>.get().organizers.has_caller(tx) {
    fail error.forbidden("only this server's organizers may announce", code: "may_not_announce")
  }
}

pub fn check_may_enter(tx: Tx) {
  if not settings.Given<Rosters>.get().entrants.has_caller(tx) {
    fail error.forbidden("only this server's entrants may enter", code: "may_not_enter")
  }
}
