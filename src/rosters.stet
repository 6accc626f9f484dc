// Who may announce a competition and who may enter one, which the operator decides as they start
// the server.
import error
import settings
import system
import unicode
import server/members { Members }
import server/saved_state { Tx }

// `only` has members' ids, so that nobody can get onto a roster by signing up later.
pub type Roster = anyone | only(Set<Text>)

pub data Rosters { organizers: Roster = :anyone, entrants: Roster = :anyone }

pub fn from_environment(accounts: Members) -> Rosters {
  Rosters {
    organizers: roster_in("ORGANIZERS", accounts),
    entrants: roster_in("ENTRANTS", accounts),
  }
}

// This doesn't use `settings.list`, which takes an empty value for unset, and so would let anyone
// in. Names are looked up as at login, which also finds an old account whose name has an @.
fn roster_in(setting: Literal, accounts: Members) -> Roster {
  listed = Env.get(setting) else return :anyone
  var ids = Set<Text>()
  for item in listed.split(',') {
    name = unicode.trim(item)
    if name.is_empty() { continue }
    member = accounts.any_by_name(name)
      else fail settings.invalid(setting, "no account has the name {name}")
    ids.add(member.id)
  }

  :only(ids)
}

fn Roster.has(self, member_id: Str) -> Bool {
  :only(ids) = self else return true
  ids.has(member_id)
}

pub fn check_may_announce(tx: Tx) {
  if not settings.Given<Rosters>.get().organizers.has(tx.user_id) {
    fail error.forbidden("only this server's organizers may announce", code: "may_not_announce")
  }
}

pub fn check_may_enter(tx: Tx) {
  if not settings.Given<Rosters>.get().entrants.has(tx.user_id) {
    fail error.forbidden("only this server's entrants may enter", code: "may_not_enter")
  }
}
