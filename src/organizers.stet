// Who may announce a competition, which the operator decides as they start the server.
import error
import settings
import system
import unicode
import server/saved_state { Tx }

// `only` has members' names, as the operator typed them.
pub type Organizers = anyone | only(List<Text>)

// This doesn't use `settings.list`, which takes an empty value for unset, and so would let anyone
// in.
pub fn from_environment() -> Organizers {
  listed = Env.get("ORGANIZERS") else return :anyone
  :only(listed.split(',').map(name => Text(unicode.trim(name))))
}

// Names are looked up as at login, which also finds an old account whose name has an @.
pub fn check_may_announce(tx: Tx) {
  :only(names) = settings.Given<Organizers>.get() else return
  if not names.any(name => tx.members.any_by_name(name)?.id == tx.user_id) {
    fail error.forbidden("only this server's organizers may announce", code: "may_not_announce")
  }
}
