// Who may announce a competition, which the operator decides as they start the server.
import system
import unicode

// `only` has members' names, as the operator typed them.
pub type Organizers = anyone | only(List<Text>)

// This doesn't use `settings.list`, which takes an empty value for unset, and so would let anyone
// in.
pub fn from_environment() -> Organizers {
  listed = Env.get("ORGANIZERS") else return :anyone
  :only(listed.split(',').map(name => Text(unicode.trim(name))))
}
