// These tests break each rule in `State.rules` on purpose. The routes never do, so nothing else
// would notice if a rule were weakened or removed.
import ./samples

const closing = Moment.epoch() + 24h

fn person(name: Str) -> Person { Person { id: name, name } }

fn school() -> Competition {
  jurors = [person("jo"), person("kim"), person("lee")]
  Competition {
    organizer: person("town"),
    title: "School",
    closes_at: closing,
    jurors,
    brief: samples.school_brief(),
  }
}

fn announced() -> State {
  var state = State {}
  state.competitions.insert("c", school())
  state
}

// Returns the name of the rule that the edit breaks, or "" if it breaks none.
fn broken_rule(before: State, user_id: Str, make_edit: fn(edit State)) -> Text {
  var after = copy before, tx = saved_state.fake_tx(user_id, Moment.epoch())
  make_edit(edit after)
  saved_state.run_rules(before, after, edit tx)
  if tx.broken_rule is some(broken) { "{broken.text()}" } else { "" }
}

test "a competition's terms never change" {
  rule = "a competition's terms never change"
  postponed = Competition { ..school(), closes_at: closing + 1h }
  expect broken_rule(announced(), "town", state => state.competitions.put("c", postponed)) == rule
  expect broken_rule(announced(), "town", state => state.competitions.remove("c")) == rule
}

test "a member announces at most 1,000 competitions" {
  var state = State {}, tx = saved_state.fake_tx("town", Moment.epoch())
  for _ in 0..1_000 { _ = state.announce(edit tx, school()) }
  expect state.announce(edit tx, school()) fails error.Error { status: 409, .. }
}
