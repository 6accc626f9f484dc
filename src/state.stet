// The stored data, and the rules that every change to it has to follow.
import error
import server/saved_state { Tx }
import server/store
import ./competition { Competition, Person }

const max_competitions_per_member = 1_000

pub data CompetitionIndexes { organizer: store.Index<Text> }

pub CompetitionIndexes is store.Indexes<Text, Competition> {
  fn add_keys(edit self, _id: Text, competition: Competition) {
    @organizer.add(competition.organizer.id)
  }
}

pub type State {
  pub readonly competitions: store.Table<Text, Competition, store.InMemory, CompetitionIndexes> =
    store.Table(),
}

pub State is store.Tables

pub const database = saved_state.Database<State>.new()

pub State is saved_state.Stored {
  keeps_members = true

  fn rules(before: State, after: State, edit tx: Tx) {
    State { competitions } = after  // A new table won't compile until it's listed here.

    terms_are_fixed = competitions.all_old_rows(before.competitions, _ => false)
    kept_terms = tx.keeps_rule("a competition's terms never change", terms_are_fixed)
    proved require kept_terms
  }
}

// The member that a route's change is made for.
pub fn acting_member(tx: Tx) -> Person {
  member = tx.members.get(tx.user_id) else panic("the caller is signed in, and nobody is removed")
  Person { id: tx.user_id, name: member.name }
}

pub fn State.competition(self, id: Str) -> Competition { error.found(@competitions.get(id)) }

// Returns the new competition's id.
pub fn State.announce(edit self, edit tx: Tx, competition: Competition) -> Text {
  if competition.closes_at <= tx.now {
    fail error.with_field(error.bad_request("must be in the future"), "closes_at")
  }

  if @competitions.count_by(it => it.organizer, tx.user_id) >= max_competitions_per_member {
    fail error.conflict("you have announced too many competitions", code: "over_quota")
  }

  id = tx.new_id()
  @competitions.insert(id, competition)
  id
}
