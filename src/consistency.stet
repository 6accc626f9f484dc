// How the tables agree with each other. A new server starts out this way, and `State.rules` has
// every change prove that it stays so. None of this runs.
part of state

// Each part has a line of its own in `State.rules`. A new one needs one too, or it's only assumed.
spec fn State.is_valid(self) -> Bool {
  @has_whole_entries()
    and @has_true_reports()
    and @has_every_report()
    and @judges_those_that_passed()
}

pub proof fn new_state_is_valid() { claim State {}.is_valid() }

// Every plan has an envelope, and every envelope has a plan.
spec fn State.has_whole_entries(self) -> Bool {
  every key: (Text, Code) { (@plans.row(key) is none) == (@envelopes.row(key) is none) }
}

// A report is the measure of that entry's own plan, against its own competition's brief.
spec fn State.has_true_reports(self) -> Bool {
  every key: (Text, Code) {
    if @reports.row(key) is some(saved) {
      @stages.row(key.0) is some(stage)
        and stage is not :open(_)
        and @competitions.row(key.0) is some(competition)
        and @plans.row(key) is some(plan)
        and is_measure_of(saved, competition.brief, plan)
    }
  }
}

// The two negatives make this say that `measure` returns, and that it returns this report.
spec fn is_measure_of(saved: Report, brief: Brief, plan: Plan) -> Bool {
  opaque

  not if report.measure(brief, plan) returns made { made != saved }
}

// The jury doesn't begin until every entry has been measured.
spec fn State.has_every_report(self) -> Bool {
  every key: (Text, Code) {
    if @plans.row(key) is not none {
      @stages.row(key.0) is some(stage)
        and (stage is :open(_) | :measuring(_) or @reports.row(key) is not none)
    }
  }
}

// The voting, and then the ranking, has each entry that passed once, and no other.
spec fn State.judges_those_that_passed(self) -> Bool {
  every key: (Text, Code) {
    times = if @reports.row(key) is some(saved) and saved.passed { 1 } else { 0 }
    match @stages.row(key.0) {
      some(:voting(voting)) => voting.times_entered(key.1) == times
      some(:signing(verdict) | :revealed(verdict)) =>
        verdict.ranking.count(it => it.code == key.1) == times
      none | some(:open(_) | :measuring(_) | :admission(_)) => true
    }
  }
}

// No plan that's ranked has overlapping rooms, or a room that can't be reached from outdoors.
pub proof fn ranked_plans_are_sound(state: State, id: Text, code: Code) {
  require state.is_valid()
  require state.stages.row(id) is some(:signing(verdict) | :revealed(verdict))
    and verdict.ranking.any(it => it.code == code)
  claim state.plans.row((id, code)) is some(drawn)
    and are_apart(drawn.rooms)
    and every at in 0..drawn.rooms.size { can_be_reached(drawn, at) }
}
