// How the tables agree with each other. A new server starts out this way, and `State.rules` has
// every change prove that it stays so. None of this runs.
part of state

// Each part has a line of its own in `State.rules`. A new one needs one too, or it's only assumed.
spec fn State.is_valid(self) -> Bool {
  @has_whole_entries()
    and @has_true_reports()
    and @has_every_report()
    and @votes_on_the_admissible()
    and @admits_by_majority()
    and @judges_those_let_in()
}

pub proof fn new_state_is_valid() { claim State {}.is_valid() }

// Every plan has an envelope, and every envelope has a plan.
spec fn State.has_whole_entries(self) -> Bool {
  every key: (Text, Code) { (@plans.row(key) is none) == (@envelopes.row(key) is none) }
}

// A report is the measure of that entry's own plan, against its own competition's brief.
spec fn State.has_true_reports(self) -> Bool {
  every key: (Text, Code) {
    if @reports.row(key) is some(saved) {
      @stages.row(key.0) is some(stage)
        and stage is not :open(_)
        and @competitions.row(key.0) is some(competition)
        and @plans.row(key) is some(plan)
        and is_measure_of(saved, competition.brief, plan)
    }
  }
}

// The two negatives make this say that `measure` returns, and that it returns this report.
spec fn is_measure_of(saved: Report, brief: Brief, plan: Plan) -> Bool {
  opaque

  not if report.measure(brief, plan) returns made { made != saved }
}

// The jury doesn't begin until every entry has been measured.
spec fn State.has_every_report(self) -> Bool {
  every key: (Text, Code) {
    if @plans.row(key) is not none {
      @stages.row(key.0) is some(stage)
        and (stage is :open(_) | :measuring(_) or @reports.row(key) is not none)
    }
  }
}

spec fn State.has_passed(self, key: (Text, Code)) -> Bool {
  @reports.row(key) is some(saved) and saved.passed
}

spec fn State.is_admissible(self, key: (Text, Code)) -> Bool {
  @reports.row(key) is some(saved) and saved.admissible and not saved.passed
}

spec fn State.is_admitted(self, key: (Text, Code)) -> Bool {
  @admissions.row(key.0) is some(decisions)
    and decisions.any(it => it.code == key.1 and it.admitted)
}

// The admission vote, and then its decisions, has each admissible entry once, and no other. So the
// vote is never skipped.
spec fn State.votes_on_the_admissible(self) -> Bool {
  every key: (Text, Code) {
    times = if @is_admissible(key) { 1 } else { 0 }
    decided = @admissions.row(key.0)
    match @stages.row(key.0) {
      none | some(:open(_) | :measuring(_)) => decided is none
      some(:admission(vote)) =>
        decided is none and vote.candidates.count(it => it == key.1) == times
      some(:voting(_) | :signing(_) | :revealed(_)) => if decided is some(decisions) {
        decisions.count(it => it.code == key.1) == times
      } else {
        times == 0
      }
    }
  }
}

spec fn State.admits_by_majority(self) -> Bool {
  every id: Text {
    if @admissions.row(id) is some(decisions) {
      @competitions.row(id) is some(terms)
        and every it in decisions { it.admitted == (it.votes > terms.jurors.size / 2) }
    }
  }
}

// The voting, and then the ranking, has each entry that passed or was admitted once, and no other.
spec fn State.judges_those_let_in(self) -> Bool {
  every key: (Text, Code) {
    times = if @has_passed(key) or @is_admitted(key) { 1 } else { 0 }
    match @stages.row(key.0) {
      some(:voting(voting)) => voting.times_entered(key.1) == times
      some(:signing(verdict) | :revealed(verdict)) =>
        verdict.ranking.count(it => it.code == key.1) == times
      none | some(:open(_) | :measuring(_) | :admission(_)) => true
    }
  }
}

// An entry that didn't pass is in a round or the ranking only if it's admissible, and had the votes
// of more than half of the jurors. procedure.stet ties those votes to their ballots.
pub proof fn only_a_majority_admits(state: State, id: Text, code: Code) {
  require state.is_valid()
  require match state.stages.row(id) {
    some(:voting(voting)) => voting.times_entered(code) > 0
    some(:signing(verdict) | :revealed(verdict)) => verdict.ranking.any(it => it.code == code)
    else => false
  }

  claim state.reports.row((id, code)) is some(saved) and (saved.passed or saved.admissible)
  claim if not state.has_passed((id, code)) {
    state.competitions.row(id) is some(terms)
      and state.admissions.row(id) is some(decisions)
      and decisions.any(it => it.code == code and 2 * it.votes > terms.jurors.size)
  }
}

// No plan that's ranked has overlapping rooms, or a room that can't be reached from outdoors.
pub proof fn ranked_plans_are_sound(state: State, id: Text, code: Code) {
  require state.is_valid()
  require state.stages.row(id) is some(:signing(verdict) | :revealed(verdict))
    and verdict.ranking.any(it => it.code == code)
  claim state.plans.row((id, code)) is some(drawn)
    and are_apart(drawn.rooms)
    and every at in 0..drawn.rooms.size { can_be_reached(drawn, at) }
}
