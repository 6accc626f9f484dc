// How the tables agree with each other. A new server starts out this way, and `State.rules` has
// every change prove that it stays so. None of this runs.
part of state

spec fn State.is_valid(self) -> Bool { @has_whole_entries() and @has_true_reports() }

pub proof fn new_state_is_valid() { claim State {}.is_valid() }

// Every plan has an envelope, and every envelope has a plan.
spec fn State.has_whole_entries(self) -> Bool {
  every key: (Text, Code) { (@plans.row(key) is none) == (@envelopes.row(key) is none) }
}

// A report is the measure of that entry's own plan, against its own competition's brief.
spec fn State.has_true_reports(self) -> Bool {
  every key: (Text, Code) {
    if @reports.row(key) is some(saved) {
      @stages.row(key.0) is some(stage)
        and stage is not :open(_)
        and @competitions.row(key.0) is some(competition)
        and @plans.row(key) is some(plan)
        and is_measure_of(saved, competition.brief, plan)
    }
  }
}

spec fn is_measure_of(saved: Report, brief: Brief, plan: Plan) -> Bool {
  opaque

  if report.measure(brief, plan) returns made { made == saved }
}
