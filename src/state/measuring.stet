// Measuring a closed competition's entries. The service does that by itself, a step at a time, so
// other writers never wait for more than one plan, and a restart loses nothing.
part of state

// The pause when no competition could take its step, as when memory is full.
const retry_delay = 10s

pub data ReportIndexes { passed_in: store.Index<Text>, candidate_in: store.Index<Text> }

pub ReportIndexes is store.Indexes<(Text, Code), Report> {
  fn add_keys(edit self, key: (Text, Code), report: Report) {
    if report.passed {
      @passed_in.add(key.0)
    } else if report.admissible {
      @candidate_in.add(key.0)
    }
  }
}

// `jobs.when_due` can't do this, since it has no way to look at the memory before a step.
pub fn measure_closed() {
  while not tasks.is_canceled() and wait_for_measuring_work() {
    ids = database.state().being_measured()
    failures = take_turns(ids)
    if failures > 0 and failures == ids.size { _ = tasks.sleep(retry_delay) }
  }
}

fn State.being_measured(self) -> List<Text> { @stages.all_by(it => it.measuring).keys() }

// Returns false if the server is stopping.
fn wait_for_measuring_work() -> Bool {
  news = database.watch(state => not state.being_measured().is_empty())
  news.key.wait_until(() => news.is_due())
}

// Each competition takes one step, so that a large one holds up no other. Returns how many failed.
// Only the first failure is logged, since full memory fails them all.
fn take_turns(ids: [Text]) -> Int {
  var failures = 0
  for id in ids {
    if not try_step(id, logs_failure: failures == 0) { failures += 1 }
  }

  failures
}

// Returns false if the step failed or panicked.
fn try_step(id: Str, logs_failure: Bool) -> Bool {
  tasks.isolated(count_frozen: false, () => save_step(id)) catch e {
    if logs_failure {
      Log.line("measuring is held up, and will be tried again: {e}")
    }

    return false
  }

  true
}

// The last step adds no report, so it's taken even when memory is full.
fn save_step(id: Str) {
  memory.with_usage(usage => database.change(rules.no_caller(), (state, tx) => {
    if state.next_unmeasured(id) is not none { memory.check_not_full(usage) }
    state.take_measuring_step(id, tx.now)
  }))
}

// Measures the next entry, or if none is left, hands the competition to its jury.
fn State.take_measuring_step(edit self, id: Str, now: Moment) {
  if @stage(id) is not :measuring(_) { panic("only this step takes a competition past measuring") }
  if @next_unmeasured(id) is some(code) {
    @measure_entry(id, code)
  } else {
    @stages.put(id, @first_vote(id, now))
  }
}

// Entries are measured in the order of their codes.
fn State.next_unmeasured(self, id: Str) -> Code? {
  claim if result is none {
    every code: Code {
      @plans.row((id, code)) is none or @reports.row((id, code)) is not none
    }
  }

  codes_in(@plans, id).first_where(code => not @reports.has((id, code)))
}

fn State.measure_entry(edit self, id: Str, code: Code) {
  plan = @plans.get((id, code)) else panic("the code is from a plan's key")
  @reports.insert((id, code), report.measure(@competition(id).brief, plan))
}

// The jury begins with round 1, unless there are entries that it could admit.
fn State.first_vote(self, id: Str, now: Moment) -> Stage {
  candidates = @candidate_codes(id)
  if not candidates.is_empty() { return :admission(Admission { candidates, opened_at: now }) }
  Stage.after(Voting { remaining: @passed_codes(id), opened_at: now })
}

fn State.passed_codes(self, id: Str) -> List<Code> {
  claim every code: Code {
    result.count(it => it == code)
      == if @reports.row((id, code)) is some(saved) and saved.passed { 1 } else { 0 }
  }

  keys = @reports.all_with_key(it => it.passed_in, id).keys()
  prove every key in keys {
    key.0 == id and @reports.row(key) is some(saved) and saved.passed
  }

  keys.map(((_, code)) => code)
}

fn State.candidate_codes(self, id: Str) -> List<Code> {
  claim every code: Code {
    result.count(it => it == code) == if @is_admissible((id, code)) { 1 } else { 0 }
  }

  keys = @reports.all_with_key(it => it.candidate_in, id).keys()
  prove every key in keys { key.0 == id and @is_admissible(key) }
  keys.map(((_, code)) => code)
}
