// Closing a competition, and measuring its entries. The service does that by itself, a step at a
// time, so other writers never wait for more than one plan, and a restart loses nothing.
part of state

pub data StageIndexes { closing: store.Due, measuring: store.Index<Moment> }

pub StageIndexes is store.Indexes<Text, Stage> {
  fn add_keys(edit self, _id: Text, stage: Stage) {
    if stage is :open(due) { @closing.add(due) }
    if stage is :measuring(due) { @measuring.add(due) }
  }
}

pub data ReportIndexes { passed_in: store.Index<Text>, candidate_in: store.Index<Text> }

pub ReportIndexes is store.Indexes<(Text, Code), Report> {
  fn add_keys(edit self, key: (Text, Code), report: Report) {
    if report.passed {
      @passed_in.add(key.0)
    } else if report.admissible {
      @candidate_in.add(key.0)
    }
  }
}

pub fn close_when_due() {
  jobs.when_due(database, state => state.stages.times(it => it.closing), take_step)
}

// The closed competitions take a step each in turn. `jobs.when_due` can't do this, since it has no
// way to look at the memory before a step.
pub fn measure_closed() {
  while not tasks.is_canceled() {
    news = database.watch(state => not state.being_measured().is_empty())
    if not news.key.wait_until(() => news.is_due()) { return }

    ids = database.state().being_measured()
    var failures = 0
    for id in ids {
      // One that fails or panics holds up no other.
      tasks.isolated(count_frozen: false, () => take_step_if_room(id)) catch e {
        if failures == 0 {
          Log.line("measuring is held up, and will be tried again: {e}")
        }

        failures += 1
      }
    }

    if failures > 0 and failures == ids.size { _ = tasks.sleep(10s) }
  }
}

fn State.being_measured(self) -> List<Text> { @stages.all_by(it => it.measuring).keys() }

fn take_step_if_room(id: Str) {
  memory.with_room(room => database.change(rules.no_caller(), (state, tx) => {
    if state.next_unmeasured(id) is not none { room.check() }
    take_step(edit state, edit tx, id)
  }))
}

fn take_step(edit state: State, edit tx: Tx, id: Str) {
  match state.stage(id) {
    :open(_) => {
      if tx.now < state.competition(id).closes_at { fail error.other("the clock was set back") }
      state.stages.put(id, :measuring(tx.now))
    }
    :measuring(due) => if state.next_unmeasured(id) is some(code) {
      state.measure_entry(id, code)
      state.stages.put(id, :measuring(due + 1ms))
    } else {
      state.stages.put(id, state.first_vote(id, tx.now))
    }
    else => panic("no step is due once the entries are measured")
  }
}

// The jury begins with round 1, unless there are entries that it could admit.
fn State.first_vote(self, id: Str, now: Moment) -> Stage {
  candidates = @candidate_codes(id)
  if not candidates.is_empty() { return :admission(Admission { candidates, opened_at: now }) }
  Stage.after(Voting { remaining: @passed_codes(id), opened_at: now })
}

// Entries are measured in the order of their codes.
fn State.next_unmeasured(self, id: Str) -> Code? {
  claim if result is none {
    every code: Code {
      @plans.row((id, code)) is none or @reports.row((id, code)) is not none
    }
  }

  codes_in(@plans, id).first_where(code => not @reports.has((id, code)))
}

fn State.passed_codes(self, id: Str) -> List<Code> {
  claim every code: Code {
    result.count(it => it == code)
      == if @reports.row((id, code)) is some(saved) and saved.passed { 1 } else { 0 }
  }

  keys = @reports.all_with_key(it => it.passed_in, id).keys()
  prove every key in keys {
    key.0 == id and @reports.row(key) is some(saved) and saved.passed
  }

  keys.map(((_, code)) => code)
}

fn State.candidate_codes(self, id: Str) -> List<Code> {
  claim every code: Code {
    result.count(it => it == code) == if @is_admissible((id, code)) { 1 } else { 0 }
  }

  keys = @reports.all_with_key(it => it.candidate_in, id).keys()
  prove every key in keys { key.0 == id and @is_admissible(key) }
  keys.map(((_, code)) => code)
}

fn State.measure_entry(edit self, id: Str, code: Code) {
  plan = @plans.get((id, code)) else panic("the code is from a plan's key")
  @reports.insert((id, code), report.measure(@competition(id).brief, plan))
}
