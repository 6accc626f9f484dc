// Closing a competition, and measuring its entries. The service does that by itself, a step at a
// time, so other writers never wait for more than one plan, and a restart loses nothing.
part of state

pub data StageIndexes { next_step: store.Due }

pub StageIndexes is store.Indexes<Text, Stage> {
  fn add_keys(edit self, _id: Text, stage: Stage) {
    if stage is :open(due) | :measuring(due) { @next_step.add(due) }
  }
}

pub data ReportIndexes { passed_in: store.Index<Text> }

pub ReportIndexes is store.Indexes<(Text, Code), Report> {
  fn add_keys(edit self, key: (Text, Code), report: Report) {
    if report.passed { @passed_in.add(key.0) }
  }
}

pub fn close_when_due() {
  jobs.when_due(database, state => state.stages.times(it => it.next_step), take_step)
}

fn take_step(edit state: State, edit tx: Tx, id: Str) {
  match state.stage(id) {
    :open(_) => {
      if tx.now < state.competition(id).closes_at { fail error.other("the clock was set back") }
      state.stages.put(id, :measuring(tx.now))
    }
    :measuring(due) => if state.next_unmeasured(id) is some(code) {
      state.measure_entry(id, code)
      state.stages.put(id, :measuring(due + 1ms))
    } else {
      passed = state.reports.all_with_key(it => it.passed_in, id).keys().map(((_, code)) => code)
      state.stages.put(id, Stage.after(Voting { remaining: passed }))
    }
    else => panic("no step is due once the entries are measured")
  }
}

// Entries are measured in the order of their codes.
fn State.next_unmeasured(self, id: Str) -> Code? {
  var waiting = @plans.all().under(id)
  if @reports.all().under(id).reversed().limit(1).keys() is [last] { waiting = waiting.after(last) }
  [(_, code)] = waiting.limit(1).keys() else return none
  code
}

fn State.measure_entry(edit self, id: Str, code: Code) {
  plan = @plans.get((id, code)) else panic("the code is from a plan's key")
  @reports.insert((id, code), report.measure(@competition(id).brief, plan))
}
