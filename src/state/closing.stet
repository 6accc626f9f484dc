// Closing a competition, which the service does by itself when the time comes. measuring.stet takes
// it on from there.
part of state

pub data StageIndexes { closing: store.Due, measuring: store.Index<Moment> }

pub StageIndexes is store.Indexes<Text, Stage> {
  fn add_keys(edit self, _id: Text, stage: Stage) {
    if stage is :open(closes_at) { @closing.add(closes_at) }
    if stage is :measuring(closed_at) { @measuring.add(closed_at) }
  }
}

pub fn close_when_due() {
  jobs.when_due(database, state => state.stages.times(it => it.closing), close_entries)
}

fn close_entries(edit state: State, edit tx: Tx, id: Str) {
  if state.stage(id) is not :open(_) { panic("only an open competition is due to close") }
  if tx.now < state.competition(id).closes_at { fail error.other("the clock was set back") }
  state.stages.put(id, :measuring(tx.now))
}
