// The condition of each rule that `State.rules` enforces, by subject. Each compares the state
// before a change with the state after it, and state.tests breaks each on purpose.
part of state

// These two are for the rules and claims alone, so that a slip in a route's own check isn't in them
// too.
fn State.is_open(self, id: Str, now: Moment) -> Bool {
  @stages.get(id) is some(:open(_))
    and @competitions.get(id) is some(competition)
    and now < competition.closes_at
}

fn State.is_juror(self, id: Str, member_id: Str) -> Bool {
  @competitions.get(id) is some(competition)
    and competition.jurors.any(juror => juror.id == member_id)
}

// ## Terms

fn terms_never_change(before: State, after: State) -> Bool {
  after.competitions.all_old_rows(before.competitions, _ => false)
}

fn only_listed_organizers_announce(before: State, after: State, tx: Tx) -> Bool {
  after.competitions.all_changes(before.competitions, (_, _, _) => {
    :only(ids) = settings.Given<Rosters>.get().organizers else return true
    ids.has(tx.user_id)
  })
}

fn nobody_is_on_a_jury_twice(before: State, after: State) -> Bool {
  after.competitions.all_changes(before.competitions, (_, _, new) => {
    competition = new else return true
    competition.jurors.all(one => competition.jurors.count(other => other.id == one.id) == 1)
  })
}

// ## Entries

fn only_its_author_changes_an_entry(before: State, after: State, tx: Tx) -> Bool {
  after.envelopes.all_old_rows(before.envelopes, it => it.member.id == tx.user_id)
    and after.envelopes.all_new_values(before.envelopes, it => it.member.id, id => id == tx.user_id)
    and after.plans.all_changes(before.plans, (key, _, _) => {
      (before.envelopes.get(key) else after.envelopes.get(key))?.member.id == tx.user_id
    })
}

fn only_listed_entrants_enter(before: State, after: State, tx: Tx) -> Bool {
  is_entrant = match settings.Given<Rosters>.get().entrants {
    :anyone => true
    :only(ids) => ids.has(tx.user_id)
  }

  after.envelopes.all_changes(before.envelopes, (_, _, new) => new is none or is_entrant)
    and after.plans.all_changes(before.plans, (_, _, new) => new is none or is_entrant)
}

fn no_entry_changes_after_closing(before: State, after: State, tx: Tx) -> Bool {
  after.envelopes.all_changes(before.envelopes, ((id, _), _, _) => before.is_open(id, tx.now))
    and after.plans.all_changes(before.plans, ((id, _), _, _) => before.is_open(id, tx.now))
}

fn organizer_and_jurors_dont_enter(before: State, after: State) -> Bool {
  after.envelopes.all_changes(before.envelopes, ((id, _), _, new) => {
    envelope = new else return true
    competition = after.competitions.get(id) else return false
    (competition.jurors + [competition.organizer]).all(insider => insider.id != envelope.member.id)
  })
}

// ## Closing and measuring

fn never_closes_early_or_goes_back(before: State, after: State, tx: Tx) -> Bool {
  after.stages.all_changes(before.stages, (id, old_stage, new_stage) => {
    new = new_stage else return false
    was = old_stage else return new is :open(_)
    new.phase().order >= was.phase().order
      and (was is not :open(_) or not before.is_open(id, tx.now))
  })
}

fn report_is_made_at_closing(before: State, after: State) -> Bool {
  after.reports.all_changes(before.reports, ((id, _), old_report, _) => {
    old_report is none and before.stages.get(id) is some(:measuring(_))
  })
}

// ## The admission vote

fn only_a_juror_admits(before: State, after: State, tx: Tx) -> Bool {
  after.stages.all_changes(before.stages, (id, old_stage, new_stage) => {
    some(:admission(new)) = new_stage else return true
    new.ballots.all(ballot => {
      was_cast = old_stage is some(:admission(was)) and was.ballots.has(ballot)
      was_cast or (ballot.juror_id == tx.user_id and before.is_juror(id, tx.user_id))
    })
  })
}

fn admission_changes_one_ballot(before: State, after: State, tx: Tx) -> Bool {
  after.stages.all_changes(before.stages, (_, old_stage, new_stage) => {
    (some(:admission(was)), some(:admission(new))) = (old_stage, new_stage) else return true
    others = new.ballots.filter(ballot => ballot.juror_id != tx.user_id)
    others == was.ballots.filter(ballot => ballot.juror_id != tx.user_id)
      and new.ballots.size <= others.size + 1
      and Admission { ..new, ballots: was.ballots } == was
  })
}

fn admission_time_runs_from_opening(before: State, after: State, tx: Tx) -> Bool {
  after.stages.all_changes(before.stages, (_, old_stage, new_stage) => {
    some(:admission(new)) = new_stage else return true
    old_stage is some(:admission(_)) or new.opened_at == tx.now
  })
}

fn admission_is_decided_as_it_closes(before: State, after: State) -> Bool {
  after.admissions.all_changes(before.admissions, (id, old_decisions, _) => {
    old_decisions is none
      and before.stages.get(id) is some(:admission(_))
      and after.stages.get(id) is some(:voting(_) | :signing(_))
  })
}

// ## The rounds

fn only_a_juror_votes(before: State, after: State, tx: Tx) -> Bool {
  after.stages.all_changes(before.stages, (id, old_stage, new_stage) => {
    some(:voting(new)) = new_stage else return true
    new.ballots.all(ballot => {
      was_cast = old_stage is some(:voting(was)) and was.ballots.has(ballot)
      was_cast or (ballot.juror_id == tx.user_id and before.is_juror(id, tx.user_id))
    })
  })
}

fn round_changes_one_ballot(before: State, after: State, tx: Tx) -> Bool {
  after.stages.all_changes(before.stages, (_, old_stage, new_stage) => {
    (some(:voting(was)), some(:voting(new))) = (old_stage, new_stage) else return true
    if new.round != was.round { return true }
    others = new.ballots.filter(ballot => ballot.juror_id != tx.user_id)
    others == was.ballots.filter(ballot => ballot.juror_id != tx.user_id)
      and new.ballots.size <= others.size + 1
      and Voting { ..new, ballots: was.ballots } == was
  })
}

fn round_time_runs_from_opening(before: State, after: State, tx: Tx) -> Bool {
  after.stages.all_changes(before.stages, (_, old_stage, new_stage) => {
    some(:voting(new)) = new_stage else return true
    (old_stage is some(:voting(was)) and was.round == new.round) or new.opened_at == tx.now
  })
}

// ## The ranking and its signatures

fn ranking_never_changes(before: State, after: State) -> Bool {
  after.stages.all_changes(before.stages, (_, old_stage, new_stage) => match old_stage {
    some(:signing(was)) =>
      new_stage is some(:signing(new) | :revealed(new)) and new.ranking == was.ranking
    some(:revealed(_)) => new_stage == old_stage
    else => true
  })
}

fn only_a_juror_signs(before: State, after: State, tx: Tx) -> Bool {
  after.stages.all_changes(before.stages, (id, old_stage, new_stage) => {
    some(:signing(new) | :revealed(new)) = new_stage else return true
    new.signed_by.all(signer => {
      had_signed = old_stage is some(:signing(was)) and was.signed_by.has(signer)
      had_signed or (signer == tx.user_id and before.is_juror(id, signer))
    })
  })
}

fn signature_is_never_removed(before: State, after: State) -> Bool {
  after.stages.all_changes(before.stages, (_, old_stage, new_stage) => {
    some(:signing(was)) = old_stage else return true
    new_stage is some(:signing(new) | :revealed(new))
      and was.signed_by.all(signer => new.signed_by.has(signer))
  })
}

fn revealed_only_once_signed(before: State, after: State) -> Bool {
  after.stages.all_changes(before.stages, (id, _, new_stage) => {
    some(:revealed(verdict)) = new_stage else return true
    competition = after.competitions.get(id) else return false
    competition.jurors.count(juror => verdict.signed_by.has(juror.id)) > competition.jurors.size / 2
  })
}
