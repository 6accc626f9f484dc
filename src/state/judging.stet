// What the jury sees and does. It knows entries only by their codes.
part of state

// An entry without its envelope.
pub data Exhibit { code: Code, report: Report, plan: Plan }
pub Exhibit is Json

pub fn State.exhibit(self, caller: SignedIn<Text>, id: Str, code: Code) -> Exhibit {
  claim if succeeds { @may_study(id, caller.id) }
  claim if succeeds {
    result.code == code
      and @plans.row((id, code)) == result.plan
      and @reports.row((id, code)) == result.report
  }

  @check_may_study(id, caller.id)
  report = error.found(@reports.get((id, code)))
  Exhibit { code, report, plan: @plans.get((id, code)) else panic("every report has a plan") }
}

// The reports are in the order of their codes.
pub fn State.comparison(self, caller: SignedIn<Text>, id: Str, paging: Paging) -> Comparison {
  claim if succeeds { @may_study(id, caller.id) }

  // No report from another competition is among them.
  claim if succeeds {
    every it in result.reports {
      @reports.row((id, it.code)) is some(saved) and it == Summary.of(it.code, saved)
    }
  }

  @check_may_study(id, caller.id)
  summarize(@reports, id, paging)
}

// This is given just the one table, so the proofs of secrecy needn't follow its walk.
fn summarize(
  reports: store.Table<(Text, Code), Report, store.InMemory, ReportIndexes>,
  id: Str,
  paging: Paging,
) -> Comparison {
  page = reports.all()
    .under(id)
    .page(paging.from, paging.limit, ((_, code), report) => Summary.of(code, report))
  Comparison { reports: page.items, next: page.next }
}

// Everyone here sees who has voted, but only their own ballot.
pub data Round {
  number: Int,
  remaining: List<Code>,
  min_against: Int,
  closable_at: Moment,
  eliminated: List<Elimination>,
  voted: List<Text>,
  own_ballot: List<Code>?,
}

pub data Progress {
  stage: Phase,
  admission: OpenAdmission? = none,
  admissions: List<Decision>? = none,
  round: Round? = none,
  ranking: List<Place>? = none,
  signed_by: List<Text>? = none,
}

pub Progress is Json

// The open vote or the verdict. No other juror's ballot leaves this module.
pub fn State.progress(self, caller: SignedIn<Text>, id: Str) -> Progress {
  claim if succeeds { @may_study(id, caller.id) }

  // The ranking that a juror reads is the one that they would sign.
  claim if succeeds and @stages.row(id) is some(:signing(verdict) | :revealed(verdict)) {
    result.ranking == verdict.ranking
  }

  // The admission vote's limits are shown as they're enforced, and then its decisions as they
  // stand.
  claim if succeeds and @stages.row(id) is some(:admission(vote)) {
    result.admission is some(shown)
      and shown.candidates == vote.candidates
      and @competitions.row(id) is some(terms)
      and every now: Moment {
        has_admission_had_its_time(terms, vote, now) == (now >= shown.closable_at)
      }
  }

  claim if succeeds and @stages.row(id) is not some(:admission(_)) {
    result.admissions is some(shown) and shown == (@admissions.row(id) else [])
  }

  // A round's limits are shown as they're enforced.
  claim if succeeds and @stages.row(id) is some(:voting(voting)) {
    result.round is some(shown)
      and shown.min_against == voting.min_against()
      and @competitions.row(id) is some(terms)
      and every now: Moment {
        has_had_its_time(terms, voting, now) == (now >= shown.closable_at)
      }
  }

  @check_may_study(id, caller.id)
  (competition, stage) = (@competition(id), @stage(id))
  match stage {
    :open(_) | :measuring(_) => panic("there's no deliberation until the entries are measured")
    :admission(vote) => Progress {
      stage: stage.phase(),
      admission: OpenAdmission.of(vote, competition, caller.id),
    }
    :voting(voting) => Progress {
      stage: stage.phase(),
      admissions: @decisions(id),
      round: Round {
        number: voting.round,
        remaining: voting.remaining,
        min_against: voting.min_against(),
        closable_at: voting.closable_at(competition),
        eliminated: voting.eliminated,
        voted: competition.juror_names(voting.ballots.map(ballot => ballot.juror_id)),
        own_ballot: voting.ballots.first_where(ballot => ballot.juror_id == caller.id)?.against,
      },
    }
    :signing(verdict) | :revealed(verdict) => Progress {
      stage: stage.phase(),
      admissions: @decisions(id),
      ranking: verdict.ranking,
      signed_by: competition.juror_names(verdict.signed_by),
    }
  }
}

// The last juror's ballot closes the round.
pub fn State.vote(edit self, tx: Tx, id: Str, round: Int, against: List<Code>) {
  // A juror's fair ballot for the open round is always accepted, and counts as it was sent.
  claim succeeds
    == ((old self).is_juror(id, tx.user_id)
      and (old @stages).row(id) is some(:voting(was))
      and was.round == round
      and was.is_fair(against))
  claim if succeeds {
    @competitions.row(id) is some(terms)
      and (old @stages).row(id) is some(:voting(was))
      and @stages.row(id) is some(new)
      and is_cast(terms, Ballot { juror_id: tx.user_id, against }, was, new)
  }

  // Unless it closes the round, it leaves the other ballots alone.
  claim if succeeds
      and (old @stages).row(id) is some(:voting(was))
      and @stages.row(id) is some(:voting(new))
      and new.round == was.round {
    new.ballots.filter(it => it.juror_id != tx.user_id)
      == was.ballots.filter(it => it.juror_id != tx.user_id)
  }

  competition = @competition(id)
  if not competition.has_juror(tx.user_id) {
    fail error.forbidden("only a juror may vote", code: "not_on_jury")
  }

  var voting = @open_round(id, round)
  if not voting.accepts(against) {
    reason = error.bad_request(
      "must name at least min_against but not all of the remaining entries, once each"
    )
    fail error.with_field(reason, "against")
  }

  voting.cast(Ballot { juror_id: tx.user_id, against })
  if competition.jurors.all(juror => voting.has_ballot_of(juror.id)) { voting.close_round(tx.now) }
  @stages.put(id, Stage.after(voting))
}

// This is for when a juror is absent.
pub fn State.close_round(edit self, tx: Tx, id: Str, round: Int) {
  // Once a round has its quorum and has had its time, an absent juror can't hold it up.
  claim succeeds
    == ((old @competitions).row(id) is some(terms)
      and terms.organizer.id == tx.user_id
      and (old @stages).row(id) is some(:voting(was))
      and was.round == round
      and was.ballots.size > terms.jurors.size / 2
      and has_had_its_time(terms, was, tx.now))

  competition = @competition(id)
  if competition.organizer.id != tx.user_id {
    fail error.forbidden("only the organizer may close a round", code: "not_organizer")
  }

  var voting = @open_round(id, round)
  check_closable(competition, voting.ballots.size, voting.closable_at(competition), tx.now)
  voting.close_round(tx.now)
  @stages.put(id, Stage.after(voting))
}

fn check_closable(competition: Competition, ballot_count: Int, closable_at: Moment, now: Moment) {
  if not competition.is_majority(ballot_count) {
    fail error.conflict("more than half of the jurors have to vote first", code: "no_quorum")
  }

  if now < closable_at {
    fail error.conflict("the other jurors have until closable_at to vote", code: "too_early")
  }
}

// A request names its round, so that one that's late or repeated doesn't count in the next.
fn State.open_round(self, id: Str, round: Int) -> Voting {
  if @stage(id) is :voting(voting) and voting.round == round { return voting }
  fail error.conflict("that round isn't open", code: "wrong_round")
}

// The signature that makes a majority reveals the names, in the same change.
pub fn State.sign(edit self, tx: Tx, id: Str) {
  // A juror can always sign a ranking, and the names don't stay hidden once a majority has.
  claim succeeds
    == ((old self).is_juror(id, tx.user_id) and (old @stages).row(id) is some(:signing(_)))
  claim if succeeds {
    @stages.row(id) is some(:signing(new) | :revealed(new)) and new.signed_by.has(tx.user_id)
  }

  claim if succeeds
      and @stages.row(id) is some(:signing(new))
      and @competitions.row(id) is some(terms) {
    terms.jurors.count(juror => new.signed_by.has(juror.id)) <= terms.jurors.size / 2
  }

  competition = @competition(id)
  if not competition.has_juror(tx.user_id) {
    fail error.forbidden("only a juror may sign", code: "not_on_jury")
  }

  var verdict = match @stage(id) {
    :signing(unsigned) => unsigned
    :revealed(_) => fail error.conflict("the names are already revealed", code: "revealed")
    :open(_) | :measuring(_) | :admission(_) | :voting(_) =>
      fail error.conflict("there's no ranking yet", code: "no_ranking")
  }

  verdict.signed_by.push_unique(tx.user_id)
  signatures = competition.jurors.count(juror => verdict.signed_by.has(juror.id))
  @stages.put(
    id,
    if competition.is_majority(signatures) { :revealed(verdict) } else { :signing(verdict) },
  )
}

spec fn State.may_study(self, id: Str, member_id: Str) -> Bool {
  competition = @competitions.row(id) else return false
  stage = @stages.row(id) else return false
  is_insider =
    competition.organizer.id == member_id or competition.jurors.any(juror => juror.id == member_id)
  is_insider and stage is not :open(_) and stage is not :measuring(_)
}

fn State.check_may_study(self, id: Str, member_id: Str) {
  if not @competition(id).is_run_by(member_id) {
    fail error.forbidden("only the jurors and the organizer may see this", code: "not_on_jury")
  }

  if not @stage(id).is_measured() {
    fail error.conflict("the entries haven't been measured yet", code: "sealed")
  }
}
