// The stored data, and the rules that every change to it has to follow.
part state/admitting
part state/closing
part state/consistency
part state/entries
part state/judging
part state/procedure
part state/results
part state/secrecy

import error
import json { Json }
import settings
import tasks
import server/http { Request, Response, SignedIn }
import server/jobs
import server/rules
import server/saved_state { Tx }
import server/store
import ./admission { Admission, AdmissionBallot, Decision, admitted_codes }
import ./brief { Brief }
import ./competition { Code, Competition, Name, Person }
import ./competition_routes { Paging }
import ./layout { can_be_reached }
import ./memory
import ./plan { Plan, are_apart }
import ./report { Report }
import ./rosters { Rosters }
import ./stage { Phase, Stage, Verdict }
import ./summary { Comparison, Summary }
import ./voting { Ballot, Elimination, Place, Voting }

const max_competitions_per_member = 1_000

// From here on a time has no RFC 3339 form, and a client might not be able to read the list.
const year_10000 = Moment.from_seconds(253_402_300_800)

pub data CompetitionIndexes { organizer: store.Index<Text> }

pub CompetitionIndexes is store.Indexes<Text, Competition> {
  fn add_keys(edit self, _id: Text, competition: Competition) {
    @organizer.add(competition.organizer.id)
  }
}

pub type State {
  pub readonly competitions: store.Table<Text, Competition, store.InMemory, CompetitionIndexes> =
    store.Table(),
  stages: store.Table<Text, Stage, store.InMemory, StageIndexes> = store.Table(),

  // A competition has a row here once its admission vote has closed.
  admissions: store.Table<Text, List<Decision>> = store.Table(),

  // These are by competition and code.
  envelopes: store.Table<(Text, Code), Envelope, store.InMemory, EnvelopeIndexes> = store.Table(),
  plans: store.Table<(Text, Code), Plan> = store.Table(),
  reports: store.Table<(Text, Code), Report, store.InMemory, ReportIndexes> = store.Table(),
}

pub State is store.Tables

pub const database = saved_state.Database<State>.new()

pub State is saved_state.Stored {
  keeps_members = true

  fn rules(before: State, after: State, edit tx: Tx) {
    // A new table won't compile until it's listed here.
    State { competitions, stages, admissions, envelopes, plans, reports } = after

    terms_are_fixed = competitions.all_old_rows(before.competitions, _ => false)
    kept_terms = tx.keeps_rule("a competition's terms never change", terms_are_fixed)
    proved require kept_terms

    only_organizers = competitions.all_changes(before.competitions, (_, _, _) => {
      :only(ids) = settings.Given<Rosters>.get().organizers else return true
      ids.has(tx.user_id)
    })

    kept_organizers =
      tx.keeps_rule("where organizers are listed, nobody else announces", only_organizers)
    proved require kept_organizers

    jurors_differ = competitions.all_changes(before.competitions, (_, _, new) => {
      competition = new else return true
      competition.jurors.all(one => competition.jurors.count(other => other.id == one.id) == 1)
    })

    kept_jury = tx.keeps_rule("nobody is on a jury twice", jurors_differ)
    proved require kept_jury

    only_own_entries = envelopes.all_old_rows(before.envelopes, it => it.member.id == tx.user_id)
      and envelopes.all_new_values(before.envelopes, it => it.member.id, id => id == tx.user_id)
      and plans.all_changes(before.plans, (key, _, _) => {
        (before.envelopes.get(key) else envelopes.get(key))?.member.id == tx.user_id
      })

    kept_own_entries = tx.keeps_rule("only its author can change an entry", only_own_entries)
    proved require kept_own_entries

    is_entrant = match settings.Given<Rosters>.get().entrants {
      :anyone => true
      :only(ids) => ids.has(tx.user_id)
    }

    only_entrants = envelopes.all_changes(
      before.envelopes,
      (_, _, new) => new is none or is_entrant,
    ) and plans.all_changes(before.plans, (_, _, new) => new is none or is_entrant)
    kept_entrants = tx.keeps_rule("where entrants are listed, nobody else enters", only_entrants)
    proved require kept_entrants

    in_time = envelopes.all_changes(before.envelopes, ((id, _), _, _) => before.is_open(id, tx.now))
      and plans.all_changes(before.plans, ((id, _), _, _) => before.is_open(id, tx.now))
    kept_in_time = tx.keeps_rule("no entry changes after closing", in_time)
    proved require kept_in_time

    only_outsiders = envelopes.all_changes(before.envelopes, ((id, _), _, new) => {
      envelope = new else return true
      competition = competitions.get(id) else return false
      (competition.jurors + [competition.organizer]).all(
        insider => insider.id != envelope.member.id
      )
    })

    kept_outsiders = tx.keeps_rule("the organizer and the jurors don't enter", only_outsiders)
    proved require kept_outsiders

    only_forward = stages.all_changes(before.stages, (id, old_stage, new_stage) => {
      new = new_stage else return false
      was = old_stage else return new is :open(_)
      new.phase().order >= was.phase().order
        and (was is not :open(_) or not before.is_open(id, tx.now))
    })

    kept_order = tx.keeps_rule("a competition never closes early or goes back", only_forward)
    proved require kept_order

    made_at_closing = reports.all_changes(before.reports, ((id, _), old_report, _) => {
      old_report is none and before.stages.get(id) is some(:measuring(_))
    })

    kept_reports = tx.keeps_rule("a report is made at closing, and never changes", made_at_closing)
    proved require kept_reports

    only_own_admissions = stages.all_changes(before.stages, (id, old_stage, new_stage) => {
      some(:admission(new)) = new_stage else return true
      new.ballots.all(ballot => {
        was_cast = old_stage is some(:admission(was)) and was.ballots.has(ballot)
        was_cast or (ballot.juror_id == tx.user_id and before.is_juror(id, tx.user_id))
      })
    })

    kept_admitters =
      tx.keeps_rule("only a juror admits, and only for themselves", only_own_admissions)
    proved require kept_admitters

    admission_is_intact = stages.all_changes(before.stages, (_, old_stage, new_stage) => {
      (some(:admission(was)), some(:admission(new))) = (old_stage, new_stage) else return true
      others = new.ballots.filter(ballot => ballot.juror_id != tx.user_id)
      others == was.ballots.filter(ballot => ballot.juror_id != tx.user_id)
        and new.ballots.size <= others.size + 1
        and Admission { ..new, ballots: was.ballots } == was
    })

    kept_admission =
      tx.keeps_rule("during admission, a juror changes just their one ballot", admission_is_intact)
    proved require kept_admission

    admission_opens_now = stages.all_changes(before.stages, (_, old_stage, new_stage) => {
      some(:admission(new)) = new_stage else return true
      old_stage is some(:admission(_)) or new.opened_at == tx.now
    })

    kept_admission_opening =
      tx.keeps_rule("the admission vote's time runs from when it opens", admission_opens_now)
    proved require kept_admission_opening

    decided_once = admissions.all_changes(before.admissions, (id, old_decisions, _) => {
      old_decisions is none
        and before.stages.get(id) is some(:admission(_))
        and stages.get(id) is some(:voting(_) | :signing(_))
    })

    kept_decisions =
      tx.keeps_rule("admission is decided as its vote closes, and is final", decided_once)
    proved require kept_decisions

    only_own_ballots = stages.all_changes(before.stages, (id, old_stage, new_stage) => {
      some(:voting(new)) = new_stage else return true
      new.ballots.all(ballot => {
        was_cast = old_stage is some(:voting(was)) and was.ballots.has(ballot)
        was_cast or (ballot.juror_id == tx.user_id and before.is_juror(id, tx.user_id))
      })
    })

    kept_ballots = tx.keeps_rule("only a juror votes, and only for themselves", only_own_ballots)
    proved require kept_ballots

    round_is_intact = stages.all_changes(before.stages, (_, old_stage, new_stage) => {
      (some(:voting(was)), some(:voting(new))) = (old_stage, new_stage) else return true
      if new.round != was.round { return true }
      others = new.ballots.filter(ballot => ballot.juror_id != tx.user_id)
      others == was.ballots.filter(ballot => ballot.juror_id != tx.user_id)
        and new.ballots.size <= others.size + 1
        and Voting { ..new, ballots: was.ballots } == was
    })

    kept_round =
      tx.keeps_rule("during a round, a juror changes just their one ballot", round_is_intact)
    proved require kept_round

    opens_now = stages.all_changes(before.stages, (_, old_stage, new_stage) => {
      some(:voting(new)) = new_stage else return true
      (old_stage is some(:voting(was)) and was.round == new.round) or new.opened_at == tx.now
    })

    kept_opening = tx.keeps_rule("a round's time runs from when it opens", opens_now)
    proved require kept_opening

    ranking_is_final = stages.all_changes(
      before.stages,
      (_, old_stage, new_stage) => match old_stage {
        some(:signing(was)) =>
          new_stage is some(:signing(new) | :revealed(new)) and new.ranking == was.ranking
        some(:revealed(_)) => new_stage == old_stage
        else => true
      },
    )
    kept_ranking = tx.keeps_rule("a ranking never changes", ranking_is_final)
    proved require kept_ranking

    only_own_signatures = stages.all_changes(before.stages, (id, old_stage, new_stage) => {
      some(:signing(new) | :revealed(new)) = new_stage else return true
      new.signed_by.all(signer => {
        had_signed = old_stage is some(:signing(was)) and was.signed_by.has(signer)
        had_signed or (signer == tx.user_id and before.is_juror(id, signer))
      })
    })

    kept_signatures =
      tx.keeps_rule("only a juror signs, and only for themselves", only_own_signatures)
    proved require kept_signatures

    signatures_stay = stages.all_changes(before.stages, (_, old_stage, new_stage) => {
      some(:signing(was)) = old_stage else return true
      new_stage is some(:signing(new) | :revealed(new))
        and was.signed_by.all(signer => new.signed_by.has(signer))
    })

    kept_signers = tx.keeps_rule("a signature is never removed", signatures_stay)
    proved require kept_signers

    signed_first = stages.all_changes(before.stages, (id, _, new_stage) => {
      some(:revealed(verdict)) = new_stage else return true
      competition = competitions.get(id) else return false
      competition.jurors.count(juror => verdict.signed_by.has(juror.id))
        > competition.jurors.size / 2
    })

    kept_secret = tx.keeps_rule("names are revealed only once a majority has signed", signed_first)
    proved require kept_secret

    // These are proved, but not checked as the server runs. Only tests skip them.
    if not tx.skips_proof {
      proved require if before.is_valid() { after.has_whole_entries() }
      proved require if before.is_valid() { after.has_true_reports() }
      proved require if before.is_valid() { after.has_every_report() }
      proved require if before.is_valid() { after.votes_on_the_admissible() }
      proved require if before.is_valid() { after.admits_by_majority() }
      proved require if before.is_valid() { after.judges_those_let_in() }
      proved require after.follows_procedure(before, tx.user_id, tx.now)
    }
  }
}

// These are for the rules alone, so that a slip in a route's own test isn't in them too.
fn State.is_open(self, id: Str, now: Moment) -> Bool {
  @stages.get(id) is some(:open(_))
    and @competitions.get(id) is some(competition)
    and now < competition.closes_at
}

fn State.is_juror(self, id: Str, member_id: Str) -> Bool {
  @competitions.get(id) is some(competition)
    and competition.jurors.any(juror => juror.id == member_id)
}

// Makes a route's change as if the request had no idempotency key. The store would keep each key in
// memory for a day, even for a change that adds nothing.
pub fn write_each_time(
  request: Request,
  caller: SignedIn<Text>,
  change: saved_state.Edit<State, Response>,
) -> Response {
  database.write(request, rules.caller(caller).ignore_idempotency_key(), change)
}

// The member that a route's change is made for.
pub fn acting_member(tx: Tx) -> Person {
  member = tx.members.get(tx.user_id) else panic("the caller is signed in, and nobody is removed")
  Person { id: tx.user_id, name: member.name }
}

pub fn State.competition(self, id: Str) -> Competition { error.found(@competitions.get(id)) }

pub fn State.phase(self, id: Str) -> Phase { @stage(id).phase() }

fn State.stage(self, id: Str) -> Stage { error.found(@stages.get(id)) }

// Returns the new competition's id.
pub fn State.announce(edit self, edit tx: Tx, competition: Competition) -> Text {
  if competition.closes_at <= tx.now {
    fail error.with_field(error.bad_request("must be in the future"), "closes_at")
  }

  if competition.closes_at >= year_10000 {
    fail error.with_field(error.bad_request("must be before the year 10000 in UTC"), "closes_at")
  }

  if @competitions.count_by(it => it.organizer, tx.user_id) >= max_competitions_per_member {
    fail error.conflict("you have announced too many competitions", code: "over_quota")
  }

  id = tx.new_id()
  @stages.insert(id, :open(competition.closes_at))
  @competitions.insert(id, competition)
  id
}
