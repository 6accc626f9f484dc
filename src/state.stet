// The stored data, and the rules that every change to it has to follow.
part state/admission_requests
part state/closing
part state/consistency
part state/entries
part state/jury
part state/measuring
part state/procedure
part state/reports
part state/results
part state/round_requests
part state/rules
part state/secrecy
part state/signing

import error
import json { Json }
import settings
import tasks
import server/http { Request, Response, SignedIn }
import server/jobs
import server/rules
import server/saved_state { Tx }
import server/store
import ./admission { Admission, AdmissionBallot, Decision, admitted_codes }
import ./brief { Brief }
import ./competition { Code, Competition, Name, Person }
import ./competition_routes { Paging }
import ./layout { can_be_reached }
import ./memory
import ./plan { Plan, are_apart }
import ./report { Report }
import ./rosters { Rosters }
import ./stage { Phase, Stage, Verdict }
import ./summary { Comparison, Summary }
import ./voting { Ballot, Elimination, Place, Voting }

const max_competitions_per_member = 1_000

// From here on a time has no RFC 3339 form, and a client might not be able to read the list.
const year_10000 = Moment.from_seconds(253_402_300_800)

pub data CompetitionIndexes { organizer: store.Index<Text> }

pub CompetitionIndexes is store.Indexes<Text, Competition> {
  fn add_keys(edit self, _id: Text, competition: Competition) {
    @organizer.add(competition.organizer.id)
  }
}

pub type State {
  pub readonly competitions: store.Table<Text, Competition, store.InMemory, CompetitionIndexes> =
    store.Table(),
  stages: store.Table<Text, Stage, store.InMemory, StageIndexes> = store.Table(),

  // A competition has a row here once its admission vote has closed.
  admissions: store.Table<Text, List<Decision>> = store.Table(),

  // These are by competition and code.
  envelopes: store.Table<(Text, Code), Envelope, store.InMemory, EnvelopeIndexes> = store.Table(),
  plans: store.Table<(Text, Code), Plan> = store.Table(),
  reports: store.Table<(Text, Code), Report, store.InMemory, ReportIndexes> = store.Table(),
}

pub State is store.Tables

pub const database = saved_state.Database<State>.new()

pub State is saved_state.Stored {
  keeps_members = true

  // Each rule is checked on every change as the server runs, and its `proved require` has the
  // prover show that no route or job can break it. Their conditions are in state/rules.stet.
  fn rules(before: State, after: State, edit tx: Tx) {
    // A new table won't compile until it's listed here.
    State { competitions: _, stages: _, admissions: _, envelopes: _, plans: _, reports: _ } = after

    // Terms
    var kept =
      tx.keeps_rule("a competition's terms never change", terms_never_change(before, after))
    proved require kept
    kept = tx.keeps_rule(
      "where organizers are listed, nobody else announces",
      only_listed_organizers_announce(before, after, tx),
    )
    proved require kept
    kept = tx.keeps_rule("nobody is on a jury twice", nobody_is_on_a_jury_twice(before, after))
    proved require kept

    // Entries
    kept = tx.keeps_rule(
      "only its author can change an entry",
      only_its_author_changes_an_entry(before, after, tx),
    )
    proved require kept
    kept = tx.keeps_rule(
      "where entrants are listed, nobody else enters",
      only_listed_entrants_enter(before, after, tx),
    )
    proved require kept
    kept = tx.keeps_rule(
      "no entry changes after closing",
      no_entry_changes_after_closing(before, after, tx),
    )
    proved require kept
    kept = tx.keeps_rule(
      "the organizer and the jurors don't enter",
      organizer_and_jurors_dont_enter(before, after),
    )
    proved require kept

    // Closing and measuring
    kept = tx.keeps_rule(
      "a competition never closes early or goes back",
      never_closes_early_or_goes_back(before, after, tx),
    )
    proved require kept
    kept = tx.keeps_rule(
      "a report is made at closing, and never changes",
      report_is_made_at_closing(before, after),
    )
    proved require kept

    // The admission vote
    kept = tx.keeps_rule(
      "only a juror admits, and only for themselves",
      only_a_juror_admits(before, after, tx),
    )
    proved require kept
    kept = tx.keeps_rule(
      "during admission, a juror changes just their one ballot",
      admission_changes_one_ballot(before, after, tx),
    )
    proved require kept
    kept = tx.keeps_rule(
      "the admission vote's time runs from when it opens",
      admission_time_runs_from_opening(before, after, tx),
    )
    proved require kept
    kept = tx.keeps_rule(
      "admission is decided as its vote closes, and is final",
      admission_is_decided_as_it_closes(before, after),
    )
    proved require kept

    // The rounds
    kept = tx.keeps_rule(
      "only a juror votes, and only for themselves",
      only_a_juror_votes(before, after, tx),
    )
    proved require kept
    kept = tx.keeps_rule(
      "during a round, a juror changes just their one ballot",
      round_changes_one_ballot(before, after, tx),
    )
    proved require kept
    kept = tx.keeps_rule(
      "a round's time runs from when it opens",
      round_time_runs_from_opening(before, after, tx),
    )
    proved require kept

    // The ranking and its signatures
    kept = tx.keeps_rule("a ranking never changes", ranking_never_changes(before, after))
    proved require kept
    kept = tx.keeps_rule(
      "only a juror signs, and only for themselves",
      only_a_juror_signs(before, after, tx),
    )
    proved require kept
    kept = tx.keeps_rule("a signature is never removed", signature_is_never_removed(before, after))
    proved require kept
    kept = tx.keeps_rule(
      "names are revealed only once a majority has signed",
      revealed_only_once_signed(before, after),
    )
    proved require kept

    // These are proved, but not checked as the server runs. Only tests skip them.
    if not tx.skips_proof {
      proved require if before.is_valid() { after.has_whole_entries() }
      proved require if before.is_valid() { after.has_true_reports() }
      proved require if before.is_valid() { after.has_every_report() }
      proved require if before.is_valid() { after.votes_on_the_admissible() }
      proved require if before.is_valid() { after.admits_by_majority() }
      proved require if before.is_valid() { after.judges_those_let_in() }
      proved require after.follows_procedure(before, tx.user_id, tx.now)
    }
  }
}

// Makes a route's change as if the request had no idempotency key. The store would keep each key in
// memory for a day, even for a change that adds nothing.
pub fn write_each_time(
  request: Request,
  caller: SignedIn<Text>,
  change: saved_state.Edit<State, Response>,
) -> Response {
  database.write(request, rules.caller(caller).ignore_idempotency_key(), change)
}

// The member that a route's change is made for.
pub fn acting_member(tx: Tx) -> Person {
  member = tx.members.get(tx.user_id) else panic("the caller is signed in, and nobody is removed")
  Person { id: tx.user_id, name: member.name }
}

pub fn State.competition(self, id: Str) -> Competition { error.found(@competitions.get(id)) }

pub fn State.phase(self, id: Str) -> Phase { @stage(id).phase() }

fn State.stage(self, id: Str) -> Stage { error.found(@stages.get(id)) }

// Returns the new competition's id.
pub fn State.announce(edit self, edit tx: Tx, competition: Competition) -> Text {
  if competition.closes_at <= tx.now {
    fail error.with_field(error.bad_request("must be in the future"), "closes_at")
  }

  if competition.closes_at >= year_10000 {
    fail error.with_field(error.bad_request("must be before the year 10000 in UTC"), "closes_at")
  }

  if @competitions.count_by(it => it.organizer, tx.user_id) >= max_competitions_per_member {
    fail error.conflict("you have announced too many competitions", code: "over_quota")
  }

  id = tx.new_id()
  @stages.insert(id, :open(competition.closes_at))
  @competitions.insert(id, competition)
  id
}
