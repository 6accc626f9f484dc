// Proves that authors, sealed entries and ballots aren't given away. Each proof gets an answer,
// changes the secret, and gets the answer again. Nothing calls this code.
part of state

// Every GET route that reads the tables, with its parameters. Add a case for each new one.
pub type Get =
  | competitions(Paging)
  | terms(Text)
  | results(Text)
  | own_entry(Text)
  | reports(Text, Paging)
  | report(Text, Code)
  | jury(Text)

// The routes that `Get` stands for, and the one that reads no table.
pub spec fn is_known_read(route: Str) -> Bool {
  route is "GET /competitions" | "GET /competitions/:id" | "GET /competitions/:id/results"
    | "GET /competitions/:id/entry" | "GET /competitions/:id/reports"
    | "GET /competitions/:id/reports/:code" | "GET /competitions/:id/jury" | "GET /healthz"
}

type Answer = replied(Text) | refused(error.Error)

fn State.reply_to(self, caller: SignedIn<Text>, get: Get) -> Text {
  match get {
    :competitions(paging) => json.encode(competition_routes.listing(self, paging))
    :terms(id) => json.encode(competition_routes.terms(self, id))
    :results(id) => json.encode(@results(id))
    :own_entry(id) => json.encode(@own_entry(caller, id))
    :reports(id, paging) => json.encode(@comparison(caller, id, paging))
    :report(id, code) => json.encode(@exhibit(caller, id, code))
    :jury(id) => json.encode(@progress(caller, id))
  }
}

fn State.answer(self, caller: SignedIn<Text>, get: Get) -> Answer {
  :replied(@reply_to(caller, get) catch refusal { return :refused(refusal) })
}

// Until the names are revealed, a reply is the same whoever else drew a plan.
pub fn hidden_author_changes_no_reply(
  edit state: State,
  caller: SignedIn<Text>,
  get: Get,
  key: (Text, Code),
  other: Envelope,
) -> ProofOnly<Bool> fails nothing {
  claim result

  real = state.envelopes.get(key) else return proof_only(true)
  if state.stages.get(key.0) is some(:revealed(_)) { return proof_only(true) }
  if real.member.id == caller.id or other.member.id == caller.id { return proof_only(true) }

  before = state.answer(caller, get)
  state.envelopes.put(key, other)
  after = state.answer(caller, get)
  proof_only(identical(before, after))
}

// Before closing, a reply is the same whether or not someone else has entered, and with any plan.
pub fn sealed_entry_changes_no_reply(
  edit state: State,
  caller: SignedIn<Text>,
  get: Get,
  key: (Text, Code),
  envelope: Envelope,
  plan: Plan,
) -> ProofOnly<Bool> fails nothing {
  claim result

  if state.stages.get(key.0) is not some(:open(_)) { return proof_only(true) }
  if state.envelopes.get(key)?.member.id == caller.id or envelope.member.id == caller.id {
    return proof_only(true)
  }

  before = state.answer(caller, get)
  state.envelopes.put(key, envelope)
  state.plans.put(key, plan)
  after = state.answer(caller, get)
  proof_only(identical(before, after))
}

// After closing too, a reply is the same with any plan in someone else's entry, unless it's for a
// juror or the organizer once the entries are measured. So a plan is never published.
pub fn private_plan_changes_no_reply(
  edit state: State,
  caller: SignedIn<Text>,
  get: Get,
  key: (Text, Code),
  other: Plan,
) -> ProofOnly<Bool> fails nothing {
  claim result or (old state).may_study(key.0, caller.id)

  envelope = state.envelopes.get(key) else return proof_only(true)
  if envelope.member.id == caller.id { return proof_only(true) }

  before = state.answer(caller, get)
  state.plans.put(key, other)
  after = state.answer(caller, get)
  proof_only(identical(before, after))
}

// While a round is open, a reply is the same whichever entries another juror voted against.
pub fn hidden_ballot_changes_no_reply(
  edit state: State,
  caller: SignedIn<Text>,
  get: Get,
  id: Text,
  at: Size,
  against: List<Code>,
) -> ProofOnly<Bool> fails nothing {
  claim result

  some(:voting(real)) = state.stages.get(id) else return proof_only(true)
  if at >= real.ballots.size or real.ballots[at].juror_id == caller.id { return proof_only(true) }

  before = state.answer(caller, get)
  var other = copy real
  other.ballots[at].against = against
  prove other.ballots.map(it => it.juror_id) == real.ballots.map(it => it.juror_id)
  prove other.ballots.first_where(it => it.juror_id == caller.id)
    == real.ballots.first_where(it => it.juror_id == caller.id)
  state.stages.put(id, :voting(other))
  after = state.answer(caller, get)
  prove identical(before, after) by { cases get }
  proof_only(identical(before, after))
}

// While the admission vote is open, a reply is the same whichever entries another juror admits.
pub fn hidden_admission_ballot_changes_no_reply(
  edit state: State,
  caller: SignedIn<Text>,
  get: Get,
  id: Text,
  at: Size,
  admit: List<Code>,
) -> ProofOnly<Bool> fails nothing {
  claim result

  some(:admission(real)) = state.stages.get(id) else return proof_only(true)
  if at >= real.ballots.size or real.ballots[at].juror_id == caller.id { return proof_only(true) }

  before = state.answer(caller, get)
  var other = copy real
  other.ballots[at].admit = admit
  prove other.ballots.map(it => it.juror_id) == real.ballots.map(it => it.juror_id)
  prove other.ballots.first_where(it => it.juror_id == caller.id)
    == real.ballots.first_where(it => it.juror_id == caller.id)
  state.stages.put(id, :admission(other))
  after = state.answer(caller, get)
  prove identical(before, after) by { cases get }
  proof_only(identical(before, after))
}

// Until the names are revealed, a reply is the same whichever entries were admitted, and so are in
// the round or the ranking, unless it's for a juror or the organizer. The stage's name is public.
pub fn hidden_decision_changes_no_reply(
  edit state: State,
  caller: SignedIn<Text>,
  get: Get,
  id: Text,
  decisions: List<Decision>,
  other: Stage,
) -> ProofOnly<Bool> fails nothing {
  claim result or (old state).may_study(id, caller.id)

  real = state.stages.get(id) else return proof_only(true)
  if real is :revealed(_) or other.phase() != real.phase() { return proof_only(true) }

  before = state.answer(caller, get)
  state.admissions.put(id, decisions)
  state.stages.put(id, other)
  after = state.answer(caller, get)
  proof_only(identical(before, after))
}

// Every change but an announcement or an entry, whose ids and codes are random.
pub type Change =
  | withdraw(Text)
  | close_entries(Text)
  | measuring_step(Text)
  | vote_on_admission(Text, List<Code>)
  | close_admission(Text)
  | vote(Text, Int, List<Code>)
  | close_round(Text, Int)
  | sign(Text)

// Returns the refusal, if there is one, and the state that the change leaves.
fn attempt(take state: State, edit tx: Tx, change: Change) -> (error.Error?, State) {
  match change {
    :withdraw(id) => state.withdraw(tx, id)
    :close_entries(id) => close_entries(edit state, edit tx, id)
    :measuring_step(id) => state.take_measuring_step(id, tx.now)
    :vote_on_admission(id, admit) => state.vote_on_admission(tx, id, admit)
    :close_admission(id) => state.close_admission(tx, id)
    :vote(id, round, against) => state.vote(tx, id, round, against)
    :close_round(id, round) => state.close_round(tx, id, round)
    :sign(id) => state.sign(tx, id)
  } catch refusal {
    return (refusal, state)
  }

  (none, state)
}

// Who drew someone else's plan makes no difference to whether a change is refused, or to what it
// saves in any other table. So it can't sway a report or the ranking, or be copied into one.
pub fn hidden_author_affects_no_change(
  edit state: State,
  edit tx: Tx,
  change: Change,
  key: (Text, Code),
  other: Envelope,
) -> ProofOnly<Bool> fails nothing {
  claim result

  real = state.envelopes.get(key) else return proof_only(true)
  if real.member.id == tx.user_id or other.member.id == tx.user_id { return proof_only(true) }

  (first, one) = attempt(copy state, edit tx, change)
  state.envelopes.put(key, other)
  (second, two) = attempt(copy state, edit tx, change)
  prove identical(first, second) by { cases change }

  // One step for each kind of change is far quicker to prove than `cases change`.
  prove if change is :withdraw(_) { one.has_rows_of(two) }
  prove if change is :close_entries(_) { one.has_rows_of(two) }
  prove if change is :measuring_step(_) { one.has_rows_of(two) }
  prove if change is :vote_on_admission(_, _) { one.has_rows_of(two) }
  prove if change is :close_admission(_) { one.has_rows_of(two) }
  prove if change is :vote(_, _, _) { one.has_rows_of(two) }
  prove if change is :close_round(_, _) { one.has_rows_of(two) }
  prove if change is :sign(_) { one.has_rows_of(two) }
  proof_only(identical(first, second) and one.has_rows_of(two))
}

// Whether every table but the envelopes has the same rows in both states.
spec fn State.has_rows_of(self, other: State) -> Bool {
  // A new table won't compile until it's listed here.
  State { competitions, stages, admissions, envelopes: _, plans, reports } = other
  (every id: Text {
    @competitions.row(id) == competitions.row(id)
      and @stages.row(id) == stages.row(id)
      and @admissions.row(id) == admissions.row(id)
  })
    and every key: (Text, Code) {
      @plans.row(key) == plans.row(key) and @reports.row(key) == reports.row(key)
    }
}
