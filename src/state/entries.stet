// Sealed entries. An entry is a plan, and an envelope that says who drew it. Both are kept under
// the entry's code number, and only `own_entry` and `results` give out what's in an envelope.
part of state

const max_entries_per_competition = 1_000
const max_entries_per_member = 1_000

// `member` is the account that sent the entry, and `author` is the name that they asked to have
// published.
pub data Envelope { member: Person, author: Name }

pub data EnvelopeIndexes { entrant: store.Index<(Text, Text)>, member: store.Index<Text> }

pub EnvelopeIndexes is store.Indexes<(Text, Code), Envelope> {
  fn add_keys(edit self, key: (Text, Code), envelope: Envelope) {
    @entrant.add_unique((key.0, envelope.member.id))
    @member.add(envelope.member.id)
  }
}

pub data OwnEntry { code: Code, author: Text, plan: Plan, report: Report? }
pub OwnEntry is Json

pub fn State.own_entry(self, caller: SignedIn<Text>, id: Str) -> OwnEntry {
  claim if succeeds { @envelopes.row((id, result.code))?.member.id == caller.id }
  claim if succeeds { @envelopes.row((id, result.code))?.author == result.author }
  claim if succeeds { @plans.row((id, result.code)) == result.plan }
  claim if succeeds { @reports.row((id, result.code)) == result.report }

  code = error.found(@code_of(id, caller.id))
  envelope = @envelopes.get((id, code)) else panic("code_of has just found it")
  plan = @plans.get((id, code)) else panic("every envelope has a plan")
  OwnEntry { code, author: envelope.author, plan, report: @reports.get((id, code)) }
}

// Saves the member's entry, in place of any earlier one, and returns its code.
pub fn State.submit(edit self, tx: Tx, id: Str, author: Name, plan: Plan) -> Code {
  claim if succeeds { @plans.row((id, result)) == plan }
  claim if succeeds {
    @envelopes.row((id, result)) is some(saved)
      and saved.member.id == tx.user_id
      and saved.author == author
  }

  if @competition(id).is_run_by(tx.user_id) {
    fail error.forbidden("the organizer and the jurors may not enter", code: "not_eligible")
  }

  @check_open(id, tx.now)
  code = @code_of(id, tx.user_id) else @new_code(id, tx.user_id)
  @envelopes.put((id, code), Envelope { member: acting_member(tx), author })
  @plans.put((id, code), plan)
  code
}

pub fn State.withdraw(edit self, tx: Tx, id: Str) {
  @check_open(id, tx.now)
  code = error.found(@code_of(id, tx.user_id))
  @envelopes.remove((id, code))
  @plans.remove((id, code))
}

// The deadline holds even if the closing step is late, and the step even if the clock is set back.
fn State.check_open(self, id: Str, now: Moment) {
  if now >= @competition(id).closes_at or @stage(id) is not :open(_) {
    fail error.conflict("entries have closed", code: "closed")
  }
}

// The codes that a table has for this competition, in order.
fn codes_in<V: Copy + Owned, By: store.Indexes<(Text, Code), V>>(
  rows: store.Table<(Text, Code), V, store.InMemory, By>,
  id: Str,
) -> List<Code> {
  claim every code: Code { result.has(code) == (rows.row((id, code)) is not none) }

  keys = rows.all().under(id).keys()
  prove every code: Code { keys.has((id, code)) == (rows.row((id, code)) is not none) }
  keys.map(((_, code)) => code)
}

fn State.code_of(self, id: Str, member_id: Str) -> Code? {
  ((_, code), _) = try @envelopes.find(it => it.entrant, (id, member_id))
  code
}

// Codes are drawn at random, so that they don't tell who entered first.
fn State.new_code(self, id: Str, member_id: Str) -> Code {
  if @envelopes.count_under(id) >= max_entries_per_competition {
    fail error.conflict("the competition has no room for more entries", code: "full")
  }

  if @envelopes.count_by(it => it.member, member_id) >= max_entries_per_member {
    fail error.conflict("you have entered too many competitions", code: "over_quota")
  }

  loop {
    code: Code = 100_000 + Random.below(900_000)
    if not @envelopes.has((id, code)) { return code }
  }
}
