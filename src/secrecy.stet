// Proves that no GET gives a secret away. Each proof makes a reply, changes the secret, and makes
// the reply again. Nothing calls this code.
part of state

// Every GET route that reads the tables, with its parameters. Add a case for each new one.
pub type Get =
  | competitions(Paging)
  | terms(Text)
  | results(Text)
  | own_entry(Text)
  | reports(Text, Paging)
  | report(Text, Code)
  | jury(Text)

type Answer = replied(Text) | refused(error.Error)

fn State.reply_to(self, caller: SignedIn<Text>, get: Get) -> Text {
  match get {
    :competitions(paging) => json.encode(competition_routes.listing(self, paging))
    :terms(id) => json.encode(competition_routes.terms(self, id))
    :results(id) => json.encode(@results(id))
    :own_entry(id) => json.encode(@own_entry(caller, id))
    :reports(id, paging) => json.encode(jury_routes.comparison(self, caller, id, paging))
    :report(id, code) => json.encode(@exhibit(caller, id, code))
    :jury(id) => json.encode(@progress(caller, id))
  }
}

fn State.answer(self, caller: SignedIn<Text>, get: Get) -> Answer {
  :replied(@reply_to(caller, get) catch refusal { return :refused(refusal) })
}

// Until the names are revealed, a reply is the same whoever else drew a plan.
pub fn hidden_author_changes_no_reply(
  edit state: State,
  caller: SignedIn<Text>,
  get: Get,
  key: (Text, Code),
  other: Envelope,
) -> ProofOnly<Bool> fails nothing {
  claim result

  real = state.envelopes.get(key) else return proof_only(true)
  if state.stages.get(key.0) is some(:revealed(_)) { return proof_only(true) }
  if real.member.id == caller.id or other.member.id == caller.id { return proof_only(true) }

  before = state.answer(caller, get)
  state.envelopes.put(key, other)
  after = state.answer(caller, get)
  proof_only(identical(before, after))
}
