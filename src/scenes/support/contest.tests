// Announcing a competition, and the requests that can be made about it.
import json
import server/scenarios { Reply, TestClient, wait, wait_for }
import /src/brief { Brief }
import /src/plan { Plan }
import /src/samples
import ./clients { sign_up }
import ./jury { Jury }

// Scenes begin on the morning of 2027-03-01, and this is the following midnight.
pub const closing = Moment.from_seconds(1_803_945_600)

pub fn announcement(
  jurors: [Text],
  closes_at: Moment = closing,
  round_seconds: Int? = none,
  brief: Brief = samples.school_brief(),
) -> Text {
  terms = json.object()
    .put("title", "New school")
    .put("closes_at", "{closes_at}")
    .put("jurors", copy jurors)
    .put("brief", brief)
  if round_seconds is some(seconds) {
    terms.put("round_seconds", seconds).finish()
  } else {
    terms.finish()
  }
}

// A competition, with the people who run it. `path` is its address.
pub data Contest { path: Text, town: TestClient, jurors: List<TestClient> }

pub fn open_contest(
  prefix: Str = "",
  closes_at: Moment = closing,
  jury: Str = "jo kim lee",
  round_seconds: Int? = none,
  brief: Brief = samples.school_brief(),
) -> Contest {
  names = jury.words().map(name => "{prefix}{name}")
  jurors = names.map(name => sign_up(name))
  town = sign_up("{prefix}town")
  id = town.post("/competitions", announcement(names, closes_at, round_seconds, brief))
    .text_at("id")
  Contest { path: "/competitions/{id}", town, jurors }
}

pub fn waiving_contest(jury: Str = "jo kim lee", round_seconds: Int? = none) -> Contest {
  open_contest(jury: jury, round_seconds: round_seconds, brief: samples.waiving_brief())
}

pub fn Contest.stage(self) -> Text { @town.get(@path).text_at("stage") }

// ## Entering

pub fn Contest.trial(self, plan: Plan) -> Reply { @town.post("{@path}/trial", json.encode(plan)) }

pub fn Contest.enter(
  self,
  architect: TestClient,
  author: Str,
  plan: Plan = samples.school_plan(),
) -> Reply {
  architect.put("{@path}/entry", json.object().put("author", author).put("plan", plan).finish())
}

pub fn Contest.entry_of(self, architect: TestClient) -> Reply { architect.get("{@path}/entry") }

pub fn Contest.code_of(self, architect: TestClient) -> Int { @entry_of(architect).int_at("code") }

pub fn Contest.withdraw(self, architect: TestClient) -> Reply { architect.delete("{@path}/entry") }

// For each letter, a new member enters that plan from samples.tests. So A's is entered by
// "architectA", as "Studio A".
pub fn Contest.enter_plans(self, letters: Str, prefix: Str = "") -> Jury {
  var jury = Jury { contest: self, letters, codes: [] }
  for letter in letters.bytes {
    architect = sign_up("{prefix}architect{Char(letter)}")
    receipt = @enter(architect, "Studio {prefix}{Char(letter)}", samples.lettered_plan(letter))
    expect receipt.status() == 200
    jury.codes.push(receipt.int_at("code"))
    jury.architects.push(architect)
  }

  jury
}

// Enters those plans, and waits until they're measured.
pub fn Contest.measure(self, letters: Str) -> Jury {
  jury = @enter_plans(letters)
  wait(closing - Clock.now())
  wait_for(1m, () => @stage() is not "open" | "measuring")
  jury
}

// ## Judging

pub fn Contest.exhibit(self, code: Int) -> Reply { @town.get("{@path}/reports/{code}") }

pub fn Contest.progress(self) -> Reply { @town.get("{@path}/jury") }

pub fn Contest.admit(self, voter: TestClient, admit: [Int]) -> Reply {
  voter.put("{@path}/admission/ballot", json.object().put("admit", copy admit).finish())
}

pub fn Contest.close_admission(self, closer: TestClient) -> Reply {
  closer.post("{@path}/admission/close", "")
}

pub fn Contest.vote(self, voter: TestClient, round: Int, against: [Int]) -> Reply {
  voter.put("{@path}/rounds/{round}/ballot", json.object().put("against", copy against).finish())
}

pub fn Contest.close_round(self, closer: TestClient, round: Int) -> Reply {
  closer.post("{@path}/rounds/{round}/close", "")
}

pub fn Contest.sign(self, signer: TestClient) -> Reply { signer.post("{@path}/signatures", "") }

// That's a majority of the usual jury.
pub fn Contest.sign_by_two(self) {
  for juror in @jurors[..2] { expect @sign(juror).status() == 204 }
}

pub fn Contest.results(self) -> Reply { @town.get("{@path}/results") }
