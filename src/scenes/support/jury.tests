// The jury's requests, with letters in place of the entries' codes. A juror is given by position.
import json
import time
import server/scenarios { Reply, TestClient }
import ./contest { Contest }

// A contest whose entries are known by letters. `codes` and `architects` are in the same order.
pub data Jury {
  contest: Contest,
  letters: Text,
  codes: List<Int>,
  architects: List<TestClient> = [],
}

pub fn Jury.codes_of(self, letters: Str) -> List<Int> {
  letters.bytes.map(it => @codes[@letters.find(it) else panic("no entry has that letter")])
}

pub fn Jury.seen_by(self, juror: Size) -> Reply {
  @contest.jurors[juror].get("{@contest.path}/jury")
}

pub fn Jury.closable_at(self, vote: Str = "round") -> Moment {
  time.parse(@contest.progress().text_at("{vote}.closable_at")) else panic("it isn't a time")
}

// Each entry in one of the jury's lists, with one of its numbers, as in "A2 B3".
pub fn Jury.listed(self, list: Str, field: Str) -> Text {
  shown = @contest.progress()
  List
    .filled_by(shown.int_at("{list}.size"), i => {
      at = @codes.find(shown.int_at("{list}.{i}.code")) else panic("the code isn't an entry's")
      "{Char(@letters[at])}{shown.int_at("{list}.{i}.{field}")}"
    })
    .sorted()
    .join(" ")
}

// ## The admission vote

// A ballot of "-" admits none.
pub fn Jury.admit(self, juror: Size, letters: Str) -> Reply {
  @contest.admit(@contest.jurors[juror], @codes_of(letters.trim_chars("-")))
}

pub fn Jury.cast_admissions(self, ballots: Str) {
  for juror, letters in ballots.words().list() { expect @admit(juror, letters).status() == 204 }
}

// Whether `admissions` has just these letters, with their votes and whether they were admitted.
pub fn Jury.has_decided(self, expected: [(Str, Int, Bool)]) -> Bool {
  decisions = expected.map(((letter, votes, admitted)) => {
    json.object()
      .put("code", @codes_of(letter)[0])
      .put("votes", votes)
      .put("admitted", admitted)
      .finish()
  })

  @contest.progress().json_at("admissions") == "[{decisions.sorted().join(",")}]"
}

// ## The rounds

pub fn Jury.vote(self, juror: Size, round: Int, against: Str) -> Reply {
  @contest.vote(@contest.jurors[juror], round, @codes_of(against))
}

// The jurors vote in their order, and each word is a ballot.
pub fn Jury.cast(self, round: Int, ballots: Str) {
  for juror, against in ballots.words().list() {
    expect @vote(juror, round, against).status() == 204
  }
}

pub fn Jury.close(self, round: Int) -> Reply { @contest.close_round(@contest.town, round) }

pub fn Jury.is_in_round(self, round: Int, remaining: Str) -> Bool {
  shown = @contest.progress()
  shown.text_at("stage") == "voting"
    and shown.int_at("round.number") == round
    and shown.json_at("round.remaining") == json.encode(@codes_of(remaining).sorted())
}

pub fn Jury.min_against(self) -> Int { @contest.progress().int_at("round.min_against") }
