import ./competition { Person }
import ./samples

// Entries are written as letters here, so that "ab" admits the first two, and "-" admits none.
fn codes(letters: Str) -> List<Code> {
  letters.trim_chars("-").bytes.map(letter => Code(100_000 + Int(letter)))
}

fn vote_on(letters: Str) -> Admission {
  Admission { candidates: codes(letters), opened_at: Moment.epoch() }
}

fn with_jurors(count: Size) -> Competition {
  Competition {
    organizer: Person { id: "town", name: "town" },
    title: "School",
    closes_at: Moment.epoch(),
    jurors: List.filled_by(count, i => Person { id: "{i}", name: "{i}" }),
    brief: samples.waiving_brief(),
  }
}

test "an entry is admitted if more than half of the whole jury name it" {
  for (jurors, ballots, votes, admitted) in [
    (3, "ab a -", [2, 1], "a"),
    (3, "ab ab ab", [3, 3], "ab"),
    (3, "- - -", [0, 0], "-"),
    (4, "ab ab b -", [2, 3], "b"),  // Half isn't a majority.
    (5, "a a -", [2, 0], "-"),      // Nor is most of those who voted.
    (5, "a a a", [3, 0], "a"),
    (1, "b", [0, 1], "b"),
  ] {
    var vote = vote_on("ab")
    for juror, admit in ballots.words().list() {
      vote.cast(AdmissionBallot { juror_id: "{juror}", admit: codes(admit) })
    }

    decisions = vote.decide(with_jurors(jurors))
    expect decisions.map(it => (it.code, it.votes))
      == [0, 1].map(i => (vote.candidates[i], votes[i]))
    expect decisions.filter(it => it.admitted).map(it => it.code) == codes(admitted)
  }
}

test "only a juror's latest admission ballot counts" {
  var vote = vote_on("ab")
  for admit in ["a", "ab", "b"] {
    vote.cast(AdmissionBallot { juror_id: "0", admit: codes(admit) })
  }

  expect vote.decide(with_jurors(1)).map(it => it.votes) == [0, 1]
}

test "an admission ballot names none, some or all of the candidates, once each" {
  expect vote_on("ab").accepts(codes(each("-", "b", "ab", "ba")))
  expect not vote_on("ab").accepts(codes(each("c", "abc", "aa", "aba")))
}
