import random

// Entries are written as letters here, so that "ab" is a ballot against the first two.
fn codes(letters: Str) -> List<Code> { letters.bytes.map(letter => Code(100_000 + Int(letter))) }

fn after_rounds(entries: Str, rounds: [Str]) -> Voting {
  var voting = Voting { remaining: codes(entries) }
  for round in rounds {
    for juror, against in round.words().list() {
      voting.cast(Ballot { juror_id: "{juror}", against: codes(against) })
    }

    voting.close_round(Moment.epoch())
  }

  voting
}

fn places(voting: Voting) -> Text {
  voting.ranking().map(it => "{it.place}{Char(u8(it.code - 100_000))}").join(" ")
}

test "a round eliminates what a majority names, unless it has the fewest votes" {
  for (ballots, left) in [
    ("ab abc ad", "cde"),
    ("a b c", "abcde"),
    ("ab ac d e", "abcde"),  // Half isn't a majority, even if it's the most.
    ("ab ab a c", "bcde"),
    ("abcd abce abde", "cde"),  // Every entry has a majority against it.
    ("ab cd e", "abcde"),
  ] {
    expect after_rounds("abcde", [ballots]).remaining == codes(left)
  }
}

test "the ranking goes by round and then by votes, and level entries share a place" {
  voting = after_rounds("abcde", ["abc ab ac", "e e d"])
  expect voting.is_over() and places(voting) == "1d 2e 3b 3c 5a"
}

test "two dead heats in a row end the voting, with first place shared" {
  expect not after_rounds("abc", ["a b c", "c c", "a b"]).is_over()
  voting = after_rounds("abc", ["c c", "a b", "b a"])
  expect voting.is_over() and places(voting) == "1a 1b 3c"
}

test "only a juror's latest ballot counts" {
  var voting = Voting { remaining: codes("abc") }
  for against in ["a", "a", "b"] {
    voting.cast(Ballot { juror_id: "jo", against: codes(against) })
  }

  voting.close_round(Moment.epoch())
  expect voting.remaining == codes("ac")
}

test "a ballot names some of the remaining entries, once each" {
  voting = after_rounds("abcd", ["d"])
  expect voting.accepts(codes(each("a", "cb")))
  expect not voting.accepts(codes(each("", "abc", "aa", "d", "z")))
}

test "after a round in which nobody goes out, a ballot names at least half, rounded up" {
  for (entries, shortest) in [("ab", "a"), ("abc", "ab"), ("abcd", "ab"), ("abcde", "abc")] {
    voting = after_rounds(entries, ["a b"])
    expect voting.min_against() == shortest.size and voting.accepts(codes(shortest))
    expect not voting.accepts(codes(shortest[1..])) and not voting.accepts(codes(entries))
  }
}

type JurySize = Int where 1 <= it <= 5

test "however the jurors vote, they finish, only a majority eliminates, and all are ranked once" (
  jurors: JurySize,
  seed: u32,
) {
  entries = codes("abcdef")
  var voting = Voting { remaining: entries }, rng = random.new(seed)
  while not voting.is_over() {
    expect voting.round <= 2 * entries.size
    for juror in 0..jurors {
      var against = copy voting.remaining
      rng.shuffle(edit against)
      against.truncate(voting.min_against() + rng.below(against.size - voting.min_against()))
      expect voting.accepts(against)
      voting.cast(Ballot { juror_id: "{juror}", against })
    }

    last = voting
    voting.close_round(Moment.epoch())
    for gone in last.remaining.filter(code => not voting.remaining.has(code)) {
      expect last.ballots.count(ballot => ballot.against.has(gone)) > jurors / 2
    }
  }

  ranking = voting.ranking()
  expect ranking.map(it => it.code).sorted() == entries
  expect ranking.filter(it => it.place == 1).map(it => it.code) == voting.remaining
}
