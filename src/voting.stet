// The jury's voting rounds, and the ranking that comes of them.
import ./competition { Code }

// The entries that one juror wants to eliminate in this round.
pub data Ballot { juror_id: Text, against: List<Code> }

pub data Elimination { code: Code, round: Int, votes: Int }

pub data Voting {
  round: Int = 1,
  remaining: List<Code>,
  ballots: List<Ballot> = [],
  eliminated: List<Elimination> = [],
  dead_heats: Int = 0,  // how many rounds in a row have eliminated nobody
}

// A dead heat gets one more round. After a second, the entries that are left share first place.
pub fn Voting.is_over(self) -> Bool { @remaining.size <= 1 or @dead_heats >= 2 }

// A ballot names some of the remaining entries, once each, and spares at least one.
pub fn Voting.accepts(self, against: [Code]) -> Bool {
  0 < against.size < @remaining.size
    and Set.of(against).size == against.size
    and against.all(code => @remaining.has(code))
}

// A juror may change their mind until the round closes.
pub fn Voting.cast(edit self, ballot: Ballot) {
  @ballots.retain(earlier => earlier.juror_id != ballot.juror_id)
  @ballots.push(ballot)
}

spec fn Voting.votes_against(self, code: Int) -> Int {
  @ballots.count(ballot => ballot.against.has(code))
}

// Eliminates the entries that most ballots name, or if there are none, those with the most votes.
// But the entries with the fewest votes always stay, so a round never eliminates them all.
pub fn Voting.close_round(edit self) {
  require not @remaining.is_empty()

  claim not @remaining.is_empty()
  claim @round == old @round + 1 and @ballots.is_empty()

  // No entry goes out unless it had more votes against it than each one that stays.
  claim every gone in old @remaining {
    @remaining.has(gone) or every kept in @remaining {
      (old self).votes_against(kept) < (old self).votes_against(gone)
    }
  }

  // No entry is lost, and none comes back.
  claim every code in old @remaining {
    @remaining.has(code) or @eliminated.any(out => out.code == code)
  }

  claim every code in @remaining { (old @remaining).has(code) }
  claim (old @eliminated).is_prefix_of(@eliminated)

  counts = @remaining.map(code => Elimination {
    code,
    round: @round,
    votes: @ballots.count(ballot => ballot.against.has(code)),
  })

  fewest = counts.map(count => count.votes).min() else panic("an entry remains")
  most = counts.map(count => count.votes).max() else panic("an entry remains")
  majority = @ballots.size / 2 + 1
  enough = max(min(majority, most), fewest + 1)

  @eliminated += counts.filter(count => count.votes >= enough)
  @remaining = counts.filter(count => count.votes < enough).map(count => count.code)
  @dead_heats = if most == fewest { @dead_heats + 1 } else { 0 }
  @ballots.clear()
  @round += 1
}

// `eliminated_in` and `votes` are none for a winner.
pub data Place { place: Int, code: Code, eliminated_in: Int? = none, votes: Int? = none }

// An entry ranks higher if it lasted longer, and then if it went out with fewer votes against it.
// Entries that are level share a place, and the places after it are skipped, as in 1, 2, 2, 4.
pub fn Voting.ranking(self) -> List<Place> {
  winners = @remaining.map(code => Place { place: 1, code })
  others = @eliminated.map(out => {
    ahead = @eliminated.count(other => (other.round, -other.votes) > (out.round, -out.votes))
    Place {
      place: winners.size + ahead + 1,
      code: out.code,
      eliminated_in: out.round,
      votes: out.votes,
    }
  })

  (winners + others).sorted_by(it => (it.place, it.code))
}
