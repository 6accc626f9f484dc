// Counting the jury's voting rounds, and the ranking that comes of them.
part proofs/voting

import ./competition { Code, Competition }

// The entries that one juror wants to eliminate in this round.
pub data Ballot { juror_id: Text, against: List<Code> }

pub data Elimination { code: Code, round: Int, votes: Int }

pub data Voting {
  round: Int = 1,
  remaining: List<Code>,
  ballots: List<Ballot> = [],
  eliminated: List<Elimination> = [],
  dead_heats: Int = 0,        // how many rounds in a row have eliminated nobody
  opened_at: Moment? = none,  // none for a round that was saved without it
}

// From this time on, the organizer may close the round without waiting for every juror.
pub fn Voting.closable_at(self, competition: Competition) -> Moment {
  (@opened_at else competition.closes_at) + Duration.from_seconds(competition.round_seconds)
}

// A dead heat is a round in which nobody goes out. It gets one more round, and after a second, the
// entries that are left share first place.
pub fn Voting.is_over(self) -> Bool { @remaining.size <= 1 or @dead_heats >= 2 }

// The fewest entries that a ballot may name. After a dead heat it's half, so that the jury gets on.
pub fn Voting.min_against(self) -> Int {
  // A juror is never asked for more than a ballot may name.
  claim if not @is_over() { result < @remaining.size }

  // It's the size of the shortest fair ballot.
  claim if not @is_over() { @is_long_enough(result) and not @is_long_enough(result - 1) }

  if @dead_heats > 0 { @remaining.size.ceil_div(2) } else { 1 }
}

spec fn Voting.is_long_enough(self, named: Int) -> Bool {
  named > 0 and if @dead_heats > 0 { 2 * named >= @remaining.size }
}

// A ballot names enough of the remaining entries, once each, and spares at least one.
pub spec fn Voting.is_fair(self, against: [Code]) -> Bool {
  @is_long_enough(against.size)
    and against.size < @remaining.size
    and every code in against { @remaining.has(code) }
    and every j in 0..against.size {
      every i in 0..j { against[i] != against[j] }
    }
}

pub fn Voting.accepts(self, against: [Code]) -> Bool {
  claim result == @is_fair(against)

  @min_against() <= against.size < @remaining.size
    and Set.of(against).size == against.size
    and against.all(code => @remaining.has(code))
}

pub spec fn Voting.adds_ballot(self, earlier: Voting, ballot: Ballot) -> Bool {
  self == Voting { ..earlier, ballots: @ballots }
    and @ballots == earlier.ballots.filter(it => it.juror_id != ballot.juror_id) + [ballot]
}

// A juror may change their mind until the round closes.
pub fn Voting.cast(edit self, ballot: Ballot) {
  claim @adds_ballot(old self, ballot)

  @ballots.retain(earlier => earlier.juror_id != ballot.juror_id)
  @ballots.push(ballot)
}

pub fn Voting.has_ballot_of(self, juror_id: Str) -> Bool {
  @ballots.any(ballot => ballot.juror_id == juror_id)
}

spec fn Voting.votes_against(self, code: Int) -> Int {
  @ballots.count(ballot => ballot.against.has(code))
}

spec fn Voting.goes_out(self, code: Int) -> Bool {
  votes = @votes_against(code)
  has_fewest = @remaining.all(other => @votes_against(other) >= votes)
  2 * votes > @ballots.size and not has_fewest
}

// Whether this is the round that comes of counting the ballots in `last`.
pub spec fn Voting.follows_from(self, last: Voting) -> Bool {
  opaque

  if not last.eliminated.is_prefix_of(@eliminated) { return false }
  gone = @eliminated[last.eliminated.size..]
  @round == last.round + 1
    and @ballots.is_empty()
    and @remaining == last.remaining.filter(code => not last.goes_out(code))
    and gone.map(out => out.code) == last.remaining.filter(code => last.goes_out(code))
    and gone.all(out => out.round == last.round and out.votes == last.votes_against(out.code))
    and @dead_heats == if @remaining == last.remaining { last.dead_heats + 1 } else { 0 }
}

// `State.rules` has every count prove `follows_from`, so no route lets a minority put an entry out.
pub proof fn only_a_majority_eliminates(last: Voting, next: Voting, code: Code) {
  require next.follows_from(last), last.remaining.has(code), not next.remaining.has(code)
  claim last.ballots.count(ballot => ballot.against.has(code)) > last.ballots.size / 2
}

// Eliminates the entries that more than half of the ballots name. But the entries with the fewest
// votes always stay, so a round never eliminates them all.
pub fn Voting.close_round(edit self, now: Moment) {
  require not @remaining.is_empty()

  claim not @remaining.is_empty()
  claim @follows_from(old self)
  claim @opened_at == now

  // No entry goes out unless it had more votes against it than each one that stays.
  claim every gone in old @remaining {
    @remaining.has(gone) or every kept in @remaining {
      (old self).votes_against(kept) < (old self).votes_against(gone)
    }
  }

  // No entry is lost, and none comes back.
  claim every code in old @remaining {
    @remaining.has(code) or @eliminated.any(out => out.code == code)
  }

  claim every code: Code { @times_entered(code) == (old self).times_entered(code) }
  claim every code in @remaining { (old @remaining).has(code) }
  claim (old @eliminated).is_prefix_of(@eliminated)

  counts = @remaining.map(code => Elimination {
    code,
    round: @round,
    votes: @ballots.count(ballot => ballot.against.has(code)),
  })

  fewest = counts.map(count => count.votes).min() else panic("an entry remains")
  most = counts.map(count => count.votes).max() else panic("an entry remains")
  majority = @ballots.size / 2 + 1
  enough = max(majority, fewest + 1)

  prove every count in counts { (count.votes >= enough) == @goes_out(count.code) }
  proof filters_agree(counts, @remaining, count => count.votes >= enough, code => @goes_out(code))
  proof filters_agree(
    counts,
    @remaining,
    count => count.votes < enough,
    code => not @goes_out(code),
  )
  prove (most < enough) == (counts.count(count => count.votes < enough) == counts.size)

  @eliminated += counts.filter(count => count.votes >= enough)
  @remaining = counts.filter(count => count.votes < enough).map(count => count.code)
  @dead_heats = if most < enough { @dead_heats + 1 } else { 0 }
  @ballots.clear()
  @round += 1
  @opened_at = now
}

// `eliminated_in` and `votes` are none for a winner.
pub data Place { place: Int, code: Code, eliminated_in: Int? = none, votes: Int? = none }

// Whether one entry lasted longer than the other, or as long and with fewer votes against it.
spec fn Place.beats(self, other: Place) -> Bool {
  their_round = other.eliminated_in else return false
  round = @eliminated_in else return true
  round > their_round or (round == their_round and (@votes else 0) < (other.votes else 0))
}

// How many times the entry is in the voting, whether or not it has been eliminated.
pub spec fn Voting.times_entered(self, code: Int) -> Int {
  @remaining.count(it => it == code) + @eliminated.count(it => it.code == code)
}

// Whether the list has each entry once, with how it fared, in the order of their places. An entry's
// place is one more than the number that beat it.
pub spec fn Voting.is_ranked_as(self, places: [Place]) -> Bool {
  (every code: Code { places.count(it => it.code == code) == @times_entered(code) })
    and places.all(it => @has_record_of(it))
    and places.all(it => it.place == 1 + places.count(other => other.beats(it)))
    and every i in 1..places.size { places[i - 1].place <= places[i].place }
}

spec fn Voting.has_record_of(self, place: Place) -> Bool {
  round = place.eliminated_in else return @remaining.has(place.code)
  @eliminated.any(out => out.code == place.code and out.round == round and out.votes == place.votes)
}

// An entry ranks higher if it lasted longer, and then if it went out with fewer votes against it.
// Entries that are level share a place, and the places after it are skipped, as in 1, 2, 2, 4.
pub fn Voting.ranking(self) -> List<Place> {
  claim @is_ranked_as(result)

  // No entry is placed level with one that it beat, or below it.
  claim every one in result {
    every other in result {
      if one.beats(other) { one.place < other.place }
    }
  }

  winners = @remaining.map(code => Place { place: 1, code })
  others = @eliminated.map(out => {
    ahead = @eliminated.count(other => (other.round, -other.votes) > (out.round, -out.votes))
    Place {
      place: winners.size + ahead + 1,
      code: out.code,
      eliminated_in: out.round,
      votes: out.votes,
    }
  })

  prove every i, it in others {
    it.place == 1 + (winners + others).count(other => other.beats(it))
  } by {
    out = @eliminated[i]
    prove others.count(other => other.beats(it))
      == @eliminated.count(other => (other.round, -other.votes) > (out.round, -out.votes))
  }

  places = (winners + others).sorted_by(it => (it.place, it.code))
  prove every it in places { it.place == 1 + places.count(other => other.beats(it)) }

  places
}
