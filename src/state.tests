// These tests break each rule that `State.rules` runs. The routes never do, so nothing else
// would notice if a rule were weakened or removed.
import ./rosters { Roster }
import ./samples

const closing = Moment.epoch() + 24h

fn person(name: Str) -> Person { Person { id: name, name } }

fn school() -> Competition {
  jurors = [person("jo"), person("kim"), person("lee")]
  Competition {
    organizer: person("town"),
    title: "School",
    closes_at: closing,
    jurors,
    brief: samples.school_brief(),
  }
}

fn announced() -> State {
  var state = State {}
  state.competitions.insert("c", school())
  state.stages.insert("c", :open(closing))
  state
}

// Returns the name of the rule that the edit breaks, or "" if it breaks none.
fn broken_rule(
  before: State,
  user_id: Str,
  now: Moment = Moment.epoch(),
  listed: Rosters = Rosters {},
  make_edit: fn(edit State),
) -> Text {
  var after = copy before, tx = saved_state.fake_tx(user_id, now)
  make_edit(edit after)
  with settings.Given = settings.give(listed) { saved_state.run_rules(before, after, edit tx) }
  if tx.broken_rule is some(broken) { "{broken.text()}" } else { "" }
}

test "a competition's terms never change" {
  rule = "a competition's terms never change"
  postponed = Competition { ..school(), closes_at: closing + 1h }
  expect broken_rule(announced(), "town", state => state.competitions.put("c", postponed)) == rule
  slower = Competition { ..school(), round_seconds: 61 }
  expect broken_rule(announced(), "town", state => state.competitions.put("c", slower)) == rule
  expect broken_rule(announced(), "town", state => state.competitions.remove("c")) == rule
}

fn only(member_id: Text) -> Roster { :only(Set.of([member_id])) }

test "where organizers are listed, nobody else announces" {
  rule = "where organizers are listed, nobody else announces"
  for (organizers, broken) in [
    (Roster.anyone, ""),
    (Roster.only(Set()), rule),
    (only("town"), rule),
    (only("ann"), ""),
  ] {
    expect broken_rule(
      State {},
      "ann",
      listed: Rosters { organizers },
      state => state.competitions.put("c", school()),
    ) == broken
  }
}

// Otherwise one signature could count twice.
test "nobody is on a jury twice" {
  for (third, broken) in [("lee", ""), ("jo", "nobody is on a jury twice")] {
    jurors = [person("jo"), person("kim"), Person { id: third, name: "Lee" }]
    expect broken_rule(State {}, "town", state => state.competitions.put("c", Competition {
      ..school(),
      jurors,
    })) == broken
  }
}

test "a member announces at most 1,000 competitions" {
  var state = State {}, tx = saved_state.fake_tx("town", Moment.epoch())
  for _ in 0..1_000 { _ = state.announce(edit tx, school()) }
  expect state.announce(edit tx, school()) fails error.Error { status: 409, .. }
}

const anns_key: (Text, Code) = ("c", 111_111)

fn put_entry(edit state: State, key: (Text, Code), member: Str) {
  state.envelopes.put(key, Envelope { member: person(member), author: member })
  state.plans.put(key, samples.school_plan())
}

fn entered() -> State {
  var state = announced()
  put_entry(edit state, anns_key, "ann")
  state
}

fn redraw(edit state: State) { state.plans.put(anns_key, samples.overlapping_plan()) }

test "only its author can change an entry" {
  rule = "only its author can change an entry"
  expect broken_rule(entered(), "ann", redraw) == ""
  expect broken_rule(entered(), "bo", redraw) == rule
  expect broken_rule(entered(), "bo", state => put_entry(edit state, anns_key, "bo")) == rule
  expect broken_rule(announced(), "bo", state => put_entry(edit state, anns_key, "ann")) == rule
}

test "where entrants are listed, nobody else enters, but anyone may withdraw" {
  rule = "where entrants are listed, nobody else enters"
  (entrants, broken) =
    each((Roster.anyone, ""), (Roster.only(Set()), rule), (only("bo"), rule), (only("ann"), ""))
  listed = Rosters { entrants }
  renamed = Envelope { member: person("ann"), author: "Ann & Co" }
  expect broken_rule(announced(), "ann", listed: listed, it => put_entry(edit it, anns_key, "ann"))
    == broken
  expect broken_rule(entered(), "ann", listed: listed, redraw) == broken
  expect broken_rule(entered(), "ann", listed: listed, it => it.envelopes.put(anns_key, renamed))
    == broken

  tx = saved_state.fake_tx("ann", Moment.epoch())
  expect broken_rule(entered(), "ann", listed: listed, it => it.withdraw(tx, "c")) == ""
}

test "no entry changes after closing" {
  rule = "no entry changes after closing"
  expect broken_rule(entered(), "ann", closing - 1ms, redraw) == ""
  expect broken_rule(entered(), "ann", closing, redraw) == rule
  expect broken_rule(entered(), "ann", closing, state => state.envelopes.remove(anns_key)) == rule
}

test "the organizer and the jurors don't enter" {
  insider = each("town", "kim")
  expect broken_rule(announced(), insider, state => put_entry(edit state, anns_key, insider))
    == "the organizer and the jurors don't enter"
}

test "a competition takes 1,000 entries, and a member makes as many" {
  var state = State {}
  for i in 0..1_000 {
    put_entry(edit state, ("c", 100_000 + i), "member {i}")
    put_entry(edit state, ("other {i}", 100_000), "ann")
  }

  expect state.new_code("c", "bo") fails error.Error { status: 409, .. }
  expect state.new_code("d", "ann") fails error.Error { status: 409, .. }
  expect state.new_code("other 0", "bo") != 100_000
}

fn at_stage(stage: Stage) -> State {
  var state = entered()
  state.stages.put("c", stage)
  state
}

test "a closed competition stays closed if the clock is set back" {
  var state = at_stage(:measuring(closing))
  expect broken_rule(state, "ann", redraw) == "no entry changes after closing"
  expect state.withdraw(saved_state.fake_tx("ann", Moment.epoch()), "c") fails error.Error {
    status: 409,
    ..,
  }
}

test "a competition never closes early or goes back" {
  rule = "a competition never closes early or goes back"
  closed: Stage = :measuring(closing)
  expect broken_rule(entered(), "", closing, state => state.stages.put("c", closed)) == ""
  expect broken_rule(entered(), "", closing - 1ms, state => state.stages.put("c", closed)) == rule
  expect broken_rule(at_stage(closed), "", state => state.stages.put("c", :open(closing))) == rule
  expect broken_rule(at_stage(closed), "", state => state.stages.remove("c")) == rule
}

test "a report is made at closing, and never changes" {
  rule = "a report is made at closing, and never changes"
  expect broken_rule(entered(), "", state => state.measure_entry("c", anns_key.1)) == rule

  var measured = at_stage(:measuring(closing))
  measured.measure_entry("c", anns_key.1)
  other = report.measure(samples.school_brief(), samples.overlapping_plan())
  expect broken_rule(measured, "", state => state.reports.put(anns_key, other)) == rule
}

test "only a juror votes, and only for themselves" {
  rule = "only a juror votes, and only for themselves"
  fresh = Voting { remaining: [111_111, 222_222] }
  for (user, voter, broken) in [("jo", "jo", ""), ("jo", "kim", rule), ("town", "town", rule)] {
    voted = Voting { ..fresh, ballots: [Ballot { juror_id: voter, against: [111_111] }] }
    expect broken_rule(
      at_stage(:voting(fresh)),
      user,
      state => state.stages.put("c", :voting(voted)),
    ) == broken
  }
}

fn verdict_for(winner: Code, signed_by: List<Text>) -> Verdict {
  Verdict { ranking: [Place { place: 1, code: winner }], signed_by }
}

fn rule_broken_by_move(user_id: Str, from: Stage, to: Stage) -> Text {
  broken_rule(at_stage(from), user_id, state => state.stages.put("c", to))
}

test "during a round, a juror changes just their one ballot" {
  rule = "during a round, a juror changes just their one ballot"
  (jos, kims) =
    (Ballot { juror_id: "jo", against: [111_111] }, Ballot { juror_id: "kim", against: [222_222] })
  replaced = Ballot { ..jos, against: [333_333] }
  was = Voting { remaining: [111_111, 222_222, 333_333], ballots: [jos, kims] }
  for (new, broken) in [
    (Voting { ..was, ballots: [kims, replaced] }, ""),
    (Voting { ..was, ballots: [replaced] }, rule),
    (Voting { ..was, ballots: [jos, kims, replaced] }, rule),
    (Voting { ..was, ballots: [jos, kims, kims] }, rule),
    (Voting { ..was, remaining: [111_111, 222_222] }, rule),
    (Voting { ..was, dead_heats: 1 }, rule),
    (Voting { ..was, opened_at: closing }, rule),
  ] {
    expect rule_broken_by_move("jo", :voting(was), :voting(new)) == broken
  }
}

fn two_candidates(ballots: List<AdmissionBallot> = []) -> Admission {
  Admission { candidates: [111_111, 222_222], opened_at: closing, ballots }
}

test "only a juror admits, and only for themselves" {
  rule = "only a juror admits, and only for themselves"
  for (user, voter, broken) in [("jo", "jo", ""), ("jo", "kim", rule), ("town", "town", rule)] {
    voted = two_candidates([AdmissionBallot { juror_id: voter, admit: [] }])
    expect rule_broken_by_move(user, :admission(two_candidates()), :admission(voted)) == broken
  }
}

test "during admission, a juror changes just their one ballot" {
  rule = "during admission, a juror changes just their one ballot"
  jos = AdmissionBallot { juror_id: "jo", admit: [111_111] }
  (kims, replaced) =
    (AdmissionBallot { ..jos, juror_id: "kim" }, AdmissionBallot { ..jos, admit: [] })
  was = two_candidates([jos, kims])
  for (new, broken) in [
    (two_candidates([kims, replaced]), ""),
    (two_candidates([replaced]), rule),
    (two_candidates([jos, kims, replaced]), rule),
    (Admission { ..was, candidates: [111_111] }, rule),
    (Admission { ..was, opened_at: closing - 1s }, rule),
  ] {
    expect rule_broken_by_move("jo", :admission(was), :admission(new)) == broken
  }
}

test "the admission vote's time runs from when it opens" {
  rule = "the admission vote's time runs from when it opens"
  for (now, broken) in [(closing, ""), (closing + 1h, rule)] {
    expect broken_rule(
      at_stage(:measuring(closing)),
      "",
      now,
      state => state.stages.put("c", :admission(two_candidates())),
    ) == broken
  }
}

test "admission is decided as its vote closes, and is final" {
  rule = "admission is decided as its vote closes, and is final"
  decisions = two_candidates().decide(school())
  var state = at_stage(:admission(two_candidates()))
  expect broken_rule(state, "town", it => it.end_admission("c", decisions, Moment.epoch())) == ""
  expect broken_rule(state, "town", it => it.admissions.put("c", decisions)) == rule
  expect broken_rule(
    at_stage(:measuring(closing)),
    "",
    it => it.end_admission("c", decisions, Moment.epoch()),
  ) == rule

  state.end_admission("c", decisions, closing)
  expect broken_rule(state, "town", it => it.admissions.put("c", [])) == rule
  expect broken_rule(state, "town", it => it.admissions.remove("c")) == rule
}

test "a round's time runs from when it opens" {
  (rule, now) = ("a round's time runs from when it opens", closing + 1h)
  first = Voting { remaining: [111_111, 222_222], opened_at: closing }
  (was, round) = each(
    (Stage.measuring(closing), 1),
    (Stage.admission(two_candidates()), 1),
    (Stage.voting(first), 2),
  )
  cases: List<(Moment?, Str)> = [(now, ""), (closing, rule), (none, rule)]
  for (opened_at, broken) in cases {
    new: Stage = :voting(Voting { ..first, round, opened_at })
    expect broken_rule(at_stage(was), "town", now, state => state.stages.put("c", new)) == broken
  }
}

test "a ranking never changes" {
  rule = "a ranking never changes"
  (drawn, signed) = (verdict_for(111_111, []), verdict_for(111_111, ["jo", "kim"]))
  expect rule_broken_by_move("jo", :signing(drawn), :signing(verdict_for(222_222, []))) == rule
  expect rule_broken_by_move(
    "jo",
    :revealed(signed),
    :revealed(verdict_for(222_222, ["jo", "kim"])),
  ) == rule
}

test "only a juror signs, and only for themselves" {
  rule = "only a juror signs, and only for themselves"
  for (user, signer, broken) in [("jo", "jo", ""), ("jo", "kim", rule), ("town", "town", rule)] {
    (unsigned, signed) = (verdict_for(111_111, []), verdict_for(111_111, [signer]))
    expect rule_broken_by_move(user, :signing(unsigned), :signing(signed)) == broken
  }
}

test "a signature is never removed" {
  (by_jo, by_kim) = (verdict_for(111_111, ["jo"]), verdict_for(111_111, ["kim"]))
  expect rule_broken_by_move("kim", :signing(by_jo), :signing(by_kim))
    == "a signature is never removed"
}

test "names are revealed only once a majority has signed" {
  by_jo: Stage = :signing(verdict_for(111_111, ["jo"]))
  expect rule_broken_by_move("kim", by_jo, :revealed(verdict_for(111_111, ["jo", "kim"]))) == ""
  expect rule_broken_by_move("jo", by_jo, :revealed(verdict_for(111_111, ["jo", "jo"])))
    == "names are revealed only once a majority has signed"
}

type Member = town | jo | kim | lee | ann
type Action = vote(Bool) | short_vote | close_round | sign | withdraw | enter

fn act(edit state: State, tx: Tx, action: Action) {
  current = if state.stage("c") is :voting(open) { open } else { Voting { remaining: [111_111] } }
  match action {
    :vote(is_against_first) => {
      codes = if is_against_first { current.remaining } else { current.remaining.reversed() }
      state.vote(tx, "c", current.round, copy codes[..current.min_against()])
    }
    :short_vote =>
      state.vote(tx, "c", current.round, copy current.remaining[..current.min_against() - 1])
    :close_round => state.close_round(tx, "c", current.round)
    :sign => state.sign(tx, "c")
    :withdraw => state.withdraw(tx, "c")
    :enter => _ = state.submit(tx, "c", "Late", samples.school_plan())
  }
}

// In each turn, some of the members try the same thing.
test "whatever anyone tries after closing, no rule breaks, and revealed results stay the same" (
  turns: List<(Action, List<Member>)>,
) with settings.Given = settings.give(Rosters { organizers: :only(Set()) }) {
  var state = at_stage(:voting(Voting { remaining: [111_111, 222_222, 333_333] }))
  for (action, members) in turns
      + [(:vote(true), Member.all), (:vote(true), Member.all), (:sign, Member.all)]
      + turns {
    for member in members {
      var after = copy state, tx = saved_state.fake_tx(member.name, closing)
      act(edit after, tx, action) catch e {
        expect 400 <= e.status < 500
        continue
      }

      saved_state.run_rules(state, after, edit tx)
      expect tx.broken_rule is none and state.phase("c") != :revealed
      state = after
    }
  }

  expect state.phase("c") == :revealed
}

// The entries have the plans P, N, M, K and an overlapping one, and have just been measured.
fn awaiting_admission() -> State {
  var state = State {}, tx = saved_state.fake_tx("", closing)
  state.competitions.insert("c", Competition { ..school(), brief: samples.waiving_brief() })
  state.stages.insert("c", :open(closing))
  for i, plan in "PNMK".bytes.map(it => samples.lettered_plan(it)) + [samples.overlapping_plan()] {
    put_entry(edit state, ("c", 100_000 + i), "architect {i}")
    state.plans.put(("c", 100_000 + i), plan)
  }

  close_entries(edit state, edit tx, "c")
  while not state.stage("c").is_measured() { state.take_measuring_step("c", closing) }
  state
}

type Entrant = Int where 0 <= it <= 4
type Named = List<Entrant> where it.size <= 2
type AdmissionStep = admit(Named) | close

test "whatever anyone tries during admission, just the near misses that a majority names get in" (
  steps: List<(Member, AdmissionStep)>,
) with settings.Given = settings.give(Rosters { organizers: :only(Set()) }) {
  var state = awaiting_admission(), latest = Map<Text, List<Int>>()
  last_steps: List<(Member, AdmissionStep)> = [
    (:jo, :admit([1])),
    (:kim, :admit([1, 2])),
    (:town, :close),
  ]
  for (member, step) in steps + last_steps {
    var after = copy state, tx = saved_state.fake_tx(member.name, closing)
    match step {
      :admit(named) => after.vote_on_admission(tx, "c", named.map(it => Code(100_000 + it)))
      :close => after.close_admission(tx, "c")
    } catch e {
      expect 400 <= e.status < 500
      continue
    }

    saved_state.run_rules(state, after, edit tx)
    expect tx.broken_rule is none
    if step is :admit(named) { latest[member.name] = named.map(it => Int(it)) }
    state = after
  }

  judged = match state.stage("c") {
    :voting(first) => first.remaining
    :signing(verdict) => verdict.ranking.map(it => it.code)
    else => panic("the last steps close the vote")
  }

  admitted = [1, 2].filter(entrant => latest.count((_, named) => named.has(entrant)) >= 2)
  expect judged == [Code(100_000)] + admitted.map(it => Code(100_000 + it))
}
