// Each test runs the server twice, in two worlds that differ only in a secret, and fails if an
// outsider gets a different reply.
import server/scenarios { TestClient, anonymous, day, wait }
import server/two_worlds
import /src/main { with_server }
import /src/samples
import ./support/clients { sign_up }
import ./support/contest { Contest, open_contest, waiving_contest }
import ./support/jury { Jury }

with scenarios

// Has a member try each write that the jury could make, and a withdrawal.
fn Contest.try_writes(self, member: TestClient, code: Int) {
  _ = @admit(member, [code])
  _ = @close_admission(member)
  _ = @vote(member, 1, [code])
  _ = @close_round(member, 1)
  _ = @withdraw(member)
  _ = @sign(member)
}

// ## Entries and their authors

test "before closing, nobody else can tell that Ann has entered" {
  set_time_limit(5m)
  two_worlds.run(with_server, worlds => {
    contest = open_contest()
    (ann, bo) = (sign_up("ann"), sign_up("bo"))
    outsiders = [contest.town, contest.jurors[0], bo, anonymous()]
    _ = worlds.secretly(owner: ann, outsiders, () => contest.enter(ann, "Ann & Co"))
    for outsider in outsiders { contest.try_writes(outsider, 100_000) }
  })
}

// The same plan is entered by Ann in one world and by Bo in the other.
test "one signature short of a majority, nobody can tell who drew a plan" {
  set_time_limit(5m)
  two_worlds.run(with_server, worlds => {
    contest = open_contest(round_seconds: 0)
    (ann, bo, cy) = (sign_up("ann"), sign_up("bo"), sign_up("cy"))
    rival = contest.enter(cy, "Studio cy").int_at("code")
    _ = worlds.secretly_either(
      owner: ann,
      outsiders: [contest.town, contest.jurors[0], cy],
      () => contest.enter(ann, "Studio ann"),
      () => contest.enter(bo, "Studio bo"),
    )

    wait(day)
    for outsider in [contest.town, contest.jurors[0], cy] {
      expect contest.withdraw(outsider).status() == 409
      contest.try_writes(outsider, rival)
    }

    expect contest.vote(contest.jurors[0], 1, [rival]).status() == 204
    expect contest.vote(contest.jurors[1], 1, [rival]).status() == 204
    expect contest.close_round(contest.town, 1).status() == 204
    expect contest.sign(contest.jurors[0]).status() == 204
  })
}

// The same near miss is entered by Ann in one world and by Bo in the other.
test "nobody can tell from its admission who drew a plan" {
  set_time_limit(5m)
  two_worlds.run(with_server, worlds => {
    contest = waiving_contest(round_seconds: 0)
    (ann, bo, cy) = (sign_up("ann"), sign_up("bo"), sign_up("cy"))
    expect contest.enter(cy, "Studio cy").status() == 200
    outsiders = [contest.town, contest.jurors[0], cy]
    _ = worlds.secretly_either(
      owner: ann,
      outsiders,
      () => contest.enter(ann, "Studio ann", samples.lettered_plan('N')),
      () => contest.enter(bo, "Studio bo", samples.lettered_plan('N')),
    )

    wait(day)
    candidate = contest.progress().int_at("admission.candidates.0")
    for outsider in outsiders { contest.try_writes(outsider, candidate) }
    expect contest.admit(contest.jurors[1], [candidate]).status() == 204
    expect contest.close_admission(contest.town).status() == 204
    expect contest.stage() == "voting"
  })
}

// ## Ballots and admissions

fn vote_in_secret(edit worlds: two_worlds.Worlds) {
  Jury { contest, architects, codes, .. } = open_contest().measure("ABCO")
  [jo, kim, _] = contest.jurors[..] else panic("there are three jurors")
  outsiders = [contest.town, kim, architects[0]]
  _ = worlds.secretly_either(
    owner: jo,
    outsiders,
    () => contest.vote(jo, 1, [codes[0]]),
    () => contest.vote(jo, 1, [codes[1], codes[2]]),
  )

  for outsider in outsiders { contest.try_writes(outsider, codes[3]) }
  expect contest.vote(kim, 1, [codes[0]]).status() == 204
}

// Once Kim has voted too, the round can be closed, which is meant to show the count.
test "while a round is open, nobody else can tell how Jo voted" {
  set_time_limit(5m)
  two_worlds.run(with_server, vote_in_secret, except: [
    "POST /competitions/:id/rounds/:round/close",
  ])
}

// Kim's ballot makes a quorum, but it's too early for a close, which is meant to show the count.
test "while admission is open, nobody else can tell what Jo admits" {
  set_time_limit(5m)
  two_worlds.run(with_server, worlds => {
    contest = waiving_contest(round_seconds: 2_592_000)
    ann = sign_up("ann")
    expect contest.enter(ann, "Studio ann", samples.lettered_plan('N')).status() == 200
    jury = contest.measure("PM")
    anns = contest.code_of(ann)
    outsiders = [contest.jurors[1], contest.town, ann]
    _ = worlds.secretly_either(
      owner: contest.jurors[0],
      outsiders,
      () => jury.admit(0, "-"),
      () => contest.admit(contest.jurors[0], [anns, jury.codes[1]]),
    )

    for outsider in outsiders { contest.try_writes(outsider, anns) }
    expect contest.progress().json_at("admission.voted") == `["jo","kim"]`
  })
}

test "until the results, an architect can't tell that her entry was admitted" {
  set_time_limit(5m)
  two_worlds.run(with_server, worlds => {
    contest = waiving_contest()
    ann = sign_up("ann")
    code = contest.enter(ann, "Studio ann", samples.lettered_plan('N')).int_at("code")
    jury = contest.measure("AB")
    expect jury.admit(0, "-").status() == 204
      and contest.admit(contest.jurors[1], [code]).status() == 204
    _ = worlds.secretly_either(
      owner: contest.jurors[2],
      outsiders: [ann],
      () => contest.admit(contest.jurors[2], [code]),
      () => jury.admit(2, "-"),
    )

    contest.try_writes(ann, code)
  })
}
