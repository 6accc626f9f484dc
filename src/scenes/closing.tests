// Closing a competition, and measuring its entries.
import runtime
import tasks
import server/scenarios { becomes_true, wait }
import /src/main { with_server }
import ./support/clients { sign_up }
import ./support/contest { announcement, closing, open_contest }
import ./support/refusals { is_refusal }

with scenarios

test "whatever fails at closing, every entry is measured" {
  with_server(() => {
    contest = open_contest()
    architects = contest.enter_plans("ABCO").architects
    expect not contest.entry_of(architects[0]).contains("report")

    wait(closing - Clock.now() - 1s)
    expect contest.stage() == "open"
    simulate(() => wait(2s))
    wait(5m)
    expect contest.stage() == "voting"
    passed = architects.map(it => contest.entry_of(it).json_at("report.passed"))
    expect passed == ["true", "true", "true", "false"]
  })
}

test "an entry that's sent at the moment of closing is either refused or measured" {
  with_server(() => {
    contest = open_contest()
    architects = ["ann", "bo", "cy"].map(name => sign_up(name))
    wait(closing - Clock.now() - each(1ms, 5ms, 20ms))
    replies =
      simulate(only: [], () => tasks.map_index(3, i => contest.enter(architects[i], "Late")))
    wait(1m)
    for i, reply in replies {
      entry = contest.entry_of(architects[i])
      if reply.status() == 200 {
        expect entry.json_at("report.passed") == "true"
      } else {
        expect is_refusal(reply, 409, "closed") and entry.status() == 404
      }
    }
  })
}

test "competitions take turns at measuring, so a large one doesn't hold up a small one" {
  with_server(() => {
    (large, small) = (open_contest("large"), open_contest("small", closes_at: closing + 2s))
    _ = large.enter_plans("ABCDEFGHIJ", prefix: "large")
    _ = small.enter_plans("A", prefix: "small")
    wait(closing - Clock.now() - 1s)
    scenarios.set_disk_fault(:slow(1s))  // so that each step takes a while

    expect becomes_true(1m, () => small.stage() == "signing")
    expect large.stage() == "measuring"
    expect becomes_true(1m, () => large.stage() == "voting")
  })
}

// A scene's shortage is past the room that's kept for juries, so test/full_memory.stet tries them.
test "when memory is short, nothing is added, and measuring waits until there's room" {
  with_server(() => {
    contest = open_contest()
    (ann, bo) = (sign_up("ann"), sign_up("bo"))
    expect contest.enter(ann, "Ann").status() == 200 and contest.enter(bo, "Bo").status() == 200

    runtime.simulate_memory_shortage(true)
    expect is_refusal(contest.enter(ann, "Nan"), 507, "memory")
    expect is_refusal(contest.town.post("/competitions", announcement(["jo"])), 507, "memory")
    expect is_refusal(contest.enter(contest.town, "Town"), 403, "not_eligible")
    expect contest.withdraw(bo).status() == 204

    wait(closing - Clock.now() + 1m)
    expect not contest.entry_of(ann).contains("report")
    runtime.simulate_memory_shortage(false)
    expect becomes_true(2m, () => contest.stage() == "signing")
    entry = contest.entry_of(ann)
    expect entry.text_at("author") == "Ann" and entry.json_at("report.passed") == "true"
  })
}
