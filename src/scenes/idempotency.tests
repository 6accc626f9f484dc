// Which requests heed an idempotency key. Those about accounts are in accounts.tests.
import server/scenarios { day }
import /src/main { with_server }
import /src/samples
import ./support/clients { sign_up, under_key }
import ./support/contest { Contest, announcement, closing, open_contest, waiving_contest }

with scenarios

test "an entry or a withdrawal is carried out each time, but a repeated announcement only once" {
  with_server(() => {
    contest = open_contest()
    ann = under_key(sign_up("ann"), "k")
    (first, second) = (contest.enter(ann, "A"), contest.enter(ann, "B"))
    expect second.status() == 200 and second.int_at("code") == first.int_at("code")
    expect contest.entry_of(ann).text_at("author") == "B"
    expect contest.withdraw(ann).status() == 204 and contest.withdraw(ann).status() == 404

    ids = [0, 1].map(_ => ann.post("/competitions", announcement(["jo"])).text_at("id"))
    expect ids[0] == ids[1] and ann.get("/competitions").int_at("competitions.size") == 2
    expect contest.enter(ann, "C").status() == 200
  })
}

// Each kind of write is carried out at least once, and all of a member's have the same header.
test "from entering to signing, no request heeds or keeps an idempotency key" {
  key = each("k", "", "a b,é", "k".repeat(2_000))
  with_server(() => {
    plain = waiving_contest(round_seconds: 0)
    jurors = plain.jurors.map(it => under_key(it, key))
    contest = Contest { ..plain, town: under_key(plain.town, key), jurors }
    ann = under_key(sign_up("ann"), key)
    for _ in 0..2 {
      expect contest.trial(samples.school_plan()).status() == 200
      expect contest.enter(ann, "Ann").status() == 200
      expect contest.withdraw(ann).status() == 204
    }

    jury = contest.measure("PN")
    jury.cast_admissions("- -")
    jury.cast_admissions("N N")
    expect [0, 1].map(_ => contest.close_admission(contest.town).status()) == [204, 409]
    jury.cast(1, "N N")
    jury.cast(1, "P P")
    expect [0, 1].map(_ => jury.close(1).status()) == [204, 409]
    expect [0, 1, 1].map(i => contest.sign(jurors[i]).status()) == [204, 204, 409]
    expect jury.listed("ranking", "place") == "N1 P2"

    expect scenarios.stored_rows("kit_keys_used").is_empty()
    expect under_key(plain.town, "k")
        .post("/competitions", announcement(["jo"], closing + day))
        .status()
      == 201
    expect scenarios.stored_rows("kit_keys_used").size == 1
  })
}
