// Signing up, logging in and out, and changing a password.
import json
import tasks
import server/scenarios { Reply, TestClient, anonymous, as_user, kill, start }
import /src/main { with_server }
import ./support/clients {
  credentials, first_password, is_signed_in, join, log_in, sign_up, under_key,
}
import ./support/contest { announcement, open_contest }
import ./support/names { DrawnNames, spelled }
import ./support/refusals { is_refusal }

with scenarios

test "a member can sign up with a form too, and nobody else's password lets them in" {
  with_server(() => {
    _ = sign_up("bo")
    joined = anonymous().post("/join", "name=ann&password=ann+password", :form)
    expect is_signed_in(as_user("ann").with_login(joined))
    expect log_in("ann", "ann password").status() == 200 and log_in("ann").status() == 401
  })
}

test "an email address is refused at sign-up, since it couldn't be named to a jury" {
  with_server(() => {
    refusal = join("jo@example.com")
    expect is_refusal(refusal, 400, "bad_name")
    expect log_in("jo@example.com").status() == 401
    expect join("Jö Müller").text_at("name") == "Jö Müller"
  })
}

test "whoever can sign up can be named as a juror, and gets that seat" (drawn: DrawnNames) {
  with_server(() => {
    town = sign_up("town")
    var names: List<Text> = ["town"], jurors = List<TestClient>()
    for parts in drawn {
      name = spelled(parts)
      joined = join(name)
      if joined.status() == 200 {
        names.push(name)
        jurors.push(as_user("juror {jurors.size}").with_login(joined))
      }
    }

    announced = town.post("/competitions", announcement(names))
    expect announced.status() == 201
    path = "/competitions/{announced.text_at("id")}"
    expect town.get(path).json_at("jurors") == json.encode(names)
    for juror in jurors {
      expect is_refusal(juror.post("{path}/signatures", ""), 409, "no_ranking")
    }
  })
}

test "logging out ends just that token, even after a restart" {
  with_server(() => {
    (first, second) = (sign_up("ann"), as_user("ann").with_login(log_in("ann")))
    expect first.post("/logout", "").status() == 204
    for _ in 0..2 {
      expect not is_signed_in(first) and is_signed_in(second)
      kill()
      start([])
    }
  })
}

// ## Changing a password

fn change_password(member: TestClient, old_password: Str, new_password: Str) -> Reply {
  body = json.object().put("old_password", old_password).put("new_password", new_password)
  member.post("/password", body.finish())
}

test "a new password ends the old one and every earlier token, and the entry stays" {
  with_server(() => {
    contest = open_contest()
    first = sign_up("ann")
    second = as_user("thief").with_login(log_in("ann"))
    code = contest.enter(first, "Ann").int_at("code")

    changed = change_password(first, first_password, "a better one")
    expect changed.status() == 200 and changed.text_at("name") == "ann"
    third = as_user("ann").with_login(changed)
    for _ in 0..2 {
      expect not is_signed_in(first) and not is_signed_in(second)
      expect contest.withdraw(second).status() == 401
      expect log_in("ann").status() == 401
      expect contest.code_of(third) == code
      expect contest.code_of(as_user("ann").with_login(log_in("ann", "a better one"))) == code
      scenarios.power_loss()
      start([])
    }
  })
}

test "a new password may be the old one, and then only the tokens end" {
  with_server(() => {
    ann = sign_up("ann")
    changed = change_password(ann, first_password, first_password)
    expect changed.status() == 200
    expect not is_signed_in(ann) and is_signed_in(as_user("ann").with_login(changed))
    expect is_signed_in(as_user("ann").with_login(log_in("ann")))
  })
}

test "a juror who changes their password keeps their ballot, and can replace it" {
  with_server(() => {
    jury = open_contest().measure("ABC")
    jury.cast(1, "A")
    jo = as_user("jo")
      .with_login(change_password(jury.contest.jurors[0], first_password, "a better one"))
    path = "{jury.contest.path}/jury"
    expect jo.get(path).json_at("round.own_ballot") == json.encode(jury.codes_of("A"))
    expect jury.vote(0, 1, "C").status() == 401
    expect jury.contest.vote(jo, 1, jury.codes_of("B")).status() == 204
    expect jo.get(path).json_at("round.own_ballot") == json.encode(jury.codes_of("B"))
    expect jo.get(path).json_at("round.voted") == `["jo"]`
  })
}

test "a change of password that's refused changes nothing" {
  with_server(() => {
    ann = sign_up("ann")
    other = as_user("ann").with_login(log_in("ann"))
    expect is_refusal(change_password(ann, "a wrong guess", "a better one"), 403, "bad_password")
    expect change_password(anonymous(), first_password, "a better one").status() == 401
    expect ann.post("/password", `{"new_password":"a better one"}`).status() == 400
    for weak in ["short", "", "password", "x".repeat(4_097)] {
      expect join("bo", weak).status() == 400
      expect change_password(ann, first_password, weak).status() == 400
    }

    expect is_signed_in(ann) and is_signed_in(other)
    expect log_in("ann").status() == 200
    expect log_in("ann", "a better one").status() == 401
  })
}

test "guesses at the old password are slowed" {
  with_server(() => {
    thief = sign_up("ann")
    began = Clock.now()
    for i in 0..10 {
      expect is_refusal(change_password(thief, "guess {i}", "a better one"), 403, "bad_password")
      expect (Clock.now() - began > 1s) == (i >= 5)
    }
  })
}

test "repeating an earlier sign-up or login doesn't get past a new password" {
  with_server(() => {
    body = credentials("ann")
    (joining, logging_in) = (under_key(anonymous(), "join"), under_key(anonymous(), "login"))
    ann = under_key(as_user("ann").with_login(joining.post("/join", body)), "change")
    expect logging_in.post("/login", body).status() == 200
    expect change_password(ann, first_password, "a better one").status() == 200

    expect joining.post("/join", body).status() == 409
    expect logging_in.post("/login", body).status() == 401
    expect change_password(ann, first_password, "a better one").status() == 401
  })
}

test "a thief who logs in as the password changes is left with nothing" {
  with_server(() => {
    ann = sign_up("ann")
    (changed, stolen) = simulate(
      only: [],
      () => tasks.all(
        () => change_password(ann, first_password, "a better one"),
        () => log_in("ann"),
      ),
    )
    expect is_signed_in(as_user("ann").with_login(changed))
    expect stolen.status() == 401 or not is_signed_in(as_user("thief").with_login(stolen))
  })
}

test "of two changes of password at once, just one is made" {
  with_server(() => {
    clients = [sign_up("ann"), as_user("thief").with_login(log_in("ann"))]
    replies = simulate(only: [], () => tasks.map_index(2, i => {
      change_password(clients[i], first_password, "password number {i}")
    }))

    expect replies.count(it => it.status() == 200) == 1
    for i, reply in replies {
      expect not is_signed_in(clients[i])
      expect log_in("ann", "password number {i}").status()
        == if reply.status() == 200 { 200 } else { 401 }
    }
  })
}
