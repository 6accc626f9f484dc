// What the admission vote and the rounds share: the view of how far the jury has got, and the
// refusals that both give.
part of state

pub data Progress {
  stage: Phase,
  admission: OpenAdmission? = none,
  admissions: List<Decision>? = none,
  round: OpenRound? = none,
  ranking: List<Place>? = none,
  signed_by: List<Text>? = none,
}

pub Progress is Json

// The open vote or the verdict. No other juror's ballot leaves this module.
pub fn State.progress(self, caller: SignedIn<Text>, id: Str) -> Progress {
  claim if succeeds { @may_study(id, caller.id) }

  // The ranking that a juror reads is the one that they would sign.
  claim if succeeds and @stages.row(id) is some(:signing(verdict) | :revealed(verdict)) {
    result.ranking == verdict.ranking
  }

  // The admission vote's limits are shown as they're enforced, and then its decisions as they
  // stand.
  claim if succeeds and @stages.row(id) is some(:admission(vote)) {
    result.admission is some(shown)
      and shown.candidates == vote.candidates
      and @competitions.row(id) is some(terms)
      and every now: Moment {
        has_admission_had_its_time(terms, vote, now) == (now >= shown.closable_at)
      }
  }

  claim if succeeds and @stages.row(id) is not some(:admission(_)) {
    result.admissions is some(shown) and shown == (@admissions.row(id) else [])
  }

  // A round's limits are shown as they're enforced.
  claim if succeeds and @stages.row(id) is some(:voting(voting)) {
    result.round is some(shown)
      and shown.min_against == voting.min_against()
      and @competitions.row(id) is some(terms)
      and every now: Moment {
        has_round_had_its_time(terms, voting, now) == (now >= shown.closable_at)
      }
  }

  @check_may_study(id, caller.id)
  (competition, stage) = (@competition(id), @stage(id))
  match stage {
    :open(_) | :measuring(_) => panic("there's no deliberation until the entries are measured")
    :admission(vote) => Progress {
      stage: stage.phase(),
      admission: OpenAdmission.of(vote, competition, caller.id),
    }
    :voting(voting) => Progress {
      stage: stage.phase(),
      admissions: @decisions(id),
      round: OpenRound.of(voting, competition, caller.id),
    }
    :signing(verdict) | :revealed(verdict) => Progress {
      stage: stage.phase(),
      admissions: @decisions(id),
      ranking: verdict.ranking,
      signed_by: competition.juror_names(verdict.signed_by),
    }
  }
}

fn check_may_vote(competition: Competition, member_id: Str) {
  if not competition.has_juror(member_id) {
    fail error.forbidden("only a juror may vote", code: "not_on_jury")
  }
}

fn check_closable(competition: Competition, ballot_count: Int, closable_at: Moment, now: Moment) {
  if not competition.is_majority(ballot_count) {
    fail error.conflict("more than half of the jurors have to vote first", code: "no_quorum")
  }

  if now < closable_at {
    fail error.conflict("the other jurors have until closable_at to vote", code: "too_early")
  }
}
