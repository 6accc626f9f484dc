// What every member may read once the ranking is signed. Apart from `own_entry`, this is the only
// way to an author's name.
part of state

// An entry has no place if it didn't pass the check, and the jury didn't admit it.
pub data Outcome { place: Int?, code: Code, author: Text, member: Text, admitted: Bool }
pub data Results { signed_by: List<Text>, ranking: List<Outcome>, not_passed: List<Outcome> }
pub Results is Json

spec fn State.is_credited(self, id: Str, shown: Outcome) -> Bool {
  @envelopes.row((id, shown.code)) is some(envelope)
    and shown.author == envelope.author
    and shown.member == envelope.member.name
}

pub fn State.results(self, id: Str) -> Results {
  claim succeeds == (@stages.row(id) is some(:revealed(_)) and @competitions.row(id) is not none)

  // The codes and places are those that were signed, in the same order.
  claim if succeeds and @stages.row(id) is some(:revealed(signed)) {
    result.ranking.size == signed.ranking.size and every at, it in signed.ranking {
      result.ranking[at].code == it.code and result.ranking[at].place == it.place
    }
  }

  // Each other entry that was measured is listed too, with no place.
  claim if succeeds and @stages.row(id) is some(:revealed(signed)) {
    every code: Code {
      result.not_passed.any(it => it.code == code)
        == (@reports.row((id, code)) is not none and signed.ranking.all(it => it.code != code))
    }
  }

  claim if succeeds { result.not_passed.all(it => it.place is none) }

  // Each code is shown with its own author.
  claim if succeeds { result.ranking.all(it => @is_credited(id, it)) }
  claim if succeeds { result.not_passed.all(it => @is_credited(id, it)) }

  // An entry is shown as admitted just if the jury let it in.
  claim if succeeds {
    result.ranking.all(it => it.admitted == @is_admitted((id, it.code)))
  }

  claim if succeeds {
    result.not_passed.all(it => it.admitted == @is_admitted((id, it.code)))
  }

  :revealed(verdict) =
    @stage(id) else fail error.conflict("the ranking hasn't been signed", code: "sealed")
  ranked = Set.of(verdict.ranking.map(it => it.code))
  admitted = admitted_codes(@decisions(id))
  others = codes_in(@reports, id).filter(code => not ranked.has(code))
  Results {
    signed_by: @competition(id).juror_names(verdict.signed_by),
    ranking: verdict.ranking.map(it => @outcome(id, it.code, it.place, admitted)),
    not_passed: others.map(code => @outcome(id, code, none, admitted)),
  }
}

fn State.outcome(self, id: Str, code: Code, place: Int?, admitted: [Code]) -> Outcome {
  envelope = @envelopes.get((id, code)) else panic("every entry has an envelope")
  Outcome {
    place,
    code,
    author: envelope.author,
    member: envelope.member.name,
    admitted: admitted.has(code),
  }
}
