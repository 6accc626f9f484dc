// Signing the ranking.
part of state

// The signature that makes a majority reveals the names, in the same change.
pub fn State.sign(edit self, tx: Tx, id: Str) {
  // A juror can always sign a ranking, and the names don't stay hidden once a majority has.
  claim succeeds
    == ((old self).is_juror(id, tx.user_id) and (old @stages).row(id) is some(:signing(_)))
  claim if succeeds {
    @stages.row(id) is some(:signing(new) | :revealed(new)) and new.signed_by.has(tx.user_id)
  }

  claim if succeeds
      and @stages.row(id) is some(:signing(new))
      and @competitions.row(id) is some(terms) {
    terms.jurors.count(juror => new.signed_by.has(juror.id)) <= terms.jurors.size / 2
  }

  competition = @competition(id)
  if not competition.has_juror(tx.user_id) {
    fail error.forbidden("only a juror may sign", code: "not_on_jury")
  }

  var verdict = match @stage(id) {
    :signing(unsigned) => unsigned
    :revealed(_) => fail error.conflict("the names are already revealed", code: "revealed")
    :open(_) | :measuring(_) | :admission(_) | :voting(_) =>
      fail error.conflict("there's no ranking yet", code: "no_ranking")
  }

  verdict.signed_by.push_unique(tx.user_id)
  signatures = competition.jurors.count(juror => verdict.signed_by.has(juror.id))
  @stages.put(
    id,
    if competition.is_majority(signatures) { :revealed(verdict) } else { :signing(verdict) },
  )
}
