// What the jury sees and does. It knows entries only by their codes.
part of state

// An entry without its envelope.
pub data Exhibit { code: Code, report: Report, plan: Plan }
pub Exhibit is Json

pub fn State.exhibit(self, caller: SignedIn<Text>, id: Str, code: Code) -> Exhibit {
  claim if succeeds { @may_study(id, caller.id) }

  @check_may_study(id, caller.id)
  report = error.found(@reports.get((id, code)))
  Exhibit { code, report, plan: @plans.get((id, code)) else panic("every report has a plan") }
}

// The reports are in the order of their codes.
pub fn State.reports_for(
  self,
  caller: SignedIn<Text>,
  id: Str,
) -> store.Iter<(Text, Code), Report, store.InMemory> {
  claim if succeeds { @may_study(id, caller.id) }

  @check_may_study(id, caller.id)
  @reports.all().under(id)
}

spec fn State.may_study(self, id: Str, member_id: Str) -> Bool {
  competition = @competitions.row(id) else return false
  stage = @stages.row(id) else return false
  is_insider =
    competition.organizer.id == member_id or competition.jurors.any(juror => juror.id == member_id)
  is_insider and stage is not :open(_) and stage is not :measuring(_)
}

fn State.check_may_study(self, id: Str, member_id: Str) {
  if not @competition(id).is_run_by(member_id) {
    fail error.forbidden("only the jurors and the organizer may see this", code: "not_on_jury")
  }

  if not @stage(id).is_measured() {
    fail error.conflict("the entries haven't been measured yet", code: "sealed")
  }
}
