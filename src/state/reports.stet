// Reading the reports, for the jurors and the organizer. They know entries only by their codes.
part of state

// An entry without its envelope.
pub data Exhibit { code: Code, report: Report, plan: Plan }
pub Exhibit is Json

pub fn State.exhibit(self, caller: SignedIn<Text>, id: Str, code: Code) -> Exhibit {
  claim if succeeds { @may_study(id, caller.id) }
  claim if succeeds {
    result.code == code
      and @plans.row((id, code)) == result.plan
      and @reports.row((id, code)) == result.report
  }

  @check_may_study(id, caller.id)
  report = error.found(@reports.get((id, code)))
  Exhibit { code, report, plan: @plans.get((id, code)) else panic("every report has a plan") }
}

// The reports are in the order of their codes.
pub fn State.comparison(self, caller: SignedIn<Text>, id: Str, paging: Paging) -> Comparison {
  claim if succeeds { @may_study(id, caller.id) }

  // No report from another competition is among them.
  claim if succeeds {
    every it in result.reports {
      @reports.row((id, it.code)) is some(saved) and it == Summary.of(it.code, saved)
    }
  }

  @check_may_study(id, caller.id)
  summarize(@reports, id, paging)
}

// This is given just the one table, so the proofs of secrecy needn't follow its walk.
fn summarize(
  reports: store.Table<(Text, Code), Report, store.InMemory, ReportIndexes>,
  id: Str,
  paging: Paging,
) -> Comparison {
  page = reports.all()
    .under(id)
    .page(paging.from, paging.limit, ((_, code), report) => Summary.of(code, report))
  Comparison { reports: page.items, next: page.next }
}

spec fn State.may_study(self, id: Str, member_id: Str) -> Bool {
  competition = @competitions.row(id) else return false
  stage = @stages.row(id) else return false
  is_insider =
    competition.organizer.id == member_id or competition.jurors.any(juror => juror.id == member_id)
  is_insider and stage is not :open(_) and stage is not :measuring(_)
}

fn State.check_may_study(self, id: Str, member_id: Str) {
  if not @competition(id).is_run_by(member_id) {
    fail error.forbidden("only the jurors and the organizer may see this", code: "not_on_jury")
  }

  if not @stage(id).is_measured() {
    fail error.conflict("the entries haven't been measured yet", code: "sealed")
  }
}
