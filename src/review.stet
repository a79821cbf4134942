// Decides, for one day, which folders are kept and which are due.
part chains

import time { Date }
import ./cases { Case, CaseId }
import ./holds { Hold, Protected }
import ./keepers { Keeper, Keepers }
import ./loans { Loans }
import ./office { Office, has_every_date }
import ./reach { is_chain }
import ./schedule { Rule }
import ./terms { Disposal, Missing, Term, disposal_after }

pub type Reason =
  | removed
  | held(Hold)
  | undated
  | open
  | unscheduled(series: Text)
  | waiting(Missing)
  | waiting_for_lender(Term)
  | running(Disposal)
  | endless
  | needed(Keeper)

pub type Verdict = keep(Reason) | due(Disposal)

// A verdict in one word.
pub type Decision = destroy | transfer | keep

pub fn Verdict.decision(self) -> Decision {
  :due(disposal) = self else return :keep
  match disposal.action {
    :destroy => :destroy
    :transfer => :transfer
  }
}

pub type Review {
  pub readonly office: Office,
  pub readonly today: Date,
  pub readonly protected: Protected,
  pub readonly loans: Loans,
  keepers: Keepers,
}
  claim holds.covers_holds(@protected, @office.holds, @today)
  claim holds.covers_reliance(@protected, @office.cases)
  claim @keepers.covers(@office, @today)
  claim @loans.covers(@office.cases)
  claim every _, case in @office.cases {
    if case.reaches_any() {
      every term in @office.lent_terms(case) { @loans.has(term) }
    }
  }

pub fn Review.new(take office: Office, today: Date) -> Review {
  claim identical(result.office, old office) and result.today == today

  protected = holds.protected_cases(office.cases, office.holds, today)
  loans = Loans(office.cases, office.all_lent_terms())
  keepers = Keepers(office, today)
  Review { office, today, protected, loans, keepers }
}

// Returns the case's own terms, and then the borrowed ones that can matter.
pub fn Review.terms(self, case: Case) -> List<Term> {
  @office.terms(case) + @loans.borrowed_by(case.id)
}

// Whether nothing is left that keeps the case's folder, unless a keeper reaches it.
spec fn Review.is_free(self, case: Case, own: [Term], borrowed: [Term]) -> Bool {
  not case.is_removed()
    and not @protected.has(case.id)
    and (case.closure() is some(closed) and closed <= @today)
    and (every series in case.series {
      any term in own { term.rule.series == series }
    })
    and (every term in own + borrowed { term.last_day() is some(day) and day < @today })
}

pub fn Review.verdict(self, case: Case) -> Verdict {
  claim (result is :due(_))
    == (@is_free(case, @office.terms(case), @loans.borrowed_by(case.id))
      and not @keepers.reaches(case.id))
  claim if result is :due(disposal) { disposal_after(@terms(case)) == disposal }

  // Nothing that a folder borrows makes it due sooner than its own periods allow.
  claim if result is :due(disposal) {
    disposal.keep_until < @today and every term in @office.terms(case) {
      term.last_day() is some(day) and day <= disposal.keep_until
    }
  }

  // Nothing that the schedule marks as permanent is destroyed.
  claim if result is :due(disposal) and disposal.action == :destroy {
    every rule in @office.schedule {
      if case.series.has(rule.series) { rule.action != :transfer }
    }
  }

  // Nothing goes while a date is missing from its events, or from an appeal that it waits for.
  claim if result is :due(_) { has_every_date(case) }
  claim if result is :due(_) and @office.has_appeal_period(case) { @office.has_dated_appeals(case) }

  verdict = @verdict_by(case, @loans.borrowed_by(case.id))
  if verdict is :due(_) and @keepers.first_for(case.id) is some(keeper) {
    return :keep(:needed(keeper))
  }

  verdict
}

// Whether the case would be due if it borrowed nothing, and no other case needed it.
pub fn Review.is_due_alone(self, case: Case) -> Bool { @verdict_by(case, []) is :due(_) }

fn Review.verdict_by(self, case: Case, borrowed: [Term]) -> Verdict {
  claim (result is :due(_)) == @is_free(case, @office.terms(case), borrowed)
  claim if result is :due(disposal) { disposal_after(@office.terms(case) + borrowed) == disposal }
  claim if result is :due(_) and @office.has_appeal_period(case) { @office.has_dated_appeals(case) }

  if case.is_removed() { return :keep(:removed) }
  if @protected.get(case.id) is some(hold) { return :keep(:held(hold)) }
  if case.has_undated_event() { return :keep(:undated) }
  if case.is_open(@today) { return :keep(:open) }
  if @office.unscheduled_series(case) is some(series) { return :keep(:unscheduled(series)) }

  own = @office.terms(case)
  prove every series in case.series {
    any term in own { term.rule.series == series }
  }

  for term in own {
    if term.start is :missing(event) { return :keep(:waiting(event)) }
  }

  prove if @office.has_appeal_period(case) {
    @office.appeal_of(case) is :not_appealed | :finished(_, _)
  }

  prove if @office.has_appeal_period(case) { @office.has_dated_appeals(case) }
  for term in borrowed {
    if term.start is :missing(_) { return :keep(:waiting_for_lender(term)) }
  }

  disposal = disposal_after(own + borrowed) else return :keep(:endless)
  if disposal.keep_until < @today { :due(disposal) } else { :keep(:running(disposal)) }
}

// Whether a case is due for exactly this disposal.
pub fn Review.is_due(self, id: CaseId, disposal: Disposal) -> Bool {
  claim result == (@office.cases.get(id) is some(case) and @verdict(case) == :due(disposal))
  claim if result { not @protected.has(id) }
  claim if result { @office.cases.get(id)?.listing == :listed }

  case = @office.cases.get(id) else return false
  @verdict(case) == :due(disposal)
}
