// Puts dates and verdicts into words.
import ./cases { Case, CaseId }
import ./keepers { Keeper }
import ./office { Office }
import ./review { Review, Verdict }
import ./terms { Disposal, Missing, Origin, Term }

const not_listed: Str = "it isn't in cases.csv"

pub fn why(review: Review, case: Case, verdict: Verdict) -> Text {
  match verdict {
    :due(disposal) => basis(review, case, disposal)
    :keep(:running(disposal)) => "{basis(review, case, disposal)}; then {disposal.action.name}"
    :keep(:removed) => not_listed
    :keep(:held(hold)) if hold.case == case.id => "hold {hold.id}"
    :keep(:held(hold)) => "hold {hold.id} on {hold.case}, which relies on it"
    :keep(:undated) => "an event's date is missing"
    :keep(:open) => "the case is open"
    :keep(:unscheduled(series)) => no_rule_for(series)
    :keep(:waiting(event)) => awaited(event)
    :keep(:waiting_for_lender(term)) => "{name_of(term, case)} hasn't started"
    :keep(:endless) => "a period ends after the year 9999"
    :keep(:needed(Keeper { case: id, need: :open })) => "open case {id} relies on it"
    :keep(:needed(Keeper { case: id, need: :unscheduled(series) })) =>
      "{no_rule_for(series)} of {id}"
  }
}

fn no_rule_for(series: Str) -> Text { "the schedule has no rule for the series \"{series}\"" }

// Says why a case isn't due for the disposal that was approved.
pub fn why_not_due(review: Review, id: CaseId) -> Text {
  case = review.office.cases.get(id) else return not_listed
  verdict = review.verdict(case)
  match verdict {
    :due(now) =>
      "the approval doesn't match its records, which say {now.action.name} after {now.keep_until}"
    :keep(:running(now)) => "it must be kept until {now.keep_until}"
    :keep(:removed) => not_listed
    :keep(_) => "it must be kept ({why(review, case, verdict)})"
  }
}

// A rule's series may be mistyped, or just unused, so this can only warn.
pub fn schedule_warnings(office: Office) -> List<Text> {
  office.unused_rules().map(rule => "rule {rule.id} applies to no case")
}

// Names the rule that sets a disposal's date, and the one that sets its action if that is another.
pub fn basis(review: Review, case: Case, disposal: Disposal) -> Text {
  terms = review.terms(case)
  latest = terms.first_where(term => term.last_day() == disposal.keep_until)
    else panic("a disposal's date is the end of a term")
  timing = "{name_of(latest, case)}: {period_of(latest)}"
  if latest.rule.action == disposal.action { return timing }

  decisive = terms.first_where(term => term.case == case.id and term.rule.action == :transfer)
    else review.loans.first_transfer(case.id)
    else panic("a disposal's action is that of a term")
  "{timing}; {name_of(decisive, case)} requires {disposal.action.name}"
}

// A term that the folder borrows is named with its case.
pub fn name_of(term: Term, folder: Case) -> Text {
  if term.case == folder.id { term.rule.id } else { "{term.rule.id} of {term.case}" }
}

pub fn period_of(term: Term) -> Text {
  match term.start {
    :known(date, origin) => "{term.rule.period} from {date}, {origin_of(origin)}"
    :missing(event) => "{term.rule.period}, not started because {awaited(event)}"
  }
}

fn origin_of(origin: Origin) -> Text {
  match origin {
    :closure => "when it was closed"
    :year_end => "the end of the year it was closed"
    :appeal(id) => "when appeal {id} finished"
    :no_appeal => "when it was found to have no appeal"
    :restart => "when it was closed again"
  }
}

fn awaited(event: Missing) -> Text {
  match event {
    :closure => "the case is open"
    :deleted_closure => "its closure is no longer recorded"
    :appeal => "neither an appeal nor no_appeal is recorded"
    :end_of_appeal(id) => "appeal {id} hasn't finished"
    :deleted_end_of_appeal(id) => "the closure of appeal {id} is no longer recorded"
  }
}
