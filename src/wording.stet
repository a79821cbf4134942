// Puts dates and verdicts into words.
import ./cases { Case, CaseId }
import ./review { Office, Reason, Review, Verdict }
import ./terms { Disposal, Missing, Origin, Term }

pub fn why(review: Review, case: Case, verdict: Verdict) -> Text {
  match verdict {
    :due(disposal) => basis(review, case, disposal)
    :keep(:running(disposal)) => "{basis(review, case, disposal)}; then {disposal.action.name}"
    :keep(:held(hold)) if hold.case == case.id => "hold {hold.id}"
    :keep(:held(hold)) => "hold {hold.id} on {hold.case}, which relies on it"
    :keep(:undated) => "an event's date is missing"
    :keep(:open) => "the case is open"
    :keep(:unscheduled(series)) => "the schedule has no rule for the series \"{series}\""
    :keep(:waiting(event)) => awaited(event)
    :keep(:endless) => "a period ends after the year 9999"
    :keep(:needed(id)) => "open case {id} relies on it"
  }
}

// Says why a case isn't due for the disposal that was approved.
pub fn why_not_due(review: Review, id: CaseId) -> Text {
  case = review.office.cases.get(id) else return "it isn't in cases.csv"
  verdict = review.verdict(case)
  match verdict {
    :due(now) =>
      "the approval doesn't match its records, which say {now.action.name} after {now.keep_until}"
    :keep(:running(now)) => "it must be kept until {now.keep_until}"
    :keep(_) => "it must be kept ({why(review, case, verdict)})"
  }
}

// A rule's series may be mistyped, or just unused, so this can only warn.
pub fn schedule_warnings(office: Office) -> List<Text> {
  office.unused_rules().map(rule => "rule {rule.id} applies to no case")
}

// Names the rule that sets a disposal's date, and the one that sets its action if that is another.
pub fn basis(review: Review, case: Case, disposal: Disposal) -> Text {
  terms = review.office.terms(case)
  latest = terms.first_where(term => term.last_day() == disposal.keep_until)
    else panic("a disposal's date is the end of a term")
  timing = "{latest.rule.id}: {period_of(latest)}"
  if latest.rule.action == disposal.action { return timing }

  decisive = terms.first_where(term => term.rule.action == disposal.action)
    else panic("a disposal's action is that of a term")
  "{timing}; {decisive.rule.id} requires {disposal.action.name}"
}

pub fn period_of(term: Term) -> Text {
  match term.start {
    :known(date, origin) => "{term.rule.period} from {date}, {origin_of(origin)}"
    :missing(event) => "{term.rule.period}, not started because {awaited(event)}"
  }
}

fn origin_of(origin: Origin) -> Text {
  match origin {
    :closure => "when it was closed"
    :year_end => "the end of the year it was closed"
    :appeal(id) => "when appeal {id} finished"
    :no_appeal => "when it was found to have no appeal"
    :restart => "when it was closed again"
  }
}

fn awaited(event: Missing) -> Text {
  match event {
    :closure => "the case is open"
    :appeal => "neither an appeal nor no_appeal is recorded"
    :end_of_appeal(id) => "appeal {id} hasn't finished"
  }
}
