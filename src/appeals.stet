// An appeal is a case of its own. It finishes when it is closed, unless it is appealed in turn.
import graph
import time { Date }
import ./cases { Case, CaseId, Cases, linked_case }

// :unrecorded is an appeal that has been removed, and whose closure has been deleted.
pub type Outcome =
  | not_appealed
  | pending(CaseId)
  | unrecorded(CaseId)
  | finished(last: CaseId, date: Date)

// Returns the case's appeals, their appeals, and so on.
pub fn all_appeals(cases: Cases, case: Case) -> List<CaseId> {
  claim every id in case.appeals { result.has(id) }
  claim every id in result {
    if cases.get(id) is some(appeal) {
      every further in appeal.appeals { result.has(further) }
    }
  }

  graph.reachable(case.appeals, id => cases.get(id)?.appeals else []).keys()
}

// Says whether all of these appeals have finished, and which of them finished last.
pub fn outcome_of(cases: Cases, appeals: [CaseId]) -> Outcome {
  claim match result {
    :not_appealed => appeals.is_empty()
    :pending(id) | :unrecorded(id) => appeals.has(id) and closure_of(cases, id) is none
    :finished(last, end) => appeals.has(last)
      and closure_of(cases, last) == end
      and every id in appeals { closure_of(cases, id) is some(closed) and closed <= end }
  }

  var outcome = Outcome.not_appealed
  for id in appeals {
    appeal = linked_case(cases, id)
    if appeal.has_deleted_closure() { return :unrecorded(id) }
    closed = appeal.closure() else return :pending(id)
    if outcome is :finished(_, end) and end >= closed { continue }
    outcome = :finished(id, closed)
  }

  outcome
}

pub spec fn closure_of(cases: Cases, id: CaseId) -> Date? { (try cases.get(id)).closure() }
