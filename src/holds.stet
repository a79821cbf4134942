// A hold protects its case and everything that case relies on.
import time { Date }
import ./cases { CaseId, Cases, linked_case }

pub data Hold { id: Text, case: CaseId, placed: Date, released: Date?, reason: Text }

// A hold protects as soon as it is recorded, whatever its `placed` date says, and through the day
// of its release.
pub fn Hold.is_in_force(self, today: Date) -> Bool {
  claim if not result { @released is some(day) and day < today }

  if @released is some(day) { today <= day } else { true }
}

pub type Protected = Map<CaseId, Hold>

pub spec fn relies_on(cases: Cases, from: CaseId, to: CaseId) -> Bool {
  cases.get(from) is some(case)
    and (case.references.has(to) or case.appeals.has(to) or case.contests.has(to))
}

pub spec fn covers_holds(protected: Protected, holds: [Hold], today: Date) -> Bool {
  every hold in holds {
    if hold.is_in_force(today) { protected.has(hold.case) }
  }
}

pub spec fn covers_reliance(protected: Protected, cases: Cases) -> Bool {
  every from: CaseId, to: CaseId {
    if protected.has(from) and relies_on(cases, from, to) { protected.has(to) }
  }
}

// Returns every protected case, each with its nearest hold.
pub fn protected_cases(cases: Cases, holds: [Hold], today: Date) -> Protected {
  claim covers_holds(result, holds, today)
  claim covers_reliance(result, cases)

  var protected = Protected(), unvisited = Deque<CaseId>()
  for at, hold in holds {
    invariant covers_holds(protected, holds[..at], today)

    if not hold.is_in_force(today) or protected.has(hold.case) { continue }
    protected[hold.case] = hold
    unvisited.push_back(hold.case)
  }

  while unvisited.pop_front() is some(id) {
    invariant every from: CaseId, to: CaseId {
      if protected.has(from) and relies_on(cases, from, to) {
        protected.has(to) or unvisited.has(from)
      }
    }

    hold = protected[id]
    others = linked_case(cases, id).relies_on()
    for at, other in others {
      invariant every seen in others[..at] { protected.has(seen) }
      invariant every from: CaseId, to: CaseId {
        if from != id and protected.has(from) and relies_on(cases, from, to) {
          protected.has(to) or unvisited.has(from)
        }
      }

      if protected.has(other) { continue }
      protected[other] = hold
      unvisited.push_back(other)
    }
  }

  protected
}
