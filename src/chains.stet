// Proofs that holds, keepers and loans protect a folder through any number of links.
part of review

// Follow any chain of reliance from a held case, and the case at its end is kept.
pub proof fn holds_reach_any_distance(review: Review, hold: Hold, chain: [CaseId], case: Case) {
  require review.office.holds.has(hold) and hold.is_in_force(review.today)
  require chain.first() == hold.case and chain.last() == case.id
  require every i in 1..chain.size { holds.relies_on(review.office.cases, chain[i - 1], chain[i]) }
  claim if review.verdict(case) returns verdict { verdict is :keep(_) }

  // No approval can get it disposed of.
  claim every disposal: Disposal {
    if review.is_due(case.id, disposal) returns is_due { not is_due }
  }
}

// Follow any chain of reliance from an open case, and the case at its end is kept.
pub proof fn open_cases_reach_any_distance(
  review: Review,
  open: Case,
  chain: [CaseId],
  case: Case,
) {
  require review.office.cases.get(open.id) == open
  require not open.is_closed_on(review.today)
  require is_chain(review.office.cases, chain, open.id, case.id)
  claim if review.verdict(case) returns verdict { verdict is :keep(_) }

  // No approval can get it disposed of.
  claim every disposal: Disposal {
    if review.is_due(case.id, disposal) returns is_due { not is_due }
  }

  keepers.no_keeper_is_lost(review.keepers, review.office, review.today, open, chain, case.id)
}

// Follow any chain of reliance from a case, listed or removed, with a series that has no rule.
// Nobody can tell what it would lend, so no approval can get the case at the end disposed of.
pub proof fn unscheduled_cases_reach_any_distance(
  review: Review,
  source: Case,
  series: Text,
  chain: [CaseId],
  id: CaseId,
  disposal: Disposal,
) {
  require review.office.cases.get(source.id) == source and source.series.has(series)
  require every rule in review.office.schedule { rule.series != series }
  require is_chain(review.office.cases, chain, source.id, id)
  claim if review.is_due(id, disposal) returns is_due { not is_due }

  keepers.no_keeper_is_lost(review.keepers, review.office, review.today, source, chain, id)
}

// Follow any chain of reliance from a case with a rule that it lends. The case at its end
// goes only after that rule's period has ended, and isn't destroyed if the rule says to transfer.
pub proof fn loans_reach_any_distance(
  review: Review,
  lender: Case,
  lent: Term,
  chain: [CaseId],
  id: CaseId,
  disposal: Disposal,
) {
  require review.office.cases.get(lender.id) == lender
  require review.office.terms(lender).has(lent) and lent.rule.is_lent
  require is_chain(review.office.cases, chain, lender.id, id)
  claim if review.is_due(id, disposal) returns true {
    lent.last_day() is some(day)
      and day <= disposal.keep_until < review.today
      and if lent.rule.action == :transfer { disposal.action == :transfer }
  }

  prove lender.reaches_any()
  prove review.office.lent_terms(lender).has(lent)

  loans.no_loan_is_lost(review.loans, review.office.cases, lent, chain, id)
}
