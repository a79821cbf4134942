// A case lends the terms of its `_with_references` rules to every case that it reaches.
//
// Thousands of terms may be lent to one folder, but only two can matter to it: the one that keeps
// it longest, and the first that requires a transfer.
import ./cases { CaseId, Cases }
import ./reach { Firsts, first_to_reach, is_chain }
import ./terms { Term }

// Terms in order of precedence, and which of them is the first to reach each case.
type Ranking { terms: List<Term>, firsts: Firsts }

fn Ranking.new(cases: Cases, take terms: List<Term>) -> Ranking {
  claim result.terms == old terms and result.covers(cases)

  firsts = first_to_reach(cases, terms.map(term => term.case))
  Ranking { terms, firsts }
}

spec fn Ranking.covers(self, cases: Cases) -> Bool {
  reach.covers(@firsts, cases, @terms.map(term => term.case))
}

fn Ranking.first_for(self, id: CaseId) -> Term? { @terms[try @firsts.get(id)] }

pub type Loans { by_length: Ranking, transfers: Ranking }
  claim every i in 0..@by_length.terms.size, j in 0..@by_length.terms.size {
    if i <= j { lasts_as_long(@by_length.terms[i], @by_length.terms[j]) }
  }

  claim every term in @transfers.terms { term.rule.action == :transfer }

// A term with no last day keeps a folder as long as any.
pub spec fn lasts_as_long(term: Term, other: Term) -> Bool {
  if term.last_day() is some(end) { other.last_day() is some(day) and day <= end }
}

pub spec fn Loans.covers(self, cases: Cases) -> Bool {
  @by_length.covers(cases) and @transfers.covers(cases)
}

pub spec fn Loans.has(self, term: Term) -> Bool {
  @by_length.terms.has(term) and if term.rule.action == :transfer { @transfers.terms.has(term) }
}

// Of two terms that tie, the one that comes first in `lent` is named.
pub fn Loans.new(cases: Cases, lent: [Term]) -> Loans {
  claim result.covers(cases)
  claim every term in lent { result.has(term) }

  Loans {
    by_length: Ranking(cases, lent.sorted_by(shortness)),
    transfers: Ranking(cases, lent.filter(term => term.rule.action == :transfer)),
  }
}

// Sorts first the terms that haven't started, then those that outlast the calendar, and then the
// rest from the latest ending.
fn shortness(term: Term) -> (Int, Int) {
  if term.start is :missing(_) { return (0, 0) }
  if term.last_day() is some(day) { (2, -day.day_number()) } else { (1, 0) }
}

pub fn Loans.first_transfer(self, id: CaseId) -> Term? { @transfers.first_for(id) }

// Returns the terms that decide as all of those that the case borrows would, the longest first. In
// a circle one may be the case's own, which changes nothing.
pub fn Loans.borrowed_by(self, id: CaseId) -> List<Term> {
  var borrowed = List<Term>()
  if @by_length.first_for(id) is some(term) { borrowed.push(term) }
  if @first_transfer(id) is some(term) { borrowed.push(term) }
  borrowed
}

// The two terms that a case is given keep it as long, and as safe, as any that is lent to it.
pub proof fn no_loan_is_lost(loans: Loans, cases: Cases, lent: Term, chain: [CaseId], id: CaseId) {
  require loans.covers(cases), loans.has(lent), is_chain(cases, chain, lent.case, id)
  claim any term in loans.borrowed_by(id) { lasts_as_long(term, lent) }
  claim if lent.rule.action == :transfer {
    any term in loans.borrowed_by(id) { term.rule.action == :transfer }
  }

  ranks_no_lower(loans.by_length, cases, lent, chain, id)
  if lent.rule.action == :transfer { ranks_no_lower(loans.transfers, cases, lent, chain, id) }
}

proof fn ranks_no_lower(ranking: Ranking, cases: Cases, lent: Term, chain: [CaseId], id: CaseId) {
  require ranking.covers(cases), ranking.terms.has(lent), is_chain(cases, chain, lent.case, id)
  claim ranking.terms.find(lent) is some(at)
    and ranking.firsts.get(id) is some(first)
    and first <= at

  if ranking.terms.find(lent) is some(at) {
    reach.covers_any_chain(
      ranking.firsts,
      cases,
      ranking.terms.map(term => term.case),
      at,
      chain,
      id,
    )
  }
}
