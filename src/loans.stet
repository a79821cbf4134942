// A case lends the terms of its rules that cover references to every case that it reaches.
//
// Thousands of terms may be lent to one folder, but only two can matter to it: the one that keeps
// it longest, and the first that requires a transfer.
import ./cases { CaseId, Cases }
import ./reach { Firsts, first_to_reach }
import ./terms { Term }

// Terms in order of precedence, and which of them is the first to reach each case.
type Ranking { terms: List<Term>, firsts: Firsts }

fn Ranking.new(cases: Cases, take terms: List<Term>) -> Ranking {
  firsts = first_to_reach(cases, terms.map(term => term.case))
  Ranking { terms, firsts }
}

fn Ranking.first_for(self, id: CaseId) -> Term? { @terms[try @firsts.get(id)] }

pub type Loans { by_length: Ranking, transfers: Ranking }

// Of two terms that tie, the one that comes first in `lent` is named.
pub fn Loans.new(cases: Cases, lent: [Term]) -> Loans {
  Loans {
    by_length: Ranking(cases, lent.sorted_by(shortness)),
    transfers: Ranking(cases, lent.filter(term => term.rule.action == :transfer)),
  }
}

// Sorts first the terms that haven't started, then those that outlast the calendar, and then the
// rest from the latest ending.
fn shortness(term: Term) -> (Int, Int) {
  if term.start is :missing(_) { return (0, 0) }
  if term.last_day() is some(day) { (2, -day.day_number()) } else { (1, 0) }
}

pub fn Loans.first_transfer(self, id: CaseId) -> Term? { @transfers.first_for(id) }

// Returns the terms that decide as all of those that the case borrows would, the longest first. In
// a circle one may be the case's own, which changes nothing.
pub fn Loans.borrowed_by(self, id: CaseId) -> List<Term> {
  var borrowed = List<Term>()
  if @by_length.first_for(id) is some(term) { borrowed.push(term) }
  if @first_transfer(id) is some(term) { borrowed.push(term) }
  borrowed
}
