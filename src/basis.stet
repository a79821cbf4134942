// Reads back the basis of a register entry, as `wording.basis` wrote it. Entries are never changed,
// so these words have to stay readable even if that function's change.
import time { Date }
import ./schedule { Period, Rule }

// Returns the earliest day on which the entry's case can have last been closed. That is known only
// if the basis gives a period of the case's own, running from its closure or the end of that year.
pub fn earliest_closure(basis: Str, schedule: [Rule], is_case: fn(Str) -> Bool) -> Date? {
  // A rule's name may have a colon too.
  parts = basis.split_text(": ").list()
  for at in 1..parts.size {
    (start, origin) = start_in(parts[at]) else continue
    if is_borrowed(parts[..at].join(": "), schedule, is_case) { return none }
    return match origin {
      "when it was closed" | "when it was closed again" => start
      "the end of the year it was closed" => Date { year: start.year, month: 1, day: 1 }
      else => none
    }
  }

  none
}

// Reads a text such as "1 year from 2025-06-01, when it was closed; NAME-1 requires transfer".
fn start_in(text: Str) -> (Date, Str)? {
  (period, rest) = text.cut_text(" from ")
  if Period.read(period) is none { return none }
  (date, origin) = (try rest).cut_text(", ")
  (try Date.parse(date), (try origin).cut(';').0)
}

// "NAME-1 of N-201" is borrowed, but a rule may be named "Act of 1990". A name that the records
// don't explain is taken for the case's own, since that can only keep a folder.
fn is_borrowed(name: Str, schedule: [Rule], is_case: fn(Str) -> Bool) -> Bool {
  parts = name.split_text(" of ").list()
  for at in 1..parts.size {
    lent = parts[..at].join(" of ")
    if is_case(parts[at..].join(" of ")) or schedule.any(rule => rule.is_lent and rule.id == lent) {
      return not schedule.any(rule => rule.id == name)
    }
  }

  false
}
