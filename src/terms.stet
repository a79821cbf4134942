// A term is one rule's period, as it runs for one case.
import time { Date }
import ./appeals { Outcome }
import ./cases { Case, CaseId }
import ./schedule { Action, Rule, Trigger, end_of_year }

// Where a term's first date came from. :restart is a closure after a reopening or another closure.
pub type Origin = closure | year_end | appeal(CaseId) | no_appeal | restart

// The event that a term is waiting for.
pub type Missing =
  | closure
  | deleted_closure
  | appeal
  | end_of_appeal(CaseId)
  | deleted_end_of_appeal(CaseId)

pub type Start = known(date: Date, origin: Origin) | missing(Missing)

pub data Term { case: CaseId, rule: Rule, start: Start }

// What happens to a folder, and the last day on which it has to be kept.
pub data Disposal { action: Action, keep_until: Date }

// Whether every appeal has finished, or the office has found that there was none.
spec fn are_appeals_over(case: Case, appeal: Outcome) -> Bool {
  match appeal {
    :pending(_) | :unrecorded(_) => false
    :finished(_, _) => true
    :not_appealed => any event in case.events { case.is_standing_no_appeal(event) }
  }
}

// Whether an appeal's period has to wait for `day`. It starts on the last such day.
spec fn waits_for(case: Case, appeal: Outcome, day: Date) -> Bool {
  (appeal is :finished(_, end) and end == day)
    or (any event in case.events { case.is_standing_no_appeal(event) and event.date == day })
    or case.is_closed_since(day)
}

pub fn start_of(trigger: Trigger, case: Case, appeal: Outcome) -> Start {
  claim if case.closure() is some(closed) {
    match trigger {
      :closure => result is :known(date, _) and date == closed
      :year_end => result is :known(date, _)
        and date.year == closed.year
        and date.month == 12
        and date.day == 31
      :appeal_end => (result is :known(_, _)) == are_appeals_over(case, appeal)
    }
  } else {
    result is :missing(_)
  }

  claim if trigger == :appeal_end and result is :known(date, _) {
    waits_for(case, appeal, date) and every day: Date {
      if waits_for(case, appeal, day) { day <= date }
    }
  }

  // A period starts no sooner than any closure of its case, and later than any reopening.
  claim if result is :known(date, _) {
    every event in case.events {
      event.date is some(day)
        and (if event.kind == :closed { day <= date })
        and (if event.kind == :reopened { day < date })
    }
  }

  if case.has_deleted_closure() { return :missing(:deleted_closure) }
  closed = case.closure() else return :missing(:closure)
  match trigger {
    :closure => :known(closed, :closure)
    :year_end => :known(end_of_year(closed), :year_end)
    :appeal_end => {
      start = end_of_appeals(case, appeal)
      if start is :known(date, _) and date < closed {
        is_restarted = case.latest(:reopened) is not none or case.was_closed_before(closed)
        :known(closed, if is_restarted { :restart } else { :closure })
      } else {
        start
      }
    }
  }
}

fn end_of_appeals(case: Case, appeal: Outcome) -> Start {
  match appeal {
    :pending(id) => :missing(:end_of_appeal(id))
    :unrecorded(id) => :missing(:deleted_end_of_appeal(id))
    :finished(id, end) => if case.found_unappealed() is some(day) and day > end {
      :known(day, :no_appeal)
    } else {
      :known(end, :appeal(id))
    }
    :not_appealed => if case.found_unappealed() is some(day) {
      :known(day, :no_appeal)
    } else {
      :missing(:appeal)
    }
  }
}

// Returns none if the term hasn't started, or outlasts the calendar.
pub fn Term.last_day(self) -> Date? {
  claim if @start is :known(date, _) {
    result == @rule.period.last_day(date)
  } else {
    result is none
  }

  match @start {
    :known(date, _) => @rule.period.last_day(date)
    :missing(_) => none
  }
}

// Combines all of a case's terms. Returns none unless there are some, and each has a last day.
pub fn disposal_after(terms: [Term]) -> Disposal? {
  claim (result is none) == (terms.is_empty() or any term in terms { term.last_day() is none })

  // The latest ending wins.
  claim if result is some(disposal) {
    (any term in terms { term.last_day() == disposal.keep_until })
      and (every term in terms { term.last_day() is some(day) and day <= disposal.keep_until })
  }

  claim if result is some(disposal) {
    (disposal.action == :destroy) == (every term in terms { term.rule.action == :destroy })
  }

  var keep_until = try (try terms.first()).last_day()
  for term in terms {
    day = try term.last_day()
    if day > keep_until { keep_until = day }
  }

  is_permanent = terms.any(term => term.rule.action == :transfer)
  Disposal { action: if is_permanent { :transfer } else { :destroy }, keep_until }
}
