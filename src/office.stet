// The office's records, and what its schedule says of each case on any day.
import ./appeals { Outcome }
import ./cases { Case, Cases }
import ./holds { Hold }
import ./schedule { Rule }
import ./terms { Term, start_of }

// All that the office supplies, and the cases that it has removed.
pub type Office {
  pub readonly schedule: List<Rule>,
  pub readonly cases: Cases,
  pub readonly holds: List<Hold>,
  scheduled: Set<Text>,  // the series that have a rule
}
  // A hold reaches a case by its key, and a verdict looks for it by the case's id.
  claim every id, case in @cases { case.id == id }
  claim every rule in @schedule { @scheduled.has(rule.series) }
  claim every series in @scheduled {
    any rule in @schedule { rule.series == series }
  }

pub fn Office.new(take schedule: List<Rule>, take cases: Cases, take holds: List<Hold>) -> Office {
  proved require every id, case in cases { case.id == id }

  scheduled = Set.of(schedule.map(rule => rule.series))
  Office { schedule, cases, holds, scheduled }
}

pub spec fn Office.has_rule_for_every_series(self, case: Case) -> Bool {
  every series in case.series {
    any rule in @schedule { rule.series == series }
  }
}

// Returns the first of the case's series that has no rule.
pub fn Office.unscheduled_series(self, case: Case) -> read Text? {
  claim (result is none) == @has_rule_for_every_series(case)

  case.series.first_where(series => not @scheduled.has(series))
}

// Returns a term for each rule of each of the case's series.
pub fn Office.terms(self, case: Case) -> List<Term> {
  claim every rule in @schedule {
    if case.series.has(rule.series) {
      any term in result { term.rule == rule }
    }
  }

  claim every term in result {
    term.case == case.id
      and @schedule.has(term.rule)
      and case.series.has(term.rule.series)
      and term.start == start_of(term.rule.trigger, case, @appeal_of(case))
  }

  // Following a long chain of appeals is slow, so it is done only for a rule that waits for them.
  rules = @schedule.filter(rule => case.series.has(rule.series))
  appeal = if rules.any(rule => rule.trigger == :appeal_end) {
    @appeal_of(case)
  } else {
    Outcome.not_appealed
  }

  rules.map(rule => Term { case: case.id, rule, start: start_of(rule.trigger, case, appeal) })
}

// Returns the terms that the case lends to those that it reaches.
pub fn Office.lent_terms(self, case: Case) -> List<Term> {
  @terms(case).filter(term => term.rule.is_lent)
}

// They are in the order of cases.csv, and then of the schedule.
pub fn Office.all_lent_terms(self) -> List<Term> {
  claim every _, case in @cases {
    if case.reaches_any() {
      every term in @lent_terms(case) { result.has(term) }
    }
  }

  lending = @schedule.filter(rule => rule.is_lent)
  var lent = List<Term>()
  for _, case in @cases {
    if lending.any(rule => case.series.has(rule.series)) and case.reaches_any() {
      lent.append(@lent_terms(case))
    }
  }

  lent
}

// Returns the rules whose series no case has, in the schedule's order. A removed case counts only
// for the rules that it lends.
pub fn Office.unused_rules(self) -> List<Rule> {
  var used = Set<Text>(), lending = Set<Text>()
  for _, case in @cases {
    if not case.is_removed() {
      used.extend(case.series)
    } else if case.reaches_any() {
      lending.extend(case.series)
    }
  }

  @schedule.filter(rule => {
    not (used.has(rule.series) or (rule.is_lent and lending.has(rule.series)))
  })
}

pub fn Office.appeal_of(self, case: Case) -> Outcome {
  claim (result is :not_appealed) == case.appeals.is_empty()
  claim if result is :finished(_, end) {
    every id in appeals.all_appeals(@cases, case) {
      appeals.closure_of(@cases, id) is some(closed) and closed <= end
    }
  }

  appeals.outcome_of(@cases, appeals.all_appeals(@cases, case))
}

pub spec fn has_every_date(case: Case) -> Bool {
  every event in case.events { event.date is not none }
}

pub spec fn Office.has_appeal_period(self, case: Case) -> Bool {
  any rule in @schedule { case.series.has(rule.series) and rule.trigger == :appeal_end }
}

pub spec fn Office.has_dated_appeals(self, case: Case) -> Bool {
  every id in appeals.all_appeals(@cases, case) {
    @cases.get(id) is some(appeal) and has_every_date(appeal)
  }
}
