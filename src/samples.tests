// Helpers that the tests share.
import time { Date }
import ./cases { Case, CaseId, Cases, Event, EventKind }
import ./holds { Hold }
import ./office { Office }
import ./review { Review }
import ./schedule { Action, Period, Rule, Trigger }

pub fn date(text: Str) -> Date { Date.parse(text) else panic("a test's date is valid") }

pub fn period(text: Str) -> Period { Period.read(text) else panic("a test's period is valid") }

// Makes a case from events such as "closed 2020-01-31".
pub fn case_with(events: [Str], id: Str = "A", series: [Str] = ["s"]) -> Case {
  Case { id: CaseId(id), series: series.map(name => copy name), events: events.map(event) }
}

pub fn referring(id: Str, references: List<CaseId>, events: [Str] = []) -> Case {
  Case { ..case_with(events, id), references }
}

fn event(text: Str) -> Event {
  [kind, day] = text.words().list() else panic("an event is a kind and a date")
  Event { kind: EventKind.from_name(kind) else panic("a test's event is valid"), date: date(day) }
}

pub fn rule_of(
  trigger: Trigger,
  length: Str,
  action: Action = :destroy,
  series: Str = "s",
) -> Rule {
  Rule { id: "R", series, trigger, period: period(length), action }
}

pub fn lending(id: Str, trigger: Trigger, length: Str, action: Action, series: Str) -> Rule {
  Rule { ..rule_of(trigger, length, action, series), id, is_lent: true }
}

pub fn by_id(cases: [Case]) -> Cases { Map.of(cases, case => (case.id, case)) }

pub fn hold_on(id: Str, released: Date? = none) -> Hold {
  Hold { id: "H", case: CaseId(id), placed: date("2020-01-01"), released, reason: "Lawsuit" }
}

pub fn review_of(
  rules: List<Rule>,
  cases: [Case],
  holds: List<Hold> = [],
  today: Str = "2027-01-07",
) -> Review {
  Review(Office(rules, by_id(cases), holds), date(today))
}
