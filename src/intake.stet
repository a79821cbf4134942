// Turns the office's five files into an Office. Any mistake refuses them all, since a row that was
// skipped could be the hold or the reopening that keeps a folder.
import csv { Csv }
import time { Date }
import unicode
import ./cases { Case, CaseId, Cases, Event, EventKind }
import ./holds { Hold }
import ./review { Office }
import ./schedule { Action, Period, Rule, Trigger }
import ./sheets { BadRow, each_row }

// The text of each file.
pub data Files { schedule: Text, cases: Text, events: Text, links: Text, holds: Text }

type Name = Text where not it.is_empty(), "can't be blank"
type LinkKind = relies_on | appealed_in

data RuleRow is Csv { rule: Name, series: Name, starts: Trigger, period: Period, action: Action }
data CaseRow is Csv { case: CaseId, series: Name, title: Text }
data EventRow is Csv { case: CaseId, event: EventKind, date: Date }
data LinkRow is Csv { case: CaseId, link: LinkKind, other: CaseId }
data HoldRow is Csv { hold: Name, case: CaseId, placed: Date, released: Date?, reason: Text }

pub fn parse(files: Files) -> Office {
  schedule = parse_schedule(files.schedule)
  var cases = parse_cases(files.cases)
  add_events(edit cases, files.events)
  add_links(edit cases, files.links)
  holds = parse_holds(cases, files.holds)
  Office { schedule, cases, holds }
}

fn parse_schedule(text: Str) -> List<Rule> {
  var rules = List<Rule>()
  each_row<RuleRow>("schedule.csv", text, row => {
    rules.push(Rule {
      id: row.rule,
      series: row.series,
      trigger: row.starts,
      period: row.period,
      action: row.action,
    })
  })

  rules
}

fn parse_cases(text: Str) -> Cases {
  var cases = Cases(), folder_names = Set<Text>()
  each_row<CaseRow>("cases.csv", text, row => {
    // Some disks would give "a-1" and "A-1" the same folder.
    if not folder_names.add(unicode.name_key(row.case)) {
      fail BadRow { message: "case {row.case} is listed twice" }
    }

    series = row.series.split(';').map(name => copy name.trim())
    cases[row.case] = Case { id: row.case, title: row.title, series }
  })

  cases
}

fn unknown_case(id: CaseId) -> BadRow { BadRow { message: "case {id} isn't in cases.csv" } }

fn add_events(edit cases: Cases, text: Str) {
  each_row<EventRow>("events.csv", text, row => {
    edit case = cases.get(row.case) else fail unknown_case(row.case)
    case.events.push(Event { kind: row.event, date: row.date })
  })
}

fn add_links(edit cases: Cases, text: Str) {
  each_row<LinkRow>("links.csv", text, row => {
    if not cases.has(row.case) { fail unknown_case(row.case) }
    if not cases.has(row.other) { fail unknown_case(row.other) }
    if row.case == row.other {
      fail BadRow { message: "case {row.case} is linked to itself" }
    }

    match row.link {
      :relies_on => cases[row.case].references.push(row.other)
      :appealed_in => {
        cases[row.case].appeals.push(row.other)
        cases[row.other].contests.push(row.case)
      }
    }
  })
}

fn parse_holds(cases: Cases, text: Str) -> List<Hold> {
  var holds = List<Hold>()
  each_row<HoldRow>("holds.csv", text, row => {
    if not cases.has(row.case) { fail unknown_case(row.case) }
    if row.released is some(released) and released < row.placed {
      fail BadRow { message: "hold {row.hold} is released before it was placed" }
    }

    holds.push(Hold {
      id: row.hold,
      case: row.case,
      placed: row.placed,
      released: row.released,
      reason: row.reason,
    })
  })

  holds
}
