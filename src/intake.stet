// Turns the office's five files into an Office. Any mistake refuses them all, since a row that was
// skipped could be the hold or the reopening that keeps a folder.
import csv { Csv, Reader }
import time { Date }
import unicode
import ./cases { Case, CaseId, Cases, Event, EventKind, series_in }
import ./holds { Hold, relies_on }
import ./office { Office }
import ./register { Register }
import ./removed { add_removed, is_as_entered }
import ./schedule { Action, Period, Rule, Trigger }
import ./sheets { Mistake, Place, each_row }
import ./twins { TwinCheck }

// The text of each file.
pub data Files { schedule: Text, cases: Text, events: Text, links: Text, holds: Text }

// The mistake of a row that names a case which is in neither cases.csv nor the register.
pub data UnknownCase { id: CaseId, mistake: Mistake }

pub UnknownCase is Shown {
  fn text(self) -> Text { "{@mistake}" }
}

fn unknown_case(id: CaseId, place: Place) -> UnknownCase {
  UnknownCase { id, mistake: place.mistake("case {id} isn't in cases.csv") }
}

type Name = Text where not it.is_empty(), "can't be blank"

// A case's cell is split at each semicolon, so a rule whose series had one would apply to no case.
type OneSeries = Text where not it.is_empty() and not it.has(';'), "must name exactly one series"

// An earlier date is taken for a placeholder, such as 1900-01-01, or a slip, such as 0215-03-04.
const first_year = 1901

type LinkKind = relies_on | appealed_in

// Only the schedule has the longer names. Sheets and the register have just an Action.
table RuleAction           | action: Action | is_lent: Bool {
  destroy                  | :destroy       | false
  transfer                 | :transfer      | false
  destroy_with_references  | :destroy       | true
  transfer_with_references | :transfer      | true
}

data RuleRow is Csv {
  rule: Name,
  series: OneSeries,
  starts: Trigger,
  period: Period,
  action: RuleAction,
}

data CaseRow is Csv { case: CaseId, series: Name, title: Text }
data EventRow is Csv { case: CaseId, event: EventKind, date: Date? }
data LinkRow is Csv { case: CaseId, link: LinkKind, other: CaseId }
data HoldRow is Csv { hold: Name, case: CaseId, placed: Date, released: Date?, reason: Text }

// The claims below name each row as the CSV library decoded it. `each_row` claims that those are
// all the rows of its text.
spec fn has_every_rule(schedule: [Rule]) -> Bool {
  every Reader.decode<RuleRow>(_, _) returned row {
    any rule in schedule {
      rule.series == row.series
        and rule.trigger == row.starts
        and rule.period == row.period
        and (rule.action == :transfer) == (row.action is :transfer | :transfer_with_references)
        and rule.is_lent == (row.action is not :destroy | :transfer)
    }
  }
}

spec fn has_every_case(cases: Cases) -> Bool {
  every Reader.decode<CaseRow>(_, _) returned row {
    cases.get(row.case) is some(case)
      and case.series == series_in(row.series)
      and case.listing == :listed
  }
}

spec fn is_listed(id: CaseId) -> Bool {
  any Reader.decode<CaseRow>(_, _) returned row { row.case == id }
}

// Each event, link and hold is of one of these, so a row that names any other case is refused.
spec fn has_no_other_case(cases: Cases, entered: Register) -> Bool {
  every id, case in cases { is_listed(id) or is_as_entered(case, entered) }
}

// Whether no row that is meant for a case with no entry can go to another by a slip in capitals.
spec fn has_no_twins(cases: Cases, entered: Register) -> Bool {
  every id: CaseId, other: CaseId {
    if cases.has(id) and cases.has(other) and not entered.entries.has(id) and other != id {
      unicode.name_key(id) != unicode.name_key(other)
    }
  }
}

spec fn event_in(row: EventRow) -> Event {
  is_missing = row.date is none or (row.date is some(day) and day.year <= 1900)
  Event { kind: row.event, date: if is_missing { none } else { row.date } }
}

spec fn has_every_event(cases: Cases) -> Bool {
  every Reader.decode<EventRow>(_, _) returned row {
    cases.get(row.case) is some(case) and case.events.has(event_in(row))
  }
}

// A closure that nobody recorded would make a folder due.
spec fn has_no_other_event(cases: Cases) -> Bool {
  every id, case in cases {
    every event in case.events {
      any Reader.decode<EventRow>(_, _) returned row { row.case == id and event_in(row) == event }
    }
  }
}

// A hold follows every link, and it follows an appeal's in both directions.
spec fn has_link(cases: Cases, row: LinkRow) -> Bool {
  cases.has(row.other)
    and relies_on(cases, row.case, row.other)
    and if row.link == :appealed_in {
      relies_on(cases, row.other, row.case)
        and cases.get(row.case) is some(case)
        and case.appeals.has(row.other)
    }
}

spec fn has_every_link(cases: Cases) -> Bool {
  every Reader.decode<LinkRow>(_, _) returned row { has_link(cases, row) }
}

spec fn is_appealed_in(cases: Cases, id: CaseId, appeal: CaseId) -> Bool {
  cases.get(id) is some(case) and case.appeals.has(appeal)
}

// An appeal that nobody recorded would start a period whose trigger is missing.
spec fn has_no_other_appeal(cases: Cases) -> Bool {
  every id: CaseId, appeal: CaseId {
    if is_appealed_in(cases, id, appeal) {
      any Reader.decode<LinkRow>(_, _) returned row {
        row.case == id and row.link == :appealed_in and row.other == appeal
      }
    }
  }
}

spec fn has_every_hold(holds: [Hold]) -> Bool {
  every Reader.decode<HoldRow>(_, _) returned row {
    any hold in holds { hold.case == row.case and hold.released == row.released }
  }
}

// A placeholder that was believed would lift a hold.
spec fn has_no_early_release(holds: [Hold]) -> Bool {
  every hold in holds {
    if hold.released is some(day) { day.year > 1900 }
  }
}

pub fn parse(files: Files, entered: Register = Register()) -> Office {
  // Each file is read to its end, and no row takes several lines.
  claim if succeeds {
    each_row<RuleRow>(text: files.schedule, kind: :records) returned _
      and each_row<CaseRow>(text: files.cases, kind: :records) returned _
      and each_row<EventRow>(text: files.events, kind: :records) returned _
      and each_row<LinkRow>(text: files.links, kind: :records) returned _
      and each_row<HoldRow>(text: files.holds, kind: :records) returned _
  }

  // Every row reaches the office.
  claim if succeeds { has_every_rule(result.schedule) }
  claim if succeeds { has_every_case(result.cases) }
  claim if succeeds { has_no_other_case(result.cases, entered) }
  claim if succeeds { has_no_twins(result.cases, entered) }
  claim if succeeds { has_every_event(result.cases) }
  claim if succeeds { has_no_other_event(result.cases) }
  claim if succeeds { has_every_link(result.cases) }
  claim if succeeds { has_no_other_appeal(result.cases) }
  claim if succeeds { has_every_hold(result.holds) }
  claim if succeeds { has_no_early_release(result.holds) }
  claim if succeeds {
    every hold in result.holds { result.cases.has(hold.case) }
  }

  claim if succeeds {
    every id, _ in entered.entries { result.cases.has(id) }
  }

  schedule = parse_schedule(files.schedule)
  var cases = parse_cases(files.cases, entered)
  add_removed(edit cases, entered, schedule)
  add_events(edit cases, files.events)
  add_links(edit cases, files.links)
  holds = parse_holds(cases, files.holds)
  Office(schedule, cases, holds)
}

// Names have the same key if they differ only in capitals, in spacing or in what can't be seen.
fn spelling_key(name: Str) -> Text {
  var visible = ""
  for char in name.chars {
    if not unicode.is_default_ignorable(char) { visible.push_char(char) }
  }

  unicode.name_key(unicode.words(visible).join(" "))
}

// With two spellings, a case would be disposed of by the rules that have its own, and miss the
// rest.
fn check_spelling(edit first_rows: Map<Text, RuleRow>, row: RuleRow, place: Place) {
  first = first_rows.get_or_insert(spelling_key(row.series), row)
  if first.series != row.series {
    fail place.mistake("series: must be spelled exactly as in rule {first.rule}")
  }
}

fn parse_schedule(text: Str) -> List<Rule> {
  claim if succeeds { has_every_rule(result) }

  var rules = List<Rule>(), first_rows = Map<Text, RuleRow>()
  each_row<RuleRow>("schedule.csv", :records, text, (row, place) => {
    check_spelling(edit first_rows, row, place)
    rules.push(Rule {
      id: row.rule,
      series: row.series,
      trigger: row.starts,
      period: row.period,
      action: row.action.action,
      is_lent: row.action.is_lent,
    })
  })

  rules
}

fn parse_cases(text: Str, entered: Register) -> Cases {
  claim if succeeds { has_every_case(result) }
  claim if succeeds {
    every id, case in result {
      is_listed(id) and case.id == id and case.events.is_empty() and case.appeals.is_empty()
    }
  }

  claim if succeeds { twins.has_no_listed_twins(result) }
  claim if succeeds { twins.has_no_removed_twins(result, entered) }

  var cases = Cases(), twin_check = TwinCheck()
  each_row<CaseRow>("cases.csv", :records, text, (row, place) => {
    invariant every id, _ in cases { twin_check.has(id) }

    twin_check.add(row.case, place)
    prove not cases.has(row.case)
    cases[row.case] = Case { id: row.case, title: row.title, series: series_in(row.series) }
  })

  proof twins.rows_are_no_twins(twin_check, cases)
  twin_check.finish(cases, entered)
  cases
}

// Whether both have the same cases, filed in the same series, and have removed the same ones.
spec fn is_same_filing(was: Cases, now: Cases) -> Bool {
  every id: CaseId {
    now.get(id)?.id == was.get(id)?.id
      and now.get(id)?.series == was.get(id)?.series
      and now.get(id)?.listing == was.get(id)?.listing
  }
}

fn add_events(edit cases: Cases, text: Str) {
  proved require every _, case in cases { case.events.is_empty() }
  claim if succeeds { has_every_event(cases) }
  claim if succeeds { has_no_other_event(cases) }
  claim is_same_filing(old cases, cases)
  claim every id: CaseId { cases.get(id)?.appeals == (old cases).get(id)?.appeals }

  each_row<EventRow>("events.csv", :records, text, (row, place) => {
    edit case = cases.get(row.case) else fail unknown_case(row.case, place)
    date = if row.date is some(day) and day.year >= first_year { row.date } else { none }
    case.events.push(Event { kind: row.event, date })
  })
}

fn add_links(edit cases: Cases, text: Str) {
  proved require every _, case in cases { case.appeals.is_empty() }
  claim if succeeds { has_every_link(cases) }
  claim if succeeds { has_no_other_appeal(cases) }
  claim is_same_filing(old cases, cases)
  claim every id: CaseId { cases.get(id)?.events == (old cases).get(id)?.events }

  each_row<LinkRow>("links.csv", :records, text, (row, place) => add_link(edit cases, row, place))
}

fn add_link(edit cases: Cases, row: LinkRow, place: Place) {
  claim if succeeds { has_link(cases, row) }
  claim every other: LinkRow {
    if has_link(old cases, other) { has_link(cases, other) }
  }

  claim every id: CaseId, appeal: CaseId {
    if is_appealed_in(cases, id, appeal) {
      is_appealed_in(old cases, id, appeal)
        or (row.case == id and row.link == :appealed_in and row.other == appeal)
    }
  }

  if not cases.has(row.case) { fail unknown_case(row.case, place) }
  if not cases.has(row.other) { fail unknown_case(row.other, place) }
  if row.case == row.other { fail place.mistake("case {row.case} is linked to itself") }

  match row.link {
    :relies_on => {
      cases[row.case].references.push(row.other)
      cases[row.other].referrers.push(row.case)
    }
    :appealed_in => {
      cases[row.case].appeals.push(row.other)
      cases[row.other].contests.push(row.case)
    }
  }
}

fn parse_holds(cases: Cases, text: Str) -> List<Hold> {
  claim if succeeds { has_every_hold(result) }
  claim if succeeds { has_no_early_release(result) }
  claim if succeeds {
    every hold in result { cases.has(hold.case) }
  }

  var holds = List<Hold>()
  each_row<HoldRow>("holds.csv", :records, text, (row, place) => {
    if not cases.has(row.case) { fail unknown_case(row.case, place) }
    if row.released is some(released) and released < row.placed {
      fail place.mistake("hold {row.hold} is released before it was placed")
    }

    if row.released is some(released) and released.year < first_year {
      fail place.mistake("hold {row.hold} is released before {first_year}")
    }

    holds.push(Hold {
      id: row.hold,
      case: row.case,
      placed: row.placed,
      released: row.released,
      reason: row.reason,
    })
  })

  holds
}
