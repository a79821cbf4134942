// The full account of one case: its events, every period, and the way to whatever keeps it.
import printf
import time { Date }
import ./appeals
import ./cases { Case, CaseId, Cases, linked_case, position_of }
import ./holds { Hold }
import ./keepers { Need, needs_of }
import ./office { Office }
import ./register { Entry, Register }
import ./review { Review }
import ./storage { Area }
import ./terms { Term, disposal_after }
import ./wording

pub fn of_case(review: Review, register: Register, staged: Set<CaseId>, case: Case) -> Text {
  var text = line("{case.id}  {case.title}".trim_end())
  if register.entries.get(case.id) is some(entry) {
    text += entry_section(entry, staged.has(case.id))
    if case.is_removed() or not staged.has(case.id) { return text }
  }

  verdict = review.verdict(case)
  text += section("Decision on {review.today}", [
    "{verdict.decision().name}: {wording.why(review, case, verdict)}",
  ])
  text += section("Events", event_lines(case))
  text += section("Appeals", appeal_lines(review, case))

  cases = review.office.cases
  ways = ways_to(cases, case.id)
  reaching = ways.keys()[1..].sorted_by(id => position_of(cases, id))
  text += period_sections(review.office, case, reaching, ways)
  for id in reaching {
    for need in needs_of(review.office, linked_case(cases, id), review.today) {
      text += section(need_heading(id, need), link_lines(id, ways))
    }
  }

  if not review.protected.has(case.id) { return text }
  for hold in review.office.holds {
    if hold.is_in_force(review.today) and ways.has(hold.case) {
      text += section("Hold", hold_lines(hold, ways))
    }
  }

  text
}

fn line(text: Str) -> Text { "{printf.replace_control_chars(text)}\n" }

fn section(heading: Str, items: [Text]) -> Text {
  if items.is_empty() { return "" }
  line("  {heading}") + items.map(item => line("    {item}")).join("")
}

fn need_heading(keeper: CaseId, need: Need) -> Text {
  match need {
    :open => "Needed by open case {keeper}"
    :unscheduled(series) => "Needed by {keeper}, whose series \"{series}\" has no rule"
  }
}

fn entry_section(entry: Entry, is_staged: Bool) -> Text {
  deed = if is_staged { "to be {entry.action.past}, entered" } else { "{entry.action.past}" }
  var lines: List<Text> = [
    "{deed} on {entry.disposed_on}, approved by {entry.approved_by}",
    "kept until {entry.keep_until} by {entry.basis}",
  ]
  if is_staged {
    lines.push("unfinished: the folder is still in {Area.staging.path(entry.case)}")
  }

  section("Register entry {entry.number}", lines)
}

// The events that have no date come first, and then the others in order.
fn event_lines(case: Case) -> List<Text> {
  undated = case.events.filter(event => event.date is none)
  dated = case.events.filter_map(event => event.date.map(day => (day, event.kind)))
  undated.map(event => "{event.kind.name}: the date is missing")
    + dated.sorted_by(((day, _)) => day).map(((day, kind)) => "{day} {kind.name}")
}

fn appeal_lines(review: Review, case: Case) -> List<Text> {
  appeals.all_appeals(review.office.cases, case).map(id => {
    appeal = linked_case(review.office.cases, id)
    if appeal.closure() is some(day) {
      "{id} finished on {day}"
    } else if appeal.has_deleted_closure() {
      "{id} has been removed, and its closure is no longer recorded"
    } else {
      "{id} is open"
    }
  })
}

// The folder's own periods, and then those of each case that lends it any.
fn period_sections(office: Office, folder: Case, reaching: [CaseId], ways: Ways) -> Text {
  own = office.terms(folder)
  borrowed = reaching.flat_map(id => office.lent_terms(linked_case(office.cases, id)))
  latest = if own.size + borrowed.size > 1 {
    disposal_after(own + borrowed)?.keep_until
  } else {
    none
  }

  var text = section("Periods", period_lines(own, folder, latest))
  for terms in borrowed.chunks_by(term => term.case) {
    lender = terms[0].case
    text += section(
      "Borrowed from {lender}",
      period_lines(terms, folder, latest) + link_lines(lender, ways),
    )
  }

  text
}

fn period_lines(terms: [Term], folder: Case, latest: Date?) -> List<Text> {
  terms.map(term => {
    ending = if term.last_day() is some(day) {
      if latest == day { "; ends {day}, the latest" } else { "; ends {day}" }
    } else {
      ""
    }

    name = wording.name_of(term, folder)
    "{name} ({term.rule.action.name}): {wording.period_of(term)}{ending}"
  })
}

// For each case from which reliance leads to a target, the next case on the shortest way there. The
// target itself comes first, and has none.
type Ways = Map<CaseId, CaseId?>

fn ways_to(cases: Cases, target: CaseId) -> Ways {
  var ways = Ways(), unvisited = Deque<CaseId>()
  ways[target] = none
  unvisited.push_back(target)
  while unvisited.pop_front() is some(id) {
    for other in linked_case(cases, id).relied_on_by() {
      if ways.has(other) { continue }
      ways[other] = id
      unvisited.push_back(other)
    }
  }

  ways
}

// Describes the hold, and then each link from the held case to the target.
fn hold_lines(hold: Hold, ways: Ways) -> List<Text> {
  release = if hold.released is some(day) { ", in force through {day}" } else { "" }
  heading: List<Text> = ["{hold.id} on {hold.case}, placed {hold.placed}{release}: {hold.reason}"]
  heading + link_lines(hold.case, ways)
}

fn link_lines(from: CaseId, ways: Ways) -> List<Text> {
  var lines = List<Text>(), current = copy from
  while ways[current] is some(next) {
    lines.push("{current} relies on {next}")
    current = next
  }

  lines
}
