// The full account of one case: its events, every period, and the way to any hold.
import printf
import ./appeals
import ./cases { Case, CaseId, linked_case }
import ./holds { Protection }
import ./register { Entry, Register }
import ./review { Review }
import ./terms { Term, disposal_after }
import ./wording

pub fn of_case(review: Review, register: Register, case: Case) -> Text {
  var text = line("{case.id}  {case.title}".trim_end())
  if register.entries.get(case.id) is some(entry) { return text + disposed(entry) }

  verdict = review.verdict(case)
  text += section("Decision on {review.today}", [
    "{verdict.decision().name}: {wording.why(review, case, verdict)}",
  ])
  text += section(
    "Events",
    case.events.sorted_by(event => event.date).map(event => "{event.date} {event.kind.name}"),
  )
  text += section("Appeals", appeal_lines(review, case))
  text += section("Periods", period_lines(review.office.terms(case)))
  if review.protected.get(case.id) is some(protection) {
    text += section("Hold", hold_lines(review, case.id, protection))
  }

  text
}

fn line(text: Str) -> Text { "{printf.replace_control_chars(text)}\n" }

fn section(heading: Str, items: [Text]) -> Text {
  if items.is_empty() { return "" }
  line("  {heading}") + items.map(item => line("    {item}")).join("")
}

fn disposed(entry: Entry) -> Text {
  section("Register entry {entry.number}", [
    "{entry.action.past} on {entry.disposed_on}, approved by {entry.approved_by}",
    "kept until {entry.keep_until} by {entry.basis}",
  ])
}

fn appeal_lines(review: Review, case: Case) -> List<Text> {
  appeals.all_appeals(review.office.cases, case).map(id => {
    if linked_case(review.office.cases, id).closure() is some(day) {
      "{id} finished on {day}"
    } else {
      "{id} is open"
    }
  })
}

fn period_lines(terms: [Term]) -> List<Text> {
  latest = disposal_after(terms)?.keep_until
  terms.map(term => {
    ending = if term.last_day() is some(day) {
      if terms.size > 1 and latest == day { "; ends {day}, the latest" } else { "; ends {day}" }
    } else {
      ""
    }

    "{term.rule.id} ({term.rule.action.name}): {wording.period_of(term)}{ending}"
  })
}

// Describes the hold, and then each link from the held case to this one.
fn hold_lines(review: Review, id: CaseId, protection: Protection) -> List<Text> {
  var lines = List<Text>(), current = copy id
  while review.protected[current].through is some(previous) {
    lines.push("{previous} relies on {current}")
    current = previous
  }

  hold = protection.hold
  release = if hold.released is some(day) { ", in force through {day}" } else { "" }
  lines.push("{hold.id} on {hold.case}, placed {hold.placed}{release}: {hold.reason}")
  lines.reversed()
}
