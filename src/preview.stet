// The table of what to keep, transfer or destroy. It leaves out what has been disposed of.
import unicode
import ./register { Register }
import ./review { Decision, Review, Verdict }
import ./wording

pub fn table_of(review: Review, register: Register) -> Text {
  var rows: List<List<Text>> = [["Case", "Decision", "Keep until", "Why"]]
  var totals = Map.of(Decision.all, decision => (decision, 0))
  for id, case in review.office.cases {
    if register.entries.has(id) { continue }
    verdict = review.verdict(case)
    decision = verdict.decision()
    totals.increment(decision)
    rows.push([id, decision.name, keep_until(verdict), wording.why(review, case, verdict)])
  }

  summary = totals.map((decision, count) => "{count} to {decision.name}").join(", ")
  "{unicode.format_table(rows, [])}\nOn {review.today}: {summary}.\n"
}

fn keep_until(verdict: Verdict) -> Text {
  if verdict is :due(disposal) | :keep(:running(disposal)) { "{disposal.keep_until}" } else { "-" }
}
