// The table of the cases that staff should chase, since they keep other folders with no date.
import unicode
import ./cases { Case, linked_case }
import ./keepers { needs_of }
import ./reach
import ./register { Register }
import ./review { Review }
import ./wording

pub fn table_of(review: Review, register: Register) -> Text {
  cases = review.office.cases
  blockers =
    cases.filter_map((id, case) => if can_block(review, case) { some(copy id) } else { none })
  blocked = reach.tally(cases, blockers, id => {
    not register.entries.has(id) and review.is_due_alone(linked_case(cases, id))
  })

  var rows: List<List<Text>> = [["Case", "Folders", "Why"]]
  for (id, count) in blocked.by_source.sorted_by(((_, count)) => -count) {
    if count == 0 { continue }
    case = linked_case(cases, id)
    rows.push([id, "{count}", wording.why(review, case, review.verdict(case))])
  }

  noun = if blocked.total == 1 { "folder" } else { "folders" }
  "{unicode.format_table(rows, [])}\nOn {review.today}: {blocked.total} {noun} blocked.\n"
}

fn can_block(review: Review, case: Case) -> Bool {
  if case.is_removed() or not case.reaches_any() { return false }
  not needs_of(review.office, case, review.today).is_empty()
    or review.office.lent_terms(case).any(term => term.start is :missing(_))
}
