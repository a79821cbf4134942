// The sheet on which an approver accepts or declines each disposal.
import csv { Csv }
import time { Date }
import ./cases { CaseId }
import ./register { Register }
import ./review { Review }
import ./schedule { Action }
import ./sheets { each_row }
import ./terms { Disposal }
import ./wording

// An approval is for one action and one date, so it lapses if the case's records change them.
pub data Approval { case: CaseId, disposal: Disposal, by: Text }

data Row is Csv {
  case: CaseId,
  action: Action,
  keep_until: Date,
  approved: Bool?,
  approved_by: Text,
}

// Returns a row for each folder that is due, with the last two cells left for the approver.
pub fn blank_sheet(review: Review, register: Register) -> Text {
  // The formats stop a spreadsheet from rewriting an id or a date.
  var writer = csv.Writer.for_people(',', [:words, :general, :general, :codes], line_ending: :lf)
  writer.write_row(["case", "title", "action", "keep_until", "why", "approved", "approved_by"])
  for id, case in review.office.cases {
    if register.entries.has(id) { continue }
    verdict = review.verdict(case)
    :due(disposal) = verdict else continue
    why = wording.why(review, case, verdict)
    writer.write_row([id, case.title, disposal.action.name, "{disposal.keep_until}", why, "", ""])
  }

  sheets.byte_order_mark + writer.take_text()
}

spec fn approves(row: Row, approval: Approval) -> Bool {
  row.approved == true
    and row.case == approval.case
    and row.action == approval.disposal.action
    and row.keep_until == approval.disposal.keep_until
    and row.approved_by == approval.by
}

// Returns the rows that say yes.
pub fn parse(file: Str, text: Str) -> List<Approval> {
  claim if succeeds { each_row<Row>(text: text) returned _ }
  claim if succeeds {
    every approval in result {
      not approval.by.is_blank()
        and any csv.Reader.decode<Row>(_, _) returned row { approves(row, approval) }
    }
  }

  claim if succeeds {
    every csv.Reader.decode<Row>(_, _) returned row {
      if row.approved == true {
        any approval in result { approves(row, approval) }
      }
    }
  }

  var approvals = List<Approval>(), listed = Set<CaseId>()
  each_row<Row>(file, :approvals, text, (row, place) => {
    if not listed.add(row.case) { fail place.mistake("case {row.case} is listed twice") }
    if row.approved != true { return }
    if row.approved_by.is_blank() { fail place.mistake("approved_by: must name the approver") }

    disposal = Disposal { action: row.action, keep_until: row.keep_until }
    approvals.push(Approval { case: row.case, disposal, by: row.approved_by })
  })

  approvals
}
