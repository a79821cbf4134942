import ./samples { case_with, date, review_of, rule_of }
import ./sheets { Mistake }

const columns: Str = "case,action,keep_until,approved,approved_by\n"

test "a sheet approves nothing until it is filled in" (id: CaseId) {
  review = review_of([rule_of(:closure, "1 year")], [case_with(["closed 2015-03-04"], id)])
  sheet = blank_sheet(review, Register())
  expect parse("sheet", sheet).is_empty()

  filled = sheet.trim_end().trim_suffix(`,"",""`).trim_suffix(",,") + ",yes,Bo"
  disposal = Disposal { action: :destroy, keep_until: date("2016-03-04") }
  expect parse("sheet", filled) == [Approval { case: id, disposal, by: "Bo" }]
}

test "a name alone doesn't approve" {
  expect parse("sheet", "{columns}A,destroy,2020-12-31,{each("", " ", "no", "No")},Bo").is_empty()
}

test "an answer that isn't clear refuses the sheet" {
  expect parse("sheet", "{columns}A,destroy,2020-12-31,later,Bo") fails Mistake { line: 2, .. }
  expect parse("sheet", "{columns}A,destroy,2020-12-31,yes, ") fails Mistake { line: 2, .. }
  expect parse(
    "sheet",
    "{columns}A,destroy,2020-12-31,yes,Bo\nA,destroy,2020-12-31,no,Al",
  ) fails Mistake { line: 3, .. }
}

test "a sheet has only the short names of the actions" {
  sheet = "{columns}A,{each(Action.all).name}_with_references,2020-12-31,yes,Bo"
  expect parse("sheet", sheet) fails Mistake { line: 2, .. }
}

test "a sheet may have a row of empty cells above its header" {
  sheet = "{columns}A,destroy,2020-12-31,yes,Bo"
  expect parse("sheet", "{each(",,,,", ";;;;")}\n{sheet}") == parse("sheet", sheet)
}

test "a sheet may have blank rows below its header, but keeps the blank lines of a cell" {
  blank = each(" ", ",,", ";;;;", `"",""`)
  sheet = "{columns}{blank}\nA,destroy,2020-12-31,yes,\"Bo\n{blank}\nAl\"\n{blank}"
  expect parse("sheet", sheet).map(approval => approval.by)
    == ["Bo\n{blank.replace(`""`, `"`)}\nAl"]
}
