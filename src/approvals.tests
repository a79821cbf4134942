import server/scenarios { CommandResult, run_command }
import ./machine { with_example, with_machine, with_office, write_office_with_entries }
import ./samples { case_with, date, review_of, rule_of }
import ./sheets { Mistake }

const columns: Str = "case,action,keep_until,approved,approved_by\n"

test "a sheet approves nothing until it is filled in" (id: CaseId) {
  review = review_of([rule_of(:closure, "1 year")], [case_with(["closed 2015-03-04"], id)])
  sheet = blank_sheet(review, Register())
  expect parse("sheet", sheet).is_empty()

  filled = sheet.trim_end().trim_suffix(`,"",""`).trim_suffix(",,") + ",yes,Bo"
  disposal = Disposal { action: :destroy, keep_until: date("2016-03-04") }
  expect parse("sheet", filled) == [Approval { case: id, disposal, by: "Bo" }]
}

test "a name alone doesn't approve" {
  expect parse("sheet", "{columns}A,destroy,2020-12-31,{each("", " ", "no", "No")},Bo").is_empty()
}

test "an answer that isn't clear refuses the sheet" {
  expect parse("sheet", "{columns}A,destroy,2020-12-31,later,Bo") fails Mistake { line: 2, .. }
  expect parse("sheet", "{columns}A,destroy,2020-12-31,yes, ") fails Mistake { line: 2, .. }
  expect parse(
    "sheet",
    "{columns}A,destroy,2020-12-31,yes,Bo\nA,destroy,2020-12-31,no,Al",
  ) fails Mistake { line: 3, .. }
}

test "a sheet has only the short names of the actions" {
  sheet = "{columns}A,{each(Action.all).name}_with_references,2020-12-31,yes,Bo"
  expect parse("sheet", sheet) fails Mistake { line: 2, .. }
}

test "a sheet may have a row of empty cells above its header" {
  sheet = "{columns}A,destroy,2020-12-31,yes,Bo"
  expect parse("sheet", "{each(",,,,", ";;;;")}\n{sheet}") == parse("sheet", sheet)
}

test "a sheet may have blank rows below its header, but keeps the blank lines of a cell" {
  blank = each(" ", ",,", ";;;;", `"",""`)
  sheet = "{columns}{blank}\nA,destroy,2020-12-31,yes,\"Bo\n{blank}\nAl\"\n{blank}"
  expect parse("sheet", sheet).map(approval => approval.by)
    == ["Bo\n{blank.replace(`""`, `"`)}\nAl"]
}

test "a proposal lists the folders that are due" with scenarios {
  with_office(() => {
    expect run_command("propose office") == CommandResult {
      stdout: """
        \u{feff}case,title,action,keep_until,why,approved,approved_by
        "M-101","Move to Harbour Street","destroy","'2020-12-31","MOVE-1: 5 years from 2015-12-31, the end of the year it was closed","",""
        "N-201","Change of name and address","transfer","'2023-11-20","NAME-1: 10 years from 2013-11-20, when it was closed","",""
        "C-301","Correction of a birth date","destroy","'2025-10-03","CORR-2: 3 years from 2022-10-03, when appeal A-401 finished","",""

        """,
    }
  })
}

test "a proposal leaves out a folder that an open case reaches" with scenarios {
  with_example(() => {
    expect run_command("propose office").stdout.lines()[1..].map(line => line.cut(',').0)
      == [`"N-201"`, `"C-301"`]
  })
}

test "a proposal gives a borrowed period's action, date and name" with scenarios {
  with_machine(() => {
    write_office_with_entries()
    expect run_command("propose office").stdout.lines()[1..].join("\n") == """
      "M-103","About M-103","transfer","'2023-11-20","NAME-1 of N-201: 10 years from 2013-11-20, when it was closed","",""
      "M-104","About M-104","transfer","'2023-11-20","NAME-1 of N-201: 10 years from 2013-11-20, when it was closed","",""
      "M-105","About M-105","destroy","'2020-12-31","MOVE-1: 5 years from 2015-12-31, the end of the year it was closed","",""
      """
  })
}
