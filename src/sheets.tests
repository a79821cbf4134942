import server/scenarios { CommandResult, run_command, write_file }
import ./machine { with_machine, write_records }

data Row is csv.Csv { name: Text, count: Int }

// The names in the text's rows, or the mistake that refuses it.
type Reading = names(List<Text>) | refused(Mistake)

fn reading_of(text: Str) -> Reading {
  var names = List<Text>()
  each_row<Row>("sheet", :records, text, (row, _) => names.push(row.name)) catch e {
    return :refused(e)
  }

  :names(names)
}

table BlankCell | written: Str {
  empty         | ""
  spaces        | " \t\u{a0}"
  quoted        | `""`
  quoted_space  | `" "`
}

type Few<T> = List<T> where it.size <= 4

data BlankRow { cells: Few<BlankCell>, has_semicolons: Bool, has_cr: Bool }

fn BlankRow.written(self) -> Text {
  cells = @cells.map(cell => cell.written).join(if @has_semicolons { ";" } else { "," })
  cells + if @has_cr { "\r\n" } else { "\n" }
}

test "blank rows above the header change nothing but the line numbers" (rows: Few<BlankRow>) {
  above = each("", byte_order_mark) + rows.map(row => row.written()).join("")
  separator = each(",", ";")
  for sample in [
    "name,count\na,1\n,\nb,2",
    ",name,count\n,a,1\n",
    "name,number\n",
    "name,count,count\n",
    "name,count,Count\n",
    "name,\"count\n",
    "name,count\na,1\n\nb,two\n",
    "name,count\na\n",
  ] {
    text = sample.replace(",", separator)
    expect reading_of(above + text) == match reading_of(text) {
      :names(names) => :names(names)
      :refused(mistake) => :refused(Mistake { ..mistake, line: mistake.line + rows.size })
    }
  }
}

test "a blank row below the header is the same as an empty line" (row: BlankRow) {
  separator = each(",", ";")
  for sample in [
    "name,count\n|a,1\n|b,2\n|",
    "name,count\n\"a\"\"\",1\n||b,2",
    "name,count\n|a,1\n|b,two\n",
    "name,count\n|a\n",
    "name,count\n|\"a\nb\",1\n|",
  ] {
    text = sample.replace(",", separator)
    expect reading_of(text.replace("|", row.written())) == reading_of(text.replace("|", "\n"))
  }
}

test "a later row that has anything in a cell isn't passed over" {
  row = each("a", ",,x", `",",`, `"""",`, `",`, ",\r,")
  expect reading_of("name,count\n{row}\na,1\n") is :refused(Mistake { line: 2, .. })
}

test "a first row that has anything in a cell isn't passed over" {
  row = each("a,1", ",x", `",",`, `"""",`, `",`)
  expect reading_of("{row}\nname,count\na,1\n") is :refused(Mistake { line: 1, .. })
}

test "a file of nothing but blank rows is refused" {
  expect reading_of(each("\n\n", ",,", ",,\n;;\n"))
    == :refused(Mistake { file: "sheet", line: 1, message: "there is no column named name" })
}

test "a line break is refused at the line where its row begins" {
  (sample, line) = each(
    ("name,\"count|\"\n", 1),
    ("name,count,\"a|b\"c\n", 1),
    (",\n\"|\",\nname,count\n", 2),
    ("name,count\n\"|\",\n", 2),
    (",\nname,count\na,1\n\n\"b|\",2\n", 5),
    ("name,count\na,\"|\"Berg, Ann\",2\n", 2),
    ("name,count\n\"a|b\",\"\n", 2),
  )
  expect reading_of(sample.replace("|", each("\n", "\r\n", "\r"))) is :refused(mistake)
    and mistake.line == line
}

test "two ditto marks don't swallow the hold between them" with scenarios {
  with_machine(() => {
    write_records(cases: "M-101,moves,A move\nM-102,moves,Another move", holds: """
      H-1,M-102,2019-05-02,2021-08-31,"
      H-2,M-101,2020-01-01,,Court
      H-3,M-102,2022-11-14,,"
      """)
    expect run_command("preview office --on 2027-01-07") == CommandResult {
      exit_code: 2,
      stderr: "disposal: holds.csv, line 2: a cell has a line break, perhaps from a stray quote\n",
    }
  })
}

test "two ditto marks don't give a case the next one's series" with scenarios {
  with_machine(() => {
    write_records(
      schedule: "MOVE-1,moves,year_end,5 years,destroy\nNAME-1,names,closure,10 years,transfer",
      events: "N-202,closed,2020-01-10",
    )
    write_file(
      "office/cases.csv",
      """
        case,title,series
        N-201,A name,names
        N-202,",names
        M-104,",moves

        """,
    )
    expect run_command("preview office --on 2027-01-07") == CommandResult {
      exit_code: 2,
      stderr: "disposal: cases.csv, line 3: a cell has a line break, perhaps from a stray quote\n",
    }
  })
}

test "a note in an extra column doesn't swallow a reopening" with scenarios {
  with_machine(() => {
    write_records()
    write_file(
      "office/events.csv",
      """
        case,event,date,note
        M-101,closed,2015-03-04,"see file
        M-101,reopened,2026-02-01,new facts"

        """,
    )
    expect run_command("preview office --on 2027-01-07") == CommandResult {
      exit_code: 2,
      stderr: "disposal: events.csv, line 2: a cell has a line break, perhaps from a stray quote\n",
    }
  })
}

test "a blank row of any width doesn't stop the command" with scenarios {
  with_machine(() => {
    write_records(
      schedule: "MOVE-1,moves,year_end,5 years,destroy\n ",
      cases: "M-101,moves,A move\n,,,,,\nM-102,moves,A move",
      events: "M-101,closed,2015-03-04\n,\n;;\nM-102,closed,2015-03-04",
      links: " ",
      holds: ",,\nH-1,M-102,2020-01-01,,Court",
    )
    expect run_command("preview office --on 2027-01-07") == CommandResult {
      stdout: """
        Case   Decision  Keep until  Why
        M-101  destroy   2020-12-31  MOVE-1: 5 years from 2015-12-31, the end of the year it was closed
        M-102  keep      -           hold H-1

        On 2027-01-07: 1 to destroy, 0 to transfer, 1 to keep.

        """,
    }
  })
}
