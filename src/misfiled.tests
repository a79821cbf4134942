// Folders that have been dragged into another case's folder.
import server/scenarios { CommandResult, read_file, run_command, write_file }
import ./main { text_of, with_machine, write_records }

fn dispose_of(rows: Str) -> CommandResult {
  write_file("sheet.csv", "case,action,keep_until,approved,approved_by\n{rows}\n")
  run_command("dispose office sheet.csv")
}

fn registered() -> List<Text> {
  (read_file("office/register.csv") else "").lines()
    .filter_map(row => row.split(',').get(1))
    .filter(id => id != "case")
    .map(id => copy id.trim_chars("\""))
}

const schedule: Str = """
  MOVE-1,moves,year_end,5 years,destroy
  NAME-1,names,closure,10 years,transfer
  """

test "a folder that contains a missing case's folder is left alone, and the others go"
    with scenarios {
  with_machine(() => {
    moves = List.filled_by(6, n => "M-{101 + n}")
    write_records(
      schedule,
      cases: moves.map(id => "{id},moves,A move\n").join("") + "N-201,names,A name",
      events: moves.map(id => "{id},closed,2015-03-04\n").join("") + "N-201,closed,2013-11-20",
      holds: "H-1,M-103,2022-11-14,,Inquiry",
    )
    kept = [
      "M-101/doc.txt", "M-101/scans/M-103/doc.txt", "M-105/doc.txt", "N-201/doc.txt",
      "N-201/M-106/doc.txt",
    ]
    gone = ["M-102/doc.txt", "M-102/M-105/copy.txt", "M-104/doc.txt", "M-104/M-103"]
    for path in kept { write_file("office/folders/{path}", "Decided.\n") }
    for path in gone { write_file("office/folders/{path}", "Decided.\n") }

    expect dispose_of("""
      M-101,destroy,2020-12-31,yes,Ann Berg
      M-102,destroy,2020-12-31,yes,Ann Berg
      M-104,destroy,2020-12-31,yes,Ann Berg
      N-201,transfer,2023-11-20,yes,Ann Berg
      """)
      == CommandResult {
        exit_code: 1,
        stdout: "M-102 destroyed, entry 1\nM-104 destroyed, entry 2\n",
        stderr: """
          disposal: M-101 was left alone: it contains the folder of M-103
          disposal: N-201 was left alone: it contains the folder of M-106

          """,
      }

    expect registered() == ["M-102", "M-104"]
    for path in kept { expect text_of("office/folders/{path}") == "Decided.\n" }
    for path in gone { expect read_file("office/folders/{path}") is none }
  })
}
