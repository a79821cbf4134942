import ./office { Office }
import ./review { Review }
import ./samples { date, rule_of }

fn valid() -> Files {
  Files {
    schedule: "rule,series,starts,period,action\nR,s,year_end,10 years,transfer\n",
    cases: "case,series,title\nA,s; t,\"Berg, Ann\"\nB,s,\n",
    events: "case,event,date\nA,closed,2015-03-04\n",
    links: "case,link,other\nA,appealed_in,B\nB,relies_on,A\n",
    holds: "hold,case,placed,released,reason\nH,A,2020-01-01,,Lawsuit\n",
  }
}

fn mistake_in(files: Files, entered: Register = Register()) -> Text {
  _ = parse(files, entered) catch mistake { return "{mistake}" }
  "none"
}

test "the files are read into an office" {
  office = parse(valid())
  expect office.schedule == [rule_of(:year_end, "10 years", :transfer)]
  expect office.holds == [samples.hold_on("A")]
  expect office.cases.values() == [
    Case {
      id: "A",
      title: "Berg, Ann",
      series: ["s", "t"],
      events: [Event { kind: :closed, date: date("2015-03-04") }],
      appeals: ["B"],
      referrers: ["B"],
    },
    Case { id: "B", series: ["s"], contests: ["A"], references: ["A"] },
  ]
}

test "a rule whose action ends in _with_references is lent" {
  action = each(Action.all)
  schedule = valid().schedule.replace("transfer", "{action.name}_with_references")
  expect parse(Files { ..valid(), schedule }).schedule
    == [Rule { ..rule_of(:year_end, "10 years", action), is_lent: true }]
}

test "a spreadsheet's habits are accepted" {
  holds =
    "\u{feff}Case; Hold;Placed;Released;Reason;Clerk\r\n;;;;;\r\n A ;H;2020-01-01; ;Lawsuit;Bo\r\n"
  expect parse(Files { ..valid(), holds }).holds == parse(valid()).holds
}

test "the separator is found past a blank line, or with the other one in a heading" {
  (separator, other) = each((";", ","), (",", ";"))
  rows = [
    ["hold", "case", "placed", "released", "reason", each("notes", "a{other} ".repeat(9))],
    ["H", "A", "2020-01-01", "", "Lawsuit", each("", "Berg{other} Ann")],
  ]
  quote = each("", "\"")
  lines = rows.map(cells => cells.map(cell => "{quote}{cell}{quote}").join(separator))
  holds = each("", "\n", "\u{feff}\r\n") + lines.join("\r\n")
  expect parse(Files { ..valid(), holds }).holds == parse(valid()).holds
}

test "rows of empty cells above a header are ignored" {
  cases = ";;\ncase;series;title\nA;\"s; t\";Berg, Ann\nB;s;\n"
  events = ",,\n,,\n{valid().events}"
  expect parse(Files { ..valid(), cases, events }).cases == parse(valid()).cases
}

test "a semicolon in every case's series isn't taken for the separator" {
  cases = "case,series,title\nA,s;t;u;v,\nB,s;t;u;v,\n"
    + List.filled_by(each(0..25), n => "C{n},s;t;u;v,\n").join("")
  expect parse(Files { ..valid(), cases }).cases["A"].series == ["s", "t", "u", "v"]
}

test "an empty file or a missing column is a mistake" {
  expect mistake_in(Files { ..valid(), holds: "" })
    == "holds.csv, line 1: there is no column named hold"
  expect mistake_in(Files { ..valid(), links: "case,link\n" })
    == "links.csv, line 1: there is no column named other"
}

test "a column that appears twice is a mistake, so that neither is ignored" {
  holds = "hold,case,placed,released,reason,{each("case", " Case")}\nH,A,2020-01-01,,Lawsuit,B\n"
  expect mistake_in(Files { ..valid(), holds })
    == "holds.csv, line 1: two columns have the same name"
}

fn mistake_in_added(
  schedule: Str = "",
  cases: Str = "",
  events: Str = "",
  links: Str = "",
  holds: Str = "",
) -> Text {
  var files = valid()
  files.schedule += schedule
  files.cases += cases
  files.events += events
  files.links += links
  files.holds += holds
  mistake_in(files)
}

test "a row that names an unknown case is a mistake" {
  expect mistake_in_added(events: "X,reopened,2020-01-01")
    == "events.csv, line 3: case X isn't in cases.csv"
  expect mistake_in_added(links: each("X,relies_on,A", "A,appealed_in,X"))
    == "links.csv, line 4: case X isn't in cases.csv"
  expect mistake_in_added(holds: "H,a,2020-01-01,,")
    == "holds.csv, line 3: case a isn't in cases.csv"
}

test "rows that contradict themselves or each other are mistakes" {
  expect mistake_in_added(cases: "a,s,") == "cases.csv, line 4: case a is listed twice"
  expect mistake_in_added(links: "A,appealed_in,A")
    == "links.csv, line 4: case A is linked to itself"
  expect mistake_in_added(holds: "H2,A,2020-01-02,2020-01-01,")
    == "holds.csv, line 3: hold H2 is released before it was placed"
}

test "a hold can't be released by a placeholder date" {
  expect mistake_in_added(holds: "H2,A,0215-01-01,{each("0215-03-04", "1900-12-31")},")
    == "holds.csv, line 3: hold H2 is released before 1901"
  expect mistake_in_added(holds: "H2,A,1900-01-01,{each("", "1901-01-01")},") == "none"
}

test "a rule for several series is a mistake, and isn't left to apply to none" {
  expect mistake_in_added(schedule: "R,{each("s;t", "s;", "")},closure,50 years,transfer")
    == "schedule.csv, line 3: series: must name exactly one series"
}

// Ways to type a name that a reader would take for the same name.
type Respelling = capitals | split_accents | hard_spaces | double_spaces | padded | hidden_mark

fn respelled(name: Str, how: Respelling) -> Text {
  match how {
    :capitals => unicode.upper(name)
    :split_accents => unicode.nfd(name)
    :hard_spaces => name.replace(" ", "\u{a0}")
    :double_spaces => name.replace(" ", "  ")
    :padded => "{name}\u{a0}"
    :hidden_mark => "\u{200b}{name}\u{ad}"
  }
}

type Respellings = List<Respelling> where it.size <= 4

test "however a series is typed, a rule to transfer it stops its destruction" (ways: Respellings) {
  name: Text = each("väestön muutot", "Straße 2", "moves")
  var typed = copy name
  for how in ways { typed = respelled(typed, how) }
  var rules = ["D,{name},closure,1 day,destroy\n", "T,{typed},closure,1 day,transfer\n"]
  if each(false, true) { rules.reverse() }

  var files = valid()
  files.schedule += rules.join("")
  files.cases += "C,{each(name, typed)},\n"
  files.events += "C,closed,2015-03-04\n"
  office = parse(files) catch Mistake(mistake) {
    expect typed != name and mistake.file == "schedule.csv" and mistake.line == 4
    return
  }

  expect Review(office, date("2027-01-07")).verdict(office.cases["C"]).decision() == :transfer
}

test "series that differ by an accent or a word are different series" {
  rules = ["saa", "sää", "saa 2", "saa2"].map(name => "R,{name},closure,1 day,destroy\n")
  expect mistake_in_added(schedule: rules.join("")) == "none"
}

test "a cell that doesn't fit its column is a mistake" {
  expect mistake_in_added(schedule: "R,s,closure,ten,destroy")
    == "schedule.csv, line 3: period: must be a number of years, months or days, such as 10 years"
  expect mistake_in_added(events: "A,closed,2021-02-29")
    == "events.csv, line 3: date: must be a date, such as 2026-01-02"
  expect mistake_in_added(events: "A,shut,2021-02-28")
    == "events.csv, line 3: event: must be one of the allowed values (closed, reopened, no_appeal)"
  expect mistake_in_added(cases: "../x,s,").starts_with("cases.csv, line 4: case: can't be")
  expect mistake_in_added(holds: "H2,A")
    == "holds.csv, line 3: a row has a different number of cells than the header"
}

test "a quote that is left open is a mistake, and doesn't swallow the holds after it" {
  expect mistake_in_added(holds: "H2,A,2020-01-01,,\"Audit\nH3,B,2020-01-01,,Lawsuit\n")
    == "holds.csv, line 3: a quote isn't closed"
}

type Record = schedule | cases | events | links | holds

fn Files.text_of(self, record: Record) -> edit Text {
  match record {
    :schedule => @schedule
    :cases => @cases
    :events => @events
    :links => @links
    :holds => @holds
  }
}

fn rows_in(office: Office, record: Record) -> Int {
  match record {
    :schedule => office.schedule.size
    :cases => office.cases.size
    :events => office.cases["A"].events.size
    :links => office.cases["A"].appeals.size
    :holds => office.holds.size
  }
}

test "wherever two quotes stand, each line is a row or the first quote's line is refused" {
  record = each(Record.all)
  var files = valid()
  [header, row, ..] = files.text_of(record).lines() else panic("each file has a row")
  rows = if record == :cases { ["A,s,", "B,s,", "C,s,"] } else { [row, row, row] }
  grid =
    [header, rows[0], rows[1], rows[2]].map(line => "{line},note".split(',').map(cell => copy cell))
  width = grid[0].size
  for first in 0..4 * width {
    for last in first..4 * width {
      var quoted = copy grid
      quoted[first / width][first % width].insert(0, "\"")
      quoted[last / width][last % width].add("\"")
      files.text_of(record) = quoted.map(cells => cells.join(",")).join("\n")
      if first / width == last / width {
        expect rows_in(parse(files) catch _ { continue }, record) == 3
      } else {
        expect mistake_in(files).starts_with("{record.name}.csv, line {first / width + 1}: ")
      }
    }
  }
}

test "a case's title can't have several lines" {
  cases = valid().cases + "C,s,\"Berg\nAnn\"\n"
  expect mistake_in(Files { ..valid(), cases })
    == "cases.csv, line 4: a cell has a line break, perhaps from a stray quote"
}

type Standing = nowhere | listed | removed | listed_with_entry

test "an id is refused just if it is listed twice, or has no entry and a removed twin" {
  ids = each(["ä-1", "Ä-1", "c"], ["Ab", "aB", "AB"])
  standings = ids.map(_ => each(Standing.all))
  var cases = copy valid().cases, entries = copy Register().text, expected = "none", line = 3
  var listed = Set<Text>(), first_twin: Text? = none
  for at, id in ids {
    if standings[at] is :removed | :listed_with_entry {
      entries += "{entries.count("\n")},{id},,s,destroy,2020-12-31,2024-02-01,Ann,R\n"
    }

    if standings[at] is :nowhere | :removed { continue }
    cases += "{id},s,\n"
    line += 1
    start = "cases.csv, line {line}: case {id}"
    if not listed.add(unicode.lower(id)) and expected == "none" {
      expected = "{start} is listed twice"
    }

    for other_at, other in ids {
      is_twin = standings[other_at] == :removed and unicode.lower(other) == unicode.lower(id)
      if is_twin and standings[at] == :listed and first_twin is none {
        first_twin = "{start} differs only in capitals from {other}, which has been removed"
      }
    }
  }

  if expected == "none" and first_twin is some(message) { expected = message }
  expect mistake_in(Files { ..valid(), cases }, Register.parse(entries)) == expected
}
