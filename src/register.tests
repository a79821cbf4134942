import ./samples { date }

fn entry_for(register: Register, case: CaseId) -> Entry {
  Entry {
    number: register.next_number(),
    case,
    title: "Berg, Ann",
    series: "s",
    action: :destroy,
    keep_until: date("2020-12-31"),
    disposed_on: date("2027-01-07"),
    approved_by: "Bo",
    basis: "R",
  }
}

fn register_of(cases: [CaseId]) -> Register {
  var register = Register()
  for case in cases { register.add(entry_for(register, case)) }
  register
}

test "an entry is one row" {
  expect register_of(["A"]).text
    == "\u{feff}{header}\n1,A,\"Berg, Ann\",s,destroy,2020-12-31,2027-01-07,Bo,R\n"
}

test "whatever is entered reads back" (entries: List<Entry>) {
  var register = Register()
  for entry in entries {
    if not register.entries.has(entry.case) {
      register.add(Entry { ..entry, number: register.next_number() })
    }
  }

  expect Register.parse(register.text) == register
}

test "a spreadsheet won't run a title as a formula" {
  var register = Register()
  register.add(Entry { ..entry_for(register, "A"), title: "=1+1" })
  expect register.text.contains(`,"'=1+1",`)
}

test "an entry starts a new line, even if an editor dropped the last line break" {
  var register = Register.parse(register_of(["A"]).text.trim_end())
  register.add(entry_for(register, "B"))
  expect register == register_of(["A", "B"])
}

test "a register that has been tampered with is refused" {
  text = register_of(["A", "B"]).text
  expect Register.parse("") fails Mistake { line: 1, .. }
  expect Register.parse(text.replace("title,series", "series,title")) fails Mistake { line: 1, .. }
  expect Register.parse(text.replace("\n2,B", "\n,,\n2,B")) fails Mistake { line: 3, .. }
  expect Register.parse(text.replace("\n2,B", "\n3,B")) fails Mistake {
    line: 3,
    message: "expected entry 2",
    ..,
  }

  expect Register.parse(text.replace("\n2,B", "\n2,A")) fails Mistake {
    line: 3,
    message: "case A is entered twice",
    ..,
  }
}
