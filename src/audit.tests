import file_details
import server/scenarios { CommandResult, main_host, run_command, write_file }
import ./machine { add_row, destroy_one, dispose_of, transfer_one, with_office }

test "an office passes its audit before and after a disposal" with scenarios {
  with_office(() => {
    expect run_command("audit office")
      == CommandResult { stdout: "The folders agree with the register, which has 0 entries.\n" }
    expect dispose_of("{destroy_one}\n{transfer_one}").exit_code == 0
    expect run_command("audit office")
      == CommandResult { stdout: "The folders agree with the register, which has 2 entries.\n" }
  })
}

test "an audit reports each disagreement" with scenarios {
  with_office(() => {
    expect dispose_of("{destroy_one}\n{transfer_one}").exit_code == 0
    add_row("cases.csv", "lost,moves,")
    for path in ["folders/M-101", "folders/stray", "staging/N-201", "transferred/C-301"] {
      write_file("office/{path}/file", "")
    }

    write_file("office/folders/.DS_Store", "")

    expect run_command("audit office") == CommandResult {
      exit_code: 1,
      stdout: """
        lost has neither a folder nor a register entry
        folders/M-101 exists, but entry 1 says it was destroyed
        folders/stray belongs to no case
        staging/N-201 is left from an unfinished disposal, so run dispose again
        transferred/C-301 has no entry for a transfer

        """,
    }
  })
}

test "an audit names the folders whose entries were lost" with scenarios {
  with_office(() => {
    expect dispose_of("{destroy_one}\n{transfer_one}").exit_code == 0
    write_file("office/register.csv", Register().text)
    expect run_command("audit office") == CommandResult {
      exit_code: 1,
      stdout: """
        register.csv has lost 2 entries: restore it, or remove register.count to accept that
        M-101 has neither a folder nor a register entry
        N-201 has neither a folder nor a register entry
        transferred/N-201 has no entry for a transfer

        """,
    }
  })
}

test "a damaged count isn't taken for none" with scenarios {
  with_office(() => {
    write_file("office/register.count", each("", "-1", "two"))
    expect run_command("{each("audit", "preview")} office") == CommandResult {
      exit_code: 2,
      stderr: "disposal: register.count, line 1: must be the number of register entries\n",
    }
  })
}

test "a file in place of a folder doesn't pass the audit" with scenarios {
  with_office(() => {
    add_row("cases.csv", "X,moves,")
    write_file("office/folders/X", "")
    expect run_command("audit office")
      == CommandResult { exit_code: 1, stdout: "folders/X isn't a directory\n" }
  })
}

type Occupant = directory | nothing | file | broken_link | link_to_directory

test "a case with no entry passes the audit only if it has a directory of its own" with scenarios {
  with_office(() => {
    add_row("cases.csv", "X,moves,")
    occupant = each(Occupant.all)
    match occupant {
      :directory => write_file("office/folders/X/file", "")
      :nothing => {}
      :file => write_file("office/folders/X", "")
      :broken_link =>
        main_host().run_function(() => file_details.make_symlink("nowhere", "office/folders/X"))
      :link_to_directory =>
        main_host().run_function(() => file_details.make_symlink("M-101", "office/folders/X"))
    }

    expect run_command("audit office").exit_code == if occupant == :directory { 0 } else { 1 }
  })
}

test "an audit says that a Thumbs.db in staging belongs to no case" with scenarios {
  with_office(() => {
    for path in ["Thumbs.db", ".DS_Store", "X/file"] { write_file("office/staging/{path}", "") }
    expect run_command("audit office") == CommandResult {
      exit_code: 1,
      stdout: """
        staging/Thumbs.db belongs to no case
        staging/X is left from an unfinished disposal, so run dispose again

        """,
    }
  })
}
