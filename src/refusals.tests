// What each command refuses, and that a refusal leaves the files alone.
import server/scenarios { read_file, read_file_bytes, run_command, write_file }
import ./scenes { printed, refused, sam, with_book }

test "a book that isn't there can't be read" with scenarios {
  with_book(() => {
    expect run_command("nowhere days sam") == refused("\"nowhere\": no such file or folder")
  })
}

test "a file that isn't a book is neither read nor overwritten" with scenarios {
  with_book(() => {
    damaged = refused("the book is damaged, or that file isn't a book")
    expect run_command("sam.txt add sam sam.txt") == damaged
    expect run_command("sam.txt days sam") == damaged
    expect read_file("sam.txt") == sam()
  })
}

test "a bad calendar leaves the book alone, and projected days can't be added" with scenarios {
  with_book(() => {
    before = read_file_bytes("book")
    expect run_command("book add sam -", input: printed("days sam 2027-03-28 2027-03-29"))
      == refused("line 2: expected home or away for each day")
    expect read_file_bytes("book") == before
  })
}

test "a calendar with a spreadsheet's error is refused, and nothing is saved" with scenarios {
  input = "2027-01-03,home\n" + each("2027-01-04,away,#N/A,home,home\n", "#REF!,away,home\n")
  refusal = refused("line 2: a cell has a spreadsheet's error, such as #N/A or #REF!")
  with_book(() => {
    before = read_file_bytes("book")
    expect run_command("book add sam -", input: input) == refusal
    expect run_command("new add sam -", input: input) == refusal
    expect read_file_bytes("book") == before and read_file_bytes("new") is none
  })
}

test "days that can't be printed" with scenarios {
  with_book(() => {
    expect run_command("book days pat") == refused("the book has no calendar for pat")
    expect run_command("book days sam 2027-02-02 2027-02-01")
      == refused("the last date is before the first")
    expect run_command("book days sam 2027-02-30").exit_code == 2
  })
}

test "a plan that can't be made saves nothing" with scenarios {
  with_book(() => {
    before = read_file_bytes("book")
    expect run_command("book plan sam {each("14x", "14a7")} 2027-04-01")
      == refused("expected a pattern, such as 14a7h or .....HH")
    expect run_command("book plan sam 0h 2027-04-01")
      == refused("a count in a pattern has to be 1 or more")
    expect run_command("book plan sam 366ah 2027-04-01")
      == refused("a pattern has to total 1 to 366 days")
    for command in ["plan sam h", "unplan sam"] {
      expect run_command("book {command} 2027-04-02 2027-04-01")
        == refused("the last date is before the first")
      expect run_command("book {command} 2027-02-30").exit_code == 2
    }

    for command in ["plan pat h 2027-04-01", "unplan pat 2027-04-01"] {
      expect run_command("book {command}") == refused("the book has no calendar for pat")
      expect run_command("new {command}") == refused("the book has no calendar for pat")
    }

    expect read_file_bytes("book") == before and read_file_bytes("new") is none
  })
}

test "a question that can't be asked" with scenarios {
  with_book(() => {
    expect run_command(each("book nth 0", "book free --days 0")).exit_code == 2
    expect run_command("book free --who sam --who pat")
      == refused("the book has no calendar for pat")
    _ = printed("remove sam")
    expect run_command("book free") == refused("the book has no calendars")
  })
}

test "breaks that can't be listed print no lines, and the book is left alone" with scenarios {
  with_book(() => {
    before = read_file_bytes("book")
    for arguments in ["2027-02-30", "2027-03-01 --days 0", "2027-03-01 --days x", ""] {
      outcome = run_command("book breaks 2027-01-04 {arguments}")
      expect outcome.exit_code == 2 and outcome.stdout == "" and outcome.stderr != ""
    }

    expect run_command("book breaks 2027-01-19 2027-01-18")
      == refused("the last date is before the first")
    expect run_command("book breaks 2027-02-20 2027-03-12 --who sam --who bob")
      == refused("the book has no calendar for bob")
    expect printed("breaks 2027-01-18 2027-01-18") == "2027-01-18,2027-01-18,1\n"
    expect read_file_bytes("book") == before

    command = "breaks 2027-01-04 2027-03-01"
    expect run_command("new {command}") == refused("\"new\": no such file or folder")
    expect read_file_bytes("new") is none
    write_file("new", "")
    expect run_command("new {command}") == refused("the book is damaged, or that file isn't a book")
    _ = printed("remove sam")
    expect run_command("book {command}") == refused("the book has no calendars")
  })
}
