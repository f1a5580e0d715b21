// These tests run the real main on a simulated machine.
import codec
import server/scenarios {
  CommandResult, check_all_or_nothing, check_concurrent, read_file, read_file_bytes, run_command,
  write_file,
}
import ./samples { flipped, mine, shifts, with_leave, worked, written }

// Sam's calendar ends on 2027-03-28, and Jo's on 2027-03-21.
fn sam() -> Text { written(flipped(mine.repeat(4), [26]), "2027-01-04") }
fn jo() -> Text { written(shifts.repeat(10), "2027-01-01") }

// Runs a test's commands on a machine that has both calendars, and a book with Sam's in it.
fn with_book(scene: fn()) {
  scenarios.run(main, autostart: false, files: [("sam.txt", sam()), ("jo.txt", jo())], () => {
    expect printed("add sam sam.txt")
      == "sam: 84 days from 2027-01-04 to 2027-03-28, in 1 piece with 1 exception\n"
    scene()
  })
}

// Returns the output of a command on the book, which has to succeed.
fn printed(command: Str, input: Str = "") -> Text {
  outcome = run_command("book {command}", input: input)
  expect outcome.exit_code == 0 and outcome.stderr == ""
  outcome.stdout
}

fn refused(message: Str, exit_code: u8 = 2) -> CommandResult {
  CommandResult { exit_code, stderr: "roster: {message}\n" }
}

test "every day reads back as it was entered" with scenarios {
  with_book(() => {
    _ = printed("add jo -", input: jo())
    expect printed("days sam") == sam() and printed("days jo") == jo()
    expect printed("days sam 2027-01-30") == "2027-01-30 home\n"
  })
}

test "days past either end are marked" with scenarios {
  with_book(() => {
    expect printed("days sam 2027-01-03 2027-01-04")
      == "2027-01-03 (projected) home\n2027-01-04 away\n"
    expect printed("days sam 2027-03-28 2027-03-29")
      == "2027-03-28 home\n2027-03-29 (projected) away\n"
  })
}

test "a change overrides the cycle, outlives a new calendar and can be undone" with scenarios {
  with_book(() => {
    expect printed("change sam home 2027-01-05 2027-01-06") == ""
    _ = printed("add sam sam.txt")
    expect printed("days sam 2027-01-06 2027-01-07")
      == "2027-01-06 home (changed, was away)\n2027-01-07 away\n"
    expect printed("undo sam 2027-01-01 2027-12-31") == ""
    expect printed("days sam") == sam()
  })
}

test "the cycles are listed, with their exceptions and changes" with scenarios {
  with_book(() => {
    _ = printed("change sam home 2027-03-29")
    expect printed(each("cycles", "cycles sam")) == """
      sam: 84 days from 2027-01-04 to 2027-03-28, in 1 piece with 1 exception
        earlier days (projected): 21-day cycle
          ..............HHHHHHH
        2027-01-04 to 2027-03-28: 21-day cycle, 29 at home so far
          ..............HHHHHHH
          except 2027-01-30 home
        later days (projected): 21-day cycle
          ..............HHHHHHH
        2027-03-29 (projected) home (changed, was away)

      """
  })
}

test "changing or removing one person leaves the others alone" with scenarios {
  with_book(() => {
    _ = printed("add jo jo.txt")
    _ = printed("change jo home 2027-01-01 2027-12-31")
    expect printed("remove jo") == ""
    expect printed("days sam") == sam()
    expect run_command("book {each("remove jo", "cycles jo", "undo jo 2027-01-01")}")
      == refused("the book has no calendar for jo")
  })
}

test "the family's questions" with scenarios {
  with_book(() => {
    _ = printed("add jo jo.txt")

    // They share January 21 to 24 and 30, February 8, 9 and 14, March 2 to 5, and March 26 to 28.
    expect printed("count 2027-01-04 2027-03-21")
      == "12 days together from 2027-01-04 to 2027-03-21\n"
    expect printed("count 2027-03-01 2027-03-28")
      == "7 days together from 2027-03-01 to 2027-03-28 (projected): 4 recorded, 3 projected\n"
    expect printed("nth 10 --from 2027-01-04") == "2027-03-03\n"
    expect printed("nth 13 --from 2027-01-04") == "2027-03-26 (projected)\n"
    expect printed("free --from 2027-01-22 --days 4") == "2027-03-02 to 2027-03-05\n"
    expect printed("free --from 2027-03-02 --who sam") == "2027-03-22 to 2027-03-28\n"
    expect run_command("book free --from 2027-01-04")
      == refused("there's none from 2027-01-04 to 9999-12-31 (projected)", exit_code: 1)

    _ = printed("change jo home 2027-02-10 2027-02-13")
    expect printed("free --from 2027-01-04") == "2027-02-08 to 2027-02-14\n"
  })
}

// Adds a calendar that starts on 2026-01-05, and returns what's printed.
fn added(name: Str, picture: Str) -> Text {
  printed("add {name} -", input: written(picture, "2026-01-05"))
}

fn year_at_the_mine() -> Text { with_leave(worked(mine, 364), [(84, 14), (273, 14)]) }

test "leave doesn't shift the days after a calendar" with scenarios {
  scenarios.run(main, autostart: false, () => {
    expect added("mine", year_at_the_mine())
      == "mine: 364 days from 2026-01-05 to 2027-01-03, in 1 piece with 0 exceptions\n"
    expect printed("free --from 2027-01-04") == "2027-01-11 (projected) to 2027-01-17 (projected)\n"
  })
}

test "leave doesn't shift the days before a calendar" with scenarios {
  with_book(() => {
    expect added("half", with_leave(worked(mine, 182), [(84, 14)]))
      == "half: 182 days from 2026-01-05 to 2026-07-05, in 1 piece with 0 exceptions\n"
    expect printed("days half 2025-12-28 2025-12-29")
      == "2025-12-28 (projected) away\n2025-12-29 (projected) home\n"
  })
}

test "leave and swapped days don't come round again" with scenarios {
  picture = with_leave(flipped(worked(shifts, 364), [33, 37, 354, 358]), [(208, 12), (304, 12)])
  with_book(() => {
    expect added("shifts", picture)
      == "shifts: 364 days from 2026-01-05 to 2027-01-03, in 2 pieces with 4 exceptions\n"
    expect printed("count 2027-01-04 2027-12-31 --who shifts")
      == "182 days together from 2027-01-04 (projected) to 2027-12-31 (projected): "
        + "0 recorded, 182 projected\n"
  })
}

test "a long break that's part of the cycle does come round again" with scenarios {
  with_book(() => {
    expect added("long", (shifts.repeat(10) + "H".repeat(16)).repeat(5))
      == "long: 480 days from 2026-01-05 to 2027-04-29, in 1 piece with 0 exceptions\n"
    expect printed("free --from 2027-05-01 --days 14 --who long")
      == "2027-07-15 (projected) to 2027-07-28 (projected)\n"
  })
}

test "a saved book keeps its projections until the calendar is added again" with scenarios {
  // This has year_at_the_mine(), as saved by a version that projected it by a 364-day cycle.
  saved = "81dda362446d696e6585df30f461eaa093eb63eca104430a9e221b241486189340196c016218bd581800c0"
    + "1f00f803007f00e0ffffff01803f00f00700fe00c01f19ea4f62196c01582e00c01f00f803007f00e0ffff"
    + "ff01803f00f00700fe00c01f00f803007f00e00f00fcffff3f00f00700fe00c01f0062196c01582e00c01f"
    + "00f803007f00e0ffffff01803f00f00700fe00c01f00f803007f00e00f00fcffff3f00f00700fe00c01f00"
    + "601e5b5131"
  with_book(() => {
    write_file("book", codec.from_hex(saved) else panic("not hex"))
    _ = printed("add jo jo.txt")
    _ = printed("change mine home 2028-01-01")
    expect printed("days mine") == written(year_at_the_mine(), "2026-01-05")
    expect printed("nth 1 --from 2027-01-04 --who mine") == "2027-01-18 (projected)\n"

    _ = added("mine", year_at_the_mine())
    expect printed("days mine") == written(year_at_the_mine(), "2026-01-05")
    expect printed("nth 1 --from 2027-01-04 --who mine") == "2027-01-11 (projected)\n"
  })
}

test "a search starts today, unless it's given a date" with scenarios {
  with_book(() => {
    today = time.date(Clock.now())
    expect run_command("book free --days 8") == run_command("book free --days 8 --from {today}")
  })
}

test "a question that can't be asked" with scenarios {
  with_book(() => {
    expect run_command(each("book nth 0", "book free --days 0")).exit_code == 2
    expect run_command("book free --who sam --who pat")
      == refused("the book has no calendar for pat")
    _ = printed("remove sam")
    expect run_command("book free") == refused("the book has no calendars")
  })
}

test "a bad calendar leaves the book alone, and projected days can't be added" with scenarios {
  with_book(() => {
    before = read_file_bytes("book")
    expect run_command("book add sam -", input: printed("days sam 2027-03-28 2027-03-29"))
      == refused("line 2: expected home or away for each day")
    expect read_file_bytes("book") == before
  })
}

test "a file that isn't a book is neither read nor overwritten" with scenarios {
  with_book(() => {
    damaged = refused("the book is damaged, or that file isn't a book")
    expect run_command("sam.txt add sam sam.txt") == damaged
    expect run_command("sam.txt days sam") == damaged
    expect read_file("sam.txt") == sam()
  })
}

test "other mistakes" with scenarios {
  with_book(() => {
    expect run_command("nowhere days sam") == refused("\"nowhere\": no such file or folder")
    expect run_command("book days pat") == refused("the book has no calendar for pat")
    expect run_command("book days sam 2027-02-02 2027-02-01")
      == refused("the last date is before the first")
    expect run_command("book days sam 2027-02-30").exit_code == 2
  })
}

expect is_name("Zoë and Max") and not is_name(each("", " ", "a\nb"))

table Writer  | arguments: Str {
  add_jo      | "book add jo jo.txt"
  replace_sam | "book add sam jo.txt"
  change      | "book change sam home 2027-01-05"
  undo        | "book undo sam 2027-01-05"
  remove      | "book remove sam"
}

test "two commands at once act as if one ran after the other" with scenarios {
  set_time_limit(120s)
  (first, second) = (each(Writer.all), each(Writer.all))
  with_book(() => check_concurrent(first.arguments, second.arguments))
}

test "a reader sees the book before a change or after it" with scenarios {
  writer = each(Writer.all)
  with_book(() => check_concurrent(writer.arguments, "book days sam"))
}

test "whatever fails, the book is the old one or the new one" with scenarios {
  with_book(() => check_all_or_nothing("book add sam jo.txt", reads: ["book days sam"]))
}
