// These tests run the real main on a simulated machine.
import codec
import random
import server/scenarios {
  CommandResult, check_all_or_nothing, check_concurrent, read_file, read_file_bytes, run_command,
  write_file,
}
import ./samples {
  day_of, flipped, mine, picture_of, school, shifts, weekdays, with_leave, worked, written,
}

// Sam's calendar ends on 2027-03-28, and Jo's on 2027-03-21.
fn sam() -> Text { written(flipped(mine.repeat(4), [26]), "2027-01-04") }
fn jo() -> Text { written(shifts.repeat(10), "2027-01-01") }

// Runs a test's commands on a machine that has both calendars, and a book with Sam's in it.
fn with_book(scene: fn()) {
  scenarios.run(main, autostart: false, files: [("sam.txt", sam()), ("jo.txt", jo())], () => {
    expect printed("add sam sam.txt")
      == "sam: 84 days from 2027-01-04 to 2027-03-28, in 1 piece with 1 exception\n"
    scene()
  })
}

// Returns the output of a command on the book, which has to succeed.
fn printed(command: Str, input: Str = "") -> Text {
  outcome = run_command("book {command}", input: input)
  expect outcome.exit_code == 0 and outcome.stderr == ""
  outcome.stdout
}

fn refused(message: Str, exit_code: u8 = 2) -> CommandResult {
  CommandResult { exit_code, stderr: "roster: {message}\n" }
}

test "every day reads back as it was entered" with scenarios {
  with_book(() => {
    _ = printed("add jo -", input: jo())
    expect printed("days sam") == sam() and printed("days jo") == jo()
    expect printed("days sam 2027-01-30") == "2027-01-30 home\n"
  })
}

test "days past either end are marked" with scenarios {
  with_book(() => {
    expect printed("days sam 2027-01-03 2027-01-04")
      == "2027-01-03 (projected) home\n2027-01-04 away\n"
    expect printed("days sam 2027-03-28 2027-03-29")
      == "2027-03-28 home\n2027-03-29 (projected) away\n"
  })
}

test "a change overrides the cycle, outlives a new calendar and can be undone" with scenarios {
  with_book(() => {
    expect printed("change sam home 2027-01-05 2027-01-06") == ""
    _ = printed("add sam sam.txt")
    expect printed("days sam 2027-01-06 2027-01-07")
      == "2027-01-06 home (changed, was away)\n2027-01-07 away\n"
    expect printed("undo sam 2027-01-01 2027-12-31") == ""
    expect printed("days sam") == sam()
  })
}

test "a spreadsheet's rows are added, and part of a change is undone" with scenarios {
  rows = "# Sam\r\n2027-02-01,away,away,away,home,home,,\r\n\r\n"
    + "2027-02-06\taway\taway\taway\thome\thome # was #N/A\r\n"
  scenarios.run(main, autostart: false, () => {
    expect printed("add sam -", input: rows)
      == "sam: 10 days from 2027-02-01 to 2027-02-10, in 1 piece with 0 exceptions\n"
    expect printed("change sam home 2027-02-11 2027-02-13") == ""
    expect printed("undo sam 2027-02-12") == ""
    expect run_command("book add sam -", input: "2027-02-01,away,away\n2027-02-03,away,,home\n")
      == refused("line 2: expected home or away for each day")
    expect printed("days sam 2027-02-10 2027-02-14") == """
      2027-02-10 home
      2027-02-11 (projected) home (changed, was away)
      2027-02-12 (projected) away
      2027-02-13 (projected) home (changed, was away)
      2027-02-14 (projected) home

      """
    expect run_command("book free --days 4 --from 2027-02-01")
      == refused("there's none from 2027-02-01 to 9999-12-31 (projected)", exit_code: 1)
  })
}

test "a new calendar drops the earlier days that it lacks, which are then guessed" with scenarios {
  with_book(() => {
    expect printed("days sam 2027-01-30") == "2027-01-30 home\n"
    _ = printed("add sam -", input: written(mine.repeat(2), "2027-02-15"))
    expect printed("days sam 2027-01-30") == "2027-01-30 (projected) away\n"
  })
}

test "the cycles are listed, with their exceptions and changes" with scenarios {
  with_book(() => {
    _ = printed("change sam home 2027-03-29")
    expect printed(each("cycles", "cycles sam")) == """
      sam: 84 days from 2027-01-04 to 2027-03-28, in 1 piece with 1 exception
        earlier days (projected): 21-day cycle
          ..............HHHHHHH
        2027-01-04 to 2027-03-28: 21-day cycle, 29 at home so far
          ..............HHHHHHH
          except 2027-01-30 home
        later days (projected): 21-day cycle
          ..............HHHHHHH
        2027-03-29 (projected) home (changed, was away)

      """
  })
}

test "changing or removing one person leaves the others alone" with scenarios {
  with_book(() => {
    _ = printed("add jo jo.txt")
    _ = printed("change jo home 2027-01-01 2027-12-31")
    expect printed("remove jo") == ""
    expect printed("days sam") == sam()
    expect run_command("book {each("remove jo", "cycles jo", "undo jo 2027-01-01")}")
      == refused("the book has no calendar for jo")
  })
}

test "the family's questions" with scenarios {
  with_book(() => {
    _ = printed("add jo jo.txt")

    // They share January 21 to 24 and 30, February 8, 9 and 14, March 2 to 5, and March 26 to 28.
    expect printed("count 2027-01-04 2027-03-21")
      == "12 days together from 2027-01-04 to 2027-03-21\n"
    expect printed("count 2027-03-01 2027-03-28")
      == "7 days together from 2027-03-01 to 2027-03-28 (projected): 4 recorded, 3 projected\n"
    expect printed("nth 10 --from 2027-01-04") == "2027-03-03\n"
    expect printed("nth 13 --from 2027-01-04") == "2027-03-26 (projected)\n"
    expect printed("free --from 2027-01-22 --days 4") == "2027-03-02 to 2027-03-05\n"
    expect printed("free --from 2027-03-02 --who sam") == "2027-03-22 to 2027-03-28\n"
    expect run_command("book free --from 2027-01-04")
      == refused("there's none from 2027-01-04 to 9999-12-31 (projected)", exit_code: 1)

    _ = printed("change jo home 2027-02-10 2027-02-13")
    expect printed("free --from 2027-01-04") == "2027-02-08 to 2027-02-14\n"
  })
}

// Adds a calendar that starts on 2026-01-05, and returns what's printed.
fn added(name: Str, picture: Str) -> Text {
  printed("add {name} -", input: written(picture, "2026-01-05"))
}

fn year_at_the_mine() -> Text { with_leave(worked(mine, 364), [(84, 14), (273, 14)]) }

test "leave doesn't shift the days after a calendar" with scenarios {
  scenarios.run(main, autostart: false, () => {
    expect added("mine", year_at_the_mine())
      == "mine: 364 days from 2026-01-05 to 2027-01-03, in 1 piece with 0 exceptions\n"
    expect printed("free --from 2027-01-04") == "2027-01-11 (projected) to 2027-01-17 (projected)\n"
  })
}

test "leave doesn't shift the days before a calendar" with scenarios {
  with_book(() => {
    expect added("half", with_leave(worked(mine, 182), [(84, 14)]))
      == "half: 182 days from 2026-01-05 to 2026-07-05, in 1 piece with 0 exceptions\n"
    expect printed("days half 2025-12-28 2025-12-29")
      == "2025-12-28 (projected) away\n2025-12-29 (projected) home\n"
  })
}

test "leave and swapped days don't come round again" with scenarios {
  picture = with_leave(flipped(worked(shifts, 364), [33, 37, 354, 358]), [(208, 12), (304, 12)])
  with_book(() => {
    expect added("shifts", picture)
      == "shifts: 364 days from 2026-01-05 to 2027-01-03, in 2 pieces with 4 exceptions\n"
    expect printed("count 2027-01-04 2027-12-31 --who shifts")
      == "182 days together from 2027-01-04 (projected) to 2027-12-31 (projected): "
        + "0 recorded, 182 projected\n"
  })
}

test "a long break that's part of the cycle does come round again" with scenarios {
  with_book(() => {
    expect added("long", (shifts.repeat(10) + "H".repeat(16)).repeat(5))
      == "long: 480 days from 2026-01-05 to 2027-04-29, in 1 piece with 0 exceptions\n"
    expect printed("free --from 2027-05-01 --days 14 --who long")
      == "2027-07-15 (projected) to 2027-07-28 (projected)\n"
  })
}

fn three_long_swings() -> Text {
  written((".".repeat(120) + "H".repeat(120)).repeat(3), "2025-01-06")
}

test "a long swing carries on in step after three turns" with scenarios {
  with_book(() => {
    expect printed("add sam -", input: three_long_swings())
      == "sam: 720 days from 2025-01-06 to 2026-12-26, in 6 pieces with 0 exceptions\n"
    expect printed("free --from 2026-12-27") == "2027-04-26 (projected) to 2027-05-02 (projected)\n"
  })
}

test "nth says how many guessed days it counted on its way to a recorded one" with scenarios {
  with_book(() => {
    _ = printed("add sam -", input: three_long_swings())
    expect printed("nth 10 --from 2025-01-02") == "2025-05-11: 6 recorded, 4 projected\n"
    expect printed("nth 4 --from 2025-01-02") == "2025-01-05 (projected)\n"
    expect printed("nth 6 --from 2025-01-06") == "2025-05-11\n"
    expect printed("nth 365 --from 2025-01-02") == "2027-04-26 (projected)\n"

    _ = printed("change sam away 2025-01-05")
    expect printed("nth 1 --from 2025-01-05") == "2025-05-06: 1 recorded, 0 projected\n"

    _ = printed("plan sam h 2020-01-01")
    expect printed("nth 1832 --from 2020-01-01") == "2025-05-06: 1 recorded, 1,831 projected\n"
  })
}

test "a boarder keeps the summer, with or without every second weekend at home" with scenarios {
  fortnight = ".".repeat(12) + "HH"
  term = each(".".repeat(68), worked(fortnight, 68))
  year = (term + "H".repeat(16)).repeat(3) + term + "H".repeat(44)
  scenarios.run(main, autostart: false, () => {
    expect printed("add kim -", input: written(year.repeat(3), "2025-02-03"))
      == "kim: 1,092 days from 2025-02-03 to 2028-01-30, in 1 piece with 0 exceptions\n"
    expect printed("count 2028-12-16 2029-01-28")
      == "44 days together from 2028-12-16 (projected) to 2029-01-28 (projected): "
        + "0 recorded, 44 projected\n"
  })
}

test "one day off sick doesn't come round again" with scenarios {
  summer = "H".repeat(28)
  first_year = summer + school([(9, 2), (12, 2), (9, 2), (10, 2)])
  second_year = summer + school([(10, 2), (11, 2), (9, 2), (10, 2)])

  // Besides their weeks off, they're at home on these days. Day 429 is Wednesday 2027-03-10.
  days_off = [88, 147, 347, 429, 518, 711]
  with_book(() => {
    expect added("kids", flipped(first_year + second_year, days_off))
      == "kids: 728 days from 2026-01-05 to 2028-01-02, in 4 pieces with 2 exceptions\n"
    expect printed("days kids 2028-03-07 2028-03-11") == """
      2028-03-07 (projected) away
      2028-03-08 (projected) away
      2028-03-09 (projected) away
      2028-03-10 (projected) away
      2028-03-11 (projected) home

      """
  })
}

test "a settled new roster keeps its Fridays off, though it passes for a school" with scenarios {
  picture = weekdays.repeat(104) + "....HHH".repeat(46)
  scenarios.run(main, autostart: false, () => {
    expect printed("add jo -", input: written(picture, "2024-01-01"))
      == "jo: 1,050 days from 2024-01-01 to 2026-11-15, in 2 pieces with 0 exceptions\n"
    expect printed("days jo 2026-12-31 2027-01-01")
      == "2026-12-31 (projected) away\n2027-01-01 (projected) home\n"
  })
}

test "a saved book keeps its projections until the calendar is added again" with scenarios {
  // This has year_at_the_mine(), as saved by a version that projected it by a 364-day cycle.
  saved = "81dda362446d696e6585df30f461eaa093eb63eca104430a9e221b241486189340196c016218bd581800c0"
    + "1f00f803007f00e0ffffff01803f00f00700fe00c01f19ea4f62196c01582e00c01f00f803007f00e0ffff"
    + "ff01803f00f00700fe00c01f00f803007f00e00f00fcffff3f00f00700fe00c01f0062196c01582e00c01f"
    + "00f803007f00e0ffffff01803f00f00700fe00c01f00f803007f00e00f00fcffff3f00f00700fe00c01f00"
    + "601e5b5131"
  with_book(() => {
    write_file("book", codec.from_hex(saved) else panic("not hex"))
    _ = printed("add jo jo.txt")
    _ = printed("change mine home 2028-01-01")
    _ = printed("plan mine 7a7h 2027-06-07")
    expect printed("days mine") == written(year_at_the_mine(), "2026-01-05")
    expect printed("nth 1 --from 2027-01-04 --who mine") == "2027-01-18 (projected)\n"

    _ = added("mine", year_at_the_mine())
    expect printed("days mine") == written(year_at_the_mine(), "2026-01-05")
    expect printed("nth 1 --from 2027-01-04 --who mine") == "2027-01-11 (projected)\n"
  })
}

test "a plan says how many of its recorded days differ, whatever has been changed" with scenarios {
  with_book(() => {
    _ = printed("change sam home 2027-01-05 2027-01-06")
    expect printed("plan sam 14a7h 2026-12-14 2027-03-28")
      == "sam: planned 2026-12-14 (projected) to 2027-03-28, recorded days that differ: 1 of 84\n"
    expect printed("plan sam h 2027-03-28")
      == "sam: planned 2027-03-28 to 9999-12-31 (projected), recorded days that differ: 0 of 1\n"
    expect printed("plan sam h 2027-01-03 2027-01-03")
      == "sam: planned 2027-01-03 (projected) to 2027-01-03 (projected)\n"

    _ = added("long", mine.repeat(100))
    expect printed("plan long h 0000-01-01")
      == "long: planned 0000-01-01 (projected) to 9999-12-31 (projected), "
        + "recorded days that differ: 1,400 of 2,100\n"
  })
}

test "the questions follow a plan on both sides, until it's unplanned" with scenarios {
  with_book(() => {
    expect printed("unplan sam 2027-01-01") == ""
    guessed = printed("count 0000-01-01 9999-12-31")
    _ = printed("plan sam a9h 2026-12-20")
    expect printed("count 2026-12-20 2027-01-17")
      == "13 days together from 2026-12-20 (projected) to 2027-01-17: 0 recorded, 13 projected\n"
    expect printed("nth 2 --from 2027-03-29") == "2027-03-31 (projected)\n"
    expect printed("free --days 9 --from 2027-03-29")
      == "2027-03-31 (projected) to 2027-04-08 (projected)\n"
    expect printed("days sam") == sam()

    expect printed("unplan sam 2026-12-20") == ""
    expect printed("count 0000-01-01 9999-12-31") == guessed
  })
}

test "a change of crew, with leave, an unplanned day and a change" with scenarios {
  scenarios.run(main, autostart: false, () => {
    expect printed("add sam -", input: written(mine.repeat(2), "2027-01-04"))
      == "sam: 42 days from 2027-01-04 to 2027-02-14, in 1 piece with 0 exceptions\n"
    expect printed("plan sam 6h8a 2027-02-08")
      == "sam: planned 2027-02-08 to 9999-12-31 (projected), recorded days that differ: 1 of 7\n"
    expect printed("plan sam HH 2027-02-17 2027-02-19")
      == "sam: planned 2027-02-17 (projected) to 2027-02-19 (projected)\n"
    expect printed("unplan sam 2027-02-22 2027-02-22") == ""
    expect printed("change sam away 2027-02-23") == ""
    expect printed("days sam 2027-02-14 2027-02-24") == """
      2027-02-14 home
      2027-02-15 (projected) away (planned)
      2027-02-16 (projected) away (planned)
      2027-02-17 (projected) home (planned)
      2027-02-18 (projected) home (planned)
      2027-02-19 (projected) home (planned)
      2027-02-20 (projected) away (planned)
      2027-02-21 (projected) away (planned)
      2027-02-22 (projected) away
      2027-02-23 (projected) away (changed, was home)
      2027-02-24 (projected) home (planned)

      """
    expect printed("cycles sam") == """
      sam: 42 days from 2027-01-04 to 2027-02-14, in 1 piece with 0 exceptions
        earlier days (projected): 21-day cycle
          ..............HHHHHHH
        2027-01-04 to 2027-02-14: 21-day cycle, 14 at home so far
          ..............HHHHHHH
        later days (projected): 21-day cycle
          ..............HHHHHHH
        planned 2027-02-08 to 2027-02-16 (projected): 14-day cycle
          HHHHHH........
        planned 2027-02-17 (projected) to 2027-02-19 (projected): all home
        planned 2027-02-20 (projected) to 2027-02-21 (projected): 14-day cycle
          ..HHHHHH......
        planned 2027-02-23 (projected) to 9999-12-31 (projected): 14-day cycle
          HHHHH........H
        2027-02-23 (projected) away (changed, was home)

      """
    expect printed("count 2027-02-01 9999-12-31")
      == "1,248,020 days together from 2027-02-01 to 9999-12-31 (projected): "
        + "7 recorded, 1,248,013 projected\n"
  })
}

test "a plan is listed by its shortest pattern, and isn't joined to the next" with scenarios {
  with_book(() => {
    _ = printed("plan sam 2ah2ah 2026-12-31 2027-04-01")
    _ = printed("plan sam 9a 2027-04-02 2027-04-03")
    _ = printed("plan sam . 2027-04-04")
    expect printed("cycles").lines().last_items(4) == [
      "  planned 2026-12-31 (projected) to 2027-04-01 (projected): 3-day cycle",
      "    ..H",
      "  planned 2027-04-02 (projected) to 2027-04-03 (projected): all away",
      "  planned 2027-04-04 (projected) to 9999-12-31 (projected): all away",
    ]
  })
}

test "a plan outlives a new calendar, even under recorded days, but not `remove`" with scenarios {
  with_book(() => {
    _ = printed("plan sam ha 2027-03-21 2027-03-23")
    expect printed("days sam 2027-03-21 2027-03-22") == "2027-03-21 away\n2027-03-22 home\n"

    _ = printed("add sam jo.txt")
    expect printed("days sam 2027-03-21 2027-03-24") == """
      2027-03-21 home
      2027-03-22 (projected) away (planned)
      2027-03-23 (projected) home (planned)
      2027-03-24 (projected) away

      """

    _ = printed("remove sam")
    _ = printed("add sam jo.txt")
    expect printed("days sam 2027-03-23") == "2027-03-23 (projected) away\n"
  })
}

test "a plan that can't be made saves nothing" with scenarios {
  with_book(() => {
    before = read_file_bytes("book")
    expect run_command("book plan sam {each("14x", "14a7")} 2027-04-01")
      == refused("expected a pattern, such as 14a7h or .....HH")
    expect run_command("book plan sam 0h 2027-04-01")
      == refused("a count in a pattern has to be 1 or more")
    expect run_command("book plan sam 366ah 2027-04-01")
      == refused("a pattern has to total 1 to 366 days")
    for command in ["plan sam h", "unplan sam"] {
      expect run_command("book {command} 2027-04-02 2027-04-01")
        == refused("the last date is before the first")
      expect run_command("book {command} 2027-02-30").exit_code == 2
    }

    for command in ["plan pat h 2027-04-01", "unplan pat 2027-04-01"] {
      expect run_command("book {command}") == refused("the book has no calendar for pat")
      expect run_command("new {command}") == refused("the book has no calendar for pat")
    }

    expect read_file_bytes("book") == before and read_file_bytes("new") is none
  })
}

test "breaks are listed whole, cut at the span's ends and kept by their size" with scenarios {
  scenarios.run(main, autostart: false, () => {
    expect printed("add sam -", input: written("HHH..HHHHH.HHHHHHHHHH", "2027-02-20"))
      == "sam: 21 days from 2027-02-20 to 2027-03-12, in 1 piece with 0 exceptions\n"
    expect printed("add jo -", input: written(".HHHHH.HHHHHHHHHHHHH.", "2027-02-20"))
      == "jo: 21 days from 2027-02-20 to 2027-03-12, in 1 piece with 0 exceptions\n"
    expect printed("breaks 2027-02-20 2027-03-12") == """
      2027-02-21,2027-02-22,2
      2027-02-25,2027-02-25,1
      2027-02-27,2027-03-01,3
      2027-03-03,2027-03-11,9

      """
    expect printed("breaks 2027-02-28 2027-03-05 --days 3") == "2027-03-03,2027-03-05,3\n"
    expect printed("breaks 2027-02-23 2027-02-24") == ""

    expect printed("change sam home 2027-03-02") == ""
    expect printed("breaks 2027-02-20 2027-03-12 --who sam")
      == "2027-02-20,2027-02-22,3\n2027-02-25,2027-03-12,16\n"
    expect run_command("book breaks 2027-02-20 2027-03-12 --who sam --who bob")
      == refused("the book has no calendar for bob")
  })
}

test "a break with any projected day stays on one line, and is marked" with scenarios {
  with_book(() => {
    expect printed("breaks 2027-03-22 2027-04-12")
      == "2027-03-22,2027-03-28,7\n2027-04-12,2027-04-12,1,projected\n"

    _ = printed("change sam home 2027-01-04")
    _ = printed("plan sam h 2027-03-29")
    expect printed("breaks 2027-01-01 2027-01-05") == "2027-01-01,2027-01-04,4,projected\n"
    expect printed("breaks 2027-01-04 2027-01-05") == "2027-01-04,2027-01-04,1\n"
    expect printed("breaks 2027-03-20 2027-03-28") == "2027-03-22,2027-03-28,7\n"
    expect printed("breaks 2027-03-20 2027-03-29") == "2027-03-22,2027-03-29,8,projected\n"
    expect printed("breaks 0000-01-01 9999-12-31 --days 9")
      == "2027-03-22,9999-12-31,2911998,projected\n"

    // Jo's calendar ends first, which only matters if Jo is asked about.
    _ = printed("add jo jo.txt")
    expect printed("breaks 2027-03-22 2027-03-28") == "2027-03-26,2027-03-28,3,projected\n"
    expect printed("breaks 2027-03-22 2027-03-28 --who sam") == "2027-03-22,2027-03-28,7\n"
  })
}

test "breaks that can't be listed print no lines, and the book is left alone" with scenarios {
  with_book(() => {
    before = read_file_bytes("book")
    for arguments in ["2027-02-30", "2027-03-01 --days 0", "2027-03-01 --days x", ""] {
      outcome = run_command("book breaks 2027-01-04 {arguments}")
      expect outcome.exit_code == 2 and outcome.stdout == "" and outcome.stderr != ""
    }

    expect run_command("book breaks 2027-01-19 2027-01-18")
      == refused("the last date is before the first")
    expect printed("breaks 2027-01-18 2027-01-18") == "2027-01-18,2027-01-18,1\n"
    expect read_file_bytes("book") == before

    command = "breaks 2027-01-04 2027-03-01"
    expect run_command("new {command}") == refused("\"new\": no such file or folder")
    expect read_file_bytes("new") is none
    write_file("new", "")
    expect run_command("new {command}") == refused("the book is damaged, or that file isn't a book")
    _ = printed("remove sam")
    expect run_command("book {command}") == refused("the book has no calendars")
  })
}

// A model of someone whose roster is plain to see, so that their projected days are known too.
data Person {
  turn: Text,
  start: Int,
  end: Int,
  swapped: Int,
  changes: Map<Int, Bool> = Map(),
  statements: List<Statement> = [],  // Every plan and unplan, oldest first.
}

data Statement { first: Int, last: Int?, picture: Text? }

fn Person.is_usually_home(self, day: Int) -> Bool {
  (@turn[day.floor_mod(@turn.size)] == 'H') != (day == @swapped)
}

fn Person.planned(self, day: Int) -> Bool? {
  if @start <= day < @end { return none }
  newest = try @statements.last_where(it => it.first <= day <= (it.last else day))
  picture = try newest.picture
  picture[(day - newest.first) % picture.size] == 'H'
}

fn Person.is_home(self, day: Int) -> Bool {
  @changes.get(day) else @planned(day) else @is_usually_home(day)
}

fn Person.line(self, day: Int) -> Text {
  usual = if @planned(day) else @is_usually_home(day) { "home" } else { "away" }
  marked([self], day) + match @changes.get(day) {
    some(true) => " home (changed, was {usual})\n"
    some(false) => " away (changed, was {usual})\n"
    none if @planned(day) is not none => " {usual} (planned)\n"
    none => " {usual}\n"
  }
}

fn Person.calendar(self) -> Text {
  written(picture_of(@end - @start, at => @is_usually_home(@start + at)), date_of(@start))
}

fn date_of(day: Int) -> Text { "{Date.from_day_number(day_of("2027-01-04") + day)}" }

fn is_recorded(people: [Person], day: Int) -> Bool { people.all(one => one.start <= day < one.end) }

fn marked(people: [Person], day: Int) -> Text {
  date_of(day) + if is_recorded(people, day) { "" } else { " (projected)" }
}

// Runs one command that changes the book, and does the same to the model.
fn take_random_step(edit rng: random.Rng, edit people: Map<Text, Person>) {
  name = ["ann", "bo", "cy"][rng.below(3)]
  action = if people.has(name) { rng.below(6) } else { 0 }
  first = rng.between(-20, 130)
  last = first + rng.below(20)
  if action == 0 {
    turn = [mine, shifts, "...HH"][rng.below(3)]
    start = rng.below(30)
    var person = Person {
      turn,
      start,
      end: start + rng.between(90, 110),
      swapped: start + rng.below(20),
    }

    if people.get(name) is some(was) {
      person.changes = was.changes
      person.statements = was.statements
    }

    _ = printed("add {name} -", input: person.calendar())
    people[name] = person
  } else if action == 1 and people.size > 1 {
    expect printed("remove {name}") == ""
    _ = people.swap_remove(name)
  } else if action == 2 {
    expect printed("undo {name} {date_of(first)} {date_of(last)}") == ""
    people[name].changes.retain((day, _) => day < first or day > last)
  } else {
    place = if action == 3 { "away" } else { "home" }
    expect printed("change {name} {place} {date_of(first)} {date_of(last)}") == ""
    for day in first..=last { people[name].changes[day] = action != 3 }
  }
}

// Runs `plan` or `unplan`, and does the same to the model.
fn take_planning_step(edit rng: random.Rng, edit people: Map<Text, Person>) {
  name = people.keys()[rng.below(people.size)]
  edit person = people[name]
  first = rng.between(-40, 130)
  last: Int? = if rng.below(4) == 0 { none } else { first + rng.below(20) }
  dates = date_of(first) + (last.map(day => " {date_of(day)}") else "")
  if rng.below(3) == 0 {
    expect printed("unplan {name} {dates}") == ""
    person.statements.push(Statement { first, last, picture: none })
    return
  }

  (pattern, picture) =
    [("14a7h", mine), ("5.HH", weekdays), ("haha", "H."), ("h", "H"), ("3a", ".")][rng.below(5)]
  end = last.map(day => marked([person], day)) else "9999-12-31 (projected)"
  var summary = "{name}: planned {marked([person], first)} to {end}"
  recorded = List
    .filled_by(person.end - person.start, at => person.start + at)
    .filter(day => first <= day <= (last else day))
  differing = recorded.count(
    day => person.is_usually_home(day) != (picture[(day - first) % picture.size] == 'H')
  )
  if not recorded.is_empty() {
    summary.add(", recorded days that differ: {differing} of {recorded.size}")
  }

  expect printed("plan {name} {pattern} {dates}") == "{summary}\n"
  person.statements.push(Statement { first, last, picture })
}

// Asks each kind of question about these people, who are chosen by the options in `who`.
fn expect_answers(edit rng: random.Rng, people: [Person], who: Str) {
  first = rng.between(-30, 140)
  last = first + rng.below(100)

  // After day 150 the rosters and plans only repeat, and they're back in step every 840 days. So if
  // they share any day after that, these days have the 30th.
  shared = List
    .filled_by(200 + 30 * 840, at => first + at)
    .filter(day => people.all(one => one.is_home(day)))

  total = shared.count(day => day <= last)
  recorded = shared.count(day => day <= last and is_recorded(people, day))
  var count = "{total.with_noun("day", "days")} together from {marked(people, first)} to {marked(people, last)}"
  if not is_recorded(people, first) or not is_recorded(people, last) {
    count.add(": {recorded} recorded, {total - recorded} projected")
  }

  expect printed("count {date_of(first)} {date_of(last)}{who}") == "{count}\n"

  n = rng.between(1, 30)
  not_found =
    refused("there's none from {marked(people, first)} to 9999-12-31 (projected)", exit_code: 1)
  expect run_command("book nth {n} --from {date_of(first)}{who}")
    == if n <= shared.size {
      CommandResult { stdout: nth_line(people, first, shared[..n]) }
    } else {
      not_found
    }

  days = rng.between(1, 8)
  free = run_command("book free --days {days} --from {date_of(first)}{who}")
  var expected = not_found
  for at, day in reverse shared {
    if shared.get(at + days - 1) == day + days - 1 {
      expected = CommandResult {
        stdout: "{marked(people, day)} to {marked(people, day + days - 1)}\n",
      }
    }
  }

  expect free == expected

  listed = shared.filter(day => day <= last)
  breaks = "breaks {date_of(first)} {date_of(last)}{who}"
  expect printed(breaks) == break_lines(people, listed, 1)
  expect printed("{breaks} --days {days}") == break_lines(people, listed, days)
}

// Returns the answer to a search from `first` that stops at the last of these days.
fn nth_line(people: [Person], first: Int, days: [Int]) -> Text {
  found = days[days.size - 1]
  if is_recorded(people, first) or not is_recorded(people, found) {
    return "{marked(people, found)}\n"
  }

  recorded = days.count(day => is_recorded(people, day))
  "{date_of(found)}: {recorded} recorded, {days.size - recorded} projected\n"
}

// Returns a line for each row of these days that has no such day just before or after it.
fn break_lines(people: [Person], days: [Int], fewest: Int) -> Text {
  var lines = "", row = List<Int>()
  for day in days {
    row.push(day)
    if days.has(day + 1) { continue }
    mark = if row.all(one => is_recorded(people, one)) { "" } else { ",projected" }
    if row.size >= fewest {
      lines.add("{date_of(row[0])},{date_of(day)},{row.size}{mark}\n")
    }

    row.clear()
  }

  lines
}

test "after any commands, each answer is the one that the calendars give day by day" (seed: u64)
    with scenarios {
  set_time_limit(120s)
  scenarios.run(main, autostart: false, () => {
    var rng = random.new(seed), people = Map<Text, Person>()
    for _ in 0..10 { take_random_step(edit rng, edit people) }

    expect_answers(edit rng, people.values(), "")
    named = people.keys().last_items(rng.between(1, 2))
    expect_answers(
      edit rng,
      named.map(name => people[name]),
      named.map(name => " --who {name}").join(""),
    )
  })
}

test "after any plans too, each day and each answer is the model's" (seed: u64) with scenarios {
  set_time_limit(120s)
  scenarios.run(main, autostart: false, () => {
    var rng = random.new(seed), people = Map<Text, Person>()
    for _ in 0..7 {
      take_random_step(edit rng, edit people)
      take_planning_step(edit rng, edit people)
    }

    expect_answers(edit rng, people.values(), "")
    for name, person in people {
      expect printed("days {name} {date_of(-45)} {date_of(174)}")
        == List.filled_by(220, at => person.line(at - 45)).join("")
    }
  })
}

test "a search starts today, unless it's given a date" with scenarios {
  with_book(() => {
    today = time.date(Clock.now())
    expect run_command("book free --days 8") == run_command("book free --days 8 --from {today}")
  })
}

test "a question that can't be asked" with scenarios {
  with_book(() => {
    expect run_command(each("book nth 0", "book free --days 0")).exit_code == 2
    expect run_command("book free --who sam --who pat")
      == refused("the book has no calendar for pat")
    _ = printed("remove sam")
    expect run_command("book free") == refused("the book has no calendars")
  })
}

test "a bad calendar leaves the book alone, and projected days can't be added" with scenarios {
  with_book(() => {
    before = read_file_bytes("book")
    expect run_command("book add sam -", input: printed("days sam 2027-03-28 2027-03-29"))
      == refused("line 2: expected home or away for each day")
    expect read_file_bytes("book") == before
  })
}

test "a calendar with a spreadsheet's error is refused, and nothing is saved" with scenarios {
  input = "2027-01-03,home\n" + each("2027-01-04,away,#N/A,home,home\n", "#REF!,away,home\n")
  refusal = refused("line 2: a cell has a spreadsheet's error, such as #N/A or #REF!")
  with_book(() => {
    before = read_file_bytes("book")
    expect run_command("book add sam -", input: input) == refusal
    expect run_command("new add sam -", input: input) == refusal
    expect read_file_bytes("book") == before and read_file_bytes("new") is none
  })
}

test "a file that isn't a book is neither read nor overwritten" with scenarios {
  with_book(() => {
    damaged = refused("the book is damaged, or that file isn't a book")
    expect run_command("sam.txt add sam sam.txt") == damaged
    expect run_command("sam.txt days sam") == damaged
    expect read_file("sam.txt") == sam()
  })
}

test "other mistakes" with scenarios {
  with_book(() => {
    expect run_command("nowhere days sam") == refused("\"nowhere\": no such file or folder")
    expect run_command("book days pat") == refused("the book has no calendar for pat")
    expect run_command("book days sam 2027-02-02 2027-02-01")
      == refused("the last date is before the first")
    expect run_command("book days sam 2027-02-30").exit_code == 2
  })
}

expect is_name("Zoë and Max") and not is_name(each("", " ", "a\nb"))

table Writer  | arguments: Str {
  add_jo      | "book add jo jo.txt"
  replace_sam | "book add sam jo.txt"
  change      | "book change sam home 2027-01-05"
  undo        | "book undo sam 2027-01-05"
  plan        | "book plan sam 6h8a 2027-03-22"
  unplan      | "book unplan sam 2027-04-01 2027-04-09"
  remove      | "book remove sam"
}

test "two commands at once act as if one ran after the other" with scenarios {
  set_time_limit(120s)
  (first, second) = (each(Writer.all), each(Writer.all))
  with_book(() => check_concurrent(first.arguments, second.arguments))
}

test "a reader sees the book before a change or after it" with scenarios {
  writer = each(Writer.all)
  with_book(() => check_concurrent(writer.arguments, "book days sam"))
}

test "whatever fails, the book is the old one or the new one" with scenarios {
  set_time_limit(120s)
  writer = each(Writer.all)
  with_book(() => {
    _ = printed("change sam away 2027-01-05")  // This gives `undo` something to take back.
    _ = printed("plan sam h 2027-03-29")       // This does the same for `unplan`.
    check_all_or_nothing(writer.arguments, reads: ["book days sam", "book cycles"])
  })
}

test "two commands that both start a book lose neither calendar" with scenarios {
  with_book(() => check_concurrent("new add sam sam.txt", "new add jo jo.txt"))
}

test "whatever fails, a new book is whole or isn't there" with scenarios {
  with_book(() => check_all_or_nothing("new add jo jo.txt", reads: ["new days jo"]))
}
