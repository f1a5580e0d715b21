// Examples of the commands, on a simulated machine. The others that run main are in refusals.tests,
// sessions.tests and crashes.tests.
import codec
import server/scenarios { run_command, write_file }
import ./samples { flipped, mine, school, shifts, weekdays, with_leave, worked, written }
import ./scenes { added, jo, printed, refused, sam, with_book, without_book }

// --- Adding calendars, and reading them back.

expect is_name("Zoë and Max") and not is_name(each("", " ", "a\nb"))

test "every day reads back as it was entered" with scenarios {
  with_book(() => {
    _ = printed("add jo -", input: jo())
    expect printed("days sam") == sam() and printed("days jo") == jo()
    expect printed("days sam 2027-01-30") == "2027-01-30 home\n"
  })
}

test "a spreadsheet's rows are added, and part of a change is undone" with scenarios {
  rows = "# Sam\r\n2027-02-01,away,away,away,home,home,,\r\n\r\n"
    + "2027-02-06\taway\taway\taway\thome\thome # was #N/A\r\n"
  without_book(() => {
    expect printed("add sam -", input: rows)
      == "sam: 10 days from 2027-02-01 to 2027-02-10, in 1 piece with 0 exceptions\n"
    expect printed("change sam home 2027-02-11 2027-02-13") == ""
    expect printed("undo sam 2027-02-12") == ""
    expect run_command("book add sam -", input: "2027-02-01,away,away\n2027-02-03,away,,home\n")
      == refused("line 2: expected home or away for each day")
    expect printed("days sam 2027-02-10 2027-02-14") == """
      2027-02-10 home
      2027-02-11 (projected) home (changed, was away)
      2027-02-12 (projected) away
      2027-02-13 (projected) home (changed, was away)
      2027-02-14 (projected) home

      """
    expect run_command("book free --days 4 --from 2027-02-01")
      == refused("there's none from 2027-02-01 to 9999-12-31 (projected)", exit_code: 1)
  })
}

test "days past either end are marked" with scenarios {
  with_book(() => {
    expect printed("days sam 2027-01-03 2027-01-04")
      == "2027-01-03 (projected) home\n2027-01-04 away\n"
    expect printed("days sam 2027-03-28 2027-03-29")
      == "2027-03-28 home\n2027-03-29 (projected) away\n"
  })
}

test "a new calendar drops the earlier days that it lacks, which are then guessed" with scenarios {
  with_book(() => {
    expect printed("days sam 2027-01-30") == "2027-01-30 home\n"
    _ = added("sam", "2027-02-15", mine.repeat(2))
    expect printed("days sam 2027-01-30") == "2027-01-30 (projected) away\n"
  })
}

test "the cycles are listed, with their exceptions and changes" with scenarios {
  with_book(() => {
    _ = printed("change sam home 2027-03-29")
    expect printed(each("cycles", "cycles sam")) == """
      sam: 84 days from 2027-01-04 to 2027-03-28, in 1 piece with 1 exception
        earlier days (projected): 21-day cycle
          ..............HHHHHHH
        2027-01-04 to 2027-03-28: 21-day cycle, 29 at home so far
          ..............HHHHHHH
          except 2027-01-30 home
        later days (projected): 21-day cycle
          ..............HHHHHHH
        2027-03-29 (projected) home (changed, was away)

      """
  })
}

// --- One-time changes, and removing someone.

test "a change overrides the cycle, outlives a new calendar and can be undone" with scenarios {
  with_book(() => {
    expect printed("change sam home 2027-01-05 2027-01-06") == ""
    _ = printed("add sam sam.txt")
    expect printed("days sam 2027-01-06 2027-01-07")
      == "2027-01-06 home (changed, was away)\n2027-01-07 away\n"
    expect printed("undo sam 2027-01-01 2027-12-31") == ""
    expect printed("days sam") == sam()
  })
}

test "changing or removing one person leaves the others alone" with scenarios {
  with_book(() => {
    _ = printed("add jo jo.txt")
    _ = printed("change jo home 2027-01-01 2027-12-31")
    expect printed("remove jo") == ""
    expect printed("days sam") == sam()
    expect run_command("book {each("remove jo", "cycles jo", "undo jo 2027-01-01")}")
      == refused("the book has no calendar for jo")
  })
}

// --- Questions.

test "the family's questions" with scenarios {
  with_book(() => {
    _ = printed("add jo jo.txt")

    // They share January 21 to 24 and 30, February 8, 9 and 14, March 2 to 5, and March 26 to 28.
    expect printed("count 2027-01-04 2027-03-21")
      == "12 days together from 2027-01-04 to 2027-03-21\n"
    expect printed("count 2027-03-01 2027-03-28")
      == "7 days together from 2027-03-01 to 2027-03-28 (projected): 4 recorded, 3 projected\n"
    expect printed("nth 10 --from 2027-01-04") == "2027-03-03\n"
    expect printed("nth 13 --from 2027-01-04") == "2027-03-26 (projected)\n"
    expect printed("free --from 2027-01-22 --days 4") == "2027-03-02 to 2027-03-05\n"
    expect printed("free --from 2027-03-02 --who sam") == "2027-03-22 to 2027-03-28\n"
    expect run_command("book free --from 2027-01-04")
      == refused("there's none from 2027-01-04 to 9999-12-31 (projected)", exit_code: 1)

    _ = printed("change jo home 2027-02-10 2027-02-13")
    expect printed("free --from 2027-01-04") == "2027-02-08 to 2027-02-14\n"
  })
}

test "a search starts today, unless it's given a date" with scenarios {
  with_book(() => {
    today = time.date(Clock.now())
    expect run_command("book free --days 8") == run_command("book free --days 8 --from {today}")
  })
}

fn three_long_swings() -> Text { (".".repeat(120) + "H".repeat(120)).repeat(3) }

test "nth says how many guessed days it counted on its way to a recorded one" with scenarios {
  without_book(() => {
    _ = added("sam", "2025-01-06", three_long_swings())
    expect printed("nth 10 --from 2025-01-02") == "2025-05-11: 6 recorded, 4 projected\n"
    expect printed("nth 4 --from 2025-01-02") == "2025-01-05 (projected)\n"
    expect printed("nth 6 --from 2025-01-06") == "2025-05-11\n"
    expect printed("nth 365 --from 2025-01-02") == "2027-04-26 (projected)\n"

    _ = printed("change sam away 2025-01-05")
    expect printed("nth 1 --from 2025-01-05") == "2025-05-06: 1 recorded, 0 projected\n"

    _ = printed("plan sam h 2020-01-01")
    expect printed("nth 1832 --from 2020-01-01") == "2025-05-06: 1 recorded, 1,831 projected\n"
  })
}

test "breaks are listed whole, cut at the span's ends and kept by their size" with scenarios {
  without_book(() => {
    expect added("sam", "2027-02-20", "HHH..HHHHH.HHHHHHHHHH")
      == "sam: 21 days from 2027-02-20 to 2027-03-12, in 1 piece with 0 exceptions\n"
    expect added("jo", "2027-02-20", ".HHHHH.HHHHHHHHHHHHH.")
      == "jo: 21 days from 2027-02-20 to 2027-03-12, in 1 piece with 0 exceptions\n"
    expect printed("breaks 2027-02-20 2027-03-12") == """
      2027-02-21,2027-02-22,2
      2027-02-25,2027-02-25,1
      2027-02-27,2027-03-01,3
      2027-03-03,2027-03-11,9

      """
    expect printed("breaks 2027-02-28 2027-03-05 --days 3") == "2027-03-03,2027-03-05,3\n"
    expect printed("breaks 2027-02-23 2027-02-24") == ""

    expect printed("change sam home 2027-03-02") == ""
    expect printed("breaks 2027-02-20 2027-03-12 --who sam")
      == "2027-02-20,2027-02-22,3\n2027-02-25,2027-03-12,16\n"
  })
}

test "a break with any projected day stays on one line, and is marked" with scenarios {
  with_book(() => {
    expect printed("breaks 2027-03-22 2027-04-12")
      == "2027-03-22,2027-03-28,7\n2027-04-12,2027-04-12,1,projected\n"

    _ = printed("change sam home 2027-01-04")
    _ = printed("plan sam h 2027-03-29")
    expect printed("breaks 2027-01-01 2027-01-05") == "2027-01-01,2027-01-04,4,projected\n"
    expect printed("breaks 2027-01-04 2027-01-05") == "2027-01-04,2027-01-04,1\n"
    expect printed("breaks 2027-03-20 2027-03-28") == "2027-03-22,2027-03-28,7\n"
    expect printed("breaks 2027-03-20 2027-03-29") == "2027-03-22,2027-03-29,8,projected\n"
    expect printed("breaks 0000-01-01 9999-12-31 --days 9")
      == "2027-03-22,9999-12-31,2911998,projected\n"

    // Jo's calendar ends first, which only matters if Jo is asked about.
    _ = printed("add jo jo.txt")
    expect printed("breaks 2027-03-22 2027-03-28") == "2027-03-26,2027-03-28,3,projected\n"
    expect printed("breaks 2027-03-22 2027-03-28 --who sam") == "2027-03-22,2027-03-28,7\n"
  })
}

// --- Guesses.

fn year_at_the_mine() -> Text { with_leave(worked(mine, 364), [(84, 14), (273, 14)]) }

test "leave doesn't shift the days after a calendar" with scenarios {
  without_book(() => {
    expect added("mine", "2026-01-05", year_at_the_mine())
      == "mine: 364 days from 2026-01-05 to 2027-01-03, in 1 piece with 0 exceptions\n"
    expect printed("free --from 2027-01-04") == "2027-01-11 (projected) to 2027-01-17 (projected)\n"
  })
}

test "leave doesn't shift the days before a calendar" with scenarios {
  without_book(() => {
    expect added("half", "2026-01-05", with_leave(worked(mine, 182), [(84, 14)]))
      == "half: 182 days from 2026-01-05 to 2026-07-05, in 1 piece with 0 exceptions\n"
    expect printed("days half 2025-12-28 2025-12-29")
      == "2025-12-28 (projected) away\n2025-12-29 (projected) home\n"
  })
}

test "leave and swapped days don't come round again" with scenarios {
  picture = with_leave(flipped(worked(shifts, 364), [33, 37, 354, 358]), [(208, 12), (304, 12)])
  without_book(() => {
    expect added("shifts", "2026-01-05", picture)
      == "shifts: 364 days from 2026-01-05 to 2027-01-03, in 2 pieces with 4 exceptions\n"
    expect printed("count 2027-01-04 2027-12-31 --who shifts")
      == "182 days together from 2027-01-04 (projected) to 2027-12-31 (projected): "
        + "0 recorded, 182 projected\n"
  })
}

test "a long break that's part of the cycle does come round again" with scenarios {
  without_book(() => {
    expect added("long", "2026-01-05", (shifts.repeat(10) + "H".repeat(16)).repeat(5))
      == "long: 480 days from 2026-01-05 to 2027-04-29, in 1 piece with 0 exceptions\n"
    expect printed("free --from 2027-05-01 --days 14 --who long")
      == "2027-07-15 (projected) to 2027-07-28 (projected)\n"
  })
}

test "a long swing carries on in step after three turns" with scenarios {
  without_book(() => {
    expect added("sam", "2025-01-06", three_long_swings())
      == "sam: 720 days from 2025-01-06 to 2026-12-26, in 6 pieces with 0 exceptions\n"
    expect printed("free --from 2026-12-27") == "2027-04-26 (projected) to 2027-05-02 (projected)\n"
  })
}

test "a boarder keeps the summer, with or without every second weekend at home" with scenarios {
  fortnight = ".".repeat(12) + "HH"
  term = each(".".repeat(68), worked(fortnight, 68))
  year = (term + "H".repeat(16)).repeat(3) + term + "H".repeat(44)
  without_book(() => {
    expect added("kim", "2025-02-03", year.repeat(3))
      == "kim: 1,092 days from 2025-02-03 to 2028-01-30, in 1 piece with 0 exceptions\n"
    expect printed("count 2028-12-16 2029-01-28")
      == "44 days together from 2028-12-16 (projected) to 2029-01-28 (projected): "
        + "0 recorded, 44 projected\n"
  })
}

test "one day off sick doesn't come round again" with scenarios {
  summer = "H".repeat(28)
  first_year = summer + school([(9, 2), (12, 2), (9, 2), (10, 2)])
  second_year = summer + school([(10, 2), (11, 2), (9, 2), (10, 2)])

  // Besides their weeks off, they're at home on these days. Day 429 is Wednesday 2027-03-10.
  days_off = [88, 147, 347, 429, 518, 711]
  without_book(() => {
    expect added("kids", "2026-01-05", flipped(first_year + second_year, days_off))
      == "kids: 728 days from 2026-01-05 to 2028-01-02, in 4 pieces with 2 exceptions\n"
    expect printed("days kids 2028-03-07 2028-03-11") == """
      2028-03-07 (projected) away
      2028-03-08 (projected) away
      2028-03-09 (projected) away
      2028-03-10 (projected) away
      2028-03-11 (projected) home

      """
  })
}

test "a settled new roster keeps its Fridays off, though it passes for a school" with scenarios {
  picture = weekdays.repeat(104) + "....HHH".repeat(46)
  without_book(() => {
    expect added("jo", "2024-01-01", picture)
      == "jo: 1,050 days from 2024-01-01 to 2026-11-15, in 2 pieces with 0 exceptions\n"
    expect printed("days jo 2026-12-31 2027-01-01")
      == "2026-12-31 (projected) away\n2027-01-01 (projected) home\n"
  })
}

test "a saved book keeps its projections until the calendar is added again" with scenarios {
  // This has year_at_the_mine(), as saved by a version that projected it by a 364-day cycle.
  saved = "81dda362446d696e6585df30f461eaa093eb63eca104430a9e221b241486189340196c016218bd581800c0"
    + "1f00f803007f00e0ffffff01803f00f00700fe00c01f19ea4f62196c01582e00c01f00f803007f00e0ffff"
    + "ff01803f00f00700fe00c01f00f803007f00e00f00fcffff3f00f00700fe00c01f0062196c01582e00c01f"
    + "00f803007f00e0ffffff01803f00f00700fe00c01f00f803007f00e00f00fcffff3f00f00700fe00c01f00"
    + "601e5b5131"
  without_book(() => {
    write_file("book", codec.from_hex(saved) else panic("not hex"))
    _ = printed("add jo -", input: jo())
    _ = printed("change mine home 2028-01-01")
    _ = printed("plan mine 7a7h 2027-06-07")
    expect printed("days mine") == written(year_at_the_mine(), "2026-01-05")
    expect printed("nth 1 --from 2027-01-04 --who mine") == "2027-01-18 (projected)\n"

    _ = added("mine", "2026-01-05", year_at_the_mine())
    expect printed("days mine") == written(year_at_the_mine(), "2026-01-05")
    expect printed("nth 1 --from 2027-01-04 --who mine") == "2027-01-11 (projected)\n"
  })
}

// --- Plans.

test "a plan says how many of its recorded days differ, whatever has been changed" with scenarios {
  with_book(() => {
    _ = printed("change sam home 2027-01-05 2027-01-06")
    expect printed("plan sam 14a7h 2026-12-14 2027-03-28")
      == "sam: planned 2026-12-14 (projected) to 2027-03-28, recorded days that differ: 1 of 84\n"
    expect printed("plan sam h 2027-03-28")
      == "sam: planned 2027-03-28 to 9999-12-31 (projected), recorded days that differ: 0 of 1\n"
    expect printed("plan sam h 2027-01-03 2027-01-03")
      == "sam: planned 2027-01-03 (projected) to 2027-01-03 (projected)\n"

    _ = added("long", "2026-01-05", mine.repeat(100))
    expect printed("plan long h 0000-01-01")
      == "long: planned 0000-01-01 (projected) to 9999-12-31 (projected), "
        + "recorded days that differ: 1,400 of 2,100\n"
  })
}

test "the questions follow a plan on both sides, until it's unplanned" with scenarios {
  with_book(() => {
    expect printed("unplan sam 2027-01-01") == ""
    guessed = printed("count 0000-01-01 9999-12-31")
    _ = printed("plan sam a9h 2026-12-20")
    expect printed("count 2026-12-20 2027-01-17")
      == "13 days together from 2026-12-20 (projected) to 2027-01-17: 0 recorded, 13 projected\n"
    expect printed("nth 2 --from 2027-03-29") == "2027-03-31 (projected)\n"
    expect printed("free --days 9 --from 2027-03-29")
      == "2027-03-31 (projected) to 2027-04-08 (projected)\n"
    expect printed("days sam") == sam()

    expect printed("unplan sam 2026-12-20") == ""
    expect printed("count 0000-01-01 9999-12-31") == guessed
  })
}

test "a change of crew, with leave, an unplanned day and a change" with scenarios {
  without_book(() => {
    expect added("sam", "2027-01-04", mine.repeat(2))
      == "sam: 42 days from 2027-01-04 to 2027-02-14, in 1 piece with 0 exceptions\n"
    expect printed("plan sam 6h8a 2027-02-08")
      == "sam: planned 2027-02-08 to 9999-12-31 (projected), recorded days that differ: 1 of 7\n"
    expect printed("plan sam HH 2027-02-17 2027-02-19")
      == "sam: planned 2027-02-17 (projected) to 2027-02-19 (projected)\n"
    expect printed("unplan sam 2027-02-22 2027-02-22") == ""
    expect printed("change sam away 2027-02-23") == ""
    expect printed("days sam 2027-02-14 2027-02-24") == """
      2027-02-14 home
      2027-02-15 (projected) away (planned)
      2027-02-16 (projected) away (planned)
      2027-02-17 (projected) home (planned)
      2027-02-18 (projected) home (planned)
      2027-02-19 (projected) home (planned)
      2027-02-20 (projected) away (planned)
      2027-02-21 (projected) away (planned)
      2027-02-22 (projected) away
      2027-02-23 (projected) away (changed, was home)
      2027-02-24 (projected) home (planned)

      """
    expect printed("cycles sam") == """
      sam: 42 days from 2027-01-04 to 2027-02-14, in 1 piece with 0 exceptions
        earlier days (projected): 21-day cycle
          ..............HHHHHHH
        2027-01-04 to 2027-02-14: 21-day cycle, 14 at home so far
          ..............HHHHHHH
        later days (projected): 21-day cycle
          ..............HHHHHHH
        planned 2027-02-08 to 2027-02-16 (projected): 14-day cycle
          HHHHHH........
        planned 2027-02-17 (projected) to 2027-02-19 (projected): all home
        planned 2027-02-20 (projected) to 2027-02-21 (projected): 14-day cycle
          ..HHHHHH......
        planned 2027-02-23 (projected) to 9999-12-31 (projected): 14-day cycle
          HHHHH........H
        2027-02-23 (projected) away (changed, was home)

      """
    expect printed("count 2027-02-01 9999-12-31")
      == "1,248,020 days together from 2027-02-01 to 9999-12-31 (projected): "
        + "7 recorded, 1,248,013 projected\n"
  })
}

test "a plan is listed by its shortest pattern, and isn't joined to the next" with scenarios {
  with_book(() => {
    _ = printed("plan sam 2ah2ah 2026-12-31 2027-04-01")
    _ = printed("plan sam 9a 2027-04-02 2027-04-03")
    _ = printed("plan sam . 2027-04-04")
    expect printed("cycles").lines().last_items(4) == [
      "  planned 2026-12-31 (projected) to 2027-04-01 (projected): 3-day cycle",
      "    ..H",
      "  planned 2027-04-02 (projected) to 2027-04-03 (projected): all away",
      "  planned 2027-04-04 (projected) to 9999-12-31 (projected): all away",
    ]
  })
}

test "a plan outlives a new calendar, even under recorded days, but not `remove`" with scenarios {
  with_book(() => {
    _ = printed("plan sam ha 2027-03-21 2027-03-23")
    expect printed("days sam 2027-03-21 2027-03-22") == "2027-03-21 away\n2027-03-22 home\n"

    _ = printed("add sam jo.txt")
    expect printed("days sam 2027-03-21 2027-03-24") == """
      2027-03-21 home
      2027-03-22 (projected) away (planned)
      2027-03-23 (projected) home (planned)
      2027-03-24 (projected) away

      """

    _ = printed("remove sam")
    _ = printed("add sam jo.txt")
    expect printed("days sam 2027-03-23") == "2027-03-23 (projected) away\n"
  })
}
