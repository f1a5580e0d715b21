// Answers questions about the days that several people have at home together. The claims give each
// answer's whole text, in terms of going through everyone's roster day by day.
import time { Date }
import ./books { Book, LookupError }
import ./counting { tally }
import ./labels
import ./runs
import ./spans { Span, all_dates }
import ./timelines { Timeline }

// The people who were asked about.
pub spec data Family { book: Book, names: List<Text> }

pub spec fn Family.all_home(self, day: Int) -> Bool {
  every name in @names {
    @book.people.get(name) is some(roster) and roster.home_on(day)
  }
}

pub spec fn Family.all_recorded(self, day: Int) -> Bool {
  every name in @names {
    @book.people.get(name) is some(roster)
      and roster.recorded.span().start <= day < roster.recorded.span().end
  }
}

pub spec fn Family.days_together(self, start: Int, end: Int) -> Int {
  tally(start, end, day => @all_home(day))
}

pub spec fn Family.is_free(self, start: Int, size: Int) -> Bool {
  every day in start..start + size { @all_home(day) }
}

// Whether these are days together in the span, and it has no such day just before or after them.
pub spec fn Family.is_break(self, start: Int, end: Int, span: Span) -> Bool {
  span.start <= start < end <= span.end
    and @is_free(start, end - start)
    and (start == span.start or not @all_home(start - 1))
    and (end == span.end or not @all_home(end))
}

pub spec fn Family.date(self, day: Int) -> [u8] { labels.marked(day, @all_recorded(day)) }

// Says how many of the days together are recorded, and how many are projected.
pub spec fn Family.split(self, start: Int, end: Int) -> [u8] {
  on_record = tally(start, end, day => @all_home(day) and @all_recorded(day))
  beyond = tally(start, end, day => @all_home(day) and not @all_recorded(day))
  ": {on_record.with_commas()} recorded, {beyond.with_commas()} projected"
}

// How a search from `start` gives its day. It's plain only if every day on the way is recorded.
pub spec fn Family.found_date(self, start: Int, day: Int) -> [u8] {
  passed_a_guess = any searched in start..day { not @all_recorded(searched) }
  if @all_recorded(day) and passed_a_guess {
    @date(day) + @split(start, day + 1)
  } else {
    @date(day)
  }
}

pub type Together {
  pub readonly family: ProofOnly<Family>,
  pub readonly timeline: Timeline,
  recorded: Span,  // The days that are in everyone's calendar. Any other day is projected.
}
  // Nobody is away on a day together, and no day that they share is missed.
  claim every day in @timeline.span().start..@timeline.span().end {
    @timeline.home_on(day) == @family.all_home(day)
  }
  // A day that's beyond anyone's calendar never passes for a recorded one.
  claim every day: Int { @recorded.has(day) == @family.all_recorded(day) }

// Combines these people's cycles over a span.
pub fn Together.new(book: Book, names: [Text], span: Span) -> Together fails LookupError {
  claim succeeds == (not names.is_empty() and every name in names { book.people.has(name) })
  claim if succeeds {
    identical(result.family, Family { book, names }) and result.timeline.span() == span
  }

  first = book.roster(names.first() else fail :nobody)
  var timeline = first.timeline(span), recorded = first.recorded.span()
  for at in 1..names.size {
    spec so_far = Family { book, names: names[..at] }

    invariant every name in names[..at] { book.people.has(name) }
    invariant timeline.span() == span
    invariant every day in span.start..span.end { timeline.home_on(day) == so_far.all_home(day) }
    invariant every day: Int { recorded.has(day) == so_far.all_recorded(day) }

    roster = book.roster(names[at])
    timeline = timeline.shared_with(roster.timeline(span))
    recorded = recorded.overlap(roster.recorded.span())
  }

  Together { family: proof_only(Family { book, names }), timeline, recorded }
}

pub fn Together.count(self) -> Text {
  spec start = @timeline.span().start
  spec end = @timeline.span().end
  spec all = @family.days_together(start, end)
  spec opening = all.with_noun("day", "days").bytes
    + " together from "
    + @family.date(start)
    + " to "
    + @family.date(end - 1)

  // If any day of the span is projected, the count is split into its two kinds of day.
  claim result
    == if every day in start..end { @family.all_recorded(day) } {
      opening
    } else {
      opening + @family.split(start, end)
    }

  span = @timeline.span()
  total = @timeline.count(span)
  proof counts_days_together(self, end)
  var answer = "{total.with_noun("day", "days")} together from {@dates()}"
  if span.overlap(@recorded) != span { answer.add(@split(span)) }
  answer
}

fn Together.split(self, span: Span) -> Text {
  proved require @timeline.span().start <= span.start and span.end <= @timeline.span().end
  claim result == @family.split(span.start, span.end)

  proof counting.divides(
    span.start,
    span.end,
    @recorded.start,
    @recorded.end,
    day => timelines.home_in(@timeline.pieces, day),
    day => @family.all_home(day) and @family.all_recorded(day),
    day => @family.all_home(day) and not @family.all_recorded(day),
  )
  known = @timeline.count(span.overlap(@recorded))
  guessed = @timeline.count(span) - known
  ": {known.with_commas()} recorded, {guessed.with_commas()} projected"
}

pub fn Together.nth(self, n: Int) -> Text? {
  spec span = @timeline.span()
  claim (result is none) == (@family.days_together(span.start, span.end) < n)
  claim if result is some(answer) {
    any day in span.start..span.end {
      @family.all_home(day)
        and @family.days_together(span.start, day) == n - 1
        and answer == @family.found_date(span.start, day)
    }
  }

  proof counts_days_together(self, span.end)
  found = try @timeline.nth(n)
  start = @timeline.span().start
  var answer = labels.date(found, @recorded)
  if @recorded.has(found) and not @recorded.has(start) {
    answer.add(@split(Span { start, end: found + 1 }))
  }

  answer
}

pub fn Together.next_run(self, size: Int) -> Text? {
  spec span = @timeline.span()
  claim if result is none {
    every start in span.start..=span.end - size { not @family.is_free(start, size) }
  }

  claim if result is some(answer) {
    any start in span.start..=span.end - size {
      @family.is_free(start, size)
        and (every earlier in span.start..start { not @family.is_free(earlier, size) })
        and answer == @family.date(start) + " to " + @family.date(start + size - 1)
    }
  }

  prove every start in span.start..=span.end - size {
    runs.is_free(@timeline, start, size) == @family.is_free(start, size)
  }

  run = try runs.find_first(@timeline, size, @timeline.span().start)
  labels.dates(run, @recorded)
}

// Returns the breaks that have `size` days or more.
pub fn Together.breaks(self, size: Int) -> List<Span> {
  spec span = @timeline.span()

  // These are all the breaks that are long enough, and nothing else.
  claim every days in result {
    @family.is_break(days.start, days.end, span) and days.end - days.start >= size
  }

  claim every start in span.start..span.end {
    every end in start + size..=span.end {
      if @family.is_break(start, end, span) {
        any days in result { days.start == start and days.end == end }
      }
    }
  }

  // They're in date order, no day is in two of them, and none carries on from another.
  claim runs.are_apart(result)

  // Unless short ones are left out, they have just the days that `count` counts.
  claim if size == 1 {
    every day in span.start..span.end { runs.covers(result, day) == @family.all_home(day) }
  }

  claim if size == 1 {
    result.sum(days => days.end - days.start) == @family.days_together(span.start, span.end)
  }

  proof counts_days_together(self, span.end)
  prove every start in span.start..=span.end - size {
    runs.is_free(@timeline, start, size) == @family.is_free(start, size)
  }

  runs.find_all(@timeline, size)
}

pub fn Together.break_line(self, days: Span) -> Text {
  require all_dates.start <= days.start < days.end <= all_dates.end

  // The dates are plain, and the line is marked just if any of its days is projected.
  spec cells =
    "{Date.from_day_number(days.start)},{Date.from_day_number(days.end - 1)},{days.size()}"
  claim result
    == if every day in days.start..days.end { @family.all_recorded(day) } {
      cells
    } else {
      cells + ",projected"
    }

  prove (days.overlap(@recorded) == days)
    == (@family.all_recorded(days.start) and @family.all_recorded(days.end - 1))
  labels.span_line(days, @recorded)
}

// Names the days that a search covers.
pub fn Together.dates(self) -> Text {
  claim result
    == @family.date(@timeline.span().start) + " to " + @family.date(@timeline.span().end - 1)

  labels.dates(@timeline.span(), @recorded)
}

proof fn counts_days_together(together: Together, end: Int) {
  spec start = together.timeline.span().start

  require end <= together.timeline.span().end

  claim together.timeline.days_home(start, end) == together.family.days_together(start, end)
}
