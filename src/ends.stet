// One end of a calendar, and the weeks that it's judged by.
import ./calendars { Calendar }
import ./spans { Span }

pub const year_days = 52 * 7  // Whole weeks, so that weekends stay where they are.

pub type Direction = earlier | later

pub type End {
  pub readonly calendar: read Calendar,
  pub readonly direction: Direction,
  pub readonly weeks: Span,  // The nearest 52 weeks, or the whole calendar if that's shorter.
}

pub fn End.new(calendar: Calendar, direction: Direction) -> End {
  whole = calendar.span()
  start = if direction is :earlier { whole.start } else { whole.end - year_days }
  End { calendar, direction, weeks: whole.overlap(Span { start, end: start + year_days }) }
}

// Returns the same day of the year, that many years further from this end.
pub fn End.years_inward(self, day: Int, years: Int) -> Int {
  if @direction is :earlier { day + years * year_days } else { day - years * year_days }
}

// Returns the same day of the year beside the end's weeks.
pub fn End.beside(self, day: Int) -> Int { @years_inward(day, 1) }

// Returns the part of the weeks for which the calendar has the year beside them too.
pub fn End.in_both_years(self) -> Span {
  whole = @calendar.span()
  @weeks.overlap(Span { start: @years_inward(whole.start, -1), end: @years_inward(whole.end, -1) })
}
