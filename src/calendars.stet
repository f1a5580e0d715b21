// Reads a day-by-day calendar. Each line has a date, and then a word for that day and for as many
// of the following days as it likes. Spaces, tabs or commas separate them, and # starts a comment.
//
//   2027-01-04 away
//   2027-01-05 away away home   # the 5th, 6th and 7th
import time { Date }
import ./bit_rows { Bits }
import ./spans { Span, all_dates }

// A bit is set for each day at home.
pub data Calendar { start: Int, days: Bits }
  where days.size > 0 and all_dates.start <= start <= all_dates.end - days.size

pub fn Calendar.span(self) -> Span { Span { start: @start, end: @start + @days.size } }

pub fn Calendar.is_home(self, day: Int) -> Bool { @days.has(day - @start) }

// Returns the 64 days from `day` on, with zeros for those past the end.
pub inline fn Calendar.word_at(self, day: Int) -> u64 { @days.word_at(day - @start) }

pub type Problem = bad_date | bad_word | missing_day(Date) | out_of_order(Date) | past_last_date
pub type Invalid = empty | at_line(Int, Problem)

pub Invalid is Shown {
  fn text(self) -> Text {
    :at_line(number, problem) = self else return "the calendar has no days"
    match problem {
      :bad_date => "line {number}: expected a date, such as 2027-01-04"
      :bad_word => "line {number}: expected home or away for each day"
      :missing_day(date) => "line {number}: {date} has to come next"
      :out_of_order(date) => "line {number}: {date} is repeated or out of order"
      :past_last_date => "line {number}: there's no date after 9999-12-31"
    }
  }
}

const separators = ascii_set(" \t,\r")
const byte_order_mark: [u8] = [0xef, 0xbb, 0xbf]

pub fn parse(text: [u8]) -> Calendar fails Invalid {
  var start: Int? = none, days = Bits(), line_number = 0
  for line in (text.strip_prefix(byte_order_mark) else text).split('\n') {
    line_number += 1
    parse_line(line, edit start, edit days) catch problem { fail :at_line(line_number, problem) }
  }

  Calendar { start: start else fail :empty, days }
}

fn parse_line(line: [u8], edit start: Int?, edit days: Bits) fails Problem {
  var at = line.skip(0, separators)
  if is_finished(line, at) { return }

  date = Date.parse(line[at..].first_items(10)) else fail :bad_date
  at = next_field(line, at + 10) else fail :bad_date
  first = start else date.day_number()
  start = first
  expected = first + days.size
  if date.day_number() < expected { fail :out_of_order(date) }
  if date.day_number() > expected { fail :missing_day(Date.from_day_number(expected)) }

  loop {
    is_home = line[at..].starts_with("home")
    if not is_home and not line[at..].starts_with("away") { fail :bad_word }
    at = next_field(line, at + 4) else fail :bad_word
    if first + days.size == all_dates.end { fail :past_last_date }
    days.push(is_home)
    if is_finished(line, at) { return }
  }
}

fn is_finished(line: [u8], at: Int) -> Bool { at == line.size or line[at] == '#' }

// Returns where the next field starts, or none if the one before doesn't stop at `end`.
fn next_field(line: [u8], end: Int) -> Int? {
  next = line.skip(end, separators)
  if next > end or is_finished(line, end) { next } else { none }
}
