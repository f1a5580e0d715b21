// Reads a day-by-day calendar. Each line has a date, and then a word for that day and for as many
// of the following days as it likes. Spaces, tabs or commas separate them, and # starts a comment.
//
//   2027-01-04 away
//   2027-01-05 away away home   # the 5th, 6th and 7th
import time { Date }
import ./bit_rows { Bits }
import ./spans { Span, all_dates }

// A bit is set for each day at home.
pub data Calendar { start: Int, days: Bits }
  where days.size > 0 and all_dates.start <= start <= all_dates.end - days.size

pub fn Calendar.span(self) -> Span { Span { start: @start, end: @start + @days.size } }

pub fn Calendar.is_home(self, day: Int) -> Bool { @days.has(day - @start) }

// Returns the 64 days from `day` on, with zeros for those past the end.
pub inline fn Calendar.word_at(self, day: Int) -> u64 { @days.word_at(day - @start) }

pub type Problem =
  | bad_date
  | bad_word
  | bad_ending
  | error_cell
  | missing_day(Date)
  | out_of_order(Date)
  | past_last_date

pub type Invalid = empty | at_line(Int, Problem)

pub Invalid is Shown {
  fn text(self) -> Text {
    :at_line(number, problem) = self else return "the calendar has no days"
    match problem {
      :bad_date => "line {number}: expected a date, such as 2027-01-04"
      :bad_word => "line {number}: expected home or away for each day"
      :bad_ending => "line {number}: a line has to end with LF or CR LF, not CR alone"
      :error_cell => "line {number}: a cell has a spreadsheet's error, such as #N/A or #REF!"
      :missing_day(date) => "line {number}: {date} has to come next"
      :out_of_order(date) => "line {number}: {date} is repeated or out of order"
      :past_last_date => "line {number}: there's no date after 9999-12-31"
    }
  }
}

const separators = ascii_set(" \t,\r")
const byte_order_mark: [u8] = [0xef, 0xbb, 0xbf]

const spreadsheet_errors: List<Text> = [
  "#N/A", "#REF!", "#VALUE!", "#DIV/0!", "#NAME?", "#NUM!", "#NULL!", "#ERROR!",
]

// What a line says, however it's spaced: each "home" and "away" that starts before `end`.
spec fn words_before(line: [u8], end: Int) -> [Bool] {
  decreases end

  if end <= 0 { return [] }
  earlier = words_before(line, end - 1)
  if appears_at(line, "home", end - 1) { return earlier + [true] }
  if appears_at(line, "away", end - 1) { earlier + [false] } else { earlier }
}

spec fn words(line: [u8]) -> [Bool] {
  opaque

  words_before(line, line.find_or_end('#'))
}

spec fn words_of_first(lines: [[u8]], count: Int) -> [Bool] {
  decreases count

  if 0 < count <= lines.size {
    words_of_first(lines, count - 1) + words(lines[count - 1])
  } else {
    []
  }
}

spec fn starts_on(line: [u8], day: Int) -> Bool {
  opaque

  at = line.skip(0, separators)
  at + 10 <= line.size
    and time.parsed_date(line[at..at + 10]) is some(date)
    and time.epoch_day(date) == day
}

// Whether what looks like the line's comment is really a cell that a spreadsheet couldn't work out.
spec fn has_error_cell(line: [u8]) -> Bool {
  opaque

  at = line.find_or_end('#')
  appears_at(line, "#N/A", at)
    or appears_at(line, "#REF!", at)
    or appears_at(line, "#VALUE!", at)
    or appears_at(line, "#DIV/0!", at)
    or appears_at(line, "#NAME?", at)
    or appears_at(line, "#NUM!", at)
    or appears_at(line, "#NULL!", at)
    or appears_at(line, "#ERROR!", at)
}

pub fn parse(text: [u8]) -> Calendar fails Invalid {
  spec lines = (text.strip_prefix(byte_order_mark) else text).parts('\n')

  // There's a day for each word and no other, and a line's first word falls on the line's date.
  claim if succeeds { result.days.matches(words_of_first(lines, lines.size)) }
  claim if succeeds {
    every at, line in lines {
      words(line).is_empty() or starts_on(line, result.start + words_of_first(lines, at).size)
    }
  }

  // A spreadsheet's error never passes for a comment, which would hide the days after it.
  claim if succeeds {
    every line in lines { not has_error_cell(line) }
  }

  var start: Int? = none, days = Bits(), line_number = 0
  for line in (text.strip_prefix(byte_order_mark) else text).split('\n') {
    invariant 0 <= line_number <= lines.size and _rest.remaining() == lines[line_number..]
    invariant days.matches(words_of_first(lines, line_number))
    invariant every at in 0..line_number {
      words(lines[at]).is_empty()
        or (start is some(first) and starts_on(lines[at], first + words_of_first(lines, at).size))
    }

    invariant every at in 0..line_number { not has_error_cell(lines[at]) }

    line_number += 1
    parse_line(line, edit start, edit days) catch problem { fail :at_line(line_number, problem) }
  }

  Calendar { start: start else fail :empty, days }
}

fn parse_line(line: [u8], edit start: Int?, edit days: Bits) fails Problem {
  claim if succeeds { is_extended(old days, days, words(line)) }
  claim if succeeds { not has_error_cell(line) }
  claim old start is none or start == old start
  claim if succeeds and not words(line).is_empty() {
    start is some(first) and starts_on(line, first + old days.size)
  }

  // A comment that ran on past a CR would hide the lines after it.
  comment = line[line.find_or_end('#')..]
  if comment.trim_end().has('\r') { fail :bad_ending }
  if spreadsheet_errors.any(error => comment.starts_with(error)) { fail :error_cell }

  var at = line.skip(0, separators)
  proof has_no_words(line, 0, at)
  if is_finished(line, at) { return }

  date = Date.parse(line[at..].first_items(10)) else fail :bad_date
  proof dates_have_no_words(line, at)
  at = next_field(line, at + 10) else fail :bad_date
  first = start else date.day_number()
  start = first
  expected = first + days.size
  if date.day_number() < expected { fail :out_of_order(date) }
  if date.day_number() > expected { fail :missing_day(Date.from_day_number(expected)) }

  loop {
    invariant 0 <= at <= line.find_or_end('#')
      and is_extended(old days, days, words_before(line, at))

    if follows_blank_cell(line, at) { fail :bad_word }
    is_home = line[at..].starts_with("home")
    if not is_home and not line[at..].starts_with("away") { fail :bad_word }
    proof is_one_word(line, at, is_home)
    at = next_field(line, at + 4) else fail :bad_word
    if first + days.size == all_dates.end { fail :past_last_date }
    days.push(is_home)
    if is_finished(line, at) { return }
  }
}

fn is_finished(line: [u8], at: Int) -> Bool { at == line.size or line[at] == '#' }

// Two commas or two tabs enclose a day that was left out. Skipping it would move the later days.
fn follows_blank_cell(line: [u8], at: Int) -> Bool {
  previous = line[..at].find_last_where(byte => not separators.has(byte)) else return false
  gap = line[previous + 1..at]
  gap.count(byte => byte == ',') > 1 or gap.count(byte => byte == '\t') > 1
}

// Returns where the next field starts, or none if the one before doesn't stop at `end`.
fn next_field(line: [u8], end: Int) -> Int? {
  claim if result is some(next) {
    end <= next <= line.size and words_before(line, next) == words_before(line, end)
  }

  claim if result is some(next) and end <= line.find_or_end('#') { next <= line.find_or_end('#') }

  next = line.skip(end, separators)
  proof has_no_words(line, end, next)
  if next > end or is_finished(line, end) { next } else { none }
}

spec fn is_extended(before: Bits, after: Bits, added: [Bool]) -> Bool {
  after.size == before.size + added.size and every at in 0..after.size {
    after.bit(at) == if at < before.size { before.bit(at) } else { added[at - before.size] }
  }
}

proof fn has_no_words(line: [u8], start: Int, end: Int) {
  require 0 <= start <= end <= line.size,
    every at in start..end { line[at] != 'h' and line[at] != 'a' }
  decreases end
  claim words_before(line, end) == words_before(line, start)

  if start < end { has_no_words(line, start, end - 1) }
}

proof fn dates_have_no_words(line: [u8], at: Int) {
  require 0 <= at <= line.find_or_end('#'),
    at + 10 <= line.size,
    time.parsed_date(line[at..at + 10]) is not none
  claim words_before(line, at + 10) == words_before(line, at) and at + 10 <= line.find_or_end('#')

  prove every i in 0..10 { line[at + i] is '0'..='9' | '-' }

  has_no_words(line, at, at + 10)
}

proof fn is_one_word(line: [u8], at: Int, is_home: Bool) {
  require 0 <= at <= line.find_or_end('#'),
    appears_at(line, if is_home { "home" } else { "away" }, at)
  claim words_before(line, at + 4) == words_before(line, at) + [is_home]
    and at + 4 <= line.find_or_end('#')
}
