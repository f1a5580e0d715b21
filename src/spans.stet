// Days and spans of days. A day is its number, counted from 1970-01-01.
import time { Date }

// The days from `start` up to `end`, which isn't included.
pub data Span { start: Int, end: Int } where start <= end

// Every day that has a date, from 0000-01-01 to 9999-12-31.
pub const all_dates = Span { start: -719_528, end: 2_932_897 }

pub fn Span.through(first: Date, last: Date) -> Span {
  require first.day_number() <= last.day_number()

  Span { start: first.day_number(), end: last.day_number() + 1 }
}

pub fn Span.size(self) -> Int { @end - @start }

pub fn Span.is_empty(self) -> Bool { @start == @end }

pub fn Span.has(self, day: Int) -> Bool { @start <= day < @end }

pub fn Span.overlap(self, other: Span) -> Span {
  claim every day: Int { result.has(day) == (@has(day) and other.has(day)) }

  start = max(@start, other.start)
  Span { start, end: max(start, min(@end, other.end)) }
}

expect "{Date.from_day_number(all_dates.start)}" == "0000-01-01"
expect "{Date.from_day_number(all_dates.end - 1)}" == "9999-12-31"
expect Span { start: 0, end: 5 }.overlap(Span { start: 3, end: 9 }) == Span { start: 3, end: 5 }
expect Span { start: 0, end: 2 }.overlap(Span { start: 3, end: 9 }).is_empty()
