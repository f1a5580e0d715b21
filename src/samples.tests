// Helpers for the other tests. A picture has H for a day at home, and a dot for a day away.
import time { Date }
import ./bit_rows { Bits }
import ./calendars { Calendar }

pub fn day_of(date: Str) -> Int { (Date.parse(date) else panic("not a date")).day_number() }

pub fn bits_of(picture: Str) -> Bits { Bits.filled_by(picture.size, at => picture[at] == 'H') }

pub fn calendar_of(picture: Str, start: Int = 0) -> Calendar {
  Calendar { start, days: bits_of(picture) }
}
