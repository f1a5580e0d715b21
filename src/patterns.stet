// Reads the pattern of a plan, such as 14a7h or .....HH. It's a row of marks, each with an optional
// count before it: a or a dot is away, and h or H is home.
import ./bit_rows { Bits }

const max_days = 366

// A bit is set for each day at home.
pub type Pattern = Bits where 1 <= it.size <= max_days

pub type Invalid = bad_mark | zero_count | bad_total

pub Invalid is Shown {
  fn text(self) -> Text {
    match self {
      :bad_mark => "expected a pattern, such as 14a7h or .....HH"
      :zero_count => "a count in a pattern has to be 1 or more"
      :bad_total => "a pattern has to total 1 to {max_days} days"
    }
  }
}

// The number whose digits stop at `end`, if there is one.
spec fn count_before(text: [u8], end: Int) -> Int? {
  decreases end
  claim (result else 0) >= 0

  if not (0 < end <= text.size and text[end - 1] is '0'..='9') { return none }
  10 * (count_before(text, end - 1) else 0) + Int(text[end - 1]) - Int('0')
}

// What the marks before `end` say, day by day.
pub spec fn days_before(text: [u8], end: Int) -> [Bool] {
  decreases end

  if not (0 < end <= text.size) { return [] }
  size = count_before(text, end - 1) else 1
  days_before(text, end - 1) + match text[end - 1] {
    'a' | '.' => range_list(0, size).map(_ => false)
    'h' | 'H' => range_list(0, size).map(_ => true)
    else => []
  }
}

pub fn parse(text: [u8]) -> Pattern fails Invalid {
  // Each mark gives as many days as its count says, in order, and there's no other day.
  claim if succeeds { result.matches(days_before(text, text.size)) }

  var days = Bits(), count: Int? = none
  for at, byte in text {
    invariant count == count_before(text, at) and days.matches(days_before(text, at))

    if byte.is_digit() {
      number = 10 * (count else 0) + Int(byte - '0')
      if number > max_days { fail :bad_total }
      count = number
    } else {
      if byte is not 'a' | '.' | 'h' | 'H' { fail :bad_mark }
      size = count else 1
      if size == 0 { fail :zero_count }
      if days.size + size > max_days { fail :bad_total }
      repeat_day(edit days, byte is 'h' | 'H', size)
      count = none
    }
  }

  if count is not none { fail :bad_mark }
  if days.size == 0 { fail :bad_total }
  days
}

fn repeat_day(edit days: Bits, is_home: Bool, count: Size) {
  claim days.size == old days.size + count
  claim every at in 0..days.size {
    days.bit(at) == if at < old days.size { (old days).bit(at) } else { is_home }
  }

  for _ in 0..count { days.push(is_home) }
}
