// Guesses which cycles a calendar may follow, and roughly where. It slides windows of several sizes
// along the calendar. In each, it finds the shift at which the days best match themselves, and
// takes a vote for each day of that period. A bad guess only wastes time, as it won't be chosen.
import ./bit_rows { Bits }
import ./calendars { Calendar }
import ./cycles { Cycle, shortest_pattern }
import ./spans { Span }

pub const max_period = 366

// The small windows see short pieces, and the large ones see long cycles through their noise.
const window_sizes = [32, 64, 128, 256, 512, 1024, 2048]

// Roughly how many bits it takes to describe an exception, where a day of a pattern takes one.
pub const exception_cost = 12

pub data Candidate { cycle: Cycle, reach: Span }

// Returns the candidates in the order of their first days. Every day is within reach of some.
pub fn propose(calendar: Calendar) -> List<Candidate> {
  whole = calendar.span()

  // Every pattern starts on day 0, so windows that see the same cycle give the same key.
  var reaches = Map<Bits, List<Span>>()
  for is_home in [false, true] { reaches[Bits.filled_by(1, _ => is_home)] = [whole] }
  for window in windows(whole) {
    pattern = shortest_pattern(vote(calendar, window, likeliest_period(calendar, window)))
    around = Span { start: window.start - window.size(), end: window.end + window.size() }
    reaches.get_or_insert(pattern, []).push(around.overlap(whole))
  }

  var found = List<Candidate>()
  for pattern, places in reaches {
    for reach in merged(places) { found.push(Candidate { cycle: Cycle(0, pattern), reach }) }
  }

  found.sort_by_int(candidate => candidate.reach.start)
  found
}

fn windows(whole: Span) -> List<Span> {
  var found = List<Span>()
  for size in window_sizes {
    for start in whole.start..whole.end - size by size / 2 {
      found.push(Span { start, end: start + size })
    }

    // The two ends get a closer look, since a guess may fall back on the nearest piece.
    for quarters in 4..8 {
      end_size = min(size * quarters / 4, whole.size())
      found.push(Span { start: whole.start, end: whole.start + end_size })
      found.push(Span { start: whole.end - end_size, end: whole.end })
    }
  }

  found
}

// Returns the period that promises the shortest description of the window.
fn likeliest_period(calendar: Calendar, window: Span) -> Int {
  days = Bits.from_words(window.size(), at => calendar.word_at(window.start + at))
  var best = 1, best_cost = Int.max_value(), previous = 0
  for period in 1..=min(days.size, max_period) {
    differences = days.differences_at_shift(period)

    // Long runs match themselves at any small shift, so only a shift that improves the match
    // counts.
    if differences < previous {
      // An odd day differs from the periods before and after it, if the window has both.
      compared = days.size - period
      cost = period + exception_cost * differences * days.size / max(2 * compared, days.size)
      if cost < best_cost { (best, best_cost) = (period, cost) }
    }

    previous = differences
  }

  best
}

// Returns what most of the window's periods have on each day. A tie counts as away.
fn vote(calendar: Calendar, window: Span, period: Int) -> Bits {
  var lead = List.filled(period, 0), phase = window.start.floor_mod(period)
  for day in window.start..window.end {
    lead[phase] += 2 * Int(calendar.is_home(day)) - 1
    phase = if phase + 1 == period { 0 } else { phase + 1 }
  }

  Bits.filled_by(period, at => lead[at] > 0)
}

// Joins the spans that touch.
fn merged(places: [Span]) -> List<Span> {
  var joined = List<Span>()
  for span in places.sorted_by(place => place.start) {
    if joined.last() is some(last) and span.start <= last.end {
      joined[joined.size - 1] = Span { start: last.start, end: max(last.end, span.end) }
    } else {
      joined.push(span)
    }
  }

  joined
}
