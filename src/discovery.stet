// Compresses a calendar. Of all the ways to cover it with the candidate cycles, this finds the one
// whose pieces and exceptions take the least room, in one pass (the Viterbi algorithm).
import ./bit_rows { low_bits }
import ./calendars { Calendar }
import ./candidates { Candidate, exception_cost }
import ./cycles { Cycle }
import ./pieces { Piece }
import ./spans { Span }
import ./timelines { Timeline }

// Roughly how many bits it takes to describe a piece, apart from its pattern and its exceptions.
const piece_cost = 32

pub fn compress(calendar: Calendar) -> Timeline {
  claim reads_back(result, calendar)

  proposed = candidates.propose(calendar)
  choices = choose(calendar, proposed)
  var chosen = List<Piece>(), end = calendar.span().end
  while end > calendar.start {
    choice = choices[end - 1 - calendar.start]
    chosen.push(
      piece_following(calendar, Span { start: choice.start, end }, proposed[choice.candidate].cycle)
    )
    end = choice.start
  }

  chosen.reverse()
  timeline = Timeline(chosen)
  if not reads_back(timeline, calendar) { panic("the compressed calendar doesn't read back") }
  timeline
}

pub spec fn has_calendar(timeline: Timeline, calendar: Calendar) -> Bool {
  timeline.span().start == calendar.start
    and timeline.span().end == calendar.start + calendar.days.size
    and every day in calendar.start..calendar.start + calendar.days.size {
      timeline.home_on(day) == calendar.days.bit(day - calendar.start)
    }
}

pub fn reads_back(timeline: Timeline, calendar: Calendar) -> Bool {
  claim if result { has_calendar(timeline, calendar) }

  span = calendar.span()
  timeline.span() == span
    and every day in span.start..span.end { timeline.is_home(day) == calendar.is_home(day) }
}

// The last piece of a way to cover the days so far. It's kept small, since each day has one.
data Choice { candidate: u32, start: i32 }

// The cheapest way to cover the days so far that ends in one particular candidate.
data Track {
  choice: Choice,
  cost: Int,
  cost_to_start: Int,
  misses: u64 = 0,  // The days of the current 64 that the candidate gets wrong.
}

// Returns, for each day, the last piece of the cheapest way to cover the calendar through that day.
fn choose(calendar: Calendar, proposed: [Candidate]) -> List<Choice> {
  whole = calendar.span()
  var choices = List<Choice>(), tracks = List<Track>(), next = 0, cheapest = 0
  choices.reserve(whole.size())
  for start in whole.start..whole.end by 64 {
    tracks.retain(track => proposed[track.choice.candidate].reach.end > start)
    while next < proposed.size and proposed[next].reach.start < start + 64 {
      cost_to_start = piece_cost + proposed[next].cycle.period
      choice = Choice { candidate: u32(next), start: i32(start) }
      tracks.push(Track { choice, cost: cheapest + cost_to_start, cost_to_start })
      next += 1
    }

    for edit track in tracks {
      track.misses = proposed[track.choice.candidate].cycle.word_at(start) ^ calendar.word_at(start)
    }

    for day in start..min(start + 64, whole.end) {
      best = advance(edit tracks, i32(day), cheapest)
      cheapest = tracks[best].cost
      choices.push(tracks[best].choice)
    }
  }

  choices
}

// Has each track cover one more day, by its present piece or by a new one after the cheapest way to
// get here. Returns the position of the track that's then the cheapest.
fn advance(edit tracks: [Track], day: i32, cheapest: Int) -> Int {
  var best = 0, best_cost = Int.max_value()
  for at, edit track in tracks {
    if cheapest + track.cost_to_start < track.cost {
      track.cost = cheapest + track.cost_to_start
      track.choice.start = day
    }

    track.cost += exception_cost * Int(track.misses & 1)
    track.misses >>= 1
    if track.cost < best_cost { (best, best_cost) = (at, track.cost) }
  }

  best
}

// Returns a piece that has an exception for each day that the cycle gets wrong.
pub fn piece_following(calendar: Calendar, span: Span, cycle: Cycle) -> Piece {
  var piece = Piece(span, Cycle(span.start, cycle.pattern_from(span.start)))
  for start in span.start..span.end by 64 {
    var misses = low_bits(cycle.word_at(start) ^ calendar.word_at(start), min(span.end - start, 64))
    while misses != 0 {
      day = start + misses.trailing_zeros()
      piece.set(day, calendar.is_home(day))
      misses &= misses - 1
    }
  }

  piece
}
