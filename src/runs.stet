// Finds unbroken runs of days at home, such as a free week.
import ./cycles { Cycle }
import ./pieces { Piece }
import ./spans { Span }
import ./timelines { Timeline }

// Returns the first `size` days in a row that are all at home.
pub fn find_first(timeline: Timeline, size: Int) -> Span? {
  require size >= 1

  var search = Search { size, start: timeline.span().start }
  for piece in timeline.pieces {
    search.cross_piece(piece)
    if search.fits_before(piece.span.end) {
      return Span { start: search.start, end: search.start + size }
    }
  }

  none
}

// `start` is the day after the latest day away. It stops moving once the run there is long enough.
type Search { size: Int, start: Int }

fn Search.fits_before(self, day: Int) -> Bool { day - @start >= @size }

fn Search.cross_piece(edit self, piece: Piece) {
  var start = piece.span.start
  for exception in piece.exceptions {
    @cross_cycle(piece.cycle, Span { start, end: exception.day })
    if @fits_before(exception.day) { return }
    start = exception.day + 1
    if piece.cycle.is_home(exception.day) { @start = start }
  }

  @cross_cycle(piece.cycle, Span { start, end: piece.span.end })
}

// Crosses a span that has no exceptions, and looks at no more than about three periods of it.
fn Search.cross_cycle(edit self, cycle: Cycle, span: Span) {
  var away = cycle.find(false, span) else return
  while not @fits_before(away) {
    // By the second period every run of the cycle has proved too short. Only the span's last run
    // could still do, by carrying on past the end.
    if away >= span.start + cycle.period { away += (span.end - 1 - away).round_down(cycle.period) }

    @start = cycle.find(true, Span { start: away, end: span.end }) else span.end
    away = cycle.find(false, Span { start: @start, end: span.end }) else return
  }
}
