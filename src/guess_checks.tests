// Ways to check the guess for a picture, which the tests of projection and schools share.
import ./discovery
import ./ends { Direction }
import ./plain_rule { PlainPiece, Reason }
import ./projection { project }
import ./samples { calendar_of, picture_of, worked }

// Returns a picture of the days just before or just after a calendar.
pub fn projected(picture: Str, direction: Direction, size: Int) -> Text {
  calendar = calendar_of(picture)
  cycle = project(calendar, discovery.compress(calendar), direction)
  start = if direction is :earlier { -size } else { picture.size }
  picture_of(size, at => cycle.is_home(start + at))
}

// Expects the pattern, with a turn starting on day 0, for over a year beyond each end.
pub fn expect_in_step(picture: Str, pattern: Str) {
  expect projected(picture, :later, 400) == worked(pattern, 400, start: picture.size)
  expect projected(picture, :earlier, 400) == worked(pattern, 400, start: -400)
}

// Expects the pattern to start where the calendar ends, and the same with both of them backwards.
pub fn expect_next(picture: Str, pattern: Str) {
  expect projected(picture, :later, 400) == worked(pattern, 400)
  expect backwards(projected(backwards(picture), :earlier, 400)) == worked(pattern, 400)
}

// Compares the calendar's later end with the model, and then the earlier end of its mirror image.
pub fn expect_whole_rule(picture: Str) -> Reason {
  (later, reason) = plain_rule.next_days(picture, plain_pieces(picture, :later), 800)
  expect projected(picture, :later, 800) == later

  mirrored = backwards(picture)
  (earlier, _) = plain_rule.next_days(picture, plain_pieces(mirrored, :earlier), 800)
  expect backwards(projected(mirrored, :earlier, 800)) == earlier
  reason
}

// Returns the pieces of a calendar, as they look when facing one of its ends.
pub fn plain_pieces(picture: Str, direction: Direction) -> List<PlainPiece> {
  var found = List<PlainPiece>()
  for piece in discovery.compress(calendar_of(picture)).pieces {
    (start, end) = (piece.span.start, piece.span.end)
    (first, step) = if direction is :later { (start, 1) } else { (end - 1, -1) }
    turn = picture_of(piece.cycle.period, at => piece.cycle.is_home(first + step * at))
    if direction is :later {
      found.push(PlainPiece { start, end, turn })
    } else {
      found.insert(0, PlainPiece { start: picture.size - end, end: picture.size - start, turn })
    }
  }

  found
}

pub fn backwards(picture: Str) -> Text { picture.bytes.reversed().utf8_lossy() }
