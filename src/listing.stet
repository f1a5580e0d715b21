// Describes how a roster is stored.
import ./labels
import ./rosters { Roster }

pub fn summary(name: Str, roster: Roster) -> Text {
  span = roster.recorded.span()
  days = span.size().with_noun("day", "days")
  pieces = roster.recorded.pieces.size.with_noun("piece", "pieces")
  exception_count = roster.recorded.pieces.sum(piece => piece.exceptions.size)
  exceptions = exception_count.with_noun("exception", "exceptions")
  "{name}: {days} from {labels.dates(span, span)}, in {pieces} with {exceptions}"
}
