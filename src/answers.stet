// Answers questions about the days that several people have at home together.
import ./books { Book, LookupError }
import ./labels
import ./runs
import ./spans { Span }
import ./timelines { Timeline }

pub type Together {
  timeline: Timeline,
  recorded: Span,  // The days that are in everyone's calendar. Any other day is projected.
}

// Combines these people's cycles over a span.
pub fn Together.new(book: Book, names: [Text], span: Span) -> Together fails LookupError {
  // A day that's beyond anyone's calendar never passes for a recorded one.
  claim if succeeds {
    every day: Int { result.recorded.has(day) == all_recorded(book, names, day) }
  }

  first = book.roster(names.first() else fail :nobody)
  var timeline = first.timeline(span), recorded = first.recorded.span()
  for at in 1..names.size {
    invariant every day: Int { recorded.has(day) == all_recorded(book, names[..at], day) }

    roster = book.roster(names[at])
    timeline = timeline.shared_with(roster.timeline(span))
    recorded = recorded.overlap(roster.recorded.span())
  }

  Together { timeline, recorded }
}

spec fn all_recorded(book: Book, names: [Text], day: Int) -> Bool {
  every name in names {
    book.people.get(name) is some(roster)
      and roster.recorded.span().start <= day < roster.recorded.span().end
  }
}

pub fn Together.count(self) -> Text {
  span = @timeline.span()
  total = @timeline.count(span)
  var answer = "{total.with_noun("day", "days")} together from {@dates()}"
  if span.overlap(@recorded) != span {
    known = @timeline.count(@recorded)
    answer.add(": {known.with_commas()} recorded, {(total - known).with_commas()} projected")
  }

  answer
}

pub fn Together.nth(self, n: Int) -> Text? { labels.date(try @timeline.nth(n), @recorded) }

pub fn Together.next_run(self, size: Int) -> Text? {
  labels.dates(try runs.find_first(@timeline, size), @recorded)
}

// Names the days that a search covers.
pub fn Together.dates(self) -> Text { labels.dates(@timeline.span(), @recorded) }
