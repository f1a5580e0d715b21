// Compares whole answers with a model that goes through everyone's calendar day by day.
import random
import time { Date }
import ./calendars { Calendar }
import ./rosters { Roster }
import ./samples { random_calendar }
import ./storage

type Day = Int where -100 <= it <= 500
type Days = Int where 1 <= it <= 600
type People = Int where 1 <= it <= 3

// Only the choice of the projected cycles comes from the roster.
fn model_is_home(calendar: Calendar, changes: [(Int, Bool)], roster: Roster, day: Int) -> Bool {
  if changes.last_where(change => change.0 == day) is some(change) { return change.1 }
  if day < calendar.start { return roster.earlier.is_home(day) }
  if day >= calendar.start + calendar.days.size { return roster.later.is_home(day) }
  calendar.days.has(day - calendar.start)
}

fn model_is_recorded(supplied: [Calendar], day: Int) -> Bool {
  supplied.all(calendar => calendar.start <= day < calendar.start + calendar.days.size)
}

fn model_date(supplied: [Calendar], day: Int) -> Text {
  mark = if model_is_recorded(supplied, day) { "" } else { " (projected)" }
  "{Date.from_day_number(day)}{mark}"
}

test "every answer agrees with the model" (seed: u64, people: People, start: Day, size: Days) {
  var rng = random.new(seed), book = Book {}, supplied = List<Calendar>()
  var shared = List.filled_by(size, at => start + at)
  for person in 0..people {
    calendar = random_calendar(seed ^ u64(person), rng.below(100), 1 + rng.below(400))
    changes = List.filled_by(rng.below(30), _ => (rng.below(700) - 100, rng.below(3) > 0))
    var roster = Roster(calendar)
    for (day, is_home) in changes { roster.change(Span { start: day, end: day + 1 }, is_home) }
    shared.retain(day => model_is_home(calendar, changes, roster, day))
    book.put("{person}", roster)
    supplied.push(calendar)
  }

  last = start + size - 1
  saved = storage.decode(storage.encode(book))
  together = Together(saved, book.people.keys(), Span { start, end: last + 1 })

  var count = if shared.size == 1 { "1 day" } else { "{shared.size} days" }
  count.add(" together from {model_date(supplied, start)} to {model_date(supplied, last)}")
  if any day in start..last + 1 { not model_is_recorded(supplied, day) } {
    known = shared.count(day => model_is_recorded(supplied, day))
    count.add(": {known} recorded, {shared.size - known} projected")
  }

  expect together.count() == count
  for n in 1..=shared.size + 1 {
    expect together.nth(n) == shared.get(n - 1).map(day => {
      if model_is_recorded(supplied, start) or not model_is_recorded(supplied, day) {
        return model_date(supplied, day)
      }

      known = shared[..n].count(counted => model_is_recorded(supplied, counted))
      "{model_date(supplied, day)}: {known} recorded, {n - known} projected"
    })
  }

  for days in [1, 2, 3, 7, 30] {
    var expected: Text? = none
    for at, day in reverse shared {
      if shared.get(at + days - 1) == day + days - 1 {
        expected = "{model_date(supplied, day)} to {model_date(supplied, day + days - 1)}"
      }
    }

    expect together.next_run(days) == expected
  }
}
