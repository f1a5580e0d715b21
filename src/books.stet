// A family's rosters, by name.
import ./patterns { Pattern }
import ./plans
import ./rosters { Roster }
import ./spans { Span }

pub data Book { people: Map<Text, Roster> = Map() }

pub type LookupError = nobody | unknown(Text)

pub LookupError is Shown {
  fn text(self) -> Text {
    match self {
      :nobody => "the book has no calendars"
      :unknown(name) => "the book has no calendar for {name}"
    }
  }
}

// Adds someone, or replaces their calendar.
pub fn Book.put(edit self, name: Str, take roster: Roster) {
  claim @people.get(name) is some(now) and now.recorded == (old roster).recorded
  claim is_only_change(old self, self, name)

  // A new calendar brings its own projections.
  claim @people.get(name) is some(now)
    and identical(now.earlier, (old roster).earlier)
    and identical(now.later, (old roster).later)

  // A new calendar doesn't wipe out their one-time changes, or any part of their plans.
  claim if (old @people).get(name) is some(was) {
    @people.get(name) is some(now)
      and now.changes == was.changes
      and identical(now.plans, was.plans)
  } else {
    identical(@people.get(name), old roster)
  }

  if @people.get(name) is some(was) { roster.copy_plans_and_changes(was) }
  @people[name] = roster
}

pub fn Book.roster(self, name: Str) -> edit Roster fails LookupError {
  @people.get(name) else fail :unknown(name)
}

// Gives each day of the span a one-time change, or with none, takes their changes away.
pub fn Book.change(edit self, name: Str, span: Span, is_home: Bool?) fails LookupError {
  claim succeeds == (old @people).has(name)
  claim is_only_change(old self, self, name)
  claim if (old @people).get(name) is some(was) {
    @people.get(name) is some(now)
      and identical((now.recorded, now.earlier, now.later), (was.recorded, was.earlier, was.later))
      and identical(now.plans, was.plans)
      and every day: Int {
        now.changes.get(day) == if span.has(day) { is_home } else { was.changes.get(day) }
      }
  }

  @roster(name).change(span, is_home)
}

// Plans the span with a pattern that starts on its first day, or with none, unplans it.
pub fn Book.plan(edit self, name: Str, span: Span, pattern: Pattern?) fails LookupError {
  claim succeeds == (old @people).has(name)
  claim is_only_change(old self, self, name)
  claim if (old @people).get(name) is some(was) {
    @people.get(name) is some(now)
      and identical((now.recorded, now.earlier, now.later), (was.recorded, was.earlier, was.later))
      and identical(now.changes, was.changes)
      and every day: Int {
        now.plans.home_on(day)
          == if span.has(day) {
            plans.stated(pattern, span.start, day)
          } else {
            was.plans.home_on(day)
          }
      }
  }

  // No answer moves for a recorded day, a changed one or one outside the span. Any other day
  // follows the pattern, or returns to the guess.
  claim if (old @people).get(name) is some(was) {
    @people.get(name) is some(now) and every day: Int {
      now.home_on(day)
        == if was.recorded.span().has(day) or was.changes.has(day) or not span.has(day) {
          was.home_on(day)
        } else {
          plans.stated(pattern, span.start, day) else was.home_unplanned_on(day)
        }
    }
  }

  @roster(name).plan(span, pattern)
}

pub fn Book.remove(edit self, name: Str) fails LookupError {
  claim succeeds == (old @people).has(name) and not @people.has(name)
  claim is_only_change(old self, self, name)

  if not @people.has(name) { fail :unknown(name) }
  @people.retain((other, _) => other != name)
}

// Whether everyone else is just as they were, and nobody else has come or gone.
pub spec fn is_only_change(before: Book, after: Book, name: Str) -> Bool {
  every other: Text {
    other == name or identical(after.people.get(other), before.people.get(other))
  }
}
