// A family's rosters, by name.
import ./rosters { Roster }
import ./spans { Span }

pub data Book { people: Map<Text, Roster> = Map() }

pub type LookupError = nobody | unknown(Text)

pub LookupError is Shown {
  fn text(self) -> Text {
    match self {
      :nobody => "the book has no calendars"
      :unknown(name) => "the book has no calendar for {name}"
    }
  }
}

// Adds someone, or replaces their calendar.
pub fn Book.put(edit self, name: Str, take roster: Roster) {
  claim @people.get(name) is some(now) and now.recorded == (old roster).recorded
  claim is_only_change(old self, self, name)

  // A new calendar brings its own projections.
  claim @people.get(name) is some(now)
    and identical(now.earlier, (old roster).earlier)
    and identical(now.later, (old roster).later)

  // A new calendar doesn't wipe out their one-time changes.
  claim if (old @people).get(name) is some(was) {
    @people.get(name) is some(now) and now.changes == was.changes
  } else {
    identical(@people.get(name), old roster)
  }

  if @people.get(name) is some(was) { roster.copy_changes(was) }
  @people[name] = roster
}

pub fn Book.roster(self, name: Str) -> edit Roster fails LookupError {
  @people.get(name) else fail :unknown(name)
}

// Gives each day of the span a one-time change, or with none, takes their changes away.
pub fn Book.change(edit self, name: Str, span: Span, is_home: Bool?) fails LookupError {
  claim succeeds == (old @people).has(name)
  claim is_only_change(old self, self, name)
  claim if (old @people).get(name) is some(was) {
    @people.get(name) is some(now)
      and identical((now.recorded, now.earlier, now.later), (was.recorded, was.earlier, was.later))
      and every day: Int {
        now.changes.get(day) == if span.has(day) { is_home } else { was.changes.get(day) }
      }
  }

  @roster(name).change(span, is_home)
}

pub fn Book.remove(edit self, name: Str) fails LookupError {
  claim succeeds == (old @people).has(name) and not @people.has(name)
  claim is_only_change(old self, self, name)

  if not @people.has(name) { fail :unknown(name) }
  @people.retain((other, _) => other != name)
}

// Whether everyone else is just as they were, and nobody else has come or gone.
pub spec fn is_only_change(before: Book, after: Book, name: Str) -> Bool {
  every other: Text {
    other == name or identical(after.people.get(other), before.people.get(other))
  }
}
