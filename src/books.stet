// A family's rosters, by name.
import ./rosters { Roster }

pub data Book { people: Map<Text, Roster> = Map() }

pub type LookupError = nobody | unknown(Text)

pub LookupError is Shown {
  fn text(self) -> Text {
    match self {
      :nobody => "the book has no calendars"
      :unknown(name) => "the book has no calendar for {name}"
    }
  }
}

// Adds someone, or replaces their calendar.
pub fn Book.put(edit self, name: Str, take roster: Roster) {
  claim @people.get(name) is some(now) and now.recorded == (old roster).recorded
  claim every other: Text {
    other == name or @people.get(other) == (old @people).get(other)
  }

  // A new calendar doesn't wipe out their one-time changes.
  claim if (old @people).get(name) is some(was) {
    @people.get(name) is some(now) and now.changes == was.changes
  }

  if @people.get(name) is some(was) { roster.changes = was.changes }
  @people[name] = roster
}

pub fn Book.roster(self, name: Str) -> edit Roster fails LookupError {
  @people.get(name) else fail :unknown(name)
}

pub fn Book.remove(edit self, name: Str) fails LookupError {
  if not @people.has(name) { fail :unknown(name) }
  @people.retain((other, _) => other != name)
}
