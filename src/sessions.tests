// Runs random sessions of commands, and compares each answer with a day-by-day model.
import random
import time { Date }
import server/scenarios { CommandResult, run_command }
import ./samples { day_of, mine, picture_of, shifts, weekdays, written }
import ./scenes { printed, refused, without_book }

// A model of someone whose roster is plain to see, so that their projected days are known too.
data Person {
  turn: Text,
  start: Int,
  end: Int,
  swapped: Int,
  changes: Map<Int, Bool> = Map(),
  statements: List<Statement> = [],  // Every plan and unplan, oldest first.
}

data Statement { first: Int, last: Int?, picture: Text? }

fn Person.is_usually_home(self, day: Int) -> Bool {
  (@turn[day.floor_mod(@turn.size)] == 'H') != (day == @swapped)
}

fn Person.planned(self, day: Int) -> Bool? {
  if @start <= day < @end { return none }
  newest = try @statements.last_where(it => it.first <= day <= (it.last else day))
  picture = try newest.picture
  picture[(day - newest.first) % picture.size] == 'H'
}

fn Person.is_home(self, day: Int) -> Bool {
  @changes.get(day) else @planned(day) else @is_usually_home(day)
}

fn Person.line(self, day: Int) -> Text {
  usual = if @planned(day) else @is_usually_home(day) { "home" } else { "away" }
  marked([self], day) + match @changes.get(day) {
    some(true) => " home (changed, was {usual})\n"
    some(false) => " away (changed, was {usual})\n"
    none if @planned(day) is not none => " {usual} (planned)\n"
    none => " {usual}\n"
  }
}

fn Person.calendar(self) -> Text {
  written(picture_of(@end - @start, at => @is_usually_home(@start + at)), date_of(@start))
}

fn date_of(day: Int) -> Text { "{Date.from_day_number(day_of("2027-01-04") + day)}" }

fn is_recorded(people: [Person], day: Int) -> Bool { people.all(one => one.start <= day < one.end) }

fn marked(people: [Person], day: Int) -> Text {
  date_of(day) + if is_recorded(people, day) { "" } else { " (projected)" }
}

type Action = add | remove | undo | change_away | change_home

// Changes to home come twice as often, so that there are days together to find.
const actions: List<Action> = [:add, :remove, :undo, :change_away, :change_home, :change_home]

// A stranger has to be added first, and the last person can't be removed.
fn draw_action(edit rng: random.Rng, people: Map<Text, Person>, name: Str) -> Action {
  if not people.has(name) { return :add }
  action = actions[rng.below(actions.size)]
  if action is :remove and people.size == 1 { :change_home } else { action }
}

fn draw_person(edit rng: random.Rng) -> Person {
  turn = [mine, shifts, "...HH"][rng.below(3)]
  start = rng.below(30)
  Person { turn, start, end: start + rng.between(90, 110), swapped: start + rng.below(20) }
}

// Runs one command that changes the book, and does the same to the model.
fn take_random_step(edit rng: random.Rng, edit people: Map<Text, Person>) {
  name = ["ann", "bo", "cy"][rng.below(3)]
  action = draw_action(edit rng, people, name)
  first = rng.between(-20, 130)
  last = first + rng.below(20)
  match action {
    :add => {
      var person = draw_person(edit rng)
      if people.get(name) is some(was) {
        person.changes = was.changes
        person.statements = was.statements
      }

      _ = printed("add {name} -", input: person.calendar())
      people[name] = person
    }
    :remove => {
      expect printed("remove {name}") == ""
      _ = people.swap_remove(name)
    }
    :undo => {
      expect printed("undo {name} {date_of(first)} {date_of(last)}") == ""
      people[name].changes.retain((day, _) => day < first or day > last)
    }
    :change_away | :change_home => {
      place = if action is :change_home { "home" } else { "away" }
      expect printed("change {name} {place} {date_of(first)} {date_of(last)}") == ""
      for day in first..=last { people[name].changes[day] = action is :change_home }
    }
  }
}

// Runs `plan` or `unplan`, and does the same to the model.
fn take_planning_step(edit rng: random.Rng, edit people: Map<Text, Person>) {
  name = people.keys()[rng.below(people.size)]
  edit person = people[name]
  first = rng.between(-40, 130)
  last: Int? = if rng.below(4) == 0 { none } else { first + rng.below(20) }
  dates = date_of(first) + (last.map(day => " {date_of(day)}") else "")
  if rng.below(3) == 0 {
    expect printed("unplan {name} {dates}") == ""
    person.statements.push(Statement { first, last, picture: none })
    return
  }

  (pattern, picture) =
    [("14a7h", mine), ("5.HH", weekdays), ("haha", "H."), ("h", "H"), ("3a", ".")][rng.below(5)]
  end = last.map(day => marked([person], day)) else "9999-12-31 (projected)"
  var summary = "{name}: planned {marked([person], first)} to {end}"
  recorded = List
    .filled_by(person.end - person.start, at => person.start + at)
    .filter(day => first <= day <= (last else day))
  differing = recorded.count(
    day => person.is_usually_home(day) != (picture[(day - first) % picture.size] == 'H')
  )
  if not recorded.is_empty() {
    summary.add(", recorded days that differ: {differing} of {recorded.size}")
  }

  expect printed("plan {name} {pattern} {dates}") == "{summary}\n"
  person.statements.push(Statement { first, last, picture })
}

// Asks each kind of question about these people, who are chosen by the options in `who`.
fn expect_answers(edit rng: random.Rng, people: [Person], who: Str) {
  first = rng.between(-30, 140)
  last = first + rng.below(100)

  // After day 150 the rosters and plans only repeat, and they're back in step every 840 days. So if
  // they share any day after that, these days have the 30th.
  shared = List
    .filled_by(200 + 30 * 840, at => first + at)
    .filter(day => people.all(one => one.is_home(day)))

  total = shared.count(day => day <= last)
  recorded = shared.count(day => day <= last and is_recorded(people, day))
  dates = "{marked(people, first)} to {marked(people, last)}"
  var count = "{total.with_noun("day", "days")} together from {dates}"
  if not is_recorded(people, first) or not is_recorded(people, last) {
    count.add(": {recorded} recorded, {total - recorded} projected")
  }

  expect printed("count {date_of(first)} {date_of(last)}{who}") == "{count}\n"

  n = rng.between(1, 30)
  not_found =
    refused("there's none from {marked(people, first)} to 9999-12-31 (projected)", exit_code: 1)
  expect run_command("book nth {n} --from {date_of(first)}{who}")
    == if n <= shared.size {
      CommandResult { stdout: nth_line(people, first, shared[..n]) }
    } else {
      not_found
    }

  days = rng.between(1, 8)
  free = run_command("book free --days {days} --from {date_of(first)}{who}")
  var expected = not_found
  for at, day in reverse shared {
    if shared.get(at + days - 1) == day + days - 1 {
      expected = CommandResult {
        stdout: "{marked(people, day)} to {marked(people, day + days - 1)}\n",
      }
    }
  }

  expect free == expected

  listed = shared.filter(day => day <= last)
  breaks = "breaks {date_of(first)} {date_of(last)}{who}"
  expect printed(breaks) == break_lines(people, listed, 1)
  expect printed("{breaks} --days {days}") == break_lines(people, listed, days)
}

// Returns the answer to a search from `first` that stops at the last of these days.
fn nth_line(people: [Person], first: Int, days: [Int]) -> Text {
  found = days[days.size - 1]
  if is_recorded(people, first) or not is_recorded(people, found) {
    return "{marked(people, found)}\n"
  }

  recorded = days.count(day => is_recorded(people, day))
  "{date_of(found)}: {recorded} recorded, {days.size - recorded} projected\n"
}

// Returns a line for each row of these days that has no such day just before or after it.
fn break_lines(people: [Person], days: [Int], fewest: Int) -> Text {
  var lines = "", row = List<Int>()
  for day in days {
    row.push(day)
    if days.has(day + 1) { continue }
    mark = if row.all(one => is_recorded(people, one)) { "" } else { ",projected" }
    if row.size >= fewest {
      lines.add("{date_of(row[0])},{date_of(day)},{row.size}{mark}\n")
    }

    row.clear()
  }

  lines
}

// Takes random steps, each followed by a plan or an unplan if there are to be plans. Then it asks
// about everyone, about some of them, and for each one's days.
fn expect_session(seed: u64, steps: Int, has_plans: Bool) {
  var rng = random.new(seed), people = Map<Text, Person>()
  for _ in 0..steps {
    take_random_step(edit rng, edit people)
    if has_plans { take_planning_step(edit rng, edit people) }
  }

  expect_answers(edit rng, people.values(), "")
  named = people.keys().last_items(rng.between(1, 2))
  who = named.map(name => " --who {name}").join("")
  expect_answers(edit rng, named.map(name => people[name]), who)
  for name, person in people {
    expect printed("days {name} {date_of(-45)} {date_of(174)}")
      == List.filled_by(220, at => person.line(at - 45)).join("")
  }
}

test "after any commands, each answer is the one that the calendars give day by day" (seed: u64)
    with scenarios {
  set_time_limit(120s)
  without_book(() => expect_session(seed, steps: 10, has_plans: false))
}

test "after any plans too, each day and each answer is the model's" (seed: u64) with scenarios {
  set_time_limit(120s)
  without_book(() => expect_session(seed, steps: 7, has_plans: true))
}
