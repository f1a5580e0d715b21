// roster BOOK COMMAND
//
// This is the command line, and the only module that touches files.
import cli
import error
import io
import system
import time { Date }
import zone
import ./answers { Together }
import ./books { Book }
import ./calendars
import ./discovery
import ./labels
import ./listing
import ./patterns
import ./rosters { Roster }
import ./spans { Span, all_dates }
import ./storage

// No command writes a file except by `update`.
claim never uses files except [files.read, update]

// Keeps calendars in the file BOOK as cycles and exceptions, and finds the days at home together.
data Options { book: cli.File, command: Command }

Options is cli.Cli { book as "BOOK", command as "COMMAND" }

type Command =
  | add(name: Name, calendar: cli.FileOrDash)     // add someone's calendar, or replace it
  | days(name: Name, first: Date?, last: Date?)   // print their calendar, one day or a span
  | cycles(name: Name?)                           // show the cycles, exceptions and plans
  | change(name: Name, Change)                    // make a one-time change, to home or away
  | undo(name: Name, first: Date, last: Date?)    // take back the changes to a day or a span
  | plan(name: Name, Plan)                        // state a pattern, until LAST or for good
  | unplan(name: Name, first: Date, last: Date?)  // take the plans off, until LAST or for good
  | remove(name: Name)                            // remove someone's calendar, plans and changes
  | count(first: Date, last: Date, Count)         // count the days together in a span
  | nth(n: Positive, Nth)                         // find the Nth day together
  | free(Free)                                    // find the next free week together
  | breaks(first: Date, last: Date, Breaks)       // list the breaks together, for a spreadsheet

data Change { place: Place, first: Date, last: Date? }
type Place = home | away

Change is cli.Cli { place as "PLACE", first as "FIRST", last as "LAST" }

data Plan {
  pattern: Text,  // such as 14a7h or .....HH, where a or a dot is away, and h or H is home
  first: Date,
  last: Date?,
}

Plan is cli.Cli { pattern as "PATTERN", first as "FIRST", last as "LAST" }

data Count {
  who: List<Name>,  // a person to include, rather than everyone
}

data Nth {
  from: Date?,      // the first day to look at, rather than today
  who: List<Name>,  // a person to include, rather than everyone
}

data Free {
  days: Positive = 7,  // how many days in a row
  from: Date?,         // the first day to look at, rather than today
  who: List<Name>,     // a person to include, rather than everyone
}

data Breaks {
  days: Positive = 1,  // the fewest days in a row to list
  who: List<Name>,     // a person to include, rather than everyone
}

type Positive = Int where it >= 1
type Name = Text where is_name(it), "a name can't be blank or have control characters"

fn is_name(text: Str) -> Bool {
  not text.is_blank() and not text.char_list().any(c => c.is_unsafe_to_print())
}

// A search found nothing among these dates.
data NotFound { dates: Text }

NotFound is Shown {
  fn text(self) -> Text { "there's none from {@dates}" }
}

fn main() -> u8 {
  options = cli.read<Options>("roster") catch e { return cli.report(e) }
  run(options.book.path(), options.command) catch e {
    return io.report(if e is NotFound(_) { 1 } else { 2 }, "roster: {system.unquoted_line("{e}")}")
  }

  0
}

fn run(path: Path, command: Command) {
  // Asking never changes the book, and no command saves it twice.
  claim if command is not :add(..)
      | :change(..)
      | :undo(..)
      | :plan(..)
      | :unplan(..)
      | :remove(..) {
    update never called
  }

  claim update.calls.size <= 1

  match command {
    :add(name, calendar) => add(path, name, calendar.path())
    :days(name, first, last) => {
      book = load(path)
      roster = book.roster(name)
      print_days(
        roster,
        if first is some(date) { span_or_one_day(date, last) } else { roster.recorded.span() },
      )
    }
    :cycles(only) => {
      book = load(path)
      for name in if only is some(name) { [name] } else { book.people.keys() } {
        for line in listing.describe(name, book.roster(name)) { Console.print(line) }
      }
    }
    :change(name, to) =>
      change_days(path, name, span_or_one_day(to.first, to.last), to.place is :home)
    :undo(name, first, last) => change_days(path, name, span_or_one_day(first, last), none)
    :plan(name, to) => plan(path, name, to.pattern, span_or_for_good(to.first, to.last))
    :unplan(name, first, last) => unplan(path, name, span_or_for_good(first, last))
    :remove(name) => update(path, (edit book) => book.remove(name))
    :count(first, last, options) => {
      Console.print(combine(path, options.who, span_or_one_day(first, last)).count())
    }
    :nth(n, options) => {
      together = combine(path, options.who, onward(options.from))
      Console.print(together.nth(n) else fail NotFound { dates: together.dates() })
    }
    :free(options) => {
      together = combine(path, options.who, onward(options.from))
      Console.print(together.next_run(options.days) else fail NotFound { dates: together.dates() })
    }
    :breaks(first, last, options) => {
      together = combine(path, options.who, span_or_one_day(first, last))
      for days in together.breaks(options.days) { Console.print(together.break_line(days)) }
    }
  }
}

fn combine(path: Path, who: [Text], span: Span) -> Together {
  // The answer is about this span of the saved book, and about everyone unless some were named.
  claim if succeeds {
    result.timeline.span() == span and any load(from) returned book {
      from == path
        and identical(result.family.book, book)
        and result.family.names == if who.is_empty() { book.people.keys() } else { who }
    }
  }

  book = load(path)
  Together(book, if who.is_empty() { book.people.keys() } else { who }, span)
}

fn add(path: Path, name: Str, calendar: Path?) {
  // A bad calendar saves nothing, and a good one is added with just the days that were parsed.
  claim before update(_, _) { calendars.parse returned _ }
  claim before Book.put(_, added, roster) {
    added == name
      and any calendars.parse(_) returned parsed { discovery.has_calendar(roster.recorded, parsed) }
  }

  roster = Roster(calendars.parse(io.reader_or_stdin(calendar).read_all()))
  update(path, (edit book) => book.put(name, roster))
  Console.print(listing.summary(name, roster))
}

fn change_days(path: Path, name: Str, span: Span, is_home: Bool?) {
  update(path, (edit book) => book.change(name, span, is_home))
}

fn plan(path: Path, name: Str, text: Str, span: Span) {
  // A bad pattern saves nothing, and a good one is planned for just that person and span.
  claim before update(_, _) { patterns.parse returned _ }
  claim before Book.plan(_, person, days, pattern) {
    person == name
      and days == span
      and any patterns.parse(_) returned parsed { identical(pattern, parsed) }
  }

  pattern = patterns.parse(text)
  var summary = ""
  update(path, (edit book) => {
    book.plan(name, span, pattern)
    summary = listing.plan_summary(name, book.roster(name), span)
  })

  Console.print(summary)
}

fn unplan(path: Path, name: Str, span: Span) {
  update(path, (edit book) => book.plan(name, span, none))
}

fn print_days(roster: Roster, span: Span) {
  for day in span.start..span.end { Console.print(labels.day_line(roster, day)) }
}

// With no last date, the span is one day.
fn span_or_one_day(first: Date, last: Date?) -> Span {
  claim if succeeds {
    result.start == first.day_number() and result.end == (last else first).day_number() + 1
  }

  through = last else first
  if through.is_before(first) { fail error.other("the last date is before the first") }
  Span.through(first, through)
}

// With no last date, the span runs through 9999-12-31.
fn span_or_for_good(first: Date, last: Date?) -> Span {
  claim if succeeds {
    result.start == first.day_number()
      and result.end == if last is some(date) { date.day_number() + 1 } else { all_dates.end }
  }

  span_or_one_day(first, last else Date.from_day_number(all_dates.end - 1))
}

// Returns every day from this one on, or from today.
fn onward(from: Date?) -> Span {
  first = from else zone.local(system.time_zone()).to_local(Clock.now()).date
  Span { start: first.day_number(), end: all_dates.end }
}

fn load(path: Path) -> Book { storage.decode(io.read(path)) }

// Every command that saves goes through here. Runs take turns, and each saves all or nothing.
fn update<E>(path: Path, change: fn(edit Book) fails E) {
  io.update(path, contents => {
    // A file that can't be read as a book is never replaced.
    claim if succeeds and contents is some(saved) { storage.decode(saved) succeeds }

    var book = if contents is some(saved) { storage.decode(saved) } else { Book {} }
    change(edit book)
    storage.encode(book)
  })
}
