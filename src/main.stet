// roster BOOK COMMAND
//
// This is the command line, and the only module that touches files.
import cli
import error
import io
import system
import time { Date }
import ./books { Book }
import ./calendars
import ./labels
import ./listing
import ./rosters { Roster }
import ./spans { Span }
import ./storage

// Keeps calendars in the file BOOK as cycles and exceptions, and finds the days at home together.
data Options { book: cli.File, command: Command }

Options is cli.Cli { book as "BOOK", command as "COMMAND" }

type Command =
  | add(name: Name, calendar: cli.FileOrDash)    // add someone's calendar, or replace it
  | days(name: Name, first: Date?, last: Date?)  // print their calendar, one day or a span

type Name = Text where is_name(it), "a name can't be blank or have control characters"

fn is_name(text: Str) -> Bool {
  not text.is_blank() and not text.char_list().any(c => c.is_unsafe_to_print())
}

fn main() -> u8 {
  options = cli.read<Options>("roster") catch e { return cli.report(e) }
  run(options.book.path(), options.command) catch e {
    return io.report(2, "roster: {system.unquoted_line("{e}")}")
  }

  0
}

fn run(path: Path, command: Command) {
  match command {
    :add(name, calendar) => add(path, name, calendar.path())
    :days(name, first, last) => {
      book = load(path)
      roster = book.roster(name)
      print_days(
        roster,
        if first is some(date) { span_of(date, last) } else { roster.recorded.span() },
      )
    }
  }
}

fn add(path: Path, name: Str, calendar: Path?) {
  roster = Roster(calendars.parse(io.reader_or_stdin(calendar).read_all()))
  update(path, (edit book) => book.put(name, roster))
  Console.print(listing.summary(name, roster))
}

fn print_days(roster: Roster, span: Span) {
  for day in span.start..span.end { Console.print(labels.day_line(roster, day)) }
}

// With no last date, the span is one day.
fn span_of(first: Date, last: Date?) -> Span {
  through = last else first
  if through.is_before(first) { fail error.other("the last date is before the first") }
  Span.through(first, through)
}

fn load(path: Path) -> Book { storage.decode(io.read(path)) }

// Every command that saves goes through here. Runs take turns, and each saves all or nothing.
fn update<E>(path: Path, change: fn(edit Book) fails E) {
  io.update(path, contents => {
    var book = if contents is some(saved) { storage.decode(saved) } else { Book {} }
    change(edit book)
    storage.encode(book)
  })
}
