// Helpers for the tests that run the real main on a simulated machine.
import server/scenarios { CommandResult, run_command }
import ./main
import ./samples { flipped, mine, shifts, written }

// Sam's calendar ends on 2027-03-28, and Jo's on 2027-03-21.
pub fn sam() -> Text { written(flipped(mine.repeat(4), [26]), "2027-01-04") }
pub fn jo() -> Text { written(shifts.repeat(10), "2027-01-01") }

// Runs a test's commands on a machine that has both calendars, and a book with Sam's in it.
pub fn with_book(scene: fn()) {
  scenarios.run(main.main, autostart: false, files: [("sam.txt", sam()), ("jo.txt", jo())], () => {
    expect printed("add sam sam.txt")
      == "sam: 84 days from 2027-01-04 to 2027-03-28, in 1 piece with 1 exception\n"
    scene()
  })
}

// Runs a test's commands on a machine that has no book yet.
pub fn without_book(scene: fn()) { scenarios.run(main.main, autostart: false, scene) }

// Returns the output of a command on the book, which has to succeed.
pub fn printed(command: Str, input: Str = "") -> Text {
  outcome = run_command("book {command}", input: input)
  expect outcome.exit_code == 0 and outcome.stderr == ""
  outcome.stdout
}

// Adds a calendar that starts on `first`, and returns what's printed.
pub fn added(name: Str, first: Str, picture: Str) -> Text {
  printed("add {name} -", input: written(picture, first))
}

pub fn refused(message: Str, exit_code: u8 = 2) -> CommandResult {
  CommandResult { exit_code, stderr: "roster: {message}\n" }
}
