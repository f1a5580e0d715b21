import random
import ./samples { calendar_of, day_of, picture_of, written }

fn message(text: Str) -> Text {
  _ = parse(text) catch e { return "{e}" }
  "accepted"
}

test "every form of line" {
  text = "# Sam\n\n2028-02-27 away\r\n2028-02-28,home,home,,\n\t2028-03-01 away home# swap"
  expect parse(text) == calendar_of(".HH.H", day_of("2028-02-27"))
  expect parse(concat([byte_order_mark, text])) == parse(text)
}

test "a calendar is read as it was written" (first: Bool, rest: List<Bool>, start: i16) {
  days = [first] + rest
  picture = picture_of(days.size, at => days[at])
  expect parse(written(picture, "{Date.from_day_number(start)}")) == calendar_of(picture, start)
}

// The claims on `parse` say what an accepted calendar holds, but not that a good one is accepted.
test "a calendar is accepted however it's laid out" (seed: u64, start: i16) {
  var rng = random.new(seed), text = "", picture = ""
  gaps = [" ", ",", "\t", " ,\t "]
  endings = ["\n", "\r\n", ",\n", "# home\n", " #2027-01-04 away\r\n", "\n\n", "\n # away\n"]
  for _ in 0..rng.between(1, 20) {
    if rng.below(4) == 0 { text.add(gaps[rng.below(gaps.size)]) }
    text.add("{Date.from_day_number(start + picture.size)}")
    for _ in 0..rng.between(1, 10) {
      (word, day) = [("home", "H"), ("away", ".")][rng.below(2)]
      text.add(gaps[rng.below(gaps.size)] + word)
      picture.add(day)
    }

    text.add(endings[rng.below(endings.size)])
  }

  expect parse(text) == calendar_of(picture, start)
  expect parse(text.trim_end()) == calendar_of(picture, start)
}

test "a mistake is reported with its line" {
  expect message(each("", "# nothing\n")) == "the calendar has no days"
  expect message(each("2027-02-29 home", "home", "2027-01-041 home", "2027-01-04home"))
    == "line 1: expected a date, such as 2027-01-04"
  expect message(each("\n2027-01-04", "\n2027-01-04 night", "\n2027-01-04 home homeaway"))
    == "line 2: expected home or away for each day"
}

test "no day may be left out or given twice" {
  expect message("2027-01-04 home\n2027-01-06 home") == "line 2: 2027-01-05 has to come next"
  expect message("2027-01-04 home home\n2027-01-05 away")
    == "line 2: 2027-01-05 is repeated or out of order"
}

test "the first and last dates" {
  expect message(each("0000-01-01 home", "9999-12-31 home")) == "accepted"
  expect message("9999-12-31 home home") == "line 1: there's no date after 9999-12-31"
}

test "a blank cell doesn't move the days after it" {
  expect message(each("2027-01-04,away,away,,away,away,home,home", "2027-01-04\t\t\taway\thome"))
    == "line 1: expected home or away for each day"
}

// Expects the text to be refused, or else to give just the days that were entered, on their dates.
fn expect_no_misreading(text: Str, entered: Map<Int, Bool>) {
  calendar = parse(text) catch _ { return }
  days = List.filled_by(calendar.days.size, at => calendar.start + at)
  expect Map.of(days, day => (day, calendar.is_home(day))) == entered
}

test "each cell of a spreadsheet keeps its column's date, whichever are blank" (seed: u64) {
  var rng = random.new(seed), text = "", entered = Map<Int, Bool>()
  gap = [",", "\t", ", ", " ,\t "][rng.below(4)]
  columns = rng.between(1, 7)
  for row in 0..rng.between(1, 3) {
    text.add("{Date.from_day_number(row * columns)}")
    for day in row * columns..(row + 1) * columns {
      cell = ["home", "away", "home", "away", "", " "][rng.below(6)]
      text.add(gap + cell)
      if not cell.is_blank() { entered[day] = cell == "home" }
    }

    text.add("\n")
  }

  expect_no_misreading(text, entered)
}

const errors: List<Text> = [
  "#N/A", "#REF!", "#VALUE!", "#DIV/0!", "#NAME?", "#NUM!", "#NULL!", "#ERROR!",
]

test "an error in any cell of a spreadsheet is refused, with its line" {
  var rows = List.filled_by(3, row => ["{Date.from_day_number(2 * row)}", "home", "away"])
  row = each(0..3)
  rows[row][each(0..3)] = errors[each(0..8)]
  (gap, ending) = each((",", "\r\n"), ("\t", "\n"), (" ", " # swap\n"))
  text = rows.map(cells => cells.join(gap)).join(ending)
  expect message(text) == "line {row + 1}: a cell has a spreadsheet's error, such as #N/A or #REF!"
}

test "a comment may mention an error, or look nearly like one" {
  error = errors[each(0..8)]
  comment = each("# was {error}", "#{error}", error.lower_ascii(), copy error[..error.size - 1])
  expect parse("{comment}\n1970-01-01,home,{comment}") == calendar_of("H")
}

test "any other error is a comment, and hides the days after it" {
  expect parse("1970-01-01,home,{each("#SPILL!", "#NV")},away") == calendar_of("H")
}

test "a comment doesn't swallow the lines after a bare CR" {
  expect message("2027-01-01 home # New Year\r2027-01-02 away\r2027-01-03 away\r")
    == "line 1: a line has to end with LF or CR LF, not CR alone"
}

test "no line is dropped, however the lines end" (seed: u64) {
  var rng = random.new(seed), text = "", entered = Map<Int, Bool>()
  endings = ["\n", "\r\n", "\r", "\r\r\n", "\n\r"]
  for day in 0..rng.between(1, 4) {
    if rng.below(4) == 0 { text.add("# heading" + endings[rng.below(endings.size)]) }
    entered[day] = rng.below(2) == 0
    text.add("{Date.from_day_number(day)} {if entered[day] { "home" } else { "away" }}")
    text.add(["", "#", " # swap"][rng.below(3)] + endings[rng.below(endings.size)])
  }

  expect_no_misreading(text, entered)
}
