import ./samples { bits_of, mine, weekdays }

expect parse("14a7h") == bits_of(mine)
expect parse(each(".....HH", "5a2h", "5.2H", "aa3.h1H", "05a002h")) == bits_of(weekdays)
expect parse("h") == bits_of("H") and parse("a") == bits_of(".")
expect parse(each("366h", "365hh", "h".repeat(366))) == bits_of("H".repeat(366))

expect parse(
  each("A", "x", "7", "14a7", "14a0", "5a 2h", "-1h", "+1h", "1,0h", "٣h")
) fails :bad_mark

expect parse(each("0h", "00h", "5a0h", "0a2h")) fails :zero_count
expect parse(each("", "367h", "366ha", "h".repeat(367), "18446744073709551617h")) fails :bad_total

type Count = Int where 1 <= it <= 150
type Mark = Int where 0 <= it <= 3

test "any row of marks is spelled out, if it totals 1 to 366 days" (row: List<(Count?, Mark)>) {
  var text = "", picture = ""
  for (count, mark) in row {
    if count is some(number) { text.add("{number}") }
    text.add(["a", ".", "h", "H"][mark])
    picture.add([".", ".", "H", "H"][mark].repeat(count else 1))
  }

  if 1 <= picture.size <= 366 {
    expect parse(text) == bits_of(picture)
  } else {
    expect parse(text) fails :bad_total
  }
}
