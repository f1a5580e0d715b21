import ./samples { bits_of, calendar_of, flipped, mine, random_calendar, shifts }

type Start = Int where all_dates.start <= it <= all_dates.end - 500
type Days = Int where 1 <= it <= 500

fn miner() -> Roster { Roster(calendar_of(flipped(mine.repeat(174), [3, 5, 14]))) }

fn book_of(take roster: Roster) -> Book { Book { people: Map.of_pairs([("sam", roster)]) } }

test "every day is the same after saving" (seed: u64, start: Start, size: Days, is_home: Bool) {
  var roster = Roster(random_calendar(seed, start, size))
  roster.change(Span { start, end: start + 3 }, is_home)
  book = decode(encode(book_of(roster)))
  loaded = book.roster("sam")
  expect loaded.recorded == roster.recorded and loaded.changes == roster.changes
  for day in start - 400..start + size + 400 { expect loaded.is_home(day) == roster.is_home(day) }
}

test "every stretch of a plan is the same after saving" (
  seed: u64,
  start: Start,
  steps: List<(Days, Days, Bool)>,
) {
  var roster = miner()
  for (first, size, is_plan) in steps {
    span = Span { start: start + first - 1, end: min(start + first + size, all_dates.end) }
    roster.plan(span, if is_plan { random_calendar(seed, 0, min(size, 366)).days } else { none })
  }

  loaded = decode(encode(book_of(roster))).roster("sam").plans
  expect loaded.stretches.map(it => it.span) == roster.plans.stretches.map(it => it.span)
  for day in start - 1..start + 1000 { expect loaded.is_home(day) == roster.plans.is_home(day) }
}

test "the longest plan adds under 200 bytes" {
  var roster = miner()
  roster.plan(all_dates, bits_of("H" + ".".repeat(365)))
  expect encode(book_of(roster)).size - encode(book_of(miner())).size < 200
}

test "ten years at the mine, worked by hand" {
  pattern: SavedPattern = (21, [0, 0b1100_0000, 0b1_1111])
  expect pack_roster(miner()).pieces
    == [SavedPiece { days: 3654, pattern, gaps: [3, 1, 8], running_count: 174 * 7 + 1 }]
  expect encode(book_of(miner())).size < 80
}

test "a flipped bit or a lost ending is refused" {
  contents = encode(book_of(miner()))
  for at in 0..contents.size {
    expect decode(contents[..at]) fails Damaged {}
    for bit in 0..8 {
      var damaged = copy contents
      damaged[at] ^= u8(1) << bit
      expect decode(damaged) fails Damaged {}
    }
  }
}

type Fault = no_pieces | no_days | too_late | no_period | short_pattern | far_gap | count | change

test "an impossible roster is refused, whatever its checksum" {
  var saved = pack_roster(miner())
  match each(Fault.all) {
    :no_pieces => saved.pieces.clear()
    :no_days => saved.pieces[0].days = 0
    :too_late => saved.start = all_dates.end - 3653
    :no_period => saved.later = (0, [])
    :short_pattern => saved.earlier = (9, [1])
    :far_gap => saved.pieces[0].gaps.push(3639)
    :count => saved.pieces[0].running_count += 1
    :change => saved.changes[all_dates.end] = true
  }

  expect unpack_roster(saved) is none
}

type PlanFault = no_days | too_late | no_period | overlap | order

test "impossible plans are refused, whatever their checksum" {
  var roster = miner()
  roster.plan(all_dates, bits_of(mine))
  roster.plan(Span { start: 5, end: 9 }, bits_of(shifts))
  var saved = pack_roster(roster)
  expect unpack_roster(saved) is not none
  match each(PlanFault.all) {
    :no_days => saved.plans[1].days = 0
    :too_late => saved.plans[2].days += 1
    :no_period => saved.plans[0].pattern = (0, [])
    :overlap => saved.plans[1].days += 1
    :order => saved.plans.swap(0, 2)
  }

  expect unpack_roster(saved) is none
}

// Only a checksum that's right gets a damaged book as far as the unpacking.
test "with any byte wrong and its checksum mended, a book is refused or can be used" {
  var roster = Roster(calendar_of(flipped(mine.repeat(9), [3, 50]) + "H.".repeat(40)))
  roster.change(Span { start: 5, end: 7 }, true)
  roster.plan(Span { start: -9, end: all_dates.end }, bits_of(shifts))
  roster.plan(Span { start: 300, end: 310 }, none)
  contents = encode(book_of(roster))
  for at in 0..contents.size - 4 {
    for byte in [0, 1, 0x17, 0x18, 0x1a, 0x3a, 0x7f, 0xff, contents[at] ^ 1] {
      var damaged = copy contents[..contents.size - 4]
      damaged[at] = byte
      damaged.put_le32(crc.crc32c(0, damaged))
      book = decode(damaged) catch Damaged {} { continue }
      expect encode(decode(encode(book))) == encode(book)
      for _, loaded in book.people { expect loaded.timeline(all_dates).span() == all_dates }
    }
  }
}

test "people keep their order" {
  names: List<Text> = ["sam", "Zoë", "al"]
  book = Book { people: Map.of(names, name => (name, miner())) }
  expect decode(encode(book)).people.keys() == names
}
