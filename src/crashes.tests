// No crash, and no two commands at once, may lose what was saved.
import server/scenarios { check_all_or_nothing, check_concurrent }
import ./scenes { printed, with_book }

table Writer  | arguments: Str {
  add_jo      | "book add jo jo.txt"
  replace_sam | "book add sam jo.txt"
  change      | "book change sam home 2027-01-05"
  undo        | "book undo sam 2027-01-05"
  plan        | "book plan sam 6h8a 2027-03-22"
  unplan      | "book unplan sam 2027-04-01 2027-04-09"
  remove      | "book remove sam"
}

test "two commands at once act as if one ran after the other" with scenarios {
  set_time_limit(120s)
  (first, second) = (each(Writer.all), each(Writer.all))
  with_book(() => check_concurrent(first.arguments, second.arguments))
}

test "two commands that both start a book lose neither calendar" with scenarios {
  with_book(() => check_concurrent("new add sam sam.txt", "new add jo jo.txt"))
}

test "a reader sees the book before a change or after it" with scenarios {
  writer = each(Writer.all)
  with_book(() => check_concurrent(writer.arguments, "book days sam"))
}

test "whatever fails, the book is the old one or the new one" with scenarios {
  set_time_limit(120s)
  writer = each(Writer.all)
  with_book(() => {
    _ = printed("change sam away 2027-01-05")  // This gives `undo` something to take back.
    _ = printed("plan sam h 2027-03-29")       // This does the same for `unplan`.
    check_all_or_nothing(writer.arguments, reads: ["book days sam", "book cycles"])
  })
}

test "whatever fails, a new book is whole or isn't there" with scenarios {
  with_book(() => check_all_or_nothing("new add jo jo.txt", reads: ["new days jo"]))
}
