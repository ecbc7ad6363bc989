// Votes on node 0, whose own row comes first. x says that it was missed, . that it was heard, and
// ? is a report that's absent.
fn verdict(column: Str) -> Verdict {
  table: Table = column.bytes.map(cell => match cell {
    'x' => some(Report([0]))
    '.' => some(Report([1]))
    else => none
  })

  verdict_on(table, 0)
}

test "the majority of the others decides, whatever a node says of itself" {
  own = each("x", ".", "?")
  expect verdict("{own}xx.") == :faulty
  expect verdict("{own}x..") == :clean
  expect verdict("{own}xx..") == :undecided
}

test "an absent report counts for neither side" {
  expect verdict(".xx???") == :faulty
  expect verdict("...???") == :clean
}

test "one witness decides nothing" { expect verdict(each("xx??", "..??", "????")) == :undecided }

test "reports add up, whichever names the higher node" {
  (a, b) = (each(0, 63, 64, 999), each(0, 63, 64, 999))
  var report = Report([])
  report.add_all(Report([a, 1]))
  report.add_all(Report([]))
  report.add_all(Report([2, b]))
  expect report == Report([1, 2, a, b])
}
