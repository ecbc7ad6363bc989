test "a critical node's threshold is half of the others', rounded up" {
  (remove_at, half) = each((3, 2), (4, 2), (5, 3), (6, 3), (Int.max_value(), 1 << 62))
  policy = Policy { remove_at, clear_after: 2, probation: 4, critical: BitSet.of([1, 999]) }
  expect policy.threshold(each(1, 999)) == half
  expect policy.threshold(each(0, 2, 998)) == remove_at
}
