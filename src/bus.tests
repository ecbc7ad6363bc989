const truth = Report([])
const lie = Report([2])

test "a fault on one link reaches only its receiver" {
  var bus = Bus(3)
  bus.lose_heartbeat(0, 1)
  bus.lose_report(1, 2)
  bus.forge_report(0, 2, lie)
  expect bus.heartbeats_at(0) == [true, true, true]
  expect bus.heartbeats_at(1) == [false, true, true]
  expect bus.reports_at(1, [truth, truth, truth]) == [some(truth), some(truth), some(truth)]
  expect bus.reports_at(2, [truth, truth, truth]) == [some(lie), none, some(truth)]
}

test "a lie doesn't bring back a lost report" {
  var bus = Bus(1)
  bus.lose_report(0, 0)
  bus.forge_report(0, 0, lie)
  expect bus.reports_at(0, [truth])[0] is none
}
