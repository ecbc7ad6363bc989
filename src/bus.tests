const truth = Report { missed: [] }
const lie = Report { missed: [2] }

test "a fault on one link reaches only its receiver" {
  var bus = Bus(3)
  bus.lose_heartbeat(0, 1)
  bus.lose_report(1, 2)
  bus.forge_report(0, 2, lie)
  expect bus.heartbeats_at(0) == [true, true, true]
  expect bus.heartbeats_at(1) == [false, true, true]
  expect bus.reports_at(1, [truth, truth, truth]) == [some(truth), some(truth), some(truth)]
  expect bus.reports_at(2, [truth, truth, truth]) == [some(lie), none, some(truth)]
  expect bus.channels.map(channel => channel.is_two_faced()) == [true, true, false]
}

test "a silence or a lie that everybody gets isn't two-faced" {
  var bus = Bus(3)
  for receiver in 0..3 {
    bus.lose_report(0, receiver)
    bus.forge_report(1, receiver, lie)
  }

  expect not bus.channels.any(channel => channel.is_two_faced())
  expect bus.channels.map(channel => channel.misleads()) == [false, true, false]
  expect bus.channels.map(channel => channel.is_truthful()) == [false, false, true]
}

test "a lie doesn't bring back a lost report" {
  var bus = Bus(1)
  bus.lose_report(0, 0)
  bus.forge_report(0, 0, lie)
  expect bus.reports_at(0, [truth])[0] is none
}
