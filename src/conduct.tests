import ./faults { bus_in_round }
import ./notation { parse_fault }
import ./vote { Report }

// Node 1's conduct on a bus of four, under these faults.
fn conduct_under(faults: [Str]) -> Conduct {
  conduct_of(bus_in_round(1, 4, [], faults.map(text => parse_fault(text, 4))), 0)
}

test "a silence or a lie that everybody gets isn't two-faced" {
  expect conduct_under([]) == :truthful
  expect conduct_under(["1 silent"]) == :unheard
  expect conduct_under(["1 accuses 2"]) == :lying
  expect conduct_under(["1 accuses nobody", "2 silent"]) == :lying
}

test "a fault on any one link is two-faced" {
  var bus = Bus(3)
  receiver = each(0..3)
  match each(0..3) {
    0 => bus.lose_heartbeat(0, receiver)
    1 => bus.lose_report(0, receiver)
    else => bus.forge_report(0, receiver, Report([2]))
  }

  expect [0, 1, 2].map(id => conduct_of(bus, id)) == [Conduct.two_faced, :truthful, :truthful]
}

test "a forged report that is true is no lie" {
  expect conduct_under(["1 accuses nobody"]) == :truthful
  expect conduct_under(["1 accuses nobody to 2"]) == :truthful
  expect conduct_under(["1 accuses 2", "2 silent"]) == :truthful
  expect conduct_under(["1 accuses 2 to 3", "2 silent to 1"]) == :truthful
}

test "the same accusations are the same report, in any order and however often they're made" {
  expect conduct_under(["1 accuses 2,3 to 1,2", "1 accuses 3,2 to 3,4"]) == :lying
  expect conduct_under(["1 accuses 2", "1 accuses 2 to 3"]) == :lying
  expect conduct_under(["1 accuses 2", "1 accuses 4 to 3"]) == :two_faced
}
