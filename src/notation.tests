fn burst_mistake(text: Str) -> Text {
  _ = parse_burst(text, 4) catch e { return e.message }
  "none"
}

fn fault_mistake(text: Str) -> Text {
  _ = parse_fault(text, 4) catch e { return e.message }
  "none"
}

test "a burst is a round, a slot or a range of them" {
  whole = BusTime { round: 3 }
  slot = BusTime { round: 3, slot: 8 }
  expect parse_burst("3", 4) == Burst { first: whole, last: whole }
  expect parse_burst("3.8", 4) == Burst { first: slot, last: slot }
  expect parse_burst("3.8-3.8", 4) == Burst { first: slot, last: slot }
  expect parse_burst("3-5.1", 4) == Burst { first: whole, last: BusTime { round: 5, slot: 1 } }
}

// A time's first and last slot, counted from the start of the run, on a bus with four in a round.
fn slots_of(round: Int, slot: Int?) -> (Int, Int) {
  (4 * (round - 1) + (slot else 1), 4 * (round - 1) + (slot else 4))
}

fn written(round: Int, slot: Int?) -> Text {
  if slot is some(number) { "{round}.{number}" } else { "{round}" }
}

// A lone number after a slot could be a round or another slot.
test "a burst is accepted just if it reads one way, and forward, and it then covers just that" {
  slots: List<Int?> = [none, 1, 2, 3, 4]
  (first_round, first_slot) = (each(1..4), slots[each(0..5)])
  (last_round, last_slot) = (each(1..4), slots[each(0..5)])
  first = slots_of(first_round, first_slot).0
  last = slots_of(last_round, last_slot).1
  reads_two_ways = first_slot is not none and last_slot is none

  text = "{written(first_round, first_slot)}-{written(last_round, last_slot)}"
  burst = parse_burst(text, 2) catch Mistake(_) {
    expect reads_two_ways or last < first
    return
  }

  expect not reads_two_ways and first <= last
  for round in 1..=4 {
    links = faults.bus_in_round(round, 2, [burst], []).channels.map(channel => channel.links[0])
    lost = links.map(link => not link.carries_heartbeat) + links.map(link => link.report is :lost)
    for at, is_lost in lost {
      expect is_lost == (first <= slots_of(round, at + 1).0 <= last)
    }
  }
}

test "a fault's clauses are optional, and come in any order" {
  expect parse_fault("1 silent", 4) == Fault { node: 0, symptom: :silent }
  expect parse_fault("2 accuses nobody", 4) == Fault { node: 1, symptom: :accuses([]) }
  expect parse_fault("4 accuses 1,2 to 3,4 until 9 every 2 from 5", 4) == Fault {
    node: 3,
    symptom: :accuses([0, 1]),
    first_round: 5,
    last_round: 9,
    period: 2,
    receivers: some([2, 3]),
  }
}

test "a mistake in a burst is named" {
  expect burst_mistake(each("5-4", "5.2-5.1")) == "it ends before it begins"
  expect burst_mistake(each("3.8-3", "2.3-5", "2.3-1"))
    == "the end needs a round and a slot, as the start has a slot"
  expect burst_mistake("1.9") == "there's no slot 9, as the last is 8"
  expect burst_mistake("1.0") == "expected a slot from 1 up, but found '0'"
  expect burst_mistake(each("", "3-")) == "expected a round from 1 up, but found ''"
}

test "a mistake in a fault is named" {
  for text in ["", "1", "1 accuses", "silent 1"] {
    expect fault_mistake(text) == "expected 'NODE silent' or 'NODE accuses NODES'"
  }

  for text in ["5 silent", "1 accuses 2,5", "1 silent to 5"] {
    expect fault_mistake(text) == "there's no node 5, as the last is 4"
  }

  expect fault_mistake("1 silent from") == "expected a round from 1 up, but found ''"
  expect fault_mistake("1 silent every 0") == "expected a period from 1 up, but found '0'"
  expect fault_mistake("1 silent from 3 until 2") == "it ends before it begins"
  expect fault_mistake("1 silent to 2 to 3") == "'to' is given twice"
  expect fault_mistake("1 silent now") == "expected from, until, every or to, but found 'now'"
}

test "whatever is accepted can be injected" (
  node: Int,
  other: Int,
  first: Int,
  period: Int,
  round: Positive,
) {
  var bursts = List<Burst>(), lasting = List<Fault>()
  bursts.push(parse_burst("{first}.{node}-{period}.{other}", 4)) catch Mistake(_) {}
  lasting.push(
    parse_fault("{node} accuses {other} from {first} every {period}", 4)
  ) catch Mistake(_) {}
  expect faults.bus_in_round(round, 4, bursts, lasting).channels.size == 4
}
