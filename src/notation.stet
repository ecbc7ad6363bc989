// How bursts, faults and lists of nodes are written on the command line.
import ./faults { Burst, BusTime, Fault, Symptom, slots_per_round }
import ./numbers { Positive }
import ./vote { NodeId }

pub data Mistake { message: Text }

// Reads FIRST or FIRST-LAST, where each is ROUND or ROUND.SLOT. After a slot, a lone number
// could be a round or another slot, so that's refused.
pub fn parse_burst(text: Str, node_count: Size) -> Burst {
  (first_text, last_text) = text.cut('-')
  first = parse_time(first_text, node_count)
  last = parse_time(last_text else first_text, node_count)
  if first.slot is not none and last.slot is none {
    fail Mistake { message: "the end needs a round and a slot, as the start has a slot" }
  }

  if (last.round, last.slot else slots_per_round(node_count)) < (first.round, first.slot else 1) {
    fail Mistake { message: "it ends before it begins" }
  }

  Burst { first, last }
}

// Reads "NODE silent" or "NODE accuses NODES", followed by any of from, until, every and to.
pub fn parse_fault(text: Str, node_count: Size) -> Fault {
  words = text.words().list()
  (symptom, clauses) = match words {
    [_, "silent", ..] => (Symptom.silent, words[2..])
    [_, "accuses", "nobody", ..] => (Symptom.accuses([]), words[3..])
    [_, "accuses", victims, ..] => (Symptom.accuses(parse_nodes(victims, node_count)), words[3..])
    else => fail Mistake { message: "expected 'NODE silent' or 'NODE accuses NODES'" }
  }

  var fault = Fault { node: parse_node(words[0], node_count), symptom }, seen = Set<Text>()
  for clause in clauses.chunks(2) {
    (keyword, value) = (clause[0], clause.get(1) else "")
    if seen.has(keyword) { fail Mistake { message: "'{keyword}' is given twice" } }
    seen.add(keyword)
    match keyword {
      "from" => fault.first_round = parse_positive(value, "round")
      "until" => fault.last_round = parse_positive(value, "round")
      "every" => fault.period = parse_positive(value, "period")
      "to" => fault.receivers = parse_nodes(value, node_count)
      else => fail Mistake { message: "expected from, until, every or to, but found '{keyword}'" }
    }
  }

  if fault.last_round is some(last) and last < fault.first_round {
    fail Mistake { message: "it ends before it begins" }
  }

  fault
}

fn parse_time(text: Str, node_count: Size) -> BusTime {
  (round_text, slot_text) = text.cut('.')
  round = parse_positive(round_text, "round")
  digits = slot_text else return BusTime { round }
  BusTime { round, slot: parse_up_to(digits, "slot", slots_per_round(node_count)) }
}

// Reads a list such as 1,3.
pub fn parse_nodes(text: Str, node_count: Size) -> List<NodeId> {
  text.split(',').map(number => parse_node(number, node_count))
}

fn parse_node(text: Str, node_count: Size) -> NodeId {
  claim if succeeds { 0 <= result < node_count }

  parse_up_to(text, "node", node_count) - 1
}

fn parse_up_to(text: Str, noun: Str, last: Int) -> Positive {
  number = parse_positive(text, noun)
  if number > last {
    fail Mistake { message: "there's no {noun} {number}, as the last is {last}" }
  }

  number
}

fn parse_positive(text: Str, noun: Str) -> Positive {
  if text.to_int() is some(number) and number >= 1 { return number }
  fail Mistake { message: "expected a {noun} from 1 up, but found '{text}'" }
}
