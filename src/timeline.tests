type SmallRound = Int where 1 <= it <= 12

test "just what has begun and isn't over is current" (spans: List<(SmallRound, SmallRound)>) {
  entries = List.filled_by(spans.size, item => {
    Timed { item, first_round: spans[item].0, last_round: spans[item].1 }
  })

  var timeline = Timeline(entries)
  for round in 1..=13 {
    timeline.advance_to(round)
    lasting = entries.filter(entry => entry.first_round <= round <= entry.last_round)
    expect timeline.current.items.sorted() == lasting.map(entry => entry.item)
  }
}
