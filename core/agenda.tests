test "entries come out by time, and then by index" (pairs: [(u8, u8)]) {
  origin = MonotonicTime.distant_past()
  entries = pairs.map(((micros, index)) => Entry { time: origin + micros * 1us, index })
  var agenda = Agenda.new()
  for entry in entries { agenda.add(entry) }
  for entry in entries.sorted_by(entry => (entry.time, entry.index)) {
    expect agenda.first() == entry and agenda.take_first() == entry
  }

  expect agenda.take_first() is none
}

test "entries that are put back come out in their old order" (pairs: [(u8, u8)], limit: u8) {
  origin = MonotonicTime.distant_past()
  entries = pairs.map(((micros, index)) => Entry { time: origin + micros * 1us, index })
  var agenda = Agenda.new()
  for entry in entries { agenda.add(entry) }

  (sorted, end) = (entries.sorted_by(entry => (entry.time, entry.index)), origin + limit * 1us)
  early = sorted.filter(entry => entry.time < end)
  for entry in early { expect agenda.take_first() == entry }
  agenda.put_back(early)
  for entry in sorted { expect agenda.take_first() == entry }
  expect agenda.take_first() is none
}
