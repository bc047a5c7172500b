// A queue of reservations, each with a time, from which the earliest is taken first.

pub data Entry { time: MonotonicTime, index: Size }

pub type Agenda { entries: Heap<Entry> = Heap() }

pub fn Agenda.new() -> Agenda { Agenda {} }

pub fn Agenda.add(edit self, entry: Entry) { @entries.push(entry, is_before) }

pub fn Agenda.first(self) -> Entry? { @entries.peek() }

pub fn Agenda.take_first(edit self) -> Entry? { @entries.pop(is_before) }

// A tie goes to the reservation that was made first, so the schedule doesn't depend on the heap.
fn is_before(a: Entry, b: Entry) -> Bool {
  a.time < b.time or (a.time == b.time and a.index < b.index)
}
