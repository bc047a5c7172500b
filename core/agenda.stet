// A queue of reservations, each with a time, from which the earliest is taken first.

pub data Entry { time: MonotonicTime, index: Size }

pub type Agenda { entries: Heap<Entry> = Heap() }
  claim is_heap(@entries.items(), is_before)

pub fn Agenda.new() -> Agenda {
  claim every entry: Entry { result.count(entry) == 0 }

  Agenda {}
}

pub fn Agenda.size(self) -> Size { @entries.size }

pub fn Agenda.add(edit self, added: Entry) {
  claim every entry: Entry {
    @count(entry) == (old self).count(entry) + Int(entry == added)
  }

  @entries.push(added, is_before)
}

pub fn Agenda.first(self) -> Entry? {
  claim if result is some(first) { @count(first) > 0 }
  claim every entry: Entry {
    @count(entry) == 0 or (result is some(first) and first.time <= entry.time)
  }

  claim every entry: Entry {
    if @count(entry) > 0 and result is some(first) and first.time == entry.time {
      first.index <= entry.index
    }
  }

  @entries.peek()
}

pub fn Agenda.take_first(edit self) -> Entry? {
  claim result == (old self).first()
  claim every entry: Entry {
    @count(entry) == (old self).count(entry) - Int(result == entry)
  }

  @entries.pop(is_before)
}

pub fn Agenda.put_back(edit self, taken: [Entry]) {
  claim every entry: Entry {
    @count(entry) == (old self).count(entry) + taken.count(each => each == entry)
  }

  for done, added in taken {
    invariant every entry: Entry {
      @count(entry) == (old self).count(entry) + taken[..done].count(each => each == entry)
    }

    @add(added)
  }
}

// Takes out a reservation's entry, if it has one.
pub fn Agenda.remove(edit self, index: Size) {
  claim every entry: Entry {
    @count(entry) == if entry.index == index { 0 } else { (old self).count(entry) }
  }

  @entries.retain(entry => entry.index != index, is_before)
}

// Takes out a reservation that's gone, and moves each index that's above it down a place.
pub fn Agenda.remove_and_renumber(edit self, removed: Size) {
  @remove(removed)
  @close_gap(removed)
}

// This is private, since each user's release would have to prove a `pub` one's `proved require`.
fn Agenda.close_gap(edit self, removed: Size) {
  proved require every entry: Entry { entry.index != removed or @count(entry) == 0 }

  claim every entry: Entry {
    spec index = if entry.index < removed { entry.index } else { entry.index + 1 }
    @count(entry)
      == if Size.of(index) is some(was) {
        (old self).count(Entry { ..entry, index: was })
      } else {
        0
      }
  }

  @entries = Heap.of(@entries.unordered().map(entry => entry.after_removing(removed)), is_before)
}

fn Entry.after_removing(self, removed: Size) -> Entry {
  if @index > removed { Entry { time: @time, index: @index - 1 } } else { self }
}

pub spec fn Agenda.count(self, entry: Entry) -> Int {
  @entries.items().count(each => each == entry)
}

// A tie goes to the reservation that was made first, so the schedule doesn't depend on the heap.
fn is_before(a: Entry, b: Entry) -> Bool {
  a.time < b.time or (a.time == b.time and a.index < b.index)
}
