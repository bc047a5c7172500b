import /tests/helpers { at }

fn tenths(count: Int) -> Rate { Rate { budget: count * 1ms, period: 10ms } }

test "a share steps down as each of its holds ends" {
  var share = Share.new(tenths(5))
  share.change(tenths(3), at(10ms), at(0s))
  share.change(none, at(20ms), at(0s))
  expect share.counted_at(at(9999us)) == tenths(5)
  expect share.counted_at(at(10ms)) == tenths(3)
  expect share.counted_at(at(20ms)) is none

  expect share.counted() == tenths(5)
  share.release(at(10ms))
  expect share.counted() == tenths(3)
}

test "growth counts at once" {
  var share = Share.new(tenths(2))
  share.change(tenths(4), at(10ms), at(0s))
  expect share.counted() == tenths(4)
}

test "a change that settles at once holds nothing" {
  var share = Share.new(tenths(5))
  share.change(tenths(1), at(3ms), at(3ms))
  expect share.counted() == tenths(1)
}

test "changes that settle together leave one hold, of the largest rate" {
  var share = Share.new(tenths(2))
  for count in [7, 6, 5, 8, 3, 1] { share.change(tenths(count), at(10ms), at(0s)) }
  expect share.holds.into_list() == [Hold { rate: tenths(8), until: at(10ms) }]
}

test "a hold replaces earlier ones that are no larger" {
  var share = Share.new(tenths(2))
  for round in 1..=9 { share.change(tenths(2), at(round * 10ms), at(0s)) }
  expect share.holds.into_list() == [Hold { rate: tenths(2), until: at(90ms) }]
}
