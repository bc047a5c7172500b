test "a number follows its reservation, and finds nothing once that's removed" {
  var roster = Roster.new()
  for number in 0..4 { expect roster.add() == number }
  roster.remove(3)
  roster.remove(1)
  expect roster.add() == 4
  expect [0, 2, 4].map(number => roster.find_or_end(number)) == [0, 1, 2]
  expect roster.find_or_end(each(1, 3, 5)) == roster.numbers.size
}
