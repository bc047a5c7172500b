// Numbers the reservations in the order that they're made. A number is never used again, and stays
// the same when a removal changes its reservation's index.

pub type Roster { pub readonly numbers: List<Size> = [], pub readonly issued: Size = 0 }
  claim every number in @numbers { number < @issued }
  claim every j in 0..@numbers.size {
    every i in 0..j { @numbers[i] < @numbers[j] }
  }

pub fn Roster.new() -> Roster { Roster {} }

// Adds a new number at the end, and returns it.
pub fn Roster.add(edit self) -> Size {
  number = @issued
  @issued += 1
  @numbers.push(number)
  number
}

pub fn Roster.remove(edit self, index: Size) {
  require index < @numbers.size

  @numbers.remove(index)
}

// Returns the number's index, or the roster's size if it isn't there.
pub fn Roster.find_or_end(self, number: Size) -> Size {
  claim result == @numbers.size or @numbers.get(result) == number
  claim every index, each in @numbers {
    if each == number { result == index }
  }

  // There's nothing to search for unless an earlier one has been removed.
  if @numbers.get(number) == number { return number }

  index = @numbers.partition_point(each => each < number)
  if @numbers.get(index) == number { index } else { @numbers.size }
}

pub spec fn Roster.is_retired(self, number: Size) -> Bool {
  number < @issued and not @numbers.has(number)
}
