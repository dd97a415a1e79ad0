// Puts rows in the order of their messages' numbers. A proof can't see a statement's `order by`, so
// a reply whose order matters gets it from here.

// Returns the numbers from `first` to `last`, which are none if `last` is lower.
pub fn run(first: Int, last: Int) -> List<Int> {
  claim every number: Int { result.has(number) == (first <= number <= last) }

  numbers = List.filled_by(max(last + 1 - first, 0), at => first + at)
  prove every number in first..last + 1 { numbers[number - first] == number }
  numbers
}

// Returns the row for each of `numbers`, in that order. There has to be one row for each, and
// no other.
pub fn pick<T: Copy + Owned>(rows: [T], numbers: [Int], number_of: pure fn(T) -> Int) -> List<T> {
  require rows.size == numbers.size
  claim result.size == numbers.size
  claim every at, row in result {
    number_of(row) == numbers[at] and rows.any(each => identical(each, row))
  }

  by_number = Map.of(rows, row => (number_of(row), row))
  numbers.map(number => by_number.get(number) else panic("a number in flight has its row"))
}
