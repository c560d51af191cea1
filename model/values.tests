// Few enough numbers that generated sets often overlap and touch.
type Small = Int where -4 <= it <= 8

fn members(values: Values) -> List<Int> { range_of(-6, 11).filter(value => values.has(value)) }

fn range_of(low: Int, end: Int) -> List<Int> { List.filled_by(end - low, i => low + i) }

test "sets agree with plain lists of their members" (xs: List<Small>, ys: List<Small>) {
  (a, b) = (Values.one_of(xs.map(x => Int(x))), Values.one_of(ys.map(y => Int(y))))
  in_a = range_of(-6, 11).filter(value => xs.any(x => x == value))
  in_b = range_of(-6, 11).filter(value => ys.any(y => y == value))

  expect members(a) == in_a
  expect a.union(b) == Values.one_of(in_a + in_b)
  expect a.intersection(b) == Values.one_of(in_a.filter(value => in_b.has(value)))
  expect members(a.complement()) == range_of(-6, 11).filter(value => not in_a.has(value))
  expect a.overlaps(b) == in_a.any(value => in_b.has(value))
  expect a.covers(b) == in_b.all(value => in_a.has(value))
}

test "a set is the same however it was written" {
  expect Values.one_of([3, 1, 2, 2]) == Values.between(1, 3)
  expect "{Values.one_of([443, 80, 81])}" == "80-81,443"
  expect "{Values.one_of([])}" == "nothing"
}

test "the largest and smallest numbers are ordinary values" {
  ends = Values.one_of([Int.max_value(), Int.min_value(), Int.min_value()])
  expect ends.complement() == Values.between(Int.min_value() + 1, Int.max_value() - 1)
  expect ends.complement().complement() == ends
  expect ends.union(ends.complement()).complement() == Values.one_of([])
}

test "a prefix ignores the bits after it" {
  expect Values.prefix(0x0a01_0203, 8, 32) == Values.between(0x0a00_0000, 0x0aff_ffff)
  expect Values.prefix(5, 0, 62) == Values.between(0, (1 << 62) - 1)
  expect Values.prefix(5, 3, 3) == Values.exactly(5)
}

test "a prefix has just the numbers that start with its bits" {
  for value in 0..16 {
    for length in 0..=4 {
      start = value.to_radix(2, 4)[..length]
      expected = range_of(0, 16).filter(other => other.to_radix(2, 4).starts_with(start))
      expect Values.prefix(value, length, 4) == Values.one_of(expected)
    }
  }
}

test "a long list meets a short one" (picks: List<u8>) {
  evens = Values.one_of(List.filled_by(100, n => 2 * n))
  few = Values.one_of(picks.map(pick => Int(pick)))
  expected =
    Values.one_of(picks.map(pick => Int(pick)).filter(pick => pick % 2 == 0 and pick < 200))
  expect evens.intersection(few) == expected and few.intersection(evens) == expected
}
