// Why there's always an order when the old rows and the new rules fit together. None of this runs.
part of ordering

spec fn has_row(rows: [Row<Int>], slot: Int) -> Bool {
  any row in rows { row.slot == slot }
}

spec fn is_rising(numbers: [Int]) -> Bool {
  every i in 0..numbers.size {
    every j in 0..i { numbers[j] < numbers[i] }
  }
}

// The wanted entries and the leaving ones are all different, so there are no more than entries.
proof fn room_for_both(entries: [Entry], leaving: [Int]) {
  require is_rising(leaving)
  require every entry in leaving {
    0 <= entry < entries.size and entries[entry].position is none
  }

  claim wanted_count(entries) + leaving.size <= entries.size
  decreases leaving.size

  if leaving.last() is some(last) { room_for_both(entries[..last], leaving[..leaving.size - 1]) }
}
