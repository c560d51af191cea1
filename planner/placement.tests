type Slot = Int where 0 <= it < 10

// Tries every way of putting the rows in order in the slots.
fn most_that_can_stay(preferred: [Int?], first: Int, end: Int) -> Int {
  [choice, ..] = preferred else return 0
  var most = 0
  for slot in first..=end - preferred.size {
    most = max(most, Int(choice == slot) + most_that_can_stay(preferred[1..], slot + 1, end))
  }

  most
}

test "the slots rise, and no choice would move fewer rows" (choices: List<Slot?>) {
  preferred = choices.first_items(8).map(choice => choice.map(slot => Int(slot)))
  slots = place(preferred, 1, 9)
  expect slots.size == preferred.size and slots.all(slot => 1 <= slot < 9)
  for at in 1..slots.size { expect slots[at - 1] < slots[at] }

  var stayed = 0
  for at, slot in slots { stayed += Int(preferred[at] == slot) }
  expect stayed == most_that_can_stay(preferred, 1, 9)
}

test "new rows are spread over their gap" {
  expect place([100, none, none, none, 200], 1, 32_767) == [100, 125, 150, 175, 200]
  expect place([none], 0, 1 << 57) == [(1 << 56) - 1]
}
