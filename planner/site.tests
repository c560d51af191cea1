type Slot = Int where 0 <= it < 12

// The slots are 1 to 10.
fn site_with(locked: [Int], given: [Size?]) -> Site {
  Site {
    capacity: 99,
    can_replace: false,
    first: 1,
    end: 11,
    locked: Values.one_of(locked),
    given: copy given,
  }
}

// Tries every way of putting the rows in order in the slots. It's none if they don't fit.
fn most_that_can_stay(locked: [Int], rows: [(Size?, Int?)], first: Int) -> Int? {
  [(pinned, preferred), ..] = rows else return 0
  var totals = List<Int>()
  for slot in first..11 {
    if pinned != slot and (pinned is not none or locked.has(slot)) { continue }
    rest = most_that_can_stay(locked, rows[1..], slot + 1) else continue
    totals.push(rest + Int(preferred == slot))
  }

  totals.max()
}

test "rows are placed around pins and locks whenever they fit, and as few as possible move" (
  locks: List<Slot>,
  choices: List<(Slot?, Slot?)>,
) {
  locked = locks.first_items(5).map(slot => Int(slot))
  var rows = List<(Size?, Int?)>(), last_pin = 0
  for (pin, preferred) in choices.first_items(6) {
    pinned: Size? = if pin is some(slot) and last_pin < slot < 11 { slot } else { none }
    last_pin = pinned else last_pin
    rows.push((pinned, preferred.map(slot => Int(slot))))
  }

  site = site_with(locked, rows.map(row => row.0))
  most = most_that_can_stay(locked, rows, 1)
  expect site.fits() == (most is not none)
  if not site.fits() { return }

  slots = site.place(site.given, rows.map(row => row.1))
  var stayed = 0, previous = 0
  for at, (pinned, preferred) in rows {
    expect previous < slots[at] < 11
    expect if pinned is none { not locked.has(slots[at]) } else { pinned == slots[at] }
    stayed += Int(preferred == slots[at])
    previous = slots[at]
  }

  expect stayed == most
}

test "only locked rows end a stretch, and empty locked slots don't" {
  expect site_with([0, 3, 7, 11], [2, none, 7, none]).stretches()
    == [Run { from: 0, to: 2, first: 1, end: 7 }, Run { from: 3, to: 4, first: 8, end: 11 }]
}

test "locked ranges can be as wide as numbers go" {
  site = Site { ..site_with([], [none]), end: 1 << 56, locked: Values.exactly(500).complement() }
  expect site.unlocked_count(site.first, site.end) == 1
  expect site.place([none], [7]) == [500]
}
