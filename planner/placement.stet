// Chooses slots for a list of rows, so that as few as possible have to move.
import ../model/values { Span }

// Returns a rising slot for each row, from `first` up to but not including `end`. As many rows as
// possible get the slot that they prefer. The others are spread evenly between those, which leaves
// gaps for later changes.
pub fn place(preferred: [Int?], first: Int, end: Int) -> List<Int> {
  require 0 <= first <= end, preferred.size <= end - first

  var slots = List<Int>()
  for (at, slot) in stayers(preferred, first, end) {
    spread(edit slots, at - slots.size, first, slot)
    slots.push(slot)
  }

  spread(edit slots, preferred.size - slots.size, first, end)
  slots
}

// The same, but without using the locked slots, which are in order and between `first` and `end`.
// It places the rows as if the locks had been cut out and the later slots renumbered.
pub fn place_around(locks: [Span], preferred: [Int?], first: Int, end: Int) -> List<Int> {
  if locks.is_empty() { return place(preferred, first, end) }

  // `skipped[n]` is the number of slots in the first n locks.
  var skipped: List<Int> = [0]
  for n, lock in locks { skipped.push(skipped[n] + lock.high - lock.low + 1) }

  renumbered = preferred.map(choice => {
    slot = try choice
    n = locks.partition_point(lock => lock.high < slot)
    if n < locks.size and locks[n].low <= slot { none } else { some(slot - skipped[n]) }
  })

  var slots = place(renumbered, first, end - skipped[locks.size]), passed = 0
  for edit slot in slots {
    while passed < locks.size and locks[passed].low <= slot + skipped[passed] { passed += 1 }
    slot += skipped[passed]
  }

  slots
}

// Adds `count` slots, which come after the last one so far and before `end`.
fn spread(edit slots: List<Int>, count: Int, first: Int, end: Int) {
  previous = slots.last() else (first - 1)
  stride = (end - previous) / (count + 1)
  for n in 1..=count { slots.push(previous + n * stride) }
}

data Link { at: Int, slot: Int, previous: Int? }

// Returns the position and slot of each row in the largest set that can all stay. Two rows can both
// stay if there are enough slots for the rows between them, which is when `slot - position` doesn't
// fall. So this is a longest non-decreasing subsequence.
fn stayers(preferred: [Int?], first: Int, end: Int) -> List<(Int, Int)> {
  // `tails[n]` is the link with the least slack that ends a chain of n + 1.
  var links = List<Link>(), tails = List<Int>()
  for at, choice in preferred {
    slot = choice else continue
    if not (first <= slot - at <= end - preferred.size) { continue }

    length = tails.partition_point(tail => links[tail].slot - links[tail].at <= slot - at)
    links.push(Link { at, slot, previous: tails.get(length - 1) })
    if length == tails.size { tails.push(links.size - 1) } else { tails[length] = links.size - 1 }
  }

  var chain = List<(Int, Int)>(), next: Int? = tails.last()
  while next is some(link) {
    chain.push((links[link].at, links[link].slot))
    next = links[link].previous
  }

  chain.reverse()
  chain
}
