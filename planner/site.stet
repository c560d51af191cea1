// Where rows can go: the device's slots, those that are locked, and those that rules are given.
import ../model/device { Device }
import ../model/rules { Table }
import ../model/values { Span, Values }
import ./placement

// The slots run from `first` up to but not including `end`. `given` has an item for each wanted
// rule, and comes from a valid request, so its locked slots are just those of the locked rows.
pub data Site {
  capacity: Int,
  can_replace: Bool,
  first: Int,
  end: Int,
  locked: Values,
  given: List<Size?>,
}

// The rows from position `from` up to `to` in a list, which share the slots from `first` up to
// `end`.
pub data Run { from: Int, to: Int, first: Int, end: Int }

pub fn Site.of<Outcome: Owned>(
  device: Device<Outcome>,
  wanted_count: Size,
  given: [Size?],
) -> Site {
  Site {
    capacity: device.capacity,
    can_replace: device.can_replace,
    first: device.first_slot,
    end: device.end_slot(),
    locked: device.locked,
    given: if given.is_empty() { List<Size?>.filled(wanted_count, none) } else { copy given },
  }
}

// Divides a list of rows at each one that's pinned to a slot. The runs leave those rows out.
pub fn Site.runs(self, pinned: [Size?]) -> List<Run> {
  var runs = List<Run>(), from = 0, first = @first
  for at, choice in pinned {
    slot = choice else continue
    runs.push(Run { from, to: at, first, end: slot })
    (from, first) = (at + 1, slot + 1)
  }

  runs.push(Run { from, to: pinned.size, first, end: @end })
  runs
}

// The wanted rules that have no slots, between their neighbors that have.
pub fn Site.gaps(self) -> List<Run> { @runs(@given) }

// The wanted rules between one locked row and the next.
pub fn Site.stretches(self) -> List<Run> { @runs(@given.map(slot => @if_locked(try slot))) }

pub fn Site.if_locked(self, slot: Size) -> Size? {
  if @locked.has(slot) { slot } else { none }
}

// The capacity, unless fewer slots than that are unlocked or hold a locked row.
pub fn Site.max_rows(self) -> Int {
  min(@capacity, @unlocked_count(@first, @end) + @stretches().size - 1)
}

pub fn Site.slot_count(self) -> Int { @end - @first }

// The same device with another capacity, and any slots that it lacks added after its last.
pub fn Site.resized(self, capacity: Int, slot_count: Int) -> Site {
  Site { ..self, capacity, end: max(@end, @first + slot_count) }
}

pub fn Site.has_given_slots(self) -> Bool { @given.any(slot => slot is not none) }

pub fn Site.unlocked_count(self, first: Int, end: Int) -> Int {
  end - first - @locks_in(first, end).sum(span => span.high - span.low + 1)
}

// How many more rules a run has than unlocked slots.
pub fn Site.excess(self, run: Run) -> Int {
  run.to - run.from - @unlocked_count(run.first, run.end)
}

pub fn Site.fits(self) -> Bool {
  @given.size <= @capacity and @gaps().all(gap => @excess(gap) <= 0)
}

// Whether a table is too full to shift its rows, and overwriting them where they are wouldn't leave
// the wanted rules in their given slots.
pub fn Site.is_frozen(self, table: Table<Int>) -> Bool {
  if table.rows.size < @capacity { return false }
  for at, choice in @given {
    if choice is not none and table.rows.get(at)?.slot != choice { return true }
  }

  false
}

// Returns a rising slot for each row. A pinned row gets the slot that it's pinned to, and the
// others get unlocked ones, which are those that they prefer wherever possible.
pub fn Site.place(self, pinned: [Size?], preferred: [Int?]) -> List<Int> {
  var slots = List<Int>()
  for run in @runs(pinned) {
    locks = @locks_in(run.first, run.end)
    slots.append(placement.place_around(locks, preferred[run.from..run.to], run.first, run.end))
    if run.to < pinned.size { slots.push(run.end) }
  }

  slots
}

// The nearest slot in a direction, which is 1 or -1, that's unlocked or holds one of the table's
// rows. If there's none, it's the number just past the slots.
pub fn Site.neighbor(self, table: Table<Int>, slot: Int, direction: Int) -> Int {
  next = slot + direction
  if not (@first <= next < @end) or not @locked.has(next) { return next }
  lock = @locked.spans[@locked.spans.partition_point(span => span.high < next)]
  if direction > 0 {
    row = table.rows.get(table.count_above(next))?.slot else @end
    if row <= lock.high { row } else { lock.high + 1 }
  } else {
    row = table.rows.get(table.count_above(slot) - 1)?.slot else (@first - 1)
    if row >= lock.low { row } else { lock.low - 1 }
  }
}

// The locked slots from `first` up to `end`.
fn Site.locks_in(self, first: Int, end: Int) -> List<Span> {
  if end <= first { return [] }
  start = @locked.spans.partition_point(span => span.high < first)
  stop = @locked.spans.partition_point(span => span.low < end)
  @locked.spans[start..stop].map(span => Span {
    low: max(span.low, first),
    high: min(span.high, end - 1),
  })
}
