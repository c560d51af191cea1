// Where rows can go: the device's slots, those that are locked, and those that rules are given.
import ../model/device { Device }
import ../model/rules { Table }
import ../model/values { Span, Values, spans_hold }
import ./placement

// The slots run from `first` up to but not including `end`. `given` has an item for each wanted
// rule, and comes from a valid request, so its locked slots are just those of the locked rows.
pub data Site {
  capacity: Int,
  can_replace: Bool,
  first: Int,
  end: Int,
  locked: Values,
  given: List<Size?>,
} where first <= end

// The rows from position `from` up to `to` in a list, which share the slots from `first` up to
// `end`.
pub data Run { from: Int, to: Int, first: Int, end: Int }

pub fn Site.of<Outcome: Owned>(
  device: Device<Outcome>,
  wanted_count: Size,
  given: [Size?],
) -> Site {
  Site {
    capacity: device.capacity,
    can_replace: device.can_replace,
    first: device.first_slot,
    end: device.end_slot(),
    locked: device.locked,
    given: if given.is_empty() { List<Size?>.filled(wanted_count, none) } else { copy given },
  }
}

// Divides a list of rows at each one that's pinned to a slot. The runs leave those rows out.
pub fn Site.runs(self, pinned: [Size?]) -> List<Run> {
  claim result.size == pinned.count(choice => choice is not none) + 1
  claim if pinned.all(choice => choice is none) {
    result == [Run { from: 0, to: pinned.size, first: @first, end: @end }]
  }

  claim every run in result { is_run(pinned, run.from, run.to) and @has_ends(pinned, run) }
  claim every from in 0..=pinned.size {
    every to in from..=pinned.size {
      if is_run(pinned, from, to) {
        any run in result { run.from == from and run.to == to }
      }
    }
  }

  var runs = List<Run>(), from = 0, first = @first
  for at, choice in pinned {
    invariant 0 <= from <= at
      and (from == 0 or pinned[from - 1] is not none)
      and first == @slot_before(pinned, from) + 1
    invariant every other in from..at { pinned[other] is none }

    slot = choice else continue
    runs.push(Run { from, to: at, first, end: slot })
    (from, first) = (at + 1, slot + 1)
  }

  runs.push(Run { from, to: pinned.size, first, end: @end })
  runs
}

// The wanted rules that have no slots, between their neighbors that have.
pub fn Site.gaps(self) -> List<Run> { @runs(@given) }

// The wanted rules between one locked row and the next.
pub fn Site.stretches(self) -> List<Run> {
  claim result.size == @locked_rows().count(lock => lock is not none) + 1
  claim every run in result {
    is_run(@locked_rows(), run.from, run.to) and @has_ends(@locked_rows(), run)
  }

  claim if @is_in_order() {
    every run in result { run.first <= run.end }
  }

  claim if result is [only] {
    only == Run { from: 0, to: @given.size, first: @first, end: @end }
  }

  claim if not @has_given_slots() { result.size == 1 }

  @runs(@given.map(slot => @if_locked(try slot)))
}

pub fn Site.if_locked(self, slot: Size) -> Size? {
  if @locked.has(slot) { slot } else { none }
}

// The capacity, unless fewer slots than that are unlocked or hold a locked row.
pub fn Site.max_rows(self) -> Int {
  min(@capacity, @unlocked_count(@first, @end) + @stretches().size - 1)
}

pub fn Site.slot_count(self) -> Int { @end - @first }

// The same device with another capacity, and any slots that it lacks added after its last.
pub fn Site.resized(self, capacity: Int, slot_count: Int) -> Site {
  Site { ..self, capacity, end: max(@end, @first + slot_count) }
}

pub fn Site.has_given_slots(self) -> Bool { @given.any(slot => slot is not none) }

pub fn Site.unlocked_count(self, first: Int, end: Int) -> Int {
  claim if first <= end { result == unlocked_between(@locked, first, end) }

  locks = @locks_in(first, end)
  proof if first <= end { counts_by_spans(@locked, locks, first, end) }
  end - first - locks.sum(span => span.high - span.low + 1)
}

// How many more rules a run has than unlocked slots.
pub fn Site.excess(self, run: Run) -> Int {
  run.to - run.from - @unlocked_count(run.first, run.end)
}

pub fn Site.fits(self) -> Bool {
  claim if @is_in_order() { result == @holds_the_wanted() }
  claim if not @has_given_slots() {
    result == (@given.size <= min(@capacity, unlocked_between(@locked, @first, @end)))
  }

  @given.size <= @capacity and @gaps().all(gap => @excess(gap) <= 0)
}

// Whether a table is too full to shift its rows, and overwriting them where they are wouldn't leave
// the wanted rules in their given slots.
pub fn Site.is_too_full_to_renumber(self, table: Table<Int>) -> Bool {
  if table.rows.size < @capacity { return false }
  for at, choice in @given {
    if choice is not none and table.rows.get(at)?.slot != choice { return true }
  }

  false
}

// Returns a rising slot for each row. A pinned row gets the slot that it's pinned to, and the
// others get unlocked ones, which are those that they prefer wherever possible.
pub fn Site.place(self, pinned: [Size?], preferred: [Int?]) -> List<Int> {
  var slots = List<Int>()
  for run in @runs(pinned) {
    locks = @locks_in(run.first, run.end)
    slots.append(placement.place_around(locks, preferred[run.from..run.to], run.first, run.end))
    if run.to < pinned.size { slots.push(run.end) }
  }

  slots
}

// The nearest slot in a direction, which is 1 or -1, that's unlocked or holds one of the table's
// rows. If there's none, it's the number just past the slots.
pub fn Site.neighbor(self, table: Table<Int>, slot: Int, direction: Int) -> Int {
  next = slot + direction
  if not (@first <= next < @end) or not @locked.has(next) { return next }
  lock = @locked.spans[@locked.spans.partition_point(span => span.high < next)]
  if direction > 0 {
    row = table.rows.get(table.count_above(next))?.slot else @end
    if row <= lock.high { row } else { lock.high + 1 }
  } else {
    row = table.rows.get(table.count_above(slot) - 1)?.slot else (@first - 1)
    if row >= lock.low { row } else { lock.low - 1 }
  }
}

// The locked slots from `first` up to `end`.
fn Site.locks_in(self, first: Int, end: Int) -> List<Span> {
  claim are_locks(@locked, result, first, end)

  if end <= first { return [] }
  start = @locked.spans.partition_point(span => span.high < first)
  stop = @locked.spans.partition_point(span => span.low < end)
  @locked.spans[start..stop].map(span => Span {
    low: max(span.low, first),
    high: min(span.high, end - 1),
  })
}

// The claims are written in these terms.

// The given slots rise, and are the device's.
pub spec fn Site.is_in_order(self) -> Bool {
  every at, choice in @given {
    if choice is some(slot) {
      @first <= slot < @end and every before in 0..at {
        if @given[before] is some(other) { other < slot }
      }
    }
  }
}

// It's the other device, but with this capacity, and with slots added until it has so many.
pub spec fn Site.is_resized(self, other: Site, capacity: Int, slot_count: Int) -> Bool {
  identical(self, Site { ..other, capacity: @capacity, end: max(other.end, @end) })
    and @capacity == capacity
    and @end == max(other.end, other.first + slot_count)
}

pub spec fn Site.is_valid_for(self, taken: [Size]) -> Bool {
  @is_in_order() and every slot in taken { @first <= slot < @end }
}

// The capacity holds the wanted rules, and those without slots have enough unlocked ones between
// their neighbors with slots, or the table's ends.
pub spec fn Site.holds_the_wanted(self) -> Bool {
  @given.size <= @capacity and every from in 0..=@given.size {
    every to in from..=@given.size {
      if is_run(@given, from, to) {
        to - from
          <= unlocked_between(@locked, @slot_before(@given, from) + 1, @slot_after(@given, to))
      }
    }
  }
}

// The wanted rules fit, and the capacity holds them together with rows in the `taken` slots, where
// a locked row counts once. So do the unlocked slots between each locked row and the next.
pub spec fn Site.holds_both(self, taken: [Size]) -> Bool {
  locks = @locked_rows()
  @holds_the_wanted()
    and taken.size + @given.size - locks.count(lock => lock is not none) <= @capacity
    and every from in 0..=locks.size {
      every to in from..=locks.size {
        (above, below) = (@slot_before(locks, from), @slot_after(locks, to))
        if is_run(locks, from, to) {
          taken.count(slot => above + 1 <= slot < below) + to - from
            <= unlocked_between(@locked, above + 1, below)
        }
      }
    }
}

// For each wanted rule, its slot if that's locked.
pub spec fn Site.locked_rows(self) -> [Size?] {
  @given.map(choice => if choice is some(slot) and @locked.holds(slot) { choice } else { none })
}

pub spec fn unlocked_between(locked: Values, first: Int, end: Int) -> Int {
  range_list(first, end).count(slot => not locked.holds(slot))
}

// The rows from `from` up to `to` aren't pinned, and have a pinned row or an end on each side.
pub spec fn is_run(pinned: [Size?], from: Int, to: Int) -> Bool {
  0 <= from <= to <= pinned.size
    and (from == 0 or pinned[from - 1] is not none)
    and (to == pinned.size or pinned[to] is not none)
    and every at in from..to { pinned[at] is none }
}

pub spec fn Site.slot_before(self, pinned: [Size?], from: Int) -> Int {
  if pinned.get(from - 1) is some(some(slot)) { slot } else { @first - 1 }
}

pub spec fn Site.slot_after(self, pinned: [Size?], to: Int) -> Int {
  if pinned.get(to) is some(some(slot)) { slot } else { @end }
}

pub spec fn Site.has_ends(self, pinned: [Size?], run: Run) -> Bool {
  run.first == @slot_before(pinned, run.from) + 1 and run.end == @slot_after(pinned, run.to)
}

// The spans are in order, and hold just the locked slots from `first` up to `end`.
spec fn are_locks(locked: Values, spans: [Span], first: Int, end: Int) -> Bool {
  (every span in spans { first <= span.low and span.high < end })
    and (every i in 0..spans.size {
      every j in 0..i { spans[j].high < spans[i].low }
    })
    and every slot in first..end { locked.holds(slot) == spans_hold(spans, slot) }
}

proof fn counts_by_spans(locked: Values, spans: [Span], first: Int, end: Int) {
  require first <= end, are_locks(locked, spans, first, end)
  claim unlocked_between(locked, first, end)
    == end - first - spans.sum(span => span.high - span.low + 1)
  decreases spans.size

  if spans.last() is some(last) {
    counts_by_spans(locked, spans[..spans.size - 1], first, last.low)
    range_list_join(first, last.low, last.high + 1)
    range_list_join(first, last.high + 1, end)
    prove unlocked_between(locked, last.low, last.high + 1) == 0
    prove unlocked_between(locked, last.high + 1, end) == end - last.high - 1
  }
}
