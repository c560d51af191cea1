// What an ordering has to stay within, for one table that it may start from.
import ../model/rules { Table, slots_of }
import ./site { Site, unlocked_between }

// There's a locked row between each stretch and the next. `given` is as in a Site, or is empty if
// the table's slots aren't the device's.
pub data Limits { capacity: Int, stretches: List<Stretch>, given: List<Size?> = [] }

// How many rows a stretch can hold, how many it has and how many wanted rules it's to have.
pub data Stretch { slots: Int, rows: Int, wanted: Int }

pub fn Limits.of(site: Site, table: Table<Int>) -> Limits {
  claim if site.is_valid_for(slots_of(table.rows)) and site.holds_both(slots_of(table.rows)) {
    result.have_room_for_both(table.rows.size, site.given.size)
  }

  // With no given slots, it doesn't matter how many slots there are beyond the capacity.
  claim if not site.has_given_slots() {
    capacity = min(site.capacity, unlocked_between(site.locked, site.first, site.end))
    rows = table.rows.size
    result.capacity == capacity
      and result.given == site.given
      and result.stretches == [Stretch { slots: capacity, rows, wanted: site.given.size }]
  }

  runs = site.stretches()
  stretches = runs.map(run => Stretch {
    slots: site.unlocked_count(run.first, run.end),
    rows: rows_between(table, run.first, run.end),
    wanted: run.to - run.from,
  })

  prove if site.is_valid_for(slots_of(table.rows)) and site.holds_both(slots_of(table.rows)) {
    every stretch in stretches { stretch.has_room_for_both() }
  }

  [only] = stretches else return Limits { capacity: site.capacity, stretches, given: site.given }

  // The slots of a lone stretch are just a second limit on the whole table.
  capacity = min(site.capacity, only.slots)
  whole = Stretch { slots: capacity, rows: table.rows.size, wanted: site.given.size }
  Limits { capacity, stretches: [whole], given: site.given }
}

fn rows_between(table: Table<Int>, first: Int, end: Int) -> Int {
  claim if first <= end {
    result == slots_of(table.rows).count(slot => first <= slot < end)
  }

  table.count_above(end) - table.count_above(first)
}

// The limits for a later list of rules, which has so many rows in each stretch.
pub fn Limits.holding(self, rows: [Int]) -> Limits {
  Limits {
    capacity: @capacity,
    stretches: List.filled_by(rows.size, at => Stretch { ..@stretches[at], rows: rows[at] }),
  }
}

pub fn Limits.locked_count(self) -> Int { @stretches.size - 1 }

// Whether a table of so many rows fits beside the wanted rules, counting a locked row once.
pub fn Limits.have_room_for_both(self, rows: Int, wanted: Int) -> Bool {
  rows + wanted - @locked_count() <= @capacity
    and @stretches.all(stretch => stretch.has_room_for_both())
}

pub fn Stretch.has_room_for_both(self) -> Bool { @rows + @wanted <= @slots }
