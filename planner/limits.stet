// What an ordering has to stay within, for one table that it may start from.
import ../model/rules { Table }
import ./site { Site }

// There's a locked row between each stretch and the next. `given` is as in a Site, or is empty if
// the table's slots aren't the device's.
pub data Limits { capacity: Int, stretches: List<Stretch>, given: List<Size?> = [] }

// How many rows a stretch can hold, how many it has and how many wanted rules it's to have.
pub data Stretch { slots: Int, rows: Int, wanted: Int }

pub fn Limits.of(site: Site, table: Table<Int>) -> Limits {
  stretches = site.stretches().map(run => Stretch {
    slots: min(site.unlocked_count(run.first, run.end), site.capacity),
    rows: table.count_above(run.end) - table.count_above(run.first),
    wanted: run.to - run.from,
  })

  // The slots of a lone stretch are just a second limit on the whole table.
  capacity = if stretches is [only] { only.slots } else { site.capacity }
  Limits { capacity, stretches, given: site.given }
}

// The limits for a later list of rules, which has so many rows in each stretch.
pub fn Limits.holding(self, rows: [Int]) -> Limits {
  Limits {
    capacity: @capacity,
    stretches: List.filled_by(rows.size, at => Stretch { ..@stretches[at], rows: rows[at] }),
  }
}

pub fn Limits.locked_count(self) -> Int { @stretches.size - 1 }

// Whether a table of so many rows fits beside the wanted rules, counting a locked row once.
pub fn Limits.have_room_for_both(self, rows: Int, wanted: Int) -> Bool {
  rows + wanted - @locked_count() <= @capacity
    and @stretches.all(stretch => stretch.has_room_for_both())
}

pub fn Stretch.has_room_for_both(self) -> Bool { @rows + @wanted <= @slots }
