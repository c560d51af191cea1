// Keeps count of the rows between locked ones, since each such stretch has only its own slots.
part of ordering

// The entries from `from` up to `to`, which are more than the stretch's slots.
data TightStretch { from: Int, to: Int, slots: Int, wanted: Int }

// A stretch with slots for the whole capacity never runs out of them first, so it's left out.
fn tight_stretches(entries: [Entry], limits: Limits) -> List<TightStretch> {
  var tight = List<TightStretch>(), from = 0
  for n, own in entries.split_where(entry => entry.is_locked) {
    stretch = limits.stretches[n]
    if stretch.slots < min(own.size, limits.capacity) {
      tight.push(TightStretch {
        from,
        to: from + own.size,
        slots: stretch.slots,
        wanted: stretch.wanted,
      })
    }

    from += own.size + 1
  }

  tight
}

// Whether its wanted rules don't fit beside those of its rows that are still to go.
fn TightStretch.is_crowded(self, leaving: [Int]) -> Bool {
  staying =
    leaving.partition_point(entry => entry < @to) - leaving.partition_point(entry => entry < @from)
  @wanted + staying > @slots
}

fn Draft.tight_stretch_of(self, entry: Int) -> TightStretch? {
  stretch = try @tight.get(@tight.partition_point(each => each.to <= entry))
  if stretch.from <= entry { stretch } else { none }
}

fn Draft.empty_slots(self, stretch: TightStretch) -> Int {
  stretch.slots - (@table.count_above(stretch.to) - @table.count_above(stretch.from))
}

fn Draft.in_crowded_stretches(self, entries: [Int]) -> List<Int> {
  leaving = @leaving()
  entries.filter(entry => @tight_stretch_of(entry) is some(stretch) and stretch.is_crowded(leaving))
}

// Whether the edits from `start` on have added more rows to a crowded stretch than they've deleted.
fn Draft.has_lost_slots(self, start: Int) -> Bool {
  if @tight.is_empty() { return false }
  var added = Map<Int, Int>()
  for entry in @in_crowded_stretches(@history[start..]) {
    stretch = @tight_stretch_of(entry) else panic("a crowded stretch is tight")
    added.get_or_insert(stretch.from, 0) += if @is_wanted(entry) { 1 } else { -1 }
  }

  added.any((_, count) => count > 0)
}

pub fn Draft.rows_by_stretch(self) -> List<Int> {
  @table.rows.split_where(row => @entries[row.slot].is_locked).map(own => own.size)
}

// The number of the topmost stretch that has no room for the rest of its rules.
pub fn Draft.crowded_stretch(self) -> Int? {
  leaving = @leaving()
  crowded = try @tight.first_where(stretch => stretch.is_crowded(leaving))
  @entries[..crowded.from].count(entry => entry.is_locked)
}

// The rows that can't be shifted to their given slots, because the table has never had a row to
// spare, or because the rows on one side of them would have too few slots.
pub fn Draft.misplaced(self, site: Site) -> List<Entry> {
  claim if @has_unmoved_rows() { not result.is_empty() }

  if @has_unmoved_rows() { return @unmoved }
  runs = site.stretches()
  var misplaced = List<Entry>()
  for n, rows in @table.rows.split_where(row => @entries[row.slot].is_locked) {
    for above, row in rows {
      entry = @entries[row.slot]
      goal = entry.given_slot(site.given) else continue
      is_squeezed = above > site.unlocked_count(runs[n].first, goal)
        or rows.size - above - 1 > site.unlocked_count(goal + 1, runs[n].end)
      if is_squeezed and entry.is_off_its_slot(site.given) { misplaced.push(entry) }
    }
  }

  misplaced
}
