// What a device or a service can hold, and whether a request makes sense for it.
import ./rules { Row, Rule, Table }
import ./values { Values }

pub data Device<Outcome: Owned> {
  // The most rows that it can hold at once.
  capacity: Size,

  // The values that each field of an input can have.
  fields: List<Values>,

  // What happens to an input that no row matches.
  unmatched: Outcome,

  // The slot numbers. Without a last slot, there are as many as the capacity.
  first_slot: Size = 0,
  last_slot: Size? = none,

  // Whether it can overwrite a row in one write, so that no input sees the slot empty or half done.
  can_replace: Bool = false,

  // The slots that mustn't be written to. An empty one stays empty, and a row in one stays there.
  locked: Values = Values.one_of([]),
}

// A request that describes no possible table.
pub type Invalid =
  | no_such_slot(Size)
  | over_capacity(rows: Size)
  | wrong_field_count(rule: Text)
  | wrong_slot_count(given: Size)
  | no_such_given_slot(Size)
  | slot_out_of_order(Size)
  | locked_slot_given(Size)
  | locked_row_not_wanted(Size)
  | no_such_urgent_rule(position: Int)
  | urgent_rule_without_slot(position: Int)

pub Invalid is Shown {
  fn text(self) -> Text {
    match self {
      :no_such_slot(slot) => "the table has a row in slot {slot}, which the device doesn't have"
      :over_capacity(rows) => "the table has {rows} rows, which is more than its capacity"
      :wrong_field_count(rule) =>
        "the rule \"{rule}\" doesn't have the same number of fields as the device"
      :wrong_slot_count(given) =>
        "the list of given slots has a length of {given}, and the wanted rules have another"
      :no_such_given_slot(slot) => "a rule is given slot {slot}, which the device doesn't have"
      :slot_out_of_order(slot) => "slot {slot} isn't greater than every slot that's given before it"
      :locked_slot_given(slot) =>
        "slot {slot} is locked, and is given to a rule that it doesn't hold"
      :locked_row_not_wanted(slot) =>
        "the row in slot {slot} is locked, and isn't wanted in that slot"
      :no_such_urgent_rule(position) =>
        "position {position} is marked as urgent, and no wanted rule is there"
      :urgent_rule_without_slot(position) =>
        "the rule at position {position} is marked as urgent, and isn't given a slot"
    }
  }
}

pub const largest_slot = 1 << 56  // This is the most that a Size holds.

// The number after the last slot.
pub fn Device.end_slot(self) -> Int {
  if @last_slot is some(last) {
    max(last + 1, @first_slot)
  } else {
    min(@first_slot + @capacity, largest_slot + 1)
  }
}

pub fn Device.has_slot(self, slot: Int) -> Bool {
  claim result == has_slot_number(self, slot)

  @first_slot <= slot < @end_slot()
}

// The capacity, unless there are fewer slots than that, locked or not.
pub fn Device.max_rows(self) -> Int {
  claim every count: Size { (count <= result) == @has_room_for(count) }

  min(@capacity, @end_slot() - @first_slot)
}

pub fn Device.validate<Outcome: Equal + Owned>(
  self,
  current: Table<Outcome>,
  wanted: [Rule<Outcome>],
  given: [Size?] = [],
) fails Invalid {
  claim succeeds == @is_valid_request(current.rows, wanted, given)

  if current.rows.size > @capacity { fail :over_capacity(current.rows.size) }
  for row in current.rows {
    if not @has_slot(row.slot) { fail :no_such_slot(row.slot) }
    @validate_rule(row.rule)
  }

  for rule in wanted { @validate_rule(rule) }
  @validate_given(wanted.size, given)
  @validate_locks(current, wanted, given)
}

fn Device.validate_given(self, wanted_count: Int, given: [Size?]) fails Invalid {
  claim succeeds == @are_valid_slots(wanted_count, given)

  if not given.is_empty() and given.size != wanted_count { fail :wrong_slot_count(given.size) }
  var previous = -1
  for choice in given {
    slot = choice else continue
    if not @has_slot(slot) { fail :no_such_given_slot(slot) }
    if slot <= previous { fail :slot_out_of_order(slot) }
    previous = slot
  }
}

fn Device.validate_locks<Outcome: Equal + Owned>(
  self,
  current: Table<Outcome>,
  wanted: [Rule<Outcome>],
  given: [Size?],
) fails Invalid {
  require given.size <= wanted.size
  claim succeeds == @keeps_locked_rows(current.rows, wanted, given)

  var kept = Set<Int>()
  for at, choice in given {
    invariant every slot: Size {
      kept.has(slot) == (@locked.holds(slot) and given[..at].has(slot))
    }

    slot = choice else continue
    if not @locked.has(slot) { continue }
    if current.get(slot) != wanted[at] { fail :locked_slot_given(slot) }
    kept.add(slot)
  }

  for row in current.rows {
    if @locked.has(row.slot) and not kept.has(row.slot) { fail :locked_row_not_wanted(row.slot) }
  }
}

// A rule with the wrong number of fields would silently match nothing.
pub fn Device.validate_rule(self, rule: Rule<Outcome>) fails Invalid {
  if rule.pattern.fields.size != @fields.size { fail :wrong_field_count(rule.name) }
}

pub fn validate_urgent(urgent: Int?, wanted_count: Int, given: [Size?]) fails Invalid {
  claim succeeds == is_valid_mark(urgent, wanted_count, given)

  position = urgent else return
  if not (0 <= position < wanted_count) { fail :no_such_urgent_rule(position) }
  if given.get(position) is not some(some(_)) { fail :urgent_rule_without_slot(position) }
}

// The claims are written in these terms.

// No rule is marked as urgent, or one of the wanted rules is, and it's given a slot.
pub spec fn is_valid_mark(urgent: Int?, wanted_count: Int, given: [Size?]) -> Bool {
  urgent is none
    or any at, choice in given { at == urgent and at < wanted_count and choice is not none }
}

pub spec fn Device.can_hold(self, rule: Rule<Outcome>) -> Bool {
  rule.pattern.fields.size == @fields.size
}

// So many rows are within the capacity, and there's a slot for each.
pub spec fn Device.has_room_for(self, count: Int) -> Bool {
  count <= @capacity and (count == 0 or has_slot_number(self, @first_slot + count - 1))
}

spec fn has_slot_number<Outcome: Owned>(device: Device<Outcome>, slot: Int) -> Bool {
  device.first_slot <= slot <= largest_slot
    and slot <= (device.last_slot else (device.first_slot + device.capacity - 1))
}

pub spec fn Device.is_valid_request<Outcome: Equal + Owned>(
  self,
  current: [Row<Outcome>],
  wanted: [Rule<Outcome>],
  given: [Size?],
) -> Bool {
  current.size <= @capacity
    and (every row in current { @has_slot(row.slot) and @can_hold(row.rule) })
    and (every rule in wanted { @can_hold(rule) })
    and @are_valid_slots(wanted.size, given)
    and @keeps_locked_rows(current, wanted, given)
}

// A locked slot is only given to the rule that it holds, and each locked row is given its slot.
pub spec fn Device.keeps_locked_rows<Outcome: Equal + Owned>(
  self,
  current: [Row<Outcome>],
  wanted: [Rule<Outcome>],
  given: [Size?],
) -> Bool {
  given.size <= wanted.size
    and (every at, choice in given {
      if choice is some(slot) and @locked.holds(slot) {
        any row in current { row.slot == slot and row.rule == wanted[at] }
      }
    })
    and every row in current {
      if @locked.holds(row.slot) { given.has(row.slot) }
    }
}

// The given slots are the device's, and rise.
pub spec fn Device.are_valid_slots(self, wanted_count: Int, given: [Size?]) -> Bool {
  (given.is_empty() or given.size == wanted_count) and every at, choice in given {
    if choice is some(slot) {
      @has_slot(slot) and every before in 0..at {
        if given[before] is some(other) { other < slot }
      }
    }
  }
}
