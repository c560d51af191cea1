// Plans random requests with given and locked slots, and judges the answers on a plain array.
import liverules { Blocked }
import random
import ./worlds { World, first_slot, random_pinned_world, taken_slots, write }

fn World.unlocked_in(self, low: Int, high: Int) -> Int {
  List
    .filled_by(@slots.size, at => at)
    .count(at => low <= first_slot + at <= high and not @is_locked(at))
}

// Gives each rule the lowest slot that it can have.
fn World.fits(self) -> Bool {
  var next = first_slot
  for given in @given {
    while given is none and @locked.has(next) { next += 1 }
    if given is some(slot) and slot < next { return false }
    next = (given else next) + 1
  }

  next <= first_slot + @slots.size and @wanted.size <= @capacity
}

// For each stretch, its first and last slot, and how many old and wanted rules it has in all.
fn World.stretches(self) -> List<(Int, Int, Int)> {
  wanted =
    @given.split_where(given => given is some(slot) and @locked.has(slot)).map(own => own.size)
  var stretches = List<(Int, Int, Int)>(), low = first_slot, rows = 0
  for at in 0..=@slots.size {
    if at < @slots.size and (@slots[at] is none or not @is_locked(at)) {
      rows += Int(@slots[at] is not none)
    } else {
      stretches.push((low, first_slot + at - 1, rows + wanted[stretches.size]))
      (low, rows) = (first_slot + at + 1, 0)
    }
  }

  stretches
}

fn World.has_room_for_both(self) -> Bool {
  stretches = @stretches()
  @fits()
    and @current().size + @wanted.size - (stretches.size - 1) <= @capacity
    and stretches.all(((low, high, rules)) => rules <= @unlocked_in(low, high))
}

// Whether these slots are a stretch that can't hold both versions, or can't hold the wanted rules
// that have to be among them.
fn World.is_too_short(self, low: Int, high: Int) -> Bool {
  var inside = 0
  for position, given in @given {
    above = @given[..position].filter_map(slot => slot).last() else (first_slot - 1)
    below = @given[position..].filter_map(slot => slot).first() else (first_slot + @slots.size)
    inside += Int(
      if given is some(slot) {
        low <= slot <= high and not @locked.has(slot)
      } else {
        above >= low - 1 and below <= high + 1
      }
    )
  }

  room = @unlocked_in(low, high)
  inside > room
    or @stretches().any(((first, last, rules)) => (first, last) == (low, high) and rules > room)
}

fn World.expect_true_names(self, blocked: Blocked) {
  expect (blocked.reason is :too_many_rules) == not @fits()
  expect blocked.stuck.size + blocked.waiting.size + blocked.misplaced.size > 0
  for row in blocked.stuck {
    expect @slots[row.slot - first_slot]?.name() == row.name and not @locked.has(row.slot)
  }

  for rule in blocked.waiting {
    expect @wanted[rule.position].name() == rule.name
    expect not (@given[rule.position] is some(slot) and @locked.has(slot))
  }

  for row in blocked.misplaced {
    position = @given.find(row.given) else panic("no rule is given slot {row.given}")
    expect row.slot != row.given and @slots[row.slot - first_slot] == @wanted[position]
    expect @wanted[position].name() == row.name
  }

  // Without the rules that are left over, the rest fit, and they don't with any one of those.
  if blocked.reason is :too_many_rules {
    left_over = blocked.waiting.map(rule => rule.position)
    expect @without(left_over).fits()
    for kept in left_over {
      expect not @without(left_over.filter(other => other != kept)).fits()
    }
  }
}

fn World.without(self, positions: [Int]) -> World {
  kept = List.filled_by(@wanted.size, at => at).filter(at => not positions.has(at))
  World { ..self, wanted: kept.map(at => @wanted[at]), given: kept.map(at => @given[at]) }
}

fn World.expect_true_advice(self, blocked: Blocked) {
  if blocked.short_run is some(run) {
    expect blocked.enough_capacity is none and blocked.enough_slots is none
    expect first_slot <= run.low and run.high < first_slot + @slots.size
    expect @is_too_short(run.low, run.high)
    return
  }

  var advised = copy self
  advised.capacity = blocked.enough_capacity else panic("there's no run and no capacity")
  slot_count = blocked.enough_slots else panic("a capacity came with no slots")
  advised.slots.grow_to(max(slot_count, @slots.size), none)
  advised.expect_safe(advised.plan(effort: 0))

  // A device that doesn't give its last slot only has to be given the capacity.
  if @device().last_slot is none { expect slot_count == advised.capacity }
  advised.slots.grow_by(3, none)
  advised.expect_safe(advised.plan())
}

// Returns why there was no plan, if there was none.
fn World.expect_pinned_promises(self) -> Blocked? {
  steps = @plan() catch Blocked(blocked) {
    expect not @has_room_for_both()
    @expect_true_names(blocked)
    @expect_true_advice(blocked)
    return blocked
  }

  @expect_safe(steps)
  if @is_done(@slots) { expect steps.is_empty() }
  none
}

test "a crowded table gets a safe plan to its given slots, or a true refusal" {
  set_time_limit(120s)
  var offers = 0, runs = 0, misplaced = 0
  for seed in 0..6000 {
    blocked = random_pinned_world(seed, 7).expect_pinned_promises() else continue
    offers += Int(blocked.enough_capacity is not none)
    runs += Int(blocked.short_run is not none)
    misplaced += Int(not blocked.misplaced.is_empty())
  }

  expect offers > 50 and runs > 50 and misplaced > 10
}

test "longer tables with given and locked slots keep the promises too" (seed: Int) {
  _ = random_pinned_world(seed, 24).expect_pinned_promises()
}

test "a small table is only called impossible if no writes to unlocked slots reach the given ones" {
  set_time_limit(120s)
  var impossible = 0
  for seed in 0..5000 {
    world = random_pinned_world(seed, 3)
    blocked = world.expect_pinned_promises() else continue
    if blocked.reason is :too_many_rules { continue }
    expect blocked.reason is :impossible
    expect not world.reachable_slots().any(slots => world.is_done(slots))
    impossible += 1
  }

  expect impossible > 50
}

fn World.add_slot(edit self, at: Int) {
  @slots.insert(at, none)
  @locked = @locked.map(slot => slot + Int(slot >= first_slot + at))
  for edit given in @given {
    if given is some(slot) and slot >= first_slot + at { given = slot + 1 }
  }
}

test "with just the room for both versions in each stretch, there's a plan without a search" {
  set_time_limit(120s)
  for seed in 0..2000 {
    var world = random_pinned_world(seed, 7), rng = random.new(seed)
    while world.stretches()
          .first_where(((low, high, rules)) => rules > world.unlocked_in(low, high))
        is some((low, high, _)) {
      world.add_slot(rng.between(low, high + 1) - first_slot)
    }

    world.capacity = world.current().size + world.wanted.size - (world.stretches().size - 1)
    if not world.fits() { continue }
    expect world.has_room_for_both()
    world.expect_safe(world.plan(effort: 0))
  }
}

// Keeps the rules in order and each locked row where it is, and gives some of the others new slots.
fn World.renumber(edit self, edit rng: random.Rng) {
  @wanted = @current()
  @given = []
  var unlocked = List<Int>(), rows = 0
  for at in 0..=@slots.size {
    if at < @slots.size and not @is_locked(at) {
      unlocked.push(first_slot + at)
      rows += Int(@slots[at] is not none)
    } else if at == @slots.size or @slots[at] is not none {
      rng.shuffle(edit unlocked)
      for slot in unlocked[..rows].sorted() {
        @given.push(if rng.chance(0.7) { slot } else { none })
      }

      if at < @slots.size { @given.push(first_slot + at) }
      (unlocked, rows) = ([], 0)
    }
  }
}

test "if only the numbers change, one spare row is enough, and a row that moves takes two writes" {
  for seed in 0..2000 {
    var world = random_pinned_world(seed, 10), rng = random.new(seed)
    for _ in 0..rng.below(6) { world.add_slot(rng.below(world.slots.size + 1)) }
    world.renumber(edit rng)
    world.capacity = world.wanted.size + 1
    steps = world.plan(effort: 0)
    world.expect_safe(steps)

    var slots = copy world.slots
    for step in steps { write(edit slots, step) }

    (before, after) = (taken_slots(world.slots), taken_slots(slots))
    expect steps.size
      <= 2 * List.filled_by(before.size, at => at).count(at => before[at] != after[at])
  }
}
