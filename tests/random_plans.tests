// Plays plans on a plain array of slots, and tries every input after every step.
import liverules { Blocked, StuckRow }
import ./small { Sketch }
import ./worlds { World, first_slot, random_world }

fn World.blamed(self, row: StuckRow) -> Sketch {
  @slots[row.slot - first_slot] else panic("an empty slot was blamed")
}

fn offered_capacity(blocked: Blocked) -> Int {
  blocked.enough_capacity else panic("with no given or locked slots, a capacity is always offered")
}

fn World.expect_true_account(self, blocked: Blocked) {
  expect @room() < offered_capacity(blocked) <= @current().size + @wanted.size
  expect blocked.enough_slots == blocked.enough_capacity
  expect blocked.misplaced.is_empty() and blocked.short_run is none
  expect (blocked.reason is :too_many_rules) == (@wanted.size > @room())
  expect blocked.stuck.is_empty() == (@wanted.size > @room())
  expect not blocked.waiting.is_empty()
  for rule in blocked.waiting { expect @wanted[rule.position].name() == rule.name }

  // No row is named twice, and with the stuck rows there really is no room for the wanted ones.
  expect Set.of(blocked.stuck.map(row => row.slot)).size == blocked.stuck.size
  expect Set.of(blocked.waiting.map(rule => rule.position)).size == blocked.waiting.size
  expect blocked.stuck.size + @wanted.size > @room()
  if blocked.reason is :too_many_rules {
    expect blocked.waiting.map(rule => rule.position)
      == List.filled_by(@wanted.size - @room(), n => @room() + n)
  }

  // A new rule that isn't waiting was in the table with the stuck rows.
  is_new = @wanted.map(sketch => not @current().has(sketch))
  arrived = is_new.count(new => new) - blocked.waiting.count(rule => is_new[rule.position])
  expect blocked.stuck.size + arrived <= @room()

  for row in blocked.stuck { @expect_stuck(row, blocked) }
}

// Where planning stopped, the table had the stuck rows and some wanted rules that aren't waiting.
// The row has to win its input there, and something that's left has to give it a third outcome.
fn World.expect_stuck(self, row: StuckRow, blocked: Blocked) {
  sketch = @blamed(row)
  expect sketch.name() == row.name
  expect small.can_arrive(row.input) and sketch.matches(row.input)
  expect not @is_stray([sketch], row.input)
  expect not blocked.stuck.any(other => other.slot < row.slot and @blamed(other).matches(row.input))

  below = blocked.stuck.filter(other => other.slot > row.slot).map(other => @blamed(other))
  var could_stray = @is_stray(below, row.input)
  for position, rule in @wanted {
    if blocked.waiting.any(waiting => waiting.position == position) { continue }
    if @is_stray([rule] + below, row.input) { could_stray = true }
  }

  expect could_stray
}

fn World.is_stray(self, now: [Sketch], input: [Int]) -> Bool {
  small.strays(now, @current(), @wanted).any(stray => stray == input)
}

// Makes the changes that a refusal's last words ask for, and no others.
fn World.as_advised(self, message: Str) -> World {
  advice = message.cut_last(';').1 else panic("no advice was given")
  words = advice.words().list()
  var world = copy self
  for at, word in words {
    number = word.to_int() else continue
    if words[at + 1].starts_with("slot") {
      world.slots.grow_to(number, none)
    } else {
      // A device that doesn't give its last slot has as many as its capacity.
      if @device().last_slot is none { world.slots.grow_to(number, none) }
      world.capacity = number
    }
  }

  world
}

// Returns why there was no plan, if there was none.
fn World.expect_promises(self) -> Blocked? {
  steps = @plan() catch Blocked(blocked) {
    @expect_true_account(blocked)
    roomier = @grown_to(offered_capacity(blocked))
    roomier.expect_safe(roomier.plan())
    roomier.expect_safe(roomier.plan(effort: 0))
    return blocked
  }

  @expect_safe(steps)
  none
}

test "with room for both versions there's always a plan" (
  slots: List<Sketch?>,
  wanted: List<Sketch>,
  can_replace: Bool,
  spare_capacity: Bool,
) {
  world = World {
    slots: slots.first_items(10),
    wanted: wanted.first_items(8),
    capacity: 0,
    can_replace,
  }

  var roomy = world.grown_to(world.current().size + world.wanted.size)
  if spare_capacity { roomy.capacity = roomy.slots.size + 5 }
  expect roomy.expect_promises() is none
}

test "a crowded table gets a safe plan, or a true account of what blocked it" {
  for seed in 0..1500 { _ = random_world(seed, 8).expect_promises() }
}

test "doing just what a refusal's message says gets a plan" {
  var short_of_slots = 0
  for seed in 0..1500 {
    world = random_world(seed, 6)
    _ = world.plan(effort: 0) catch Blocked(blocked) {
      advised = world.as_advised("{blocked}")
      advised.expect_safe(advised.plan(effort: 0))
      short_of_slots += Int(world.slots.size < world.capacity)
    }
  }

  expect short_of_slots > 20
}

test "a small table is only called impossible if trying every write finds no plan" {
  var impossible = 0
  for seed in 0..3000 {
    world = random_world(seed, 4)
    blocked = world.expect_promises() else continue
    if blocked.reason is :too_many_rules { continue }
    expect blocked.reason is :impossible and not world.reachable().has(world.wanted)
    impossible += 1
  }

  // The worlds have to include blocked ones, or this would show nothing.
  expect impossible > 50
}

test "the search finds plans that trading misses" {
  set_time_limit(120s)
  var rescued = 0
  for seed in 0..15_000 {
    world = random_world(seed, 6)
    _ = world.plan(effort: 0) catch Blocked(_) { rescued += Int(world.expect_promises() is none) }
  }

  expect rescued > 0
}

test "longer tables keep the promises too" (seed: Int) {
  _ = random_world(seed, 24).expect_promises()
}
