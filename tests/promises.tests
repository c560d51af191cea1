// Plays plans on a plain array of slots, and tries every input after every step.
import liverules { Blocked, Device, Row, Step, StuckRow, Table, plan, undo }
import random
import ./small { Sketch }

// `slots` has the current rules. The capacity may be less than the number of slots, or more.
data World { slots: List<Sketch?>, wanted: List<Sketch>, capacity: Size, can_replace: Bool }

const first_slot = 3

fn World.current(self) -> List<Sketch> { @slots.filter_map(sketch => sketch) }

fn World.room(self) -> Int { min(@capacity, @slots.size) }

fn World.table(self) -> Table<Int> {
  var rows = List<Row<Int>>()
  for at, held in reverse @slots {
    if held is some(sketch) {
      rows.push(Row { slot: first_slot + at, rule: sketch.rule() })
    }
  }

  Table.of(rows)
}

// The last slot is left unsaid where the capacity implies it.
fn World.device(self) -> Device<Int> {
  Device {
    capacity: @capacity,
    fields: small.fields(),
    unmatched: small.unmatched,
    first_slot,
    can_replace: @can_replace,
    last_slot: if @slots.size == @capacity { none } else { first_slot + @slots.size - 1 },
  }
}

fn World.plan(self, effort: Size = 200_000) -> List<Step<Int>> {
  plan(@table(), @wanted.map(sketch => sketch.rule()), @device(), effort)
}

fn World.play(self, edit slots: List<Sketch?>, steps: [Step<Int>]) {
  for step in steps {
    expect slots[step.slot - first_slot] == step.before.map(small.sketch_of)
    expect step.before != step.after and (@can_replace or step.before is none or step.after is none)
    after = step.after.map(small.sketch_of)
    if after is some(sketch) { expect @current().has(sketch) or @wanted.has(sketch) }
    slots[step.slot - first_slot] = after
    now = slots.filter_map(sketch => sketch)
    expect now.size <= @capacity
    expect small.strays(now, @current(), @wanted).is_empty()
  }
}

fn World.expect_safe(self, steps: [Step<Int>]) {
  for done in 0..=steps.size {
    var slots = copy @slots
    @play(edit slots, steps[..done])
    if done == steps.size { expect slots.filter_map(sketch => sketch) == @wanted }
    @play(edit slots, undo(steps[..done]))
    expect slots == @slots
  }
}

fn World.grown_to(self, capacity: Size) -> World {
  var slots = copy @slots
  slots.grow_to(max(capacity, slots.size), none)
  World { ..self, slots, capacity }
}

fn World.blamed(self, row: StuckRow) -> Sketch {
  @slots[row.slot - first_slot] else panic("an empty slot was blamed")
}

fn World.expect_true_account(self, blocked: Blocked) {
  expect @room() < blocked.enough_capacity <= @current().size + @wanted.size
  expect (blocked.reason is :too_many_rules) == (@wanted.size > @room())
  expect blocked.stuck.is_empty() == (@wanted.size > @room())
  expect not blocked.waiting.is_empty()
  for rule in blocked.waiting { expect @wanted[rule.position].name() == rule.name }

  // No row is named twice, and with the stuck rows there really is no room for the wanted ones.
  expect Set.of(blocked.stuck.map(row => row.slot)).size == blocked.stuck.size
  expect Set.of(blocked.waiting.map(rule => rule.position)).size == blocked.waiting.size
  expect blocked.stuck.size + @wanted.size > @room()
  if blocked.reason is :too_many_rules {
    expect blocked.waiting.map(rule => rule.position)
      == List.filled_by(@wanted.size - @room(), n => @room() + n)
  }

  for row in blocked.stuck { @expect_stuck(row, blocked) }
}

// Where planning stopped, the table had the stuck rows and some wanted rules that aren't waiting.
// The row has to win its input there, and something that's left has to give it a third outcome.
fn World.expect_stuck(self, row: StuckRow, blocked: Blocked) {
  sketch = @blamed(row)
  expect sketch.name() == row.name
  expect small.can_arrive(row.input) and sketch.matches(row.input)
  expect not @is_stray([sketch], row.input)
  expect not blocked.stuck.any(other => other.slot < row.slot and @blamed(other).matches(row.input))

  below = blocked.stuck.filter(other => other.slot > row.slot).map(other => @blamed(other))
  var could_stray = @is_stray(below, row.input)
  for position, rule in @wanted {
    if blocked.waiting.any(waiting => waiting.position == position) { continue }
    if @is_stray([rule] + below, row.input) { could_stray = true }
  }

  expect could_stray
}

fn World.is_stray(self, now: [Sketch], input: [Int]) -> Bool {
  small.strays(now, @current(), @wanted).any(stray => stray == input)
}

// Returns why there was no plan, if there was none.
fn World.expect_promises(self) -> Blocked? {
  steps = @plan() catch Blocked(blocked) {
    @expect_true_account(blocked)
    roomier = @grown_to(blocked.enough_capacity)
    roomier.expect_safe(roomier.plan())
    return blocked
  }

  @expect_safe(steps)
  none
}

// Most rules are narrow, since a wide one hides those below it and so makes planning easy.
fn random_sketch(edit rng: random.Rng) -> Sketch {
  sets = [1, 2, 4, 1, 2, 4, 3, 5, 6, 7]
  Sketch {
    first: random_reach(edit rng, sets[rng.below(10)]),
    second: random_reach(edit rng, rng.between(1, 7)),
    outcome: rng.below(4),
    label: rng.below(100),
  }
}

// Some rules also match inputs that can't arrive, and a few match only those, or nothing.
fn random_reach(edit rng: random.Rng, bits: Int) -> Int {
  (if rng.chance(0.02) { 0 } else { bits }) + if rng.chance(0.3) { small.outside } else { 0 }
}

// A rule's next version.
fn random_change(edit rng: random.Rng, sketch: Sketch) -> Sketch {
  other = random_sketch(edit rng)
  match rng.below(20) {
    0..=4 => other
    5 | 6 => Sketch { ..other, label: sketch.label }
    7 => Sketch { ..sketch, outcome: other.outcome }
    8 => Sketch { ..sketch, first: sketch.first ^ small.outside }
    9 | 10 => Sketch { ..sketch, label: other.label }
    else => sketch
  }
}

// Now and then, gives a rule the name of another, or makes it the same altogether.
fn add_twins(edit rng: random.Rng, edit sketches: List<Sketch>) {
  (at, other) = (rng.below(sketches.size), sketches[rng.below(sketches.size)])
  if rng.chance(0.2) { sketches[at].label = other.label }
  if rng.chance(0.1) { sketches[at] = other }
}

// A table that's full or nearly so, and wanted rules that are a mix of its own and new ones.
fn random_world(seed: Int, most_rows: Int) -> World {
  var rng = random.new(seed)
  var current = List.filled_by(rng.between(1, most_rows), _ => random_sketch(edit rng))
  add_twins(edit rng, edit current)
  var wanted = current.map(sketch => random_change(edit rng, sketch))
  add_twins(edit rng, edit wanted)
  if rng.chance(0.4) { rng.shuffle(edit wanted) }
  if rng.chance(0.2) { _ = wanted.remove(rng.below(wanted.size)) }
  if rng.chance(0.2) {
    wanted.insert(rng.below(wanted.size + 1), random_sketch(edit rng))
  }

  // Either the capacity or the slots may be the limit.
  room = current.size + rng.below(3)
  (capacity, slot_count) = match rng.below(10) {
    0..=2 => (room, room + 3)
    3..=5 => (room + rng.between(1, 9), room)
    else => (room, room)
  }

  var slots = current.map(sketch => some(sketch))
  while slots.size < slot_count { slots.insert(rng.below(slots.size + 1), none) }
  World { slots, wanted, capacity, can_replace: rng.chance(0.3) }
}

test "with room for both versions there's always a plan" (
  slots: List<Sketch?>,
  wanted: List<Sketch>,
  can_replace: Bool,
  spare_capacity: Bool,
) {
  world = World {
    slots: slots.first_items(10),
    wanted: wanted.first_items(8),
    capacity: 0,
    can_replace,
  }

  var roomy = world.grown_to(world.current().size + world.wanted.size)
  if spare_capacity { roomy.capacity = roomy.slots.size + 5 }
  expect roomy.expect_promises() is none
}

test "a crowded table gets a safe plan, or a true account of what blocked it" {
  for seed in 0..1500 { _ = random_world(seed, 8).expect_promises() }
}

// Tries every write of a current or a wanted rule to every slot, from every table that's reached.
fn World.has_a_plan(self) -> Bool {
  current = @current()
  choices = Set.of(current + @wanted).keys().map(sketch => some(sketch)) + [none]
  var seen = Set.of([@slots]), to_visit: List<List<Sketch?>> = [@slots]
  while to_visit.pop() is some(slots) {
    if slots.filter_map(sketch => sketch) == @wanted { return true }
    for at, held in slots {
      for choice in choices {
        if held is not none and choice is not none and not @can_replace { continue }
        var next = copy slots
        next[at] = choice
        now = next.filter_map(sketch => sketch)
        if now.size <= @capacity
            and not seen.has(next)
            and small.strays(now, current, @wanted).is_empty() {
          seen.add(next)
          to_visit.push(next)
        }
      }
    }
  }

  false
}

test "a small table is only called impossible if trying every write finds no plan" {
  var impossible = 0
  for seed in 0..3000 {
    world = random_world(seed, 4)
    blocked = world.expect_promises() else continue
    if blocked.reason is :too_many_rules { continue }
    expect blocked.reason is :impossible and not world.has_a_plan()
    impossible += 1
  }

  // The worlds have to include blocked ones, or this would show nothing.
  expect impossible > 50
}

test "the search finds plans that trading misses" {
  var rescued = 0
  for seed in 0..3000 {
    world = random_world(seed, 6)
    _ = world.plan(effort: 0) catch Blocked(_) { rescued += Int(world.expect_promises() is none) }
  }

  expect rescued > 0
}

test "longer tables keep the promises too" (seed: Int) {
  _ = random_world(seed, 24).expect_promises()
}
