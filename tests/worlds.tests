// Small requests for tests: a device, the rows that it holds and the rules that are wanted.
import liverules { Step, plan, undo }
import random
import ../model/device { Device }
import ../model/rules { Row, Rule, Table }
import ../model/values { Values }
import ./small { Sketch }

// `slots` has the current rules. The capacity may be less than the number of slots, or more.
// `given` and `locked` have slot numbers, and not positions in `slots`.
pub data World {
  slots: List<Sketch?>,
  wanted: List<Sketch>,
  capacity: Size,
  can_replace: Bool,
  given: List<Size?> = [],
  locked: List<Int> = [],
}

pub const first_slot = 3

// Makes a step's write in a world's slots, whatever they held.
pub fn write(edit slots: List<Sketch?>, step: Step<Int>) {
  slots[step.slot - first_slot] = step.after.map(small.sketch_of)
}

// The positions of the slots that hold a rule.
pub fn taken_slots(slots: [Sketch?]) -> List<Int> {
  List.filled_by(slots.size, at => at).filter(at => slots[at] is not none)
}

pub fn World.current(self) -> List<Sketch> { @slots.filter_map(sketch => sketch) }

pub fn World.room(self) -> Int { min(@capacity, @slots.size) }

pub fn World.table(self) -> Table<Int> {
  var rows = List<Row<Int>>()
  for at, held in reverse @slots {
    if held is some(sketch) {
      rows.push(Row { slot: first_slot + at, rule: sketch.rule() })
    }
  }

  Table.of(rows)
}

// The last slot is left unsaid where the capacity implies it.
pub fn World.device(self) -> Device<Int> {
  Device {
    capacity: @capacity,
    fields: small.fields(),
    unmatched: small.unmatched,
    first_slot,
    can_replace: @can_replace,
    locked: Values.one_of(@locked),
    last_slot: if @slots.size == @capacity { none } else { first_slot + @slots.size - 1 },
  }
}

pub fn World.wanted_rules(self) -> List<Rule<Int>> { @wanted.map(sketch => sketch.rule()) }

pub fn World.grown_to(self, capacity: Size) -> World {
  var slots = copy @slots
  slots.grow_to(max(capacity, slots.size), none)
  World { ..self, slots, capacity }
}

pub fn World.is_locked(self, at: Int) -> Bool { @locked.has(first_slot + at) }

// Whether these slots have the wanted rules, each in any slot that it's given.
pub fn World.is_done(self, slots: [Sketch?]) -> Bool {
  taken = taken_slots(slots)
  if slots.filter_map(sketch => sketch) != @wanted { return false }
  for position, given in @given {
    if given is not none and given != first_slot + taken[position] { return false }
  }

  true
}

// Each list of rules that safe writes lead to.
pub fn World.reachable(self) -> Set<List<Sketch>> {
  Set.of(@reachable_slots().map(slots => slots.filter_map(sketch => sketch)))
}

pub fn World.reachable_slots(self) -> Set<List<Sketch?>> {
  Set.of(@distances_from([@slots], _ => true).keys())
}

// Tries every write of a current or a wanted rule to every unlocked slot, from every table that's
// reached. It returns those that are safe and allowed, with the fewest writes that lead to each.
pub fn World.distances_from(
  self,
  starts: [List<Sketch?>],
  is_allowed: fn([Sketch?]) -> Bool,
) -> Map<List<Sketch?>, Int> {
  current = @current()
  choices = Set.of(current + @wanted).keys().map(sketch => some(sketch)) + [none]
  var seen = Map.of(starts, start => (start, 0)), to_visit = Deque<List<Sketch?>>()
  for start in starts { to_visit.push_back(start) }
  while to_visit.pop_front() is some(slots) {
    for at, held in slots {
      if @is_locked(at) { continue }
      for choice in choices {
        if held is not none and choice is not none and not @can_replace { continue }
        var next = copy slots
        next[at] = choice
        now = next.filter_map(sketch => sketch)
        if now.size <= @capacity
            and not seen.has(next)
            and small.strays(now, current, @wanted).is_empty()
            and is_allowed(next) {
          seen[next] = seen[slots] + 1
          to_visit.push_back(next)
        }
      }
    }
  }

  seen
}

pub fn World.plan(self, effort: Size = 200_000, urgent: Int? = none) -> List<Step<Int>> {
  plan(@table(), @wanted_rules(), @device(), effort, @given, urgent)
}

fn World.play(self, edit slots: List<Sketch?>, steps: [Step<Int>]) {
  for step in steps {
    expect slots[step.slot - first_slot] == step.before.map(small.sketch_of)
    expect not @locked.has(step.slot)
    expect step.before != step.after and (@can_replace or step.before is none or step.after is none)
    write(edit slots, step)
    if slots[step.slot - first_slot] is some(sketch) {
      expect @current().has(sketch) or @wanted.has(sketch)
    }

    now = slots.filter_map(sketch => sketch)
    expect now.size <= @capacity
    expect small.strays(now, @current(), @wanted).is_empty()
  }
}

pub fn World.expect_safe(self, steps: [Step<Int>]) {
  for done in 0..=steps.size {
    var slots = copy @slots
    @play(edit slots, steps[..done])
    if done == steps.size { expect @is_done(slots) }
    @play(edit slots, undo(steps[..done]))
    expect slots == @slots
  }
}

// Most rules are narrow, since a wide one hides those below it and so makes planning easy.
pub fn random_sketch(edit rng: random.Rng) -> Sketch {
  sets = [1, 2, 4, 1, 2, 4, 3, 5, 6, 7]
  Sketch {
    first: random_reach(edit rng, sets[rng.below(10)]),
    second: random_reach(edit rng, rng.between(1, 7)),
    outcome: rng.below(4),
    label: rng.below(100),
  }
}

// Some rules also match inputs that can't arrive, and a few match only those, or nothing.
fn random_reach(edit rng: random.Rng, bits: Int) -> Int {
  (if rng.chance(0.02) { 0 } else { bits }) + if rng.chance(0.3) { small.outside } else { 0 }
}

// A rule's next version.
fn random_change(edit rng: random.Rng, sketch: Sketch) -> Sketch {
  other = random_sketch(edit rng)
  match rng.below(20) {
    0..=4 => other
    5 | 6 => Sketch { ..other, label: sketch.label }
    7 => Sketch { ..sketch, outcome: other.outcome }
    8 => Sketch { ..sketch, first: sketch.first ^ small.outside }
    9 | 10 => Sketch { ..sketch, label: other.label }
    else => sketch
  }
}

// Now and then, gives a rule the name of another, or makes it the same altogether.
fn add_twins(edit rng: random.Rng, edit sketches: List<Sketch>) {
  (at, other) = (rng.below(sketches.size), sketches[rng.below(sketches.size)])
  if rng.chance(0.2) { sketches[at].label = other.label }
  if rng.chance(0.1) { sketches[at] = other }
}

// A table that's full or nearly so, and wanted rules that are a mix of its own and new ones.
pub fn random_world(seed: Int, most_rows: Int) -> World {
  var rng = random.new(seed)
  var current = List.filled_by(rng.between(1, most_rows), _ => random_sketch(edit rng))
  add_twins(edit rng, edit current)
  var wanted = current.map(sketch => random_change(edit rng, sketch))
  add_twins(edit rng, edit wanted)
  if rng.chance(0.4) { rng.shuffle(edit wanted) }
  if rng.chance(0.2) { _ = wanted.remove(rng.below(wanted.size)) }
  if rng.chance(0.2) {
    wanted.insert(rng.below(wanted.size + 1), random_sketch(edit rng))
  }

  // Either the capacity or the slots may be the limit.
  room = current.size + rng.below(3)
  (capacity, slot_count) = match rng.below(10) {
    0..=2 => (room, room + 3)
    3..=5 => (room + rng.between(1, 9), room)
    else => (room, room)
  }

  var slots = current.map(sketch => some(sketch))
  while slots.size < slot_count { slots.insert(rng.below(slots.size + 1), none) }
  World { slots, wanted, capacity, can_replace: rng.chance(0.3) }
}

// A world with some slots locked or given. The request is valid, but its rules may not fit.
pub fn random_pinned_world(seed: Int, most_rows: Int) -> World {
  var world = random_world(seed, most_rows), rng = random.new(seed ^ 0x5107)
  if rng.chance(0.2) { world.wanted = world.current() }

  // A locked row takes a slot and a row of its own, and often matches little.
  for _ in 0..rng.below(3) {
    at = rng.below(world.slots.size + 1)
    var held = if rng.chance(0.7) { some(random_sketch(edit rng)) } else { none }
    if rng.chance(0.1) { held = world.wanted.first() }
    world.slots.insert(at, held)
    world.capacity += Int(held is not none)
    world.locked = world.locked.map(slot => slot + Int(slot >= first_slot + at)) + [first_slot + at]
  }

  if rng.chance(0.2) {
    world.locked += [first_slot - 1, first_slot + world.slots.size + rng.below(2)]
  }

  // Deal the wanted rules out to the slots, skipping a few. Some may be left over at the end.
  var rest = world.wanted.reversed(), wanted = List<Sketch>()
  share_given = [0.0, 0.4, 1.0][rng.below(3)]
  for at, held in world.slots {
    if world.is_locked(at) {
      if rng.chance(0.05) and rest.pop() is some(extra) {
        wanted.push(extra)
        world.given.push(none)
      }

      wanted.push(held else continue)
      world.given.push(first_slot + at)
    } else if rng.below(
      List.filled_by(world.slots.size - at, n => at + n).count(later => not world.is_locked(later))
    ) < rest.size {
      wanted.push(rest.pop() else panic("a rule is left"))
      world.given.push(if rng.chance(share_given) { first_slot + at } else { none })
    }
  }

  world.wanted = wanted + rest.reversed()
  world.given.grow_to(world.wanted.size, none)
  world
}
