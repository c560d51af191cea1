// Spoils good plans, and compares what `check` says of them with a plain array of slots.
import liverules { Device, Invalid, Rule, Step, Table, Unsafe, Values, check, plan }
import random
import ./small
import ./worlds {
  World, first_slot, random_pinned_world, random_sketch, random_world, taken_slots, write,
}

// Drops, repeats, swaps or alters one step, or leaves them all alone.
fn spoil(edit rng: random.Rng, edit steps: List<Step<Int>>, world: World) {
  (at, other) = (rng.below(steps.size), rng.below(steps.size))
  match rng.below(8) {
    0 => _ = steps.remove(at)
    1 => steps.insert(other, steps[at])
    2 | 3 => steps.swap(at, other)
    4 => steps[at].slot = first_slot + rng.between(-1, world.slots.size)
    5 => steps[at].after = random_sketch(edit rng).rule()
    6 => steps[at].after = none
    else => {}
  }
}

// The first thing that's wrong with the steps. It leaves out which input strays.
fn World.first_fault(self, steps: [Step<Int>]) -> Unsafe? {
  var slots = copy @slots
  for at, step in steps {
    held = slots.get(step.slot - first_slot) else return :no_such_slot(at)
    if @locked.has(step.slot) { return :locked_slot(at) }
    if held != step.before.map(small.sketch_of) { return :wrong_row(at) }
    if held is not none and step.after is not none and not @can_replace {
      return :cannot_replace(at)
    }

    write(edit slots, step)
    now = slots.filter_map(sketch => sketch)
    if not small.strays(now, @current(), @wanted).is_empty() { return :third_outcome(at, []) }
    if now.size > @capacity { return :over_capacity(at) }
  }

  if slots.filter_map(sketch => sketch) != @wanted { return :unfinished }
  taken = taken_slots(slots)
  for position, given in @given {
    if given is some(slot) and slot != first_slot + taken[position] { return :missed_slot(slot) }
  }

  none
}

fn World.refusal(self, steps: [Step<Int>]) -> Unsafe? {
  check(@table(), @wanted_rules(), @device(), steps, @given) catch Unsafe(fault) {
    :third_outcome(at, input) = fault else return fault
    var slots = copy @slots
    for step in steps[..=at] { write(edit slots, step) }

    expect small.strays(slots.filter_map(sketch => sketch), @current(), @wanted).has(input)
    return :third_outcome(at, [])
  }

  none
}

test "check names the first step that's wrong, and says why" {
  var rng = random.new(1), faults = Set<Unsafe>(), accepted = 0
  for seed in 0..3000 {
    world = random_world(seed, 5)
    var steps = plan(world.table(), world.wanted_rules(), world.device(), 0) catch _ { continue }
    if steps.is_empty() { continue }

    spoil(edit rng, edit steps, world)
    fault = world.refusal(steps)
    expect fault == world.first_fault(steps)
    if fault is some(found) { faults.add(found) } else { accepted += 1 }
  }

  // Each kind of fault has to turn up past the first step, or this would show little.
  kinds: List<Unsafe> = [
    :no_such_slot(2),
    :wrong_row(2),
    :cannot_replace(2),
    :over_capacity(2),
    :third_outcome(2, []),
    :unfinished,
  ]
  for kind in kinds { expect faults.has(kind) }
  expect accepted > 100
}

test "check also names a write to a locked slot, and a given slot that's missed" {
  var rng = random.new(1), locked = 0, missed = 0, accepted = 0
  for seed in 0..3000 {
    world = random_pinned_world(seed, 5)

    // Some plans are made as if only the locked rows were given slots.
    given = if rng.chance(0.3) {
      world.given.map(slot => if world.locked.has(try slot) { slot } else { none })
    } else {
      world.given
    }

    var steps = plan(world.table(), world.wanted_rules(), world.device(), 0, given) catch _ {
      continue
    }

    if steps.is_empty() { continue }

    spoil(edit rng, edit steps, world)
    fault = world.refusal(steps)
    expect fault == world.first_fault(steps)
    locked += Int(fault is some(:locked_slot(at)) and at > 0)
    missed += Int(fault is some(:missed_slot(_)))
    accepted += Int(fault is none)
  }

  expect locked > 5 and missed > 5 and accepted > 100
}

test "a wanted rule with the wrong number of fields is refused by plan and check alike" {
  device = Device { capacity: 2, fields: small.fields(), unmatched: 0 }
  wanted = [Rule("short", [Values.exactly(1)], 1)]
  expect plan(Table<Int>.packed([]), wanted, device) fails Invalid.wrong_field_count("short")
  expect check(Table<Int>.packed([]), wanted, device, []) fails Invalid.wrong_field_count("short")
}
