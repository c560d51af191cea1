// Marks each rule of random requests as urgent, and judges the answers on a plain array.
import liverules { Blocked, Step }
import random
import ./small { Sketch }
import ./worlds { World, first_slot, random_pinned_world, random_sketch, write }

// A rule's position among the wanted ones, and that of its given slot in a world's `slots`.
data Mark { position: Int, at: Int }

fn World.marks(self) -> List<Mark> {
  List
    .filled_by(@given.size, position => position)
    .filter_map(position => @given[position].map(slot => Mark { position, at: slot - first_slot }))
}

// The number of writes after which the rule stays in its slot.
fn World.in_after(self, steps: [Step<Int>], mark: Mark) -> Int {
  var slots = copy @slots, writes = 0
  for done, step in steps {
    if slots[mark.at] != @wanted[mark.position] { writes = done + 1 }
    write(edit slots, step)
  }

  writes
}

fn World.is_in_effect(self, slots: [Sketch?], mark: Mark) -> Bool {
  outcomes = small.outcomes(slots.filter_map(sketch => sketch))
  small.inputs_won(@wanted, mark.position)
    .all(input => outcomes[input] == @wanted[mark.position].outcome)
}

// The number of writes after which every input that the rule wins keeps its new outcome.
fn World.in_effect_after(self, steps: [Step<Int>], mark: Mark) -> Int {
  var slots = copy @slots, writes = 0
  for done, step in steps {
    if not @is_in_effect(slots, mark) { writes = done + 1 }
    write(edit slots, step)
  }

  writes
}

// Returns how many writes sooner the mark got its rule in.
fn World.expect_no_harm_from(self, mark: Mark, effort: Size) -> Int {
  usual = @plan(effort) catch Blocked(refusal) {
    _ = @plan(effort, mark.position) catch Blocked(marked) {
      expect marked == refusal
      return 0
    }

    panic("only the marked request got a plan")
  }

  steps = @plan(effort, mark.position)
  @expect_safe(steps)
  sooner = @in_after(usual, mark) - @in_after(steps, mark)
  sooner_in_effect = @in_effect_after(usual, mark) - @in_effect_after(steps, mark)
  expect sooner >= 0 and sooner_in_effect >= 0
  is_done = @slots[mark.at] == @wanted[mark.position] and @in_effect_after(usual, mark) == 0
  if is_done or (sooner == 0 and sooner_in_effect == 0) { expect steps == usual }
  sooner
}

test "a mark never loses a plan, makes it unsafe or delays its rule" {
  set_time_limit(120s)
  effort = each(0, 200_000)
  var hurried = 0
  for seed in 0..1500 {
    world = random_pinned_world(seed, 7)
    for mark in world.marks() { hurried += Int(world.expect_no_harm_from(mark, effort) > 0) }
  }

  expect hurried > 300
}

test "a mark does no harm in longer tables either" (seed: Int, pick: Size) {
  world = random_pinned_world(seed, 24)
  marks = world.marks()
  if not marks.is_empty() {
    _ = world.expect_no_harm_from(marks[pick % marks.size], 200_000)
  }
}

// Whether some safe plan puts the rule in with its first write, then leaves its slot alone, and has
// it in effect as soon as the unmarked plan does. A write can be undone, so the tables that can
// finish with the rule in effect are found by starting from the end.
fn World.can_start_with(self, mark: Mark) -> Bool {
  var start = copy @slots
  start[mark.at] = @wanted[mark.position]
  now = start.filter_map(sketch => sketch)
  if now.size > @capacity or not small.strays(now, @current(), @wanted).is_empty() { return false }

  held = World { ..self, locked: @locked + [first_slot + mark.at] }
  distances = held.distances_from([start], _ => true)
  ends = distances.keys().filter(slots => @is_done(slots))
  deadline = max(@in_effect_after(@plan(), mark), 1)
  held
    .distances_from(ends, slots => @is_in_effect(slots, mark))
    .any((slots, _) => 1 + distances[slots] <= deadline)
}

test "in a small table, the first write puts the urgent rule in if any safe plan starts that way" {
  set_time_limit(120s)
  var inserted = 0, replaced = 0, later = 0
  for seed in 0..4000 {
    world = random_pinned_world(seed, 3)
    for mark in world.marks() {
      held = world.slots[mark.at]
      if held is some(sketch) and (world.wanted.has(sketch) or not world.can_replace) { continue }
      steps = world.plan(urgent: mark.position) catch Blocked(_) { continue }
      world.expect_safe(steps)
      if world.in_after(steps, mark) > 1 {
        expect not world.can_start_with(mark)
        later += 1
      } else if held is none {
        inserted += 1
      } else {
        replaced += 1
      }
    }
  }

  expect inserted > 100 and replaced > 100 and later > 100
}

// The top slots of a buried world hold rules that match nothing, and that all change. With only a
// few, the usual plan could get through them sooner than a marked one can clear the urgent slot.
const filler_count = 12

// A buried world has this many slots to spare on each side of its own.
const margin = 16

fn filler(label: Int, outcome: Int) -> Sketch { Sketch { first: 0, second: 0, outcome, label } }

// New rules take the slots of rows that are mostly still wanted. The device is roomy, and has
// changes at its top that no rule has to wait for.
fn buried_world(seed: Int) -> World {
  var rng = random.new(seed)
  current = List.filled_by(rng.between(2, 5), _ => random_sketch(edit rng))
  var wanted = List.filled_by(rng.between(1, 4), _ => random_sketch(edit rng))
    + current.filter(_ => rng.chance(0.7))
  if rng.chance(0.5) { rng.shuffle(edit wanted) }

  empty = List<Sketch?>.filled(margin, none)
  above = List<Sketch?>.filled_by(filler_count, n => filler(n, 1)) + empty
  slots = above + current.map(sketch => some(sketch)) + empty
  World {
    slots,
    wanted: List.filled_by(filler_count, n => filler(n, 2)) + wanted,
    capacity: slots.size,
    can_replace: rng.chance(0.3),
    given: List<Size?>.filled_by(filler_count, n => first_slot + n)
      + List<Size?>.filled_by(wanted.size, n => if rng.chance(0.8) {
        first_slot + above.size + n
      } else {
        none
      }),
  }
}

// Returns how many marks it tried.
fn World.expect_marks_before_fillers(self) -> Int {
  marks = @marks()[filler_count..]
  for mark in marks {
    steps = @plan(urgent: mark.position)
    first_filler = steps.find_where(
      step => step.after is some(rule) and @wanted[..filler_count].has(small.sketch_of(rule))
    ) else panic("the fillers are wanted")
    expect @slots[mark.at] == @wanted[mark.position] or @in_after(steps, mark) <= first_filler
    expect @in_effect_after(steps, mark) <= first_filler
  }

  marks.size
}

test "on a roomy device, an urgent rule never waits for an unrelated change" {
  set_time_limit(120s)
  var tried = 0
  for seed in 0..1000 { tried += buried_world(seed).expect_marks_before_fillers() }
  expect tried > 1000
}

test "nor does it in a table that's full or nearly so, if there are rows to retire" {
  set_time_limit(120s)
  var tried = 0
  for seed in 0..1000 {
    var world = buried_world(seed)
    world.slots += List<Sketch?>.filled_by(margin, n => filler(n, 3))
    world.capacity = world.current().size + seed % 2
    tried += world.expect_marks_before_fillers()
  }

  expect tried > 1000
}
