import ../replay { versions_of }
import ../tests/worlds { World, random_pinned_world }

test "planning can go on from any table that a plan passes through" {
  set_time_limit(120s)
  for seed in 0..1000 {
    world = random_pinned_world(seed, 4)
    steps = world.plan() catch Blocked(_) { continue }
    versions = versions_of(world.table(), world.wanted_rules(), world.device())
    site = Site.of(world.device(), world.wanted.size, world.given)
    var table = world.table(), work = Work.unlimited()
    for at, step in steps {
      table.apply(step)
      draft = order(versions, table, Limits.of(site, table), edit work)
      direct = direct_plan(versions, table, site, edit work)
      world.expect_safe(steps[..=at] + plan_from(versions, table, site, draft, direct, 10_000_000))
    }
  }
}

// It's none if the rule isn't given a slot.
fn rush_of(world: World, position: Int) -> Rush? {
  versions = versions_of(world.table(), world.wanted_rules(), world.device())
  Rush {
    versions,
    site: Site.of(world.device(), world.wanted.size, world.given),
    effort: 0,
    urgent: Row { slot: try world.given[position], rule: world.wanted_rules()[position] },
    effect: Effect.of(versions, position),
  }
}

// Small tables never reach the real limit, so this gives them ones that run out at every stage.
test "wherever the work of hurrying a rule runs out, there's still a safe plan" {
  set_time_limit(120s)
  var hurried = 0, cut_short = 0
  for seed in 0..1000 {
    world = random_pinned_world(seed, 7)
    usual = world.plan(0) catch Blocked(_) { continue }
    for position in 0..world.given.size {
      rush = rush_of(world, position) else continue
      contest = Contest { best: usual, timing: rush.timing(usual) }
      var little = Work.limited_to(1 << (seed % 14)), plenty = Work.unlimited()
      steps = rush.best_plan(contest, edit little)
      world.expect_safe(steps)
      hurried += Int(steps != usual)
      cut_short += Int(steps != rush.best_plan(contest, edit plenty))
    }
  }

  expect hurried > 100 and cut_short > 100
}

test "the limit on that work grows with the effort and with the change, and never overflows" {
  least = work_limit(default_effort, 0)
  expect work_limit(0, 0) == least and work_limit(default_effort, least) == 2 * least
  expect work_limit(default_effort + 3_000_000, 0) == 4 * least
  expect work_limit(1 << 56, least) == Int.max_value()
}

test "writes are only brought forward if the plan is then safe" {
  set_time_limit(120s)
  var moved = 0, refused = 0
  for seed in 0..3000 {
    world = random_pinned_world(seed, 7)
    usual = world.plan(0) catch Blocked(_) { continue }
    for position in 0..world.given.size {
      rush = rush_of(world, position) else continue
      var work = Work.unlimited()
      opening = put_in(rush.versions, rush.site, rush.urgent.slot, edit work) else continue
      if rush.brought_forward(opening, usual) is some(steps) {
        world.expect_safe(steps)
        expect steps[..opening.size] == opening and steps.size == usual.size
        moved += Int(steps != usual)
      } else if opening.all(step => usual.has(step)) {
        refused += 1
      }
    }
  }

  expect moved > 100 and refused > 100
}
