import ../replay { versions_of }
import ../tests/worlds { random_pinned_world }

test "planning can go on from any table that a plan passes through" {
  set_time_limit(120s)
  for seed in 0..1000 {
    world = random_pinned_world(seed, 4)
    steps = world.plan() catch Blocked(_) { continue }
    versions = versions_of(world.table(), world.wanted_rules(), world.device())
    site = Site.of(world.device(), world.wanted.size, world.given)
    var table = world.table()
    for at, step in steps {
      table.apply(step)
      draft = order(versions, table, Limits.of(site, table))
      world.expect_safe(steps[..=at] + plan_from(versions, table, site, draft, 10_000_000))
    }
  }
}
