import ../replay { versions_of }
import ../tests/small { Sketch }
import ../tests/worlds { random_world }

// The lists that a search reached, if it ended by saying that there's no plan.
fn reached_in_vain(versions: Versions<Int>, start: Table<Int>, site: Site) -> Set<List<Sketch>>? {
  var state = Search(versions, start)
  if state.run(versions, site, 10_000_000) is not :impossible { return none }
  sketches = state.rules.map(small.sketch_of)
  Set.of(state.nodes.map(node => node.list.map(number => sketches[number])))
}

// Few requests need any one kind of write, so a search that left one out would still give the right
// verdict on nearly all of them. This compares everything that it reached. Worlds with too many
// rules are kept in, since they're the ones with most to reach.
test "before it says that there's no plan, the search has reached every safe table" {
  set_time_limit(120s)
  var exhausted = 0, most_reached = 0
  for seed in 0..6000 {
    world = random_world(seed, 4)
    versions = versions_of(world.table(), world.wanted_rules(), world.device())
    site = Site.of(world.device(), world.wanted.size, [])
    draft = order(versions, versions.current, Limits.of(site, versions.current))
    if draft.is_finished() { continue }

    reached = reached_in_vain(versions, draft.table, site) else continue
    expect reached == world.reachable()
    expect reached == reached_in_vain(versions, versions.current, site)
    exhausted += 1
    most_reached = max(most_reached, reached.size)
  }

  expect exhausted > 100 and most_reached > 20
}
