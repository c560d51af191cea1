import ../replay { versions_of }
import ../tests/small
import ../tests/worlds { random_world }

// Few requests need any one kind of write, so a search that left one out would still give the right
// verdict on nearly all of them. This compares everything that it reached. Worlds with too many
// rules are kept in, since they're the ones with most to reach.
test "before it says that there's no plan, the search has reached every safe table" {
  is_from_current = each(false, true)
  var exhausted = 0, most_reached = 0
  for seed in 0..6000 {
    world = random_world(seed, 4)
    versions = versions_of(world.table(), world.wanted_rules(), world.device())
    draft = order(versions, versions.current, world.room())
    if draft.is_finished() { continue }

    var state = Search(versions, if is_from_current { versions.current } else { draft.table })
    if state.run(versions, world.device(), 10_000_000) is not :impossible { continue }
    reached = state.nodes.map(node => node.list.map(number => small.sketch_of(state.rules[number])))
    expect Set.of(reached) == world.reachable()
    exhausted += 1
    most_reached = max(most_reached, reached.size)
  }

  expect exhausted > 100 and most_reached > 20
}
