import ../replay { versions_of }
import ../tests/small { Sketch }
import ../tests/worlds { World, random_pinned_world, random_world }

// The lists that a search reached, if it ended by saying that there's no plan.
fn reached_in_vain(versions: Versions<Int>, take state: Search, site: Site) -> Set<List<Sketch>>? {
  if state.run(versions, site.can_replace, 10_000_000) is not :impossible { return none }
  sketches = state.rules.map(small.sketch_of)
  Set.of(state.nodes.map(node => node.list.map(number => sketches[number])))
}

// Few requests need any one kind of write, so a search that left one out would still give the right
// verdict on nearly all of them. This compares everything that it reached. Worlds with too many
// rules are kept in, since they're the ones with most to reach.
test "before it says that there's no plan, the search has reached every safe table" {
  set_time_limit(120s)
  var exhausted = 0, most_reached = 0
  for seed in 0..6000 {
    world = random_world(seed, 4)
    versions = versions_of(world.table(), world.wanted_rules(), world.device())
    site = Site.of(world.device(), world.wanted.size, [])
    draft = order_uncounted(versions, versions.current, Limits.of(site, versions.current))
    if draft.is_finished() { continue }

    reached = reached_in_vain(versions, Search.after(versions, versions.current, site, draft), site)
      else continue
    expect reached == world.reachable()
    afresh = Search(versions, versions.current, Limits.of(site, versions.current), false)
    expect reached == reached_in_vain(versions, afresh, site)
    exhausted += 1
    most_reached = max(most_reached, reached.size)
  }

  expect exhausted > 100 and most_reached > 20
}

// The rules of each stretch, leaving out repeats, since the search doesn't try all of those.
fn World.by_stretch(self, slots: [Sketch?]) -> List<List<Sketch>> {
  List
    .filled_by(slots.size, at => at)
    .split_where(at => @is_locked(at) and slots[at] is not none)
    .map(own => Set.of(own.filter_map(at => slots[at])).keys())
}

test "with locked rows, the search reaches every safe way to share the rules among the stretches" {
  set_time_limit(120s)
  var exhausted = 0, most_reached = 0
  for seed in 0..6000 {
    world = random_pinned_world(seed, 3)
    versions = versions_of(world.table(), world.wanted_rules(), world.device())
    site = Site.of(world.device(), world.wanted.size, world.given)
    draft = order_uncounted(versions, versions.current, Limits.of(site, versions.current))
    if draft.is_finished() or not site.fits() { continue }

    var state = Search.after(versions, versions.current, site, draft)
    if state.run(versions, site.can_replace, 10_000_000) is not :impossible { continue }
    sketches = state.rules.map(small.sketch_of)
    reached = Set.of(
      state.nodes.map(
        node => node.list
          .split_where(number => number >= state.first_locked)
          .map(own => Set.of(own.map(number => sketches[number])).keys())
      )
    )

    tables = world.reachable_slots()
    expect reached == Set.of(tables.map(slots => world.by_stretch(slots)))
    expect not tables.any(slots => world.is_done(slots))
    exhausted += 1
    most_reached = max(most_reached, reached.size)
  }

  expect exhausted > 100 and most_reached > 20
}
