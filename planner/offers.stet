// Works out what room a refusal can offer, by planning for larger devices.
part of planner

// With only a few stuck rows, a capacity fails in a try or two for each row of the table. So this
// lets `enough_rows` finish for such a table, however large it is and whatever the effort.
const failed_tries_per_row = 16

// How many tries may go into orderings that would only improve on an answer.
fn spare_tries(versions: Versions<Int>, effort: Int) -> Int {
  both = versions.current.rows.size + versions.wanted.rows.size
  failed_tries_per_row * both + effort / both
}

// What a larger device has more of. If no slots are given or locked, only their number matters, so
// the capacity and the slots are offered as one.
type Growth = as_one | capacity | capacity_and_slots

// Adds the room that would do to a refusal, or else the run that's too short.
fn with_advice(versions: Versions<Int>, site: Site, effort: Int, take refusal: Blocked) -> Blocked {
  require site.given.size == versions.wanted.rows.size
  claim has_true_advice(versions, site, result)
  claim if not site.has_given_slots() and site.locked.spans.is_empty() { offers_as_one(result) }
  claim result.reason == (old refusal).reason and identical(result.stuck, (old refusal).stuck)
  claim identical(result.waiting, (old refusal).waiting)
    and identical(result.misplaced, (old refusal).misplaced)

  (current, wanted) = (versions.current.rows.size, versions.wanted.rows.size)
  if can_grow_as_one(site, current + wanted) {
    rows = enough_rows(versions, site, :as_one, max(site.max_rows(), wanted - 1), effort)
    return Blocked { ..refusal, enough_capacity: rows, enough_slots: rows, short_run: none }
  }

  // If the largest device fails, so would the others, and each failure can take long.
  largest = grown(site, :capacity_and_slots, current, current + wanted)
  if failure_of(versions, largest) is some(failure) {
    return Blocked {
      ..refusal,
      enough_capacity: none,
      enough_slots: none,
      short_run: short_run(site, failure),
    }
  }

  needs_slots = site.capacity >= min(site.slot_count(), current + wanted)
    or failure_of(versions, grown(site, :capacity, current, current + wanted)) is not none
  growth: Growth = if needs_slots { :capacity_and_slots } else { :capacity }
  larger = grown(site, growth, current, enough_rows(versions, site, growth, current, effort))
  Blocked {
    ..refusal,
    enough_capacity: larger.capacity,
    enough_slots: larger.slot_count(),
    short_run: none,
  }
}

// No slots are given, and none are locked, even if the device grows to hold so many rows.
fn can_grow_as_one(site: Site, rows: Int) -> Bool {
  end = max(site.end, site.first + rows)
  not site.has_given_slots() and site.unlocked_count(site.first, end) == end - site.first
}

// A device that's meant to hold so many rows, where the table has `current` of them now.
fn grown(site: Site, growth: Growth, current: Int, rows: Int) -> Site {
  match growth {
    :as_one => site.resized(rows, rows)
    :capacity => site.resized(max(site.capacity, rows), site.slot_count())
    :capacity_and_slots => {
      slots = end_after(site, rows - current) - site.first

      // The device may have as many slots as its capacity says, so those stay in step.
      capacity = if site.capacity >= site.slot_count() { slots } else { rows }
      site.resized(max(site.capacity, capacity), slots)
    }
  }
}

// Where the slots end once so many unlocked ones have been added, or as many as there can be.
fn end_after(site: Site, added: Int) -> Int {
  var end = site.end, left = added
  if end >= largest_slot { return end }
  for span in site.locked.complement().intersection(Values.between(end, largest_slot - 1)).spans {
    if left == 0 { break }
    taken = min(left, span.high - span.low + 1)
    (end, left) = (span.low + taken, left - taken)
  }

  end
}

// Room for both versions at once has to be enough, but a row or two more usually is. So this goes
// up in doubling strides, and bisects once it has found a size that works. A size that fails can
// cost a try for each pair of a stuck row and a spare one, so once failures have used up the tries,
// it settles for the least that's known to work.
fn enough_rows(
  versions: Versions<Int>,
  site: Site,
  growth: Growth,
  too_few: Int,
  effort: Int,
) -> Int {
  spec count = versions.current.rows.size

  claim if is_enough(versions, grown(site, growth, count, count + versions.wanted.rows.size)) {
    is_enough(versions, grown(site, growth, count, result))
  }

  current = versions.current.rows.size
  both = current + versions.wanted.rows.size
  var low = too_few, high = both, tries_left = spare_tries(versions, effort)
  while high - low > 1 and tries_left > 0 {
    invariant high == both or is_enough(versions, grown(site, growth, current, high))

    trial = low + min(1 + low - too_few, (high - low) / 2)
    if failure_of(versions, grown(site, growth, current, trial)) is some(failure) {
      low = trial
      if failure is :stuck(draft) { tries_left -= draft.tries }
    } else {
      high = trial
    }
  }

  high
}

// Why a device isn't enough.
type Failure = over_capacity | short_gap(Int) | stuck(Draft)

// Returns none if there's a plan without a search. An ordering keeps each row in its own stretch,
// so with locked rows, direct writes can do more.
fn failure_of(versions: Versions<Int>, site: Site) -> Failure? {
  claim if result is none { is_enough(versions, site) }

  if not site.fits() {
    at = site.gaps().find_where(gap => site.excess(gap) > 0) else return :over_capacity
    return :short_gap(at)
  }

  limits = Limits.of(site, versions.current)
  draft = order_uncounted(versions, versions.current, limits)
  if draft.is_finished() { return none }
  if limits.locked_count() > 0 and has_direct_plan(versions, site) { return none }

  :stuck(draft)
}

fn has_direct_plan(versions: Versions<Int>, site: Site) -> Bool {
  var work = Work.unlimited()
  direct_plan(versions, versions.current, site, edit work) is not none
}

// The gap or the stretch that was too short even on the largest device.
fn short_run(site: Site, failure: Failure) -> Span {
  run = match failure {
    :short_gap(at) => site.gaps()[at]
    // The ordering takes a lone stretch's slots as the capacity, so it doesn't call that crowded.
    :stuck(draft) => site.stretches()[draft.crowded_stretch() else 0]
    :over_capacity => panic("the largest device has the capacity for the wanted rules")
  }

  if run.first < run.end { return Span { low: run.first, high: run.end - 1 } }

  // With no slot between its neighbors, the run is theirs.
  low = max(run.first - 1, site.first)
  Span { low, high: max(low, min(run.end, site.end - 1)) }
}

// The claims are written in these terms.

// With no given slots, all that matters is how many rows the device can hold.
spec fn is_enough(versions: Versions<Int>, site: Site) -> Bool {
  if site.given.any(slot => slot is not none) {
    return site.fits()
      and (order_uncounted(versions, versions.current, Limits.of(site, versions.current))
          .is_finished()
        or has_direct_plan(versions, site))
  }

  (rows, wanted) = (versions.current.rows.size, site.given.size)
  capacity = min(site.capacity, unlocked_between(site.locked, site.first, site.end))
  limits = Limits {
    capacity,
    stretches: [Stretch { slots: capacity, rows, wanted }],
    given: site.given,
  }

  rows + wanted <= capacity
    or (wanted <= capacity and order_uncounted(versions, versions.current, limits).is_finished())
}

// It offers room that's enough, or else gives a run, and not both.
spec fn has_true_advice(versions: Versions<Int>, site: Site, blocked: Blocked) -> Bool {
  if blocked.enough_capacity is some(capacity) {
    blocked.short_run is none and blocked.enough_slots is some(slots) and every larger: Site {
      if larger.is_resized(site, capacity, slots) { is_enough(versions, larger) }
    }
  } else {
    blocked.enough_slots is none and blocked.short_run is not none
  }
}

spec fn offers_as_one(blocked: Blocked) -> Bool {
  blocked.enough_capacity is not none and blocked.enough_slots == blocked.enough_capacity
}
