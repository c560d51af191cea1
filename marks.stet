// How a request with an urgent rule compares with the same one without the mark. None of this runs.
import ./liverules { Device, Rule, Step, Table, plan }
import ./planner/planner { settles_as_soon }

// If there's a plan without the mark, there's one with it, whose last write to the rule's slot
// comes no later. Each plan ends with the rule in that slot, so the rule is in from that write on.
pub fn a_mark_does_no_harm<Outcome: Key + Copy + Owned>(
  current: Table<Outcome>,
  wanted: [Rule<Outcome>],
  device: Device<Outcome>,
  effort: Size,
  given: [Size?],
  position: Size,
  slot: Size,
) -> ProofOnly<Bool> {
  require position < given.size, given[position] == slot
  claim succeeds and result

  usual = plan(current, wanted, device, effort, given) catch _ { return proof_only(true) }
  marked = plan(current, wanted, device, effort, given, urgent: position)
  proof_only(settles_as_soon(marked, usual, slot))
}
