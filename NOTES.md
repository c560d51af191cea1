# Notes

## Open questions
There are none.

## Rules that must always hold
1. After every step, each input gets either its old outcome or its new one.
2. The table never holds more rows than its capacity, and no write goes to a slot that doesn't exist.
3. The table ends with exactly the wanted rules, in order.
4. Undoing the steps in reverse, from any point, is just as safe, and gives back the table that I started with.
5. I get a plan if the wanted rules fit, the capacity holds the old and the wanted rules together (a locked row counts once), and each stretch between locked rows has unlocked slots for its own old and wanted rules together.
6. If I don't get a plan, I'm told which rows blocked it. I'm never told that it's impossible when a safe plan of the current and wanted rules respects the locks and the given slots.
7. No step of a plan, or of its undo, writes to a locked slot.
8. Every rule that's given a slot ends in it.
9. If I get a plan without marking a rule as urgent, I get one with the mark.
10. The mark never makes my rule go in, or take effect, later than it would without it. A rule is *in* from the write after which it stays in its given slot until the plan ends. It *takes effect* from the write after which every input that it wins in the wanted table has its new outcome until the plan ends.
11. Safety outranks the mark. If writing the urgent rule first would give an input a third outcome, the rules that it needs go first.

## Other rules
- A plan only overwrites a row if the device says `can_replace`.
- A move is two writes, a copy and then a deletion, and the table has to be safe between them.
- The capacity counts both rows and slot numbers, unless the device gives its slot numbers separately.
- An input is a whole number for each field, and a rule has a set of values for each field.
- `plan` never writes a rule that's in neither version. `check` accepts steps that do.
- With little room, `plan` searches for about a second and then says `:gave_up`, though a plan may exist.
- Planning has no time limit. `search_effort` only limits the search, the work on a refusal's offer, and the work on hurrying an urgent rule.
- With room for both versions of README's firewall of 1,000 rows, any mark gets a plan within 10 s at the default effort, even if that plan hurries its rule less.
- A complete rewrite of that firewall with a new default and few spare rows may take up to 25 s to give up.
- Plans are kept short only as far as planning stays quick, so they aren't always the shortest.
- Two rules are the same only if their names, values and outcomes all are. So a renamed rule is written again.
- An input may go back and forth between its two outcomes while a plan runs.
- The planner picks the final slot of a rule that isn't given one. It keeps rows where they are if it can, and spreads new ones over the unlocked slots of their gap.
- A plan may take out a wanted rule for a while, if no input gets a third outcome without it.
- Rules that are repeated, hidden by others or match nothing are kept as they're given.
- A locked row has to be given its slot, even if it would end there anyway.
- If a locked row's rule is repeated, the copy that's given the locked slot is that row. Making another copy the locked one is a reordering, and not just a change of numbers.
- Slot numbers run from 0 to 2^56. If a device has fewer slots than its capacity, the slots are the limit.
- When rules don't fit, those left over are the last ones in each gap that's too short, and then the last unlocked ones beyond the capacity.
- With no given or locked slots, a refusal offers as many slots as capacity, and either can be less than the device already has. Otherwise it never offers less, and asks for more slots only if it finds no capacity that would do alone.
- An offer is for just the number of slots that it gives. More slots never rule a plan out, but with given or locked slots they can leave the planner to search for it.
- A refusal only offers room that gets a plan without the search. So it may give a short run where a larger device would have had a plan.
- A locked number past the last slot is still locked if an offer adds that slot.
- A run that's too short leaves out the given or locked rows at its ends, unless there's no slot between them.
- One wanted rule may be marked as urgent, by its position from 0. The request is invalid if that isn't in the list, as a negative one isn't, or if the rule isn't given a slot. The failure names the position, unless the request is invalid without the mark too.
- The first write puts the urgent rule in, if its slot is empty, or holds a row that's no longer wanted on a device that can overwrite. It may go in later if that write isn't safe, or the planner finds no room for it or for the rest of the change, or no way on from it that has the rule in effect as soon as without the mark, within its limit on work.
- Any other row in the urgent rule's slot is first overwritten, deleted, moved to its own slot or parked in a spare one, if there's room.
- To make room for an urgent rule, a full table deletes a row that it can do without: first one that hides the rule, then another that has to go, and last a wanted one, which is put back later.
- A rule that wins no input in the wanted table is in effect from the start.
- If the urgent rule is already in its slot and in effect, or the planner can't get it in or into effect any sooner within its limit on work, the plan is the same as without the mark.
- A request that's refused without the mark gets the same refusal with a valid one.
- The mark may make a plan longer, even if only the numbers change.
