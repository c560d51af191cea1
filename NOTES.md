# Notes

## Open questions
- **May a write overwrite a row?** The spec names only insertions, moves and deletions, and some devices show a half-written row while they overwrite it. So a plan only overwrites if the device says `can_replace`.
- **Is a move one write or two?** Here it's two, a copy and then a deletion, and the table has to be safe between them.
- **Is the capacity a count of rows or of slot numbers?** By default it's both. A service that allows 20 rows numbered up to 32766 gives its slot numbers separately.
- **What does a rule match?** The spec doesn't say. Here an input is a whole number for each field, and a rule has a set of values for each field.
- **May a plan write a rule that's in neither version?** The spec speaks only of temporary copies, so `plan` never does. A wider rule that stands in for a while can get through a table that's otherwise blocked, and `check` accepts such steps if you write them yourself.
- **How hard should it try when there's little room?** It searches for about a second, and then says `:gave_up`, though a plan may exist. On a large table with one spare slot, that can happen to a change that works if it's planned in two stages. A complete search could take exponential time.
- **Should planning have a time limit?** The spec gives no sizes, so there's none, and `search_effort` only limits the search and `enough_capacity`. A limit on all of it would refuse some requests that have room for both versions, and so break rule 5.

## Rules that must always hold
1. After every step, each input gets either its old outcome or its new one.
2. The table never holds more rows than its capacity, and no write goes to a slot that doesn't exist.
3. The table ends with exactly the wanted rules, in order.
4. Undoing the steps in reverse, from any point, is just as safe, and gives back the table that I started with.
5. If there's room for the old rules and the new ones together, I get a plan.
6. If I don't get a plan, I'm told which rows blocked it, and I'm never told that it's impossible with the current and wanted rules when it isn't.

## Other rules
- Two rules are the same only if their names, values and outcomes all are. So a renamed rule is written again.
- An input may go back and forth between its two outcomes while a plan runs.
- The final slot numbers are the planner's choice. It keeps rows where they are if it can, and spreads new ones over their gap.
- A plan may take out a wanted rule for a while, if no input gets a third outcome without it.
- Rules that are repeated, hidden by others or match nothing are kept as they're given.
- Slot numbers run from 0 to 2^56. If a device has fewer slots than its capacity, the slots are the limit.
- `enough_capacity` counts slots too. So on a device that's short of slots, it can be less than the capacity that the device already has.
