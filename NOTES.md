# Notes

## Rules that must always hold
1. After every step, each input gets either its old outcome or its new one. That outranks an urgent mark: if writing the urgent rule first would give an input a third outcome, the rules that it needs go first.
2. The table never holds more rows than its capacity, and no step of a plan or of its undo writes to a slot that's locked or doesn't exist.
3. The table ends with exactly the wanted rules, in order, and every rule that's given a slot ends in it.
4. Undoing the steps in reverse, from any point, is just as safe, and gives back the table that I started with.
5. I get a plan if the wanted rules fit, the capacity holds the old and the wanted rules together (a locked row counts once), and each stretch between locked rows has unlocked slots for its own old and wanted rules together.
6. If I don't get a plan, I'm told which rows blocked it. I'm never told that it's impossible when a safe plan of the current and wanted rules respects the locks and the given slots.
7. If I get a plan without marking a rule as urgent, I get one with the mark, and my rule never goes in or takes effect later than it would without it. README.md defines *in* and *takes effect*.

## Other rules
**Rules and slots**
- Two rules are the same only if their names, values and outcomes all are. So a renamed rule is written again.
- Rules that are repeated, hidden by others or match nothing are kept as they're given.
- Slot numbers run from 0 to 2^56. If a device has fewer slots than its capacity, the slots are the limit.
- A rule that isn't given a slot stays where it is if it can, and new ones are spread over the unlocked slots of their gap.
- If a locked row's rule is repeated, the copy that's given the locked slot is that row. Making another copy the locked one is a reordering, and not just a change of numbers.

**While a plan runs**
- `plan` never writes a rule that's in neither version. `check` accepts steps that do.
- An input may go back and forth between its two outcomes, and a wanted rule may be taken out for a while, so long as no input gets a third outcome.

**Refusals**
- When rules don't fit, those left over are the last ones in each gap that's too short, and then the last unlocked ones beyond the capacity.
- With no given or locked slots, an offer's capacity or slots can be less than the device already has. Otherwise it never offers less, and asks for more slots only if it finds no capacity that would do alone.
- An offer is for just the number of slots that it gives. More slots never rule a plan out, but with given or locked slots they can leave the planner to search for it.
- A locked number past the last slot is still locked if an offer adds that slot.
- A run that's too short leaves out the given or locked rows at its ends, unless there's no slot between them.

**An urgent rule**
- A negative position isn't in the list, and so is invalid. An invalid mark's failure names the position, unless the request is invalid without the mark too.
- To make room for the rule, a full table first deletes a row that hides it, then another that has to go, and last a wanted one, which is put back later.
- A rule that wins no input in the wanted table is in effect from the start.

**Time**
- `search_effort` only limits the search, the work on a refusal's offer, and the work on hurrying an urgent rule.
- With room for both versions of README's firewall of 1,000 rows, any mark gets a plan within 10 s at the default effort, even if that plan hurries its rule less.
- A complete rewrite of that firewall with a new default and few spare rows may take up to 25 s to give up.
