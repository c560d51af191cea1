# Reviews
The bugs below have been fixed, and the owner has settled the questions. NOTES.md and README.md say what holds today.

## 2027-01-08, at 3d25455
I called the package from a separate program, starting with README's example. I planned 600,000 random requests of up to 30 slots, and some 14,000 of up to 80, with each possible mark. They had zero to three fields, repeated rules, locks, given slots and slot numbers up to 2^56. None panicked, and the offers that I took got plans. On those of up to six slots, trying every write (up to 20,000 tables each) found no false `:impossible`, and no urgent rule that could have been the first write and wasn't. I also timed about 50 large requests, changing one argument at a time. I found no unsafe plan, and two bugs.

### Bugs
**1. A mark is ignored on a roomy device, when the urgent rule and its exception take neighboring slots that are in use.** The device has one field, the port, slots 1 to 32766 and a capacity of 5,000. It drops unmatched inputs, and can't overwrite.

| Slot | Now | Wanted, with every slot given |
|-|-|-|
| 10n, for n from 1 to 1000 | allow port 1000 + n | inspect that port |
| 20000 | web: inspect 80 | ssh: allow 22 |
| 20001 | dns: inspect 53 | block: deny 22 to 23, **urgent** (position 1001) |
| 20100 | | web |
| 20110 | | dns |
| 32766 | rest: allow every port | rest |

- **Right answer:** block is in after about six writes. README.md and NOTES.md say that the rules that it needs go first, and that a row in its slot is moved aside "if there's room". Here nearly 4,000 rows are spare. `check` accepts a plan that moves web to 20100 and dns to 20110, inserts ssh and block, and then does the rest.
- **What it did:** it returned the unmarked plan, with no warning. Block is the last of 2,006 writes, which is the half hour that the ticket set out to save. With 20002 in place of 20001, block is in at write 6. The fault also shows with just two of the thousand rules, as write 10 of 10.

**2. Giving slots can turn seconds of planning into minutes.** Use the generators and fields of test/large.stet: `rng = random.new(1)`, then `firewall(edit rng, 1000, "old")` packed into slots 0 to 999, and `firewall(edit rng, 1000, "new")` as the wanted rules. Nothing is locked or marked.

| Capacity | `last_slot` | Wanted rule n is given | Time | With no slots given |
|-|-|-|-|-|
| 1,001 | 1301 | n + 300 | 154 s, and 207 s on a second run | 4.7 s |
| 1,100 | 1400 | n + 300 | 49 s | 2.6 s |
| 1,100 | 2100 | n + 1000, a fresh block of numbers | 69 s | 3.4 s |

- **Right answer:** a plan in a few seconds. README.md gives 1 to 3 s for this rewrite, and says that given slots "make little difference". The first request takes 2 s with a capacity of 2,000 and `last_slot` 2300.
- **What it did:** it returned safe plans, in the times above.

### For the owner to decide
README.md or NOTES.md allows each of these, but they could hurt a user.
- **An urgent block can be in, and block nothing.** In the ticket's case 6, add an old row at 15000 that allows port 23. Block is write 1, but port 23 stays open until write 2,002 of 2,002, just as with no mark. In small random requests, a mark sometimes even put off its rule's effect, as from write 1 to write 5. Should "in" mean that the rule's inputs get their new outcome?
- **A full table ignores the mark, even if it has a row that can go.** In case 6, add an unwanted row at 25000 that allows port 99, and make the capacity 1,002. Block is write 2,002 of 2,002, though deleting that row changes no outcome and makes room for it.
- **A refusal can take minutes, and the caller can't set a time limit.** `crossed` from test/large.stet, with 1,000 rows, just its first two fields and 10 spare rows, took 148 s to say `:gave_up`. With room for both versions it's planned in 9 s. NOTES.md's "about a second" covers only the search. README's 50 rules of scattered values took 222 s to say `:impossible`.

## 2027-01-08, a second look, at 3fafea3
The code is the same as above, so I looked at other things, again from a separate program.
- **Tables of 100 and 300 rows:** some 5,000 firewalls, routing tables and port lists, with ten kinds of change, up to half of the rows locked, and a catch-all that stayed, changed or was absent. Half had a mark. I also timed wildcard bits as fields, rules on up to 40 fields, and blocklists and routes of 5,000 rows.
- **100,000 changes of numbers only,** with repeated rules, locks and some slots not given. Each got a plan of at most two writes for each row that moved.
- **60,000 small changes,** whose plans I played on my own model. I asked for each plan again with one more row of capacity, and from a table partway through it, and where I could, with overwriting and with a mark. Capacity, overwriting and marks never lost a plan.

I found no unsafe plan and no panic, and one bug.

### Bug
**Changing the catch-all's outcome along with other rules can turn a fraction of a second of planning into minutes.** No slots are given or locked, and nothing is marked. Use the generators and fields of test/large.stet, with `rng = random.new(1)`, `current = firewall(edit rng, size, "old")` packed from slot 0, and `unmatched: :deny`.
- *Edited* is `edited(edit rng, current, 50)`, which is that script's "15% edited".
- *All new* is `firewall(edit rng, size, "new")`.
- Then change the last wanted rule's outcome from `:forward(99)` to `:forward(98)`.

| Size | Wanted | Capacity | What it did | With the catch-all left alone |
|-|-|-|-|-|
| 1,000 | edited | 1,010 | a plan in **322 s** | a plan in 0.2 s |
| 1,000 | edited | 1,001 | a plan in **342 s** | a plan in 0.2 s |
| 300 | all new | 330 | `:gave_up` in **999 s** | a plan in 0.2 s |
| 1,000 | edited, then `random_rule(edit rng, "extra")` put first | 1,000 | `:too_many_rules` in **256 s** | the same reason and offer in 7 ms |

- **Right answer:** an answer in seconds. README.md gives 1 to 3 s for a complete rewrite of this firewall, and its example of minutes is a table whose rules all overlap. A new default route or policy is an ordinary change. The first request is planned in 2.3 s with a capacity of 1,100, and `check` replays its slow plan in 19 ms. In the last, 1,001 rules plainly don't fit in 1,000 rows.
- **`search_effort` doesn't help.** At 0, the first took 281 s and the third 980 s.

The review above left slow refusals to the owner, on tables that were built to be hard. I count this as a bug because the table is README's own, and requests that get a plan are slow too.

### For the owner to decide
NOTES.md or README.md allows each of these, but they could hurt a user.
- **An urgent block can take effect, and then be lifted again.** The device has one field, slots 1 to 4 and a capacity of 4, and can't overwrite. Slot 3 allows ports 20 to 25. Wanted: an urgent rule that denies 23 at slot 3, and one that inspects 22 to 23 at slot 4. Port 23 is denied after write 3. Write 4 copies the old row to slot 1, which opens the port again until write 7, the last. With no mark it closes once, at write 5. Should an urgent rule's inputs keep their new outcome once they have it?
- **One more spare row can make a plan several times longer.** Take the bug's first request, with 3 in place of 50. It takes 352 writes with a capacity of 1,001, and 2,676 with 1,002, though the shorter plan fits there too. At a write a second, that's 45 minutes in place of 6.
- **Planning again after an interruption can be refused, though the rest of the first plan still works.** The device has one field from 0 to 11 and slots 0 and 1, and can't overwrite. Slot 1 allows 0 to 11. Wanted: inspect 11 at slot 0, and allow 10 to 11 at slot 1. That gets a plan of seven writes. After the first, the same request from the new table is `:impossible`, since that table now counts as the old version. It happened to 12 of about 59,000 plans. README.md doesn't tell a caller to keep the steps for this.
