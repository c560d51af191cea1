# Reviews

## 2027-01-08, at 3d25455
I called the package from a separate program, starting with README's example. I planned 600,000 random requests of up to 30 slots, and some 14,000 of up to 80, with each possible mark. They had zero to three fields, repeated rules, locks, given slots and slot numbers up to 2^56. None panicked, and the offers that I took got plans. On those of up to six slots, trying every write (up to 20,000 tables each) found no false `:impossible`, and no urgent rule that could have been the first write and wasn't. I also timed about 50 large requests, changing one argument at a time. I found no unsafe plan, and two bugs.

### Bugs
**1. A mark is ignored on a roomy device, when the urgent rule and its exception take neighboring slots that are in use.** The device has one field, the port, slots 1 to 32766 and a capacity of 5,000. It drops unmatched inputs, and can't overwrite.

| Slot | Now | Wanted, with every slot given |
|-|-|-|
| 10n, for n from 1 to 1000 | allow port 1000 + n | inspect that port |
| 20000 | web: inspect 80 | ssh: allow 22 |
| 20001 | dns: inspect 53 | block: deny 22 to 23, **urgent** (position 1001) |
| 20100 | | web |
| 20110 | | dns |
| 32766 | rest: allow every port | rest |

- **Right answer:** block is in after about six writes. README.md and NOTES.md say that the rules that it needs go first, and that a row in its slot is moved aside "if there's room". Here nearly 4,000 rows are spare. `check` accepts a plan that moves web to 20100 and dns to 20110, inserts ssh and block, and then does the rest.
- **What it did:** it returned the unmarked plan, with no warning. Block is the last of 2,006 writes, which is the half hour that the ticket set out to save. With 20002 in place of 20001, block is in at write 6. The fault also shows with just two of the thousand rules, as write 10 of 10.

**2. Giving slots can turn seconds of planning into minutes.** Use the generators and fields of test/large.stet: `rng = random.new(1)`, then `firewall(edit rng, 1000, "old")` packed into slots 0 to 999, and `firewall(edit rng, 1000, "new")` as the wanted rules. Nothing is locked or marked.

| Capacity | `last_slot` | Wanted rule n is given | Time | With no slots given |
|-|-|-|-|-|
| 1,001 | 1301 | n + 300 | 154 s, and 207 s on a second run | 4.7 s |
| 1,100 | 1400 | n + 300 | 49 s | 2.6 s |
| 1,100 | 2100 | n + 1000, a fresh block of numbers | 69 s | 3.4 s |

- **Right answer:** a plan in a few seconds. README.md gives 1 to 3 s for this rewrite, and says that given slots "make little difference". The first request takes 2 s with a capacity of 2,000 and `last_slot` 2300.
- **What it did:** it returned safe plans, in the times above.

### For the owner to decide
README.md or NOTES.md allows each of these, but they could hurt a user.
- **An urgent block can be in, and block nothing.** In the ticket's case 6, add an old row at 15000 that allows port 23. Block is write 1, but port 23 stays open until write 2,002 of 2,002, just as with no mark. In small random requests, a mark sometimes even put off its rule's effect, as from write 1 to write 5. Should "in" mean that the rule's inputs get their new outcome?
- **A full table ignores the mark, even if it has a row that can go.** In case 6, add an unwanted row at 25000 that allows port 99, and make the capacity 1,002. Block is write 2,002 of 2,002, though deleting that row changes no outcome and makes room for it.
- **A refusal can take minutes, and the caller can't set a time limit.** `crossed` from test/large.stet, with 1,000 rows, just its first two fields and 10 spare rows, took 148 s to say `:gave_up`. With room for both versions it's planned in 9 s. NOTES.md's "about a second" covers only the search. README's 50 rules of scattered values took 222 s to say `:impossible`.
