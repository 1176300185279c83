# Reviews

## 2027-01-09, of ca3244c
**I found no wrong answer, lost data or panic. Two kinds of recall miss the time limits in NOTES.md.**

I called the package from programs that import it. 20,000 random runs, under both chaining rules, agreed with a search of my own in all 49,334 tables. They had many ties, self-contacts, late cleanings, copies of the tracker, and times at both ends of an Int. I also tried the ticket's cases 2 to 4, odd texts and other types of member, a month in a dairy, and about 30 loads of 200,000 members. Times below are the processor's, from `stet build`, with Int members. Contacts are one-way and take no time unless I say so.

### Bugs
**1. A depot that passes on each delivery takes up to 40 s, where the limit is 8.**
- *Input:* Add members 0 to 199,999. For each n of those, add a contact from farm `7919 * n % 200_000` to a depot at 2n, add one from the depot to a plant at 2n + 1, and advance to 2n + 1. Then ask for a table. This is the depot under Costs, except that it tells the plant after each farm and not once at the end.
- *Right:* There are just 400,001 joined pairs. NOTES.md gives such a recall 3 s, or 8 s if one member hears from all the others. Here two do.
- *Seen:* 36 to 40 s under `:any_hops`, and 19 s under `:one_hop`. With the farms in order, it's 17 s and 7 s, and halving the farms takes a quarter of the time. If the depot hears from all the farms at once, and then sends the plant 200,000 contacts at different times, it's 46 s. README.md's cost for one contact allows this, but the limit doesn't.

**2. A recall in which nobody hears from more than a quarter of the members takes up to 6 s, where the limit is 3.**
- *Input:* For each n below 40,000, a new delivery enters station 1 at 100n, and moves one station on at each step, to station 9. At 100n + 9, that sends to four new lots. Clean all nine stations at 100n + 50, and advance to 100n + 99. That's 200,009 members, with about ten joined pairs for each.
- *Right:* Under 3 s, by the same line of NOTES.md.
- *Seen:* 5.8 to 5.9 s, under either rule. It also happens with no cleanings: for each n below 200,000, add a contact from a new delivery to tank `n % 4` at n, and advance to n. That takes 3.6 to 4.2 s, though with a single tank it takes 0.08 s.

### For the owner to decide
README.md or NOTES.md names each of these, so I don't count them as bugs. But each could hurt a user.

1. **In a busy dairy, nearly every late wash is still refused,** though TICKET.md says that it doesn't matter how late one is. This is the open question in NOTES.md. I ran five tanks on an 8-hour cycle for a month: filled at hour 0, drawn into a lot at 2, and washed at 4, with each wash reported five hours late. 425 of the 430 washes were refused, and the first delivery was traced to 86 lots when it could have reached 1. The smallest case is d1 to vat at 1, d2 to vat at 4, advance to 5, and clean vat at 3.
2. **README.md's way around that is slow if you ask often.** Holding the clock back did get all 430 accepted, and the right answer. But on the ticket's case 6, asking a `copy` one question after each delivery took 200 s. Asking the tracker itself as often took 0.2 s. README.md doesn't say what a copy costs.
3. **A repeat can be refused,** though TICKET.md says that repeats are accepted. Add d1 to vat at 1, vat to lot1 at 3, d2 to vat at 5 and vat to lot2 at 7, clean vat at 4 and 8, and advance to 9. Cleaning vat at 4 again fails with `LateCleaning`. No answer changes, but a log that's sent twice gets failures that look like lost washes.
4. **A refusal isn't on the safe side for `known_to_all`,** though NOTES.md says that it errs toward tracing too much. Add a to b at 1, c to b at 4 and a to c at 5, and advance to 5. Cleaning b at 3 is refused, and a is then known to all as of 1. With that cleaning in time, nothing is. A user who throws away what everyone knows would throw away what b has lost.
5. **In an isolated task, the limit of 3 s is far out of reach.** Sending one lot to 200,000 shops takes 0.08 s in `main`. In `tasks.isolated`, 40,000 shops took 23 s, and I stopped 200,000 after 450 s. README.md says that a server's request, JavaScript and Go are the same, which I didn't try.
6. **Contacts in transit can take memory that grows with their square.** A depot that hears from 20,000 farms and sends a truck after each takes 1.7 GB while all are on the road, against 110 MB for 5,000. Rule 8 in NOTES.md doesn't lead a user to expect that.
7. **A misspelled cleaning that's ahead of the clock is accepted.** Cleaning "vta" leaves the vat unwashed, and adds a member who can't be removed and hears nothing, so `known_to_all` is empty from then on. The same slip in a late cleaning is refused.
