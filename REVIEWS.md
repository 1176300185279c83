# Reviews

## 2027-01-09, of ca3244c
**I found no wrong answer, lost data or panic. Two kinds of recall miss the time limits in NOTES.md.**

I called the package from programs that import it. 20,000 random runs, under both chaining rules, agreed with a search of my own in all 49,334 tables. They had many ties, self-contacts, late cleanings, copies of the tracker, and times at both ends of an Int. I also tried the ticket's cases 2 to 4, odd texts and other types of member, a month in a dairy, and about 30 loads of 200,000 members. Times below are the processor's, from `stet build`, with Int members. Contacts are one-way and take no time unless I say so.

### Bugs
**1. A depot that passes on each delivery takes up to 40 s, where the limit is 8.**
- *Input:* Add members 0 to 199,999. For each n of those, add a contact from farm `7919 * n % 200_000` to a depot at 2n, add one from the depot to a plant at 2n + 1, and advance to 2n + 1. Then ask for a table. This is the depot under Costs, except that it tells the plant after each farm and not once at the end.
- *Right:* There are just 400,001 joined pairs. NOTES.md gives such a recall 3 s, or 8 s if one member hears from all the others. Here two do.
- *Seen:* 36 to 40 s under `:any_hops`, and 19 s under `:one_hop`. With the farms in order, it's 17 s and 7 s, and halving the farms takes a quarter of the time. If the depot hears from all the farms at once, and then sends the plant 200,000 contacts at different times, it's 46 s. README.md's cost for one contact allows this, but the limit doesn't.

**2. A recall in which nobody hears from more than a quarter of the members takes up to 6 s, where the limit is 3.**
- *Input:* For each n below 40,000, a new delivery enters station 1 at 100n, and moves one station on at each step, to station 9. At 100n + 9, that sends to four new lots. Clean all nine stations at 100n + 50, and advance to 100n + 99. That's 200,009 members, with about ten joined pairs for each.
- *Right:* Under 3 s, by the same line of NOTES.md.
- *Seen:* 5.8 to 5.9 s, under either rule. It also happens with no cleanings: for each n below 200,000, add a contact from a new delivery to tank `n % 4` at n, and advance to n. That takes 3.6 to 4.2 s, though with a single tank it takes 0.08 s.

### For the owner to decide
README.md or NOTES.md names each of these, so I don't count them as bugs. But each could hurt a user.

1. **In a busy dairy, nearly every late wash is still refused,** though TICKET.md says that it doesn't matter how late one is. This is the open question in NOTES.md. I ran five tanks on an 8-hour cycle for a month: filled at hour 0, drawn into a lot at 2, and washed at 4, with each wash reported five hours late. 425 of the 430 washes were refused, and the first delivery was traced to 86 lots when it could have reached 1. The smallest case is d1 to vat at 1, d2 to vat at 4, advance to 5, and clean vat at 3.
2. **README.md's way around that is slow if you ask often.** Holding the clock back did get all 430 accepted, and the right answer. But on the ticket's case 6, asking a `copy` one question after each delivery took 200 s. Asking the tracker itself as often took 0.2 s. README.md doesn't say what a copy costs.
3. **A repeat can be refused,** though TICKET.md says that repeats are accepted. Add d1 to vat at 1, vat to lot1 at 3, d2 to vat at 5 and vat to lot2 at 7, clean vat at 4 and 8, and advance to 9. Cleaning vat at 4 again fails with `LateCleaning`. No answer changes, but a log that's sent twice gets failures that look like lost washes.
4. **A refusal isn't on the safe side for `known_to_all`,** though NOTES.md says that it errs toward tracing too much. Add a to b at 1, c to b at 4 and a to c at 5, and advance to 5. Cleaning b at 3 is refused, and a is then known to all as of 1. With that cleaning in time, nothing is. A user who throws away what everyone knows would throw away what b has lost.
5. **In an isolated task, the limit of 3 s is far out of reach.** Sending one lot to 200,000 shops takes 0.08 s in `main`. In `tasks.isolated`, 40,000 shops took 23 s, and I stopped 200,000 after 450 s. README.md says that a server's request, JavaScript and Go are the same, which I didn't try.
6. **Contacts in transit can take memory that grows with their square.** A depot that hears from 20,000 farms and sends a truck after each takes 1.7 GB while all are on the road, against 110 MB for 5,000. Rule 8 in NOTES.md doesn't lead a user to expect that.
7. **A misspelled cleaning that's ahead of the clock is accepted.** Cleaning "vta" leaves the vat unwashed, and adds a member who can't be removed and hears nothing, so `known_to_all` is empty from then on. The same slip in a late cleaning is refused.

## 2027-01-09, a second review, of d352d62
**I found no wrong answer, lost data or panic. One question can take 40 s, where 5 ms would do.**

I looked where the review above didn't, and didn't rerun its bugs. The code is the same, so they still stand. All of these worked:
- **Other languages.** I wrapped the package for JavaScript, Wasm, Go and Python. In each, 3,000 random runs agreed with a search of my own in all 12,096 tables, which were asked only once the tracker had moved on. They had both chaining rules, crowded instants, 9,582 accepted late cleanings, names outside ASCII, and times around 2^31, 2^53 and both ends of an Int.
- **Servers and cores.** A tracker behind a shared port took 1,000 deliveries and 1,000 questions from eight callers at once, and lost none. A kept table gave the right answers on four cores.
- **Importers.** Programs with 17 more types of member were released and ran, among them i128, distinct and ranged types, lists, and records that hold dates. `stet prove deps` passed in the one where I tried it.
- **Large loads.** Ten million contacts among 10 members, with transit times, refusals, kept tables and copies, didn't leak. Trees, rings and mutual pairs of 200,000 members at one instant, and washing 200,000 at once, took under a second and 130 MB.

Times are the processor's, except those of a single call. Contacts are one-way and take no time.

### Bugs
**1. `known_to` takes 40 s if its group repeats a member, where the limit is 8.**
- *Input:* With Int members, for each n from 1 to 200,000, add a contact from n to a depot, 0, at n. Take the table at 2,000,000. Ask what all of the log's receivers know, by `table.known_to(log.map(contact => contact.to))`. That group is the depot, 200,000 times.
- *Right:* Nothing rules out repeats in a group. README.md says that `known_to` looks "at most once at each joined pair whose listener is in the group", and there are 200,000 of those. NOTES.md gives this recall 8 s, with its questions. `known_to([0])` gives the same answer in 5 ms.
- *Seen:* In a release, the call took 39 s under `:any_hops`, and 37 s under `:one_hop`. With half the farms it took 9 s. Among 1,000 members, the receivers of a million random contacts took 1 s, against 2 ms without the repeats. The answers were right.

### For the owner to decide
README.md or NOTES.md names each of these at least in part, so I don't count them as bugs.

1. **Refused washes can fill the memory, as well as widen a recall.** This adds to gap 1 above. Take the ticket's case 6, but report each wash 20 deliveries later, when its tank has just been used again. Of the 100,000 washes, 99,980 are refused, and the run takes 4.4 GB, under either rule. That grows with the square of the deliveries, and 5,002 members are affected by delivery 20 in place of 3. Reported 19 deliveries later, all are accepted, in 43 MB. TICKET.md says that lateness doesn't matter and that the limits on memory stand. README.md only warns that a recall may name too many.
2. **Keeping the latest table, as a dashboard would, makes a stream slow.** In case 6, with Text members, I stored `table_at` in one variable after each delivery, and asked only the last for its members. That took 176 s, against 0.15 s with none kept, and 3.5 s with one kept after every 100 deliveries. README.md says that the next advance copies the list of members, but gives no figure.
3. **A tracker that's built inside a request fails at a few thousand members.** This is the part of gap 5 above that wasn't tried. With a server's default limit of 250 ms, case 6 just passed at 2,000 deliveries, and got a 500 at 4,000. A tracker behind a shared port doesn't have the problem, and took all 100,000 in 0.15 s, but README.md doesn't mention that way. Also, sending one lot to 10,000 shops takes 5 s in JavaScript and 2 s in Go, where README.md says 0.6 s to add that many members. Wasm and Python ran all of case 6 in about 0.2 s.
4. **The order in which members are named changes the time, and README.md only says that it changes the memory.** A million random contacts among 10,000 members take 10 s and 940 MB if those are named before 190,000 idle ones, and 36 s and 1.8 GB if they're named after. Among 1,000 members, it's 0.7 s against 2.9 s.
