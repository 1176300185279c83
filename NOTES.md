# Notes

## Open questions about the spec
**May a member keep the rows that it was sent unmerged, and so go over 32 bytes for each source?** One kind of recall still misses rule 14's time: a member that's washed again and again, and between washes hears from many others who have each heard from thousands. With 200,000 farms, a plant that's washed after each round of 20 depots takes 11 s, and one that's washed after every five contacts from five depots, in a random order, takes 35 s. Up to eight depots in a fixed order, or three in any order, meet the limit. Each round really brings back most of the farms. Skipping that work in general means keeping what each contact brought, which goes against rule 9 and the proved bound on a member's memory, so those win for now.

## Rules that must always hold
1. **Nobody who could have heard is missed.** If an unbroken chain of contacts could have carried something from a source to a member by now, the table has a departure at least as late as that chain's. A cleaning never hides anyone who was reached, or who could still hold something.
2. **Nobody is said to have heard what couldn't have reached them.** Each departure in the table is that of a real, unbroken chain, whose contacts happened in the right order.
3. **Nothing is passed on, or counted as heard, before its transit time has elapsed.**
4. **Contacts at the same instant chain only if I chose that.**
5. **The order in which I give contacts and cleanings, and how often I advance, never change an answer.**
6. **A contact or a cleaning is either counted or refused.** It's never dropped silently, and a refusal changes nothing.
7. **Every answer matches an exact search of the unbroken chains,** however few or many members each one has heard from.
8. **The memory that I need follows my members, their joined pairs and my unfinished contacts and cleanings.** A pair is joined when an unbroken chain from one has reached the other. It doesn't depend much on the order in which I name members.
9. **A tracker keeps nothing for a contact that has arrived, or a cleaning that's past,** so a stream can run for ever.
10. **After a cleaning, a member neither passes on nor holds what reached it before,** unless that arrives again.
11. **A late cleaning never moves the clock, and never changes a table that I've kept.**
12. **A late cleaning never changes what another member holds at that moment.**
13. **Three kinds of late cleaning are refused, even where one is a repeat,** because answers must stay exact and no past contact is kept:
    - *The member has since passed on what the cleaning would have washed out.* A vat is filled at 1, washed at 3 and drawn into a lot at 4, and the wash is reported at 5.
    - *The member holds both something that arrived before the cleaning, and something that arrived at its time or later.* The vat is refilled at 4.
    - *A later cleaning of the member has been counted, and this one falls between two times of the first kind, both before that.*
14. **A recall with few joined pairs meets its limits, however often a member passes on what it has heard.** The open question has the one exception for time. Contacts that are in transit together each add to the memory, as rule 8 allows.
15. **Repeating a member in a group never changes the answer, or makes its pairs be looked at again.**

## Other rules
- What was in transit and arrives at an instant can be passed on at that instant, under both chaining rules. The chaining rule only decides between contacts that begin at the same instant.
- Contacts and cleanings may come in any order while they're ahead of the clock. Any other contact is refused.
- A cleaning at or before the clock is *late*. However late it is, it's accepted, and counts from the next table on just as if it had come in time. The exceptions are the three kinds in rule 13, one that names a stranger, and one at or before the clock's start.
- A refused cleaning isn't on the safe side. After one, a recall may name too many, what's known to all or to a group may be overstated, and memory grows as if the member hadn't been washed.
- "Everyone" is every member named so far, even by a contact or a cleaning that's still in the future. Users throw away what everyone knows, so a member who's known to be coming counts.
- It must handle 200,000 members, so long as few pairs of them are joined. A recall of that size takes under 200 MB and, with its questions, under 3 seconds. If one or two members hear from all the others, it may take 8 seconds. The limits hold under both chaining rules.
- Groups in which everyone hears from everyone matter too. The loads in test/scale.stet may take at most 1.5 times the time and memory that they did with a plain table of every pair.
- A contact carries what its sender knew when it left, and not what the sender hears while it's in transit.
- Something that's still in transit hasn't affected its receiver yet.
- Nothing expires: until it's cleaned, a member can pass something on however long ago it heard it.
- A member's latest departure to itself is the table's time, and it always holds that. So with a `since` in the future, `affected_by` and `holders_of` are empty, and don't even have the source.
- A repeated contact or cleaning adds nothing. It's accepted while it's ahead of the clock, and a member's latest cleaning always is. An earlier one may be refused, as the third kind in rule 13.
- A contact from a member to itself counts like any other. If it's in transit during a cleaning, it brings back what it took.
- A chain is broken if it passes through a member that was cleaned after the chain arrived there, and before it left. Only unbroken chains count, in every answer.
- A tie never breaks a chain, under either chaining rule. What leaves at the instant of a cleaning carries what its sender had, and what arrives then isn't washed away.
- A cleaning doesn't touch what has left the member or is on its way there, and the member's own departures count both before and after it.
- `latest_departure` and `affected_by` mean "was ever reached", so a later cleaning doesn't take a member out of them.
- A member could still hold what a chain brought if it hasn't been cleaned after that chain arrived, up to and including the table's time. `latest_held`, `holders_of`, `known_to_all` and `known_to` go by that, so their times can go back from one table to the next, even if both are for the same time.
- A table never changes once it's been returned, and nothing done to it changes its tracker.
- `advance_to` a time that has passed does nothing.
- `known_to` an empty group gives every member, with the table's time.
- The clock starts at `Int.min_value() + 1`, so a contact or a cleaning at or before that is refused as too late.
