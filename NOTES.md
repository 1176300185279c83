# Notes

## Open questions about the spec
None.

## Rules that must always hold
1. **Nobody who could have heard is missed.** If a chain of contacts could have carried something from a source to a member by now, the table has a departure at least as late as that chain's.
2. **Nobody is said to have heard what couldn't have reached them.** Each departure in the table is that of a real chain, whose contacts happened in the right order.
3. **Nothing is passed on, or counted as heard, before its transit time has elapsed.**
4. **Contacts at the same instant chain only if I chose that.**
5. **The order in which I give the contacts never changes an answer.**
6. **A contact is either counted or refused.** It's never dropped silently, and a refusal changes nothing.
7. **Every answer matches an exact search of the chains,** however few or many members each one has heard from.
8. **The memory that I need follows my members, their joined pairs and my unfinished contacts.** A pair is joined when something from one could have reached the other. It doesn't depend much on the order in which I name members.
9. **A tracker keeps nothing for a contact that has arrived,** so a stream can run for ever.

## Other rules
- What was in transit and arrives at an instant can be passed on at that instant, under both chaining rules. The chaining rule only decides between contacts that begin at the same instant.
- Contacts may come in any order while they're ahead of the clock. Any other is refused.
- "Everyone" is every member named so far, even by a contact that's still in the future. Users throw away what everyone knows, so a member who's known to be coming counts.
- It must handle 200,000 members, so long as few pairs of them are joined. A recall of that size takes under 200 MB and, with its questions, under 3 seconds. If one member hears from all the others, it may take 8 seconds.
- Groups in which everyone hears from everyone matter too. The loads in test/scale.stet may take at most 1.5 times the time and memory that they did with a plain table of every pair.
- A contact carries what its sender knew when it left, and not what the sender hears while it's in transit.
- Something that's still in transit hasn't affected its receiver yet.
- Nothing expires: a member can pass something on however long ago it heard it.
- A member's latest departure to itself is the table's time. So `affected_by` with a `since` in the future is empty, and doesn't even have the source.
- A repeated contact, or one from a member to itself, is accepted and carries nothing new.
- A table never changes once it's been returned, and nothing done to it changes its tracker.
- `advance_to` a time that has passed does nothing.
- `known_to` an empty group gives every member, with the table's time.
- The clock starts at `Int.min_value() + 1`, so a contact at or before that is refused as too late.
