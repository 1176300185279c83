# Notes

## Rules that must always hold
1. **Every answer matches an exact search of the unbroken chains,** however few or many members each one has heard from. So nobody who could have heard is missed, and a cleaning never hides anyone who was reached, or who could still hold something. Nor is anybody said to have heard what couldn't have reached them: each departure in the table is that of a real, unbroken chain, whose contacts happened in the right order.
2. **Nothing is passed on, or counted as heard, before its transit time has elapsed.**
3. **Contacts at the same instant chain only if I chose that.**
4. **After a cleaning, a member neither passes on nor holds what reached it before,** unless that arrives again.
5. **The answers depend only on which contacts and cleanings were accepted,** and never on the order in which I gave those, or on how often I advanced. Advancing sooner can still change an answer, by getting one refused.
6. **A contact or a cleaning is either counted or refused.** It's never dropped silently, and a refusal changes nothing.
7. **A table never changes once it's been returned,** even by a late cleaning, and nothing done to it changes its tracker.
8. **A late cleaning counts from the next table on, just as if it had come in time.** It never moves the clock, or changes what another member holds at that moment. However late it is, it's accepted, unless it names a stranger, isn't after the clock's start, or is one of three kinds. Those are refused even where one is a repeat, because answers must stay exact and no past contact is kept:
   - *The member has since passed on what the cleaning would have washed out.* A vat is filled at 1, washed at 3 and drawn into a lot at 4, and the wash is reported at 5.
   - *The member holds both something that arrived before the cleaning, and something that arrived at its time or later.* The vat is refilled at 4.
   - *A later cleaning of the member has been counted, and this one falls between two times of the first kind, both before that.*
9. **A tracker keeps nothing for a contact that has arrived, or a cleaning that's past,** so a stream can run for ever. The memory that I need follows my members, their joined pairs and my unfinished contacts and cleanings, and doesn't depend much on the order in which I name members. A pair is joined when an unbroken chain from one has reached the other. What a member holds takes at most 32 bytes for each source.
10. **A recall of 200,000 members with few joined pairs takes under 200 MB and, with its questions, under 3 seconds.** If one or two members hear from all the others, it may take 8 seconds. That holds under both chaining rules, however often a member passes on what it has heard. Contacts that are in transit together each add to the memory, as rule 9 allows. The one exception for time is a member that's washed often, and hears from many large rows between its washes. That stays slow, because curing it would break rule 9, and README.md has its figures.
11. **Repeating a member in a group never changes the answer, or makes its pairs be looked at again.**

## Other rules
- What was in transit and arrives at an instant can be passed on at that instant, under both chaining rules. The chaining rule only decides between contacts that begin at the same instant.
- A contact carries what its sender knew when it left, and not what the sender hears while it's in transit.
- Nothing expires: until it's cleaned, a member can pass something on however long ago it heard it.
- A repeated contact or cleaning adds nothing, and is accepted while it's ahead of the clock.
- A member's latest departure to itself is the table's time, and it always holds that. So with a `since` in the future, `affected_by` and `holders_of` are empty, and don't even have the source.
- `advance_to` a time that has passed does nothing.
- `known_to` an empty group gives every member, with the table's time.
- The clock starts at `Int.min_value() + 1`, so a contact or a cleaning at or before that is refused as too late.
- Groups in which everyone hears from everyone have to be quick too. The loads in test/scale.stet may take at most 1.5 times the time and memory that they did with a plain table of every pair.
