# Notes

## Open questions about the spec
- **Is an arrival a "contact at the same instant"?** Say that a delivery leaves at 0 and arrives at 5, and its receiver has another contact at 5. We let it be passed on under both chaining rules, since its transit time has elapsed and the two contacts didn't begin together. So the rule only decides between contacts that begin at the same instant.
- **May contacts come out of time order?** The spec only says that order doesn't matter within an instant. We accept any order, as long as a contact is later than the time that the user has advanced to or asked about. Any other is refused, since the table keeps no history to correct itself from.
- **Who is "everyone"?** We take it to be every member that has been named so far, even by a contact that's still in the future. That errs toward saying that someone may not know yet. The user can name a smaller group. But it means that a future contact can change today's answer: after a to b at 1, `known_to_all` at 5 has a, and once a to c at 100 is added it has nobody. The alternative is to count a member only from its first contact.
- **How many members must it handle?** We keep a dense table, of up to 8n² bytes even when few pairs are joined. One source with a contact to each of 20,000 others takes 13 MB if it was named first, and 3 GB if it was named last. Sparse rows would suit a large recall like that, and would slow down groups in which everyone hears from everyone.

## Rules that must always hold
1. **Nobody who could have heard is missed.** If a chain of contacts could have carried something from a source to a member by now, the table has a departure at least as late as that chain's.
2. **Nobody is said to have heard what couldn't have reached them.** Each departure in the table is that of a real chain, whose contacts happened in the right order.
3. **Nothing is passed on, or counted as heard, before its transit time has elapsed.**
4. **Contacts at the same instant chain only if I chose that.**
5. **The order in which I give the contacts never changes an answer.**
6. **A contact is either counted or refused.** It's never dropped silently, and a refusal changes nothing.

## Other rules
- A contact carries what its sender knew when it left, and not what the sender hears while it's in transit.
- Something that's still in transit hasn't affected its receiver yet.
- Nothing expires: a member can pass something on however long ago it heard it.
- A member's latest departure to itself is the table's time. So `affected_by` with a `since` in the future is empty, and doesn't even have the source.
- A repeated contact, or one from a member to itself, is accepted and carries nothing new.
- A table never changes once it's been returned, and nothing done to it changes its tracker.
- `advance_to` a time that has passed does nothing.
- `known_to` an empty group gives every member, with the table's time.
- The clock starts at `Int.min_value() + 1`, so a contact at or before that is refused as too late.
