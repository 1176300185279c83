# Notes

## Open questions about the spec
- **Is an arrival a "contact at the same instant"?** Say that a delivery leaves at 0 and arrives at 5, and its receiver has another contact at 5. We let it be passed on under both chaining rules, since its transit time has elapsed and the two contacts didn't begin together. So the rule only decides between contacts that begin at the same instant.
- **May contacts come out of time order?** The spec only says that order doesn't matter within an instant. We accept any order, as long as a contact is later than the time that the user has advanced to or asked about. Any other is refused, since the table keeps no history to correct itself from.
- **Who is "everyone"?** We take it to be every member that has been named so far, even by a contact that's still in the future. That errs toward saying that someone may not know yet. The user can name a smaller group.

## Rules that must always hold
1. **Nobody who could have heard is missed.** If a chain of contacts could have carried something from a source to a member by now, the table has a departure at least as late as that chain's.
2. **Nobody is said to have heard what couldn't have reached them.** Each departure in the table is that of a real chain, whose contacts happened in the right order.
3. **Nothing is passed on, or counted as heard, before its transit time has elapsed.**
4. **Contacts at the same instant chain only if I chose that.**
5. **The order in which I give the contacts never changes an answer.**
6. **A contact is either counted or refused.** It's never dropped silently, and a refusal changes nothing.
