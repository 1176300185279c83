# heard
Who could have heard? News, a bad configuration or a mislabeled ingredient can only travel along contacts that happen in the right order. This Stet package takes a stream of timed contacts and keeps, for each pair of members, the latest departure from one that could have reached the other. From that, it answers who might be affected by a source since a given time, and whose state everyone could already know. If you record when members are cleaned, it also answers who could still hold something.

Add it to your program with `stet add PATH/TO/THIS/FOLDER local/heard`, and then:

```stet
import local/heard { Contact, Tracker }

fn main() {
  var plant = Tracker<Text>.new(:any_hops)
  plant.add(Contact { from: "vat", to: "cheese", at: 8 })
  plant.add(Contact { from: "silo", to: "vat", at: 9 })
  plant.add(Contact { from: "vat", to: "shop", at: 11, transit: 5 })

  // The cheese left the vat before the silo fed it, and the truck is still on the road.
  Console.print(plant.table_at(12).affected_by("silo", since: 8).join(", "))  // silo, vat

  table = plant.table_at(16)
  Console.print(table.affected_by("silo", since: 8).join(", "))      // shop, silo, vat
  Console.print("{table.latest_departure("silo", "shop") else -1}")  // 9
  Console.print("{table.known_to(["cheese", "shop"])}")              // Map { "vat": 8 }
}
```

demo/main.stet is a longer example, with a recall and a gossip protocol.

A time is an Int in any unit, such as hours or a Moment's `micros()`. A member is a Text, an integer, a tuple, or a record that says `is Ordered`. For a case of a variant, use its `name`.

| On a `Tracker` | What it does |
|-|-|
| `Tracker<Member>.new(chaining)` | With `:any_hops`, something can cross any number of contacts that begin at the same instant. With `:one_hop`, it can cross only one. |
| `add(contact)` | Adds a `Contact { from, to, at, transit = 0, is_mutual = false }`. It fails with `BadContact` if `at` isn't after `now()`, if `transit` is negative, or if their sum doesn't fit in an Int. |
| `clean(member, at)` | Records a cleaning. If `at` isn't after `now()`, it can fail with `LateCleaning`, as under Late cleanings. |
| `add_member(member)` | Adds a member who may have no contacts. The others are added by their contacts and cleanings. |
| `advance_to(time)` | Declares that every contact at or before `time` is in, and folds them and the cleanings into the table. |
| `table_at(time)` | Advances to `time`, and returns the `Table` as of then, which you can keep. It fails with `AlreadyPast` if `time` is before `now()`. |
| `now()` | The latest time that you've advanced to. |

| On a `Table` | What it answers |
|-|-|
| `latest_departure(source, listener)` | The latest time that something could have left the source and reached the listener, or none. |
| `latest_held(source, listener)` | The same, but only for what the listener could still hold. It can be earlier than `latest_departure`. |
| `affected_by(source, since)` | Who could have been reached by something that left the source at `since` or later, including the source and those who've been cleaned since. |
| `holders_of(source, since)` | Those of them who could still hold it. |
| `known_to_all()` | A Map of the members whose state everyone could know, each with the latest time as of which they could. It goes by what each could still hold, so a time can go back after a cleaning. "Everyone" is every member named so far, even by a contact or a cleaning that's still in the future. To replay a log in which members join later, ask `known_to` about those who have joined. |
| `known_to(group)` | The same, if only the group has to know. |
| `members()`, `time()` | Who is in the table, and the time that it's as of. |

Lists and Maps are sorted by member. A question that names a stranger fails with `UnknownMember`.

## Cleanings
When a tank is washed or a machine is reimaged, it stops holding and passing on what had reached it. A chain of contacts is *broken* if it passes through a member that was cleaned after the chain arrived there, and before it left. Only unbroken chains count, in every answer.

A cleaning only removes what came from others. A member is still the source of its own state, so asking about a washed vat finds all that left it, before the wash and after. **To trace one bad delivery through a washed tank, make the delivery a member:**

```stet
import local/heard { Contact, Tracker }

fn main() {
  var dairy = Tracker<Text>.new(:any_hops)
  dairy.add(Contact { from: "delivery", to: "vat", at: 1 })
  dairy.add(Contact { from: "vat", to: "lot1", at: 2 })
  dairy.clean("vat", at: 3)
  dairy.add(Contact { from: "vat", to: "lot2", at: 4 })

  // The delivery reached the vat, but was washed out before the second lot was made.
  table = dairy.table_at(4)
  Console.print(table.affected_by("delivery", since: 0).join(", "))  // delivery, lot1, vat
  Console.print(table.holders_of("delivery", since: 0).join(", "))   // delivery, lot1

  // Asking about the vat itself finds both lots.
  Console.print(table.affected_by("vat", since: 0).join(", "))  // lot1, lot2, vat
}
```

- A member *could still hold* what a chain brought if it hasn't been cleaned after that arrived, up to and including the table's time. It always holds its own state.
- A tie never breaks a chain, under either chaining rule. A contact that leaves at the instant of a cleaning still carries what its sender had, and what arrives at that instant isn't washed away.
- A cleaning doesn't touch what's in transit. So a contact from a member to itself, such as rework, can bring back what it took.

## Late cleanings
A cleaning at or before the clock counts from the next table on, just as if it had come in time. However late it is, it's accepted if nothing has reached the member at its time or since, and nothing has left after it.

```stet
import local/heard { Contact, Tracker }

fn main() {
  var dairy = Tracker<Text>.new(:any_hops)
  dairy.add(Contact { from: "delivery", to: "vat", at: 1 })
  dairy.add(Contact { from: "vat", to: "lot", at: 2 })
  kept = dairy.table_at(5)

  // The wash is signed off after the clock has passed it.
  dairy.clean("vat", at: 3)
  Console.print(dairy.table_at(5).holders_of("delivery", since: 0).join(", "))  // delivery, lot
  Console.print(kept.holders_of("delivery", since: 0).join(", "))  // delivery, lot, vat
}
```

It fails with `LateCleaning`, and changes nothing, if it names a stranger or isn't after the clock's start. A tracker keeps no past contacts, so it also refuses one when it couldn't be sure that the answers would stay exact:
- The member has since passed on what the cleaning would have washed out.
- The member holds both something that arrived before the cleaning, and something that arrived at its time or later.
- The cleaning falls between two times of the first kind, and the member has been cleaned after both. So a repeat of a member's latest cleaning is always accepted, but a repeat of an earlier one may not be.

**A refusal isn't on the safe side,** since the tracker goes on as if the member hadn't been washed:
- A recall misses nobody, but may name too many.
- What's known to all or to a group may be overstated, since the member still counts as knowing what it has lost. So you could throw away what's still needed.
- Memory grows as if the member hadn't been washed, since all that it sends to is joined to all that it has heard from. 50,000 deliveries through twenty tanks take 90 MB if their washes are refused, and 24 MB if they're accepted.

**If members go back into use before their cleanings are reported, hold the clock back.** For reports that are up to 5 late, advance only to `time - 6`, and ask a `copy` of the tracker for the table at `time`. Then none is refused.

**Asking a copy takes time in proportion to the number of members,** about 1.5 ms for 200,000, and to the contacts and cleanings that are unfinished. With 100,000 deliveries through twenty washed tanks, asking a copy one question after each takes 76 s, where asking the tracker itself takes 0.1 s. So when you replay a long log, ask a copy seldom. Once in 1,000 deliveries takes 0.3 s in all.

## Streaming
Contacts and cleanings can come in any order, and wait until you advance past them. So in a long stream, call `advance_to(contact.at - 1)` after each `add`, or `advance_to(contact.at - 61)` if contacts can be up to 60 late. Asking for `table_at(t)` closes the instant `t`, so while more may come at `t`, ask for `t - 1`. To look ahead without closing anything, ask a `copy` of the tracker, at the cost that's given just above.

## Costs
A pair of members is *joined* when an unbroken chain from one has reached the other. A table takes about 200 bytes for each member, and 8 to 32 for each joined pair, or less where members share what one of them passed on. The order in which you name members only decides where in that range it falls. A group that's named first, and in which everyone hears from everyone, takes 8. A tracker takes another 40 for each member, which decide whether a late cleaning is accepted. A member that has been cleaned keeps what was washed out of it apart from what it holds. That takes about 130 bytes more, and a pair that's in both takes twice as much.

A contact takes time in proportion to how many its two members have heard from, at most. So does a cleaning, late or not, for its member. But a member that has heard from many only has its recent news looked at, which is a few hundred sources at most among 200,000 members. The rest is looked at when the receiver hasn't had it before, or about once for each time that so much news has gathered. So a depot can pass on each delivery. At an instant with a cleaning, the contacts that arrive are handled twice.

`affected_by` and `holders_of` look at each member once. `known_to_all` and `known_to` look at each member, and at most once at each joined pair whose listener is in the group. A repeat in the group only costs looking it up. Each then sorts its answer.

| Load | Time | Memory |
|-|-|-|
| One lot is sent to 200,000 shops, whichever is named first | 0.08 s | 57 MB |
| 100,000 lots each go from a tank to their own pallet | 0.07 s | 47 MB |
| 1,000 members all hear from each other, after 200,000 idle ones | 0.06 s | 49 MB |
| A depot hears from 200,000 farms, in a scattered order | 0.15 s | 45 MB |
| The same depot tells a plant after each farm, at once or by truck | 0.8 s | 41 MB |
| A depot hears from 200,000 farms at once, and then tells a plant 200,000 times | 0.5 s | 81 MB |
| Three depots share 200,000 farms, and tell a plant that's washed after each round | 1.9 s | 77 MB |
| A tanker takes each of 200,000 deliveries from a depot, meets a plant and is washed | 1.5 s | 68 MB |
| A depot hears from 200,000 farms, and a group names it 200,000 times | 0.09 s | 45 MB |
| 200,000 deliveries go into four tanks | 0.1 s | 39 MB |
| 40,000 deliveries each go to four lots, through nine stations that are then washed | 0.3 s | 81 MB |
| 100,000 deliveries each go to their own lot, through a tank that's then washed, whether that's reported in time or late | 0.1 s | 49 MB |
| A depot hears from 200,000 farms, and sends a truck and is washed after each | 0.4 s | 83 MB |
| Ten million contacts among 10 members | 0.9 s | 2 MB |
| Five million contacts and as many cleanings, in time or late, among 10 members | 0.9 s | 2 MB |
| A million random contacts among 1,000 members | 0.4 s | 13 MB |
| A million random contacts among 10,000 members | 7 s | 1.1 GB |

**A member that's washed often is slow if, between washes, it hears from many others who have each heard from thousands.** It has to take in all of that again each time. With 200,000 farms, a plant that's washed after each round of 20 depots takes 11 s. One that's washed after every five contacts from five depots, in a random order, takes 35 s. Eight depots in a fixed order, or two in any order, take under 3 s, since a tracker keeps the last 16 results of such merging. Each of those is as large as one member's joined pairs.

Nothing else is kept for a contact that has arrived, or for a cleaning that's past. A cleaning that's waiting holds 16 bytes, and a contact 32. A contact that's in transit holds 48, and keeps what its sender knew when it left. That's shared until the sender hears something new, and then costs at most as much as the sender's own joined pairs did. If a depot sends a truck after each farm, and all of those are on the road at once, it takes 130 MB for 20,000 farms and 1.7 GB for 200,000. The room is reused once they've arrived, but the tracker's queues stay as large as they've ever been, so stream a long log if memory matters.

A Table shares its memory with the tracker, and holds none of the contacts or cleanings that are still to finish. If you keep one while the tracker goes on, it can come to hold a whole table's memory of its own, and the next advance or late cleaning copies the list of members. Stet can't tell whether memory is shared in a server's request, an isolated or pool task, JavaScript or Go. So there each advance, late cleaning and new member takes time in proportion to the number of members, and it pays to advance less often. Adding 10,000 members takes 0.9 s there, and that grows with their square.

## What's proved
These hold under both chaining rules. **They count only the contacts and cleanings that were accepted.** A late cleaning that's accepted counts at its own time, and one that's refused counts as if it had never happened. So advancing sooner can change an answer, by getting a cleaning refused. Here a chain always means an unbroken one, as core/chains.stet defines it.
- `table_at` gives the table as of exactly the time that you ask for, from all the contacts and cleanings that were accepted. It fails only if that time has passed, and then changes nothing.
- `latest_departure` is exact. Some chain of the contacts leaves at that time and has arrived, and no chain that has arrived leaves later. `latest_held` is exact too, counting only the chains whose listener hasn't been cleaned since they arrived.
- `affected_by` has exactly the members that the chains have reached. `holders_of`, `known_to_all` and `known_to` are exact too, going by what each member could still hold. A question fails only if it names a stranger.
- Naming a member of a group again never changes the answer, and the repeats are taken out before any of their pairs are looked at.
- After a cleaning, a member neither holds nor passes on anything from another member, unless a contact has brought it at that instant or later.
- A late cleaning doesn't move the clock. At that moment it changes no `latest_departure`, and no other member's `latest_held`. In a table that you've kept, it changes no `latest_departure` or `latest_held` at all.
- Every holder is affected. For a listener that hasn't been cleaned, `latest_held` agrees with `latest_departure`, and `holders_of` with `affected_by`.
- `members()` has exactly the members that you've added, or named in an accepted contact or cleaning. Every List and Map is sorted by member, with no repeats.
- Nothing is heard early. A listener hears from a source only once a contact from that source, and a contact to that listener, have had their full transit times.
- Two trackers with the same rule, members, and accepted contacts and cleanings give the same answer to every question at the same time, whatever order those came in and however often each was advanced.
- `add` refuses a contact only for the three reasons in the first table, gives a reason that's true, and then changes nothing. Otherwise it records just that contact. Advancing loses none, and always ends.
- `clean` refuses a cleaning just when it's late and one of the reasons under Late cleanings holds, and then changes nothing. Otherwise it records just that cleaning. However late it is, a member's cleaning is accepted if nothing has reached that member at its time or since, and nothing has left after it. So is a repeat of the member's latest cleaning.
- No method of a tracker loses an accepted contact or cleaning, or moves its clock back.
- What a member holds takes at most 32 bytes for each member that it came from, in whatever order you name them. What has been washed out of it takes at most another 32 for each member that has reached it, however many cleanings there were.

**Where the proofs stop**
- The rules are proved for four types of member: Int, Text, `(Text, Int)` and one sample record (proved.stet). Any other type, such as a record of your own, runs the same code. For it, the search for chains is still proved, but not the step between your members and the numbers that the search uses.
- No limit on time or on a tracker's whole memory is proved. The 32 bytes leave out lists' spare room, each member's fixed cost, the last 16 merges, and the copies that contacts in transit and kept tables hold, which can be far larger (see Costs).
- The proofs are about calls that return, so they don't cover running out of memory. They assume the claims of Stet's std and graph packages.
- A few indexes and preconditions, on members' numbers and contacts' times, are checked at run time, as are a few counts. So is one assumption about the graph package, in core/route.stet. Only a bug could make one panic.

## What's only tested
- **That the proofs' definition of a chain is the intended one.** tests/exactness.tests compares every kind of answer with a separate exact search, for each of those four types of member. It also compares the answers for members who are scattered among idle ones and for hubs that hear from many, and checks which late cleanings are refused.
- **Speed.** An instant with more than 16 contacts that can chain has to settle in one pass after its route (core/spread.tests). test/scale.stet runs large inputs, and fails if a line of contacts takes over 30 times as long at one instant as it does over many, or if replaying a log takes over 30 times as long when its tables are kept. The prover also checks that copying a Table allocates nothing.
- **Memory, and the speed of a large recall.** test/loads.stet runs all but the last two loads under Costs, and checks their answers. It runs them under both chaining rules, apart from two whose answers need `:any_hops`. It fails if one of the recalls takes 200 MB, or 3 seconds of processor time (8 for a depot), if naming the lot or the group last doubles the memory, or if the time for the four tanks or the nine stations grows much faster than their deliveries. It also fails if a stream among 10 members takes 4 MB more than it does for its first 100,000 contacts. test/recalls.stet draws 16 more recalls of 200,000 farms, with shared stations, depots, tankers, washes, trucks and mutual contacts, and holds them to the same limits. The figures in this file were measured by hand, and only those limits are checked.
- **That a program which imports the package can be released.** test/importer.sh releases and runs one with seven types of member, and test/readme.sh runs the examples above. test/misuse.sh checks that one can't write to a tracker through its table.
- The wording of the failures' messages.
