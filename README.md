# heard
Who could have heard? News, a bad configuration or a mislabeled ingredient can only travel along contacts that happen in the right order. This Stet package takes a stream of timed contacts among *members*, such as machines or tanks, and answers three questions:
- Who might have been affected by a source since a given time?
- Who could still hold what came from it, if you record when members are cleaned?
- Whose state could everyone already know?

It does that by keeping, for each pair of members, the latest departure from one that could have reached the other. The answers are proved to be exact, within the limits that are given under What's proved.

## Tracing a recall
Create a program, and add this package to it:

```sh
stet new recall tool empty
cd recall
stet add PATH/TO/THIS/FOLDER local/heard
```

Put this in src/main.stet, and run it with `stet run`. It gives a `Tracker` three contacts, takes its `Table` at two times, and asks whom the silo could have affected. The comment after each `print` shows what that prints.

```stet
import local/heard { Contact, Tracker }

fn main() {
  var plant = Tracker<Text>.new(:any_hops)
  plant.add(Contact { from: "vat", to: "cheese", at: 8 })
  plant.add(Contact { from: "silo", to: "vat", at: 9 })
  plant.add(Contact { from: "vat", to: "shop", at: 11, transit: 5 })

  // The cheese left the vat before the silo fed it, and the truck is still on the road.
  Console.print(plant.table_at(12).affected_by("silo", since: 8).join(", "))  // silo, vat

  table = plant.table_at(16)
  Console.print(table.affected_by("silo", since: 8).join(", "))      // shop, silo, vat
  Console.print("{table.latest_departure("silo", "shop") else -1}")  // 9
  Console.print("{table.known_to(["cheese", "shop"])}")              // Map { "vat": 8 }
}
```

demo/main.stet is a longer example, with a recall and a gossip protocol.

## What you can call
A time is an Int in any unit, such as hours or a Moment's `micros()`. A member is a Text, an integer, a tuple, or a record that says `is Ordered`. For a case of a variant, use its `name`.

| On a `Tracker` | What it does |
|-|-|
| `Tracker<Member>.new(chaining)` | Creates a tracker. With `:any_hops`, something can cross any number of contacts that begin at the same instant. With `:one_hop`, it can cross only one. |
| `add(contact)` | Adds a `Contact { from, to, at, transit = 0, is_mutual = false }`. It fails with `BadContact` if `at` isn't after `now()`, if `transit` is negative, or if their sum doesn't fit in an Int. |
| `clean(member, at)` | Records a cleaning. If `at` isn't after `now()`, it can fail with `LateCleaning`, as under Late cleanings. |
| `add_member(member)` | Adds a member who may have no contacts. The others are added by their contacts and cleanings. |
| `advance_to(time)` | Declares that every contact at or before `time` is in, and folds them and the cleanings into the table. |
| `table_at(time)` | Advances to `time`, and returns the `Table` as of then, which you can keep. It fails with `AlreadyPast` if `time` is before `now()`. |
| `now()` | Returns the *clock*, which is the latest time that you've advanced to. |

| On a `Table` | What it does |
|-|-|
| `latest_departure(source, listener)` | Returns the latest time that something could have left the source and reached the listener, or none. A listener that has been cleaned since was still reached. |
| `latest_held(source, listener)` | Does the same, but only for what the listener could still hold. It can be earlier than `latest_departure`. |
| `affected_by(source, since)` | Lists who could have been reached by something that left the source at `since` or later, including the source and those who've been cleaned since. |
| `holders_of(source, since)` | Lists those of them who could still hold it. |
| `known_to_all()` | Returns a Map of the members whose state everyone could know, each with the latest time as of which they could. |
| `known_to(group)` | Does the same, if only the group has to know. |
| `members()`, `time()` | Return who is in the table, and the time that it's as of. |

Lists and Maps are sorted by member. A question that names a stranger fails with `UnknownMember`.

`latest_held`, `holders_of`, `known_to_all` and `known_to` go by what each member could still hold. So after a cleaning, their times can go back from one table to the next, even if both are for the same time.

"Everyone" is every member named so far, even by a contact or a cleaning that's still in the future, so that you don't throw away what a newcomer will need. A misspelled name in one of those adds a member too, which can leave `known_to_all` empty for good. To replay a log in which members join later, ask `known_to` about those who have joined.

## Cleanings
When a tank is washed or a machine is reimaged, it stops holding and passing on what had reached it. A chain of contacts is *broken* if it passes through a member that was cleaned after the chain arrived there, and before it left. Only unbroken chains count, in every answer.

A cleaning only removes what came from others. A member is still the source of its own state, so asking about a washed vat finds all that left it, before the wash and after. **To trace one bad delivery through a washed tank, make the delivery a member:**

```stet
import local/heard { Contact, Tracker }

fn main() {
  var dairy = Tracker<Text>.new(:any_hops)
  dairy.add(Contact { from: "delivery", to: "vat", at: 1 })
  dairy.add(Contact { from: "vat", to: "lot1", at: 2 })
  dairy.clean("vat", at: 3)
  dairy.add(Contact { from: "vat", to: "lot2", at: 4 })

  // The delivery reached the vat, but was washed out before the second lot was made.
  table = dairy.table_at(4)
  Console.print(table.affected_by("delivery", since: 0).join(", "))  // delivery, lot1, vat
  Console.print(table.holders_of("delivery", since: 0).join(", "))   // delivery, lot1

  // Asking about the vat itself finds both lots.
  Console.print(table.affected_by("vat", since: 0).join(", "))  // lot1, lot2, vat
}
```

- A member *could still hold* what a chain brought if it hasn't been cleaned after that arrived, up to and including the table's time. It always holds its own state.
- A tie never breaks a chain, under either chaining rule. A contact that leaves at the instant of a cleaning still carries what its sender had, and what arrives at that instant isn't washed away.
- A cleaning doesn't touch what's in transit. So a contact from a member to itself, such as rework, can bring back what it took.

## Late cleanings
A cleaning at or before the clock counts from the next table on, just as if it had come in time. However late it is, it's accepted if nothing has reached the member at its time or since, and nothing has left after it.

```stet
import local/heard { Contact, Tracker }

fn main() {
  var dairy = Tracker<Text>.new(:any_hops)
  dairy.add(Contact { from: "delivery", to: "vat", at: 1 })
  dairy.add(Contact { from: "vat", to: "lot", at: 2 })
  kept = dairy.table_at(5)

  // The wash is signed off after the clock has passed it.
  dairy.clean("vat", at: 3)
  Console.print(dairy.table_at(5).holders_of("delivery", since: 0).join(", "))  // delivery, lot
  Console.print(kept.holders_of("delivery", since: 0).join(", "))  // delivery, lot, vat
}
```

It fails with `LateCleaning`, and changes nothing, if it names a stranger or isn't after the clock's start. A tracker keeps no past contacts, so it also refuses one when it couldn't be sure that the answers would stay exact:
- The member has since passed on what the cleaning would have washed out.
- The member holds both something that arrived before the cleaning, and something that arrived at its time or later.
- The cleaning falls between two times of the first kind, and the member has been cleaned after both. So a repeat of a member's latest cleaning is always accepted, but a repeat of an earlier one may not be.

**A refusal isn't on the safe side,** since the tracker goes on as if the member hadn't been washed:
- A recall misses nobody, but may name too many.
- What's known to all or to a group may be overstated, since the member still counts as knowing what it has lost. So you could throw away what's still needed.
- Memory grows as if the member hadn't been washed, since all that it sends to is joined to all that it has heard from. 50,000 deliveries through twenty tanks take 90 MB if their washes are refused, and 24 MB if they're accepted.

**If members go back into use before their cleanings are reported, hold the clock back.** For reports that are up to 5 late, advance only to `time - 6`, and ask a `copy` of the tracker for the table at `time`. Then none is refused. But asking a copy is slow, so see Costs before you do it often.

## Streaming
Contacts and cleanings can come in any order, and wait until you advance past them. So in a long stream, call `advance_to(contact.at - 1)` after each `add`, or `advance_to(contact.at - 61)` if contacts can be up to 60 late. Asking for `table_at(t)` closes the instant `t`, so while more may come at `t`, ask for `t - 1`. To look ahead without closing anything, ask a `copy` of the tracker, which is slow if you do it often.

## Costs
A pair of members is *joined* when an unbroken chain from one has reached the other. **The cost follows how many pairs are joined,** so work that out first.
- **If few pairs are joined,** as in a recall, 200,000 members take under 200 MB and under 3 seconds. If one or two of them hear from all the others, allow 8 seconds.
- **If everyone hears from everyone,** as in gossip, the memory grows with the square of the members. 1,000 members take 13 MB, and 10,000 take 1.1 GB.
- **The length of a stream doesn't add to the memory,** so long as you advance as you go.

### What's slow or large, and what to do about it
- **Asking a copy of the tracker** takes time in proportion to the number of members, about 1.5 ms for 200,000, and to the contacts and cleanings that are unfinished. With 100,000 deliveries through twenty washed tanks, asking a copy one question after each takes 76 s, where asking the tracker itself takes 0.1 s. So when you replay a long log, ask a copy seldom. Once in 1,000 deliveries takes 0.3 s in all.
- **Keeping the latest table,** as a dashboard might, is as slow as asking a copy. While you keep a table, the tracker's next advance or late cleaning has to copy the list of members, and the table can come to hold a whole table's memory of its own. Keeping one after each of 25,000 deliveries takes 3.5 to 8 s, depending on the machine, against 0.03 s with none kept. If the members are Texts, it can take 20 s. So keep the answers and let the table go, or keep one seldom.
- **A tracker that's built inside a server's request** is too slow for more than a few thousand members. With a request's default limit of 250 ms, 2,000 deliveries can already fail. **Keep a server's tracker behind a shared port** (`stet doc TASKS.share`), whose methods add the contacts and return the answers. There, 100,000 deliveries take 0.25 s.
- **An isolated or pool task, JavaScript and Go** have the same trouble as a request. Stet can't tell there whether memory is shared, so each advance, late cleaning and new member takes time in proportion to the number of members. Adding 10,000 members takes 0.9 s in an isolated task, and that grows with their square. It pays to advance less often.
- **The order in which you name members** changes the time as well as the memory, so name the busy ones first. A million random contacts among 1,000 members take 0.5 to 1 s if those are named before 199,000 idle ones, and 3 to 4 s if they're named after. The memory can double.
- **A member that's washed often** is slow if, between washes, it hears from many others who have each heard from thousands. It has to take in all of that again each time, so this is the one kind of recall that misses the times above. With 200,000 farms, a plant that's washed after each round of 20 depots takes 11 s. One that's washed after every five contacts from five depots, in a random order, takes 35 s. Eight depots in a fixed order, or two in any order, take under 3 s.
- **Contacts that are in transit together** can take a great deal of memory, since each keeps what its sender knew when it left. If a depot sends a truck after each farm, and all of those are on the road at once, it takes 130 MB for 20,000 farms and 1.7 GB for 200,000.
- **Adding a whole log before you advance** makes the tracker's queues as large as the log. Their room is reused, but they never shrink, so stream a long log if memory matters.
- **A refused cleaning** lets memory grow as if the member hadn't been washed, as Late cleanings explains.

### Measured loads
| Load | Time | Memory |
|-|-|-|
| One lot is sent to 200,000 shops, whichever is named first | 0.08 s | 57 MB |
| 100,000 lots each go from a tank to their own pallet | 0.07 s | 47 MB |
| 1,000 members all hear from each other, after 200,000 idle ones | 0.06 s | 49 MB |
| A depot hears from 200,000 farms, in a scattered order | 0.15 s | 45 MB |
| The same depot tells a plant after each farm, at once or by truck | 0.8 s | 41 MB |
| A depot hears from 200,000 farms at once, and then tells a plant 200,000 times | 0.5 s | 81 MB |
| Three depots share 200,000 farms, and tell a plant that's washed after each round | 1.9 s | 77 MB |
| A tanker takes each of 200,000 deliveries from a depot, meets a plant and is washed | 1.5 s | 68 MB |
| A depot hears from 200,000 farms, and a group names it 200,000 times | 0.09 s | 45 MB |
| 200,000 deliveries go into four tanks | 0.1 s | 39 MB |
| 40,000 deliveries each go to four lots, through nine stations that are then washed | 0.3 s | 81 MB |
| 100,000 deliveries each go to their own lot, through a tank that's then washed, whether that's reported in time or late | 0.1 s | 49 MB |
| A depot hears from 200,000 farms, and sends a truck and is washed after each | 0.4 s | 83 MB |
| Ten million contacts among 10 members | 0.9 s | 2 MB |
| Five million contacts and as many cleanings, in time or late, among 10 members | 0.9 s | 2 MB |
| A million random contacts among 1,000 members | 0.4 s | 13 MB |
| A million random contacts among 10,000 members | 7 s | 1.1 GB |

### Where the time goes
A contact takes time in proportion to how many its two members have heard from, at most. So does a cleaning, late or not, for its member. At an instant with a cleaning, the contacts that arrive are handled twice.

A member that has heard from many usually costs far less than that, so a depot can pass on each delivery. A contact only looks at its recent news, which is a few hundred sources at most among 200,000 members. The rest is looked at when the receiver hasn't had it before, or about once for each time that so much news has gathered.

`affected_by` and `holders_of` look at each member once. `known_to_all` and `known_to` look at each member, and at most once at each joined pair whose listener is in the group. A repeat in the group only costs looking it up. Each question then sorts its answer.

### Where the memory goes
| What | How much |
|-|-|
| A member | It takes about 200 bytes, and another 40 that decide whether a late cleaning is accepted. |
| A joined pair | It takes 8 to 32 bytes, depending on the order in which you name members. In a group that's named first, and in which everyone hears from everyone, it takes 8. It can take less where members share what one of them passed on. |
| A member that has been cleaned | It takes about 130 bytes more, and keeps what was washed out apart from what it holds. A pair that's in both takes twice as much. |
| A contact or a cleaning that's waiting | A contact takes 32 bytes, and a cleaning takes 16. |
| A contact that's in transit | It takes 48 bytes, and shares what its sender knew. Once the sender hears something new, that can cost as much as the sender's own joined pairs did. |
| A contact that has arrived, or a cleaning that's past | Nothing is kept for it. |
| The last 16 merges of what members had heard | A tracker keeps these to speed up members that are washed often. Each is as large as one member's joined pairs. |
| A Table | It shares its memory with the tracker until that moves on. It holds none of the contacts or cleanings that are still to finish. |

## What's proved
These hold under both chaining rules. **They count only the contacts and cleanings that were accepted.** A late cleaning that's accepted counts at its own time, and one that's refused counts as if it had never happened. So advancing sooner can change an answer, by getting a cleaning refused. Here a chain always means an unbroken one, as core/chains.stet defines it. The rules about one call are claims on the methods in heard.stet, those that compare answers or rule out a harm are in laws.stet, and the one about memory is in core/row.stet. `stet prove` checks them all.
- `table_at` gives the table as of exactly the time that you ask for, from all the contacts and cleanings that were accepted. It fails only if that time has passed, and then changes nothing.
- `latest_departure` is exact. Some chain of the contacts leaves at that time and has arrived, and no chain that has arrived leaves later. `latest_held` is exact too, counting only the chains whose listener hasn't been cleaned since they arrived.
- `affected_by` has exactly the members that the chains have reached. `holders_of`, `known_to_all` and `known_to` are exact too, going by what each member could still hold. A question fails only if it names a stranger.
- Naming a member of a group again never changes the answer, and the repeats are taken out before any of their pairs are looked at.
- After a cleaning, a member neither holds nor passes on anything from another member, unless a contact has brought it at that instant or later.
- A late cleaning doesn't move the clock. At that moment it changes no `latest_departure`, and no other member's `latest_held`. In a table that you've kept, it changes no `latest_departure` or `latest_held` at all.
- Every holder is affected. For a listener that hasn't been cleaned, `latest_held` agrees with `latest_departure`, and `holders_of` with `affected_by`.
- `members()` has exactly the members that you've added, or named in an accepted contact or cleaning. Every List and Map is sorted by member, with no repeats.
- Nothing is heard early. A listener hears from a source only once a contact from that source, and a contact to that listener, have had their full transit times.
- Two trackers with the same rule, members, and accepted contacts and cleanings give the same answer to every question at the same time, whatever order those came in and however often each was advanced.
- `add` refuses a contact only for the three reasons in the first table, gives a reason that's true, and then changes nothing. Otherwise it records just that contact. Advancing loses none, and always ends.
- `clean` refuses a cleaning just when it's late and one of the reasons under Late cleanings holds, and then changes nothing. Otherwise it records just that cleaning. However late it is, a member's cleaning is accepted if nothing has reached that member at its time or since, and nothing has left after it. So is a repeat of the member's latest cleaning.
- No method of a tracker loses an accepted contact or cleaning, or moves its clock back.
- What a member holds takes at most 32 bytes for each member that it came from, in whatever order you name them. What has been washed out of it takes at most another 32 for each member that has reached it, however many cleanings there were.

### Where the proofs stop
- The rules are proved for four types of member: Int, Text, `(Text, Int)` and one sample record (proved.stet). Any other type, such as a record of your own, runs the same code. For it, the search for chains is still proved, but not the step between your members and the numbers that the search uses.
- No limit on time or on a tracker's whole memory is proved. The 32 bytes leave out lists' spare room, each member's fixed cost, the last 16 merges, and the copies that contacts in transit and kept tables hold, which can be far larger (see Costs).
- The proofs are about calls that return, so they don't cover running out of memory. They assume the claims of Stet's std and graph packages.
- A few indexes and preconditions, on members' numbers and contacts' times, are checked at run time, as are a few counts. So is one assumption about the graph package, in core/route.stet. Only a bug could make one panic.

## What's only tested
`stet test --scripts` runs all of these.
- **That the proofs' definition of a chain is the intended one.** tests/exactness.tests compares every kind of answer with a separate exact search, for each of those four types of member. It also compares the answers for members who are scattered among idle ones and for hubs that hear from many, and checks which late cleanings are refused. heard.tests and the rest of tests/ have worked examples.
- **Speed.** An instant with more than 16 contacts that can chain has to settle in one pass after its route (core/spread.tests). test/scale.stet runs large inputs, and fails if a line of contacts takes over 30 times as long at one instant as it does over many, or if replaying a log takes over 30 times as long when its tables are kept. The prover also checks that copying a Table allocates nothing.
- **Memory, and the speed of a large recall.** test/loads.stet runs all but the last two of the measured loads, and checks their answers. It runs them under both chaining rules, apart from two whose answers need `:any_hops`. It fails if one of the recalls takes 200 MB, or 3 seconds of processor time (8 for a depot), if naming the lot or the group last doubles the memory, or if the time for the four tanks or the nine stations grows much faster than their deliveries. It also fails if a stream among 10 members takes 4 MB more than it does for its first 100,000 contacts. test/recalls.stet draws 16 more recalls of 200,000 farms, with shared stations, depots, tankers, washes, trucks and mutual contacts, and holds them to the same limits. The figures in this file were measured by hand, and only those limits are checked.
- **That a program which imports the package can be released.** test/importer.sh releases and runs one with seven types of member, and test/readme.sh runs the examples above. test/misuse.sh checks that one can't write to a tracker through its table.
- **The failures.** heard.tests checks the wording of their messages, and which reason is given for a contact that has several.
