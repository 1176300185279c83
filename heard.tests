fn tracker_of(contacts: [Contact<Text>], chaining: Chaining) -> Tracker<Text> {
  var tracker = Tracker<Text>.new(chaining)
  for contact in contacts { tracker.add(contact) }
  tracker
}

test "a one-way contact carries nothing back" {
  var tracker = tracker_of([Contact { from: "a", to: "b", at: 10 }], each(Chaining.all))
  table = tracker.table_at(12)
  expect table.time() == 12
  expect table.latest_departure("a", "b") == 10 and table.latest_departure("b", "a") is none
  expect table.latest_departure("b", "b") == 12
}

test "a mutual contact carries both ways, after its transit time" {
  meeting = Contact<Text> { from: "a", to: "b", at: 10, transit: 2, is_mutual: true }
  var tracker = tracker_of([meeting], each(Chaining.all))
  expect tracker.table_at(11).latest_departure("b", "a") is none
  table = tracker.table_at(12)
  expect table.latest_departure("a", "b") == 10 and table.latest_departure("b", "a") == 10
}

test "only what left the source at the given time or later affects anyone" {
  contacts: List<Contact<Text>> = [
    Contact { from: "vat", to: "drum", at: 1 },
    Contact { from: "vat", to: "tank", at: 5 },
    Contact { from: "drum", to: "can", at: 6 },
    Contact { from: "tank", to: "jar", at: 7 },
  ]

  var tracker = tracker_of(contacts, each(Chaining.all))
  table = tracker.table_at(9)
  expect table.affected_by("vat", 1) == ["can", "drum", "jar", "tank", "vat"]
  expect table.affected_by("vat", 5) == ["jar", "tank", "vat"]
  expect table.affected_by("vat", 6) == ["vat"]
  expect table.affected_by("vat", 10).is_empty()
  expect table.affected_by("tank", Int.min_value()) == ["jar", "tank"]
  expect table.affected_by("vta", 1) fails UnknownMember {}
}

test "everyone could know a state only as of its oldest departure" {
  contacts: List<Contact<Text>> = [
    Contact { from: "b", to: "a", at: 1, is_mutual: true },
    Contact { from: "b", to: "c", at: 3 },
  ]

  var tracker = tracker_of(contacts, each(Chaining.all))
  expect tracker.table_at(2).known_to_all().is_empty()
  expect tracker.table_at(4).known_to_all().into_list() == [("a", 1), ("b", 1)]
}

test "a member with no contacts keeps everyone from knowing, but not a group without it" {
  var tracker = tracker_of([Contact { from: "a", to: "b", at: 1 }], each(Chaining.all))
  tracker.add_member("hermit")
  table = tracker.table_at(4)
  expect table.known_to_all().is_empty()
  expect table.known_to(["a", "b", "a"]).into_list() == [("a", 1)]
  expect table.known_to([]).into_list() == [("a", 4), ("b", 4), ("hermit", 4)]
  expect table.known_to(["a", "z"]) fails UnknownMember {}
}

test "a member who's only named by a future contact is one of everyone" {
  contacts: List<Contact<Text>> = [
    Contact { from: "a", to: "b", at: 1 },
    Contact { from: "a", to: "c", at: 100 },
  ]

  var tracker = tracker_of(contacts, each(Chaining.all))
  table = tracker.table_at(5)
  expect table.known_to_all().is_empty()
  expect table.known_to(["a", "b"]).into_list() == [("a", 1)]
}

test "what arrives at an instant can be passed on then, until that instant is closed" {
  contacts: List<Contact<Text>> = [
    Contact { from: "a", to: "b", at: 0, transit: 5 },
    Contact { from: "b", to: "c", at: 5 },
  ]

  var tracker = tracker_of(contacts, each(Chaining.all))
  expect tracker.table_at(5).latest_departure("a", "c") == 0
  expect tracker.add(Contact { from: "c", to: "a", at: 5 }) fails :too_late(5, 5)
}

test "a tracker with no members has empty answers" {
  var tracker = Tracker<Text>.new(:one_hop)
  table = tracker.table_at(0)
  expect table.members().is_empty() and table.known_to_all().is_empty()
}

test "a refused contact adds no members" {
  var tracker = Tracker<Text>.new(:any_hops)
  tracker.advance_to(10)
  expect tracker.add(Contact { from: "a", to: "b", at: 10 }) fails :too_late(10, 10)
  expect tracker.add(Contact { from: "a", to: "b", at: 11, transit: -1 }) fails :negative_transit
  endless = Contact<Text> { from: "a", to: "b", at: 11, transit: Int.max_value() }
  expect tracker.add(endless) fails :arrival_overflows
  expect tracker.table_at(20).latest_departure("a", "b") fails UnknownMember {}
}

test "an earlier table can't be had, but the same one can" {
  var tracker = tracker_of([Contact { from: "a", to: "b", at: 10 }], :one_hop)
  tracker.advance_to(10)
  expect tracker.table_at(9) fails AlreadyPast { time: 9, now: 10 }
  expect tracker.table_at(10).latest_departure("a", "b") == 10
}

test "a table that's kept doesn't change with the tracker" {
  var tracker = tracker_of([Contact { from: "a", to: "b", at: 10 }], :one_hop)
  earlier = tracker.table_at(10)
  tracker.add(Contact { from: "a", to: "b", at: 20 })
  expect tracker.table_at(20).latest_departure("a", "b") == 20
  expect earlier.latest_departure("a", "b") == 10
}

test "times can be at either end of an Int" {
  first = Int.min_value() + 2
  last = Int.max_value()
  var tracker = Tracker<Text>.new(each(Chaining.all))
  tracker.add(Contact { from: "a", to: "b", at: first, transit: last })
  tracker.add(Contact { from: "b", to: "c", at: last })
  expect tracker.add(Contact { from: "a", to: "c", at: first - 1 }) fails :too_late(_, _)
  expect tracker.table_at(last).latest_departure("a", "c") == first
}

test "a member knows itself in the earliest table that there is" {
  var tracker = Tracker<Text>.new(:one_hop)
  tracker.add_member("a")
  start = tracker.now()
  expect tracker.table_at(Int.min_value()) fails AlreadyPast { .. }
  expect tracker.table_at(start).latest_departure("a", "a") == start
  expect tracker.table_at(start).affected_by("a", Int.min_value()) == ["a"]
}

test "failures say what went wrong" {
  late = BadContact.too_late(3, 5)
  expect "{late}" == "the contact at 3 is too late, since the clock is at 5"
  expect "{BadContact.negative_transit}" == "the contact's transit time is negative"
  expect "{BadContact.arrival_overflows}" == "the contact's arrival time doesn't fit in an Int"
  late_cleaning = LateCleaning { at: 3, now: 5 }
  expect "{late_cleaning}" == "the cleaning at 3 is too late, since the clock is at 5"
  expect "{AlreadyPast { time: 3, now: 5 }}" == "there's no table for 3, since the clock is at 5"
  expect "{UnknownMember {}}" == "there's no such member"
}

data Host { rack: Int, name: Text }
Host is Ordered

test "members can be the user's own records" {
  (web, database) = (Host { rack: 2, name: "web" }, Host { rack: 1, name: "database" })
  var tracker = Tracker<Host>.new(:any_hops)
  tracker.add(Contact { from: web, to: database, at: 1 })
  expect tracker.table_at(1).affected_by(web, since: 0) == [database, web]
}

test "looking ahead in a copy leaves the instant open in the original" {
  var tracker = tracker_of([Contact { from: "b", to: "c", at: 10 }], :any_hops)
  var ahead = copy tracker
  expect ahead.table_at(10).affected_by("b", since: 0) == ["b", "c"]
  tracker.add(Contact { from: "a", to: "b", at: 10 })
  expect tracker.table_at(10).latest_departure("a", "c") == 10
}

test "a cleaning stops what was in a vat, which was still reached" {
  contacts: List<Contact<Text>> = [
    Contact { from: "delivery", to: "vat", at: 1 },
    Contact { from: "vat", to: "lot1", at: 2 },
    Contact { from: "vat", to: "lot2", at: 4 },
  ]

  var tracker = tracker_of(contacts, each(Chaining.all))
  tracker.clean("vat", at: 3)
  kept = tracker.table_at(2)
  table = tracker.table_at(4)
  expect table.affected_by("delivery", 0) == ["delivery", "lot1", "vat"]
  expect table.holders_of("delivery", 0) == ["delivery", "lot1"]
  expect table.latest_departure("delivery", "vat") == 1
  expect table.latest_held("delivery", "vat") is none
  expect table.latest_departure("delivery", "lot2") is none
  expect table.affected_by("vat", 0) == ["lot1", "lot2", "vat"]
  expect table.holders_of("vat", 0) == ["lot1", "lot2", "vat"]
  expect kept.holders_of("delivery", 0) == ["delivery", "lot1", "vat"]
}

test "a cleaning names its member, unless it's too late" {
  var tracker = tracker_of([Contact { from: "a", to: "b", at: 1 }], each(Chaining.all))
  tracker.advance_to(5)
  expect tracker.clean("z", at: 4) fails LateCleaning { at: 4, now: 5 }
  table = tracker.table_at(5)
  expect table.members() == ["a", "b"] and table.holders_of("a", 0) == ["a", "b"]
  expect table.holders_of("a", 6).is_empty()
  expect table.holders_of("z", 0) fails UnknownMember {}
  expect table.latest_held("z", "a") fails UnknownMember {}
  expect table.latest_held("a", "z") fails UnknownMember {}

  tracker.clean("c", at: 9)
  tracker.clean("c", at: 9)
  expect tracker.table_at(5).members() == ["a", "b", "c"]
  expect tracker.table_at(5).known_to_all().is_empty()
  expect tracker.table_at(9).latest_held("c", "c") == 9
}

test "what's known to all goes back when a member is cleaned" {
  contacts: List<Contact<Text>> = [
    Contact { from: "a", to: "b", at: 1 },
    Contact { from: "a", to: "c", at: 4 },
    Contact { from: "a", to: "b", at: 5 },
    Contact { from: "c", to: "b", at: 8 },
  ]

  var tracker = tracker_of(contacts, each(Chaining.all))
  tracker.clean("b", at: 7)
  expect tracker.table_at(6).known_to_all().into_list() == [("a", 4)]
  expect tracker.table_at(7).known_to_all().is_empty()
  expect tracker.table_at(7).known_to(["a", "c"]).into_list() == [("a", 4)]
  table = tracker.table_at(8)
  expect table.known_to_all().into_list() == [("a", 4)]
  expect table.latest_departure("a", "b") == 5 and table.latest_held("a", "b") == 4
}

test "a cleaning spares what leaves and what arrives at its instant" {
  contacts: List<Contact<Text>> = [
    Contact { from: "a", to: "vat", at: 1 },
    Contact { from: "b", to: "vat", at: 3, transit: 2 },
    Contact { from: "vat", to: "x", at: 5 },
    Contact { from: "vat", to: "y", at: 6 },
  ]

  var tracker = tracker_of(contacts, each(Chaining.all))
  tracker.clean("vat", at: 5)
  expect tracker.table_at(5).holders_of("a", 0) == ["a", "x"]
  expect tracker.table_at(5).holders_of("b", 0) == ["b", "vat", "x"]
  expect tracker.table_at(6).affected_by("a", 0) == ["a", "vat", "x"]
  expect tracker.table_at(6).affected_by("b", 0) == ["b", "vat", "x", "y"]
}

test "what leaves at a cleaning can come straight back only under :any_hops" {
  contacts: List<Contact<Text>> = [
    Contact { from: "a", to: "vat", at: 1 },
    Contact { from: "vat", to: "pipe", at: 5, is_mutual: true },
  ]

  chaining = each(Chaining.all)
  var tracker = tracker_of(contacts, chaining)
  tracker.clean("vat", at: 5)
  holders = tracker.table_at(5).holders_of("a", 0)
  match chaining {
    :any_hops => expect holders == ["a", "pipe", "vat"]
    :one_hop => expect holders == ["a", "pipe"]
  }
}

test "a cleaning doesn't touch what has left a member, or is on its way there" {
  contacts: List<Contact<Text>> = [
    Contact { from: "a", to: "vat", at: 1 },
    Contact { from: "vat", to: "shop", at: 2, transit: 5 },
    Contact { from: "b", to: "vat", at: 2, transit: 3 },
  ]

  var tracker = tracker_of(contacts, each(Chaining.all))
  tracker.clean("vat", at: 3)
  tracker.clean("shop", at: 4)
  expect tracker.table_at(4).holders_of("a", 0) == ["a"]
  table = tracker.table_at(7)
  expect table.holders_of("a", 0) == ["a", "shop"] and table.holders_of("b", 0) == ["b", "vat"]
  expect table.affected_by("a", 0) == ["a", "shop", "vat"]
}

test "rework that's in transit during a cleaning brings back what it took" {
  contacts: List<Contact<Text>> = [
    Contact { from: "a", to: "vat", at: 1 },
    Contact { from: "vat", to: "vat", at: 2, transit: 4 },
    Contact { from: "vat", to: "lot1", at: 4 },
    Contact { from: "vat", to: "lot2", at: 6 },
  ]

  var tracker = tracker_of(contacts, each(Chaining.all))
  tracker.clean("vat", at: 3)
  expect tracker.table_at(5).latest_held("a", "vat") is none
  table = tracker.table_at(6)
  expect table.latest_held("a", "vat") == 1 and table.affected_by("a", 0) == ["a", "lot2", "vat"]
}

test "a plant that's cleaned hears again what its depot had told it before" {
  contacts: List<Contact<Text>> = [
    Contact { from: "a", to: "depot", at: 1 },
    Contact { from: "b", to: "depot", at: 5 },
    Contact { from: "depot", to: "plant", at: 2 },
    Contact { from: "depot", to: "plant", at: 5 },
    Contact { from: "depot", to: "plant", at: 6 },
  ]

  chaining = each(Chaining.all)
  var tracker = tracker_of(contacts, chaining)

  // The depot may have a large row, which the plant would skip if it hadn't been cleaned.
  for farm in 0..each(0, 5000) {
    tracker.add(Contact { from: "farm {farm}", to: "depot", at: 1 })
  }

  tracker.advance_to(each(0, 4))
  tracker.clean("plant", at: 3)
  expect tracker.table_at(4).holders_of("a", 0) == ["a", "depot"]
  table = tracker.table_at(5)
  expect table.holders_of("a", 0) == ["a", "depot", "plant"]
  match chaining {
    :any_hops => expect table.holders_of("b", 0) == ["b", "depot", "plant"]
    :one_hop => expect table.holders_of("b", 0) == ["b", "depot"]
  }

  expect tracker.table_at(6).holders_of("b", 0) == ["b", "depot", "plant"]
}

test "a late cleaning counts in the next table, and not in one that's kept" {
  contacts: List<Contact<Text>> = [
    Contact { from: "delivery", to: "vat", at: 1 },
    Contact { from: "vat", to: "lot1", at: 2 },
  ]

  var tracker = tracker_of(contacts, each(Chaining.all))
  kept = tracker.table_at(5)
  tracker.clean("vat", at: 3)
  expect tracker.now() == 5
  table = tracker.table_at(5)
  expect table.holders_of("delivery", 0) == ["delivery", "lot1"]
  expect table.affected_by("delivery", 0) == ["delivery", "lot1", "vat"]
  expect table.latest_departure("delivery", "vat") == 1
  expect table.latest_held("delivery", "vat") is none
  expect kept.holders_of("delivery", 0) == ["delivery", "lot1", "vat"]

  tracker.add(Contact { from: "vat", to: "lot2", at: 6 })
  expect tracker.table_at(6).affected_by("delivery", 0) == ["delivery", "lot1", "vat"]
  expect tracker.table_at(6).affected_by("vat", 0) == ["lot1", "lot2", "vat"]
}

test "a member can be cleaned at the clock, but a stranger can't, and a contact can't be added" {
  var tracker = tracker_of([Contact { from: "a", to: "b", at: 1 }], each(Chaining.all))
  tracker.advance_to(5)
  tracker.clean("b", at: 5)
  expect tracker.clean("z", at: 4) fails LateCleaning { at: 4, now: 5 }
  expect tracker.add(Contact { from: "a", to: "b", at: 5 }) fails :too_late(5, 5)
  table = tracker.table_at(5)
  expect table.members() == ["a", "b"] and table.holders_of("a", 0) == ["a"]
}

test "a late cleaning doesn't touch what's in transit" {
  contacts: List<Contact<Text>> = [
    Contact { from: "a", to: "vat", at: 1 },
    Contact { from: "vat", to: "shop", at: 2, transit: 5 },
    Contact { from: "b", to: "vat", at: 2, transit: 4 },
  ]

  var tracker = tracker_of(contacts, each(Chaining.all))
  tracker.advance_to(4)
  tracker.clean("vat", at: 3)
  expect tracker.table_at(4).holders_of("a", 0) == ["a"]
  table = tracker.table_at(7)
  expect table.holders_of("a", 0) == ["a", "shop"] and table.holders_of("b", 0) == ["b", "vat"]
}

test "a late cleaning spares what left at its instant, but not a contact that's waiting" {
  contacts: List<Contact<Text>> = [
    Contact { from: "a", to: "vat", at: 1 },
    Contact { from: "vat", to: "x", at: 3 },
    Contact { from: "vat", to: "y", at: 5 },
  ]

  var tracker = tracker_of(contacts, each(Chaining.all))
  tracker.advance_to(4)
  tracker.clean("vat", at: 3)
  table = tracker.table_at(5)
  expect table.holders_of("a", 0) == ["a", "x"] and table.affected_by("a", 0) == ["a", "vat", "x"]
}

test "what's known to all goes back when a member is cleaned late" {
  contacts: List<Contact<Text>> = [
    Contact { from: "a", to: "b", at: 1 },
    Contact { from: "a", to: "c", at: 4 },
    Contact { from: "a", to: "b", at: 5 },
    Contact { from: "c", to: "b", at: 8 },
  ]

  var tracker = tracker_of(contacts, each(Chaining.all))
  expect tracker.table_at(7).known_to_all().into_list() == [("a", 4)]
  tracker.clean("b", at: 6)
  tracker.clean("b", at: 6)
  expect tracker.table_at(7).known_to_all().is_empty()
  expect tracker.table_at(8).known_to_all().into_list() == [("a", 4)]
}

test "a late cleaning is refused if the member has passed on what it would wash out" {
  contacts: List<Contact<Text>> = [
    Contact { from: "a", to: "vat", at: 1 },
    Contact { from: "vat", to: "lot", at: 4, transit: each(0, 2) },
  ]

  var tracker = tracker_of(contacts, each(Chaining.all))
  tracker.advance_to(5)
  expect tracker.clean("vat", at: 3) fails LateCleaning { at: 3, now: 5 }
  expect tracker.table_at(6).holders_of("a", 0) == ["a", "lot", "vat"]
}

test "a late cleaning is refused if it would hide what has arrived since" {
  contacts: List<Contact<Text>> = [
    Contact { from: "a", to: "vat", at: 1 },
    Contact { from: "b", to: "vat", at: each(3, 4, 5) },
    Contact { from: "vat", to: "lot", at: 6 },
  ]

  var tracker = tracker_of(contacts, each(Chaining.all))
  tracker.advance_to(5)
  expect tracker.clean("vat", at: 3) fails LateCleaning { at: 3, now: 5 }
  expect tracker.table_at(6).holders_of("b", 0) == ["b", "lot", "vat"]
}

test "after a refusal, what's known to all or to a group can be overstated" {
  contacts: List<Contact<Text>> = [
    Contact { from: "a", to: "b", at: 1 },
    Contact { from: "c", to: "b", at: 4 },
    Contact { from: "a", to: "c", at: 5 },
  ]

  var late = tracker_of(contacts, each(Chaining.all))
  var in_time = copy late
  late.advance_to(5)
  expect late.clean("b", at: 3) fails LateCleaning { at: 3, now: 5 }
  expect late.table_at(5).known_to_all().into_list() == [("a", 1)]
  expect late.table_at(5).known_to(["b"]).has("a")

  in_time.clean("b", at: 3)
  expect in_time.table_at(5).known_to_all().is_empty()
  expect not in_time.table_at(5).known_to(["b"]).has("a")
}

test "a repeat, or a late cleaning with nothing to wash out, spares what has arrived since" {
  contacts: List<Contact<Text>> = [
    Contact { from: "a", to: "vat", at: 1 },
    Contact { from: "vat", to: "lot1", at: 3 },
    Contact { from: "b", to: "vat", at: 6 },
    Contact { from: "vat", to: "lot2", at: 8 },
  ]

  var tracker = tracker_of(contacts, each(Chaining.all))
  tracker.advance_to(each(0, 5))
  tracker.clean("vat", at: 4)
  tracker.advance_to(1000)
  tracker.clean("vat", at: each(-1000, 1, 3, 4, 6))
  table = tracker.table_at(1000)
  expect table.holders_of("a", 0) == ["a", "lot1"]
  expect table.holders_of("b", 0) == ["b", "lot2", "vat"]
}

test "an earlier cleaning's repeat is refused if the member was in use on both sides of it" {
  var tracker = Tracker<Text>.new(each(Chaining.all))
  for day in [0, 10] {
    tracker.add(Contact { from: "delivery {day}", to: "vat", at: day + 1 })
    tracker.add(Contact { from: "vat", to: "lot {day}", at: day + 3 })
    tracker.clean("vat", at: day + 5)
  }

  tracker.advance_to(20)
  tracker.clean("vat", at: 15)

  // With no record of past cleanings, the repeat at 5 looks just like one at 2 or at 12.
  at = each(2, 5, 12)
  expect tracker.clean("vat", at) fails LateCleaning { now: 20, .. }
  expect tracker.table_at(20).holders_of("delivery 0", 0) == ["delivery 0", "lot 0"]
}

test "a late cleaning can be at either end of an Int, but not at the clock's start" {
  (first, last) = (Int.min_value() + 2, Int.max_value())
  var tracker = tracker_of([Contact { from: "a", to: "b", at: first }], each(Chaining.all))
  tracker.add(Contact { from: "a", to: "c", at: last })
  tracker.advance_to(last)
  expect tracker.clean("b", at: each(first - 2, first - 1)) fails LateCleaning { .. }
  tracker.clean("b", at: first)
  expect tracker.table_at(last).holders_of("a", first) == ["a", "b", "c"]
  tracker.clean("b", at: each(first + 1, last))
  tracker.clean("c", at: last)
  expect tracker.table_at(last).holders_of("a", first) == ["a", "c"]
}

test "cleanings can be at either end of an Int" {
  (first, last) = (Int.min_value() + 2, Int.max_value())
  var tracker = tracker_of([Contact { from: "a", to: "b", at: first }], each(Chaining.all))
  expect tracker.clean("b", at: first - 1) fails LateCleaning { .. }
  tracker.clean("b", at: last)
  tracker.clean("b", at: first)
  expect tracker.table_at(last - 1).latest_held("a", "b") == first
  expect tracker.table_at(last).holders_of("a", Int.min_value()) == ["a"]
  expect tracker.table_at(last).latest_departure("a", "b") == first
}
