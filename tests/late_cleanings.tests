// Examples of cleanings that are reported once the clock has reached their time.

import heard { Chaining, Contact, LateCleaning, Tracker }
import ./helpers { tracker_of }

// What an accepted one washes out, and what it spares

test "a late cleaning counts in the next table, and not in one that's kept" {
  contacts: List<Contact<Text>> = [
    Contact { from: "delivery", to: "vat", at: 1 },
    Contact { from: "vat", to: "lot1", at: 2 },
  ]

  var tracker = tracker_of(contacts, each(Chaining.all))
  kept = tracker.table_at(5)
  tracker.clean("vat", at: 3)
  table = tracker.table_at(5)
  expect table.holders_of("delivery", 0) == ["delivery", "lot1"]
  expect table.affected_by("delivery", 0) == ["delivery", "lot1", "vat"]
  expect table.latest_departure("delivery", "vat") == 1
  expect table.latest_held("delivery", "vat") is none
  expect kept.holders_of("delivery", 0) == ["delivery", "lot1", "vat"]

  tracker.add(Contact { from: "vat", to: "lot2", at: 6 })
  expect tracker.table_at(6).affected_by("delivery", 0) == ["delivery", "lot1", "vat"]
  expect tracker.table_at(6).affected_by("vat", 0) == ["lot1", "lot2", "vat"]
}

test "a late cleaning doesn't move the clock, or open its instant to contacts" {
  var tracker = tracker_of([Contact { from: "a", to: "b", at: 1 }], each(Chaining.all))
  tracker.advance_to(5)
  tracker.clean("b", at: each(3, 5))
  expect tracker.now() == 5
  expect tracker.add(Contact { from: "a", to: "b", at: 5 }) fails :too_late(5, 5)
}

test "what's known to all goes back when a member is cleaned late" {
  contacts: List<Contact<Text>> = [
    Contact { from: "a", to: "b", at: 1 },
    Contact { from: "a", to: "c", at: 4 },
    Contact { from: "a", to: "b", at: 5 },
    Contact { from: "c", to: "b", at: 8 },
  ]

  var tracker = tracker_of(contacts, each(Chaining.all))
  expect tracker.table_at(7).known_to_all().into_list() == [("a", 4)]
  tracker.clean("b", at: 6)
  tracker.clean("b", at: 6)
  expect tracker.table_at(7).known_to_all().is_empty()
  expect tracker.table_at(8).known_to_all().into_list() == [("a", 4)]
}

test "a late cleaning doesn't touch what's in transit" {
  contacts: List<Contact<Text>> = [
    Contact { from: "a", to: "vat", at: 1 },
    Contact { from: "vat", to: "shop", at: 2, transit: 5 },
    Contact { from: "b", to: "vat", at: 2, transit: 4 },
  ]

  var tracker = tracker_of(contacts, each(Chaining.all))
  tracker.advance_to(4)
  tracker.clean("vat", at: 3)
  expect tracker.table_at(4).holders_of("a", 0) == ["a"]
  table = tracker.table_at(7)
  expect table.holders_of("a", 0) == ["a", "shop"] and table.holders_of("b", 0) == ["b", "vat"]
}

test "a late cleaning spares what left at its instant, but not a contact that's waiting" {
  contacts: List<Contact<Text>> = [
    Contact { from: "a", to: "vat", at: 1 },
    Contact { from: "vat", to: "x", at: 3 },
    Contact { from: "vat", to: "y", at: 5 },
  ]

  var tracker = tracker_of(contacts, each(Chaining.all))
  tracker.advance_to(4)
  tracker.clean("vat", at: 3)
  table = tracker.table_at(5)
  expect table.holders_of("a", 0) == ["a", "x"] and table.affected_by("a", 0) == ["a", "vat", "x"]
}

test "a repeat, or a late cleaning with nothing to wash out, spares what has arrived since" {
  contacts: List<Contact<Text>> = [
    Contact { from: "a", to: "vat", at: 1 },
    Contact { from: "vat", to: "lot1", at: 3 },
    Contact { from: "b", to: "vat", at: 6 },
    Contact { from: "vat", to: "lot2", at: 8 },
  ]

  var tracker = tracker_of(contacts, each(Chaining.all))
  tracker.advance_to(each(0, 5))
  tracker.clean("vat", at: 4)
  tracker.advance_to(1000)
  tracker.clean("vat", at: each(-1000, 1, 3, 4, 6))
  table = tracker.table_at(1000)
  expect table.holders_of("a", 0) == ["a", "lot1"]
  expect table.holders_of("b", 0) == ["b", "lot2", "vat"]
}

// Whom it can name, and when

test "a member can be cleaned at the clock" {
  var tracker = tracker_of([Contact { from: "a", to: "b", at: 1 }], each(Chaining.all))
  tracker.advance_to(5)
  tracker.clean("b", at: 5)
  table = tracker.table_at(5)
  expect table.members() == ["a", "b"] and table.holders_of("a", 0) == ["a"]
}

test "a stranger can't be cleaned late, and doesn't become a member" {
  var tracker = tracker_of([Contact { from: "a", to: "b", at: 1 }], each(Chaining.all))
  tracker.advance_to(5)
  expect tracker.clean("z", at: 4) fails LateCleaning { at: 4, now: 5 }
  table = tracker.table_at(5)
  expect table.members() == ["a", "b"] and table.holders_of("a", 0) == ["a", "b"]
}

test "a member that only a future contact has named can be cleaned late" {
  var tracker = tracker_of([Contact { from: "a", to: "b", at: 10 }], each(Chaining.all))
  tracker.advance_to(5)
  tracker.clean("b", at: 3)
  expect tracker.clean("c", at: 3) fails LateCleaning { at: 3, now: 5 }
  table = tracker.table_at(10)
  expect table.members() == ["a", "b"] and table.holders_of("a", 0) == ["a", "b"]
}

test "a late cleaning can be at either end of an Int, but not at the clock's start" {
  (first, last) = (Int.min_value() + 2, Int.max_value())
  var tracker = tracker_of([Contact { from: "a", to: "b", at: first }], each(Chaining.all))
  tracker.add(Contact { from: "a", to: "c", at: last })
  tracker.advance_to(last)
  expect tracker.clean("b", at: each(first - 2, first - 1)) fails LateCleaning { .. }
  tracker.clean("b", at: first)
  expect tracker.table_at(last).holders_of("a", first) == ["a", "b", "c"]
  tracker.clean("b", at: each(first + 1, last))
  tracker.clean("c", at: last)
  expect tracker.table_at(last).holders_of("a", first) == ["a", "c"]
}

// The three kinds that are refused, and what a refusal leaves

test "a late cleaning is refused if the member has passed on what it would wash out" {
  contacts: List<Contact<Text>> = [
    Contact { from: "a", to: "vat", at: 1 },
    Contact { from: "vat", to: "lot", at: 4, transit: each(0, 2) },
  ]

  var tracker = tracker_of(contacts, each(Chaining.all))
  tracker.advance_to(5)
  expect tracker.clean("vat", at: 3) fails LateCleaning { at: 3, now: 5 }
  expect tracker.table_at(6).holders_of("a", 0) == ["a", "lot", "vat"]
}

test "a late cleaning is refused if it would hide what has arrived since" {
  contacts: List<Contact<Text>> = [
    Contact { from: "a", to: "vat", at: 1 },
    Contact { from: "b", to: "vat", at: each(3, 4, 5) },
    Contact { from: "vat", to: "lot", at: 6 },
  ]

  var tracker = tracker_of(contacts, each(Chaining.all))
  tracker.advance_to(5)
  expect tracker.clean("vat", at: 3) fails LateCleaning { at: 3, now: 5 }
  expect tracker.table_at(6).holders_of("b", 0) == ["b", "lot", "vat"]
}

test "an earlier cleaning's repeat is refused if the member was in use on both sides of it" {
  var tracker = Tracker<Text>.new(each(Chaining.all))
  for day in [0, 10] {
    tracker.add(Contact { from: "delivery {day}", to: "vat", at: day + 1 })
    tracker.add(Contact { from: "vat", to: "lot {day}", at: day + 3 })
    tracker.clean("vat", at: day + 5)
  }

  tracker.advance_to(20)
  tracker.clean("vat", at: 15)

  // With no record of past cleanings, the repeat at 5 looks just like one at 2 or at 12.
  at = each(2, 5, 12)
  expect tracker.clean("vat", at) fails LateCleaning { now: 20, .. }
  expect tracker.table_at(20).holders_of("delivery 0", 0) == ["delivery 0", "lot 0"]
}

test "after a refusal, what's known to all or to a group can be overstated" {
  contacts: List<Contact<Text>> = [
    Contact { from: "a", to: "b", at: 1 },
    Contact { from: "c", to: "b", at: 4 },
    Contact { from: "a", to: "c", at: 5 },
  ]

  var late = tracker_of(contacts, each(Chaining.all))
  var in_time = copy late
  late.advance_to(5)
  expect late.clean("b", at: 3) fails LateCleaning { at: 3, now: 5 }
  expect late.table_at(5).known_to_all().into_list() == [("a", 1)]
  expect late.table_at(5).known_to(["b"]).has("a")

  in_time.clean("b", at: 3)
  expect in_time.table_at(5).known_to_all().is_empty()
  expect not in_time.table_at(5).known_to(["b"]).has("a")
}

test "looking ahead in a copy doesn't get a cleaning refused in the original" {
  contacts: List<Contact<Text>> = [
    Contact { from: "d1", to: "vat", at: 1 },
    Contact { from: "vat", to: "lot1", at: 2 },
    Contact { from: "d2", to: "vat", at: 4 },
    Contact { from: "vat", to: "lot2", at: 5 },
  ]

  var tracker = tracker_of(contacts, each(Chaining.all))
  tracker.advance_to(2)
  var ahead = copy tracker
  expect ahead.table_at(8).affected_by("d1", 0) == ["d1", "lot1", "lot2", "vat"]
  expect ahead.clean("vat", at: 3) fails LateCleaning { at: 3, now: 8 }

  tracker.clean("vat", at: 3)
  var ahead_again = copy tracker
  expect ahead_again.table_at(8).affected_by("d1", 0) == ["d1", "lot1", "vat"]
  expect tracker.now() == 2
}
