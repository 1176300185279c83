// Examples of cleanings that are reported ahead of the clock.

import heard { Chaining, Contact, LateCleaning, Tracker }
import ./helpers { tracker_of }

// What a cleaning washes out

// The vat takes a delivery, and is washed between the two lots that are drawn from it.
fn washed_vat(chaining: Chaining) -> Tracker<Text> {
  contacts: List<Contact<Text>> = [
    Contact { from: "delivery", to: "vat", at: 1 },
    Contact { from: "vat", to: "lot1", at: 2 },
    Contact { from: "vat", to: "lot2", at: 4 },
  ]

  var tracker = tracker_of(contacts, chaining)
  tracker.clean("vat", at: 3)
  tracker
}

test "a cleaning stops what was in a vat, which was still reached" {
  var tracker = washed_vat(each(Chaining.all))
  kept = tracker.table_at(2)
  table = tracker.table_at(4)
  expect table.affected_by("delivery", 0) == ["delivery", "lot1", "vat"]
  expect table.holders_of("delivery", 0) == ["delivery", "lot1"]
  expect table.latest_departure("delivery", "vat") == 1
  expect table.latest_held("delivery", "vat") is none
  expect table.latest_departure("delivery", "lot2") is none
  expect kept.holders_of("delivery", 0) == ["delivery", "lot1", "vat"]
}

test "what's known to all goes back when a member is cleaned" {
  contacts: List<Contact<Text>> = [
    Contact { from: "a", to: "b", at: 1 },
    Contact { from: "a", to: "c", at: 4 },
    Contact { from: "a", to: "b", at: 5 },
    Contact { from: "c", to: "b", at: 8 },
  ]

  var tracker = tracker_of(contacts, each(Chaining.all))
  tracker.clean("b", at: 7)
  expect tracker.table_at(6).known_to_all().into_list() == [("a", 4)]
  expect tracker.table_at(7).known_to_all().is_empty()
  expect tracker.table_at(7).known_to(["a", "c"]).into_list() == [("a", 4)]
  table = tracker.table_at(8)
  expect table.known_to_all().into_list() == [("a", 4)]
  expect table.latest_departure("a", "b") == 5 and table.latest_held("a", "b") == 4
}

// What it spares

test "a cleaned member is still the source of its own state" {
  var tracker = washed_vat(each(Chaining.all))
  table = tracker.table_at(4)
  expect table.affected_by("vat", 0) == ["lot1", "lot2", "vat"]
  expect table.holders_of("vat", 0) == ["lot1", "lot2", "vat"]
}

test "a cleaning spares what leaves and what arrives at its instant" {
  contacts: List<Contact<Text>> = [
    Contact { from: "a", to: "vat", at: 1 },
    Contact { from: "b", to: "vat", at: 3, transit: 2 },
    Contact { from: "vat", to: "x", at: 5 },
    Contact { from: "vat", to: "y", at: 6 },
  ]

  var tracker = tracker_of(contacts, each(Chaining.all))
  tracker.clean("vat", at: 5)
  expect tracker.table_at(5).holders_of("a", 0) == ["a", "x"]
  expect tracker.table_at(5).holders_of("b", 0) == ["b", "vat", "x"]
  expect tracker.table_at(6).affected_by("a", 0) == ["a", "vat", "x"]
  expect tracker.table_at(6).affected_by("b", 0) == ["b", "vat", "x", "y"]
}

test "what leaves at a cleaning can come straight back only under :any_hops" {
  contacts: List<Contact<Text>> = [
    Contact { from: "a", to: "vat", at: 1 },
    Contact { from: "vat", to: "pipe", at: 5, is_mutual: true },
  ]

  chaining = each(Chaining.all)
  var tracker = tracker_of(contacts, chaining)
  tracker.clean("vat", at: 5)
  holders = tracker.table_at(5).holders_of("a", 0)
  match chaining {
    :any_hops => expect holders == ["a", "pipe", "vat"]
    :one_hop => expect holders == ["a", "pipe"]
  }
}

test "a cleaning doesn't touch what has left a member, or is on its way there" {
  contacts: List<Contact<Text>> = [
    Contact { from: "a", to: "vat", at: 1 },
    Contact { from: "vat", to: "shop", at: 2, transit: 5 },
    Contact { from: "b", to: "vat", at: 2, transit: 3 },
  ]

  var tracker = tracker_of(contacts, each(Chaining.all))
  tracker.clean("vat", at: 3)
  tracker.clean("shop", at: 4)
  expect tracker.table_at(4).holders_of("a", 0) == ["a"]
  table = tracker.table_at(7)
  expect table.holders_of("a", 0) == ["a", "shop"] and table.holders_of("b", 0) == ["b", "vat"]
  expect table.affected_by("a", 0) == ["a", "shop", "vat"]
}

test "rework that's in transit during a cleaning brings back what it took" {
  contacts: List<Contact<Text>> = [
    Contact { from: "a", to: "vat", at: 1 },
    Contact { from: "vat", to: "vat", at: 2, transit: 4 },
    Contact { from: "vat", to: "lot1", at: 4 },
    Contact { from: "vat", to: "lot2", at: 6 },
  ]

  var tracker = tracker_of(contacts, each(Chaining.all))
  tracker.clean("vat", at: 3)
  expect tracker.table_at(5).latest_held("a", "vat") is none
  table = tracker.table_at(6)
  expect table.latest_held("a", "vat") == 1 and table.affected_by("a", 0) == ["a", "lot2", "vat"]
}

// Whom it can name, and when

test "a cleaning of a stranger makes it a member at once, and can be repeated" {
  var tracker = tracker_of([Contact { from: "a", to: "b", at: 1 }], each(Chaining.all))
  tracker.advance_to(5)
  tracker.clean("c", at: 9)
  tracker.clean("c", at: 9)
  expect tracker.table_at(5).members() == ["a", "b", "c"]
  expect tracker.table_at(5).known_to_all().is_empty()
  expect tracker.table_at(9).latest_held("c", "c") == 9
}

test "cleanings can be at either end of an Int" {
  (first, last) = (Int.min_value() + 2, Int.max_value())
  var tracker = tracker_of([Contact { from: "a", to: "b", at: first }], each(Chaining.all))
  expect tracker.clean("b", at: first - 1) fails LateCleaning { .. }
  tracker.clean("b", at: last)
  tracker.clean("b", at: first)
  expect tracker.table_at(last - 1).latest_held("a", "b") == first
  expect tracker.table_at(last).holders_of("a", Int.min_value()) == ["a"]
  expect tracker.table_at(last).latest_departure("a", "b") == first
}
