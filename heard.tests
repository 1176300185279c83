// Examples of contacts, the clock and the questions. tests/ has those of cleanings and of large
// rows, and compares every answer with an exact search.

import ./tests/helpers { tracker_of }

// What a contact carries

test "a one-way contact carries nothing back" {
  var tracker = tracker_of([Contact { from: "a", to: "b", at: 10 }], each(Chaining.all))
  table = tracker.table_at(12)
  expect table.latest_departure("a", "b") == 10 and table.latest_departure("b", "a") is none
}

test "a mutual contact carries both ways, after its transit time" {
  meeting = Contact<Text> { from: "a", to: "b", at: 10, transit: 2, is_mutual: true }
  var tracker = tracker_of([meeting], each(Chaining.all))
  expect tracker.table_at(11).latest_departure("b", "a") is none
  table = tracker.table_at(12)
  expect table.latest_departure("a", "b") == 10 and table.latest_departure("b", "a") == 10
}

test "what arrives at an instant can be passed on then" {
  contacts: List<Contact<Text>> = [
    Contact { from: "a", to: "b", at: 0, transit: 5 },
    Contact { from: "b", to: "c", at: 5 },
  ]

  var tracker = tracker_of(contacts, each(Chaining.all))
  expect tracker.table_at(5).latest_departure("a", "c") == 0
}

// Refusals

test "asking for a table closes its instant to contacts" {
  var tracker = tracker_of([Contact { from: "b", to: "c", at: 5 }], each(Chaining.all))
  _ = tracker.table_at(5)
  expect tracker.add(Contact { from: "c", to: "a", at: 5 }) fails :too_late(5, 5)
}

test "a refused contact adds no members" {
  var tracker = Tracker<Text>.new(:any_hops)
  tracker.advance_to(10)
  expect tracker.add(Contact { from: "a", to: "b", at: 10 }) fails :too_late(10, 10)
  expect tracker.add(Contact { from: "a", to: "b", at: 11, transit: -1 }) fails :negative_transit
  endless = Contact<Text> { from: "a", to: "b", at: 11, transit: Int.max_value() }
  expect tracker.add(endless) fails :arrival_overflows
  expect tracker.table_at(20).latest_departure("a", "b") fails UnknownMember {}
}

test "a late contact with a bad transit time is refused for its transit time" {
  var tracker = Tracker<Text>.new(each(Chaining.all))
  tracker.advance_to(10)
  late = Contact<Text> { from: "a", to: "b", at: 5 }
  expect tracker.add(Contact { ..late, transit: -1 }) fails :negative_transit
  expect tracker.add(Contact { ..late, transit: Int.max_value() }) fails :arrival_overflows
  expect tracker.add(late) fails :too_late(5, 10)
  expect tracker.table_at(10).members().is_empty()
}

test "a question that names a stranger fails" {
  var tracker = tracker_of([Contact { from: "a", to: "b", at: 1 }], each(Chaining.all))
  table = tracker.table_at(5)
  expect table.affected_by("z", 1) fails UnknownMember {}
  expect table.holders_of("z", 0) fails UnknownMember {}
  expect table.latest_held("z", "a") fails UnknownMember {}
  expect table.latest_held("a", "z") fails UnknownMember {}
  expect table.known_to(["a", "z"]) fails UnknownMember {}
}

test "failures say what went wrong" {
  late = BadContact.too_late(3, 5)
  expect "{late}" == "the contact at 3 is too late, since the clock is at 5"
  expect "{BadContact.negative_transit}" == "the contact's transit time is negative"
  expect "{BadContact.arrival_overflows}" == "the contact's arrival time doesn't fit in an Int"
  late_cleaning = LateCleaning { at: 3, now: 5 }
  expect "{late_cleaning}" == "the cleaning at 3 is too late, since the clock is at 5"
  expect "{AlreadyPast { time: 3, now: 5 }}" == "there's no table for 3, since the clock is at 5"
  expect "{UnknownMember {}}" == "there's no such member"
}

// The clock, kept tables and copies

test "an earlier table can't be had, but the same one can" {
  var tracker = tracker_of([Contact { from: "a", to: "b", at: 10 }], :one_hop)
  tracker.advance_to(10)
  expect tracker.table_at(9) fails AlreadyPast { time: 9, now: 10 }
  expect tracker.table_at(10).latest_departure("a", "b") == 10
}

test "times can be at either end of an Int" {
  first = Int.min_value() + 2
  last = Int.max_value()
  var tracker = Tracker<Text>.new(each(Chaining.all))
  tracker.add(Contact { from: "a", to: "b", at: first, transit: last })
  tracker.add(Contact { from: "b", to: "c", at: last })
  expect tracker.add(Contact { from: "a", to: "c", at: first - 1 }) fails :too_late(_, _)
  expect tracker.table_at(last).latest_departure("a", "c") == first
}

test "a member knows itself in the earliest table that there is" {
  var tracker = Tracker<Text>.new(:one_hop)
  tracker.add_member("a")
  start = tracker.now()
  expect tracker.table_at(Int.min_value()) fails AlreadyPast { .. }
  expect tracker.table_at(start).latest_departure("a", "a") == start
  expect tracker.table_at(start).affected_by("a", Int.min_value()) == ["a"]
}

test "a table that's kept doesn't change with the tracker" {
  var tracker = tracker_of([Contact { from: "a", to: "b", at: 10 }], :one_hop)
  earlier = tracker.table_at(10)
  tracker.add(Contact { from: "a", to: "b", at: 20 })
  expect tracker.table_at(20).latest_departure("a", "b") == 20
  expect earlier.latest_departure("a", "b") == 10
}

test "looking ahead in a copy leaves the instant open in the original" {
  var tracker = tracker_of([Contact { from: "b", to: "c", at: 10 }], :any_hops)
  var ahead = copy tracker
  expect ahead.table_at(10).affected_by("b", since: 0) == ["b", "c"]
  tracker.add(Contact { from: "a", to: "b", at: 10 })
  expect tracker.table_at(10).latest_departure("a", "c") == 10
}

// Who is affected, and what everyone knows

test "only what left the source at the given time or later affects anyone" {
  contacts: List<Contact<Text>> = [
    Contact { from: "vat", to: "drum", at: 1 },
    Contact { from: "vat", to: "tank", at: 5 },
    Contact { from: "drum", to: "can", at: 6 },
    Contact { from: "tank", to: "jar", at: 7 },
  ]

  var tracker = tracker_of(contacts, each(Chaining.all))
  table = tracker.table_at(9)
  expect table.affected_by("vat", 1) == ["can", "drum", "jar", "tank", "vat"]
  expect table.affected_by("vat", 5) == ["jar", "tank", "vat"]
  expect table.affected_by("vat", 6) == ["vat"]
  expect table.affected_by("tank", Int.min_value()) == ["jar", "tank"]
}

test "a member knows its own state as of the table's time, and no later" {
  var tracker = tracker_of([Contact { from: "a", to: "b", at: 10 }], each(Chaining.all))
  table = tracker.table_at(12)
  expect table.time() == 12 and table.latest_departure("b", "b") == 12
  expect table.affected_by("a", 13).is_empty() and table.holders_of("a", 13).is_empty()
}

test "everyone could know a state only as of its oldest departure" {
  contacts: List<Contact<Text>> = [
    Contact { from: "b", to: "a", at: 1, is_mutual: true },
    Contact { from: "b", to: "c", at: 3 },
  ]

  var tracker = tracker_of(contacts, each(Chaining.all))
  expect tracker.table_at(2).known_to_all().is_empty()
  expect tracker.table_at(4).known_to_all().into_list() == [("a", 1), ("b", 1)]
}

test "a member with no contacts keeps everyone from knowing, but not a group without it" {
  var tracker = tracker_of([Contact { from: "a", to: "b", at: 1 }], each(Chaining.all))
  tracker.add_member("hermit")
  table = tracker.table_at(4)
  expect table.known_to_all().is_empty()
  expect table.known_to(["a", "b", "a"]).into_list() == [("a", 1)]
}

test "a member who's only named by a future contact is one of everyone" {
  contacts: List<Contact<Text>> = [
    Contact { from: "a", to: "b", at: 1 },
    Contact { from: "a", to: "c", at: 100 },
  ]

  var tracker = tracker_of(contacts, each(Chaining.all))
  table = tracker.table_at(5)
  expect table.known_to_all().is_empty()
  expect table.known_to(["a", "b"]).into_list() == [("a", 1)]
}

test "an empty group rules nothing out" {
  var tracker = tracker_of([Contact { from: "a", to: "b", at: 1 }], each(Chaining.all))
  tracker.add_member("hermit")
  expect tracker.table_at(4).known_to([]).into_list() == [("a", 4), ("b", 4), ("hermit", 4)]
}

// Members

test "a tracker with no members has empty answers" {
  var tracker = Tracker<Text>.new(:one_hop)
  table = tracker.table_at(0)
  expect table.members().is_empty() and table.known_to_all().is_empty()
}

data Host { rack: Int, name: Text }
Host is Ordered

test "members can be the user's own records" {
  (web, database) = (Host { rack: 2, name: "web" }, Host { rack: 1, name: "database" })
  var tracker = Tracker<Host>.new(:any_hops)
  tracker.add(Contact { from: web, to: database, at: 1 })
  expect tracker.table_at(1).affected_by(web, since: 0) == [database, web]
}
