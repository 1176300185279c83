// Examples in which a member hears from thousands. Its row is then kept in two layers, and shares
// memory with other rows, with kept tables and with copies of the tracker.

import heard { Chaining, Contact, Table, Tracker }
import ./helpers { tracker_of }

// Each of the farms from `first` to `last` sends to the depot.
fn deliver_to_depot(edit tracker: Tracker<Text>, first: Int, last: Int, at: Int) {
  for farm in first..=last {
    tracker.add(Contact { from: "farm {farm}", to: "depot", at })
  }
}

fn known_count(table: Table<Text>, member: Str) -> Int { table.known_to([member]).size }

test "a tracker and its copy each keep their own news for a large row" {
  var original = Tracker<Text>.new(each(Chaining.all))
  for farm in 0..7000 { original.add_member("farm {farm}") }
  deliver_to_depot(edit original, 0, 4999, at: 1)
  original.advance_to(1)

  var copied = copy original
  deliver_to_depot(edit original, 5000, 5999, at: 2)
  deliver_to_depot(edit copied, 6000, 6999, at: 2)
  original.add(Contact { from: "depot", to: "plant", at: 3 })
  copied.add(Contact { from: "depot", to: "plant", at: 3 })

  (in_original, in_copy) = (original.table_at(3), copied.table_at(3))
  expect known_count(in_original, "plant") == 6002 and known_count(in_copy, "plant") == 6002
  expect in_original.latest_departure("farm 5000", "plant") == 2
  expect in_original.latest_departure("farm 6000", "plant") is none
  expect in_copy.latest_departure("farm 5000", "plant") is none
  expect in_copy.latest_departure("farm 6000", "plant") == 2
}

test "a late cleaning of a large row spares a kept table, and the member that it had told" {
  var tracker = Tracker<Text>.new(each(Chaining.all))
  deliver_to_depot(edit tracker, 0, 4999, at: 1)
  tracker.add(Contact { from: "depot", to: "plant", at: 2 })
  kept = tracker.table_at(5)
  tracker.clean("depot", at: 3)

  table = tracker.table_at(5)
  expect table.known_to(["depot"]).keys() == ["depot"]
  expect table.holders_of("farm 20", 0) == ["farm 20", "plant"]
  expect known_count(kept, "depot") == 5001
  expect kept.holders_of("farm 20", 0) == ["depot", "farm 20", "plant"]
  for either in [table, kept] {
    expect known_count(either, "plant") == 5002
    expect either.affected_by("farm 20", 0) == ["depot", "farm 20", "plant"]
  }
}

test "a plant that's cleaned hears again what its depot had told it before" {
  contacts: List<Contact<Text>> = [
    Contact { from: "a", to: "depot", at: 1 },
    Contact { from: "b", to: "depot", at: 5 },
    Contact { from: "depot", to: "plant", at: 2 },
    Contact { from: "depot", to: "plant", at: 5 },
    Contact { from: "depot", to: "plant", at: 6 },
  ]

  chaining = each(Chaining.all)
  var tracker = tracker_of(contacts, chaining)

  // The depot may have a large row, which the plant would skip if it hadn't been cleaned.
  for farm in 0..each(0, 5000) {
    tracker.add(Contact { from: "farm {farm}", to: "depot", at: 1 })
  }

  tracker.advance_to(each(0, 4))
  tracker.clean("plant", at: 3)
  expect tracker.table_at(4).holders_of("a", 0) == ["a", "depot"]
  table = tracker.table_at(5)
  expect table.holders_of("a", 0) == ["a", "depot", "plant"]
  match chaining {
    :any_hops => expect table.holders_of("b", 0) == ["b", "depot", "plant"]
    :one_hop => expect table.holders_of("b", 0) == ["b", "depot"]
  }

  expect tracker.table_at(6).holders_of("b", 0) == ["b", "depot", "plant"]
}

test "a plant that's washed in each round of twenty depots holds what the last ten had" {
  var tracker = Tracker<Text>.new(each(Chaining.all))
  for n in 0..20_000 {
    depot = "depot {n % 20}"
    tracker.add(Contact { from: "farm {n}", to: depot, at: 3 * n })
    tracker.add(Contact { from: depot, to: "plant", at: 3 * n + 1 })
    if n % 20 == 9 { tracker.clean("plant", at: 3 * n + 2) }
    tracker.advance_to(3 * n + 2)
  }

  table = tracker.table_at(60_000)
  expect known_count(table, "plant") == 10_011
  expect table.affected_by("farm 9", 0) == ["depot 9", "farm 9", "plant"]
  expect table.holders_of("farm 9", 0) == ["depot 9", "farm 9"]
  expect table.latest_departure("farm 9", "plant") == 27
  expect table.latest_held("farm 10", "plant") == 30
}
