// Two uses of the package: a recall in a dairy, and gossip among servers.

import heard { Contact, Tracker }

// Times are hours. A mislabeled ingredient went into the silo at hour 8.
fn trace_a_recall() {
  transfers: List<Contact<Text>> = [
    Contact { from: "silo", to: "vat 1", at: 6 },    // This was before the mistake.
    Contact { from: "vat 2", to: "cheese", at: 8 },  // Vat 2 was still clean.
    Contact { from: "silo", to: "vat 2", at: 9 },
    Contact { from: "vat 1", to: "butter", at: 10 },
    Contact { from: "vat 2", to: "yogurt", at: 10 },
    Contact { from: "yogurt", to: "shop", at: 11, transit: 5 },
  ]

  // The log only has the hour, so transfers in the same hour may have been in any order.
  var dairy = Tracker<Text>.new(:any_hops)
  for transfer in transfers { dairy.add(transfer) }

  for hour in [12, 16] {
    affected = dairy.table_at(hour).affected_by("silo", 8)
    Console.print("At hour {hour}, hold: {affected.join(", ")}")
  }
}

// Times are rounds of gossip. In each round, pairs of servers swap all that they know.
fn follow_gossip() {
  rounds = [[("a", "b"), ("c", "d")], [("b", "c"), ("a", "d")], [("a", "b"), ("c", "d")]]

  // The messages of a round are all sent together, so none of them can relay another.
  var cluster = Tracker<Text>.new(:one_hop)
  for server in ["a", "b", "c", "d"] { cluster.add_member(server) }

  for round, pairs in rounds {
    for (from, to) in pairs {
      cluster.add(Contact { from, to, at: round, is_mutual: true })
    }

    known = cluster.table_at(round).known_to_all()
    states = known.map((server, time) => "{server} as of round {time}")
    summary = if states.is_empty() { "nothing" } else { states.join(", ") }
    Console.print("After round {round}, everyone could know: {summary}")
  }
}

fn main() {
  trace_a_recall()
  follow_gossip()
}
