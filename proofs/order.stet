// Why the order of the contacts and cleanings never changes an answer. The same ones make the same
// chains, the chains decide what's in each answer, and sorting decides its order. None of this is
// compiled.

part of heard

proof fn members_agree<Member: Key + Ordered + Copy + Owned>(a: Table<Member>, b: Table<Member>) {
  require were_told_the_same(a, b)
  claim a.members() == b.members() by { sorted_lists_agree(a.members(), b.members()) }
}

proof fn departures_agree<Member: Key + Ordered + Copy + Owned>(
  a: Table<Member>,
  b: Table<Member>,
  source: Member,
  listener: Member,
) {
  require were_told_the_same(a, b)
  claim if a.numbering.has(source) and a.numbering.has(listener) {
    a.latest_departure(source, listener) == b.latest_departure(source, listener)
      and a.latest_held(source, listener) == b.latest_held(source, listener)
  } by {
    // Each is the latest departure of a chain, and both tables have the same chains.
    same_contacts_make_same_chains(a, b)
  }
}

proof fn recalls_agree<Member: Key + Ordered + Copy + Owned>(
  a: Table<Member>,
  b: Table<Member>,
  source: Member,
  since: Int,
) {
  require were_told_the_same(a, b)
  claim if a.numbering.has(source) {
    a.affected_by(source, since) == b.affected_by(source, since)
  } by {
    same_contacts_make_same_chains(a, b)
    sorted_lists_agree(a.affected_by(source, since), b.affected_by(source, since))
  }

  claim if a.numbering.has(source) {
    a.holders_of(source, since) == b.holders_of(source, since)
  } by {
    same_contacts_make_same_chains(a, b)
    sorted_lists_agree(a.holders_of(source, since), b.holders_of(source, since))
  }
}

proof fn known_to_all_agrees<Member: Key + Ordered + Copy + Owned>(
  a: Table<Member>,
  b: Table<Member>,
) {
  require were_told_the_same(a, b)
  claim a.known_to_all().entry_list() == b.known_to_all().entry_list() by {
    known_states_agree(
      a,
      b,
      a.numbering.keys(),
      b.numbering.keys(),
      a.known_to_all(),
      b.known_to_all(),
    )
  }
}

proof fn known_to_groups_agrees<Member: Key + Ordered + Copy + Owned>(
  a: Table<Member>,
  b: Table<Member>,
  group_in_a: [Member],
  group_in_b: [Member],
) {
  require were_told_the_same(a, b)
  require every member in group_in_a { group_in_b.has(member) }
  require every member in group_in_b { group_in_a.has(member) }
  claim if a.known_to(group_in_a) returns known {
    b.known_to(group_in_b) returns same and known.entry_list() == same.entry_list()
  } by {
    if a.known_to(group_in_a) returns in_a and b.known_to(group_in_b) returns in_b {
      known_states_agree(a, b, group_in_a, group_in_b, in_a, in_b)
    }
  }
}

proof fn chain_is_in_both<Member: Key + Ordered + Copy + Owned>(
  a: Table<Member>,
  b: Table<Member>,
  source: Member,
  departure: Int,
  listener: Member,
  scope: Scope,
) {
  require were_told_the_same(a, b)
  require a.could_reach(source, departure, listener, scope)
  claim b.could_reach(source, departure, listener, scope)

  numbers = a.numbering.keys().map(member => Size(b.numbering.position(member) else 0))
  if a.numbering.position(source) is some(from) and a.numbering.position(listener) is some(to) {
    if a.snapshot.history.reaches(from, departure, to, a.time(), scope) {
      chains.renumbering_keeps_chains(
        a.snapshot.history,
        b.snapshot.history,
        numbers,
        from,
        departure,
        to,
        a.time(),
        scope,
      )
    }
  }
}

spec fn have_same_chains<Member: Key + Ordered + Copy + Owned>(
  a: Table<Member>,
  b: Table<Member>,
) -> Bool {
  every source: Member {
    every listener: Member {
      every departure: Int {
        every scope: Scope {
          a.could_reach(source, departure, listener, scope)
            == b.could_reach(source, departure, listener, scope)
        }
      }
    }
  }
}

proof fn same_contacts_make_same_chains<Member: Key + Ordered + Copy + Owned>(
  a: Table<Member>,
  b: Table<Member>,
) {
  require were_told_the_same(a, b)
  claim have_same_chains(a, b)

  prove every source: Member {
    every listener: Member {
      every departure: Int {
        every scope: Scope {
          a.could_reach(source, departure, listener, scope)
            == b.could_reach(source, departure, listener, scope)
        }
      }
    }
  } by {
    if a.could_reach(source, departure, listener, scope) {
      chain_is_in_both(a, b, source, departure, listener, scope)
    }

    // The same argument runs the other way.
    if b.could_reach(source, departure, listener, scope) {
      chain_is_in_both(b, a, source, departure, listener, scope)
    }
  }
}

proof fn sorted_lists_agree<Member: Exact + Ordered>(a: [Member], b: [Member]) {
  require is_ascending(a), is_ascending(b)
  require every member in a { b.has(member) }, every member in b { a.has(member) }
  claim identical(a, b)
}

proof fn known_states_agree<Member: Key + Ordered + Copy + Owned>(
  a: Table<Member>,
  b: Table<Member>,
  group_in_a: [Member],
  group_in_b: [Member],
  known_in_a: Map<Member, Int>,
  known_in_b: Map<Member, Int>,
) {
  require were_told_the_same(a, b)
  require every member in group_in_a { group_in_b.has(member) }
  require every member in group_in_b { group_in_a.has(member) }
  require a.is_known_to(group_in_a, known_in_a), is_ascending(known_in_a.keys())
  require b.is_known_to(group_in_b, known_in_b), is_ascending(known_in_b.keys())
  claim known_in_a.entry_list() == known_in_b.entry_list()

  prove every source, time in known_in_a {
    known_in_b.get(source) is some(other) and other >= time
  } by {
    known_state_stays_known(a, b, group_in_a, group_in_b, known_in_a, known_in_b, source, time)
  }

  prove every source, time in known_in_b {
    known_in_a.get(source) is some(other) and other >= time
  } by {
    known_state_stays_known(b, a, group_in_b, group_in_a, known_in_b, known_in_a, source, time)
  }

  sorted_maps_agree(known_in_a, known_in_b)
}

proof fn sorted_maps_agree<Member: Key + Ordered + Copy + Owned>(
  a: Map<Member, Int>,
  b: Map<Member, Int>,
) {
  require is_ascending(a.keys()), is_ascending(b.keys())
  require every member, time in a { b.get(member) is some(other) and other >= time }
  require every member, time in b { a.get(member) is some(other) and other >= time }
  claim a.entry_list() == b.entry_list()

  sorted_lists_agree(a.keys(), b.keys())
}

proof fn known_state_stays_known<Member: Key + Ordered + Copy + Owned>(
  a: Table<Member>,
  b: Table<Member>,
  group_in_a: [Member],
  group_in_b: [Member],
  known_in_a: Map<Member, Int>,
  known_in_b: Map<Member, Int>,
  source: Member,
  time: Int,
) {
  require were_told_the_same(a, b), every member in group_in_b { group_in_a.has(member) }
  require a.is_known_to(group_in_a, known_in_a), b.is_known_to(group_in_b, known_in_b)
  require known_in_a.get(source) == time
  claim known_in_b.get(source) is some(other) and other >= time

  prove a.numbering.has(source) and b.numbering.has(source) and Int.min_value() <= time <= a.time()

  same_contacts_make_same_chains(a, b)
  prove every listener in group_in_b { b.could_know(source, time, listener, :still_held) }
}
