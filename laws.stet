// Rules that compare answers, or that say what must never happen without relying on the definition
// of a chain. Nothing that a user calls reaches any of this.

part of heard

// `table_at` returns a place, so it can't have claims. These are its claims, on a call of it. The
// table that it gives is the tracker's own, with the same contacts, as of exactly the given time.
internal fn call_table_at<Member: Key + Ordered + Copy + Owned>(
  edit tracker: Tracker<Member>,
  time: Int,
) -> Table<Member> fails AlreadyPast {
  claim fails == (time < (old tracker).now())
  claim if fails { identical(tracker, old tracker) }
  claim if fails problem { problem == AlreadyPast { time, now: tracker.now() } }
  claim if succeeds {
    result.time() == time and result.has_same_contacts(old tracker.table)
  }

  claim if succeeds { identical(result, tracker.table) }

  tracker.table_at(time)
}

// Nobody hears of a departure unless a contact left the source just then, and both it and a contact
// to the listener, which left no earlier, have had their full transit times.
pub proof fn nothing_is_heard_early<Member: Key + Ordered + Copy + Owned>(
  table: Table<Member>,
  source: Member,
  listener: Member,
  departure: Int,
) {
  require source != listener, table.could_reach(source, departure, listener)
  claim any first in table.fold.history.legs {
    table.numbering.key_at(first.sender) == source
      and first.departs == departure
      and first.arrives <= table.time()
  }

  claim any last in table.fold.history.legs {
    table.numbering.key_at(last.receiver) == listener
      and departure <= last.departs
      and last.arrives <= table.time()
  }
}

// Two tables for the same time that were given the same contacts give the same answers, whatever
// the order of those contacts, and however often either tracker was advanced along the way.
pub proof fn order_never_matters<Member: Key + Ordered + Copy + Owned>(
  a: Table<Member>,
  b: Table<Member>,
  source: Member,
  listener: Member,
  since: Int,
  group: [Member],
) {
  require were_told_the_same(a, b)
  claim a.members() == b.members() by { sorted_lists_agree(a.members(), b.members()) }

  claim if a.numbering.has(source) and a.numbering.has(listener) {
    a.latest_departure(source, listener) == b.latest_departure(source, listener)
  } by {
    same_contacts_make_same_chains(a, b)
  }

  claim if a.numbering.has(source) {
    a.affected_by(source, since) == b.affected_by(source, since)
  } by {
    same_contacts_make_same_chains(a, b)
    sorted_lists_agree(a.affected_by(source, since), b.affected_by(source, since))
  }

  claim a.known_to_all().entry_list() == b.known_to_all().entry_list() by {
    known_states_agree(
      a,
      b,
      a.numbering.keys(),
      b.numbering.keys(),
      a.known_to_all(),
      b.known_to_all(),
    )
  }

  claim if a.known_to(group) returns known {
    b.known_to(group) returns same and known.entry_list() == same.entry_list()
  } by {
    prove every member in group { b.numbering.has(member) }
    if a.known_to(group) returns in_a and b.known_to(group) returns in_b {
      known_states_agree(a, b, group, group, in_a, in_b)
    }
  }
}

spec fn were_told_the_same<Member: Key + Ordered + Copy + Owned>(
  a: Table<Member>,
  b: Table<Member>,
) -> Bool {
  a.time() == b.time()
    and a.fold.chaining == b.fold.chaining
    and is_within(a, b)
    and is_within(b, a)
}

// Whether `b` has every member that `a` has, and every leg, going by the members' names.
spec fn is_within<Member: Key + Ordered + Copy + Owned>(
  a: Table<Member>,
  b: Table<Member>,
) -> Bool {
  (every member in a.numbering { b.numbering.has(member) }) and every leg in a.fold.history.legs {
    any same in b.fold.history.legs {
      b.numbering.key_at(same.sender) == a.numbering.key_at(leg.sender)
        and b.numbering.key_at(same.receiver) == a.numbering.key_at(leg.receiver)
        and same.departs == leg.departs
        and same.arrives == leg.arrives
    }
  }
}
