// Rules that compare answers, or that say what must never happen without relying on the definition
// of a chain. Nothing that a user calls reaches any of this.

part of heard

// `table_at` returns a place, so it can't have claims. These are its claims, on a call of it. The
// table that it gives is the tracker's own, with the same contacts, as of exactly the given time.
internal fn call_table_at<Member: Key + Ordered + Copy + Owned>(
  edit tracker: Tracker<Member>,
  time: Int,
) -> Table<Member> fails AlreadyPast {
  claim fails == (time < (old tracker).now())
  claim if fails { identical(tracker, old tracker) }
  claim if succeeds {
    result.time() == time and result.has_same_contacts(old tracker.table)
  }

  claim if succeeds { identical(result, tracker.table) }

  tracker.table_at(time)
}

// Nobody hears of a departure unless a contact left the source just then, and both it and a contact
// to the listener, which left no earlier, have had their full transit times.
pub proof fn nothing_is_heard_early<Member: Key + Ordered + Copy + Owned>(
  table: Table<Member>,
  source: Member,
  listener: Member,
  departure: Int,
) {
  require source != listener, table.could_reach(source, departure, listener)
  claim any first in table.fold.history.legs {
    table.numbering.key_at(first.sender) == source
      and first.departs == departure
      and first.arrives <= table.time()
  }

  claim any last in table.fold.history.legs {
    table.numbering.key_at(last.receiver) == listener
      and departure <= last.departs
      and last.arrives <= table.time()
  }
}

// Two tables for the same time that were given the same contacts have the same departures, whatever
// the order of those contacts, and however often either tracker was advanced along the way.
pub proof fn order_never_matters<Member: Key + Ordered + Copy + Owned>(
  a: Table<Member>,
  b: Table<Member>,
  source: Member,
  listener: Member,
) {
  require a.time() == b.time(), a.fold.chaining == b.fold.chaining
  require is_within(a, b), is_within(b, a)
  require a.numbering.has(source), a.numbering.has(listener)
  claim a.latest_departure(source, listener) == b.latest_departure(source, listener)

  prove every departure: Int {
    a.could_reach(source, departure, listener) == b.could_reach(source, departure, listener)
  } by {
    if a.could_reach(source, departure, listener) {
      more_contacts_keep_chains(a, b, source, departure, listener)
    }

    // The same argument runs the other way.
    if b.could_reach(source, departure, listener) {
      more_contacts_keep_chains(b, a, source, departure, listener)
    }
  }
}

// Whether `b` has every member that `a` has, and every leg, going by the members' names.
spec fn is_within<Member: Key + Ordered + Copy + Owned>(
  a: Table<Member>,
  b: Table<Member>,
) -> Bool {
  (every member in a.numbering { b.numbering.has(member) }) and every leg in a.fold.history.legs {
    any same in b.fold.history.legs {
      b.numbering.key_at(same.sender) == a.numbering.key_at(leg.sender)
        and b.numbering.key_at(same.receiver) == a.numbering.key_at(leg.receiver)
        and same.departs == leg.departs
        and same.arrives == leg.arrives
    }
  }
}

proof fn more_contacts_keep_chains<Member: Key + Ordered + Copy + Owned>(
  a: Table<Member>,
  b: Table<Member>,
  source: Member,
  departure: Int,
  listener: Member,
) {
  require a.time() == b.time(), a.fold.chaining == b.fold.chaining, is_within(a, b)
  require a.could_reach(source, departure, listener)
  claim b.could_reach(source, departure, listener)

  numbers = a.numbering.keys().map(member => Size(b.numbering.position(member) else 0))
  if a.numbering.position(source) is some(from) and a.numbering.position(listener) is some(to) {
    if a.fold.history.reaches(from, departure, to, a.time()) {
      chains.renumbering_keeps_chains(
        a.fold.history,
        b.fold.history,
        numbers,
        from,
        departure,
        to,
        a.time(),
      )
    }
  }
}
