// The laws: rules that compare answers, or that say what must never happen without relying on the
// definition of a chain. Nothing that a user calls reaches any of this.
//
// To check README.md's list of what's proved, read each law's `require` and `claim` lines. The
// rules about a single call are claims on the methods in heard.stet, which also defines
// `could_reach`. core/chains.stet defines a history and a chain. The helpers are in proofs/.

part of heard

// Contacts

// Nobody hears of a departure unless a contact left the source just then, and both it and a contact
// to the listener, which left no earlier, have had their full transit times.
pub proof fn nothing_is_heard_early<Member: Key + Ordered + Copy + Owned>(
  table: Table<Member>,
  source: Member,
  listener: Member,
  departure: Int,
) {
  require source != listener, table.could_reach(source, departure, listener, :ever_reached)
  claim any first in table.snapshot.history.legs {
    table.numbering.key_at(first.sender) == source
      and first.departs == departure
      and first.arrives <= table.time()
  }

  claim any last in table.snapshot.history.legs {
    table.numbering.key_at(last.receiver) == listener
      and departure <= last.departs
      and last.arrives <= table.time()
  }
}

// Order and repeats

// Two tables for the same time whose trackers accepted the same contacts and cleanings give the
// same answers, whatever the order of those, and however often either was advanced on the way.
pub proof fn order_never_matters<Member: Key + Ordered + Copy + Owned>(
  a: Table<Member>,
  b: Table<Member>,
  source: Member,
  listener: Member,
  since: Int,
  group: [Member],
) {
  require were_told_the_same(a, b)
  claim a.members() == b.members()
  claim if a.numbering.has(source) and a.numbering.has(listener) {
    a.latest_departure(source, listener) == b.latest_departure(source, listener)
      and a.latest_held(source, listener) == b.latest_held(source, listener)
  }

  claim if a.numbering.has(source) { a.affected_by(source, since) == b.affected_by(source, since) }
  claim if a.numbering.has(source) { a.holders_of(source, since) == b.holders_of(source, since) }
  claim a.known_to_all().entry_list() == b.known_to_all().entry_list()
  claim if a.known_to(group) returns known {
    b.known_to(group) returns same and known.entry_list() == same.entry_list()
  }

  members_agree(a, b)
  departures_agree(a, b, source, listener)
  recalls_agree(a, b, source, since)
  known_to_all_agrees(a, b)
  known_to_groups_agrees(a, b, group, group)
}

// Giving the same contacts and cleanings to two new trackers, in another order or with repeats,
// makes two tables that `order_never_matters` covers. So that law applies to what users really do.
internal fn add_in_two_orders<Member: Key + Ordered + Copy + Owned>(
  chaining: Chaining,
  first: [Event<Member>],
  second: [Event<Member>],
  time: Int,
) -> (Table<Member>, Table<Member>) {
  require first.all(event => second.has(event)), second.all(event => first.has(event))
  claim if succeeds { were_told_the_same(result.0, result.1) }

  a = table_of(chaining, first, time)
  b = table_of(chaining, second, time)
  proof same_events_are_within(a, b, first, second)
  proof same_events_are_within(b, a, second, first)
  (a, b)
}

// What's known to a group depends only on who's in it, and not on how often or in what order
// they're named.
pub proof fn repeats_never_matter<Member: Key + Ordered + Copy + Owned>(
  table: Table<Member>,
  group: [Member],
  repeated: [Member],
) {
  require every member in group { repeated.has(member) }
  require every member in repeated { group.has(member) }
  claim if table.known_to(group) returns known {
    table.known_to(repeated) returns same and known.entry_list() == same.entry_list()
  }

  known_to_groups_agrees(table, table, group, repeated)
}

// Cleanings

// A cleaned member holds nothing from anyone else, unless a contact has brought it since.
pub proof fn nothing_outlasts_a_cleaning<Member: Key + Ordered + Copy + Owned>(
  table: Table<Member>,
  source: Member,
  listener: Member,
) {
  require source != listener, table.numbering.has(source), table.numbering.has(listener)
  claim if table.latest_held(source, listener) is some(departure) {
    every cleaning in table.snapshot.history.cleanings {
      if table.numbering.position(listener) == cleaning.member and cleaning.at <= table.time() {
        table.arrives_again(source, departure, cleaning, table.time())
      }
    }
  }
}

// A leg that leaves a cleaned member carries nothing from anyone else, unless that has arrived
// again.
pub proof fn nothing_is_passed_on_after_a_cleaning<Member: Key + Ordered + Copy + Owned>(
  table: Table<Member>,
  source: Member,
  departure: Int,
) {
  spec history = table.snapshot.history
  spec from = Size(table.numbering.position(source) else 0)

  require table.numbering.has(source)

  claim every leg in history.legs {
    if leg.sender != from and history.carries(from, departure, leg) {
      every cleaning in history.cleanings {
        if cleaning.member == leg.sender and cleaning.at < leg.departs {
          table.arrives_again(source, departure, cleaning, leg.departs)
        }
      }
    }
  } by {
    chains.carried_was_brought(history, from, departure, leg)
  }
}

// A member only holds what reached it, and until it's cleaned it holds all of that.
pub proof fn only_a_cleaning_forgets<Member: Key + Ordered + Copy + Owned>(
  table: Table<Member>,
  source: Member,
  listener: Member,
  since: Int,
) {
  spec is_uncleaned = every cleaning in table.snapshot.history.cleanings {
    table.numbering.position(listener) != cleaning.member or cleaning.at > table.time()
  }

  require table.numbering.has(source), table.numbering.has(listener)

  claim if table.holders_of(source, since).has(listener) {
    table.affected_by(source, since).has(listener)
  }

  claim if is_uncleaned {
    table.latest_held(source, listener) == table.latest_departure(source, listener)
  }

  claim if is_uncleaned {
    table.holders_of(source, since).has(listener) == table.affected_by(source, since).has(listener)
  }
}

// Late cleanings

// However late a cleaning is, it's accepted if its member has been idle since, or if it repeats
// that member's latest one.
pub proof fn late_cleaning_is_accepted<Member: Key + Ordered + Copy + Owned>(
  tracker: Tracker<Member>,
  member: Member,
  at: Int,
) {
  spec history = tracker.fold.history
  spec number = Size(tracker.numbering.position(member) else 0)
  spec is_idle = every leg in history.legs {
    (leg.sender != number or not at < leg.departs <= tracker.now())
      and (leg.receiver != number or not at <= leg.arrives <= tracker.now())
  }

  spec is_repeat = history.cleanings.has(Cleaning { member: number, at })
    and every other in history.cleanings {
      other.member != number or not at < other.at <= tracker.now()
    }

  require tracker.numbering.has(member), Int.min_value() + 1 < at <= tracker.now()

  claim if is_idle or is_repeat { tracker.can_clean_late(member, at) }
}

// A late cleaning leaves alone the clock, a table that's kept, who was reached, and what any other
// member holds.
internal fn late_cleaning_spares_the_rest<Member: Key + Ordered + Copy + Owned>(
  edit tracker: Tracker<Member>,
  member: Member,
  at: Int,
  source: Member,
  listener: Member,
) -> Bool {
  require at <= tracker.now()
  claim if succeeds { result }

  kept = tracker.table_at(tracker.now())
  reached = kept.latest_departure(source, listener)
  held = kept.latest_held(source, listener)
  tracker.clean(member, at)
  table = tracker.table_at(tracker.now())

  proof late_cleaning_keeps_chains(kept, table, member, at, source, listener)
  table.time() == kept.time()
    and kept.latest_departure(source, listener) == reached
    and kept.latest_held(source, listener) == held
    and table.latest_departure(source, listener) == reached
    and (listener == member or table.latest_held(source, listener) == held)
}

// Costs

// Keeping a table copies nothing, however many members and unfinished contacts its tracker has.
internal fn keep_table<Member: Key + Ordered + Copy + Owned>(
  table: Table<Member>,
) -> Table<Member> {
  claim never allocates

  copy table
}

// The terms that only these laws use

internal type Event<Member: Owned> = contact(Contact<Member>) | cleaning(member: Member, at: Int)

// Whether the tables have the same time, chaining rule, members, legs and cleanings.
spec fn were_told_the_same<Member: Key + Ordered + Copy + Owned>(
  a: Table<Member>,
  b: Table<Member>,
) -> Bool {
  a.time() == b.time()
    and a.snapshot.history.chaining == b.snapshot.history.chaining
    and is_within(a, b)
    and is_within(b, a)
}

// Whether `b` has every member that `a` has, and every leg and cleaning, going by their names.
spec fn is_within<Member: Key + Ordered + Copy + Owned>(
  a: Table<Member>,
  b: Table<Member>,
) -> Bool {
  (every member in a.numbering { b.numbering.has(member) })
    and (every cleaning in a.snapshot.history.cleanings {
      any same in b.snapshot.history.cleanings {
        b.numbering.key_at(same.member) == a.numbering.key_at(cleaning.member)
          and same.at == cleaning.at
      }
    })
    and every leg in a.snapshot.history.legs {
      any same in b.snapshot.history.legs {
        b.numbering.key_at(same.sender) == a.numbering.key_at(leg.sender)
          and b.numbering.key_at(same.receiver) == a.numbering.key_at(leg.receiver)
          and same.departs == leg.departs
          and same.arrives == leg.arrives
      }
    }
}

// Whether a leg brings the departure to the cleaned member, between the cleaning and `time`.
spec fn Table.arrives_again(
  self,
  source: Member,
  departure: Int,
  cleaning: Cleaning,
  time: Int,
) -> Bool {
  from = @numbering.position(source) else return false
  any leg in @snapshot.history.legs {
    leg.receiver == cleaning.member
      and cleaning.at <= leg.arrives <= time
      and @snapshot.history.carries(from, departure, leg)
  }
}
