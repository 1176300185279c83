// Folds timed contacts into a table of how recently each member could have been influenced by each
// other, respecting the order in which the contacts happened. A member can be cleaned, which breaks
// the chains that are waiting there, and only unbroken chains count.
//
// A time is an Int in any unit that you like, such as days, seconds or a Moment's `micros()`. A
// member is any value that can be a Map's key and be sorted, such as a Text or an Int.

pub module

// Keep `must only panic explicitly` and `proved require` out of this module. It's generic, so each
// user's build would have to prove them again for its own type of member, and that can fail.
// test/importer.sh checks that such a build still works.

part laws, proofs/late, proofs/order, proofs/replay

import ./core/chains { History }
import ./core/fold { Fold }
import ./core/lateness { is_too_late }
import ./core/leg { Cleaning, Leg, Scope, no_time }
import ./core/snapshot { Snapshot }

// What happens when several contacts begin at the same instant:
// - With :any_hops, something can cross any number of them. It's the cautious choice for tracing
//   harm when your timestamps are too coarse to say which contact came first.
// - With :one_hop, it can cross only one, as in a round of messages that are all sent together.
//
// With either, what was in transit and arrives at an instant can be passed on at that instant.
pub type Chaining = leg.Chaining

// Whatever could have reached `from` by the time `at` could reach `to` at `at + transit`. A mutual
// contact works in both directions, with the same transit time.
pub data Contact<Member: Owned> {
  from: Member,
  to: Member,
  at: Int,
  transit: Int = 0,
  is_mutual: Bool = false,
}

// Why a contact wasn't added.
pub type BadContact = too_late(at: Int, now: Int) | negative_transit | arrival_overflows

BadContact is Shown {
  fn text(self) -> Text {
    match self {
      :too_late(at, now) => "the contact at {at} is too late, since the clock is at {now}"
      :negative_transit => "the contact's transit time is negative"
      :arrival_overflows => "the contact's arrival time doesn't fit in an Int"
    }
  }
}

// A cleaning wasn't recorded. It wasn't ahead of the clock, and `Tracker.clean` says which of those
// are refused.
pub data LateCleaning { at: Int, now: Int }

LateCleaning is Shown {
  fn text(self) -> Text {
    "the cleaning at {@at} is too late, since the clock is at {@now}"
  }
}

// A table was asked for at a time that the clock has passed. Earlier tables aren't kept.
pub data AlreadyPast { time: Int, now: Int }

AlreadyPast is Shown {
  fn text(self) -> Text { "there's no table for {@time}, since the clock is at {@now}" }
}

// A question named someone who has never been added, cleaned or in a contact. It fails so that a
// misspelled source doesn't look like one that affected nobody.
pub data UnknownMember {}

UnknownMember is Shown {
  fn text(self) -> Text { "there's no such member" }
}

// Takes in contacts and cleanings, and gives the table as of a time. A member's position in
// `numbering` is its number in the fold.
pub type Tracker<Member: Key + Ordered + Copy + Owned> {
  numbering: Frozen<Set<Member>>,
  fold: Fold,
}
  claim @numbering.size == @fold.rows.held.size

  // Whatever is called, the clock never goes back, and no accepted contact or cleaning is lost.
  claim every pub method {
    @fold.now >= old @fold.now
      and (every leg in old @fold.history.legs { @fold.history.legs.has(leg) })
      and every cleaning in old @fold.history.cleanings { @fold.history.cleanings.has(cleaning) }
  }

// Who could have heard from whom, as of one time. Questions go through a Table, so that each has
// to say what time it's about. It never changes, whatever its tracker does afterward.
pub type Table<Member: Key + Ordered + Copy + Owned> {
  numbering: Frozen<Set<Member>>,
  snapshot: Snapshot,
}
  claim @numbering.size == @snapshot.rows.held.size

// The clock starts at `Int.min_value() + 1`, and a contact or cleaning can be at any time after
// that.
pub fn Tracker.new(chaining: Chaining) -> Tracker<Member> {
  claim result.numbering.is_empty()
  claim result.fold.history == History { chaining, legs: [], cleanings: [] }
  claim result.now() == Int.min_value() + 1

  Tracker { numbering: Frozen.of(Set<Member>()), fold: Fold.new(chaining) }
}

// The latest time that has been passed to `advance_to` or `table_at`.
pub fn Tracker.now(self) -> Int { @fold.now }

// Adds a member who may have no contacts, so that it counts as one of everyone. A member that's
// named by a contact or a cleaning is added for you.
pub fn Tracker.add_member(edit self, member: Member) {
  claim @given().has_added([member], (old self).given())
  claim @fold.history == old @fold.history and @now() == (old self).now()

  _ = @enroll(member)
}

// Adds a contact that's later than `now()`. Contacts can be added in any order.
pub fn Tracker.add(edit self, contact: Contact<Member>) fails BadContact {
  spec is_in_range = 0 <= contact.transit and contact.at + contact.transit <= Int.max_value()

  claim succeeds == (is_in_range and contact.at > (old self).now())
  claim if fails { identical(self, old self) }
  claim if succeeds { @given().has_recorded(contact, (old self).given()) }
  claim if succeeds {
    @given().has_added([contact.from, contact.to], (old self).given())
  }

  claim @now() == (old self).now()

  // The reason that a refusal gives is true.
  claim if fails :too_late(at, now) { at == contact.at and now == @now() and at <= now }
  claim if fails :negative_transit { contact.transit < 0 }
  claim if fails :arrival_overflows { contact.at + contact.transit > Int.max_value() }

  departs = contact.at
  if contact.transit < 0 { fail :negative_transit }
  arrives = departs.checked_add(contact.transit) else fail :arrival_overflows
  if departs <= @now() { fail :too_late(departs, @now()) }

  sender = @enroll(contact.from)
  receiver = @enroll(contact.to)
  @fold.add(Leg { sender, receiver, departs, arrives })
  if contact.is_mutual {
    @fold.add(Leg { sender: receiver, receiver: sender, departs, arrives })
  }
}

// Records a cleaning, in any order with the contacts. From its time on, the member neither holds
// nor passes on what reached it before. What leaves it at just that time still carries all that it
// had, and what arrives then stays.
//
// A cleaning at or before `now()` counts at once, just as if it had come in time. It's refused if
// it names a stranger, or isn't after the clock's start. It's also refused if the answers couldn't
// stay exact, which is when:
// - the member has since passed on what it would have washed out,
// - the member holds both something that it would wash out and something that it wouldn't, or
// - it falls between two times of the first kind, and the member has been cleaned after both.
//
// A refusal isn't on the safe side. A recall may then name too many, what's known to all or to a
// group may be overstated, and memory grows as if the member hadn't been cleaned.
//
// A member is still the source of its own state. So to trace one delivery through a tank that gets
// washed, make the delivery a member, and ask about that.
pub fn Tracker.clean(edit self, member: Member, at: Int) fails LateCleaning {
  claim succeeds == (at > (old self).now() or (old self).can_clean_late(member, at))
  claim if fails { identical(self, old self) }
  claim if fails problem { problem == LateCleaning { at, now: @now() } }
  claim if succeeds {
    @given().has_recorded_cleaning(member, at, (old self).given())
  }

  claim if succeeds { @given().has_added([member], (old self).given()) }
  claim @now() == (old self).now()

  if at > @now() {
    number = @enroll(member)
    @fold.clean(Cleaning { member: number, at })
  } else if @numbering.position(member) is some(number)
      and @fold.can_clean_late(Cleaning { member: number, at }) {
    @fold.clean_late(Cleaning { member: number, at })
  } else {
    fail LateCleaning { at, now: @now() }
  }
}

// Declares that every contact at or before `time` is in, which folds them and the cleanings into
// the table and makes room for more. It does nothing if the clock is already past that time.
pub fn Tracker.advance_to(edit self, time: Int) {
  claim terminates
  claim @now() == max((old self).now(), time) and identical(@given(), (old self).given())

  @fold.advance_to(time)
}

// Advances to `time`, and returns the table as of then. That counts each chain of contacts that
// has arrived at or before `time`.
pub fn Tracker.table_at(edit self, time: Int) -> Table<Member> fails AlreadyPast {
  claim terminates
  claim fails == (time < (old self).now())
  claim if fails { identical(self, old self) }
  claim if fails problem { problem == AlreadyPast { time, now: @now() } }
  claim if succeeds { result.time() == time and @now() == time }
  claim if succeeds { identical(result.given(), @given()) }
  claim identical(@given(), (old self).given())

  if time < @now() { fail AlreadyPast { time, now: @now() } }
  @advance_to(time)
  Table { numbering: @numbering, snapshot: @fold.snapshot() }
}

// Returns the member's number, and gives it one if it's new.
fn Tracker.enroll(edit self, member: Member) -> Size {
  if @numbering.position(member) is some(number) { return number }
  _ = @numbering.edit_value(numbering => numbering.add(member))
  @fold.add_member()
  @numbering.size - 1
}

// The time that the table is as of.
pub fn Table.time(self) -> Int { @snapshot.now }

// Everyone who has been added, or named by a contact or cleaning (even a future one), sorted.
pub fn Table.members(self) -> List<Member> {
  claim every member: Member { result.has(member) == @numbering.has(member) }
  claim is_ascending(result)

  @numbering.keys().sorted()
}

// The latest time that something could have left `source` and still have reached `listener`, or
// none if nothing could have. A member knows its own state, so for itself that's the table's time.
// A listener that has been cleaned since was still reached.
pub fn Table.latest_departure(self, source: Member, listener: Member) -> Int? fails UnknownMember {
  claim succeeds == (@numbering.has(source) and @numbering.has(listener))
  claim if succeeds { @is_latest(source, listener, :ever_reached, result) }

  @latest(source, listener, :ever_reached)
}

// Like `latest_departure`, but it only counts what the listener could still hold, which is what it
// hasn't been cleaned of since that arrived. A member always holds its own state.
pub fn Table.latest_held(self, source: Member, listener: Member) -> Int? fails UnknownMember {
  claim succeeds == (@numbering.has(source) and @numbering.has(listener))
  claim if succeeds { @is_latest(source, listener, :still_held, result) }

  @latest(source, listener, :still_held)
}

// Who could have been reached by something that left `source` at `since` or later, in sorted order.
// That includes those who've been cleaned since, and the source, unless `since` is in the future.
pub fn Table.affected_by(self, source: Member, since: Int) -> List<Member> fails UnknownMember {
  claim succeeds == @numbering.has(source)
  claim if succeeds {
    every member: Member {
      result.has(member) == @could_know(source, since, member, :ever_reached)
    }
  }

  claim if succeeds { is_ascending(result) }

  @listeners(source, since, :ever_reached)
}

// Like `affected_by`, but it only has those who could still hold what reached them.
pub fn Table.holders_of(self, source: Member, since: Int) -> List<Member> fails UnknownMember {
  claim succeeds == @numbering.has(source)
  claim if succeeds {
    every member: Member {
      result.has(member) == @could_know(source, since, member, :still_held)
    }
  }

  claim if succeeds { is_ascending(result) }

  @listeners(source, since, :still_held)
}

// The members whose state everyone could already know, in sorted order. Each comes with the latest
// time as of which everyone could know it. "Everyone" is all of `members()`, even one that only a
// future contact or cleaning has named. To leave out those who join later, use `known_to`.
//
// This goes by what each could still hold, so a cleaning can make a time go back.
pub fn Table.known_to_all(self) -> Map<Member, Int> {
  claim @is_known_to(@numbering.keys(), result)
  claim is_ascending(result.keys())

  @known_to_numbers(List.filled_by(@numbering.size, number => Size(number)))
}

// Like `known_to_all`, but only the group has to know, as when the others have left for good. An
// empty group rules nothing out, so it gives every member, with the table's time. Naming a member
// again changes nothing.
pub fn Table.known_to(self, group: [Member]) -> Map<Member, Int> fails UnknownMember {
  claim succeeds == every member in group { @numbering.has(member) }
  claim if succeeds { @is_known_to(group, result) }
  claim if succeeds { is_ascending(result.keys()) }

  @known_to_numbers(group.map(member => @number_of(member)))
}

fn Table.latest(self, source: Member, listener: Member, scope: Scope) -> Int? {
  departure = @snapshot.departure(@number_of(source), @number_of(listener), scope)
  if departure == no_time { none } else { departure }
}

fn Table.listeners(self, source: Member, since: Int, scope: Scope) -> List<Member> {
  claim succeeds == @numbering.has(source)
  claim if succeeds {
    every member: Member {
      result.has(member) == @could_know(source, since, member, scope)
    }
  }

  claim if succeeds { is_ascending(result) }

  source_number = @number_of(source)
  var affected = List<Member>()
  for listener in 0..@numbering.size {
    invariant affected.all_distinct(member => member)
    invariant every member in affected { @numbering.position(member) is some(n) and n < listener }

    if @snapshot.is_affected(source_number, listener, since, scope) {
      affected.push(@numbering.key_at(listener))
    }
  }

  affected.sort()
  affected
}

fn Table.known_to_numbers(self, listeners: [Size]) -> Map<Member, Int> {
  require listeners.all(listener => listener < @numbering.size)
  claim every member, time in result {
    @numbering.position(member) is some(source)
      and time != no_time
      and @snapshot.is_common(listeners, source, time)
  }

  claim every source in 0..@numbering.size {
    result.has(@numbering.key_at(source)) or @snapshot.is_common(listeners, source, no_time)
  }

  claim is_ascending(result.keys())

  common = @snapshot.common_departures(listeners)
  var known = List<(Member, Int)>()
  for source, departure in common {
    // Each source is listed once at most.
    invariant known.all_distinct(pair => pair.0)
    invariant every pair in known {
      @numbering.position(pair.0) is some(n)
        and n < source
        and pair.1 == common[n]
        and pair.1 != no_time
    }

    invariant every n in 0..source {
      common[n] == no_time or known.has((@numbering.key_at(n), common[n]))
    }

    if departure != no_time { known.push((@numbering.key_at(source), departure)) }
  }

  known.sort()
  prove known.all_distinct(pair => pair.0)

  // With no member twice, sorting the pairs has sorted their members.
  prove is_ascending(known.map(pair => pair.0))
  Map.of(known, pair => pair)  // Map.of_pairs would do, but it makes no claim about the order.
}

fn Table.number_of(self, member: Member) -> Size {
  @numbering.position(member) else fail UnknownMember {}
}

// The claims above are written in terms of these definitions, which are never compiled.

// Whether the members are in sorted order, with no repeats.
spec fn is_ascending<Member: Exact + Ordered>(members: [Member]) -> Bool {
  members.strictly_sorted((a, b) => a < b)
}

// Whether some unbroken chain of the contacts leaves the source at `departure`, and has arrived at
// the listener. For :still_held, the listener also hasn't been cleaned since. The chain with no
// contacts leaves and arrives at the table's time.
spec fn Table.could_reach(
  self,
  source: Member,
  departure: Int,
  listener: Member,
  scope: Scope,
) -> Bool {
  from = @numbering.position(source) else return false
  to = @numbering.position(listener) else return false
  (from == to and departure == @snapshot.now)
    or @snapshot.history.reaches(from, departure, to, @snapshot.now, scope)
}

// Whether the answer is the latest departure of such a chain, or none if there isn't one.
spec fn Table.is_latest(
  self,
  source: Member,
  listener: Member,
  scope: Scope,
  answer: Int?,
) -> Bool {
  (if answer is some(latest) { @could_reach(source, latest, listener, scope) } else { true })
    and every departure: Int {
      if @could_reach(source, departure, listener, scope) {
        answer is some(latest) and departure <= latest
      }
    }
}

// Whether the listener could know the source's state as of `since`, or later.
spec fn Table.could_know(self, source: Member, since: Int, listener: Member, scope: Scope) -> Bool {
  any departure: Int {
    departure >= since and @could_reach(source, departure, listener, scope)
  }
}

// Whether `known` has just the members whose state the whole group could still hold, each with the
// latest time as of which it could.
spec fn Table.is_known_to(self, group: [Member], known: Map<Member, Int>) -> Bool {
  (every source, time in known { @numbering.has(source) and time <= @snapshot.now })
    and every source in @numbering {
      every since in Int.min_value()..=@snapshot.now {
        is_listed = known.get(source) is some(time) and time >= since
        is_listed == every listener in group { @could_know(source, since, listener, :still_held) }
      }
    }
}

// Whether a cleaning that isn't ahead of the clock is accepted.
spec fn Tracker.can_clean_late(self, member: Member, at: Int) -> Bool {
  number = @numbering.position(member) else return false
  Int.min_value() + 1 < at <= @now()
    and not is_too_late(@fold.history, Cleaning { member: number, at }, @now())
}

// All that a tracker has been given, or had been when a table was taken from it.
spec data Given<Member: Key + Ordered + Copy + Owned> { numbering: Set<Member>, history: History }

spec fn Tracker.given(self) -> Given<Member> {
  Given { numbering: @numbering.value, history: @fold.history }
}

spec fn Table.given(self) -> Given<Member> {
  Given { numbering: @numbering.value, history: @snapshot.history }
}

// Whether the history is the earlier one with the contact added, in both directions if it's mutual.
spec fn Given.has_recorded(self, contact: Contact<Member>, before: Given<Member>) -> Bool {
  from = @numbering.position(contact.from) else return false
  to = @numbering.position(contact.to) else return false
  forward = @history.legs.get(before.history.legs.size) else return false
  backward = Leg { ..forward, sender: to, receiver: from }
  one_way = before.history.with_leg(forward)
  forward.sender == from
    and forward.receiver == to
    and forward.departs == contact.at
    and forward.arrives == contact.at + contact.transit
    and @history == if contact.is_mutual { one_way.with_leg(backward) } else { one_way }
}

// Whether the history is the earlier one with the cleaning added.
spec fn Given.has_recorded_cleaning(self, member: Member, at: Int, before: Given<Member>) -> Bool {
  number = @numbering.position(member) else return false
  cleaning = @history.cleanings.get(before.history.cleanings.size) else return false
  cleaning.member == number
    and cleaning.at == at
    and @history == before.history.with_cleaning(cleaning)
}

// Whether the members are the earlier ones and `added`. The earlier ones have to keep their
// numbers, so that the history means what it did.
spec fn Given.has_added(self, added: [Member], before: Given<Member>) -> Bool {
  (every member: Member {
    @numbering.has(member) == (before.numbering.has(member) or added.has(member))
  })
    and every member in before.numbering {
      @numbering.position(member) == before.numbering.position(member)
    }
}
