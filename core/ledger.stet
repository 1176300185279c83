// The steps that move the clock, one instant at a time.
//
// A leg waits until the clock gets to its departure. It then becomes a parcel, which holds its
// sender's row as it was at that instant, and that's delivered when the clock gets to its arrival.
// A cleaning waits too, and then sets its member's row aside.

must only panic explicitly

import ./accuracy { accounts_for_cleanings, has_parcel, is_accurate, were_washed }
import ./bulk { Editions }
import ./chains { History }
import ./lateness { are_noted, were_cleaned, were_sent }
import ./leg { Chaining, Cleaning, Leg, no_time }
import ./queues { Queues }
import ./row { Parcel, Row, all_agree_with, rows_still_agree }
import ./spread { spread }
import ./usage { Usage }
import ./washed { Rows }

// All that a fold keeps besides its rows. No question needs it, so it's kept out of the snapshots.
pub data Ledger {
  chaining: Chaining,
  queues: Queues,

  // There's one for each member.
  usages: List<Usage>,
  editions: Editions,
}

pub fn Ledger.new(chaining: Chaining) -> Ledger {
  Ledger { chaining, queues: Queues.new(), usages: [], editions: Editions.new() }
}

// Each leg is waiting, in transit or delivered, and each cleaning is waiting or done, as it should
// be at `now`.
pub spec fn Ledger.is_folded(self, rows: Rows, history: History, now: Int) -> Bool {
  @accounts_for(rows, history, now, now, now)
    and @queues.wait_after(history, now)
    and every parcel in @queues.parcels() { parcel.leg.arrives > now }
}

// The rows, parcels and usages show just the legs that departed by `departed_by`, and the cleanings
// up to `cleaned_by`. Partway through an instant, those times are behind `now`.
pub spec fn Ledger.accounts_for(
  self,
  rows: Rows,
  history: History,
  departed_by: Int,
  cleaned_by: Int,
  now: Int,
) -> Bool {
  history.chaining == @chaining
    and history.is_among(rows.held.size)
    and @usages.size == rows.held.size
    and is_accurate(history, rows.held, @queues.parcels(), departed_by, cleaned_by, now)
    and accounts_for_cleanings(history, rows.washed, cleaned_by)
    and are_noted(history, @usages, @queues.parcels(), departed_by, cleaned_by, now)
    and all_agree_with(rows.held, @editions)
    and rows.washed.agrees_with(@editions)
    and every parcel in @queues.parcels() { parcel.row.agrees_with(@editions) }
}

// Moves the clock from `start` to `end`, stopping at each departure and cleaning.
pub fn Ledger.fold_until(
  edit self,
  edit rows: Rows,
  start: Int,
  end: Int,
  history: ProofOnly<History>,
) {
  proved require start <= end, @is_folded(rows, history, start)
  claim @is_folded(rows, history, end) and rows.held.size == old rows.held.size

  var now = start
  while now < end {
    decreases end - now

    // This puts each waiting leg and cleaning after `now`, so the clock always moves.
    invariant now <= end and @is_folded(rows, history, now)

    instant = @queues.next_instant(end)
    proof lateness.waiting_keeps_usages(history, @usages, @queues.parcels(), now, instant)
    @fold_instant(edit rows, instant, history)
    now = instant
  }
}

// Folds in all that happens at an instant, once all that came before it has been.
fn Ledger.fold_instant(edit self, edit rows: Rows, instant: Int, history: ProofOnly<History>) {
  proved require instant > no_time, @queues.wait_after(history, instant - 1)
  proved require @accounts_for(rows, history, instant - 1, instant - 1, instant)
  proved require has_arrivals(@queues.parcels(), history, instant)
  claim @is_folded(rows, history, instant) and rows.held.size == old rows.held.size

  legs = @queues.take_departures(instant)
  cleaned = @queues.take_cleanings(instant)
  if cleaned.is_empty() {
    @deliver(edit rows, instant, proof_only(instant - 1), history)
    packed = legs.filter(leg => not @is_relayed_at_once(leg))
    @send(edit rows, legs, packed, instant, history)
    proof no_cleaning_is_due(self, rows, history, instant)
  } else {
    // A tie never breaks a chain. So the members are cleaned after the legs have left them, and all
    // that arrives at this instant needs a parcel, to be delivered again afterward.
    arrivals = @deliver_and_keep(edit rows, instant, history)
    @send(edit rows, legs, packed: legs, instant, history)
    @clean(edit rows, cleaned, arrivals, instant, history)
  }

  // This delivers the new parcels that take no time, and any that were kept.
  @deliver(edit rows, instant, proof_only(instant), history)
}

// Hands each parcel that arrives by `time` to its receiver. The departures and cleanings are in up
// to `folded_to`.
fn Ledger.deliver(
  edit self,
  edit rows: Rows,
  time: Int,
  folded_to: ProofOnly<Int>,
  history: ProofOnly<History>,
) {
  proved require @accounts_for(rows, history, folded_to, folded_to, time)
  claim @accounts_for(rows, history, folded_to, folded_to, time)
  claim every parcel in @queues.parcels() { parcel.leg.arrives > time }

  while @deliver_next(edit rows, time, folded_to, history) is not none {
    decreases @queues.in_transit.size
  }
}

// Like `deliver`, but it also returns the parcels that arrive just at the instant.
fn Ledger.deliver_and_keep(
  edit self,
  edit rows: Rows,
  instant: Int,
  history: ProofOnly<History>,
) -> List<Parcel> {
  spec before = (old @queues).parcels()

  proved require instant > no_time, @accounts_for(rows, history, instant - 1, instant - 1, instant)
  proved require has_arrivals(@queues.parcels(), history, instant)
  claim @accounts_for(rows, history, instant - 1, instant - 1, instant)
  claim every parcel in @queues.parcels() { parcel.leg.arrives > instant }
  claim @are_arrivals(result, history, instant)

  var arrivals = List<Parcel>()
  while @deliver_next(edit rows, instant, proof_only(instant - 1), history) is some(parcel) {
    decreases @queues.in_transit.size

    // Each parcel that arrives at the instant has been kept, or is still to come.
    invariant every parcel in before {
      parcel.leg.arrives != instant or arrivals.has(parcel) or @queues.parcels().has(parcel)
    }

    if parcel.leg.arrives == instant { arrivals.push(parcel) }
  }

  arrivals
}

// Hands the parcel that arrives first to its receiver, and returns it. It's none if none arrives by
// `time`.
inline fn Ledger.deliver_next(
  edit self,
  edit rows: Rows,
  time: Int,
  folded_to: ProofOnly<Int>,
  history: ProofOnly<History>,
) -> Parcel? {
  proved require @accounts_for(rows, history, folded_to, folded_to, time)
  claim @accounts_for(rows, history, folded_to, folded_to, time)
  claim rows_still_agree(old @editions, @editions)
  claim result is none or @queues.in_transit.size < old @queues.in_transit.size

  parcel = try @queues.take_arrival(time)
  _ = rows.held[parcel.leg.receiver].receive(parcel, edit @editions)
  @usages[parcel.leg.receiver].note_arrival(parcel.leg.arrives)

  spec (before, after) = ((old @queues).parcels(), @queues.parcels())
  proof lateness.delivery_keeps_usages(
    history,
    parcel.leg,
    old @usages,
    before,
    @usages,
    after,
    folded_to,
    time,
  )
  parcel
}

// Sends off an instant's legs. News spreads at once along those that chain, and each of `packed`
// gets a parcel.
fn Ledger.send(
  edit self,
  edit rows: Rows,
  legs: [Leg],
  packed: [Leg],
  instant: Int,
  history: ProofOnly<History>,
) {
  proved require instant > no_time, @accounts_for(rows, history, instant - 1, instant - 1, instant)
  proved require every parcel in @queues.parcels() { parcel.leg.arrives > instant }
  proved require every leg in legs { history.legs.has(leg) and leg.departs == instant }
  proved require every leg in history.legs { leg.departs != instant or legs.has(leg) }
  proved require every leg in packed { legs.has(leg) }
  proved require every leg in legs { @is_relayed_at_once(leg) or packed.has(leg) }
  claim @accounts_for(rows, history, instant, instant - 1, instant)
  claim every parcel in @queues.parcels() { parcel.leg.arrives >= instant }
  claim every leg in packed { has_parcel(@queues.parcels(), leg) }
  claim rows_still_agree(old @editions, @editions)

  @note_departures(legs, instant)
  relayed = legs.filter(leg => @is_relayed_at_once(leg))
  spread(edit rows.held, edit @editions, relayed, instant, history)

  // No row changes while the parcels are packed, so the order of the legs can't matter.
  @queues.dispatch(packed, rows.held)

  spec (before, after) = ((old @queues).parcels(), @queues.parcels())
  proof accuracy.instant_keeps_accuracy(history, instant, old rows.held, before, rows.held, after)
  proof lateness.instant_keeps_usages(history, instant, legs, old @usages, before, @usages, after)
}

// Whether what a leg brings can leave again by a leg that departs at the same instant.
fn Ledger.is_relayed_at_once(self, leg: Leg) -> Bool {
  @chaining == :any_hops and leg.arrives == leg.departs
}

// A leg that takes no time has its arrival noted too, since it may never be a parcel.
fn Ledger.note_departures(edit self, legs: [Leg], instant: Int) {
  proved require every leg in legs { leg.sender < @usages.size and leg.receiver < @usages.size }
  claim were_sent(legs, instant, old @usages, @usages)

  for leg in legs {
    @usages[leg.sender].note_departure(instant)
    if leg.arrives == instant { @usages[leg.receiver].note_arrival(instant) }
  }
}

// Washes the members who are cleaned at an instant, and puts its arrivals back in transit.
fn Ledger.clean(
  edit self,
  edit rows: Rows,
  members: [Size],
  arrivals: [Parcel],
  instant: Int,
  history: ProofOnly<History>,
) {
  proved require instant > no_time, @accounts_for(rows, history, instant, instant - 1, instant)
  proved require every member in members { history.cleanings.has(Cleaning { member, at: instant }) }
  proved require every cleaning in history.cleanings {
    cleaning.at != instant or members.has(cleaning.member)
  }

  proved require every parcel in @queues.parcels() { parcel.leg.arrives >= instant }
  proved require @are_arrivals(arrivals, history, instant)
  proved require every leg in history.legs {
    leg.departs != instant or has_parcel(@queues.parcels(), leg)
  }

  claim @accounts_for(rows, history, instant, instant, instant)

  @wash(edit rows, members)
  @queues.put_back(arrivals)

  spec (before, after) = ((old @queues).parcels(), @queues.parcels())

  // Each leg that arrives just now will be delivered after the washing.
  prove every leg in history.legs {
    if leg.arrives == instant { has_parcel(after, leg) }
  }

  proof accuracy.washing_keeps_accuracy(history, instant, members, old rows, before, rows, after)
  proof lateness.washing_keeps_usages(
    history,
    instant,
    members,
    old @usages,
    before,
    @usages,
    after,
  )
}

// Leaves each of the members holding nothing.
pub fn Ledger.wash(edit self, edit rows: Rows, members: [Size]) {
  proved require @usages.size == rows.held.size, every member in members { member < rows.held.size }
  proved require all_agree_with(rows.held, @editions), rows.washed.agrees_with(@editions)
  claim all_agree_with(rows.held, @editions) and rows.washed.agrees_with(@editions)
  claim rows_still_agree(old @editions, @editions)
  claim were_washed(members, old rows, rows)
  claim were_cleaned(members, old @usages, @usages)

  for member in members {
    rows.washed.add(member, replace(edit rows.held[member], Row.new()), edit @editions)
    @usages[member].note_cleaning()
  }
}

// Whether each leg that left before the instant, and arrives at it, has one of the parcels.
spec fn has_arrivals(parcels: [Parcel], history: History, instant: Int) -> Bool {
  every leg in history.legs {
    if leg.departs < instant and leg.arrives == instant { has_parcel(parcels, leg) }
  }
}

// Whether the parcels are just those of such legs, and could be delivered again.
spec fn Ledger.are_arrivals(self, parcels: [Parcel], history: History, instant: Int) -> Bool {
  has_arrivals(parcels, history, instant) and every parcel in parcels {
    parcel.leg.departs < instant
      and parcel.leg.arrives == instant
      and parcel.row.agrees_with(@editions)
      and accuracy.parcel_is_real(history, parcel)
      and accuracy.parcel_is_full(history, parcel)
  }
}

// If nobody is cleaned at an instant, its cleanings are done without a step.
proof fn no_cleaning_is_due(ledger: Ledger, rows: Rows, history: History, instant: Int) {
  require every cleaning in history.cleanings { cleaning.at != instant }
  require ledger.accounts_for(rows, history, instant, instant - 1, instant)
  claim ledger.accounts_for(rows, history, instant, instant, instant)
}
