// The steps that move the clock, one instant at a time.
//
// A leg waits until the clock gets to its departure. It then becomes a parcel, which holds its
// sender's row as it was at that instant, and that's delivered when the clock gets to its arrival.
// A cleaning waits too, and then sets its member's row aside.

must only panic explicitly

import ./accuracy { accounts_for_cleanings, has_parcel, is_accurate, were_washed }
import ./bulk { Editions }
import ./chains { History }
import ./lateness { are_noted, were_cleaned, were_sent }
import ./leg { Chaining, Leg, no_time }
import ./queues { Queues }
import ./row { Parcel, Row, are_in, rows_stay_in }
import ./spread { spread }
import ./usage { Usage }
import ./washed { Rows }

// All that a fold keeps besides its rows. No question needs it, so it's kept out of the snapshots.
pub data Ledger {
  chaining: Chaining,
  queues: Queues,

  // There's one for each member.
  usages: List<Usage>,
  editions: Editions,
}

pub fn Ledger.new(chaining: Chaining) -> Ledger {
  Ledger { chaining, queues: Queues.new(), usages: [], editions: Editions.new() }
}

// Each leg is waiting, in transit or delivered, and each cleaning is waiting or done, as it should
// be at `now`.
pub spec fn Ledger.is_folded(self, rows: Rows, history: History, now: Int) -> Bool {
  @accounts_for(rows, history, now, now, now)
    and @queues.wait_after(history, now)
    and every parcel in @queues.parcels() { parcel.leg.arrives > now }
}

// The rows, parcels and usages show just the legs that departed by `departed_by`, and the cleanings
// up to `cleaned_by`. Partway through an instant, those times are behind `now`.
spec fn Ledger.accounts_for(
  self,
  rows: Rows,
  history: History,
  departed_by: Int,
  cleaned_by: Int,
  now: Int,
) -> Bool {
  history.chaining == @chaining
    and history.is_among(rows.held.size)
    and @usages.size == rows.held.size
    and is_accurate(history, rows.held, @queues.parcels(), departed_by, cleaned_by, now)
    and accounts_for_cleanings(history, rows.washed, cleaned_by)
    and are_noted(history, @usages, @queues.parcels(), departed_by, cleaned_by, now)
    and are_in(rows.held, @editions)
    and rows.washed.is_in(@editions)
    and every parcel in @queues.parcels() { parcel.row.is_in(@editions) }
}

// Moves the clock from `start` to `end`, stopping at each departure and cleaning.
pub fn Ledger.fold_until(
  edit self,
  edit rows: Rows,
  start: Int,
  end: Int,
  history: ProofOnly<History>,
) {
  proved require start <= end, @is_folded(rows, history, start)
  claim @is_folded(rows, history, end) and rows.held.size == old rows.held.size

  var now = start
  while now < end {
    decreases end - now

    // This puts each waiting leg and cleaning after `now`, so the clock always moves.
    invariant now <= end and @is_folded(rows, history, now)

    instant = @queues.next_instant(end)
    proof lateness.waiting_keeps_usages(history, @usages, @queues.parcels(), now, instant)
    @fold_instant(edit rows, instant, history)
    now = instant
  }
}

// Moves the clock to an instant, which can't be past the next departure or cleaning.
//
// A tie never breaks a chain. So a member is cleaned after the instant's legs have left it, and all
// that arrives at that instant is then delivered again.
fn Ledger.fold_instant(edit self, edit rows: Rows, instant: Int, history: ProofOnly<History>) {
  proved require instant > no_time, @queues.wait_after(history, instant - 1)
  proved require @accounts_for(rows, history, instant - 1, instant - 1, instant)
  claim @is_folded(rows, history, instant) and rows.held.size == old rows.held.size

  cleaned = @queues.take_cleanings(instant)
  has_cleaning = not cleaned.is_empty()
  arrivals = @deliver(edit rows, instant, has_cleaning, proof_only(instant - 1), history)

  // Each earlier leg that arrives just now has been set aside, in case it's washed out.
  prove every leg in history.legs {
    if has_cleaning and leg.departs < instant and leg.arrives == instant {
      has_parcel(arrivals, leg)
    }
  }

  legs = @queues.take_departures(instant)
  spec usages_before = @usages
  @note_departures(legs, instant)

  spec rows_before = rows.held
  spread(
    edit rows.held,
    edit @editions,
    legs.filter(leg => @is_relayed_at_once(leg)),
    instant,
    history,
  )

  // No row changes while the parcels are packed, so the order of the legs can't matter. Those that
  // have already spread only need a parcel if a cleaning may wash out what they brought.
  spec parcels_before = @queues.parcels()
  @queues.dispatch(legs.filter(leg => has_cleaning or not @is_relayed_at_once(leg)), rows.held)
  proof accuracy.instant_keeps_accuracy(
    history,
    instant,
    rows_before,
    parcels_before,
    rows.held,
    @queues.parcels(),
  )

  proof lateness.instant_keeps_usages(
    history,
    instant,
    legs,
    usages_before,
    parcels_before,
    @usages,
    @queues.parcels(),
  )

  prove every leg in history.legs {
    if has_cleaning and leg.departs == instant { has_parcel(@queues.parcels(), leg) }
  }

  spec rows_unwashed = rows.held
  spec washed_before = rows.washed
  spec usages_unwashed = @usages
  spec parcels_sent = @queues.parcels()
  if has_cleaning {
    @wash(edit rows, cleaned)
    @queues.put_back(arrivals)

    // So each leg that arrives just now will be delivered after the washing.
    prove every leg in history.legs {
      if leg.arrives == instant { has_parcel(@queues.parcels(), leg) }
    } by {
      cases leg.departs == instant
    }
  }

  proof accuracy.washing_keeps_accuracy(
    history,
    instant,
    cleaned,
    rows_unwashed,
    washed_before,
    parcels_sent,
    rows.held,
    rows.washed,
    @queues.parcels(),
  )

  proof lateness.washing_keeps_usages(
    history,
    instant,
    cleaned,
    usages_unwashed,
    parcels_sent,
    @usages,
    @queues.parcels(),
  )

  // This delivers those, and the new parcels that take no time.
  @deliver(edit rows, instant, false, proof_only(instant), history)
}

// Whether what a leg brings can leave again by a leg that departs at the same instant.
fn Ledger.is_relayed_at_once(self, leg: Leg) -> Bool {
  @chaining == :any_hops and leg.arrives == leg.departs
}

// A leg that takes no time has its arrival noted too, since it may never be a parcel.
fn Ledger.note_departures(edit self, legs: [Leg], instant: Int) {
  proved require every leg in legs { leg.sender < @usages.size and leg.receiver < @usages.size }
  claim were_sent(legs, instant, old @usages, @usages)

  for leg in legs {
    @usages[leg.sender].note_departure(instant)
    if leg.arrives == instant { @usages[leg.receiver].note_arrival(instant) }
  }
}

// Leaves each of the members holding nothing.
pub fn Ledger.wash(edit self, edit rows: Rows, members: [Size]) {
  proved require @usages.size == rows.held.size, every member in members { member < rows.held.size }
  proved require are_in(rows.held, @editions), rows.washed.is_in(@editions)
  claim are_in(rows.held, @editions) and rows.washed.is_in(@editions)
  claim rows_stay_in(old @editions, @editions)
  claim were_washed(members, old rows.held, old rows.washed, rows.held, rows.washed)
  claim were_cleaned(members, old @usages, @usages)

  for member in members {
    rows.washed.add(member, replace(edit rows.held[member], Row.new()), edit @editions)
    @usages[member].note_cleaning()
  }
}

// Hands each parcel that arrives by `time` to its receiver. If a cleaning is about to happen, it
// returns those that arrive just then.
fn Ledger.deliver(
  edit self,
  edit rows: Rows,
  time: Int,
  has_cleaning: Bool,
  departed_by: ProofOnly<Int>,
  history: ProofOnly<History>,
) -> ignorable List<Parcel> {
  spec before = (old @queues).parcels()

  proved require @accounts_for(rows, history, departed_by, departed_by, time)
  claim @accounts_for(rows, history, departed_by, departed_by, time)
  claim every parcel in @queues.parcels() { parcel.leg.arrives > time }
  claim every parcel in result { before.has(parcel) and parcel.leg.arrives == time }
  claim every parcel in before {
    if has_cleaning and parcel.leg.arrives == time { result.has(parcel) }
  }

  var arrivals = List<Parcel>()
  while @queues.take_arrival(time) is some(parcel) {
    invariant @accounts_for(rows, history, departed_by, departed_by, time)

    spec usages_before = @usages
    _ = rows.held[parcel.leg.receiver].receive(parcel, edit @editions)
    @usages[parcel.leg.receiver].note_arrival(parcel.leg.arrives)
    proof lateness.delivery_keeps_usages(
      history,
      parcel.leg,
      usages_before,
      @queues.parcels() + [parcel],
      @usages,
      @queues.parcels(),
      departed_by,
      time,
    )
    if has_cleaning and parcel.leg.arrives == time { arrivals.push(parcel) }
  }

  arrivals
}
