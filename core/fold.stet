// Folds legs into a row for each member, one instant at a time.
//
// A leg waits until the clock gets to its departure. It then becomes a parcel, which holds its
// sender's row as it was at that instant, and that's delivered when the clock gets to its arrival.
// A cleaning waits too, and then sets its member's row aside.

must only panic explicitly

import ./accuracy { accounts_for_cleanings, has_parcel, is_accurate, were_washed }
import ./bulk { Editions }
import ./chains { History }
import ./lateness { are_noted, is_too_late, were_cleaned, were_sent }
import ./leg { Chaining, Cleaning, Leg, no_time }
import ./queues { Queues }
import ./row { Parcel, Row, are_in, rows_stay_in }
import ./snapshot { Snapshot }
import ./spread { spread }
import ./usage { Usage }
import ./washed { Rows, Washed }

// The clock starts just after no_time, so that a member's knowledge of itself is always a real
// time.
pub const start_time = no_time + 1

pub type Fold {
  pub readonly chaining: Chaining,

  // Every departure and cleaning by this time has been folded in, and no more legs can be added.
  pub readonly now: Int,

  // Snapshots share these, so they're only copied if one is still in use when they change.
  pub readonly rows: Frozen<Rows>,
  queues: Queues,

  // There's one for each member. No question needs them, so they're kept out of the snapshots.
  usages: List<Usage>,
  editions: Editions,

  // Only the proofs have this. The running program keeps no past leg or cleaning.
  pub readonly history: ProofOnly<History>,
}
  claim @now >= start_time
  claim @history.chaining == @chaining
  claim is_folded(@history, @rows.held, @rows.washed, @usages, @queues, @now)
  claim all_are_in(@rows.held, @rows.washed, @queues.parcels(), @editions)

// Each leg is waiting, in transit or delivered, and each cleaning is waiting or done, as it should
// be at `now`.
spec fn is_folded(
  history: History,
  rows: [Row],
  washed: Washed,
  usages: [Usage],
  queues: Queues,
  now: Int,
) -> Bool {
  in_transit = queues.parcels()
  history.is_among(rows.size)
    and usages.size == rows.size
    and queues.wait_after(history, now)
    and (every parcel in in_transit { parcel.leg.arrives > now })
    and is_accurate(history, rows, in_transit, now, now, now)
    and accounts_for_cleanings(history, washed, now)
    and are_noted(history, usages, in_transit, now, now, now)
}

// Each row's edition numbers mean what they should, wherever the row is.
spec fn all_are_in(rows: [Row], washed: Washed, parcels: [Parcel], editions: Editions) -> Bool {
  are_in(rows, editions) and washed.is_in(editions) and parcels_are_in(parcels, editions)
}

spec fn parcels_are_in(parcels: [Parcel], editions: Editions) -> Bool {
  every parcel in parcels { parcel.row.is_in(editions) }
}

pub fn Fold.new(chaining: Chaining) -> Fold {
  claim result.chaining == chaining and result.now == start_time
  claim result.rows.held.is_empty()
    and result.history.legs.is_empty()
    and result.history.cleanings.is_empty()

  spec history = History { chaining, legs: [], cleanings: [] }
  Fold {
    chaining,
    now: start_time,
    rows: Frozen.of(Rows { held: [], washed: Washed.new() }),
    queues: Queues.new(),
    usages: [],
    editions: Editions.new(),
    history: proof_only(history),
  }
}

// The new member gets the next number.
pub fn Fold.add_member(edit self) {
  claim @rows.held.size == old @rows.held.size + 1
  claim @now == old @now and @history == old @history

  @rows.edit_value(rows => rows.held.push(Row.new()))
  @usages.push(Usage {})
}

pub fn Fold.add(edit self, leg: Leg) {
  require @now < leg.departs
  require leg.sender < @rows.held.size, leg.receiver < @rows.held.size
  claim @history == (old @history).with_leg(leg)
  claim @now == old @now and @rows.held.size == old @rows.held.size

  spec longer = @history.with_leg(leg)
  proof accuracy.future_keeps_accuracy(
    @history,
    longer,
    @rows.held,
    @rows.washed,
    @queues.parcels(),
    @now,
  )
  proof lateness.future_keeps_usages(@history, longer, @usages, @queues.parcels(), @now)
  @queues.add_leg(leg)
  @history = proof_only(longer)
}

pub fn Fold.clean(edit self, cleaning: Cleaning) {
  require @now < cleaning.at, cleaning.member < @rows.held.size
  claim @history == (old @history).with_cleaning(cleaning)
  claim @now == old @now and @rows.held.size == old @rows.held.size

  spec longer = @history.with_cleaning(cleaning)
  proof accuracy.future_keeps_accuracy(
    @history,
    longer,
    @rows.held,
    @rows.washed,
    @queues.parcels(),
    @now,
  )
  proof lateness.future_keeps_usages(@history, longer, @usages, @queues.parcels(), @now)
  @queues.add_cleaning(cleaning)
  @history = proof_only(longer)
}

// Whether a cleaning that isn't ahead of the clock could still be counted exactly.
pub fn Fold.can_clean_late(self, cleaning: Cleaning) -> Bool {
  require cleaning.at <= @now, cleaning.member < @rows.held.size
  claim result == (cleaning.at > start_time and not is_too_late(@history, cleaning, @now))

  proof if cleaning.at > start_time {
    lateness.usage_decides_lateness(
      @history,
      cleaning,
      @usages[cleaning.member],
      @queues.parcels(),
      @now,
    )
  }

  cleaning.at > start_time and @usages[cleaning.member].allows_cleaning(cleaning.at)
}

// Counts a cleaning that isn't ahead of the clock, just as if it had been added in time.
pub fn Fold.clean_late(edit self, cleaning: Cleaning) {
  require cleaning.at <= @now, cleaning.member < @rows.held.size, @can_clean_late(cleaning)
  claim @history == (old @history).with_cleaning(cleaning)
  claim @now == old @now and @rows.held.size == old @rows.held.size

  spec before = self
  spec parcels = @queues.parcels()
  is_washed = @usages[cleaning.member].holds_from_before(cleaning.at)
  if is_washed {
    members = [cleaning.member]
    @rows.edit_value(
      rows => wash(edit rows.held, edit rows.washed, edit @usages, edit @editions, members)
    )
  }

  proof lateness.late_cleaning_keeps_accuracy(
    @history, cleaning, @now, is_washed, before.rows.held, before.rows.washed, @rows.held,
    @rows.washed, parcels,
  )
  proof lateness.late_cleaning_keeps_usages(
    @history, cleaning, @now, is_washed, before.usages, @usages, parcels,
  )
  @history = proof_only(@history.with_cleaning(cleaning))
}

// Moves the clock forward. It does nothing if the clock is already at that time or past it.
pub fn Fold.advance_to(edit self, time: Int) {
  claim terminates
  claim @now == max(old @now, time)
  claim @history == old @history and @rows.held.size == old @rows.held.size

  if time <= @now { return }

  // In a server's request, each edit_value copies the list, so one call covers all the instants.
  @rows.edit_value(
    rows => fold_until(
      edit rows.held,
      edit rows.washed,
      edit @usages,
      edit @editions,
      edit @queues,
      @now,
      time,
      @chaining,
      @history,
    )
  )
  @now = time
}

pub fn Fold.snapshot(self) -> Snapshot {
  claim result.now == @now
    and result.history == @history
    and result.rows.held.size == @rows.held.size

  Snapshot.new(@now, @rows, @history)
}

// Moves the clock from `start` to `end`, stopping at each departure and cleaning.
fn fold_until(
  edit rows: [Row],
  edit washed: Washed,
  edit usages: [Usage],
  edit editions: Editions,
  edit queues: Queues,
  start: Int,
  end: Int,
  chaining: Chaining,
  history: ProofOnly<History>,
) {
  proved require history.chaining == chaining, start <= end
  proved require is_folded(history, rows, washed, usages, queues, start)
  proved require all_are_in(rows, washed, queues.parcels(), editions)
  claim is_folded(history, rows, washed, usages, queues, end)
  claim all_are_in(rows, washed, queues.parcels(), editions)

  var now = start
  while now < end {
    decreases end - now

    // This puts each waiting leg and cleaning after `now`, so the clock always moves.
    invariant now <= end and is_folded(history, rows, washed, usages, queues, now)

    instant = queues.next_instant(end)
    fold_instant(
      edit rows,
      edit washed,
      edit usages,
      edit editions,
      edit queues,
      edit now,
      instant,
      chaining,
      history,
    )
  }
}

// Moves the clock to an instant, which can't be past the next departure or cleaning.
//
// A tie never breaks a chain. So a member is cleaned after the instant's legs have left it, and all
// that arrives at that instant is then delivered again.
fn fold_instant(
  edit rows: [Row],
  edit washed: Washed,
  edit usages: [Usage],
  edit editions: Editions,
  edit queues: Queues,
  edit now: Int,
  instant: Int,
  chaining: Chaining,
  history: ProofOnly<History>,
) {
  proved require history.chaining == chaining
  proved require now < instant and every leg in queues.waiting.items() { leg.departs >= instant }
  proved require every cleaning in queues.cleanings.items() { cleaning.at >= instant }
  proved require is_folded(history, rows, washed, usages, queues, now)
  proved require all_are_in(rows, washed, queues.parcels(), editions)
  claim now == instant and is_folded(history, rows, washed, usages, queues, now)
  claim all_are_in(rows, washed, queues.parcels(), editions)

  proof lateness.waiting_keeps_usages(history, usages, queues.parcels(), now, instant)
  cleaned = queues.take_cleanings(instant)
  has_cleaning = not cleaned.is_empty()
  arrivals = deliver(
    edit rows,
    edit usages,
    edit editions,
    edit queues,
    instant,
    has_cleaning,
    proof_only(instant - 1),
    history,
  )

  // Each earlier leg that arrives just now has been set aside, in case it's washed out.
  prove every leg in history.legs {
    if has_cleaning and leg.departs < instant and leg.arrives == instant {
      has_parcel(arrivals, leg)
    }
  }

  legs = queues.take_departures(instant)
  spec usages_before = usages
  note_departures(edit usages, legs, instant)

  spec rows_before = rows
  spread(
    edit rows,
    edit editions,
    legs.filter(leg => is_relayed_at_once(chaining, leg)),
    instant,
    history,
  )

  // No row changes while the parcels are packed, so the order of the legs can't matter. Those that
  // have already spread only need a parcel if a cleaning may wash out what they brought.
  spec parcels_before = queues.parcels()
  queues.dispatch(legs.filter(leg => has_cleaning or not is_relayed_at_once(chaining, leg)), rows)
  proof accuracy.instant_keeps_accuracy(
    history,
    instant,
    rows_before,
    parcels_before,
    rows,
    queues.parcels(),
  )

  proof lateness.instant_keeps_usages(
    history,
    instant,
    legs,
    usages_before,
    parcels_before,
    usages,
    queues.parcels(),
  )

  prove every leg in history.legs {
    if has_cleaning and leg.departs == instant { has_parcel(queues.parcels(), leg) }
  }

  spec rows_unwashed = rows
  spec washed_before = washed
  spec usages_unwashed = usages
  spec parcels_sent = queues.parcels()
  if has_cleaning {
    wash(edit rows, edit washed, edit usages, edit editions, cleaned)
    queues.put_back(arrivals)

    // So each leg that arrives just now will be delivered after the washing.
    prove every leg in history.legs {
      if leg.arrives == instant { has_parcel(queues.parcels(), leg) }
    } by {
      cases leg.departs == instant
    }
  }

  proof accuracy.washing_keeps_accuracy(
    history,
    instant,
    cleaned,
    rows_unwashed,
    washed_before,
    parcels_sent,
    rows,
    washed,
    queues.parcels(),
  )

  proof lateness.washing_keeps_usages(
    history,
    instant,
    cleaned,
    usages_unwashed,
    parcels_sent,
    usages,
    queues.parcels(),
  )

  // This delivers those, and the new parcels that take no time.
  deliver(
    edit rows,
    edit usages,
    edit editions,
    edit queues,
    instant,
    false,
    proof_only(instant),
    history,
  )
  now = instant
}

// Whether what a leg brings can leave again by a leg that departs at the same instant.
fn is_relayed_at_once(chaining: Chaining, leg: Leg) -> Bool {
  chaining == :any_hops and leg.arrives == leg.departs
}

// A leg that takes no time has its arrival noted too, since it may never be a parcel.
fn note_departures(edit usages: [Usage], legs: [Leg], instant: Int) {
  proved require every leg in legs { leg.sender < usages.size and leg.receiver < usages.size }
  claim were_sent(legs, instant, old usages, usages)

  for leg in legs {
    usages[leg.sender].note_departure(instant)
    if leg.arrives == instant { usages[leg.receiver].note_arrival(instant) }
  }
}

// Leaves each of the members holding nothing.
fn wash(
  edit rows: [Row],
  edit washed: Washed,
  edit usages: [Usage],
  edit editions: Editions,
  members: [Size],
) {
  proved require usages.size == rows.size, every member in members { member < rows.size }
  proved require are_in(rows, editions), washed.is_in(editions)
  claim are_in(rows, editions) and washed.is_in(editions) and rows_stay_in(old editions, editions)
  claim were_washed(members, old rows, old washed, rows, washed)
  claim were_cleaned(members, old usages, usages)

  for member in members {
    washed.add(member, replace(edit rows[member], Row.new()), edit editions)
    usages[member].note_cleaning()
  }
}

// Hands each parcel that arrives by `time` to its receiver. If a cleaning is about to happen, it
// returns those that arrive just then.
fn deliver(
  edit rows: [Row],
  edit usages: [Usage],
  edit editions: Editions,
  edit queues: Queues,
  time: Int,
  has_cleaning: Bool,
  departed_by: ProofOnly<Int>,
  history: ProofOnly<History>,
) -> ignorable List<Parcel> {
  spec before = (old queues).parcels()

  proved require usages.size == rows.size, every leg in history.legs { leg.receiver < rows.size }
  proved require is_accurate(history, rows, queues.parcels(), departed_by, departed_by, time)
  proved require are_noted(history, usages, queues.parcels(), departed_by, departed_by, time)
  proved require are_in(rows, editions), parcels_are_in(queues.parcels(), editions)
  claim are_in(rows, editions) and parcels_are_in(queues.parcels(), editions)
  claim rows_stay_in(old editions, editions)
  claim is_accurate(history, rows, queues.parcels(), departed_by, departed_by, time)
  claim are_noted(history, usages, queues.parcels(), departed_by, departed_by, time)
  claim every parcel in queues.parcels() { parcel.leg.arrives > time }
  claim every parcel in result { before.has(parcel) and parcel.leg.arrives == time }
  claim every parcel in before {
    if has_cleaning and parcel.leg.arrives == time { result.has(parcel) }
  }

  var arrivals = List<Parcel>()
  while queues.take_arrival(time) is some(next) {
    invariant is_accurate(history, rows, queues.parcels(), departed_by, departed_by, time)
    invariant are_in(rows, editions) and rows_stay_in(old editions, editions)
    invariant every parcel in queues.parcels() { before.has(parcel) }
    invariant every parcel in before {
      if has_cleaning and parcel.leg.arrives == time {
        arrivals.has(parcel) or queues.parcels().has(parcel)
      }
    }

    spec leg = next.leg
    spec usages_before = usages
    spec parcels_before = queues.parcels() + [next]
    _ = rows[next.leg.receiver].receive(next, edit editions)
    usages[next.leg.receiver].note_arrival(next.leg.arrives)
    if has_cleaning and next.leg.arrives == time { arrivals.push(next) }
    proof lateness.delivery_keeps_usages(
      history,
      leg,
      usages_before,
      parcels_before,
      usages,
      queues.parcels(),
      departed_by,
      time,
    )
  }

  arrivals
}
