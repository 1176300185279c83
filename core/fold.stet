// Folds legs into a row for each member, one instant at a time.
//
// A leg waits until the clock gets to its departure. It then becomes a parcel, which holds its
// sender's row as it was at that instant, and that's delivered when the clock gets to its arrival.

must only panic explicitly

import ./accuracy { is_accurate }
import ./chains { History }
import ./leg { Chaining, Leg, no_time }
import ./row { Parcel, Row }
import ./spread { spread }

// The clock starts just after no_time, so that a member's knowledge of itself is always a real
// time.
pub const start_time = no_time + 1

pub type Fold {
  pub readonly chaining: Chaining,

  // Every leg that departs by this time has been folded in, and no more of those can be added.
  pub readonly now: Int,
  pub readonly rows: List<Row>,
  waiting: Heap<Leg>,
  in_transit: Heap<Parcel>,

  // Only the proofs have this. The running program keeps nothing for a leg that has arrived.
  pub readonly history: ProofOnly<History>,
}
  claim @now >= start_time
  claim @history.chaining == @chaining
  claim every leg in @history.legs { leg.sender < @rows.size and leg.receiver < @rows.size }
  claim is_heap(@waiting.items(), departs_first) and is_heap(@in_transit.items(), arrives_first)
  claim every leg in @waiting.items() { @history.legs.has(leg) and leg.departs > @now }
  claim every leg in @history.legs { leg.departs <= @now or @waiting.items().has(leg) }
  claim every parcel in @in_transit.items() { parcel.leg.arrives > @now }
  claim is_accurate(@history, @rows, @in_transit.items(), @now, @now)

pub fn Fold.new(chaining: Chaining) -> Fold {
  claim result.chaining == chaining and result.now == start_time
  claim result.rows.is_empty() and result.history.legs.is_empty()

  spec history = History { chaining, legs: [] }
  Fold {
    chaining,
    now: start_time,
    rows: [],
    waiting: Heap(),
    in_transit: Heap(),
    history: proof_only(history),
  }
}

// The new member gets the next number.
pub fn Fold.add_member(edit self) {
  claim @rows.size == old @rows.size + 1
  claim @now == old @now and @history == old @history

  @rows.push(Row.new())
}

pub fn Fold.add(edit self, leg: Leg) {
  require @now < leg.departs
  require leg.sender < @rows.size, leg.receiver < @rows.size
  claim @history == (old @history).with_leg(leg)
  claim @now == old @now and @rows.size == old @rows.size

  proof accuracy.later_leg_keeps_accuracy(@history, @rows, @in_transit.items(), @now, leg)
  @waiting.push(leg, departs_first)
  @history = proof_only(@history.with_leg(leg))
}

// Moves the clock forward. It does nothing if the clock is already at that time or past it.
pub fn Fold.advance_to(edit self, time: Int) {
  claim terminates
  claim @now == max(old @now, time)
  claim @history == old @history and @rows.size == old @rows.size

  while @now < time {
    decreases time - @now

    @fold_instant(if @waiting.peek() is some(next) { min(next.departs, time) } else { time })
  }
}

// The latest departure from the source that has reached the listener by now, or no_time.
pub fn Fold.departure(self, source: Size, listener: Size) -> Int {
  require listener < @rows.size
  claim if source == listener { result == @now }
  claim if source != listener and result != no_time {
    @history.reaches(source, result, listener, @now)
  }

  claim every departure: Int {
    if @history.reaches(source, departure, listener, @now) { no_time < departure <= result }
  }

  if source == listener { @now } else { @rows[listener].departure(source) }
}

// Whether something that left the source at `since` or later could have reached the listener.
pub fn Fold.is_affected(self, source: Size, listener: Size, since: Int) -> Bool {
  require listener < @rows.size

  departure = @departure(source, listener)
  departure != no_time and departure >= since
}

// For each source, the earliest of the listeners' departures, which is no_time if any of them has
// none. With no listeners, it's now.
pub fn Fold.common_departures(self, listeners: [Size]) -> List<Int> {
  require listeners.all(listener => listener < @rows.size)
  claim result.size == @rows.size
  claim every source in 0..result.size { @is_common(listeners, source, result[source]) }

  var common = List.filled(@rows.size, @now)
  for listener in listeners {
    for source in 0..common.size {
      common[source] = min(common[source], @departure(source, listener))
    }
  }

  common
}

pub spec fn Fold.is_common(self, listeners: [Size], source: Size, time: Int) -> Bool {
  time <= @now
    and (every listener in listeners {
      listener < @rows.size and time <= @departure(source, listener)
    })
    and (time == @now or any listener in listeners { time == @departure(source, listener) })
}

// Moves the clock to an instant, which can't be past the next departure.
fn Fold.fold_instant(edit self, instant: Int) {
  proved require @now < instant and every leg in @waiting.items() { leg.departs >= instant }
  claim @now == instant
  claim @history == old @history and @rows.size == old @rows.size

  deliver(edit @rows, edit @in_transit, instant, proof_only(instant - 1), @history)
  legs = take_departures(edit @waiting, instant)

  spec rows_before = @rows
  spread(edit @rows, legs.filter(leg => is_relayed_at_once(@chaining, leg)), instant, @history)

  // No row changes while the other parcels are packed, so the order of the legs can't matter.
  spec parcels_before = @in_transit.items()
  dispatch(@rows, edit @in_transit, legs.filter(leg => not is_relayed_at_once(@chaining, leg)))
  proof accuracy.instant_keeps_accuracy(
    @history,
    instant,
    rows_before,
    parcels_before,
    @rows,
    @in_transit.items(),
  )

  // Under :one_hop, some of those take no time.
  deliver(edit @rows, edit @in_transit, instant, proof_only(instant), @history)
  @now = instant
}

// Whether what a leg brings can leave again by a leg that departs at the same instant.
fn is_relayed_at_once(chaining: Chaining, leg: Leg) -> Bool {
  chaining == :any_hops and leg.arrives == leg.departs
}

// Removes the legs that depart by `time`, and returns them.
fn take_departures(edit waiting: Heap<Leg>, time: Int) -> List<Leg> {
  proved require is_heap(waiting.items(), departs_first)
  claim is_heap(waiting.items(), departs_first)
  claim every leg in result { (old waiting).items().has(leg) and leg.departs <= time }
  claim every leg in waiting.items() { (old waiting).items().has(leg) and leg.departs > time }
  claim every leg in (old waiting).items() { result.has(leg) or waiting.items().has(leg) }

  var legs = List<Leg>()
  while waiting.peek() is some(next) and next.departs <= time {
    invariant every leg in waiting.items() { (old waiting).items().has(leg) }

    legs.push(next)
    waiting.pop(departs_first)
  }

  legs
}

// Puts a parcel in transit for each leg.
fn dispatch(rows: [Row], edit in_transit: Heap<Parcel>, legs: [Leg]) {
  spec before = (old in_transit).items()

  proved require is_heap(in_transit.items(), arrives_first)
  proved require every leg in legs { leg.sender < rows.size }
  claim is_heap(in_transit.items(), arrives_first)
  claim every parcel in before { in_transit.items().has(parcel) }
  claim every leg in legs {
    in_transit.items().has(Parcel { leg, row: rows[leg.sender] })
  }

  claim every parcel in in_transit.items() {
    before.has(parcel) or legs.has(parcel.leg) and parcel.row == rows[parcel.leg.sender]
  }

  for leg in legs {
    in_transit.push(Parcel { leg, row: rows[leg.sender] }, arrives_first)
  }
}

// Hands each parcel that arrives by `time` to its receiver.
fn deliver(
  edit rows: [Row],
  edit in_transit: Heap<Parcel>,
  time: Int,
  departed_by: ProofOnly<Int>,
  history: ProofOnly<History>,
) {
  proved require is_heap(in_transit.items(), arrives_first)
  proved require every leg in history.legs { leg.receiver < rows.size }
  proved require is_accurate(history, rows, in_transit.items(), departed_by, time)
  claim is_heap(in_transit.items(), arrives_first)
  claim is_accurate(history, rows, in_transit.items(), departed_by, time)
  claim every parcel in in_transit.items() { parcel.leg.arrives > time }

  while in_transit.peek() is some(next) and next.leg.arrives <= time {
    _ = rows[next.leg.receiver].receive(next)
    in_transit.pop(arrives_first)
  }
}

fn departs_first(a: Leg, b: Leg) -> Bool { a.departs < b.departs }
fn arrives_first(a: Parcel, b: Parcel) -> Bool { a.leg.arrives < b.leg.arrives }
