// Folds legs into a row for each member, one instant at a time.
//
// A leg waits until the clock gets to its departure. It then becomes a parcel, which holds its
// sender's row as it was at that instant, and that's delivered when the clock gets to its arrival.

import ./leg { Chaining, Leg, no_time }
import ./row { Parcel, Row }
import ./spread { spread }

pub type Fold {
  pub readonly chaining: Chaining,
  // Every leg that departs by this time has been folded in, and no more of those can be added.
  pub readonly now: Int,
  pub readonly rows: List<Row>,
  waiting: Heap<Leg>,
  in_transit: Heap<Parcel>,
}

pub fn Fold.new(chaining: Chaining) -> Fold {
  Fold { chaining, now: no_time, rows: [], waiting: Heap(), in_transit: Heap() }
}

// The new member gets the next number.
pub fn Fold.add_member(edit self) { @rows.push(Row.new()) }

pub fn Fold.add(edit self, leg: Leg) {
  require @now < leg.departs
  require leg.sender < @rows.size, leg.receiver < @rows.size

  @waiting.push(leg, departs_first)
}

// Moves the clock forward. It does nothing if the clock is already at that time or past it.
pub fn Fold.advance_to(edit self, time: Int) {
  while @waiting.peek() is some(next) and next.departs <= time { @fold_instant(next.departs) }
  @now = max(@now, time)
  deliver(edit @rows, edit @in_transit, @now)
}

// The latest departure from the source that has reached the listener by now, or no_time.
pub fn Fold.departure(self, source: Size, listener: Size) -> Int {
  require listener < @rows.size

  if source == listener { @now } else { @rows[listener].departure(source) }
}

// Whether something that left the source at `since` or later could have reached the listener.
pub fn Fold.is_affected(self, source: Size, listener: Size, since: Int) -> Bool {
  require listener < @rows.size

  departure = @departure(source, listener)
  departure != no_time and departure >= since
}

// For each source, the earliest of the listeners' departures, which is no_time if any of them has
// none. With no listeners, it's now.
pub fn Fold.common_departures(self, listeners: [Size]) -> List<Int> {
  require listeners.all(listener => listener < @rows.size)

  var common = List.filled(@rows.size, @now)
  for listener in listeners {
    for source in 0..common.size {
      common[source] = min(common[source], @departure(source, listener))
    }
  }

  common
}

fn Fold.fold_instant(edit self, instant: Int) {
  deliver(edit @rows, edit @in_transit, instant)
  legs = take_departures(edit @waiting, instant)
  spread(edit @rows, legs.filter(leg => is_relayed_at_once(@chaining, leg)))

  // No row changes while the other parcels are packed, so the order of the legs can't matter.
  for leg in legs {
    if not is_relayed_at_once(@chaining, leg) {
      @in_transit.push(Parcel { leg, row: @rows[leg.sender] }, arrives_first)
    }
  }

  @now = instant
}

// Whether what a leg brings can leave again by a leg that departs at the same instant.
fn is_relayed_at_once(chaining: Chaining, leg: Leg) -> Bool {
  chaining == :any_hops and leg.arrives == leg.departs
}

fn take_departures(edit waiting: Heap<Leg>, time: Int) -> List<Leg> {
  var legs = List<Leg>()
  while waiting.peek() is some(next) and next.departs <= time {
    legs.push(next)
    waiting.pop(departs_first)
  }

  legs
}

fn deliver(edit rows: [Row], edit in_transit: Heap<Parcel>, time: Int) {
  while in_transit.peek() is some(next) and next.leg.arrives <= time {
    _ = rows[next.leg.receiver].receive(next)
    in_transit.pop(arrives_first)
  }
}

fn departs_first(a: Leg, b: Leg) -> Bool { a.departs < b.departs }
fn arrives_first(a: Parcel, b: Parcel) -> Bool { a.leg.arrives < b.leg.arrives }
