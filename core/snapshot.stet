// What everyone had heard as of one time, and the questions that it answers.

must only panic explicitly

import ./accuracy { accounts_for_cleanings, is_exact }
import ./chains { History }
import ./leg { Scope, no_time }
import ./washed { Rows }

// A snapshot has none of the legs that are waiting or in transit, so that keeping one never costs
// more than its rows.
pub type Snapshot {
  pub readonly now: Int,
  pub readonly rows: Frozen<Rows>,
  pub readonly history: ProofOnly<History>,
}
  claim @now > no_time
  claim @history.is_among(@rows.held.size)
  claim is_exact(@history, @rows.held, @now)
  claim accounts_for_cleanings(@history, @rows.washed, @now)

pub fn Snapshot.new(now: Int, rows: Frozen<Rows>, history: ProofOnly<History>) -> Snapshot {
  proved require now > no_time
  proved require history.is_among(rows.held.size)
  proved require is_exact(history, rows.held, now)
  proved require accounts_for_cleanings(history, rows.washed, now)

  Snapshot { now, rows, history }
}

// The latest departure from the source that has reached the listener by now, or that it could still
// hold. It's no_time if there's none.
pub fn Snapshot.departure(self, source: Size, listener: Size, scope: Scope) -> Int {
  require listener < @rows.held.size
  claim if source == listener { result == @now }
  claim if source != listener and result != no_time {
    @history.reaches(source, result, listener, @now, scope)
  }

  claim every departure: Int {
    if @history.reaches(source, departure, listener, @now, scope) { no_time < departure <= result }
  }

  if source == listener { return @now }
  held = @rows.held[listener].departure(source)
  match scope {
    :ever_reached => max(held, @rows.washed.departure(source, listener))
    :still_held => held
  }
}

// Whether something that left the source at `since` or later could have reached the listener, or
// could still be there.
pub fn Snapshot.is_affected(self, source: Size, listener: Size, since: Int, scope: Scope) -> Bool {
  require listener < @rows.held.size

  departure = @departure(source, listener, scope)
  departure != no_time and departure >= since
}

// For each source, the earliest of the departures that the listeners hold, which is no_time if any
// of them has none. With no listeners, it's now.
pub fn Snapshot.common_departures(self, listeners: [Size]) -> List<Int> {
  require listeners.all(listener => listener < @rows.held.size)
  claim result.size == @rows.held.size
  claim every source in 0..result.size { @is_common(listeners, source, result[source]) }

  @common_to_distinct(Set.of(listeners).keys())
}

// Reads each listener's row once. So that no row is read twice, a caller has to prove that it has
// taken out any repeats.
fn Snapshot.common_to_distinct(self, listeners: [Size]) -> List<Int> {
  proved require listeners.all_distinct(listener => listener)
  proved require every listener in listeners { listener < @rows.held.size }
  claim result.size == @rows.held.size
  claim every source in 0..result.size { @is_common(listeners, source, result[source]) }

  // A source is dropped once a listener holds nothing from it, so that the time follows the joined
  // pairs and not the square of the members.
  var common = List.filled(@rows.held.size, @now)
  var sources = List.filled_by(@rows.held.size, source => Size(source))
  for done, listener in listeners {
    invariant every source in 0..common.size {
      @is_common(listeners[..done], source, common[source])
        and (common[source] == no_time or sources.has(source))
    }

    spec before = common
    for position, source in sources {
      invariant every other in 0..common.size {
        common[other]
          == if sources[..position].has(other) {
            min(before[other], @departure(other, listener, :still_held))
          } else {
            before[other]
          }
      }

      common[source] = min(common[source], @departure(source, listener, :still_held))
    }

    sources.retain(source => common[source] != no_time)
  }

  common
}

pub spec fn Snapshot.is_common(self, listeners: [Size], source: Size, time: Int) -> Bool {
  time <= @now
    and (every listener in listeners {
      listener < @rows.held.size and time <= @departure(source, listener, :still_held)
    })
    and (time == @now
      or any listener in listeners { time == @departure(source, listener, :still_held) })
}
